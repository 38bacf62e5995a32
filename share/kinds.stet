// The kinds of plot that there are.

pub table PlotSize | label: Str {
  small            | "Small"
  medium           | "Medium"
  large            | "Large"
}

pub table Sun | label: Str {
  full        | "Full sun"
  partial     | "Part shade"
  shade       | "Shade"
}

pub table Beds | label: Str {
  ground       | "Open ground"
  raised       | "Raised beds"
}

pub data Kind { size: PlotSize, sun: Sun, beds: Beds }

pub fn Kind.label(self) -> Text {
  "{@size.label}, {@sun.label.lower_ascii()}, {@beds.label.lower_ascii()}"
}
