// The kinds of plot that there are, and which of them suit someone.

pub table PlotSize | label: Str {
  small            | "Small"
  medium           | "Medium"
  large            | "Large"
}

pub table Sun | label: Str {
  full        | "Full sun"
  partial     | "Part shade"
  shade       | "Shade"
}

pub table Beds | label: Str {
  ground       | "Open ground"
  raised       | "Raised beds"
}

pub data Kind { size: PlotSize, sun: Sun, beds: Beds }

pub fn Kind.label(self) -> Text {
  "{@size.label}, {@sun.label.lower_ascii()}, {@beds.label.lower_ascii()}"
}

pub fn every_kind() -> List<Kind> {
  var all = List<Kind>()
  for beds in Beds.all {
    for size in PlotSize.all {
      for sun in Sun.all { all.push(Kind { size, sun, beds }) }
    }
  }

  all
}

pub type SizeTicks = List<PlotSize> where 1 <= it.size <= 3, "Tick at least one size."
pub type SunTicks = List<Sun> where 1 <= it.size <= 3, "Tick at least one amount of sun."
pub type BedTicks = List<Beds> where 1 <= it.size <= 2, "Tick at least one kind of bed."

// What someone has ticked.
pub data Wishes { sizes: SizeTicks, suns: SunTicks, beds: BedTicks }

pub const anything = Wishes {
  sizes: [:small, :medium, :large],
  suns: [:full, :partial, :shade],
  beds: [:ground, :raised],
}

pub fn Kind.suits(self, wishes: Wishes) -> Bool {
  // The list's claims all call this, so only this claim would notice a slip in it.
  claim result
    == ((any size in wishes.sizes { size == @size })
      and (any sun in wishes.suns { sun == @sun })
      and (any beds in wishes.beds { beds == @beds }))

  wishes.sizes.has(@size) and wishes.suns.has(@sun) and wishes.beds.has(@beds)
}

// Leaves out any row in which everything is ticked.
pub fn Wishes.label(self) -> Text {
  parts = [
    choice_label(
      PlotSize.all.filter(it => @sizes.has(it)).map(it => Text(it.label)),
      PlotSize.all.size,
    ),
    choice_label(Sun.all.filter(it => @suns.has(it)).map(it => Text(it.label)), Sun.all.size),
    choice_label(Beds.all.filter(it => @beds.has(it)).map(it => Text(it.label)), Beds.all.size),
  ].filter_map(part => copy part)

  if parts.is_empty() { "Any plot" } else { parts.join(" · ") }
}

fn choice_label(ticked: [Text], choice_count: Int) -> Text? {
  if ticked.size == choice_count { return none }
  var label = Text(try ticked.first())
  for other in ticked[1..] { label.add(" or {other.lower_ascii()}") }
  label
}

expect anything.label() == "Any plot"

expect Wishes { ..anything, sizes: [:large, :small], beds: [:raised] }.label()
  == "Small or large · Raised beds"

expect Set.of(every_kind()).size == 18
expect every_kind().all(kind => kind.suits(anything))
