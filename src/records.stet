// The rows that the server saves. A form shows the message that follows each `where`.
import ../share/kinds { Kind }

pub type PersonName = Text
  where not it.is_blank() and it.char_count() <= 100, "Enter a name of up to 100 characters."

pub type Note = Text where it.char_count() <= 500, "Keep it to 500 characters."

// ## Plots

pub type PlotName = Text
  where not it.is_blank() and it.char_count() <= 40, "Name the plot, in up to 40 characters."

pub data PlotDetails { name: PlotName, kind: Kind, note: Note = "" }

// Whoever gardens a plot. They have no account here if they got it before the app was in use.
pub data Holder { name: PersonName, account_id: Text? = none }

pub data Plot { details: PlotDetails, holder: Holder? = none }
