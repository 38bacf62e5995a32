// A name or a reason needs something to read. Their types can't say so, since older rows that break
// this still have to be loaded, shown and corrected. So mutations check it, as `State.rules`
// requires.
import calls
import unicode

pub fn check_name(name: Str, field: Str = "name") {
  if not is_legible(name) { fail calls.invalid("Enter a name.", field) }
}

pub fn check_reason(reason: Str) {
  if not is_legible(reason) { fail calls.invalid("Give a reason.", field: "reason") }
}

pub fn is_legible(text: Str) -> Bool {
  text.chars.any(char => not char.is_space() and unicode.category(char) is not (:control | :format))
}

test is_legible {
  ""                               => false
  " \t\n\u{A0}\u{2028}\u{3000}"    => false  // spaces
  "\u{0}\u{1B}\u{7F}\u{9F}"        => false  // control characters
  "\u{AD}\u{61C}\u{202E}\u{E0041}" => false  // format characters
  "\u{200F} \u{7}\u{FEFF}"         => false
  "\u{200F}דנה"                    => true
  " 7\u{200E}"                     => true
  "?"                              => true
  "🌻"                             => true
}
