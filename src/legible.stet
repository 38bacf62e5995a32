// A name or a reason needs something to read.
import unicode

pub fn is_legible(text: Str) -> Bool {
  text.chars.any(char => not char.is_space() and unicode.category(char) is not (:control | :format))
}

test is_legible {
  ""                               => false
  " \t\n\u{A0}\u{2028}\u{3000}"    => false  // spaces
  "\u{0}\u{1B}\u{7F}\u{9F}"        => false  // control characters
  "\u{AD}\u{61C}\u{202E}\u{E0041}" => false  // format characters
  "\u{200F} \u{7}\u{FEFF}"         => false
  "\u{200F}דנה"                    => true
  " 7\u{200E}"                     => true
  "?"                              => true
  "🌻"                             => true
}
