// The spaces that a keyboard may put at the ends of a name.

// What comes before a name, and what comes after it.
pub const paddings: List<(Text, Text)> = [
  ("", " "),
  (" ", ""),
  ("  ", "\t "),
  ("\u{a0}", "\u{a0}"),
  ("\u{3000}", "\u{2009}"),
]

pub fn padded(name: Str, padding: (Text, Text)) -> Text { "{padding.0}{name}{padding.1}" }
