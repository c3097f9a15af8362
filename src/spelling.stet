// How a name looks on a screen, which is all that people have to tell it from another.
import unicode

// What's left of a name without its case, its spaces and anything else that can't be seen.
fn visible_part(name: Str) -> Text {
  var visible = ""
  for letter in unicode.nfkc(name).chars {
    is_unseen = unicode.is_default_ignorable(letter) or unicode.trim("{letter}").is_empty()
    if not is_unseen { visible.push_char(letter) }
  }

  unicode.name_key(visible)
}

pub fn are_alike(first: Str, second: Str) -> Bool { visible_part(first) == visible_part(second) }

// These turn the text after them round, so that "iD" is drawn as "Di".
fn sets_direction(letter: Char) -> Bool {
  letter is '\u{202a}'..='\u{202e}' | '\u{2066}'..='\u{2069}'
}

// Whether it has something to see, which is drawn in the order that it's written.
pub fn is_legible(name: Str) -> Bool {
  for letter in name.chars {
    if sets_direction(letter) { return false }
  }

  not visible_part(name).is_empty()
}
