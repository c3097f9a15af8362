// How a name looks on a screen, which is all that people have to tell it from another.
import calls
import unicode

fn is_unseen(letter: Char) -> Bool {
  // Unicode calls these symbols: a blank braille cell, a stand-in for an object and a null note.
  is_blank_symbol = letter is '\u{2800}' | '\u{fffc}' | '\u{1d159}'
  is_blank_symbol
    or letter.is_space()
    or unicode.is_default_ignorable(letter)
    or unicode.category(letter) is :control | :format
}

// What's left of a name without its case, its spaces and anything else that can't be seen.
pub fn visible_part(name: Str) -> Text {
  var visible = ""
  for letter in unicode.nfkc(name).chars {
    if not is_unseen(letter) { visible.push_char(letter) }
  }

  unicode.name_key(visible)
}

pub fn are_alike(first: Str, second: Str) -> Bool { visible_part(first) == visible_part(second) }

// These turn the text after them round, so that "iD" is drawn as "Di".
fn sets_direction(letter: Char) -> Bool {
  letter is '\u{202a}'..='\u{202e}' | '\u{2066}'..='\u{2069}'
}

// Whether it has something to see, which is drawn in the order that it's written.
pub fn is_legible(name: Str) -> Bool {
  for letter in name.chars {
    if sets_direction(letter) { return false }
  }

  not visible_part(name).is_empty()
}

// This isn't a `where` on Name, since names that were saved without it still have to be read.
pub fn check_legible(name: Str) {
  if not is_legible(name) {
    fail calls.invalid(
      "That name has characters that can't be shown. Type it again.",
      field: "name",
    )
  }
}
