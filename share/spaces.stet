// A phone's keyboard adds a space after a word, and not always a plain one. Spaces at the ends of a
// name or a search make no difference. The server trims each name as it's read, in
// src/shown_names.stet, which leaves the page only its two searches for a game.
import text_search
import unicode

pub fn trimmed(text: Str) -> Str { unicode.trim(text) }

// The shelf's search only overlooks plain spaces, so it's given no other kind.
pub fn made_plain(search: Str) -> Text {
  var plain = ""
  for letter in search.chars {
    plain.push_char(if letter.is_space() { ' ' } else { letter })
  }

  plain
}

// The Game field chooses the option whose label has been typed, and it too only overlooks plain
// spaces. So a name that's typed with another kind at an end is offered just as it was typed.
pub fn label_to_offer(name: Str, search: Str) -> Str {
  (as_typed, words) = (search.trim(), trimmed(search))
  if as_typed != words and text_search.equals_no_case(name, words) { as_typed } else { name }
}
