test are_alike {
  "Di", " dI "             => true
  "Di", "D\u{200b}i\u{a0}" => true
  "Di", "\u{ff24}\u{ff49}" => true
  "Zo\u{eb}", "Zoe\u{308}" => true
  "Mary Ann", "Mary  Ann"  => true
  "Zo\u{eb}", "Zoe"        => false
  "Di", "Di P"             => false
}

fn characters_in(property: Str) -> List<Char> {
  ranges = unicode.property_ranges(property) else panic("Unicode has no such property")
  var characters = List<Char>()
  for at in 0..ranges.size by 2 {
    for code in ranges[at]..=ranges[at + 1] { characters.push(Char(u32(code))) }
  }

  characters
}

test "no character that has no shape of its own makes a name, or tells two names apart" {
  property = each("Control", "Format", "White_Space", "Default_Ignorable_Code_Point")
  for unseen in characters_in(property) {
    expect are_alike("Di", "{unseen}D{unseen}i{unseen}") and not is_legible("{unseen}")
  }
}

// shown_names.stet relies on this when it trims a name that was saved before any rule but Name's
// own.
test "a name that isn't blank isn't blank once it's trimmed" {
  for space in characters_in("White_Space") + ['\u{feff}'] { expect "{space}".is_blank() }
}

// The rule about a marked game's name relies on this.
test "a name is like itself once it's trimmed" (middle: Text) {
  for space in characters_in("White_Space") + ['\u{feff}'] {
    name: Text = "{space}{middle}{space}"
    expect are_alike(name, unicode.trim(name))
  }
}

test "nothing that sets the direction of what follows it is legible" {
  // These three act as invisible letters do, and right-to-left keyboards type them.
  marks = ['\u{61c}', '\u{200e}', '\u{200f}']
  for control in characters_in("Bidi_Control") {
    expect is_legible("{control}iD") == marks.has(control)
  }
}

test "names in any script are legible, and so are emoji" {
  expect is_legible(
    each("O'Neil", "7", "דינה", "علی\u{200c}رضا", "美咲", "👩\u{200d}🚀", "❤\u{fe0f}")
  )
}
