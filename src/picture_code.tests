import ../share/pictures { Picture }

pub fn numbered(digits: Str) -> Pictures {
  Pictures.of(digits.bytes.filter_map(digit => Picture.of(digit - '0'))) else panic("not a code")
}

// The proofs stop at the digest, so this checks that no other code has the same one.
test "of all 6,561 codes, only the one that was chosen is right" {
  chosen = each("4247", "1111")
  var right = List<Text>()
  for number in 1111..=9999 {
    digits: Text = "{number}"
    var code = PictureCode("salt", numbered(chosen))
    if not digits.has('0') and code.attempt(numbered(digits)) { right.push(digits) }
  }

  expect right == [chosen]
}

test "two people who choose the same code don't have the same digest" {
  expect PictureCode("cy", numbered("4247")).digest != PictureCode("di", numbered("4247")).digest
}

test "a code stops working for good at the fifth wrong try in a row" (tries: List<Bool>) {
  var code = PictureCode("salt", numbered("4247")), so_far = ""
  for is_right in tries {
    was_locked = so_far.contains("xxxxx")
    expect code.is_locked() == was_locked
    expect code.attempt(numbered(if is_right { "4247" } else { "7424" }))
      == (is_right and not was_locked)
    so_far.add(if is_right { "o" } else { "x" })
  }
}
