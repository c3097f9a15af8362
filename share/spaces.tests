expect trimmed("\u{a0} Uno Flip\t") == "Uno Flip"
expect made_plain("\u{3000}Uno\u{a0}Flip ") == " Uno Flip "

test label_to_offer {
  "Uno", " uno "          => "Uno"
  "Uno", " uno\u{a0} "    => "uno\u{a0}"
  "Uno Flip", "uno\u{a0}" => "Uno Flip"
}
