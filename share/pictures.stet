// What a picture code is made of.

// In the order that they're drawn. A saved code depends on their names, so don't change those.
pub table Picture | label: Str {
  cat             | "Cat"
  sun             | "Sun"
  fish            | "Fish"
  apple           | "Apple"
  car             | "Car"
  tree            | "Tree"
  rocket          | "Rocket"
  heart           | "Heart"
  house           | "House"
}

pub const code_size = 4

pub type Pictures = List<Picture> where it.size == code_size, "Tap four pictures."

// All that anyone is told of a saved code.
pub type CodeStatus = missing | working | locked
