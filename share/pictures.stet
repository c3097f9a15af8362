// What a picture code is made of.

// They're numbered in the order that they're drawn.
pub type Picture = Int where 1 <= it <= 9, "Tap one of the nine pictures."

pub const code_size = 4

pub type Pictures = List<Picture> where it.size == code_size, "Tap four pictures."

// All that anyone is told of a saved code.
pub type CodeStatus = missing | working | locked

pub const locked_notice = "Your picture code is locked, after five wrong tries."
