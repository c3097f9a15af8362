// How a play went for one person, and what they thought of it.

// Everyone who shares a win has won.
pub table Outcome | label: Str {
  lost            | "Lost"
  won             | "Won"
}

// What a mark is given for. If either part changed, the mark would say something else.
pub data Result { game_id: Text, outcome: Outcome }

pub type Score = Int where 1 <= it <= 5, "Give a mark from 1 to 5."

// What a player is told if the question changed between their seeing it and their mark.
pub const corrected_notice = "A parent has just corrected this play. Check it, and mark it again."
