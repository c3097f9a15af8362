// How a play went for one person.

// Everyone who shares a win has won.
pub table Outcome | label: Str {
  lost            | "Lost"
  won             | "Won"
}
