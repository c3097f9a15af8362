// What someone is to a family.

pub table Role | label: Str | is_inside: Bool {
  waiting      | "Waiting"  | false
  child        | "Child"    | true
  parent       | "Parent"   | true
  removed      | "Removed"  | false
}
