// Who is playing tonight. That's kept in the page's address, as the ids of those who are away with
// commas between, so the plain address means everyone.

pub fn is_away(away: Str, person_id: Str) -> Bool {
  claim result == any part in away.parts(',') { part == person_id.bytes }

  away.split(',').list().has(person_id)
}

pub fn toggled(away: Str, person_id: Str) -> Text {
  var ids = away.split(',').list().filter(id => not id.is_empty() and id != person_id)
  if not is_away(away, person_id) { ids.push(person_id) }
  ids.join(",")
}

expect toggled("", "a") == "a" and toggled("a", "b") == "a,b" and toggled("a,b", "a") == "b"
expect not is_away("ab", "a")
