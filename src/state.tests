// These tests break each rule on purpose. The mutations never do, so nothing else would notice if
// one were weakened.

// Ann is a parent of the Parks, and Cy is their child. Zed is a parent of the Zells. Ann has
// beaten Cy and Di at Uno, and only Cy has marked that.
fn sample_state() -> State {
  var sample = State {}
  sample.families.put("parks", Family { name: "The Parks", code: "P" })
  sample.families.put("zells", Family { name: "The Zells", code: "Z" })
  set_role(edit sample, "ann", :parent)
  set_role(edit sample, "cy", :child)
  set_role(edit sample, "zed", :parent, family_id: "zells")
  sample.plays.put(("parks", "1"), uno([("ann", :won), ("cy", :lost), ("di", :lost)]))
  set_mark(edit sample, "cy", 1)
  sample
}

fn set_mark(edit db: State, person_id: Str, score: Score, play_id: Str = "1") {
  db.marks.put(("parks", play_id, person_id), Private("parks", Mark { score }))
}

fn set_role(edit db: State, id: Str, role: Role, family_id: Str = "parks") {
  db.memberships.put(id, Membership { family_id, role })
}

fn is_allowed(user_id: Str, make_edit: fn(edit State)) -> Bool {
  is_allowed_from(sample_state(), user_id, make_edit)
}

fn is_allowed_from(before: State, user_id: Str, make_edit: fn(edit State)) -> Bool {
  var after = copy before, tx = saved_state.fake_tx(user_id, Moment.epoch())
  make_edit(edit after)
  saved_state.run_rules(before, after, edit tx)
  tx.broken_rule is none
}

test "only you can change your name" {
  expect is_allowed("cy", db => db.names.put("cy", "Cyrus"))
  expect not is_allowed("ann", db => db.names.put("cy", "Cyrus"))
}

fn named_state() -> State {
  var sample = sample_state()
  for (id, name) in [("ann", "Ann"), ("cy", "Cy"), ("zed", "Zed")] { sample.names.put(id, name) }
  sample
}

test "a name can't be changed once it's sealed, or be removed" {
  var sealed = named_state(), removed = named_state()
  sealed.memberships.put("cy", Membership { family_id: "parks", role: :child, password_resets: 1 })
  set_role(edit removed, "cy", :removed)
  expect is_allowed_from(named_state(), "cy", db => db.names.put("cy", "Cyrus"))
  expect not is_allowed_from(sealed, "cy", db => db.names.put("cy", "Cyrus"))
  expect not is_allowed_from(removed, "cy", db => db.names.put("cy", "Cyrus"))
  expect not is_allowed_from(named_state(), "cy", db => db.names.remove("cy"))
}

test "nobody takes the name of someone in their family, or is let in with it" {
  var before = named_state()
  expect is_allowed_from(before, "ann", db => db.names.put("ann", each("Zed", "ANN")))
  expect not is_allowed_from(before, "ann", db => db.names.put("ann", "Cy"))

  set_role(edit before, "mal", :waiting)
  before.names.put("mal", "Mal")
  expect is_allowed_from(before, "mal", db => db.names.put("mal", "Cy"))
  expect is_allowed_from(before, "ann", db => set_role(edit db, "mal", :child))
  before.names.put("mal", "Cy")
  expect not is_allowed_from(before, "ann", db => set_role(edit db, "mal", :child))
}

test "a family is never replaced" {
  expect not is_allowed(each("ann", "zed"), db => db.families.remove("parks"))
}

test "you can make yourself a parent only of a new family" {
  expect is_allowed("mal", db => set_role(edit db, "mal", :parent, family_id: "new"))
  expect not is_allowed("mal", db => set_role(edit db, "mal", each(Role.parent, Role.child)))
  expect not is_allowed("cy", db => set_role(edit db, "cy", :parent))
}

test "only a family's parents decide who is in it" {
  expect is_allowed("mal", db => set_role(edit db, "mal", :waiting))
  expect is_allowed("ann", db => set_role(edit db, "cy", :removed))
  expect not is_allowed(each("cy", "zed"), db => set_role(edit db, "ann", :removed))
  expect not is_allowed(
    each("ann", "zed"),
    db => set_role(edit db, "cy", :child, family_id: "zells"),
  )
  expect not is_allowed("ann", db => set_role(edit db, "someone who never asked", :child))
}

test "a parent can't step down or leave" {
  expect not is_allowed(
    "ann",
    db => set_role(edit db, "ann", each(Role.child, Role.removed, Role.waiting)),
  )
  expect not is_allowed("ann", db => db.memberships.remove("ann"))
}

test "only a family's parents change its games" {
  expect is_allowed("ann", db => db.games.put(("parks", "risk"), Game { name: "Risk" }))
  expect not is_allowed(each("cy", "zed"), db => db.games.put(("parks", "risk"), Game {
    name: "Risk",
  }))
}

fn uno(outcomes: [(Text, Outcome)], game_id: Str = "uno") -> Private<Play> {
  Private("parks", Play {
    game_id,
    date: time.date(Moment.epoch()),
    outcomes: Map.of(outcomes, it => it),
  })
}

test "only a family's parents change its plays" {
  expect is_allowed("ann", db => db.plays.put(("parks", "2"), uno([("cy", :won)])))
  expect not is_allowed(each("cy", "zed"), db => db.plays.put(("parks", "2"), uno([("cy", :won)])))
}

test "nobody gives, changes or removes someone else's mark" {
  expect is_allowed("cy", db => set_mark(edit db, "cy", 5))
  expect is_allowed("cy", db => db.marks.remove(("parks", "1", "cy")))
  expect not is_allowed("ann", db => set_mark(edit db, each("cy", "di"), 5))
  expect not is_allowed("ann", db => db.marks.remove(("parks", "1", "cy")))
}

test "only those who played can mark a play" {
  expect is_allowed("di", db => set_mark(edit db, "di", 3))
  expect not is_allowed("bo", db => set_mark(edit db, "bo", 3))
  expect not is_allowed("di", db => set_mark(edit db, "di", 3, play_id: "no such play"))
}

test "a mark stays with the game and the outcome that it was given for" {
  key: (Text, Text) = ("parks", "1")
  expect is_allowed("ann", db => db.plays.put(key, uno([("di", :won), ("cy", :lost)])))
  expect not is_allowed("ann", db => db.plays.put(key, uno([("cy", :won)])))
  expect not is_allowed("ann", db => db.plays.put(key, uno([("ann", :won)])))
  expect not is_allowed("ann", db => db.plays.put(key, uno([("cy", :lost)], game_id: "risk")))
  expect not is_allowed("ann", db => db.plays.remove(key))
}

test "a mark from before a parent set its giver's password never changes" {
  var sealed = sample_state()
  sealed.memberships.put("cy", Membership { family_id: "parks", role: :child, password_resets: 1 })
  fresh_mark = Private("parks", Mark { score: 5, password_resets: 1 })
  expect not is_allowed_from(sealed, "cy", db => db.marks.put(("parks", "1", "cy"), fresh_mark))
  expect not is_allowed_from(sealed, "cy", db => db.marks.remove(("parks", "1", "cy")))

  // Nor can the count be wound back, or a mark be given for a count that's still to come.
  expect not is_allowed_from(sealed, "ann", db => set_role(edit db, "cy", :child))
  expect not is_allowed("cy", db => db.marks.put(("parks", "1", "cy"), fresh_mark))
}
