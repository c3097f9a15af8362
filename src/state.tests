// These tests break each rule on purpose. The mutations never do, so nothing else would notice if
// one were weakened.

// Ann and Bo are the parents of the Parks, and Cy and Di are their children. Zed is a parent of the
// Zells. Ann has beaten Cy and Di at Uno, and only Cy has marked that.
fn sample_state() -> State {
  var sample = State {}
  sample.families.put("parks", Family { name: "The Parks", code: "P" })
  sample.families.put("zells", Family { name: "The Zells", code: "Z" })
  set_role(edit sample, "ann", :parent)
  set_role(edit sample, "cy", :child)
  set_role(edit sample, "di", :child)
  set_role(edit sample, "bo", :parent)
  for id in ["uno", "risk"] { sample.games.put(("parks", id), Game { name: id }) }
  set_role(edit sample, "zed", :parent, family_id: "zells")
  sample.plays.put(("parks", "1"), uno([("ann", :won), ("cy", :lost), ("di", :lost)]))
  set_mark(edit sample, "cy", 1)
  sample
}

fn set_mark(edit db: State, person_id: Str, score: Score, play_id: Str = "1") {
  db.marks.put(("parks", play_id, person_id), Private("parks", Mark { score }))
}

fn set_role(edit db: State, id: Str, role: Role, family_id: Str = "parks") {
  db.memberships.put(id, Membership { family_id, role })
}

// By then it's 2 March in New Zealand.
const noon = time.parse("2027-03-01T12:00:00Z") else panic("not a time")

fn is_allowed(user_id: Str, make_edit: fn(edit State)) -> Bool {
  is_allowed_from(sample_state(), user_id, make_edit)
}

fn is_allowed_from(before: State, user_id: Str, make_edit: fn(edit State)) -> Bool {
  var after = copy before, tx = saved_state.fake_tx(user_id, noon)
  make_edit(edit after)
  saved_state.run_rules(before, after, edit tx)
  tx.broken_rule is none
}

test "only you can change your name" {
  expect is_allowed("cy", db => db.names.put("cy", "Cyrus"))
  expect not is_allowed("ann", db => db.names.put("cy", "Cyrus"))
}

fn named_state() -> State {
  var sample = sample_state()
  for (id, name) in [("ann", "Ann"), ("cy", "Cy"), ("zed", "Zed")] { sample.names.put(id, name) }
  sample
}

test "a name can't be changed once it's sealed, or be removed" {
  var sealed = named_state(), removed = named_state()
  sealed.memberships.put("cy", Membership { family_id: "parks", role: :child, password_resets: 1 })
  set_role(edit removed, "cy", :removed)
  expect is_allowed_from(named_state(), "cy", db => db.names.put("cy", "Cyrus"))
  expect not is_allowed_from(sealed, "cy", db => db.names.put("cy", "Cyrus"))
  expect not is_allowed_from(removed, "cy", db => db.names.put("cy", "Cyrus"))
  expect not is_allowed_from(named_state(), "cy", db => db.names.remove("cy"))
}

test "nobody takes the name of someone in their family, or is let in with it" {
  var before = named_state()
  expect is_allowed_from(before, "ann", db => db.names.put("ann", each("Zed", "ANN")))
  expect not is_allowed_from(before, "ann", db => db.names.put("ann", "Cy"))

  set_role(edit before, "mal", :waiting)
  before.names.put("mal", "Mal")
  expect is_allowed_from(before, "mal", db => db.names.put("mal", "Cy"))
  expect is_allowed_from(before, "ann", db => set_role(edit db, "mal", :child))
  before.names.put("mal", "Cy")
  expect not is_allowed_from(before, "ann", db => set_role(edit db, "mal", :child))
}

test "a new name can be read" {
  expect not is_allowed("cy", db => db.names.put("cy", each("\u{202e}iD", "\u{3164}")))
}

test "a family is never replaced" {
  expect not is_allowed(each("ann", "zed"), db => db.families.remove("parks"))
}

test "you can make yourself a parent only of a new family" {
  expect is_allowed("mal", db => set_role(edit db, "mal", :parent, family_id: "new"))
  expect not is_allowed("mal", db => set_role(edit db, "mal", each(Role.parent, Role.child)))
  expect not is_allowed("cy", db => set_role(edit db, "cy", :parent))
}

test "only a family's parents decide who is in it" {
  expect is_allowed("mal", db => set_role(edit db, "mal", :waiting))
  expect is_allowed("ann", db => set_role(edit db, "cy", :removed))
  expect not is_allowed(each("cy", "zed"), db => set_role(edit db, "ann", :removed))
  expect not is_allowed(
    each("ann", "zed"),
    db => set_role(edit db, "cy", :child, family_id: "zells"),
  )
  expect not is_allowed("ann", db => set_role(edit db, "someone who never asked", :child))
}

test "a parent can't step down or leave" {
  expect not is_allowed(
    "ann",
    db => set_role(edit db, "ann", each(Role.child, Role.removed, Role.waiting)),
  )
  expect not is_allowed("ann", db => db.memberships.remove("ann"))
}

test "a family starts with a parent" {
  expect is_allowed("mal", db => start_family(edit db, :parent))
  expect not is_allowed("mal", db => start_family(edit db, each(Role.child, Role.waiting)))
}

fn start_family(edit db: State, role: Role) {
  db.families.put("new", Family { name: "The Mals", code: "M" })
  set_role(edit db, "mal", role, family_id: "new")
}

test "someone who has been let in belongs to that family for good" {
  expect not is_allowed("ann", db => db.memberships.remove("cy"))
  expect not is_allowed("ann", db => set_role(edit db, "cy", :waiting))

  var asked = sample_state()
  set_role(edit asked, "mal", :waiting)
  expect is_allowed_from(asked, each("ann", "mal"), db => db.memberships.remove("mal"))
}

test "a game is never deleted" {
  expect not is_allowed("ann", db => db.games.remove(("parks", "uno")))
}

test "a play has only its own family's game and people" {
  var before = sample_state()
  set_role(edit before, "mal", :waiting)
  set_role(edit before, "bo", :removed)
  key: (Text, Text) = ("parks", "2")
  expect is_allowed_from(before, "ann", db => db.plays.put(key, uno([("bo", :won)])))
  expect not is_allowed_from(before, "ann", db => db.plays.put(key, uno([
    (each("zed", "mal", "nobody"), :won),
  ])))
  expect not is_allowed("ann", db => db.plays.put(key, uno([("cy", :won)], game_id: "chess")))
  expect not is_allowed("ann", db => db.plays.put(key, uno([("cy", :won)], owner: "zells")))
}

test "only those who are in a family change its marks" {
  var before = sample_state()
  set_role(edit before, "cy", :removed)
  expect not is_allowed_from(before, "cy", db => set_mark(edit db, "cy", 5))
  expect not is_allowed_from(before, "cy", db => db.marks.remove(("parks", "1", "cy")))
  expect not is_allowed("cy", db => db.marks.put(("parks", "1", "cy"), Private("zells", Mark {
    score: 5,
  })))
}

test "only a family's parents change its games" {
  expect is_allowed("ann", db => db.games.put(("parks", "risk"), Game { name: "Risk" }))
  expect not is_allowed(each("cy", "zed"), db => db.games.put(("parks", "risk"), Game {
    name: "Risk",
  }))
}

fn uno(
  outcomes: [(Text, Outcome)],
  game_id: Str = "uno",
  owner: Str = "parks",
  date: Str = "2027-03-01",
) -> Private<Play> {
  Private(owner, Play {
    game_id,
    date: time.Date.parse(date) else panic("not a date"),
    outcomes: Map.of(outcomes, it => it),
  })
}

test "only a family's parents change its plays" {
  expect is_allowed("ann", db => db.plays.put(("parks", "2"), uno([("cy", :won)])))
  expect not is_allowed(each("cy", "zed"), db => db.plays.put(("parks", "2"), uno([("cy", :won)])))
}

test "a play is dated 1900 or later, though an earlier one can be put right or deleted" {
  key: (Text, Text) = ("parks", "2")
  too_early = uno([("cy", :won)], date: "1899-12-31")
  expect not is_allowed("ann", db => db.plays.put(key, too_early))

  var before = sample_state()
  before.plays.put(key, too_early)
  proper = uno([("cy", :won)], date: "1900-01-01")
  expect is_allowed_from(before, "ann", db => db.plays.put(key, proper))
  expect is_allowed_from(before, "ann", db => db.plays.remove(key))
}

test "nobody gives, changes or removes someone else's mark" {
  expect is_allowed("cy", db => set_mark(edit db, "cy", 5))
  expect is_allowed("cy", db => db.marks.remove(("parks", "1", "cy")))
  expect not is_allowed("ann", db => set_mark(edit db, each("cy", "di"), 5))
  expect not is_allowed("ann", db => db.marks.remove(("parks", "1", "cy")))
}

test "only those who played can mark a play" {
  expect is_allowed("di", db => set_mark(edit db, "di", 3))
  expect not is_allowed("bo", db => set_mark(edit db, "bo", 3))
  expect not is_allowed("di", db => set_mark(edit db, "di", 3, play_id: "no such play"))
}

test "a mark stays with the game and the outcome that it was given for" {
  key: (Text, Text) = ("parks", "1")
  expect is_allowed("ann", db => db.plays.put(key, uno([("di", :won), ("cy", :lost)])))
  expect not is_allowed("ann", db => db.plays.put(key, uno([("cy", :won)])))
  expect not is_allowed("ann", db => db.plays.put(key, uno([("ann", :won)])))
  expect not is_allowed("ann", db => db.plays.put(key, uno([("cy", :lost)], game_id: "risk")))
  expect not is_allowed("ann", db => db.plays.remove(key))
}

fn set_date(edit db: State, date: Str) {
  db.plays.put(("parks", "1"), uno([("ann", :won), ("cy", :lost), ("di", :lost)], date: date))
}

test "a mark keeps its date, unless it's the parent's own and isn't sealed" {
  expect not is_allowed("ann", db => set_date(edit db, each("2025-03-01", "2027-02-28")))

  var before = sample_state()
  before.marks.remove(("parks", "1", "cy"))
  set_mark(edit before, "ann", 5)
  expect is_allowed_from(before, "ann", db => set_date(edit db, "2025-03-01"))
  expect not is_allowed_from(before, "bo", db => set_date(edit db, "2025-03-01"))

  before.memberships.put("ann", Membership {
    family_id: "parks",
    role: :parent,
    password_resets: 1,
  })

  expect not is_allowed_from(before, "ann", db => set_date(edit db, "2025-03-01"))
}

test "a marked play's date can be mended just if it would now be refused" {
  (date, is_refused) =
    each(("1899-12-31", true), ("1900-01-01", false), ("2027-03-02", false), ("2027-03-03", true))
  var before = sample_state()
  set_date(edit before, date)
  expect is_allowed_from(before, "ann", db => set_date(edit db, "2027-02-28")) == is_refused
}

test "a game that has marks keeps its name, apart from its case and spaces" {
  expect not is_allowed("ann", db => db.games.put(("parks", "uno"), Game { name: "Monopoly" }))
  expect is_allowed("ann", db => db.games.put(("parks", "uno"), Game { name: "UNO", minutes: 20 }))
  expect is_allowed("ann", db => db.games.put(("parks", "risk"), Game { name: "Monopoly" }))
}

// A parent has just set the passwords of Bo and Di.
fn parents_password_state() -> State {
  var sample = named_state()
  for (id, role) in [("bo", Role.parent), ("di", Role.child)] {
    sample.memberships.put(id, Membership { family_id: "parks", role, must_choose_password: true })
  }

  sample
}

test "a password that a parent has set changes nothing in the family" {
  var before = parents_password_state()
  before.names.put("bo", "Bo")
  expect not is_allowed_from(before, "di", db => set_mark(edit db, "di", 5))
  expect not is_allowed_from(before, "bo", db => db.names.put("bo", "Bob"))
  expect not is_allowed_from(before, "bo", db => set_role(edit db, "cy", :removed))
  expect not is_allowed_from(before, "bo", db => db.games.put(("parks", "go"), Game { name: "Go" }))
  expect not is_allowed_from(before, "bo", db => db.plays.put(("parks", "2"), uno([("cy", :won)])))

  set_mark(edit before, "di", 1)
  expect not is_allowed_from(before, "di", db => db.marks.remove(("parks", "1", "di")))
}

test "only its owner replaces a password that a parent has set" {
  expect not is_allowed_from(parents_password_state(), "ann", db => set_role(edit db, "di", :child))
  expect not is_allowed("ann", db => set_cys_password(edit db, must_choose_password: false))
}

const by_ann = Reset { parent_id: "ann", at: noon }

fn set_cys_password(edit db: State, must_choose_password: Bool = true, record: Reset? = by_ann) {
  db.memberships.put("cy", Membership {
    family_id: "parks",
    role: :child,
    password_resets: 1,
    must_choose_password,
  })

  if record is some(reset) { db.resets.put(("parks", "cy", 1), reset) }
}

test "each password that a parent sets is on record for good, and no other" {
  expect is_allowed("ann", db => set_cys_password(edit db))
  expect not is_allowed("ann", db => set_cys_password(edit db, record: none))
  expect not is_allowed("bo", db => set_cys_password(edit db))
  misdated = Reset { ..by_ann, at: noon + 24h }
  expect not is_allowed("ann", db => set_cys_password(edit db, record: misdated))
  expect not is_allowed("ann", db => db.resets.put(("parks", "cy", 1), by_ann))

  var before = sample_state()
  set_cys_password(edit before)
  expect not is_allowed_from(before, "ann", db => db.resets.remove(("parks", "cy", 1)))
  expect not is_allowed_from(before, "ann", db => db.resets.put(("parks", "cy", 1), misdated))
}

test "a mark from before a parent set its giver's password never changes" {
  var sealed = sample_state()
  sealed.memberships.put("cy", Membership { family_id: "parks", role: :child, password_resets: 1 })
  fresh_mark = Private("parks", Mark { score: 5, password_resets: 1 })
  expect not is_allowed_from(sealed, "cy", db => db.marks.put(("parks", "1", "cy"), fresh_mark))
  expect not is_allowed_from(sealed, "cy", db => db.marks.remove(("parks", "1", "cy")))

  // Nor can the count be wound back, or a mark be given for a count that's still to come.
  expect not is_allowed_from(sealed, "ann", db => set_role(edit db, "cy", :child))
  expect not is_allowed("cy", db => db.marks.put(("parks", "1", "cy"), fresh_mark))
}

fn set_code(edit db: State, person_id: Str, digits: Str) {
  db.codes.put(person_id, PictureCode("salt", picture_code.numbered(digits)))
}

// Cy's code and Di's are 4247.
fn coded_state() -> State {
  var sample = sample_state()
  for id in ["cy", "di"] { set_code(edit sample, id, "4247") }
  sample
}

test "only you choose or remove your picture code, and not by a parent's password" {
  expect is_allowed_from(coded_state(), "cy", db => set_code(edit db, "cy", "1111"))
  expect is_allowed_from(coded_state(), "cy", db => db.codes.remove("cy"))
  expect not is_allowed_from(
    coded_state(),
    "ann",
    db => set_code(edit db, each("bo", "cy"), "1111"),
  )
  expect not is_allowed_from(coded_state(), "ann", db => db.codes.remove("cy"))
  expect not is_allowed_from(parents_password_state(), "di", db => set_code(edit db, "di", "1111"))
}

test "a password that a parent sets erases the picture code" {
  expect not is_allowed_from(coded_state(), "ann", db => set_cys_password(edit db))
  expect is_allowed_from(coded_state(), "ann", db => {
    set_cys_password(edit db)
    db.codes.remove("cy")
  })
}

test "only its owner's account starts or ends a round, and it keeps its play" {
  phone: (Text, Text) = ("ann", "phone")
  var passing = sample_state()
  passing.rounds.put(phone, Round { play_id: "1" })
  expect is_allowed("ann", db => db.rounds.put(phone, Round { play_id: "1" }))
  expect not is_allowed("cy", db => db.rounds.put(phone, Round { play_id: "1" }))
  expect is_allowed_from(passing, "ann", db => db.rounds.remove(phone))
  expect not is_allowed_from(passing, each("bo", "cy"), db => db.rounds.remove(phone))
  expect not is_allowed_from(passing, "ann", db => db.rounds.put(phone, Round { play_id: "2" }))
}

fn try_code(edit db: State, person_id: Str, digits: Str) {
  var code = db.codes.get(person_id) else panic("they have no code")
  _ = code.attempt(picture_code.numbered(digits))
  db.codes.put(person_id, code)
}

fn give_by_code(edit db: State, person_id: Str, digits: Str, given_on: Text? = "ann") {
  try_code(edit db, person_id, digits)
  db.marks.put(("parks", "1", person_id), Private("parks", Mark { score: 5, given_on }))
}

fn locked_code_state() -> State {
  var sample = coded_state()
  for _ in 0..5 { try_code(edit sample, "di", "1111") }
  sample
}

test "someone else's mark takes their code, has to be missing, and says whose device it was" {
  before = coded_state()
  expect is_allowed_from(before, "ann", db => give_by_code(edit db, "di", "4247"))
  expect not is_allowed_from(before, "ann", db => give_by_code(edit db, "di", "7424"))
  expect not is_allowed_from(before, "ann", db => give_by_code(edit db, "cy", "4247"))
  expect not is_allowed_from(locked_code_state(), "ann", db => give_by_code(edit db, "di", "4247"))
  expect not is_allowed_from(before, "zed", db => give_by_code(edit db, "di", "4247", "zed"))
  expect not is_allowed_from(before, "ann", db => give_by_code(edit db, "di", "4247", none))
  expect not is_allowed_from(before, each("bo", "di"), db => give_by_code(edit db, "di", "4247"))
}

test "only the family can count a try, and only its owner ends a lock" {
  expect is_allowed_from(coded_state(), "ann", db => try_code(edit db, "di", "1111"))
  expect not is_allowed_from(coded_state(), "zed", db => try_code(edit db, "di", "1111"))
  expect is_allowed_from(locked_code_state(), "di", db => set_code(edit db, "di", "4247"))
  expect not is_allowed_from(locked_code_state(), "ann", db => {
    set_code(edit db, "di", "4247")
    if each(false, true) { try_code(edit db, "di", "4247") }
  })
}
