// Who may see and do what. Queries and mutations get their rows from these functions, and don't
// test the caller themselves. package.stet lets no export read a table in any other way, and
// privacy.stet proves that these functions give away nothing of another family.
part privacy

import calls
import unicode
import server/backend { User }
import server/members { Members }
import server/private_rows { Private, Reader }
import ../share/logins { is_email }
import ../share/marking { Result }
import ../share/pictures { CodeStatus }
import ../share/roles { Role }
import ./figures
import ./names
import ./picture_code { PictureCode }
import ./shown_names { sorted_games, sorted_people, trimmed, trimmed_game }
import ./state { Family, Game, Mark, Membership, Name, Play, Recorded, Reset, Round, State }

// A caller who is in a family. Only this module can make one, so an export can't skip the check, or
// ask about another family.
pub check Viewer {
  pub readonly id: Text,
  pub readonly family_id: Text,
  pub readonly password_resets: Int,
  role: Role,
  reader: Reader,
}

pub fn viewer_for(db: State, user: User) -> Viewer {
  claim succeeds == figures.is_admitted(db, user.id)
  claim if succeeds {
    db.memberships.get(user.id)?.family_id == result.reader.owner
      and result.family_id == result.reader.owner
      and result.id == user.id
      and db.memberships.get(user.id)?.role == result.role
  }

  check_password_is_own(db, user)
  if db.memberships.get(user.id) is some(Membership { family_id, role, password_resets, .. })
      and role.is_inside {
    return Viewer {
      id: user.id,
      family_id,
      password_resets,
      role,
      reader: private_rows.read_as(family_id),
    }
  }

  fail calls.forbidden("You need to be in a family for that.").with_code("no_family")
}

pub fn Viewer.is_parent(self) -> Bool { @role == :parent }

// The key of one of the family's games or plays.
pub fn Viewer.key(self, id: Str) -> (Text, Text) { (@family_id, id) }

// Like `viewer_for`, for what only a parent may do. `action` completes the refusal's sentence.
pub fn parent_for(db: State, user: User, action: Str) -> Viewer {
  viewer = viewer_for(db, user)
  if not viewer.is_parent() { fail calls.forbidden("Only a parent can {action}.") }
  viewer
}

// ## A password that a parent has set

// Whoever signed in with it may be that parent, so it's good only for choosing a new one.
pub fn check_password_is_own(db: State, user: User) {
  if db.memberships.get(user.id)?.must_choose_password == true {
    fail calls.forbidden("A parent set this password. Choose your own first.")
      .with_code("parents_password")
  }
}

pub fn membership_to_unlock(db: State, user: User) -> Membership {
  if db.memberships.get(user.id) is some(membership) and membership.must_choose_password {
    return membership
  }

  fail calls.forbidden("You already have your own password. Change it from your account.")
}

// The whole family may see these. They come with their keys, and in that order.
pub fn resets(db: State, viewer: Viewer) -> List<((Text, Text, Int), Reset)> {
  claim result.strictly_sorted((first, second) => first.0 < second.0)
  claim every (key, reset) in result { key.0 == viewer.family_id and db.resets.row(key) == reset }
  claim every id: Text {
    every number: Int {
      if db.resets.row((viewer.family_id, id, number)) is not none {
        any listed in result { listed.0 == (viewer.family_id, id, number) }
      }
    }
  }

  db.resets.all().under(viewer.family_id).to_list()
}

// ## Before someone is let in

// This is all that someone who isn't in a family may know of it.
pub data Standing = unattached | waiting(family_name: Text) | inside | removed

pub fn standing(db: State, user: User) -> Standing {
  check_password_is_own(db, user)
  membership = db.memberships.get(user.id) else return :unattached
  match membership.role {
    :waiting => :waiting(family_by_id(db, membership.family_id).name)
    :child | :parent => :inside
    :removed => :removed
  }
}

pub fn check_has_no_family(db: State, user: User) {
  if db.memberships.has(user.id) {
    fail calls.forbidden("You've already joined a family, or asked to.")
  }
}

// Whoever has a family's code may create an account, and ask to join it.
pub fn family_with_code(db: State, code: Str) -> Text? {
  db.families.find(it => it.code, code.replace(" ", "").upper_ascii())?.0
}

// ## People

fn name_of(db: State, id: Str) -> Name {
  trimmed(db.names.get(id) else panic("joining saves a name"))
}

fn family_by_id(db: State, id: Str) -> Family {
  db.families.get(id) else panic("a family is never removed")
}

pub fn family_name(db: State, viewer: Viewer) -> Text { family_by_id(db, viewer.family_id).name }

pub fn family_code(db: State, viewer: Viewer) -> Text? {
  if viewer.is_parent() { family_by_id(db, viewer.family_id).code } else { none }
}

pub data Person { key id: Text, name: Text, role: Role }

// In the order of their names. This has those who were removed, since they're still in old plays.
// Only a parent sees who is waiting.
pub fn people(db: State, viewer: Viewer) -> List<Person> {
  claim result.all_distinct(person => person.id)
  claim every person in result {
    figures.role_in(db, viewer.family_id, person.id) == person.role
      and figures.name_of(db, person.id) == person.name
  }

  claim every id: Text {
    if figures.role_in(db, viewer.family_id, id) is some(role) and role != :waiting {
      any person in result { person.id == id }
    }
  }

  claim identical(result, listed_for(viewer, members(db, viewer)))

  listed_for(viewer, members(db, viewer))
}

pub fn person(db: State, viewer: Viewer, id: Str) -> Person {
  people(db, viewer).first_where(it => it.id == id)
    else fail calls.not_found("They aren't in your family.")
}

// In the order of their ids.
fn members(db: State, viewer: Viewer) -> List<Person> {
  claim result.strictly_sorted((first, second) => first.id < second.id)
  claim every person in result {
    figures.role_in(db, viewer.family_id, person.id) == person.role
      and figures.name_of(db, person.id) == person.name
  }

  claim every id: Text {
    if figures.role_in(db, viewer.family_id, id) is not none {
      any person in result { person.id == id }
    }
  }

  db.memberships
    .all_with_key(it => it.family, viewer.family_id)
    .to_list()
    .map(((id, membership)) => Person { id, name: name_of(db, id), role: membership.role })
}

fn listed_for(viewer: Viewer, take everyone: List<Person>) -> List<Person> {
  claim is_permutation(
    result,
    (old everyone).filter(person => person.role != :waiting or viewer.role == :parent),
  )

  everyone.retain(person => person.role != :waiting or viewer.is_parent())
  sorted_people(everyone)
}

pub fn others_membership(db: State, viewer: Viewer, id: Str) -> Membership {
  if id == viewer.id {
    fail calls.forbidden("Another parent has to do that for you.")
  }

  if db.memberships.get(id) is some(membership) and membership.family_id == viewer.family_id {
    return membership
  }

  fail calls.not_found("They aren't in your family, or asking to join it.")
}

// ## Names

pub fn own_name(db: State, user: User) -> Name {
  check_password_is_own(db, user)
  name_of(db, user.id)
}

// A parent who has set someone's password could sign in as them, and put another name on their
// marks.
pub fn check_may_rename(db: State, user: User) {
  membership = db.memberships.get(user.id) else return
  if membership.password_resets > 0 {
    fail calls.forbidden("Your name was sealed with your marks when a parent set your password.")
  }

  if membership.role == :removed {
    fail calls.forbidden("A parent has to let you back in before you can change your name.")
  }
}

// Someone who is waiting may have any name, since a refusal would tell them who is in the family.
pub fn check_own_name_differs(db: State, user: User) {
  if standing(db, user) is :inside and names.has_namesake(db, user.id) {
    fail calls.invalid("Someone in your family already has that name.")
  }
}

pub fn check_newcomers_name_differs(db: State, viewer: Viewer, id: Str) {
  _ = others_membership(db, viewer, id)
  if names.has_namesake(db, id) {
    fail calls.invalid("Someone in the family already has that name. Ask them to change theirs.")
  }
}

// ## Logins

fn login_of(accounts: Members, id: Str) -> Text {
  accounts.get(id)?.name else panic("an account is never removed")
}

pub fn own_login(db: State, accounts: Members, user: User) -> Text {
  claim if succeeds { accounts.get(user.id)?.name == result }

  check_password_is_own(db, user)
  login_of(accounts, user.id)
}

// What a parent is told of someone's login.
pub type ShownLogin = username(Text) | email

// By person, with those who are waiting or removed. A child gets none.
pub fn family_logins(db: State, accounts: Members, viewer: Viewer) -> Map<Text, ShownLogin> {
  claim every id: Text {
    result.has(id)
      == (viewer.role == :parent and figures.role_in(db, viewer.family_id, id) is not none)
  }

  claim every id, shown in result {
    accounts.get(id) is some(account) and match shown {
      :username(name) => name == account.name and not name.has('@')
      :email => account.name.has('@')
    }
  }

  if not viewer.is_parent() { return Map() }
  Map.of(members(db, viewer), person => {
    login = login_of(accounts, person.id)
    (person.id, if is_email(login) { ShownLogin.email } else { ShownLogin.username(login) })
  })
}

// ## Picture codes

// Someone who has been removed keeps their code, but it does nothing until they're let back in.
fn picture_code_of(db: State, viewer: Viewer, person_id: Str) -> PictureCode? {
  membership = try db.memberships.get(person_id)
  if membership.family_id != viewer.family_id or not membership.role.is_inside { return none }
  db.codes.get(person_id)
}

pub fn code_status(db: State, viewer: Viewer, person_id: Str) -> CodeStatus {
  code = picture_code_of(db, viewer, person_id) else return :missing
  if code.is_locked() { :locked } else { :working }
}

pub fn code_to_try(db: State, viewer: Viewer, person_id: Str) -> PictureCode {
  code = picture_code_of(db, viewer, person_id)
    else fail calls.forbidden("There's no picture code to try.").with_code("no_code")
  if code.is_locked() {
    fail calls.forbidden("That picture code is locked, after five wrong tries.")
      .with_code("code_locked")
  }

  code
}

// Returns none if they aren't in a family, and so can't have a code.
pub fn own_code_status(db: State, user: User) -> CodeStatus? {
  if standing(db, user) is not :inside { return none }
  code_status(db, viewer_for(db, user), user.id)
}

// ## A browser that's being passed round

// All that it may call. The page itself is served too, but asks for each query separately.
const open_in_round: List<Text> = [
  "/_calls/round/start",  // so that a repeat is answered, if its reply was lost
  "/_calls/round/show",
  "/_calls/round/give",
  "/_calls/round/end_by_code",
  "/_calls/round/end_by_password",
  "/_calls/live",
  "/_calls/session",
  "/_calls/sign_out",
]

// `routes.identify` asks this of every request from someone who is signed in.
pub fn may_reach(db: State, person_id: Str, browsers: [Text], path: Str) -> Bool {
  spec is_in_round = any browser in browsers { db.rounds.row((person_id, browser)) is not none }
  claim is_in_round or result
  claim if is_in_round and result and path.starts_with("/_calls/") {
    path.starts_with("/_calls/round/")
      or path is "/_calls/live" | "/_calls/session" | "/_calls/sign_out"
  }

  not browsers.any(browser => db.rounds.has((person_id, browser)))
    or open_in_round.has(path)
    or not path.starts_with("/_calls/")
}

pub fn round_of(db: State, user: User, browser: Str) -> Round? {
  check_password_is_own(db, user)
  db.rounds.get((user.id, browser))
}

pub fn open_round(db: State, user: User, browser: Str) -> Round {
  round_of(db, user, browser)
    else fail calls.forbidden("This device isn't being passed round.").with_code("no_round")
}

// ## Games

// With their ids, in the order of their names.
pub fn games(db: State, viewer: Viewer) -> List<(Text, Game)> {
  claim result.all_distinct(((id, _)) => id)
  claim every (id, listed) in result { is_saved_game(db, viewer, id, listed) }
  claim every id: Text {
    if db.games.row((viewer.family_id, id)) is not none {
      any listed in result { listed.0 == id }
    }
  }

  claim identical(result, sorted_games(games_by_id(db, viewer)))

  sorted_games(games_by_id(db, viewer))
}

fn games_by_id(db: State, viewer: Viewer) -> List<(Text, Game)> {
  claim result.strictly_sorted((first, second) => first.0 < second.0)
  claim every (id, listed) in result { is_saved_game(db, viewer, id, listed) }
  claim every id: Text {
    if db.games.row((viewer.family_id, id)) is not none {
      any listed in result { listed.0 == id }
    }
  }

  db.games.all().under(viewer.family_id).to_list().map(((key, saved)) => (key.1, trimmed_game(saved)))
}

spec fn is_saved_game(db: State, viewer: Viewer, id: Str, listed: Game) -> Bool {
  db.games.row((viewer.family_id, id)) is some(saved)
    and listed == Game { ..saved, name: listed.name }
    and listed.name == unicode.trim(saved.name)
}

pub fn game(db: State, viewer: Viewer, id: Str) -> Game {
  trimmed_game(db.games.get(viewer.key(id)) else fail calls.not_found("That game isn't on your shelf."))
}

// ## Plays

// Newest first. Those on one date go by when they were recorded.
pub fn plays(db: State, viewer: Viewer) -> List<Recorded> {
  claim is_permutation(result, figures.saved_plays(db, viewer.family_id))
  claim figures.is_newest_first(result)
  claim every it in result {
    identical(figures.play_at(db, viewer.family_id, it.id), some(it.play))
  }

  oldest_first = db.plays.all()
    .under(viewer.family_id)
    .to_list()
    .map(((key, stored)) => Recorded { id: key.1, play: open_play(viewer, stored) })
  proof figures.are_the_saved_plays(oldest_first, db, viewer.family_id)
  oldest_first.sorted_by(it => (it.play.date, it.id[..])).reversed()
}

pub fn play(db: State, viewer: Viewer, id: Str) -> Play {
  claim if succeeds {
    identical(figures.play_at(db, viewer.family_id, id), some(result))
  }

  stored = db.plays.get(viewer.key(id))
    else fail calls.not_found("That play isn't there. A parent may have deleted it.")
  open_play(viewer, stored)
}

fn open_play(viewer: Viewer, stored: Private<Play>) -> Play {
  stored.read(viewer.reader) else panic("a play is saved under its own family")
}

// ## Marks
// The whole family may read a mark, but only its giver may change it. Their code can only give it.

pub fn mark(db: State, viewer: Viewer, play_id: Str, person_id: Str) -> Mark? {
  claim figures.mark_at(db, viewer.family_id, play_id, person_id)
    == if result is some(found) { Int(found.score) } else { 0 }

  stored = try db.marks.get((viewer.family_id, play_id, person_id))
  stored.read(viewer.reader) else panic("a mark is saved under its own family")
}

// Whether anyone has marked a play of this game.
pub fn has_marks(db: State, viewer: Viewer, game_id: Str) -> Bool {
  claim result == figures.is_marked(db, viewer.family_id, game_id)

  db.marks.all().under(viewer.family_id).keys().any(((_, play_id, giver)) => {
    db.plays.get(viewer.key(play_id)) is some(stored)
      and open_play(viewer, stored).result_for(giver)?.game_id == game_id
  })
}

// Whether that person has marked this play, and a parent has set their password since.
pub fn has_sealed_mark(db: State, viewer: Viewer, play_id: Str, person_id: Str) -> Bool {
  claim result
    == (figures.role_in(db, viewer.family_id, person_id) is not none
      and figures.is_sealed(db, viewer.family_id, play_id, person_id))

  mark(db, viewer, play_id, person_id) is some(given)
    and db.memberships.get(person_id) is some(giver)
    and giver.family_id == viewer.family_id
    and given.password_resets != giver.password_resets
}

pub fn check_own_mark_is_unsealed(db: State, viewer: Viewer, play_id: Str) {
  if has_sealed_mark(db, viewer, play_id, viewer.id) {
    fail calls.forbidden("Your mark for this play was sealed when a parent set your password.")
  }
}

// The key of the only mark that the viewer may change for this play, which is their own.
pub fn own_mark_key(db: State, viewer: Viewer, play_id: Str) -> (Text, Text, Text) {
  check_own_mark_is_unsealed(db, viewer, play_id)
  (viewer.family_id, play_id, viewer.id)
}

// Returns what that person would be marking, and refuses someone who didn't play.
pub fn result_to_mark(db: State, viewer: Viewer, play_id: Str, person_id: Str) -> Result {
  play(db, viewer, play_id).result_for(person_id)
    else fail calls.forbidden("Only those who played can mark this game.")
}

// What a mark that's given by this person's picture code would be for, and would be sealed by.
pub data MissingMark { result: Result, password_resets: Int }

pub fn missing_mark(db: State, viewer: Viewer, play_id: Str, person_id: Str) -> MissingMark {
  result = result_to_mark(db, viewer, play_id, person_id)
  if db.marks.has((viewer.family_id, play_id, person_id)) {
    fail calls.forbidden("That mark has been given. Only its giver's own account can change it.")
  }

  if db.memberships.get(person_id) is some(giver)
      and giver.family_id == viewer.family_id
      and giver.role.is_inside {
    return MissingMark { result, password_resets: giver.password_resets }
  }

  fail calls.forbidden("They've been removed from the family.")
}

// Refuses a change to a play if any of the players that it affects has marked it, apart from the
// viewer. The refusal names one of them.
pub fn check_others_have_not_marked(db: State, viewer: Viewer, play_id: Str, affected: [Text]) {
  others = affected.filter(id => id != viewer.id)

  // A sealed mark comes first, since it would be no use for the others to take theirs back.
  if others.first_where(id => has_sealed_mark(db, viewer, play_id, id)) is some(id) {
    name = person(db, viewer, id).name
    fail calls.forbidden(
      "That would change {name}'s mark. It was sealed when a parent set their password."
    )
  }

  if others.first_where(id => db.marks.has((viewer.family_id, play_id, id))) is some(id) {
    name = person(db, viewer, id).name
    fail calls.forbidden("That would change {name}'s mark. They have to take it back first.")
  }
}
