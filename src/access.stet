// Who may see and do what. Queries and mutations get their rows from these functions, and don't
// test the caller themselves. package.stet lets no export read a table in any other way, and
// privacy.stet proves that these functions give away nothing of another family.
//
// This file says where the caller stands, and its parts in access/ say what they then get.
part access/people, access/plays, privacy

import calls
import unicode
import server/backend { User }
import server/members { Members }
import server/private_rows { Private, Reader }
import ../share/logins { is_email }
import ../share/marking { Result }
import ../share/pictures { CodeStatus }
import ../share/roles { Role }
import ./figures
import ./names
import ./picture_code { PictureCode }
import ./shown_names { sorted_games, sorted_people, trimmed, trimmed_game }
import ./state { Family, Game, Mark, Membership, Name, Play, Recorded, Reset, Round, State }

// A caller who is in a family. Only this module can make one, so an export can't skip the check, or
// ask about another family.
pub check Viewer {
  pub readonly id: Text,
  pub readonly family_id: Text,
  pub readonly password_resets: Int,
  role: Role,
  reader: Reader,
}

pub fn viewer_for(db: State, user: User) -> Viewer {
  claim succeeds == figures.is_admitted(db, user.id)
  claim if succeeds {
    db.memberships.get(user.id)?.family_id == result.reader.owner
      and result.family_id == result.reader.owner
      and result.id == user.id
      and db.memberships.get(user.id)?.role == result.role
  }

  check_password_is_own(db, user)
  if db.memberships.get(user.id) is some(Membership { family_id, role, password_resets, .. })
      and role.is_inside {
    return Viewer {
      id: user.id,
      family_id,
      password_resets,
      role,
      reader: private_rows.read_as(family_id),
    }
  }

  fail calls.forbidden("You need to be in a family for that.").with_code("no_family")
}

pub fn Viewer.is_parent(self) -> Bool { @role == :parent }

// The key of one of the family's games or plays.
pub fn Viewer.key(self, id: Str) -> (Text, Text) { (@family_id, id) }

// Like `viewer_for`, for what only a parent may do. `action` completes the refusal's sentence.
pub fn parent_for(db: State, user: User, action: Str) -> Viewer {
  viewer = viewer_for(db, user)
  if not viewer.is_parent() { fail calls.forbidden("Only a parent can {action}.") }
  viewer
}

// ## A password that a parent has set

// Whoever signed in with it may be that parent, so it's good only for choosing a new one.
pub fn check_password_is_own(db: State, user: User) {
  if db.memberships.get(user.id)?.must_choose_password == true {
    fail calls.forbidden("A parent set this password. Choose your own first.")
      .with_code("parents_password")
  }
}

pub fn membership_with_parents_password(db: State, user: User) -> Membership {
  if db.memberships.get(user.id) is some(membership) and membership.must_choose_password {
    return membership
  }

  fail calls.forbidden("You already have your own password. Change it from your account.")
}

// ## Before someone is let in

// This is all that someone who isn't in a family may know of it.
pub data Standing = unattached | waiting(family_name: Text) | inside | removed

pub fn standing(db: State, user: User) -> Standing {
  check_password_is_own(db, user)
  membership = db.memberships.get(user.id) else return :unattached
  match membership.role {
    :waiting => :waiting(family_by_id(db, membership.family_id).name)
    :child | :parent => :inside
    :removed => :removed
  }
}

pub fn check_has_no_family(db: State, user: User) {
  if db.memberships.has(user.id) {
    fail calls.forbidden("You've already joined a family, or asked to.")
  }
}

// Whoever has a family's code may create an account, and ask to join it.
pub fn family_with_code(db: State, code: Str) -> Text? {
  db.families.find(it => it.code, code.replace(" ", "").upper_ascii())?.0
}

// ## A browser that's being passed round

// All that it may call. The page itself is served too, but asks for each query separately.
const open_in_round: List<Text> = [
  "/_calls/round/start",  // so that a repeat is answered, if its reply was lost
  "/_calls/round/show",
  "/_calls/round/give",
  "/_calls/round/end_by_code",
  "/_calls/round/end_by_password",
  "/_calls/live",
  "/_calls/session",
  "/_calls/sign_out",
]

// `routes.identify` asks this of every request from someone who is signed in.
pub fn may_reach(db: State, person_id: Str, browsers: [Text], path: Str) -> Bool {
  spec is_in_round = any browser in browsers { db.rounds.row((person_id, browser)) is not none }
  claim is_in_round or result
  claim if is_in_round and result and path.starts_with("/_calls/") {
    path.starts_with("/_calls/round/")
      or path is "/_calls/live" | "/_calls/session" | "/_calls/sign_out"
  }

  not browsers.any(browser => db.rounds.has((person_id, browser)))
    or open_in_round.has(path)
    or not path.starts_with("/_calls/")
}

pub fn round_of(db: State, user: User, browser: Str) -> Round? {
  check_password_is_own(db, user)
  db.rounds.get((user.id, browser))
}

pub fn open_round(db: State, user: User, browser: Str) -> Round {
  round_of(db, user, browser)
    else fail calls.forbidden("This device isn't being passed round.").with_code("no_round")
}
