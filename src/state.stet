// What the server saves. rules.stet has the rules that every change has to follow, and access.stet
// says who may see what.
part rules

import time
import unicode
import server/members
import server/private_rows { Private }
import server/saved_state
import server/store
import ../share/marking { Outcome, Result, Score }
import ../share/roles { Role }
import ./figures
import ./names
import ./picture_code { PictureCode }
import ./spelling

// A form shows the message that follows each `where`.
pub type Name = Text
  where not it.is_blank() and it.char_count() <= 60, "Enter a name of up to 60 characters."

// Whoever has the code can ask to join. A parent still has to let them in.
pub data Family { name: Name, code: Text }

pub data FamilyIndexes { code: store.Index<Text> }

pub FamilyIndexes is store.Indexes<Text, Family> {
  fn add_keys(edit self, _id: Text, family: Family) { @code.add_unique(family.code) }
}

// `password_resets` counts the times that a parent has set this person's password. Each time, they
// `must_choose_password` before they can do anything else.
pub data Membership {
  family_id: Text,
  role: Role,
  password_resets: Int = 0,
  must_choose_password: Bool = false,
} where role != :waiting or password_resets == 0

pub data MembershipIndexes { family: store.Index<Text> }

pub MembershipIndexes is store.Indexes<Text, Membership> {
  fn add_keys(edit self, _id: Text, membership: Membership) { @family.add(membership.family_id) }
}

// A parent's reset: one time that a parent set someone's password. The mailed resets of reset.stet
// leave no such record, and aren't among the `password_resets`.
pub data Reset { parent_id: Text, at: Moment }

pub type Count = Int where it >= 1, "Enter a number from 1 up, or leave it blank."

// A game that's put away isn't suggested, but keeps its plays.
pub data Game {
  name: Name,
  max_players: Count? = none,
  minutes: Count? = none,
  is_put_away: Bool = false,
}

// One game, played once. `outcomes` has each player's id, so every winner is a player.
pub data Play { game_id: Text, date: time.Date, outcomes: Map<Text, Outcome> }

// A play with the id that it's saved under.
pub data Recorded { id: Text, play: Play }

// Returns none if they didn't play.
pub fn Play.result_for(self, person_id: Str) -> Result? {
  // The rules and the mutations both call this, so only this claim would notice a mistake in it.
  claim result?.outcome == @outcomes.get(person_id)
  claim if result is some(found) { found.game_id == @game_id }

  Result { game_id: @game_id, outcome: try @outcomes.get(person_id) }
}

// Its play says whether it's a winning mark or a losing one. `password_resets` is its giver's
// count when they gave it, and once theirs has moved on, the mark is sealed. If they gave it by
// their picture code on someone else's device, `given_on` is that person's id.
pub data Mark { score: Score, password_resets: Int = 0, given_on: Text? = none }

// A browser that's being passed round, for the marks of this play.
pub data Round { play_id: Text }

// A private row's owner is its family.
pub type State {
  pub names: store.Table<Text, Name> = store.Table(),  // by person
  pub families: store.Table<Text, Family, store.InMemory, FamilyIndexes> = store.Table(),

  // By person, since each has just one family.
  pub memberships: store.Table<Text, Membership, store.InMemory, MembershipIndexes> = store.Table(),

  // By family, by whose password it was, and by what that made their `password_resets`.
  pub resets: store.Table<(Text, Text, Int), Reset> = store.Table(),

  pub codes: store.Table<Text, PictureCode> = store.Table(),  // by person

  // By the browser's owner and its id. If it signs out, its row stays, but never matches again.
  pub rounds: store.Table<(Text, Text), Round> = store.Table(),

  pub games: store.Table<(Text, Text), Game> = store.Table(),           // by family and id
  pub plays: store.Table<(Text, Text), Private<Play>> = store.Table(),  // by family and id

  // By family, play and person, so nobody has two marks for one play.
  pub marks: store.Table<(Text, Text, Text), Private<Mark>> = store.Table(),
}

pub State is store.Tables

pub const database = saved_state.Database<State>.new()

// `account.join` says what a login may be.
pub const store_options: saved_state.Options = saved_state.Options {
  members: members.Options { token_transport: :cookie, names: :custom },
}
