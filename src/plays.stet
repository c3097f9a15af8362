// How a parent records who played a game, and who won, and puts a mistake right.
import calls { Edit, Seen }
import time
import server/backend { Tx, User }
import server/private_rows { Private }
import ../share/marking { Outcome }
import ./access { Person, Viewer }
import ./figures
import ./games { ShelfGame }
import ./state { Play, State }

// What a parent enters. `outcomes` has each player's id.
pub data Entry { game_id: Text, date: time.Date, outcomes: Map<Text, Outcome> }

pub fn Entry.new(play: Play) -> Entry {
  Entry { game_id: play.game_id, date: play.date, outcomes: play.outcomes }
}

fn Entry.to_play(self) -> Play { Play { game_id: @game_id, date: @date, outcomes: @outcomes } }

pub data Choices { games: List<ShelfGame>, people: List<Person> }

export query choices(user: User, db: State) -> Choices {
  viewer = access.parent_for(db, user, "record a play")
  Choices { games: games.shelf_games(db, viewer), people: access.people(db, viewer) }
}

export mutation record(user: User, edit db: State, edit tx: Tx, entry: Entry) -> Text {
  claim if succeeds { is_saved_as(db, user.id, result, entry) }

  viewer = access.parent_for(db, user, "record a play")
  check_entry(db, viewer, entry, tx.now)
  id = tx.new_id()
  db.plays.insert(viewer.key(id), Private(viewer.family_id, entry.to_play()))
  id
}

export mutation correct(
  user: User,
  edit db: State,
  edit tx: Tx,
  id: Text,
  edited: Edit<Entry>,
) -> Entry {
  claim if succeeds { is_saved_as(db, user.id, id, result) }
  claim if succeeds {
    others_marks_count_as_before(old db, db, user.id, id, (old tx).now)
  }

  viewer = access.parent_for(db, user, "correct a play")
  saved = access.play(db, viewer, id)
  entry = edited.over(Entry(saved))
  check_entry(db, viewer, entry, tx.now)
  corrected = entry.to_play()

  // A mark protects its giver's result, which includes the game. It also protects the date, since
  // another could take it out of the last 12 months, unless that date is now refused.
  is_redated = corrected.date != saved.date and objection_to(saved.date, tx.now) is none
  affected = saved.outcomes.keys().filter(player_id => {
    is_redated or corrected.result_for(player_id) != saved.result_for(player_id)
  })

  // The parent's own sealed mark is the first refusal of a new date, and the last of a new result.
  if is_redated { access.check_own_mark_is_unsealed(db, viewer, id) }
  access.check_others_have_not_marked(db, viewer, id, affected)

  // The parent's own mark was for something else, so they're asked for it again.
  if corrected.result_for(viewer.id) != saved.result_for(viewer.id) {
    db.marks.remove(access.own_mark_key(db, viewer, id))
  }

  db.plays.put(viewer.key(id), Private(viewer.family_id, corrected))
  entry
}

export mutation delete(user: User, edit db: State, id: Text, seen: Seen<Entry>) {
  viewer = access.parent_for(db, user, "delete a play")
  saved = access.play(db, viewer, id)
  seen.check_unchanged(Entry(saved))
  access.check_others_have_not_marked(db, viewer, id, saved.outcomes.keys())
  db.marks.remove(access.own_mark_key(db, viewer, id))
  db.plays.remove(viewer.key(id))
}

// The server doesn't know the family's time zone, and the earliest is this far ahead of UTC. The
// rules and the claims each have their own copy, so that they'd notice a slip in this one.
const earliest_zone = 14h

fn objection_to(date: time.Date, now: Moment) -> Text? {
  if date.year < 1900 { return "Enter a date in 1900 or later." }
  if date > time.date(now + earliest_zone) { return "That day hasn't come yet." }
  none
}

fn check_entry(db: State, viewer: Viewer, entry: Entry, now: Moment) {
  claim if succeeds {
    db.games.has((viewer.family_id, entry.game_id)) and every id, _ in entry.outcomes {
      figures.role_in(db, viewer.family_id, id) is some(:child | :parent | :removed)
    }
  }

  _ = access.game(db, viewer, entry.game_id)
  if objection_to(entry.date, now) is some(objection) {
    fail calls.invalid(objection, field: "date")
  }

  if entry.outcomes.size == 0 {
    fail calls.invalid("Say who played, by choosing Lost or Won for them.")
  }

  // Someone who has been removed may still have played, so they can be in a late entry.
  people = access.people(db, viewer)
  for player_id, _ in entry.outcomes {
    if not people.any(person => person.id == player_id and person.role != :waiting) {
      fail calls.invalid("One of those players isn't in your family.")
    }
  }
}

// The rules would be kept by saving some other game, date or winner.
spec fn is_saved_as(db: State, parent_id: Str, play_id: Str, entry: Entry) -> Bool {
  figures.family_of(db, parent_id) is some(family_id)
    and figures.play_at(db, family_id, play_id) is some(play)
    and play.game_id == entry.game_id
    and play.date == entry.date
    and identical(play.outcomes, entry.outcomes)
}

// Each mark that someone else gave that play is still there, for the same game and result, and is
// in the last 12 months just if it was. This says nothing of a play whose date would now be
// refused.
spec fn others_marks_count_as_before(
  before: State,
  after: State,
  parent_id: Str,
  play_id: Str,
  now: Moment,
) -> Bool {
  family_id = figures.family_of(before, parent_id) else return false
  was = figures.play_at(before, family_id, play_id) else return false
  play = figures.play_at(after, family_id, play_id) else return false
  start = figures.start_of(:last_12_months, time.date(now))
  figures.is_refused_date(was.date, now) or every giver, outcome in was.outcomes {
    score = figures.mark_at(before, family_id, play_id, giver)
    if giver != parent_id and score > 0 {
      figures.mark_at(after, family_id, play_id, giver) == score
        and play.game_id == was.game_id
        and play.outcomes.get(giver) == outcome
        and figures.is_older(play, start) == figures.is_older(was, start)
    }
  }
}
