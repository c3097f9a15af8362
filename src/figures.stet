// What the figures have to be, worked out straight from the saved rows. Only claims use this, and
// it shares no helper with the code that it judges.
part figure_lemmas

import server/private_rows { Private }
import ../share/marking { Outcome }
import ../share/records { Go, Record }
import ./state { Play, Recorded, State }

// ## The saved rows

spec fn opened<T: Copy + Owned>(stored: Private<T>) -> T? {
  stored.read(private_rows.read_as(stored.owner))
}

pub spec fn family_of(db: State, person_id: Str) -> Text? {
  membership = try db.memberships.row(person_id)
  if membership.role is :child | :parent { membership.family_id } else { none }
}

pub spec fn play_at(db: State, family_id: Str, id: Str) -> Play? {
  opened(try db.plays.row((family_id, id)))
}

// With their ids, in the order that they were recorded.
pub spec fn saved_plays(db: State, family_id: Str) -> [Recorded] {
  db.plays.entries().filter_map(row => own_play(row, family_id))
}

spec fn own_play(row: ((Text, Text), Private<Play>), family_id: Str) -> Recorded? {
  (key, stored) = row
  if key.0 == family_id and opened(stored) is some(play) {
    Recorded { id: key.1, play }
  } else {
    none
  }
}

// This is 0 if they haven't marked that play.
pub spec fn mark_at(db: State, family_id: Str, play_id: Str, person_id: Str) -> Int {
  if db.marks.row((family_id, play_id, person_id)) is some(stored)
      and opened(stored) is some(mark) {
    mark.score
  } else {
    0
  }
}

// Plays go by their dates, and then by their ids, which go by when they were recorded.
pub spec fn is_later(first: Recorded, second: Recorded) -> Bool {
  first.play.date > second.play.date
    or (first.play.date == second.play.date and first.id > second.id)
}

pub spec fn is_newest_first(plays: [Recorded]) -> Bool {
  every j in 0..plays.size {
    every i in 0..j { is_later(plays[i], plays[j]) }
  }
}

// ## One person's record

pub spec fn went(it: Recorded, person_id: Str, side: Outcome) -> Bool {
  it.play.outcomes.get(person_id) == side
}

// Their mark for this play if it went that way for them, and otherwise 0.
pub spec fn points(db: State, family_id: Str, it: Recorded, person_id: Str, side: Outcome) -> Int {
  if went(it, person_id, side) { mark_at(db, family_id, it.id, person_id) } else { 0 }
}

// They won this play, and haven't lost one since.
pub spec fn is_in_run(it: Recorded, plays: [Recorded], person_id: Str) -> Bool {
  went(it, person_id, :won) and every other in plays {
    if went(other, person_id, :lost) { is_later(it, other) }
  }
}

// Whether this is what those plays, in any order, add up to for that person.
pub spec fn is_record(
  record: Record,
  db: State,
  family_id: Str,
  person_id: Str,
  plays: [Recorded],
) -> Bool {
  record.losing.total == plays.sum(it => points(db, family_id, it, person_id, :lost))
    and record.losing.count == plays.count(it => points(db, family_id, it, person_id, :lost) > 0)
    and record.winning.total == plays.sum(it => points(db, family_id, it, person_id, :won))
    and record.winning.count == plays.count(it => points(db, family_id, it, person_id, :won) > 0)
    and record.losses == plays.count(it => went(it, person_id, :lost))
    and record.wins == plays.count(it => went(it, person_id, :won))
    and record.run == plays.count(it => is_in_run(it, plays, person_id))
}

pub spec fn of_game(plays: [Recorded], game_id: Str) -> [Recorded] {
  plays.filter(it => it.play.game_id == game_id)
}

pub spec fn up_to(plays: [Recorded], last: Recorded) -> [Recorded] {
  plays.filter(it => not is_later(it, last))
}
