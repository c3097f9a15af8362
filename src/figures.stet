// What the figures have to be, worked out straight from the saved rows. Only claims use this, and
// it shares no helper with the code that it judges.
part figure_lemmas

import time
import unicode
import server/private_rows { Private }
import ../share/marking { Outcome }
import ../share/period { Period }
import ../share/records { Go, Record }
import ../share/roles { Role }
import ../share/averages { Average, is_fair_average }
import ./ranking { GameReport, Opinion, PlayerRecord, Verdict }
import ./state { Play, Recorded, State }

// ## The saved rows

spec fn opened<T: Copy + Owned>(stored: Private<T>) -> T? {
  stored.read(private_rows.read_as(stored.owner))
}

pub spec fn family_of(db: State, person_id: Str) -> Text? {
  membership = try db.memberships.row(person_id)
  if membership.role is :child | :parent { membership.family_id } else { none }
}

// They're in a family, and their password isn't one that a parent has set.
pub spec fn is_admitted(db: State, person_id: Str) -> Bool {
  family_of(db, person_id) is not none
    and db.memberships.row(person_id)?.must_choose_password == false
}

pub spec fn role_in(db: State, family_id: Str, person_id: Str) -> Role? {
  membership = try db.memberships.row(person_id)
  if membership.family_id == family_id { membership.role } else { none }
}

// A name is shown without the spaces at its ends.
pub spec fn name_of(db: State, person_id: Str) -> Text? {
  Text(unicode.trim(try db.names.row(person_id)))
}

pub spec fn game_name(db: State, family_id: Str, game_id: Str) -> Text? {
  Text(unicode.trim((try db.games.row((family_id, game_id))).name))
}

pub spec fn play_at(db: State, family_id: Str, id: Str) -> Play? {
  opened(try db.plays.row((family_id, id)))
}

// With their ids, in the order that they were recorded.
pub spec fn saved_plays(db: State, family_id: Str) -> [Recorded] {
  db.plays.entries().filter_map(row => own_play(row, family_id))
}

spec fn own_play(row: ((Text, Text), Private<Play>), family_id: Str) -> Recorded? {
  (key, stored) = row
  if key.0 == family_id and opened(stored) is some(play) {
    Recorded { id: key.1, play }
  } else {
    none
  }
}

// This is 0 if they haven't marked that play.
pub spec fn mark_at(db: State, family_id: Str, play_id: Str, person_id: Str) -> Int {
  if db.marks.row((family_id, play_id, person_id)) is some(stored)
      and opened(stored) is some(mark) {
    mark.score
  } else {
    0
  }
}

// Whether anyone who played that game has marked their play of it.
pub spec fn is_marked(db: State, family_id: Str, game_id: Str) -> Bool {
  any play_id: Text {
    any giver: Text {
      db.marks.row((family_id, play_id, giver)) is not none
        and play_at(db, family_id, play_id) is some(play)
        and play.game_id == game_id
        and play.outcomes.has(giver)
    }
  }
}

// The id of the device's owner, if that mark was given on someone else's.
pub spec fn given_on(db: State, family_id: Str, play_id: Str, person_id: Str) -> Text? {
  (try opened(try db.marks.row((family_id, play_id, person_id)))).given_on
}

// They're in that family, and have a picture code that hasn't had five wrong tries in a row.
pub spec fn has_working_code(db: State, family_id: Str, person_id: Str) -> Bool {
  family_of(db, person_id) == family_id
    and db.codes.row(person_id) is some(code)
    and code.wrong_tries < 5
}

// Whether a parent has set that person's password since they gave this mark.
pub spec fn is_sealed(db: State, family_id: Str, play_id: Str, person_id: Str) -> Bool {
  db.marks.row((family_id, play_id, person_id)) is some(stored)
    and opened(stored)?.password_resets != db.memberships.row(person_id)?.password_resets
}

// Plays go by their dates, and then by their ids, which go by when they were recorded.
pub spec fn is_later(first: Recorded, second: Recorded) -> Bool {
  first.play.date > second.play.date
    or (first.play.date == second.play.date and first.id > second.id)
}

pub spec fn is_newest_first(plays: [Recorded]) -> Bool {
  every j in 0..plays.size {
    every i in 0..j { is_later(plays[i], plays[j]) }
  }
}

// A day begins first in Kiribati, which is this far ahead of UTC.
const kiribati_offset = 14h

// It's before 1900, or hasn't begun anywhere yet.
pub spec fn is_refused_date(date: time.Date, now: Moment) -> Bool {
  date.year < 1900 or date > time.date(now + kiribati_offset)
}

// ## Which plays count

// The last 12 months begin on today's date a year ago, and all time has no start.
pub spec fn start_of(period: Period, today: time.Date) -> time.Date? {
  day = if today.month == 2 and today.day == 29 { 28 } else { today.day }
  if period == :all_time { none } else { time.Date.of(today.year - 1, today.month, day) }
}

pub spec fn is_older(play: Play, since: time.Date?) -> Bool {
  since is some(start) and play.date < start
}

pub spec fn dated_from(plays: [Recorded], since: time.Date?) -> [Recorded] {
  plays.filter(it => not is_older(it.play, since))
}

// ## One person's record

pub spec fn went(it: Recorded, person_id: Str, side: Outcome) -> Bool {
  it.play.outcomes.get(person_id) == side
}

// Their mark for this play if it went that way for them, and otherwise 0.
pub spec fn points(db: State, family_id: Str, it: Recorded, person_id: Str, side: Outcome) -> Int {
  if went(it, person_id, side) { mark_at(db, family_id, it.id, person_id) } else { 0 }
}

// They won this play, and haven't lost one since.
pub spec fn is_in_run(it: Recorded, plays: [Recorded], person_id: Str) -> Bool {
  went(it, person_id, :won) and every other in plays {
    if went(other, person_id, :lost) { is_later(it, other) }
  }
}

// Whether this is what those plays, in any order, add up to for that person.
pub spec fn is_record(
  record: Record,
  db: State,
  family_id: Str,
  person_id: Str,
  plays: [Recorded],
) -> Bool {
  has_totals(record, db, family_id, person_id, plays) and has_run(record, person_id, plays)
}

pub spec fn has_totals(
  record: Record,
  db: State,
  family_id: Str,
  person_id: Str,
  plays: [Recorded],
) -> Bool {
  record.losing.total == plays.sum(it => points(db, family_id, it, person_id, :lost))
    and record.losing.count == plays.count(it => points(db, family_id, it, person_id, :lost) > 0)
    and record.winning.total == plays.sum(it => points(db, family_id, it, person_id, :won))
    and record.winning.count == plays.count(it => points(db, family_id, it, person_id, :won) > 0)
    and record.losses == plays.count(it => went(it, person_id, :lost))
    and record.wins == plays.count(it => went(it, person_id, :won))
}

pub spec fn has_run(record: Record, person_id: Str, plays: [Recorded]) -> Bool {
  record.run == plays.count(it => is_in_run(it, plays, person_id))
}

pub spec fn of_game(plays: [Recorded], game_id: Str) -> [Recorded] {
  plays.filter(it => it.play.game_id == game_id)
}

pub spec fn up_to(plays: [Recorded], last: Recorded) -> [Recorded] {
  plays.filter(it => not is_later(it, last))
}

pub spec fn has_won(db: State, family_id: Str, play_id: Str, person_id: Str) -> Bool {
  play_at(db, family_id, play_id) is some(play) and play.outcomes.get(person_id) == :won
}

// Like `is_record`, for that play and those of its game that came before it.
pub spec fn is_record_after(
  record: Record,
  db: State,
  family_id: Str,
  person_id: Str,
  play_id: Str,
) -> Bool {
  play = play_at(db, family_id, play_id) else return false
  so_far = up_to(of_game(saved_plays(db, family_id), play.game_id), Recorded { id: play_id, play })
  is_record(record, db, family_id, person_id, so_far)
}

// ## A game's figures

// Whether that person is in the family now, and isn't one of those who are `away`.
pub spec fn is_playing(db: State, family_id: Str, away: Str, person_id: Str) -> Bool {
  family_of(db, person_id) == family_id
    and every part in away.parts(',') { part != person_id.bytes }
}

// It has each of those who are playing just once, and nobody else.
pub spec fn is_lineup(ids: [Text], db: State, family_id: Str, away: Str) -> Bool {
  ids.all_distinct(id => id)
    and every id: Text { ids.has(id) == is_playing(db, family_id, away, id) }
}

pub spec fn is_whole_family(ids: [Text], db: State, family_id: Str) -> Bool {
  ids.all_distinct(id => id) and every id: Text { ids.has(id) == (family_of(db, id) == family_id) }
}

pub spec fn player_ids(report: GameReport) -> [Text] {
  report.players.map(player => player.person_id)
}

// Each player's figures come from that game's saved plays, and the game's from theirs. A play
// from before `since` counts in a run, and in nothing else.
pub spec fn is_report(report: GameReport, db: State, family_id: Str, since: time.Date?) -> Bool {
  plays = of_game(saved_plays(db, family_id), report.id)
  counted = dated_from(plays, since)
  game_name(db, family_id, report.id) == report.details.name
    and report.play_count == counted.size
    and is_opinion(report.opinion, report.players.map(player => player.record))
    and every player in report.players {
      name_of(db, player.person_id) == player.name
        and has_totals(player.record, db, family_id, player.person_id, counted)
        and has_run(player.record, player.person_id, plays)
    }
}

pub spec fn is_opinion(opinion: Opinion, players: [Record]) -> Bool {
  is_fair_average(opinion.losing, players.map(record => record.losing))
    and is_fair_average(opinion.winning, players.map(record => record.winning))
    and opinion.heard == players.count(record => record.losing.count > 0)
    and opinion.verdict == verdict(opinion.losing, opinion.winning)
}

spec fn verdict(losing: Average?, winning: Average?) -> Verdict {
  match (losing, winning) {
    (none, _) => :unknown
    (some(350..=500), _) => :fun_to_lose
    (some(300..=349), _) => :okay_to_lose
    (_, some(350..=500)) => :only_for_winner
    else => :no_fun_to_lose
  }
}

// A game that has a score beats one that has none.
pub spec fn beats(first: GameReport, second: GameReport) -> Bool {
  first.opinion.losing is some(higher)
    and if second.opinion.losing is some(lower) { higher > lower }
}
