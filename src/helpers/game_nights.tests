// How a scene adds games, records plays and marks them, without going through the page.
import calls { Edit, Seen }
import time
import ../../share/marking { Outcome, Result, Score }
import ../games { Details }
import ../history
import ../marks { Question }
import ../plays { Entry }
import ../reports
import ./families { Relative }

// ## Games

pub fn add_game(parent: Relative, name: Str) -> Text {
  parent.client.send(Server.games.add(Details { name }))
}

pub fn rename_game(parent: Relative, id: Str, name: Str) {
  saved = parent.client.send(Server.reports.about_game(id)).report.details
  _ = parent.client.send(Server.games.change(id, Edit.of(saved, Details { ..saved, name })))
}

// ## Plays

// A scene starts on 2027-03-01.
pub fn entry_for(
  game_id: Str,
  won: [Relative],
  lost: [Relative],
  date: Str = "2027-03-01",
) -> Entry {
  var outcomes = Map<Text, Outcome>()
  for winner in won { outcomes[winner.id] = :won }
  for loser in lost { outcomes[loser.id] = :lost }
  Entry { game_id, date: time.Date.parse(date) else panic("not a date"), outcomes }
}

pub fn record_play(
  parent: Relative,
  game_id: Str,
  won: [Relative],
  lost: [Relative],
  date: Str = "2027-03-01",
) -> Text {
  parent.client.send(Server.plays.record(entry_for(game_id, won, lost, date)))
}

pub fn saved_entry(viewer: Relative, id: Str) -> Entry {
  viewer.client.send(Server.history.detail(id)).entry
}

pub fn correct_play(parent: Relative, id: Str, entry: Entry) {
  _ = parent.client.send(Server.plays.correct(id, Edit.of(saved_entry(parent, id), entry)))
}

pub fn delete_play(parent: Relative, id: Str) {
  parent.client.send(Server.plays.delete(id, Seen.of(saved_entry(parent, id))))
}

// ## Marks

pub fn give_mark(player: Relative, play_id: Str, score: Score) {
  offered = player.client.send(Server.history.detail(play_id)).ballot else panic("they didn't play")
  player.client.send(Server.marks.give(Seen.of(offered.question), score))
}

pub fn seen_loss(play_id: Str, game_id: Str, game_name: Str) -> Seen<Question> {
  Seen.of(Question { play_id, game_name, result: Result { game_id, outcome: :lost } })
}

// In the order of the players' names, with 0 for no mark.
pub fn scores_of(viewer: Relative, play_id: Str) -> List<Int> {
  viewer.client.send(Server.history.detail(play_id)).play.seats
    .map(seat => if seat.score is some(score) { Int(score) } else { 0 })
}
