// The steps from the lists that the code builds to the saved rows. None of them states a rule.
part of figures

// ## A walk finds the family's plays

spec fn is_recorded_before(first: Recorded, second: Recorded) -> Bool { first.id < second.id }

pub proof fn are_the_saved_plays(plays: [Recorded], db: State, family_id: Str) {
  require plays.strictly_sorted(is_recorded_before)
  require every it in plays { identical(play_at(db, family_id, it.id), some(it.play)) }
  require every id: Text {
    if db.plays.row((family_id, id)) is not none {
      any it in plays { it.id == id }
    }
  }

  claim identical(plays, saved_plays(db, family_id))

  own_plays_keep_order(db.plays.entries(), family_id)
  same_members_sorted(plays, saved_plays(db, family_id), is_recorded_before)
}

pub proof fn same_saved_plays(db: State, other: State, family_id: Str) {
  require every id: Text {
    identical(db.plays.row((family_id, id)), other.plays.row((family_id, id)))
  }

  claim identical(saved_plays(db, family_id), saved_plays(other, family_id))

  own_plays_keep_order(db.plays.entries(), family_id)
  are_the_saved_plays(saved_plays(db, family_id), other, family_id)
}

proof fn own_plays_keep_order(rows: [((Text, Text), Private<Play>)], family_id: Str) {
  require every j in 0..rows.size {
    every i in 0..j { rows[i].0 < rows[j].0 }
  }

  claim rows.filter_map(row => own_play(row, family_id)).strictly_sorted(is_recorded_before)

  if rows.size == 0 { return }
  earlier = rows[..rows.size - 1]
  own_plays_keep_order(earlier, family_id)
  if own_play(rows[rows.size - 1], family_id) is some(last) {
    prove every it in earlier.filter_map(row => own_play(row, family_id)) { it.id < last.id }
  }
}

// ## Their goes add up to their record

pub spec fn go_in(db: State, family_id: Str, it: Recorded, person_id: Str) -> Go? {
  score = mark_at(db, family_id, it.id, person_id)
  Go {
    outcome: try it.play.outcomes.get(person_id),
    score: if 1 <= score <= 5 { some(score) } else { none },
  }
}

pub spec fn goes_in(db: State, family_id: Str, plays: [Recorded], person_id: Str) -> [Go] {
  plays.filter_map(it => go_in(db, family_id, it, person_id))
}

pub proof fn goes_add_up(
  db: State,
  family_id: Str,
  plays: [Recorded],
  person_id: Str,
  side: Outcome,
) {
  spec goes = goes_in(db, family_id, plays, person_id)
  claim goes.sum(go => records.points(go, side))
    == plays.sum(it => points(db, family_id, it, person_id, side))
  claim goes.count(go => go.outcome == side and go.score is not none)
    == plays.count(it => points(db, family_id, it, person_id, side) > 0)
  claim goes.count(go => go.outcome == side) == plays.count(it => went(it, person_id, side))

  if plays.size > 0 {
    goes_add_up(db, family_id, plays[..plays.size - 1], person_id, side)
  }
}

proof fn goes_join(
  db: State,
  family_id: Str,
  newer: [Recorded],
  older: [Recorded],
  person_id: Str,
) {
  claim goes_in(db, family_id, newer + older, person_id)
    == goes_in(db, family_id, newer, person_id) + goes_in(db, family_id, older, person_id)

  if older.size > 0 {
    goes_join(db, family_id, newer, older[..older.size - 1], person_id)
  }
}

pub proof fn run_is_counted(
  run: Int,
  db: State,
  family_id: Str,
  plays: [Recorded],
  person_id: Str,
) {
  spec goes = goes_in(db, family_id, plays, person_id)

  require is_newest_first(plays)
  require 0 <= run <= goes.size and every i in 0..run { goes[i].outcome == :won }
  require run == goes.size or goes[run].outcome == :lost

  claim run == plays.count(it => is_in_run(it, plays, person_id))

  // Split the plays at their latest loss. The run is all of their wins on the newer side.
  last_loss = plays.find_where(it => went(it, person_id, :lost)) else plays.size
  (since, earlier) = (plays[..last_loss], plays[last_loss..])
  wins = goes_in(db, family_id, since, person_id)
  prove identical(plays, since + earlier)
  goes_join(db, family_id, since, earlier, person_id)
  prove every go in wins { go.outcome == :won }
  if earlier.size > 0 {
    prove identical(earlier, earlier[..1] + earlier[1..])
    prove goes[wins.size].outcome == :lost
  }

  prove run == wins.size
  goes_add_up(db, family_id, since, person_id, :won)
  prove run == since.count(it => went(it, person_id, :won))

  count_same(since, it => is_in_run(it, plays, person_id), it => went(it, person_id, :won))
  prove every it in earlier { not is_in_run(it, plays, person_id) }
}

pub proof fn order_is_ignored(
  record: Record,
  person_id: Str,
  plays: [Recorded],
  others: [Recorded],
) {
  about has_run(record, person_id, plays), has_run(record, person_id, others)

  require is_permutation(plays, others)
  require has_run(record, person_id, plays)

  claim has_run(record, person_id, others)

  count_same(others, it => is_in_run(it, plays, person_id), it => is_in_run(it, others, person_id))
}

pub proof fn rest_are_no_later(plays: [Recorded], position: Int, saved: [Recorded]) {
  require is_newest_first(plays) and is_permutation(plays, saved) and 0 <= position < plays.size
  claim is_permutation(plays[position..], up_to(saved, plays[position]))

  prove identical(plays, plays[..position] + plays[position..])

  filter_none(plays[..position], other => not is_later(other, plays[position]))
  filter_all(plays[position..], other => not is_later(other, plays[position]))
  filter_join(plays[..position], plays[position..], other => not is_later(other, plays[position]))
  permutation_filter(plays, saved, other => not is_later(other, plays[position]))
}

pub proof fn keep_one_game(plays: [Recorded], db: State, family_id: Str, game_id: Str) {
  require is_permutation(plays, saved_plays(db, family_id))
  claim is_permutation(of_game(plays, game_id), of_game(saved_plays(db, family_id), game_id))
  claim every it in of_game(plays, game_id) {
    identical(play_at(db, family_id, it.id), some(it.play))
  }

  permutation_filter(plays, saved_plays(db, family_id), it => it.play.game_id == game_id)
}

// ## The same marks make the same figures

pub proof fn same_totals(
  record: Record,
  db: State,
  other: State,
  family_id: Str,
  person_id: Str,
  plays: [Recorded],
) {
  require every it in plays {
    mark_at(db, family_id, it.id, person_id) == mark_at(other, family_id, it.id, person_id)
  }

  claim has_totals(record, db, family_id, person_id, plays)
    == has_totals(record, other, family_id, person_id, plays)
}

pub proof fn same_opinion(opinion: Opinion, players: [Record], other: Opinion, others: [Record]) {
  require is_opinion(opinion, players) and is_opinion(other, others)
  require players.size == others.size and every i in 0..players.size {
    players[i].losing == others[i].losing and players[i].winning == others[i].winning
  }

  claim opinion == other

  prove identical(players.map(record => record.losing), others.map(record => record.losing))
  prove identical(players.map(record => record.winning), others.map(record => record.winning))
}
