// One person's record at a game, with their winning and losing marks kept apart.
import ./averages { Tally }
import ./marking { Outcome, Score }

// How one play went for them. They may not have marked it.
pub data Go { outcome: Outcome, score: Score? = none }

// `run` is how many times they've won since they last lost.
pub data Record { losing: Tally, winning: Tally, losses: Size, wins: Size, run: Size }

pub fn Record.has_long_run(self) -> Bool { @run >= 3 }

pub fn record_of(newest_first: [Go]) -> Record {
  // Every mark is counted on its own side, and not on the other.
  claim result.losing.count
    == newest_first.count(go => go.outcome == :lost and go.score is not none)
  claim result.winning.count
    == newest_first.count(go => go.outcome == :won and go.score is not none)
  claim result.losing.total == newest_first.sum(go => points(go, :lost))
  claim result.winning.total == newest_first.sum(go => points(go, :won))

  // There's a warning exactly when they won their last three plays, whether or not they marked
  // them.
  claim result.has_long_run()
    == (newest_first.size >= 3 and every i in 0..3 { newest_first[i].outcome == :won })

  // The run is all of their wins since they last lost.
  claim result.run <= newest_first.size
  claim every i in 0..result.run { newest_first[i].outcome == :won }
  claim result.run == newest_first.size or newest_first[result.run].outcome == :lost

  Record {
    losing: tally_of(newest_first, :lost),
    winning: tally_of(newest_first, :won),
    losses: newest_first.count(go => go.outcome == :lost),
    wins: newest_first.count(go => go.outcome == :won),
    run: newest_first.find_where(go => go.outcome == :lost) else newest_first.size,
  }
}

pub spec fn points(go: Go, side: Outcome) -> Int {
  if go.outcome == side and go.score is some(score) { score } else { 0 }
}

fn tally_of(goes: [Go], side: Outcome) -> Tally {
  claim result.count == goes.count(go => go.outcome == side and go.score is not none)
  claim result.total == goes.sum(go => points(go, side))

  var tally = Tally {}
  for go in goes {
    if go.outcome == side and go.score is some(score) { tally = tally.plus(score) }
  }

  tally
}
