test "winning and losing marks are kept apart, and a play with no mark adds to neither" {
  record = record_of([
    Go { outcome: :won, score: 5 },
    Go { outcome: :lost },
    Go { outcome: :lost, score: 1 },
    Go { outcome: :lost, score: 2 },
  ])
  expect record.winning.average() == 500 and record.losing.average() == 150
  expect record.wins == 1 and record.losses == 3
}

fn is_warned(newest_first: [Outcome]) -> Bool {
  record_of(newest_first.map(outcome => Go { outcome })).has_long_run()
}

expect is_warned([:won, :won, :won]) and is_warned([:won, :won, :won, :won, :lost])
expect not is_warned([]) and not is_warned([:won, :won])
expect not is_warned([:won, :won, :lost, :won]) and not is_warned([:lost, :won, :won, :won])
