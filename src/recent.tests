// The first screen's choice between "All time" and "Last 12 months". A scene starts on 2027-03-01.
import server/scenarios
import ../share/averages { average_text }
import ../share/period { Period }
import ./account { signed_in }
import ./family { Relative, founder, relative }
import ./games { add_game }
import ./main { with_server }
import ./marks { give_mark }
import ./plays { correct_play, entry_for, record_play }
import ./reports

with scenarios

data Years {
  ann: Relative,
  bo: Relative,
  cy: Relative,
  catan: Text,
  old_uno: Text,
  old_catan: Text,
}

// The first Catan is a day too old, and the second is just recent. All are recorded and marked
// today.
fn five_plays() -> Years {
  ann = founder("Ann")
  (bo, cy) = (relative(ann, "Bo", :parent), relative(ann, "Cy", :child))
  (ludo, uno, catan) = (add_game(ann, "Ludo"), add_game(ann, "Uno"), add_game(ann, "Catan"))
  played = [
    (record_play(ann, ludo, won: [bo], lost: [ann, cy], date: "2024-05-05"), [3, 3, 4]),
    (record_play(ann, uno, won: [cy], lost: [ann, bo], date: "2025-01-10"), [4, 5, 5]),
    (record_play(ann, catan, won: [ann], lost: [bo, cy], date: "2026-02-28"), [5, 3, 1]),
    (record_play(ann, catan, won: [bo], lost: [ann, cy], date: "2026-03-01"), [4, 4, 5]),
    (record_play(ann, uno, won: [ann], lost: [bo, cy], date: "2027-02-01"), [5, 2, 2]),
  ]
  for (play_id, scores) in played {
    for i, player in [copy ann, copy bo, copy cy] { give_mark(player, play_id, scores[i]) }
  }

  Years { ann, bo, cy, catan, old_uno: played[1].0, old_catan: played[2].0 }
}

// Each game that has a place, with that place and its score.
fn places(viewer: Relative, period: Period) -> List<Text> {
  viewer.client.send(Server.reports.tonight("", period)).games.filter_map(it => {
    some("{try it.place} {it.report.details.name} {average_text(it.report.opinion.losing)}")
  })
}

test "an older play's mark moves the ranking for all time, and not for the last 12 months" {
  with_server(() => {
    Years { bo, old_uno, .. } = five_plays()
    expect places(bo, :all_time) == ["1 Ludo 3.50", "2 Catan 3.33", "3 Uno 3.17"]
    expect places(bo, :last_12_months) == ["1 Catan 4.50", "2 Uno 2.00"]
    before = bo.client.send(Server.reports.tonight("", :last_12_months))

    give_mark(bo, old_uno, 1)
    expect bo.client.send(Server.reports.tonight("", :last_12_months)) == before
    expect places(bo, :all_time) == ["1 Ludo 3.50", "2 Catan 3.33", "3 Uno 2.50"]
  })
}

test "a play is recent or not by its corrected date" {
  with_server(() => {
    Years { ann, bo, cy, catan, old_catan, .. } = five_plays()
    correct_play(ann, old_catan, entry_for(catan, won: [ann], lost: [bo, cy], date: "2026-06-01"))
    report = ann.client.send(Server.reports.tonight("", :last_12_months)).games[0].report
    expect report.id == catan and report.opinion.losing == 333
    expect report.opinion.heard == 3 and report.play_count == 2
  })
}

test "on 29 February, the 12 months begin on 28 February" {
  with_server(() => {
    ann = founder("Ann")
    uno = add_game(ann, "Uno")
    give_mark(ann, record_play(ann, uno, won: [], lost: [ann], date: "2027-02-27"), 1)
    give_mark(ann, record_play(ann, uno, won: [], lost: [ann], date: "2027-02-28"), 4)

    scenarios.wait(24h * 365)
    later = Relative { client: signed_in("Ann", "a-password"), id: ann.id }
    expect places(later, :last_12_months) == ["1 Uno 4.00"]
    scenarios.wait(24h)
    expect places(later, :last_12_months) == []
  })
}

test "a play that's dated tomorrow in UTC is recent" {
  with_server(() => {
    ann = founder("Ann")
    scenarios.wait(2h)  // By then it's 2 March in Kiribati.
    play_id = record_play(ann, add_game(ann, "Uno"), won: [], lost: [ann], date: "2027-03-02")
    give_mark(ann, play_id, 4)
    expect places(ann, :last_12_months) == ["1 Uno 4.00"]
  })
}
