// A play's date decides whether its marks are in the last 12 months. A scene starts on 2027-03-01.
import calls
import tasks
import time
import server/scenarios
import ../share/period { Period }
import ./history
import ./main { with_server }
import ./marks
import ./plays { Entry }
import ./reports
import ./helpers/families { Parks, Relative, give_role, help, signed_in_again, the_parks }
import ./helpers/game_nights {
  add_game, correct_play, delete_play, entry_for, scores_of, seen_loss,
}
import ./helpers/season { add_line }

with scenarios

fn redate(parent: Relative, id: Str, date: Str) {
  saved = parent.client.send(Server.history.detail(id)).entry
  correct_play(parent, id, Entry { ..saved, date: time.Date.parse(date) else panic("not a date") })
}

fn date_of(viewer: Relative, id: Str) -> Text {
  "{viewer.client.send(Server.history.detail(id)).play.date}"
}

test "a parent can't take a child's mark out of the last 12 months by moving its play" {
  with_server(() => {
    parks = the_parks()
    Parks { ann, cy, .. } = parks
    uno = add_game(ann, "Uno")
    id = add_line(parks, uno, "2027-02-26 W5 L5 L1 --")
    saved = scenarios.stored_rows("plays") + scenarios.stored_rows("marks")
    for date in ["2025-02-26", "2027-02-25"] {
      expect redate(ann, id, date) fails e
        and e.message == "That would change Bo's mark. They have to take it back first."
    }

    expect saved.size == 4
    expect scenarios.stored_rows("plays") + scenarios.stored_rows("marks") == saved

    _ = add_line(parks, uno, "2027-03-01 W? L5 -- --")
    for period in Period.all {
      report = cy.client.send(Server.reports.tonight("", period)).games[0].report
      expect report.opinion.losing == 300 and report.opinion.verdict == :okay_to_lose
      expect report.opinion.heard == 2 and report.players.size == 4
    }
  })
}

test "a marked play can gain a player, and is redated once it has only the parent's own mark" {
  with_server(() => {
    parks = the_parks()
    Parks { ann, bo, cy, di } = parks
    uno = add_game(ann, "Uno")
    id = add_line(parks, uno, "2027-02-26 W5 L5 L1 --")
    correct_play(ann, id, entry_for(uno, won: [ann], lost: [bo, cy, di], date: "2027-02-26"))
    expect scores_of(ann, id) == [5, 5, 1, 0]

    for loser in [copy bo, cy] { loser.client.send(Server.marks.take_back(id)) }
    expect redate(bo, id, "2027-02-25") fails e
      and e.message == "That would change Ann's mark. They have to take it back first."
    redate(ann, id, "2027-02-25")
    expect date_of(ann, id) == "2027-02-25" and scores_of(ann, id) == [5, 0, 0, 0]
  })
}

test "nor is an old mark brought into the last 12 months, even if its giver has been removed" {
  with_server(() => {
    parks = the_parks()
    id = add_line(parks, add_game(parks.ann, "Uno"), "2026-02-28 W? -- L5 --")
    give_role(parks.ann, parks.cy, each(:child, :removed))
    expect redate(parks.ann, id, "2026-03-01") fails e and e.message.contains("Cy's mark")
  })
}

test "a sealed mark fixes the date, even if it's the parent's own" {
  with_server(() => {
    parks = the_parks()
    Parks { ann, bo, .. } = parks
    uno = add_game(ann, "Uno")
    id = add_line(parks, uno, "2027-02-26 W? L1 -- --")
    with_cy = add_line(parks, uno, "2027-02-26 W? L1 L1 --")
    help(ann, bo)
    as_bo = signed_in_again(bo, "bo")
    for play_id in [id, with_cy] {
      expect redate(ann, play_id, "2025-02-26") fails e
        and e.message
          == "That would change Bo's mark. It was sealed when a parent set their password."
      expect redate(as_bo, play_id, "2025-02-26") fails e
        and e.message == "Your mark for this play was sealed when a parent set your password."
    }
  })
}

test "a refusal names the first mark in the way, and a new date puts every mark in the way" {
  with_server(() => {
    parks = the_parks()
    Parks { ann, bo, cy, .. } = parks
    uno = add_game(ann, "Uno")
    id = add_line(parks, uno, "2027-02-26 W? L3 L1 --")
    (cys_mark, bos_mark) = (
      "That would change Cy's mark. They have to take it back first.",
      "That would change Bo's mark. They have to take it back first.",
    )
    for (date, refusal) in [("2027-02-26", cys_mark), ("2027-02-25", bos_mark)] {
      expect correct_play(ann, id, entry_for(uno, won: [ann, cy], lost: [bo], date)) fails e
        and e.message == refusal
    }

    help(ann, bo)
    as_bo = signed_in_again(bo, "bo")
    expect redate(as_bo, id, "2027-02-25") fails e
      and e.message == "Your mark for this play was sealed when a parent set your password."
    expect delete_play(as_bo, id) fails e and e.message == cys_mark
    expect correct_play(as_bo, id, entry_for(uno, won: [bo, cy], lost: [ann], "2027-02-26")) fails e
      and e.message == cys_mark
  })
}

// plays.tests mends a date from before 1900.
test "a marked play that's dated ahead of the server's clock can be given a proper date, once" {
  with_server(() => {
    parks = the_parks()
    scenarios.move_clock(24h * 5)
    id = add_line(parks, add_game(parks.ann, "Uno"), "2027-03-06 W? -- L1 --")
    scenarios.move_clock(24h * -5)
    redate(parks.ann, id, "2027-03-01")
    expect date_of(parks.ann, id) == "2027-03-01" and scores_of(parks.ann, id) == [0, 1]
    expect redate(parks.ann, id, "2027-02-28") fails e and e.message.contains("Cy's mark")
  })
}

test "if a child marks a play just as a parent redates it, both replies tell the truth" {
  with_server(() => {
    parks = the_parks()
    Parks { ann, cy, .. } = parks
    uno = add_game(ann, "Uno")
    id = add_line(parks, uno, "2027-03-01 W? -- L? --")
    moved = calls.Edit.of(
      entry_for(uno, won: [ann], lost: [cy]),
      entry_for(uno, won: [ann], lost: [cy], date: "2027-02-28"),
    )
    simulate(only: [], () => {
      statuses = tasks.map_index(2, i => match i {
        0 => cy.client.post_call(Server.marks.give(seen_loss(id, uno, "Uno"), 1)).status()
        else => ann.client.post_call(Server.plays.correct(id, moved)).status()
      })

      expect statuses is [200, 200 | 403] and scores_of(ann, id) == [0, 1]
      expect date_of(ann, id) == if statuses[1] == 200 { "2027-02-28" } else { "2027-03-01" }
    })
  })
}
