// A play's date decides whether its marks are in the last 12 months. A scene starts on 2027-03-01.
import time
import server/scenarios
import ../share/period { Period }
import ./family { Parks, Relative, the_parks }
import ./games { add_game }
import ./history
import ./main { with_server }
import ./marks { give_mark }
import ./plays { Entry, correct_play }
import ./reports
import ./season { add_line }

with scenarios

fn redate(parent: Relative, id: Str, date: Str) {
  saved = parent.client.send(Server.history.detail(id)).entry
  correct_play(parent, id, Entry { ..saved, date: time.Date.parse(date) else panic("not a date") })
}

test "a parent can't take a child's mark out of the last 12 months by moving its play" {
  with_server(() => {
    parks = the_parks()
    Parks { ann, cy, .. } = parks
    uno = add_game(ann, "Uno")
    id = add_line(parks, uno, "2027-02-26 W5 L5 L1 --")
    saved = scenarios.stored_rows("plays") + scenarios.stored_rows("marks")
    for date in ["2025-02-26", "2027-02-25"] {
      expect redate(ann, id, date) fails e
        and e.message == "That would change Bo's mark. They have to take it back first."
    }

    expect saved.size == 4
    expect scenarios.stored_rows("plays") + scenarios.stored_rows("marks") == saved

    _ = add_line(parks, uno, "2027-03-01 W? L5 -- --")
    for period in Period.all {
      report = cy.client.send(Server.reports.tonight("", period)).games[0].report
      expect report.opinion.losing == 300 and report.opinion.verdict == :okay_to_lose
      expect report.opinion.heard == 2 and report.players.size == 4
    }
  })
}
