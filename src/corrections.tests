// What a parent may correct or delete once a play has marks. A scene starts on 2027-03-01.
import calls { Edit, Seen }
import tasks
import time
import server/scenarios
import ../share/period { Period }
import ./history
import ./main { with_server }
import ./marks
import ./plays { Entry }
import ./reports
import ./helpers/families { Parks, Relative, give_role, help, signed_in_again, the_parks }
import ./helpers/game_nights {
  add_game, correct_play, delete_play, entry_for, give_mark, record_play, scores_of, seen_loss,
}
import ./helpers/season { add_line }

with scenarios

test "a parent can't get rid of a child's losing mark by changing the play" {
  with_server(() => {
    Parks { ann, cy, .. } = the_parks()
    (uno, risk) = (add_game(ann, "Uno"), add_game(ann, "Risk"))
    id = record_play(ann, uno, won: [ann], lost: [cy])
    give_mark(cy, id, 1)

    refusal = "That would change Cy's mark. They have to take it back first."
    tricks = [
      entry_for(uno, won: [ann, cy], lost: []),
      entry_for(uno, won: [ann], lost: []),
      entry_for(risk, won: [ann], lost: [cy]),
    ]
    for trick in tricks {
      expect correct_play(ann, id, trick) fails e and e.message == refusal
    }

    expect delete_play(ann, id) fails e and e.message == refusal

    cy.client.send(Server.marks.take_back(id))
    expect correct_play(cy, id, tricks[0]) fails e
      and e.message == "Only a parent can correct a play."
    expect delete_play(cy, id) fails e and e.message == "Only a parent can delete a play."
    delete_play(ann, id)
  })
}

test "a correction keeps the parent's own mark only if their result is the same" {
  with_server(() => {
    Parks { ann, cy, di, .. } = the_parks()
    uno = add_game(ann, "Uno")
    id = record_play(ann, uno, won: [ann], lost: [cy])
    give_mark(ann, id, 5)
    give_mark(cy, id, 2)
    correct_play(ann, id, entry_for(uno, won: [ann], lost: [cy, di]))
    expect scores_of(ann, id) == [5, 2, 0]
    correct_play(ann, id, entry_for(uno, won: [di], lost: [ann, cy]))
    expect scores_of(ann, id) == [0, 2, 0]
  })
}

test "nothing that was decided before a correction is saved after it" {
  with_server(() => {
    Parks { ann, bo, cy, .. } = the_parks()
    uno = add_game(ann, "Uno")
    id = record_play(ann, uno, won: [ann], lost: [cy])
    earlier = cy.client.send(Server.history.detail(id))
    correct_play(ann, id, entry_for(uno, won: [cy], lost: [ann]))

    losing_mark = Server.marks.give(Seen.of(earlier.ballot?.question else never), 1)
    expect cy.client.send(losing_mark) fails e and e.message.contains("just corrected this play")
    bos_edit = Edit.of(earlier.entry, entry_for(uno, won: [bo], lost: [cy]))
    expect bo.client.send(Server.plays.correct(id, bos_edit)) fails e
      and e.code == "changed_elsewhere"
    expect bo.client.send(Server.plays.delete(id, Seen.of(earlier.entry))) fails e
      and e.code == "changed_elsewhere"
  })
}

test "if a child marks a play just as a parent deletes it, only one of them succeeds" {
  with_server(() => {
    Parks { ann, cy, .. } = the_parks()
    id = record_play(ann, add_game(ann, "Uno"), won: [ann], lost: [cy])
    shown = cy.client.send(Server.history.detail(id))
    attempts = [
      (cy.client, Server.marks.give(Seen.of(shown.ballot?.question else never), 1)),
      (ann.client, Server.plays.delete(id, Seen.of(shown.entry))),
    ]
    simulate(only: [], () => {
      replies = tasks.map_index(2, i => attempts[i].0.post_call(attempts[i].1))
      expect replies.map(reply => reply.status()) is [200, 403] | [404, 200]
    })
  })
}

// ## Which refusal comes first

test "a refusal names the first mark in the way, and a new date puts every mark in the way" {
  with_server(() => {
    parks = the_parks()
    Parks { ann, bo, cy, .. } = parks
    uno = add_game(ann, "Uno")
    id = add_line(parks, uno, "2027-02-26 W? L3 L1 --")
    (cys_mark, bos_mark) = (
      "That would change Cy's mark. They have to take it back first.",
      "That would change Bo's mark. They have to take it back first.",
    )
    for (date, refusal) in [("2027-02-26", cys_mark), ("2027-02-25", bos_mark)] {
      expect correct_play(ann, id, entry_for(uno, won: [ann, cy], lost: [bo], date)) fails e
        and e.message == refusal
    }

    help(ann, bo)
    as_bo = signed_in_again(bo, "bo")
    expect redate(as_bo, id, "2027-02-25") fails e
      and e.message == "Your mark for this play was sealed when a parent set your password."
    expect delete_play(as_bo, id) fails e and e.message == cys_mark
    expect correct_play(as_bo, id, entry_for(uno, won: [bo, cy], lost: [ann], "2027-02-26")) fails e
      and e.message == cys_mark
  })
}

test "a parent's own sealed mark stops them from changing its play, and they're told why" {
  with_server(() => {
    Parks { ann, bo, .. } = the_parks()
    uno = add_game(ann, "Uno")
    id = record_play(ann, uno, won: [ann], lost: [bo])
    give_mark(bo, id, 1)
    help(ann, bo)
    as_bo = signed_in_again(bo, "bo")
    expect delete_play(as_bo, id) fails e and e.message.contains("was sealed")
    expect correct_play(as_bo, id, entry_for(uno, won: [bo], lost: [ann])) fails e
      and e.message.contains("was sealed")
  })
}

test "a parent isn't told to have a mark taken back when a sealed one would still stop them" {
  with_server(() => {
    Parks { ann, cy, di, .. } = the_parks()
    uno = add_game(ann, "Uno")
    id = record_play(ann, uno, won: [ann], lost: [cy, di])
    for child in [copy cy, copy di] { give_mark(child, id, 1) }
    help(ann, di)

    refusal = "That would change Di's mark. It was sealed when a parent set their password."
    expect delete_play(ann, id) fails e and e.message == refusal
    expect correct_play(ann, id, entry_for(uno, won: [di], lost: [ann, cy])) fails e
      and e.message == refusal
    expect correct_play(ann, id, entry_for(uno, won: [cy], lost: [ann, di])) fails e
      and e.message == "That would change Cy's mark. They have to take it back first."
  })
}

// ## The date, which decides whether its marks are in the last 12 months

fn redate(parent: Relative, id: Str, date: Str) {
  saved = parent.client.send(Server.history.detail(id)).entry
  correct_play(parent, id, Entry { ..saved, date: time.Date.parse(date) else panic("not a date") })
}

fn date_of(viewer: Relative, id: Str) -> Text {
  "{viewer.client.send(Server.history.detail(id)).play.date}"
}

test "a parent can't take a child's mark out of the last 12 months by moving its play" {
  with_server(() => {
    parks = the_parks()
    Parks { ann, cy, .. } = parks
    uno = add_game(ann, "Uno")
    id = add_line(parks, uno, "2027-02-26 W5 L5 L1 --")
    saved = scenarios.stored_rows("plays") + scenarios.stored_rows("marks")
    for date in ["2025-02-26", "2027-02-25"] {
      expect redate(ann, id, date) fails e
        and e.message == "That would change Bo's mark. They have to take it back first."
    }

    expect saved.size == 4
    expect scenarios.stored_rows("plays") + scenarios.stored_rows("marks") == saved

    _ = add_line(parks, uno, "2027-03-01 W? L5 -- --")
    for period in Period.all {
      report = cy.client.send(Server.reports.tonight("", period)).games[0].report
      expect report.opinion.losing == 300 and report.opinion.verdict == :okay_to_lose
      expect report.opinion.heard == 2 and report.players.size == 4
    }
  })
}

test "a marked play can gain a player, and is redated once it has only the parent's own mark" {
  with_server(() => {
    parks = the_parks()
    Parks { ann, bo, cy, di } = parks
    uno = add_game(ann, "Uno")
    id = add_line(parks, uno, "2027-02-26 W5 L5 L1 --")
    correct_play(ann, id, entry_for(uno, won: [ann], lost: [bo, cy, di], date: "2027-02-26"))
    expect scores_of(ann, id) == [5, 5, 1, 0]

    for loser in [copy bo, cy] { loser.client.send(Server.marks.take_back(id)) }
    expect redate(bo, id, "2027-02-25") fails e
      and e.message == "That would change Ann's mark. They have to take it back first."
    redate(ann, id, "2027-02-25")
    expect date_of(ann, id) == "2027-02-25" and scores_of(ann, id) == [5, 0, 0, 0]
  })
}

test "nor is an old mark brought into the last 12 months, even if its giver has been removed" {
  with_server(() => {
    parks = the_parks()
    id = add_line(parks, add_game(parks.ann, "Uno"), "2026-02-28 W? -- L5 --")
    give_role(parks.ann, parks.cy, each(:child, :removed))
    expect redate(parks.ann, id, "2026-03-01") fails e and e.message.contains("Cy's mark")
  })
}

test "a sealed mark fixes the date, even if it's the parent's own" {
  with_server(() => {
    parks = the_parks()
    Parks { ann, bo, .. } = parks
    uno = add_game(ann, "Uno")
    id = add_line(parks, uno, "2027-02-26 W? L1 -- --")
    with_cy = add_line(parks, uno, "2027-02-26 W? L1 L1 --")
    help(ann, bo)
    as_bo = signed_in_again(bo, "bo")
    for play_id in [id, with_cy] {
      expect redate(ann, play_id, "2025-02-26") fails e
        and e.message
          == "That would change Bo's mark. It was sealed when a parent set their password."
      expect redate(as_bo, play_id, "2025-02-26") fails e
        and e.message == "Your mark for this play was sealed when a parent set your password."
    }
  })
}

// play_forms.tests mends a date from before 1900.
test "a marked play that's dated ahead of the server's clock can be given a proper date, once" {
  with_server(() => {
    parks = the_parks()
    scenarios.move_clock(24h * 5)
    id = add_line(parks, add_game(parks.ann, "Uno"), "2027-03-06 W? -- L1 --")
    scenarios.move_clock(24h * -5)
    redate(parks.ann, id, "2027-03-01")
    expect date_of(parks.ann, id) == "2027-03-01" and scores_of(parks.ann, id) == [0, 1]
    expect redate(parks.ann, id, "2027-02-28") fails e and e.message.contains("Cy's mark")
  })
}

test "if a child marks a play just as a parent redates it, both replies tell the truth" {
  with_server(() => {
    parks = the_parks()
    Parks { ann, cy, .. } = parks
    uno = add_game(ann, "Uno")
    id = add_line(parks, uno, "2027-03-01 W? -- L? --")
    moved = Edit.of(
      entry_for(uno, won: [ann], lost: [cy]),
      entry_for(uno, won: [ann], lost: [cy], date: "2027-02-28"),
    )
    simulate(only: [], () => {
      statuses = tasks.map_index(2, i => match i {
        0 => cy.client.post_call(Server.marks.give(seen_loss(id, uno, "Uno"), 1)).status()
        else => ann.client.post_call(Server.plays.correct(id, moved)).status()
      })

      expect statuses is [200, 200 | 403] and scores_of(ann, id) == [0, 1]
      expect date_of(ann, id) == if statuses[1] == 200 { "2027-02-28" } else { "2027-03-01" }
    })
  })
}
