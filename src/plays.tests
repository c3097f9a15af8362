import tasks
import server/scenarios { kill, start }
import ./history
import ./main { with_server }
import ./marks
import ./helpers/families { Parks, asked_to_join, founder, the_parks }
import ./helpers/game_nights {
  add_game, correct_play, delete_play, entry_for, give_mark, record_play, scores_of,
}

with scenarios

test "only a parent records a play, and only of their own games and people" {
  with_server(() => {
    Parks { ann, cy, .. } = the_parks()
    (uno, zed, waiting) =
      (add_game(ann, "Uno"), founder("Zed", "The Zells"), asked_to_join(ann, "Mal"))
    expect record_play(cy, uno, won: [cy], lost: [ann]) fails e
      and e.message == "Only a parent can record a play."
    expect record_play(zed, uno, won: [zed], lost: []) fails e and e.kind is :not_found
    for outsider in [copy zed, waiting] {
      expect record_play(ann, uno, won: [ann], lost: [outsider]) fails e
        and e.message == "One of those players isn't in your family."
    }

    id = record_play(ann, uno, won: [cy], lost: [ann])
    expect zed.client.send(Server.history.detail(id)) fails e and e.kind is :not_found
  })
}

test "a play needs a player, and a day that has come" {
  with_server(() => {
    ann = founder("Ann")
    uno = add_game(ann, "Uno")
    expect record_play(ann, uno, won: [], lost: []) fails e
      and e.message.starts_with("Say who played")
    expect record_play(ann, uno, won: [], lost: [ann], date: "2027-03-02") fails e
      and e.message == "That day hasn't come yet."

    // By noon in London, it's tomorrow in New Zealand.
    scenarios.wait(3h)
    _ = record_play(ann, uno, won: [], lost: [ann], date: "2027-03-02")
  })
}

test "no play is recorded on a day before 1900, or corrected to one" {
  with_server(() => {
    ann = founder("Ann")
    uno = add_game(ann, "Uno")
    id = record_play(ann, uno, won: [ann], lost: [], date: "1900-01-01")
    too_early = entry_for(uno, won: [ann], lost: [], date: each("0027-01-08", "1899-12-31"))
    expect ann.client.send(Server.plays.record(too_early)) fails e and e.field == "date"
    expect correct_play(ann, id, too_early) fails e and e.field == "date"
    expect ann.client.send(Server.history.page(1)).plays.map(it => "{it.date}") == ["1900-01-01"]
  })
}

test "a play is recorded once, even if it's sent again after a restart" {
  with_server(() => {
    ann = founder("Ann")
    recording = Server.plays.record(entry_for(add_game(ann, "Uno"), won: [ann], lost: []))
    same_call = ann.client.with_header("idempotency-key", "first")
    id = same_call.send(recording)
    kill()
    start([])
    expect same_call.send(recording) == id
    expect ann.client.send(Server.history.page(1)).plays.size == 1
  })
}

test "the history goes by date, and its second page starts where the first one ends" {
  with_server(() => {
    ann = founder("Ann")
    expect ann.client.send(Server.history.page(1)).plays.is_empty()
    uno = add_game(ann, "Uno")
    ids = List.filled_by(21, _ => record_play(ann, uno, won: [ann], lost: []))
    late_entry = record_play(ann, uno, won: [ann], lost: [], date: "2027-02-01")
    expect ann.client.send(Server.history.page(each(-5, 1))).plays.map(it => it.id)
      == ids[1..].reversed()
    expect ann.client.send(Server.history.page(each(2, 99))).plays.map(it => it.id)
      == [ids[0], late_entry]
  })
}

// ## Corrections

test "a parent can't get rid of a child's losing mark by changing the play" {
  with_server(() => {
    Parks { ann, cy, .. } = the_parks()
    (uno, risk) = (add_game(ann, "Uno"), add_game(ann, "Risk"))
    id = record_play(ann, uno, won: [ann], lost: [cy])
    give_mark(cy, id, 1)

    refusal = "That would change Cy's mark. They have to take it back first."
    tricks = [
      entry_for(uno, won: [ann, cy], lost: []),
      entry_for(uno, won: [ann], lost: []),
      entry_for(risk, won: [ann], lost: [cy]),
    ]
    for trick in tricks {
      expect correct_play(ann, id, trick) fails e and e.message == refusal
    }

    expect delete_play(ann, id) fails e and e.message == refusal

    cy.client.send(Server.marks.take_back(id))
    expect correct_play(cy, id, tricks[0]) fails e
      and e.message == "Only a parent can correct a play."
    expect delete_play(cy, id) fails e and e.message == "Only a parent can delete a play."
    delete_play(ann, id)
  })
}

test "a correction keeps the parent's own mark only if their result is the same" {
  with_server(() => {
    Parks { ann, cy, di, .. } = the_parks()
    uno = add_game(ann, "Uno")
    id = record_play(ann, uno, won: [ann], lost: [cy])
    give_mark(ann, id, 5)
    give_mark(cy, id, 2)
    correct_play(ann, id, entry_for(uno, won: [ann], lost: [cy, di]))
    expect scores_of(ann, id) == [5, 2, 0]
    correct_play(ann, id, entry_for(uno, won: [di], lost: [ann, cy]))
    expect scores_of(ann, id) == [0, 2, 0]
  })
}

test "nothing that was decided before a correction is saved after it" {
  with_server(() => {
    Parks { ann, bo, cy, .. } = the_parks()
    uno = add_game(ann, "Uno")
    id = record_play(ann, uno, won: [ann], lost: [cy])
    earlier = cy.client.send(Server.history.detail(id))
    correct_play(ann, id, entry_for(uno, won: [cy], lost: [ann]))

    losing_mark = Server.marks.give(Seen.of(earlier.ballot?.question else never), 1)
    expect cy.client.send(losing_mark) fails e and e.message.contains("just corrected this play")
    bos_edit = Edit.of(earlier.entry, entry_for(uno, won: [bo], lost: [cy]))
    expect bo.client.send(Server.plays.correct(id, bos_edit)) fails e
      and e.code == "changed_elsewhere"
    expect bo.client.send(Server.plays.delete(id, Seen.of(earlier.entry))) fails e
      and e.code == "changed_elsewhere"
  })
}

test "if a child marks a play just as a parent deletes it, only one of them succeeds" {
  with_server(() => {
    Parks { ann, cy, .. } = the_parks()
    id = record_play(ann, add_game(ann, "Uno"), won: [ann], lost: [cy])
    shown = cy.client.send(Server.history.detail(id))
    attempts = [
      (cy.client, Server.marks.give(Seen.of(shown.ballot?.question else never), 1)),
      (ann.client, Server.plays.delete(id, Seen.of(shown.entry))),
    ]
    simulate(only: [], () => {
      replies = tasks.map_index(2, i => attempts[i].0.post_call(attempts[i].1))
      expect replies.map(reply => reply.status()) is [200, 403] | [404, 200]
    })
  })
}
