import tasks
import test_tabs { css }
import server/scenarios { kill, start }
import ./history
import ./main { with_server }
import ./marks
import ./helpers/accounts { reset_by_mail, signed_in }
import ./helpers/families { Parks, asked_to_join, founder, give_role, relative, the_parks }
import ./helpers/game_nights {
  add_game, correct_play, delete_play, entry_for, give_mark, record_play, saved_entry, scores_of,
}

with scenarios

test "only a parent records a play, and only of their own games and people" {
  with_server(() => {
    Parks { ann, cy, .. } = the_parks()
    (uno, zed, waiting) =
      (add_game(ann, "Uno"), founder("Zed", "The Zells"), asked_to_join(ann, "Mal"))
    expect record_play(cy, uno, won: [cy], lost: [ann]) fails e
      and e.message == "Only a parent can record a play."
    expect record_play(zed, uno, won: [zed], lost: []) fails e and e.kind is :not_found
    for outsider in [copy zed, waiting] {
      expect record_play(ann, uno, won: [ann], lost: [outsider]) fails e
        and e.message == "One of those players isn't in your family."
    }

    id = record_play(ann, uno, won: [cy], lost: [ann])
    expect zed.client.send(Server.history.detail(id)) fails e and e.kind is :not_found
  })
}

test "a play needs a player, and a day that has come" {
  with_server(() => {
    ann = founder("Ann")
    uno = add_game(ann, "Uno")
    expect record_play(ann, uno, won: [], lost: []) fails e
      and e.message.starts_with("Say who played")
    expect record_play(ann, uno, won: [], lost: [ann], date: "2027-03-02") fails e
      and e.message == "That day hasn't come yet."

    // By noon in London, it's tomorrow in New Zealand.
    scenarios.wait(3h)
    _ = record_play(ann, uno, won: [], lost: [ann], date: "2027-03-02")
  })
}

test "no play is recorded on a day before 1900, or corrected to one" {
  with_server(() => {
    ann = founder("Ann")
    uno = add_game(ann, "Uno")
    id = record_play(ann, uno, won: [ann], lost: [], date: "1900-01-01")
    too_early = entry_for(uno, won: [ann], lost: [], date: each("0027-01-08", "1899-12-31"))
    expect ann.client.send(Server.plays.record(too_early)) fails e and e.field == "date"
    expect correct_play(ann, id, too_early) fails e and e.field == "date"
    expect ann.client.send(Server.history.page(1)).plays.map(it => "{it.date}") == ["1900-01-01"]
  })
}

test "a play is recorded once, even if it's sent again after a restart" {
  with_server(() => {
    ann = founder("Ann")
    recording = Server.plays.record(entry_for(add_game(ann, "Uno"), won: [ann], lost: []))
    same_call = ann.client.with_header("idempotency-key", "first")
    id = same_call.send(recording)
    kill()
    start([])
    expect same_call.send(recording) == id
    expect ann.client.send(Server.history.page(1)).plays.size == 1
  })
}

test "the history goes by date, and its second page starts where the first one ends" {
  with_server(() => {
    ann = founder("Ann")
    expect ann.client.send(Server.history.page(1)).plays.is_empty()
    uno = add_game(ann, "Uno")
    ids = List.filled_by(21, _ => record_play(ann, uno, won: [ann], lost: []))
    late_entry = record_play(ann, uno, won: [ann], lost: [], date: "2027-02-01")
    expect ann.client.send(Server.history.page(each(-5, 1))).plays.map(it => it.id)
      == ids[1..].reversed()
    expect ann.client.send(Server.history.page(each(2, 99))).plays.map(it => it.id)
      == [ids[0], late_entry]
  })
}

// ## Corrections

test "a parent can't get rid of a child's losing mark by changing the play" {
  with_server(() => {
    Parks { ann, cy, .. } = the_parks()
    (uno, risk) = (add_game(ann, "Uno"), add_game(ann, "Risk"))
    id = record_play(ann, uno, won: [ann], lost: [cy])
    give_mark(cy, id, 1)

    refusal = "That would change Cy's mark. They have to take it back first."
    tricks = [
      entry_for(uno, won: [ann, cy], lost: []),
      entry_for(uno, won: [ann], lost: []),
      entry_for(risk, won: [ann], lost: [cy]),
    ]
    for trick in tricks {
      expect correct_play(ann, id, trick) fails e and e.message == refusal
    }

    expect delete_play(ann, id) fails e and e.message == refusal

    cy.client.send(Server.marks.take_back(id))
    expect correct_play(cy, id, tricks[0]) fails e
      and e.message == "Only a parent can correct a play."
    expect delete_play(cy, id) fails e and e.message == "Only a parent can delete a play."
    delete_play(ann, id)
  })
}

test "a correction keeps the parent's own mark only if their result is the same" {
  with_server(() => {
    Parks { ann, cy, di, .. } = the_parks()
    uno = add_game(ann, "Uno")
    id = record_play(ann, uno, won: [ann], lost: [cy])
    give_mark(ann, id, 5)
    give_mark(cy, id, 2)
    correct_play(ann, id, entry_for(uno, won: [ann], lost: [cy, di]))
    expect scores_of(ann, id) == [5, 2, 0]
    correct_play(ann, id, entry_for(uno, won: [di], lost: [ann, cy]))
    expect scores_of(ann, id) == [0, 2, 0]
  })
}

test "nothing that was decided before a correction is saved after it" {
  with_server(() => {
    Parks { ann, bo, cy, .. } = the_parks()
    uno = add_game(ann, "Uno")
    id = record_play(ann, uno, won: [ann], lost: [cy])
    earlier = cy.client.send(Server.history.detail(id))
    correct_play(ann, id, entry_for(uno, won: [cy], lost: [ann]))

    losing_mark = Server.marks.give(Seen.of(earlier.ballot?.question else never), 1)
    expect cy.client.send(losing_mark) fails e and e.message.contains("just corrected this play")
    bos_edit = Edit.of(earlier.entry, entry_for(uno, won: [bo], lost: [cy]))
    expect bo.client.send(Server.plays.correct(id, bos_edit)) fails e
      and e.code == "changed_elsewhere"
    expect bo.client.send(Server.plays.delete(id, Seen.of(earlier.entry))) fails e
      and e.code == "changed_elsewhere"
  })
}

test "if a child marks a play just as a parent deletes it, only one of them succeeds" {
  with_server(() => {
    Parks { ann, cy, .. } = the_parks()
    id = record_play(ann, add_game(ann, "Uno"), won: [ann], lost: [cy])
    shown = cy.client.send(Server.history.detail(id))
    attempts = [
      (cy.client, Server.marks.give(Seen.of(shown.ballot?.question else never), 1)),
      (ann.client, Server.plays.delete(id, Seen.of(shown.entry))),
    ]
    simulate(only: [], () => {
      replies = tasks.map_index(2, i => attempts[i].0.post_call(attempts[i].1))
      expect replies.map(reply => reply.status()) is [200, 403] | [404, 200]
    })
  })
}

// ## Through the page

test "a parent corrects the winner, and then deletes the play" with test_tabs {
  with_server(() => {
    Parks { ann, cy, .. } = the_parks()
    id = record_play(ann, add_game(ann, "Uno"), won: [ann], lost: [cy])
    expect not cy.client.open_tab("/plays/{id}").is_visible("Fix a mistake")
    tab = ann.client.open_tab("/plays/{id}")
    for step in ["Fix a mistake", "Ann lost", "Cy won", "Save"] { tab.click(step) }
    expect tab.texts(css(".side-won a")) == ["Cy"]
    for step in ["Fun", "Fix a mistake", "Delete this play", "Delete"] { tab.click(step) }
    expect tab.is_visible("No plays have been recorded yet.")
  })
}

test "a parent records a shared win, with someone sitting out" with test_tabs {
  with_server(() => {
    Parks { ann, cy, .. } = the_parks()
    _ = (add_game(ann, "Uno"), add_game(ann, "Codenames"))
    tab = ann.client.open_tab("/plays")
    expect tab.is_visible("No plays have been recorded yet.")
    tab.click("Record a play")
    expect tab.value("Date") == "2027-03-01"
    tab.type("Game", "Codenames")
    for choice in ["Ann won", "Di won", "Bo sat out", "Record it"] { tab.click(choice) }
    expect tab.texts(css("h1")) == ["Codenames"]
    expect tab.texts(css(".side-won a")) == ["Ann", "Di"]
      and tab.texts(css(".side-lost a")) == ["Cy"]

    childs = cy.client.open_tab("/plays")
    expect childs.texts(css(".seat-chip.won")) == ["Ann", "Di"]
      and not childs.is_visible("Record a play")
    childs.visit("/record")
    expect childs.is_visible("Only a parent can record a play.")
  })
}

test "a new game can be added on the way, and a parent is asked if nobody won" with test_tabs {
  with_server(() => {
    tab = the_parks().ann.client.open_tab("/record")
    tab.click("Add a new game")
    tab.type("Name", "Pandemic")
    tab.click("Add")
    expect tab.value("Game") == "Pandemic"
    tab.click("Record it")
    tab.click("Pick a winner")
    expect tab.address() == "/record"
    tab.click("Record it")
    tab.click("Nobody won")
    expect tab.is_visible("Nobody in the family won.") and tab.count(css(".side-lost li")) == 4
  })
}

test "a parent is asked if a correction takes away the last winner, but not again" with test_tabs {
  with_server(() => {
    Parks { ann, cy, .. } = the_parks()
    id = record_play(ann, add_game(ann, "Uno"), won: [ann], lost: [cy])
    tab = ann.client.open_tab("/plays/{id}/correct")
    for step in ["Ann lost", "Save"] { tab.click(step) }
    expect tab.is_visible("Did nobody win?")
    tab.click("Pick a winner")
    expect saved_entry(ann, id).outcomes.get(ann.id) == :won
    for step in ["Save", "Nobody won"] { tab.click(step) }
    expect tab.texts(css(".side-lost a")) == ["Ann", "Cy"]

    tab.click("Fix a mistake")
    tab.type("Date", "2027-02-28")
    tab.click("Save")
    expect tab.is_visible("Sunday, February 28, 2027")
  })
}

test "a correction asks just when the play had a winner and would have none" with test_tabs {
  set_time_limit(2m)
  with_server(() => {
    ann = founder("Ann")
    cy = relative(ann, "Cy", :child)
    winner_count = each(0..=2)
    players = [copy ann, cy]
    id = record_play(ann, add_game(ann, "Uno"), players[..winner_count], players[winner_count..])
    before = saved_entry(ann, id)

    (anns, cys) = (each("won", "lost", "sat out"), each("won", "lost"))
    tab = ann.client.open_tab("/plays/{id}/correct")
    for step in ["Ann {anns}", "Cy {cys}", "Save"] { tab.click(step) }
    is_asked = winner_count > 0 and anns != "won" and cys != "won"
    expect tab.is_visible("Did nobody win?") == is_asked
    if is_asked {
      expect saved_entry(ann, id) == before
      tab.click("Nobody won")
    }

    outcomes = saved_entry(ann, id).outcomes
    expect players.map(player => outcomes.get(player.id)?.name else "sat out") == [anns, cys]
  })
}

test "an answer to that question doesn't undo what the other parent saved meanwhile"
    with test_tabs {
  with_server(() => {
    Parks { ann, bo, cy, .. } = the_parks()
    uno = add_game(ann, "Uno")
    id = record_play(ann, uno, won: [ann], lost: [cy])
    tab = ann.client.open_tab("/plays/{id}/correct")
    for step in ["Ann lost", "Save"] { tab.click(step) }
    bos_entry = entry_for(uno, won: [cy], lost: [ann])
    correct_play(bo, id, bos_entry)
    scenarios.wait(each(0s, 15s))
    tab.click("Nobody won")
    expect saved_entry(ann, id) == bos_entry and tab.address() == "/plays/{id}/correct"
  })
}

test "a tap on Sat out can be undone for someone who has been removed" with test_tabs {
  with_server(() => {
    Parks { ann, di, .. } = the_parks()
    id = record_play(ann, add_game(ann, "Uno"), won: [ann], lost: [di])
    give_role(ann, di, :removed)
    tab = ann.client.open_tab("/plays/{id}/correct")
    for step in ["Di sat out", "Di lost", "Save"] { tab.click(step) }
    expect tab.texts(css(".side-lost a")) == ["Di"]
  })
}

test "whatever is tapped, a correction offers the family and the saved play's players"
    with test_tabs {
  set_time_limit(2m)
  with_server(() => {
    Parks { ann, bo, cy, di } = the_parks()
    id = record_play(ann, add_game(ann, "Uno"), won: [ann, bo], lost: [di])
    for leaver in [bo, cy, di] { give_role(ann, leaver, :removed) }
    tab = ann.client.open_tab("/plays/{id}/correct")
    rows = css(".play-form li > div")
    for outcome in ["sat out", "won", "sat out", "lost", "sat out"] {
      for name in ["Ann", "Bo", "Di"] {
        tab.click("{name} {outcome}")
        expect tab.texts(rows) == ["Ann", "Bo", "Di"]
      }
    }

    for step in ["Ann won", "Bo lost", "Save", "Fix a mistake"] { tab.click(step) }
    expect tab.texts(rows) == ["Ann", "Bo"]
  })
}

test "the form for a rematch doesn't keep the last winner" with test_tabs {
  with_server(() => {
    ann = the_parks().ann
    tab = ann.client.open_tab("/games/{add_game(ann, "Uno")}")
    for winner in ["Cy", "Di"] {
      for step in ["Record a play", "{winner} won", "Record it", "Uno"] { tab.click(step) }
    }

    expect tab.texts(css(".seat-chip.won")) == ["Di", "Cy"]
  })
}

test "a day before 1900 is refused at the date, on both forms" with test_tabs {
  with_server(() => {
    ann = founder("Ann")
    uno = add_game(ann, "Uno")
    id = record_play(ann, uno, won: [ann], lost: [])
    (address, button) = each(("/record?game={uno}", "Record it"), ("/plays/{id}/correct", "Save"))
    tab = ann.client.open_tab("{address}")
    tab.type("Date", "1899-12-31")
    for step in ["Ann won", button] { tab.click(step) }
    expect tab.texts(css(".pair .field-error")) == ["Enter a date in 1900 or later."]
    expect tab.attribute("Date", "aria-invalid") == "true"
  })
}

test "a play that was saved with such a day still opens, and can be given a proper one"
    with test_tabs {
  main.with_first_releases_data(() => {
    reset_by_mail("ann")  // A scene can't check a password that the real server hashed.
    ann = signed_in("ann@example.com", "a-password")
    id = ann.send(Server.history.page(1)).plays[1].id
    tab = ann.open_tab("/plays/{id}")
    tab.click("Fix a mistake")
    expect tab.value("Date") == "0027-01-08"
    tab.type("Date", "2027-01-07")
    tab.click("Save")
    expect tab.is_visible("Thursday, January 7, 2027") and tab.is_visible("Not fun (2)")
  })
}
