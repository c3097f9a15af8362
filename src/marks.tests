import tasks
import test_tabs { css }
import server/scenarios { becomes_true, kill, start, wait }
import ./history
import ./main { with_server }
import ./helpers/accounts { sign_in_by_form }
import ./helpers/families { Parks, Relative, founder, give_role, the_parks }
import ./helpers/game_nights {
  add_game, correct_play, delete_play, entry_for, give_mark, record_play, rename_game, scores_of,
  seen_loss,
}

with scenarios

test "a child marks a loss from the first screen, and a parent's screen follows" with test_tabs {
  with_server(() => {
    Parks { ann, cy, di, .. } = the_parks()
    id = record_play(ann, add_game(ann, "Uno"), won: [ann], lost: [cy, di])
    (parents, childs) = (ann.client.open_tab("/plays/{id}"), cy.client.open_tab("/"))
    expect parents.is_visible("You won at Uno. Did you have fun?")
    expect childs.is_visible("You lost at Uno. Did you have fun?")
    childs.set_network(each(:ok, :lost_reply(1)))
    childs.click("Not fun")
    expect becomes_true(45s, () => not childs.is_visible("Not fun"))
    expect becomes_true(
      15s,
      () => parents.texts(css(".side-lost .given")) == ["Not fun (2)", "No mark yet"],
    )
  })
}

test "a player changes their mark, and takes it back" with test_tabs {
  with_server(() => {
    Parks { ann, cy, .. } = the_parks()
    id = record_play(ann, add_game(ann, "Uno"), won: [ann], lost: [cy])
    tab = cy.client.open_tab("/plays/{id}")
    for i, word in ["Awful", "Not fun", "Okay", "Fun", "Loved it"] {
      tab.click(word)
      expect scores_of(ann, id) == [0, i + 1]
        and tab.texts(css(".faces [aria-pressed=true]")) == [word]
    }

    tab.click("Take back my mark")
    expect scores_of(ann, id) == [0, 0]
  })
}

test "a player signs out and hands the device on, and the next signs in to mark" with test_tabs {
  with_server(() => {
    Parks { ann, cy, .. } = the_parks()
    id = record_play(ann, add_game(ann, "Uno"), won: [ann], lost: [cy])
    tab = ann.client.open_tab("/plays/{id}")
    tab.click("Loved it")
    expect tab.is_visible("Still to mark it: Cy. Sharing one device?")
    tab.click("Sign out and pass it on")
    sign_in_by_form(tab, "cy", "a-password")
    tab.click("Okay")
    expect scores_of(cy, id) == [5, 3]
  })
}

test "someone who didn't play can't mark it, even the parent who recorded it" with test_tabs {
  with_server(() => {
    Parks { ann, cy, di, .. } = the_parks()
    game_id = add_game(ann, "Uno")
    id = record_play(ann, game_id, won: [di], lost: [cy])
    give_mark(cy, id, 1)
    expect not ann.client.open_tab("/plays/{id}").is_visible("Loved it")

    giving = Server.marks.give(seen_loss(id, game_id, "Uno"), 5)
    for call in [copy giving, Server.marks.take_back(id)] {
      expect ann.client.send(call) fails e
        and e.message == "Only those who played can mark this game."
    }

    expect founder("Zed", "The Zells").client.send(giving) fails e and e.kind is :not_found
    give_role(ann, cy, :removed)
    expect cy.client.send(giving) fails e and e.kind is :forbidden
    expect scores_of(ann, id) == [1, 0]
  })
}

test "everyone marks at once, and their marks last through a restart" {
  with_server(() => {
    Parks { ann, bo, cy, di } = the_parks()
    id = record_play(ann, add_game(ann, "Uno"), won: [ann], lost: [bo, cy, di])
    players = [ann, bo, cy, di]
    simulate(only: [], () => {
      _ = tasks.map_index(4, i => give_mark(players[i], id, i + 1))
    })

    kill()
    start([])
    expect scores_of(players[0], id) == [1, 2, 3, 4]
  })
}

test "a player is reminded of the last two weeks' plays, and can still mark an older one"
    with test_tabs {
  with_server(() => {
    Parks { ann, cy, di, .. } = the_parks()
    uno = add_game(ann, "Uno")
    ids = ["2027-02-14", "2027-02-15", "2027-03-01"].map(
      date => record_play(ann, uno, won: [ann], lost: [cy], date: date)
    )
    expect cy.client.send(Server.marks.owed()).map(it => it.question.play_id) == [ids[2], ids[1]]
    expect di.client.send(Server.marks.owed()).is_empty()
    expect cy.client.open_tab("/").has_text(css(".ballot"), "You have 1 more to give.")
    give_mark(cy, ids[0], 4)
    expect scores_of(ann, ids[0]) == [0, 4]
  })
}

// ## A card that changes under a finger

test "a tap that was meant for a loss at Uno doesn't mark the win that has just replaced it"
    with test_tabs {
  with_server(() => {
    Parks { ann, cy, .. } = the_parks()
    _ = record_play(ann, add_game(ann, "Uno"), won: [ann], lost: [cy])
    tab = cy.client.open_tab("/")
    later = record_play(ann, add_game(ann, "Risk"), won: [cy], lost: [ann])
    expect becomes_true(15s, () => tab.is_visible("You won at Risk. Did you have fun?"))
    tab.click("Awful")
    expect scores_of(ann, later) == [0, 0]
  })
}

type Interruption = rematch | deletion | other_result | other_game | other_name

test "whatever a parent does to the card's question, the next tap is stopped, and the one after counts"
    with test_tabs {
  with_server(() => {
    Parks { ann, cy, .. } = the_parks()
    (uno, risk) = (add_game(ann, "Uno"), add_game(ann, "Risk"))
    _ = record_play(ann, uno, won: [ann], lost: [cy])
    shown = record_play(ann, uno, won: [ann], lost: [cy])
    tab = cy.client.open_tab("/")
    match each(Interruption.all) {
      :rematch => { _ = record_play(ann, uno, won: [ann], lost: [cy]) }
      :deletion => delete_play(ann, shown)
      :other_result => correct_play(ann, shown, entry_for(uno, won: [cy], lost: [ann]))
      :other_game => correct_play(ann, shown, entry_for(risk, won: [ann], lost: [cy]))
      :other_name => rename_game(ann, uno, "Monopoly")
    }

    wait(15s)
    tab.click("Awful")
    expect marks_in_history(ann) == []
    tab.click("Fun")
    expect marks_in_history(ann) == [4]
  })
}

fn marks_in_history(viewer: Relative) -> List<Int> {
  seats = viewer.client.send(Server.history.page(1)).plays.flat_map(play => play.seats)
  seats.filter_map(seat => seat.score.map(score => Int(score)))
}

test "a mark isn't saved for a game that was renamed while it was on its way" {
  with_server(() => {
    Parks { ann, cy, .. } = the_parks()
    uno = add_game(ann, "Uno")
    seen = seen_loss(record_play(ann, uno, won: [ann], lost: [cy]), uno, "Uno")
    rename_game(ann, uno, "Monopoly")
    expect cy.client.send(Server.marks.give(seen, 5)) fails e and e.code == "changed_elsewhere"
  })
}

test "a double click marks one play, and a player's own mark doesn't stop their next"
    with test_tabs {
  with_server(() => {
    Parks { ann, cy, .. } = the_parks()
    _ = record_play(ann, add_game(ann, "Uno"), won: [ann], lost: [cy])
    _ = record_play(ann, add_game(ann, "Risk"), won: [cy], lost: [ann])
    tab = cy.client.open_tab("/")
    tab.double_click("Loved it")
    wait(1s)
    expect marks_in_history(ann) == [5] and tab.is_visible("Saved as a winning mark for Risk.")
    tab.click("Awful")
    expect marks_in_history(ann) == [5, 1]
  })
}
