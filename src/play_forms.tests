// The two forms for a play: "Record a play" and "Fix a mistake". A scene starts on 2027-03-01.
import test_tabs { BrowserTab, css }
import unicode
import server/scenarios
import ./history
import ./main { with_server }
import ./helpers/accounts { reset_by_mail, signed_in }
import ./helpers/families { Parks, founder, give_role, relative, the_parks }
import ./helpers/game_nights {
  add_game, correct_play, entry_for, give_mark, record_play, saved_entry,
}
import ./helpers/paddings { padded, paddings }
import ./helpers/screens { open_touch_screen }
import ./helpers/season { add_line }

with scenarios, test_tabs

// ## Recording

test "a parent records a shared win, with someone sitting out" {
  with_server(() => {
    Parks { ann, cy, .. } = the_parks()
    _ = (add_game(ann, "Uno"), add_game(ann, "Codenames"))
    tab = ann.client.open_tab("/plays")
    expect tab.is_visible("No plays have been recorded yet.")
    tab.click("Record a play")
    expect tab.value("Date") == "2027-03-01"
    tab.type("Game", "Codenames")
    for choice in ["Ann won", "Di won", "Bo sat out", "Record it"] { tab.click(choice) }
    expect tab.texts(css("h1")) == ["Codenames"]
    expect tab.texts(css(".side-won a")) == ["Ann", "Di"]
      and tab.texts(css(".side-lost a")) == ["Cy"]

    childs = cy.client.open_tab("/plays")
    expect childs.texts(css(".seat-chip.won")) == ["Ann", "Di"]
      and not childs.is_visible("Record a play")
    childs.visit("/record")
    expect childs.is_visible("Only a parent can record a play.")
  })
}

test "a new game can be added on the way, and a parent is asked if nobody won" {
  with_server(() => {
    tab = the_parks().ann.client.open_tab("/record")
    tab.click("Add a new game")
    tab.type("Name", "Pandemic")
    tab.click("Add")
    expect tab.value("Game") == "Pandemic"
    tab.click("Record it")
    tab.click("Pick a winner")
    expect tab.address() == "/record"
    tab.click("Record it")
    tab.click("Nobody won")
    expect tab.is_visible("Nobody in the family won.") and tab.count(css(".side-lost li")) == 4
  })
}

test "the form for a rematch doesn't keep the last winner" {
  with_server(() => {
    ann = the_parks().ann
    tab = ann.client.open_tab("/games/{add_game(ann, "Uno")}")
    for winner in ["Cy", "Di"] {
      for step in ["Record a play", "{winner} won", "Record it", "Uno"] { tab.click(step) }
    }

    expect tab.texts(css(".seat-chip.won")) == ["Di", "Cy"]
  })
}

// ## Correcting

test "a parent corrects the winner, and then deletes the play" {
  with_server(() => {
    Parks { ann, cy, .. } = the_parks()
    id = record_play(ann, add_game(ann, "Uno"), won: [ann], lost: [cy])
    expect not cy.client.open_tab("/plays/{id}").is_visible("Fix a mistake")
    tab = ann.client.open_tab("/plays/{id}")
    for step in ["Fix a mistake", "Ann lost", "Cy won", "Save"] { tab.click(step) }
    expect tab.texts(css(".side-won a")) == ["Cy"]
    for step in ["Fun", "Fix a mistake", "Delete this play", "Delete"] { tab.click(step) }
    expect tab.is_visible("No plays have been recorded yet.")
  })
}

test "a parent is asked if a correction takes away the last winner, but not again" {
  with_server(() => {
    Parks { ann, cy, .. } = the_parks()
    id = record_play(ann, add_game(ann, "Uno"), won: [ann], lost: [cy])
    tab = ann.client.open_tab("/plays/{id}/correct")
    for step in ["Ann lost", "Save"] { tab.click(step) }
    expect tab.is_visible("Did nobody win?")
    tab.click("Pick a winner")
    expect saved_entry(ann, id).outcomes.get(ann.id) == :won
    for step in ["Save", "Nobody won"] { tab.click(step) }
    expect tab.texts(css(".side-lost a")) == ["Ann", "Cy"]

    tab.click("Fix a mistake")
    tab.type("Date", "2027-02-28")
    tab.click("Save")
    expect tab.is_visible("Sunday, February 28, 2027")
  })
}

test "a correction asks just when the play had a winner and would have none" {
  set_time_limit(2m)
  with_server(() => {
    ann = founder("Ann")
    cy = relative(ann, "Cy", :child)
    winner_count = each(0..=2)
    players = [copy ann, cy]
    id = record_play(ann, add_game(ann, "Uno"), players[..winner_count], players[winner_count..])
    before = saved_entry(ann, id)

    (anns, cys) = (each("won", "lost", "sat out"), each("won", "lost"))
    tab = ann.client.open_tab("/plays/{id}/correct")
    for step in ["Ann {anns}", "Cy {cys}", "Save"] { tab.click(step) }
    is_asked = winner_count > 0 and anns != "won" and cys != "won"
    expect tab.is_visible("Did nobody win?") == is_asked
    if is_asked {
      expect saved_entry(ann, id) == before
      tab.click("Nobody won")
    }

    outcomes = saved_entry(ann, id).outcomes
    expect players.map(player => outcomes.get(player.id)?.name else "sat out") == [anns, cys]
  })
}

test "an answer to that question doesn't undo what the other parent saved meanwhile" {
  with_server(() => {
    Parks { ann, bo, cy, .. } = the_parks()
    uno = add_game(ann, "Uno")
    id = record_play(ann, uno, won: [ann], lost: [cy])
    tab = ann.client.open_tab("/plays/{id}/correct")
    for step in ["Ann lost", "Save"] { tab.click(step) }
    bos_entry = entry_for(uno, won: [cy], lost: [ann])
    correct_play(bo, id, bos_entry)
    scenarios.wait(each(0s, 15s))
    tab.click("Nobody won")
    expect saved_entry(ann, id) == bos_entry and tab.address() == "/plays/{id}/correct"
  })
}

test "a tap on Sat out can be undone for someone who has been removed" {
  with_server(() => {
    Parks { ann, di, .. } = the_parks()
    id = record_play(ann, add_game(ann, "Uno"), won: [ann], lost: [di])
    give_role(ann, di, :removed)
    tab = ann.client.open_tab("/plays/{id}/correct")
    for step in ["Di sat out", "Di lost", "Save"] { tab.click(step) }
    expect tab.texts(css(".side-lost a")) == ["Di"]
  })
}

test "whatever is tapped, a correction offers the family and the saved play's players" {
  set_time_limit(2m)
  with_server(() => {
    Parks { ann, bo, cy, di } = the_parks()
    id = record_play(ann, add_game(ann, "Uno"), won: [ann, bo], lost: [di])
    for leaver in [bo, cy, di] { give_role(ann, leaver, :removed) }
    tab = ann.client.open_tab("/plays/{id}/correct")
    rows = css(".play-form li > div")
    for outcome in ["sat out", "won", "sat out", "lost", "sat out"] {
      for name in ["Ann", "Bo", "Di"] {
        tab.click("{name} {outcome}")
        expect tab.texts(rows) == ["Ann", "Bo", "Di"]
      }
    }

    for step in ["Ann won", "Bo lost", "Save", "Fix a mistake"] { tab.click(step) }
    expect tab.texts(rows) == ["Ann", "Bo"]
  })
}

// ## The date

test "a day before 1900 is refused at the date, on both forms" {
  with_server(() => {
    ann = founder("Ann")
    uno = add_game(ann, "Uno")
    id = record_play(ann, uno, won: [ann], lost: [])
    (address, button) = each(("/record?game={uno}", "Record it"), ("/plays/{id}/correct", "Save"))
    tab = ann.client.open_tab("{address}")
    tab.type("Date", "1899-12-31")
    for step in ["Ann won", button] { tab.click(step) }
    expect tab.texts(css(".pair .field-error")) == ["Enter a date in 1900 or later."]
    expect tab.attribute("Date", "aria-invalid") == "true"
  })
}

test "a play that was saved with such a day still opens, and can be given a proper one" {
  main.with_first_releases_data(() => {
    reset_by_mail("ann")  // A scene can't check a password that the real server hashed.
    ann = signed_in("ann@example.com", "a-password")
    id = ann.send(Server.history.page(1)).plays[1].id
    tab = ann.open_tab("/plays/{id}")
    tab.click("Fix a mistake")
    expect tab.value("Date") == "0027-01-08"
    tab.type("Date", "2027-01-07")
    tab.click("Save")
    expect tab.is_visible("Thursday, January 7, 2027") and tab.is_visible("Not fun (2)")
  })
}

test "the form says that the date stays, and a mark that comes while it's open stops the save" {
  with_server(() => {
    parks = the_parks()
    id = add_line(parks, add_game(parks.ann, "Uno"), "2027-02-26 W? -- L? --")
    tab = parks.ann.client.open_tab("/plays/{id}")
    tab.click("Fix a mistake")
    expect tab.screen().contains("the game, the date and their result stay as they are")
    tab.type("Date", "2025-02-26")
    give_mark(parks.cy, id, 1)
    scenarios.wait(each(0s, 15s))
    tab.click("Save")
    expect tab.is_visible("That would change Cy's mark. They have to take it back first.")
    expect "{saved_entry(parks.ann, id).date}" == "2027-02-26"
  })
}

// ## Searching for the game

test "a game that's typed with spaces at its ends is offered, and recorded" {
  with_server(() => {
    ann = founder("Ann")
    _ = (add_game(ann, "Catan"), add_game(ann, "Uno"))
    tab = ann.client.open_tab("/record")
    tab.type("Game", each("Uno ", " uno "))
    expect tab.texts(css("[role=option]")) == ["Uno"]
    for step in ["Ann won", "Record it"] { tab.click(step) }
    expect tab.texts(css("h1")) == ["Uno"]
  })
}

test "a correction moves a play to a game that's typed with a space" {
  with_server(() => {
    ann = founder("Ann")
    _ = add_game(ann, "Uno")
    id = record_play(ann, add_game(ann, "Catan"), won: [ann], lost: [])
    tab = ann.client.open_tab("/plays/{id}/correct")
    tab.type("Game", "Uno ")
    tab.click("Save")
    expect tab.texts(css("h1")) == ["Uno"]
  })
}

test "a game is found and chosen, whatever spaces it's typed or was saved with" {
  set_time_limit(3m)
  with_server(() => {
    ann = founder("Ann")
    _ = (add_game(ann, "Catan"), add_game(ann, "Uno Flip"))
    uno = add_game(ann, padded("Uno", each(paddings)))
    tab = ann.client.open_tab("/")
    for padding in paddings + [("", "")] {
      tab.visit("/record")
      tab.click("Ann won")
      tab.type("Game", padded("uno", padding))
      expect tab.texts(css("[role=option]")).map(it => unicode.name_key(it)) == ["uno", "uno flip"]
      tab.click("Record it")
    }

    plays = ann.client.send(Server.history.page(1)).plays
    expect plays.map(play => play.game_id) == List.filled(paddings.size + 1, uno)
  })
}

// ## Adding a game on the way

fn add_by_form(tab: BrowserTab, name: Str) {
  tab.click("Add a new game")
  tab.type("Name", name)
  tab.click("Add")
}

test "a game that's added after a search is chosen, and the date and results stay" {
  with_server(() => {
    tab = the_parks().ann.client.open_tab("/record")
    tab.type("Date", "2027-02-28")
    tab.click("Cy won")
    tab.type("Game", "ticket")
    add_by_form(tab, "Ticket to Ride")
    expect tab.value("Game") == "Ticket to Ride"
    tab.click("Record it")
    expect tab.texts(css("h1")) == ["Ticket to Ride"] and tab.texts(css(".side-won a")) == ["Cy"]
    expect tab.is_visible("Sunday, February 28, 2027")
  })
}

test "a correction moves a play to a game that's added after a search" {
  with_server(() => {
    Parks { ann, cy, .. } = the_parks()
    id = record_play(ann, add_game(ann, "Uno"), won: [ann], lost: [cy])
    tab = ann.client.open_tab("/plays/{id}/correct")
    tab.type("Game", "Jen")
    add_by_form(tab, "Jenga")
    tab.click("Save")
    expect tab.texts(css("h1")) == ["Jenga"]
  })
}

test "the first tap on Add a new game opens it, after a search that found nothing" {
  with_server(() => {
    tab = open_touch_screen(the_parks().ann)
    tab.resize(390, 844)
    tab.visit("/record")
    tab.type("Game", "ticket")
    tab.tap("Add a new game")
    expect tab.is_visible("New game")
  })
}

test "a new game that's refused and canceled leaves the form as it was, and doesn't send it" {
  with_server(() => {
    Parks { ann, cy, .. } = the_parks()
    _ = add_game(ann, "Uno")
    id = record_play(ann, add_game(ann, "Catan"), won: [], lost: [ann, cy])
    (address, button, games_played) =
      each(("/record", "Record it", "Uno Catan"), ("/plays/{id}/correct", "Save", "Uno"))
    tab = ann.client.open_tab("{address}")
    saved = scenarios.stored_rows("plays")
    tab.type("Game", "Uno")
    tab.click("Cy won")
    add_by_form(tab, "uno")
    expect tab.is_visible("You already have Uno.")
    tab.click(css("dialog button", text: "Cancel"))
    expect tab.value("Game") == "Uno" and scenarios.stored_rows("plays") == saved

    tab.click(button)
    expect tab.texts(css("h1")) == ["Uno"] and tab.texts(css(".side-won a")) == ["Cy"]
    tab.visit("/plays")
    expect tab.texts(css(".plays a")).join(" ") == games_played
  })
}

// What a parent may have done with the Game field first.
type Before = nothing | no_match | part_of_another | another | picked | its_name | refused | added

test "whatever was in the field, the game that was just added is the one that's saved" {
  set_time_limit(3m)
  with_server(() => {
    Parks { ann, cy, .. } = the_parks()
    (uno, _) = (add_game(ann, "Uno"), add_game(ann, "Catan"))
    is_correction = each(false, true)
    button = if is_correction { "Save" } else { "Record it" }
    tab = ann.client.open_tab("/")
    for before in Before.all {
      if is_correction {
        tab.visit("/plays/{record_play(ann, uno, won: [], lost: [ann, cy])}/correct")
      } else {
        tab.visit("/record")
      }

      name = "Game {before.name}"
      tab.click("Cy won")
      match before {
        :nothing => {}
        :no_match | :refused | :added => tab.type("Game", "zzz")
        :part_of_another | :picked => tab.type("Game", "cat")
        :another => tab.type("Game", "Catan")
        :its_name => tab.type("Game", name)
      }

      if before == :picked { tab.click(css("[role=option]")) }
      tab.focus("Date")
      if before == :refused { tab.click(button) }
      if before == :added {
        add_by_form(tab, "A mistake")
        tab.type("Game", "zzz")
        tab.focus("Date")
      }

      add_by_form(tab, "{name} ")
      expect tab.value("Game") == name and tab.count(css(".field-error")) == 0
      tab.click(button)
      expect tab.texts(css("h1")) == [name] and tab.texts(css(".side-won a")) == ["Cy"]
    }
  })
}
