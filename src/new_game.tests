// Adding a game from a play's form. A scene starts on 2027-03-01.
import test_tabs { BrowserTab, css }
import server/scenarios
import ./main { with_server }
import ./helpers/families { Parks, the_parks }
import ./helpers/game_nights { add_game, record_play }
import ./helpers/screens { open_touch_screen }

with scenarios

fn add_by_form(tab: BrowserTab, name: Str) {
  tab.click("Add a new game")
  tab.type("Name", name)
  tab.click("Add")
}

test "a game that's added after a search is chosen, and the date and results stay" with test_tabs {
  with_server(() => {
    tab = the_parks().ann.client.open_tab("/record")
    tab.type("Date", "2027-02-28")
    tab.click("Cy won")
    tab.type("Game", "ticket")
    add_by_form(tab, "Ticket to Ride")
    expect tab.value("Game") == "Ticket to Ride"
    tab.click("Record it")
    expect tab.texts(css("h1")) == ["Ticket to Ride"] and tab.texts(css(".side-won a")) == ["Cy"]
    expect tab.is_visible("Sunday, February 28, 2027")
  })
}

test "a correction moves a play to a game that's added after a search" with test_tabs {
  with_server(() => {
    Parks { ann, cy, .. } = the_parks()
    id = record_play(ann, add_game(ann, "Uno"), won: [ann], lost: [cy])
    tab = ann.client.open_tab("/plays/{id}/correct")
    tab.type("Game", "Jen")
    add_by_form(tab, "Jenga")
    tab.click("Save")
    expect tab.texts(css("h1")) == ["Jenga"]
  })
}

test "the first tap on Add a new game opens it, after a search that found nothing" with test_tabs {
  with_server(() => {
    tab = open_touch_screen(the_parks().ann)
    tab.resize(390, 844)
    tab.visit("/record")
    tab.type("Game", "ticket")
    tab.tap("Add a new game")
    expect tab.is_visible("New game")
  })
}

test "a new game that's refused and canceled leaves the form as it was, and doesn't send it"
    with test_tabs {
  with_server(() => {
    Parks { ann, cy, .. } = the_parks()
    _ = add_game(ann, "Uno")
    id = record_play(ann, add_game(ann, "Catan"), won: [], lost: [ann, cy])
    (address, button, games_played) =
      each(("/record", "Record it", "Uno Catan"), ("/plays/{id}/correct", "Save", "Uno"))
    tab = ann.client.open_tab("{address}")
    saved = scenarios.stored_rows("plays")
    tab.type("Game", "Uno")
    tab.click("Cy won")
    add_by_form(tab, "uno")
    expect tab.is_visible("You already have Uno.")
    tab.click(css("dialog button", text: "Cancel"))
    expect tab.value("Game") == "Uno" and scenarios.stored_rows("plays") == saved

    tab.click(button)
    expect tab.texts(css("h1")) == ["Uno"] and tab.texts(css(".side-won a")) == ["Cy"]
    tab.visit("/plays")
    expect tab.texts(css(".plays a")).join(" ") == games_played
  })
}

// What a parent may have done with the Game field first.
type Before = nothing | no_match | part_of_another | another | picked | its_name | refused | added

test "whatever was in the field, the game that was just added is the one that's saved"
    with test_tabs {
  set_time_limit(3m)
  with_server(() => {
    Parks { ann, cy, .. } = the_parks()
    (uno, _) = (add_game(ann, "Uno"), add_game(ann, "Catan"))
    is_correction = each(false, true)
    button = if is_correction { "Save" } else { "Record it" }
    tab = ann.client.open_tab("/")
    for before in Before.all {
      if is_correction {
        tab.visit("/plays/{record_play(ann, uno, won: [], lost: [ann, cy])}/correct")
      } else {
        tab.visit("/record")
      }

      name = "Game {before.name}"
      tab.click("Cy won")
      match before {
        :nothing => {}
        :no_match | :refused | :added => tab.type("Game", "zzz")
        :part_of_another | :picked => tab.type("Game", "cat")
        :another => tab.type("Game", "Catan")
        :its_name => tab.type("Game", name)
      }

      if before == :picked { tab.click(css("[role=option]")) }
      tab.focus("Date")
      if before == :refused { tab.click(button) }
      if before == :added {
        add_by_form(tab, "A mistake")
        tab.type("Game", "zzz")
        tab.focus("Date")
      }

      add_by_form(tab, "{name} ")
      expect tab.value("Game") == name and tab.count(css(".field-error")) == 0
      tab.click(button)
      expect tab.texts(css("h1")) == [name] and tab.texts(css(".side-won a")) == ["Cy"]
    }
  })
}
