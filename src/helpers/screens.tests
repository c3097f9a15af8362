// Ways to look at the page that several scenes share.
import test_tabs { BrowserTab, css }
import server/scenarios
import ./families { Relative, listed }

// Returns a blank tab that's signed in. A touch screen has to be added before the page loads.
pub fn open_touch_screen(person: Relative) -> BrowserTab {
  person.client.open_tab("/", browser: person.id).close()
  tab = test_tabs.open_blank_tab(person.id)
  tab.add_touch_screen()
  tab
}

// What a tour needs. The parent has a picture code, and owes a mark. Both people were in both
// plays, and the child's mark for the first is sealed.
pub data Sights {
  parent: Relative,
  child: Relative,
  game_id: Text,
  marked_play_id: Text,
  unmarked_play_id: Text,
}

fn player(name: Str) -> Text { css(".player b", text: name) }

// Takes the parent's tab through every screen of a family, and what opens over them. It calls
// `look` after each step, and leaves the tab in a round. Add each new screen here.
pub fn take_tour(tab: BrowserTab, sights: Sights, look: fn()) {
  Sights { parent, child, game_id, marked_play_id, unmarked_play_id } = sights
  (parents_name, childs_name) = (listed(parent, parent.id).name, listed(parent, child.id).name)

  // Each has an address, and then what to press there.
  stops: List<List<Text>> = [
    ["/", "Fun", "Last 12 months"],
    ["/plays"],
    [
      "/plays/{marked_play_id}",
      "Fix a mistake",
      "{childs_name} sat out",
      "{parents_name} won",
      "Save",
    ],
    ["/record", "Game"],
    ["/games"],
    ["/games/{game_id}", "Edit"],
    ["/family", "Manage {childs_name}", "Help with their password"],
    ["/family", "Manage {childs_name}", "Remove from the family"],
    ["/family/{parent.id}"],
    ["/family/{child.id}"],
    ["/account", "Choose a new code"],

    // These come last, since every address then shows the round.
    ["/plays/{unmarked_play_id}", "Pass it round", player(parents_name), "Fun"],
    ["/", player(childs_name), "Back", "End the round", "Use my password"],
  ]

  for stop in stops {
    tab.visit("{stop[0]}")
    look()
    for step in stop[1..] {
      tab.click(step)
      scenarios.wait(1s)
      look()
    }
  }
}
