// A phone's keyboard adds a space after a word. Spaces at the ends of a name make no difference.
import test_tabs { css }
import server/scenarios
import ./account
import ./history
import ./main { with_server }
import ./helpers/families { code_of, founder, help, relative, rename }
import ./helpers/game_nights { add_game, give_mark, record_play }
import ./helpers/paddings { padded, paddings }
import ./helpers/rounds { choose_code, give_by_code, phone_in_round }
import ./helpers/screens { Sights, take_tour }

with scenarios

// A name is saved as it was typed, so these are like those that earlier releases saved.
test "names that were saved with spaces are sorted, chosen and shown without them" with test_tabs {
  with_server(() => {
    ann = founder("Ann")
    cy = relative(ann, "Cy", :child)
    rename(ann, "Ann ")
    for name in ["Catan", "Ludo ", " Yahtzee"] { _ = add_game(ann, name) }
    saved = scenarios.stored_rows().map(row => row.value).join("")
    expect ["\"Ann \"", "\"Ludo \"", "\" Yahtzee\""].all(name => saved.contains(name))

    tab = ann.client.open_tab("/games")
    expect tab.texts(css("tbody a")) == ["Catan", "Ludo", "Yahtzee"]
    tab.visit("/record")
    tab.type("Game", "Ludo")
    for step in ["Ann won", "Record it"] { tab.click(step) }
    expect tab.is_visible("You won at Ludo. Did you have fun?")

    choose_code(cy, "4247")
    id = ann.client.send(Server.history.page(1)).plays[0].id
    expect give_by_code(phone_in_round(ann, "ann", id), cy, 2, "4247") == :right
    tab.reload()
    expect tab.is_visible("Given on Ann's device")
  })
}

test "a name that has such a space can be edited, even a marked game's" with test_tabs {
  with_server(() => {
    ann = founder("Ann")
    ludo = add_game(ann, "Ludo ")
    give_mark(ann, record_play(ann, ludo, won: [ann], lost: []), 5)
    tab = ann.client.open_tab("/games/{ludo}")
    for (shown, typed) in [("Ludo", " LUDO "), ("LUDO", "Ludo")] {
      tab.click("Edit")
      expect tab.value("Name") == shown
      tab.type("Name", typed)
      tab.click("Save")
    }

    tab.click("Your account")
    for name in ["Annie", "Anna"] {
      tab.type("Name", "{name} ")
      tab.click("Change name")
      expect ann.client.send(Server.account.my_name()) == name
    }
  })
}

// ## Whatever the spaces are

// Makes a family, and returns what each screen shows its parent. Ann, Cy and Uno have the padding,
// which would sort them before Bo and Catan.
fn screens_with(padding: (Text, Text), username: Str) -> List<Text> {
  ann = founder(username)
  (bo, cy) = (relative(ann, "bo-{username}", :parent), relative(ann, "cy-{username}", :child))
  rename(ann, padded("Ann", padding))
  rename(bo, "Bo")
  rename(cy, padded("Cy", padding))
  (catan, uno) = (add_game(ann, "Catan"), add_game(ann, padded("Uno", padding)))
  give_mark(bo, record_play(ann, catan, won: [cy], lost: [bo]), 4)
  ids = List.filled_by(3, _ => record_play(ann, uno, won: [cy], lost: [ann, bo]))
  give_mark(bo, ids[2], 4)
  for player in [copy ann, copy cy] { choose_code(player, "4247") }
  _ = give_by_code(phone_in_round(ann, username, ids[2]), cy, 2, "4247")
  help(ann, cy)

  tab = ann.client.open_tab("/", browser: username)
  sights = Sights {
    parent: ann,
    child: cy,
    game_id: uno,
    marked_play_id: ids[2],
    unmarked_play_id: ids[0],
  }

  var screens = List<Text>()
  take_tour(tab, sights, () => screens.push(tab.screen()))

  // A screen may hide a space, so this looks in the replies too.
  replies = tab.received_text()
  for name in ["Ann", "Cy", "Uno"] {
    (has_plain, has_padded) =
      (replies.contains("\"{name}\""), replies.contains("\"{padded(name, padding)}\""))
    expect has_plain and (padding == ("", "") or not has_padded)
  }

  tab.close()

  // Two families have different addresses, which come first, and different usernames and codes.
  code = code_of(bo)
  screens.map(screen => screen.lines()[1..].join("\n").replace(username, "").replace(code, ""))
}

test "every screen is the same, whatever spaces the names were saved with" with test_tabs {
  set_time_limit(5m)
  with_server(() => {
    expect screens_with(each(paddings), "second") == screens_with(("", ""), "first")
  })
}

test "the shelf finds a game, whatever spaces it's typed or was saved with" with test_tabs {
  set_time_limit(3m)
  with_server(() => {
    ann = founder("Ann")
    for name in ["Catan", "Uno Flip", padded("Uno", each(paddings))] { _ = add_game(ann, name) }
    tab = ann.client.open_tab("/")
    for padding in paddings + [("", "")] {
      tab.visit("/games")
      tab.type(css("input[type=search]"), padded("uno", padding))
      scenarios.wait(1s)
      expect tab.texts(css("tbody a")) == ["Uno", "Uno Flip"]
    }
  })
}
