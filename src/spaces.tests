// A phone's keyboard adds a space after a word. Spaces at the ends of a name make no difference.
import test_tabs { css }
import server/scenarios
import ./codes { choose_code }
import ./family { founder, relative }
import ./games { add_game }
import ./history
import ./main { with_server }
import ./names { rename }
import ./plays { record_play }
import ./round

with scenarios

test "a game that's typed with spaces at its ends is offered, and recorded" with test_tabs {
  with_server(() => {
    ann = founder("Ann")
    _ = (add_game(ann, "Catan"), add_game(ann, "Uno"))
    tab = ann.client.open_tab("/record")
    tab.type("Game", each("Uno ", " uno "))
    expect tab.texts(css("[role=option]")) == ["Uno"]
    for step in ["Ann won", "Record it"] { tab.click(step) }
    expect tab.texts(css("h1")) == ["Uno"]
  })
}

test "a correction moves a play to a game that's typed with a space" with test_tabs {
  with_server(() => {
    ann = founder("Ann")
    _ = add_game(ann, "Uno")
    id = record_play(ann, add_game(ann, "Catan"), won: [ann], lost: [])
    tab = ann.client.open_tab("/plays/{id}/correct")
    tab.type("Game", "Uno ")
    tab.click("Save")
    expect tab.texts(css("h1")) == ["Uno"]
  })
}

// A name is saved as it was typed, so these are like those that earlier releases saved.
test "names that were saved with spaces are sorted, chosen and shown without them" with test_tabs {
  with_server(() => {
    ann = founder("Ann")
    cy = relative(ann, "Cy", :child)
    rename(ann, "Ann ")
    for name in ["Catan", "Ludo ", " Yahtzee"] { _ = add_game(ann, name) }
    saved = scenarios.stored_rows().map(row => row.value).join("")
    expect ["\"Ann \"", "\"Ludo \"", "\" Yahtzee\""].all(name => saved.contains(name))

    tab = ann.client.open_tab("/games")
    expect tab.texts(css("tbody a")) == ["Catan", "Ludo", "Yahtzee"]
    tab.visit("/record")
    tab.type("Game", "Ludo")
    for step in ["Ann won", "Record it"] { tab.click(step) }
    expect tab.is_visible("You won at Ludo. Did you have fun?")

    choose_code(cy, "4247")
    id = ann.client.send(Server.history.page(1)).plays[0].id
    expect round.give_by_code(round.phone_in_round(ann, "ann", id), cy, 2, "4247") == :right
    tab.reload()
    expect tab.is_visible("Given on Ann's device")
  })
}
