// Follows "A first game night" in README.md, step by step. Change the two together.
import test_tabs { css, open_tab }
import server/scenarios { becomes_true, wait }
import ./main { with_server }
import ./helpers/accounts { join_by_form }

// Each has the game, its winner, and the faces that Ann and Cy tap.
const four_plays: List<(Text, Text, Text, Text)> = [
  ("Uno", "Ann", "Loved it", "Fun"),
  ("Uno", "Ann", "Loved it", "Loved it"),
  ("Uno", "Cy", "Okay", "Loved it"),
  ("Monopoly", "Ann", "Loved it", "Awful"),
]

test "the example in README.md goes from an empty server to the ranking that it shows"
    with scenarios, test_tabs {
  with_server(() => {
    ann = open_tab("/")
    join_by_form(ann, "Ann", "ann")
    ann.type("Family name", "The Parks")
    for step in ["Start our family", "Family"] { ann.click(step) }

    cy = open_tab("/", browser: "private window")
    join_by_form(cy, "Cy", "cy")
    cy.type("Family code", ann.texts(css(".family-code"))[0])
    cy.click("Ask to join")
    expect becomes_true(15s, () => ann.is_visible("Let Cy in as a child"))
    for step in ["Let Cy in as a child", "Games"] { ann.click(step) }

    for game in ["Uno", "Monopoly"] {
      ann.click("Add a game")
      ann.type("Name", game)
      ann.click("Add")
    }

    for (game, winner, anns_face, cys_face) in four_plays {
      for step in ["Tonight", "Record a play"] { ann.click(step) }
      ann.type("Game", game)
      for step in ["{winner} won", "Record it", anns_face] { ann.click(step) }
      wait(15s)
      cy.click(cys_face)
      wait(1s)
    }

    ann.click("Tonight")
    figures = css(".ranking :is(.place, h3, .badge, .figure > *)")
    expect ann.texts(figures).chunks(5).map(card => card.join(" | ")) == [
      "1 | Uno | Fun even when you lose | 3.75 | 2 of 2 counted",
      "2 | Monopoly | Fun only for the winner | 1.00 | 1 of 2 counted",
    ]
    expect ann.texts(css(".seat-chip"))[..2] == ["Ann 3.00", "Cy 4.50"]

    ann.click("Ann is playing")
    expect ann.texts(css(".figure b")) == ["4.50", "1.00"]
  })
}
