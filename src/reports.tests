import test_tabs { css }
import server/scenarios
import ./main { with_server }
import ./helpers/families { Parks, founder, give_role, the_parks }
import ./helpers/game_nights { add_game, correct_play, entry_for }
import ./helpers/season { Season, add_line, add_played, season }

with scenarios

test "the ranking goes by losing marks alone, and each person counts once" with test_tabs {
  with_server(() => {
    tab = season().parks.cy.client.open_tab("/")
    expect tab.texts(css(".ranking h3"))
      == ["Codenames", "Uno", "Catan", "Snakes and Ladders", "Monopoly"]
    expect tab.texts(css(".place")) == ["1", "2", "3", "4", "5"]
    expect tab.texts(css(".figure b")) == ["4.25", "4.13", "3.33", "2.00", "1.64"]
    expect tab.texts(css(".figure small"))[2..]
      == ["3 of 4 counted", "2 of 4 counted", "3 of 4 counted"]
    expect tab.texts(css(".ranking .seat-chip"))[16..] == ["Ann 2.25", "Bo –", "Cy 1.33", "Di 1.33"]
    expect tab.texts(css(".ranking .badge"))[1..] == [
      "Fun even when you lose",
      "Okay to lose",
      "No fun to lose",
      "Too many of you",
      "Fun only for the winner",
      "Same winner lately",
    ]
    expect tab.texts(css(".only-for-winners a")) == ["Monopoly"]
    expect tab.texts(css(".only-for-winners b")) == ["1.64", "4.50"]
    expect tab.texts(css(".unranked a")) == ["Patchwork"]
    expect not tab.is_visible("Record a play")

    // Each face is the nearest to its average, so at Uno, Ann's 3.5 smiles along with the two 4s.
    expect tab.count(css(".ranking > li:nth-child(2) .score-4")) == 3
  })
}

test "the ranking follows who is playing, and so does the form for a play" with test_tabs {
  with_server(() => {
    tab = season().parks.ann.client.open_tab("/")
    tab.click("Bo is playing")
    expect tab.texts(css(".figure b")) == ["4.33", "4.17", "2.50", "2.00", "1.64"]
    expect tab.texts(css(".only-for-winners a")) == ["Catan", "Monopoly"]

    tab.click("Ann is playing")
    tab.reload()
    expect tab.texts(css(".ranking h3")) == ["Uno", "Codenames", "Catan", "Monopoly"]
    expect tab.texts(css(".figure b")) == ["4.50", "4.00", "2.50", "1.33"]
    expect tab.texts(css(".unranked a")) == ["Patchwork", "Snakes and Ladders"]

    tab.click("We played Uno")
    expect tab.value("Game") == "Uno"
    expect tab.texts(css("form [aria-pressed=true]")) == ["Sat out", "Sat out", "Lost", "Lost"]
  })
}

test "someone who has been removed no longer counts" {
  with_server(() => {
    parks = season().parks
    give_role(parks.ann, parks.bo, :removed)
    shown = parks.ann.client.send(Server.reports.tonight(""))
    expect shown.family.size == 3 and shown.games[0].report.opinion.losing == 433
  })
}

test "the first screen says what's missing when there's nothing to rank" with test_tabs {
  with_server(() => {
    ann = founder("Ann")
    tab = ann.client.open_tab("/")
    expect tab.is_visible("There are no games to rank yet")
    _ = add_game(ann, "Uno")
    tab.reload()
    expect tab.has_text(css(".empty"), "A game is ranked once")
    tab.click("Ann is playing")
    expect tab.has_text(css(".empty"), "Choose who is playing")
  })
}

// ## Runs of wins

test "a run is shown while its winner is playing, and lasts until they lose" with test_tabs {
  with_server(() => {
    Season { parks, monopoly, .. } = season()
    tab = parks.cy.client.open_tab("/")
    expect tab.texts(css(".run-warning")) == ["Bo has won Monopoly 3 times running."]
    tab.click("Bo is playing")
    expect tab.count(css(".run-warning")) == 0

    // A loss that's recorded late, but came before the run, doesn't end it.
    _ = add_line(parks, monopoly, "2027-02-28 L2 W? -- --")
    _ = add_line(parks, monopoly, "2027-01-01 W4 L3 -- --")
    tab.visit("/")
    expect tab.texts(css(".run-warning")) == ["Bo has won Monopoly 4 times running."]

    _ = add_line(parks, monopoly, "2027-02-28 W5 L? -- --")
    expect scenarios.becomes_true(15s, () => tab.count(css(".run-warning")) == 0)
  })
}

test "shared wins make a run, even at a game that has no marks" with test_tabs {
  with_server(() => {
    parks = the_parks()
    whist = add_played(parks, games.Details { name: "Whist" }, ["2027-03-01 W? L? W? L?"])
    second = add_line(parks, whist, "2027-03-01 W? W? W? L?")
    _ = add_played(parks, games.Details { name: "Snap" }, ["2027-03-01 L? W? L? L?"])
    third = add_line(parks, whist, "2027-03-01 W? W? W? L?")

    tab = parks.di.client.open_tab("/plays/{second}")
    expect tab.count(css(".run-warning")) == 0
    tab.visit("/plays/{third}")
    expect tab.texts(css(".run-warning")) == ["Ann and Cy have won Whist 3 times running."]
    tab.click("Tonight")
    expect tab.texts(css(".run-warning")) == ["Ann and Cy have won Whist 3 times running."]
  })
}

test "each warning has that person's own number of wins, and follows a correction" with test_tabs {
  with_server(() => {
    parks = the_parks()
    whist = add_played(parks, games.Details { name: "Whist" }, ["2027-02-01 W? L? W? W?"])
    mistake = add_line(parks, whist, "2027-02-02 W? L? L? W?")
    for _ in 0..3 { _ = add_line(parks, whist, "2027-02-03 W? L? W? --") }
    tab = parks.di.client.open_tab("/")
    expect tab.texts(css(".run-warning"))
      == ["Ann has won Whist 5 times running.", "Cy has won Whist 3 times running."]

    // It was really played last, and Ann lost it.
    corrected = entry_for(whist, won: [parks.cy], lost: [parks.ann], date: "2027-02-04")
    correct_play(parks.ann, mistake, corrected)
    tab.reload()
    expect tab.texts(css(".run-warning")) == ["Cy has won Whist 5 times running."]
  })
}

// ## Games and people

test "the shelf has the family's losing and winning averages for each game" with test_tabs {
  with_server(() => {
    tab = season().parks.di.client.open_tab("/games")
    expect tab.texts(css("tbody a"))
      == ["Catan", "Codenames", "Monopoly", "Patchwork", "Snakes and Ladders", "Uno"]
    expect tab.texts(css(".bar.lost")) == ["3.33", "4.25", "1.64", "–", "2.00", "4.13"]
    expect tab.texts(css(".bar.won")) == ["5.00", "4.75", "4.50", "–", "3.00", "4.50"]
  })
}

test "a game's screen keeps each person's winning and losing marks apart" with test_tabs {
  with_server(() => {
    Season { parks, monopoly, .. } = season()
    tab = parks.di.client.open_tab("/games/{monopoly}")
    expect tab.texts(css(".stats dd"))
      == ["1.64", "3 of 4 counted", "4.50", "Out of 5", "4", "Last on Feb 27, 2027"]
    expect tab.texts(css(".records small"))
      == ["Lost 4, won 0", "Lost 0, won 3", "Lost 3, won 1", "Lost 4, won 0"]
    expect tab.texts(css(".bar.lost")) == ["2.25", "–", "1.33", "1.33"]
    expect tab.texts(css(".bar.won")) == ["–", "5.00", "4.00", "–"]
    expect (tab.attribute(css(".records li:first-child .fill"), "style") else "").contains("45%")
    expect tab.texts(css(".run-warning")) == ["Bo has won Monopoly 3 times running."]
    expect tab.texts(css(".plays .seat-chip"))[..7]
      == ["Ann 2", "Bo 5", "Cy 2", "Di 1", "Ann 3", "Cy 4", "Di 1"]
    expect not tab.is_visible("Edit")
  })
}

test "a person's screen ranks the games that they've played by their own losing marks"
    with test_tabs {
  with_server(() => {
    parks = season().parks
    tab = parks.ann.client.open_tab("/family/{parks.cy.id}")

    // Cy's nine losing marks add up to 31, and the winning ones are a 5 and a 4.
    expect tab.texts(css(".stats dd"))
      == ["3.44", "From 9 marks", "4.50", "From 2 marks", "11", "Lost 9, won 2"]
    expect tab.texts(css(".records a")) == ["Uno", "Codenames", "Catan", "Monopoly"]
    expect tab.texts(css(".bar.lost")) == ["5.00", "4.00", "3.00", "1.33"]
    expect tab.texts(css(".bar.won")) == ["–", "5.00", "–", "4.00"]
  })
}

// Ann beat Cy on each of 1 to 12 February. He marked the first two 1, and the rest 4.
fn twelve_plays_of_uno(parks: Parks) -> Text {
  uno = add_game(parks.ann, "Uno")
  for day in 1..=12 {
    _ = add_line(parks, uno, "2027-02-{day.zero_pad(2)} W? -- L{if day <= 2 { 1 } else { 4 }} --")
  }

  uno
}

test "a game's screen lists its latest ten plays, and counts them all" with test_tabs {
  with_server(() => {
    parks = the_parks()
    tab = parks.ann.client.open_tab("/games/{twelve_plays_of_uno(parks)}")
    expect tab.texts(css(".plays small")) == List.filled_by(10, i => Text("Feb {12 - i}, 2027"))
    expect tab.texts(css(".stats dd"))
      == ["3.50", "1 of 4 counted", "–", "Out of 5", "12", "Last on Feb 12, 2027"]
    expect tab.texts(css(".run-warning")) == ["Ann has won Uno 12 times running."]
    tab.visit("/family/{parks.di.id}")
    expect tab.is_visible("Di hasn't played anything yet.")
  })
}

test "someone who was removed keeps their own figures, but leaves a game's" with test_tabs {
  with_server(() => {
    parks = the_parks()
    uno = twelve_plays_of_uno(parks)
    give_role(parks.ann, parks.cy, :removed)
    tab = parks.ann.client.open_tab("/family/{parks.cy.id}")
    expect tab.texts(css(".stats dd"))[..2] == ["3.50", "From 12 marks"]
    tab.visit("/games/{uno}")
    expect tab.texts(css(".stats dd"))[..5] == ["–", "0 of 3 counted", "–", "Out of 5", "12"]
    expect tab.texts(css("header .badge")) == ["No losing marks yet"]
  })
}
