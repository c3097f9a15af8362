// The first screen's choice between "All time" and "Last 12 months". A scene starts on 2027-03-01.
import test_tabs { BrowserTab, css }
import server/scenarios
import ../share/averages { average_text }
import ../share/period { Period }
import ./main { with_server }
import ./marks
import ./reports
import ./helpers/accounts { signed_in }
import ./helpers/families { Relative, founder, relative }
import ./helpers/game_nights { add_game, correct_play, entry_for, give_mark, record_play }
import ./helpers/screens { open_touch_screen }

with scenarios

data Years {
  ann: Relative,
  bo: Relative,
  cy: Relative,
  catan: Text,
  old_uno: Text,
  old_catan: Text,
}

// The first Catan is a day too old, and the second is just recent. All are recorded and marked
// today.
fn five_plays() -> Years {
  ann = founder("Ann")
  (bo, cy) = (relative(ann, "Bo", :parent), relative(ann, "Cy", :child))
  (ludo, uno, catan) = (add_game(ann, "Ludo"), add_game(ann, "Uno"), add_game(ann, "Catan"))
  played = [
    (record_play(ann, ludo, won: [bo], lost: [ann, cy], date: "2024-05-05"), [3, 3, 4]),
    (record_play(ann, uno, won: [cy], lost: [ann, bo], date: "2025-01-10"), [4, 5, 5]),
    (record_play(ann, catan, won: [ann], lost: [bo, cy], date: "2026-02-28"), [5, 3, 1]),
    (record_play(ann, catan, won: [bo], lost: [ann, cy], date: "2026-03-01"), [4, 4, 5]),
    (record_play(ann, uno, won: [ann], lost: [bo, cy], date: "2027-02-01"), [5, 2, 2]),
  ]
  for (play_id, scores) in played {
    for i, player in [copy ann, copy bo, copy cy] { give_mark(player, play_id, scores[i]) }
  }

  Years { ann, bo, cy, catan, old_uno: played[1].0, old_catan: played[2].0 }
}

// Each game that has a place, with that place and its score.
fn places(viewer: Relative, period: Period) -> List<Text> {
  viewer.client.send(Server.reports.tonight("", period)).games.filter_map(it => {
    some("{try it.place} {it.report.details.name} {average_text(it.report.opinion.losing)}")
  })
}

test "an older play's mark moves the ranking for all time, and not for the last 12 months" {
  with_server(() => {
    Years { bo, old_uno, .. } = five_plays()
    expect places(bo, :all_time) == ["1 Ludo 3.50", "2 Catan 3.33", "3 Uno 3.17"]
    expect places(bo, :last_12_months) == ["1 Catan 4.50", "2 Uno 2.00"]
    before = bo.client.send(Server.reports.tonight("", :last_12_months))

    give_mark(bo, old_uno, 1)
    expect bo.client.send(Server.reports.tonight("", :last_12_months)) == before
    expect places(bo, :all_time) == ["1 Ludo 3.50", "2 Catan 3.33", "3 Uno 2.50"]
  })
}

test "a play is recent or not by its corrected date" {
  with_server(() => {
    Years { ann, bo, cy, catan, old_catan, .. } = five_plays()
    for loser in [copy bo, copy cy] { loser.client.send(Server.marks.take_back(old_catan)) }
    correct_play(ann, old_catan, entry_for(catan, won: [ann], lost: [bo, cy], date: "2026-06-01"))
    give_mark(bo, old_catan, 3)
    give_mark(cy, old_catan, 1)
    report = ann.client.send(Server.reports.tonight("", :last_12_months)).games[0].report
    expect report.id == catan and report.opinion.losing == 333
    expect report.opinion.heard == 3 and report.play_count == 2
  })
}

test "on 29 February, the 12 months begin on 28 February" {
  with_server(() => {
    ann = founder("Ann")
    uno = add_game(ann, "Uno")
    give_mark(ann, record_play(ann, uno, won: [], lost: [ann], date: "2027-02-27"), 1)
    give_mark(ann, record_play(ann, uno, won: [], lost: [ann], date: "2027-02-28"), 4)

    scenarios.wait(24h * 365)
    later = Relative { client: signed_in("Ann", "a-password"), id: ann.id }
    expect places(later, :last_12_months) == ["1 Uno 4.00"]
    scenarios.wait(24h)
    expect places(later, :last_12_months) == []
  })
}

test "a play that's dated tomorrow in UTC is recent" {
  with_server(() => {
    ann = founder("Ann")
    scenarios.wait(2h)  // By then it's 2 March in Kiribati.
    play_id = record_play(ann, add_game(ann, "Uno"), won: [], lost: [ann], date: "2027-03-02")
    give_mark(ann, play_id, 4)
    expect places(ann, :last_12_months) == ["1 Uno 4.00"]
  })
}

// ## The screen

fn chosen(tab: BrowserTab) -> List<Text> { tab.texts(css(".segmented [aria-pressed=true]")) }

// Like `places`, as the screen shows them.
fn shown(tab: BrowserTab) -> List<Text> {
  (names, scores) = (tab.texts(css(".ranking h3")), tab.texts(css(".figure b")))
  numbers = tab.texts(css(".place"))
  List.filled_by(names.size, i => "{numbers[i]} {names[i]} {scores[i]}")
}

test "the first screen opens on all time, even if its address has an unknown choice"
    with test_tabs {
  with_server(() => {
    cy = five_plays().cy
    for address in ["/", "/?period=last_week", "/?period=", "/?period=1", "/?period=%FF"] {
      tab = cy.client.open_tab("{address}")
      expect chosen(tab) == ["All time"]
      expect shown(tab) == ["1 Ludo 3.50", "2 Catan 3.33", "3 Uno 3.17"]
      expect tab.texts(css(".only-for-winners p")) == ["None so far, for these players."]
      tab.click("Last 12 months")
      expect shown(tab) == ["1 Catan 4.50", "2 Uno 2.00"]
      tab.close()
    }
  })
}

test "a child chooses the last 12 months, which saves nothing, and can switch back" with test_tabs {
  with_server(() => {
    tab = five_plays().cy.client.open_tab("/")
    (all_time, saved) = (tab.screen(), scenarios.stored_rows())
    tab.click("Last 12 months")
    expect chosen(tab) == ["Last 12 months"]
    expect shown(tab) == ["1 Catan 4.50", "2 Uno 2.00"]
    expect tab.texts(css(".figure small")) == ["2 of 3 counted", "2 of 3 counted"]
    expect tab.texts(css(".about small")) == ["Played once", "Played once"]
    expect tab.texts(css(".seat-chip"))
      == ["Ann 4.00", "Bo –", "Cy 5.00", "Ann –", "Bo 2.00", "Cy 2.00"]
    expect tab.texts(css(".ranking .badge"))
      == ["Fun even when you lose", "Fun only for the winner"]
    expect tab.texts(css(".only-for-winners a")) == ["Uno"]
    expect tab.texts(css(".only-for-winners b")) == ["2.00", "5.00"]
    expect tab.texts(css(".unranked :is(p, a, small)")) == [
      "Nobody here has a losing mark for these games from a play in the last 12 months.",
      "Ludo",
      "Not played in the last 12 months",
    ]

    tab.click("All time")
    expect tab.screen() == all_time and tab.address() == "/"
    expect scenarios.stored_rows() == saved
  })
}

test "the choice lasts through a change of players and a reload, on that phone alone"
    with test_tabs {
  with_server(() => {
    Years { ann, bo, .. } = five_plays()
    tab = ann.client.open_tab("/")
    tab.click("Last 12 months")
    tab.click("Cy is playing")
    tab.reload()
    expect chosen(tab) == ["Last 12 months"]
    expect tab.attribute("Cy is playing", "aria-pressed") == "false"
    expect shown(tab) == ["1 Catan 4.00", "2 Uno 2.00"]
    expect tab.texts(css(".figure small")) == ["1 of 2 counted", "1 of 2 counted"]
    expect chosen(bo.client.open_tab("/")) == ["All time"]

    tab.click("All time")
    expect shown(tab) == ["1 Uno 3.75", "2 Catan 3.50", "3 Ludo 3.00"]
  })
}

test "the other screens go by all time" with test_tabs {
  with_server(() => {
    tab = five_plays().cy.client.open_tab("/")
    tab.click("Last 12 months")
    tab.click("Catan")
    expect tab.texts(css(".stats dd"))[..2] == ["3.33", "3 of 3 counted"]
    tab.back()
    expect chosen(tab) == ["Last 12 months"]
    tab.click("Games")
    expect tab.texts(css(".bar.lost")) == ["3.33", "3.50", "3.17"]
    tab.click(css("nav a", text: "Plays"))
    expect tab.count(css(".plays > li")) == 5
  })
}

test "a play stops being recent at midnight in UTC, even on a screen that's left open"
    with test_tabs {
  with_server(() => {
    cy = five_plays().cy
    scenarios.wait(14h + 55m)
    tab = cy.client.open_tab("/?period=last_12_months")
    expect shown(tab) == ["1 Catan 4.50", "2 Uno 2.00"]
    scenarios.wait(6m)
    expect shown(tab) == ["1 Uno 2.00"]
    expect tab.texts(css(".unranked a")) == ["Catan", "Ludo"]
  })
}

test "a run still counts older plays, and the words stay true when nothing is ranked"
    with test_tabs {
  with_server(() => {
    ann = founder("Ann")
    cy = relative(ann, "Cy", :child)
    (risk, uno) = (add_game(ann, "Risk"), add_game(ann, "Uno"))
    for date in ["2024-01-01", "2025-01-01", "2026-02-28"] {
      for game_id in [copy risk, copy uno] {
        play_id = record_play(ann, game_id, won: [ann], lost: [cy], date)
        give_mark(ann, play_id, 5)
        give_mark(cy, play_id, 1)
      }
    }

    _ = record_play(ann, uno, won: [ann], lost: [cy], date: "2027-01-01")
    tab = cy.client.open_tab("/?period=last_12_months")
    expect tab.texts(css(".run-warning"))
      == ["Ann has won Risk 3 times running.", "Ann has won Uno 4 times running."]
    expect tab.has_text(css(".empty"), "has lost at it in the last 12 months")
    expect tab.texts(css(".only-for-winners p"))
      == ["None in the last 12 months, for these players."]
    expect tab.texts(css(".unranked small")) == ["Not played in the last 12 months", "Played once"]
  })
}

test "until the other choice's figures come, the words are those for the ones that show"
    with test_tabs {
  with_server(() => {
    tab = five_plays().cy.client.open_tab("/?period=last_12_months")
    tab.set_network(:offline)
    tab.click("All time")
    expect tab.texts(css(".unranked small")) == ["Not played in the last 12 months"]
  })
}

// Each has a screen's width and height, and how far down a parent's and a child's ranking began
// there before there was a choice.
const phones: List<(Int, Int, F64, F64)> = [
  (320, 568, 417.0, 357.0),
  (360, 740, 336.0, 276.0),
  (390, 844, 336.0, 276.0),
  (430, 932, 302.0, 242.0),
  (667, 375, 279.0, 219.0),
  (844, 390, 240.0, 240.0),
]

test "on a phone, the choice doesn't push the ranking down" with test_tabs {
  set_time_limit(2m)
  with_server(() => {
    Years { ann, cy, .. } = five_plays()
    for person in [copy ann, cy] {
      tab = open_touch_screen(person)  // Its buttons are taller.
      tab.visit("/")
      for period in Period.all {
        tab.click(period.label)
        for (width, height, for_parent, for_child) in phones {
          tab.resize(width, height)
          top = tab.bounding_box(css(".ranking")).y
          expect 0.0 < top <= if person.id == ann.id { for_parent } else { for_child }
          expect tab.bounding_box(period.label).y < top
        }
      }
    }
  })
}
