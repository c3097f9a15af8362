// The ranked games' cards on a narrow phone.
import test_tabs { css }
import server/scenarios
import ./games { Details }
import ./main { with_server }
import ./helpers/families { rename, the_parks }
import ./helpers/season { add_played }

with scenarios

test "on a narrow phone, the verdict isn't drawn over the count" with test_tabs {
  with_server(() => {
    parks = the_parks()
    _ = add_played(parks, Details { name: "Uno" }, ["2027-02-01 L4 L4 L4 L4"])
    tab = parks.cy.client.open_tab("/")
    (verdict, count) = (css(".ranking .badge"), css(".figure small"))
    expect tab.texts(verdict) == ["Fun even when you lose"]
      and tab.texts(count) == ["4 of 4 counted"]
    for width in [320, 360] {
      tab.resize(width, 800)
      expect not tab.bounding_box(verdict).overlaps(tab.bounding_box(count))
    }
  })
}

const parts = ".place, h3, .badge, .about > small, .figure > *, .seat-chip, .button"

test "from 320 px up, each part of a card is whole, and clear of every other" with test_tabs {
  set_time_limit(2m)
  with_server(() => {
    parks = the_parks()
    rename(parks.di, "W".repeat(60))
    shelf = [
      (Details { name: "Codenames", minutes: 15, max_players: 2 }, "W5 L5 L5 L5"),
      (Details { name: "Uno" }, "L4 L4 L4 L4"),
      (Details { name: "Snakes and Ladders" }, "L3 L3 L? W3"),
      (Details { name: "W".repeat(60), max_players: 3 }, "W5 L2 L2 L2"),
      (Details { name: "Monopoly" }, "L1 L1 L1 L1"),
    ]
    for (details, results) in shelf {
      _ = add_played(parks, details, List.filled(3, Text("2027-02-01 {results}")).map(it => it[..]))
    }

    tab = parks.ann.client.open_tab("/")
    expect Set.of(tab.texts(css(".ranking .badge"))).size == 6  // four verdicts and two notes
    for width in [320, 340, 360, 375, 384, 385, 390, 430, 640, 641, 800, 961, 1280] {
      tab.resize(width, 800)
      boxes = tab.bounding_boxes(css(".ranking :is({parts})"))
      for i, box in boxes { expect boxes[..i].filter(other => other.overlaps(box)) == [] }

      expect not tab.overflows_horizontally(css("html, .ranking :is(li, .about, .figure, {parts})"))

      // A name of one ordinary word isn't broken in two.
      expect tab.bounding_box(css(".top-pick h3")).height < 45.0
    }
  })
}
