// That the page fits on screens of every size. These run in Chromium.
import test_tabs { BrowserTab, css }
import server/scenarios
import ../share/roles { Role }
import ./games { Details }
import ./main { with_server }
import ./helpers/families { Relative, asked_to_join, founder, give_role, help, rename, the_parks }
import ./helpers/game_nights { add_game, give_mark, record_play }
import ./helpers/rounds { choose_code, give_by_code, phone_in_round }
import ./helpers/screens { Sights, take_tour }
import ./helpers/season { add_played }

with scenarios

// ## Long names
// A name may be 60 of the widest letters, with no space to break it at.

const phone_width = 390

test "a warning shows the whole of a long name inside its box" with test_tabs {
  with_server(() => {
    (ann, name) = (founder("Ann"), "W".repeat(60))
    game_id = add_game(ann, name)
    for _ in 0..3 { _ = record_play(ann, game_id, won: [ann], lost: []) }
    tab = ann.client.open_tab("/")
    tab.resize(phone_width, 800)

    warning = css(".run-warning")
    expect tab.texts(warning) == ["Ann has won {name} 3 times running."]
    expect not tab.overflows_horizontally(warning)
    box = tab.bounding_box(warning)
    expect box.x >= 0.0 and box.x + box.width <= F64(phone_width)
  })
}

fn long(ending: Str) -> Text { "W".repeat(60 - ending.size) + ending }

fn username(ending: Str) -> Text { "W".repeat(30 - ending.size) + ending }

// A username can't be as long as a name, so they take the name afterward.
fn long_named(parent: Relative, ending: Str, roles: [Role]) -> Relative {
  person = asked_to_join(parent, username(ending))
  rename(person, long(ending))
  for role in roles { give_role(parent, person, role) }
  person
}

const containers = """
  html, header, main, section, hgroup, form, dialog, p, li, td, button, .card, .list > li > div,
  .seat-chip, [role=option]
  """

fn expect_fits(tab: BrowserTab, width: Int) {
  expect not tab.overflows_horizontally(css(containers))
  for box in tab.bounding_boxes(css("main, dialog, [role=menu], [role=listbox]")) {
    expect box.x >= 0.0 and box.x + box.width <= F64(width)
  }
}

test "long names fit on every screen, and in what opens over them" with test_tabs {
  set_time_limit(5m)
  width = each(phone_width, 800, 1280)
  with_server(() => {
    ann = founder(username("Ann"), long("Parks"))
    rename(ann, long("Ann"))
    cy = long_named(ann, "Cy", [:child])
    removed = long_named(ann, "Di", [:child, :removed])
    waiting = long_named(ann, "Ed", [])
    (uno, _) = (add_game(ann, long("Uno")), add_game(ann, long("Risk")))
    ids = List.filled_by(3, _ => record_play(ann, uno, won: [ann], lost: [cy, removed]))
    give_mark(ann, ids[0], 5)
    give_mark(cy, ids[0], 1)
    for player in [copy ann, copy cy] { choose_code(player, "1123") }
    _ = give_by_code(phone_in_round(ann, username("Ann"), ids[2]), cy, 2, "1123")
    help(ann, cy)

    tab = ann.client.open_tab("/")
    tab.resize(width, 800)
    sights = Sights {
      parent: ann,
      child: cy,
      game_id: uno,
      marked_play_id: ids[2],
      unmarked_play_id: ids[1],
    }

    take_tour(tab, sights, () => expect_fits(tab, width))

    waiting_tab = waiting.client.open_tab("/")
    waiting_tab.resize(width, 800)
    expect_fits(waiting_tab, width)
  })
}

// ## The ranked games' cards

const card_parts = ".place, h3, .badge, .about > small, .figure > *, .seat-chip, .button"

test "from 320 px up, each part of a card is whole, and clear of every other" with test_tabs {
  set_time_limit(2m)
  with_server(() => {
    parks = the_parks()
    rename(parks.di, "W".repeat(60))
    shelf = [
      (Details { name: "Codenames", minutes: 15, max_players: 2 }, "W5 L5 L5 L5"),
      (Details { name: "Uno" }, "L4 L4 L4 L4"),
      (Details { name: "Snakes and Ladders" }, "L3 L3 L? W3"),
      (Details { name: "W".repeat(60), max_players: 3 }, "W5 L2 L2 L2"),
      (Details { name: "Monopoly" }, "L1 L1 L1 L1"),
    ]
    for (details, results) in shelf {
      _ = add_played(parks, details, List.filled(3, Text("2027-02-01 {results}")).map(it => it[..]))
    }

    // Only a parent's cards have a button.
    viewer = if each(true, false) { parks.ann } else { parks.cy }
    tab = viewer.client.open_tab("/")
    expect Set.of(tab.texts(css(".ranking .badge"))).size == 6  // four verdicts and two notes
    expect tab.texts(css(".ranking > li:nth-child(2) :is(.badge, .figure small)"))
      == ["Fun even when you lose", "4 of 4 counted"]
    for width in [320, 340, 360, 375, 384, 385, 390, 430, 640, 641, 800, 961, 1280] {
      tab.resize(width, 800)
      boxes = tab.bounding_boxes(css(".ranking :is({card_parts})"))
      for i, box in boxes { expect boxes[..i].filter(other => other.overlaps(box)) == [] }

      expect not tab.overflows_horizontally(
        css("html, .ranking :is(li, .about, .figure, {card_parts})")
      )

      // A name of one ordinary word isn't broken in two.
      expect tab.bounding_box(css(".top-pick h3")).height < 45.0
    }
  })
}
