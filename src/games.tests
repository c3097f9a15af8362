import test_tabs { css }
import server/scenarios
import ./main { with_server }
import ./marks
import ./reports
import ./helpers/families { Parks, founder, the_parks }
import ./helpers/game_nights { add_game, give_mark, record_play, rename_game }

with scenarios

test "a parent adds games, but not the same one twice" with test_tabs {
  with_server(() => {
    tab = founder("Ann").client.open_tab("/games")
    expect tab.is_visible("There are no games on the shelf yet.")
    for name in ["Uno", "Catan", " UNO"] {
      tab.click("Add a game")
      tab.type("Name", name)
      tab.click("Add")
    }

    expect tab.is_visible("You already have Uno.")
    tab.click("Cancel")
    expect tab.texts(css("tbody a")) == ["Catan", "Uno"]
  })
}

test "a child can't add or change a game, and nor can another family" with test_tabs {
  with_server(() => {
    Parks { ann, cy, .. } = the_parks()
    renaming = Server.games.change(
      add_game(ann, "Uno"),
      Edit.of(Details { name: "Uno" }, Details { name: "Dos" }),
    )
    expect not cy.client.open_tab("/games").is_visible("Add a game")
    expect add_game(cy, "Risk") fails e and e.message == "Only a parent can add a game."
    expect cy.client.send(renaming) fails e and e.message == "Only a parent can change a game."
    expect founder("Zed", "The Zells").client.send(renaming) fails e and e.kind is :not_found
  })
}

test "a game that's put away stays on the shelf, but isn't suggested" with test_tabs {
  with_server(() => {
    ann = founder("Ann")
    _ = add_game(ann, "Risk")
    tab = ann.client.open_tab("/games/{add_game(ann, "Onu")}")
    tab.click("Edit")
    tab.type("Name", "risk")
    tab.click("Save")
    expect tab.is_visible("You already have Risk.")
    tab.type("Name", "Uno")
    tab.click("Put it away, so that it isn't suggested")
    tab.click("Save")
    expect tab.texts(css("h1")) == ["Uno"] and tab.is_visible("Put away")
    tab.click("Tonight")
    expect tab.texts(css(".unranked a")) == ["Risk"]
    tab.click("Games")
    expect tab.texts(css("tbody a")) == ["Risk", "Uno"]
  })
}

test "a game that's put away is still played and marked, and is ranked once it's back"
    with test_tabs {
  with_server(() => {
    Parks { ann, cy, .. } = the_parks()
    uno = add_game(ann, "Uno")
    give_mark(cy, record_play(ann, uno, won: [ann], lost: [cy]), 4)
    tab = ann.client.open_tab("/games/{uno}")
    put_away_or_back = ["Edit", "Put it away, so that it isn't suggested", "Save"]
    for step in put_away_or_back { tab.click(step) }
    tab.click("Games")
    expect tab.texts(css("tbody td:first-child")) == ["Uno (put away)"]
    expect tab.texts(css(".bar.lost")) == ["4.00"]

    tab.visit("/record")
    tab.type("Game", "Uno")
    for step in ["Ann won", "Record it"] { tab.click(step) }
    childs = cy.client.open_tab("/")
    expect childs.is_visible("You lost at Uno. Did you have fun?")
    childs.click("Not fun")

    tab.visit("/games/{uno}")
    for step in put_away_or_back { tab.click(step) }
    tab.click("Tonight")
    expect tab.texts(css(".ranking :is(h3, .badge, .about > small, .figure > *)"))
      == ["Uno", "Okay to lose", "Played 2 times", "3.00", "1 of 4 counted"]
  })
}

test "a game's name has up to 60 characters, and its numbers start at 1" with test_tabs {
  with_server(() => {
    tab = founder("Ann").client.open_tab("/games")
    tab.click("Add a game")
    fine = [("Name", "Solitaire"), ("Most players", "1"), ("Minutes to play", "1")]
    (field, mistake, refusal) = each(
      ("Name", "a".repeat(61), "Enter a name of up to 60 characters."),
      ("Most players", "0", "Enter a number from 1 up, or leave it blank."),
      ("Minutes to play", "0", "Enter a number from 1 up, or leave it blank."),
    )
    for (label, text) in fine { tab.type(label, text) }
    tab.type(field, mistake)
    tab.click("Add")
    expect tab.texts(css(".field-error")) == [refusal]

    for (label, text) in fine { tab.type(label, text) }
    for step in ["Add", "Solitaire"] { tab.click(step) }
    expect tab.has_text(css("hgroup p"), "Not played yet · 1 minute · Up to 1 player")
    expect not tab.screen().contains("players")
  })
}

test "a second space doesn't make a second Ticket to Ride" {
  with_server(() => {
    ann = founder("Ann")
    _ = add_game(ann, "Ticket to Ride")
    expect add_game(ann, "Ticket  to Ride") fails e
      and e.message == "You already have Ticket to Ride."
  })
}

// ## However a name is typed

type Title = ticket_to_ride | sushi_go | go_fish
type Gap = space | two_spaces | hard_space | tab | space_and_hidden
data Typed { title: Title, gap: Gap, is_shouted: Bool, is_reversed: Bool }

fn Typed.text(self) -> Text {
  gap = match @gap {
    :space => " "
    :two_spaces => "  "
    :hard_space => "\u{a0}"
    :tab => "\t"
    :space_and_hidden => " \u{200b}"
  }

  words = @title.name.replace("_", gap)
  cased = if @is_shouted { words.upper_ascii() } else { words }
  if @is_reversed { "\u{202e}{cased}" } else { cased }
}

type Namings = List<(Typed, Bool)> where it.size <= 8

test "the shelf takes each title once, whether it's added or renamed" (namings: Namings) {
  with_server(() => {
    ann = founder("Ann")
    spare = add_game(ann, "Spare")
    var added = Set<Title>(), spares_title: Title? = none
    for (typed, is_new) in namings {
      is_free = not added.has(typed.title) and not (is_new and spares_title == typed.title)
      if not is_free or typed.is_reversed {
        if is_new {
          expect add_game(ann, typed.text()) fails e and e.field == "name"
        } else {
          expect rename_game(ann, spare, typed.text()) fails e and e.field == "name"
        }
      } else if is_new {
        _ = add_game(ann, typed.text())
        _ = added.add(typed.title)
      } else {
        rename_game(ann, spare, typed.text())
        spares_title = typed.title
      }
    }
  })
}

test "a game that was saved with a name that would now be refused can still be put away" {
  name = each("Go  Fish", "\u{202e}hsiF oG")
  var db = State {}
  db.memberships.put("ann", state.Membership { family_id: "parks", role: :parent })
  db.games.put(("parks", "1"), Game { name: "Go Fish" })
  db.games.put(("parks", "2"), Game { name })
  put_away = Edit.of(Details { name }, Details { name, is_put_away: true })
  expect change(backend.fake_user("ann"), edit db, "2", put_away).is_put_away
}

// ## A marked game's name

const keeps_name = "This game has marks, so it keeps its name. For another game, add a new one."

test "a parent can't move a child's marks to another game by swapping two names" {
  with_server(() => {
    Parks { ann, cy, .. } = the_parks()
    (monopoly, uno) = (add_game(ann, "Monopoly"), add_game(ann, "Uno"))
    give_mark(cy, record_play(ann, monopoly, won: [ann], lost: [cy]), 1)
    give_mark(cy, record_play(ann, uno, won: [ann], lost: [cy]), 5)
    for (id, name) in [(copy monopoly, "Spare"), (uno, "Monopoly"), (monopoly, "Uno")] {
      rename_game(ann, id, name) catch refusal { expect refusal.message == keeps_name }
    }

    ranked = cy.client.send(Server.reports.tonight("")).games
    expect ranked.map(it => "{it.report.details.name} {it.report.opinion.losing else 0}")
      == ["Uno 500", "Monopoly 100"]
  })
}

test "a marked game's other details can change, and so can its name once the marks are taken back"
    with test_tabs {
  with_server(() => {
    Parks { ann, cy, .. } = the_parks()
    id = add_game(ann, "monoply")
    play_id = record_play(ann, id, won: [ann], lost: [cy])
    give_mark(cy, play_id, 1)
    give_mark(cy, record_play(ann, add_game(ann, "Uno"), won: [ann], lost: [cy]), 5)

    tab = ann.client.open_tab("/games/{id}")
    tab.click("Edit")
    tab.type("Name", "Monopoly")
    tab.type("Minutes to play", "120")
    tab.click("Save")
    expect tab.is_visible(keeps_name)
    tab.type("Name", "Monoply")
    tab.click("Save")
    expect tab.texts(css("h1")) == ["Monoply"] and tab.screen().contains("120 minutes")

    cy.client.send(Server.marks.take_back(play_id))
    rename_game(ann, id, "Monopoly")
  })
}
