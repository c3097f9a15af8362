import test_tabs { BrowserTab, css, open_tab }
import server/scenarios { becomes_true, wait }
import ./main { with_server }
import ./helpers/accounts { sign_in_by_form }
import ./helpers/families { Parks, give_role }
import ./helpers/game_nights {
  add_game, correct_play, delete_play, entry_for, give_mark, record_play, scores_of,
}
import ./helpers/rounds {
  Evening, choose_code, evening, expect_pictures_in_reach, give_by_code, phone_in_round, tap_code,
}

with scenarios, test_tabs

// Ann signs in on her phone, and opens the play.
fn anns_phone(play_id: Str) -> BrowserTab {
  tab = open_tab("/plays/{play_id}", browser: "phone")
  sign_in_by_form(tab, "ann", "a-password")
  tab
}

fn passed_round(play_id: Str) -> BrowserTab {
  tab = anns_phone(play_id)
  tab.click("Pass it round")
  wait(1s)
  tab
}

fn tap_name(tab: BrowserTab, name: Str) {
  tab.click(css(".player b", text: name))
  wait(1s)
}

fn take_turn(tab: BrowserTab, name: Str, face: Str, digits: Str) {
  tap_name(tab, name)
  tab.click(face)
  tap_code(tab, digits)
  wait(1s)
}

fn shows_round(tab: BrowserTab) -> Bool {
  tab.texts(css(".player b")) == ["Ann", "Bo", "Cy", "Di"] and tab.count(css("a")) == 0
}

test "one phone goes round the table, with no typing" {
  with_server(() => {
    Evening { parks: Parks { ann, .. }, play_id, .. } = evening()
    tab = anns_phone(play_id)
    tab.click("Loved it")
    wait(1s)
    tab.click("Pass it round")
    expect tab.texts(css("h1")) == ["Uno"]
    expect tab.texts(css(".player .seat-chip")) == ["Won", "Lost", "Lost", "Lost"]
    take_turn(tab, "Bo", "Fun", "9876")
    take_turn(tab, "Cy", "Awful", "4247")
    tap_name(tab, "Di")
    expect tab.is_visible("Di, use your own account")
    tab.click("Back")

    expect tab.is_visible("3 of 4 have marked. Tap your name.")
    expect tab.texts(css(".player:has(.badge) b")) == ["Ann", "Bo", "Cy"]
    expect tab.count(css(".face")) == 0

    tab.click("End the round")
    tap_code(tab, "1123")
    expect tab.is_visible("You won at Uno. Did you have fun?")
    expect scores_of(ann, play_id) == [5, 4, 1, 0]
    expect tab.texts(css(".list li:has(small) a")) == ["Bo", "Cy"]
    expect tab.texts(css(".list small")) == ["Given on Ann's device", "Given on Ann's device"]
    tab.visit("/")
    expect tab.texts(css(".figure > *")) == ["2.50", "2 of 4 counted"]
    expect tab.texts(css(".ranking .badge")) == ["Fun only for the winner"]
  })
}

test "a mark says whose device it was given on, unless it's the owner's, until its giver changes it" {
  with_server(() => {
    Evening { parks: Parks { ann, bo, cy, .. }, play_id, .. } = evening()
    phone = phone_in_round(ann, "ann", play_id)
    for (player, score, digits) in [(ann, 5, "1123"), (bo, 4, "9876"), (copy cy, 1, "4247")] {
      expect give_by_code(phone, player, score, digits) == :right
    }

    tab = cy.client.open_tab("/plays/{play_id}")
    expect tab.texts(css(".list li:has(small) a")) == ["Bo", "Cy"]
    tab.click("Not fun")
    expect tab.texts(css(".list li:has(small) a")) == ["Bo"]
    tab.visit("/")
    expect tab.texts(css(".figure b")) == ["3.00"]
  })
}

test "a play is offered to the whole family, but only while it lacks a mark" {
  with_server(() => {
    Evening { parks: Parks { ann, cy, di, .. }, uno, .. } = evening()
    play_id = record_play(ann, uno, won: [], lost: [cy])
    tab = di.client.open_tab("/plays/{play_id}")
    expect tab.is_visible("Pass it round")
    give_mark(cy, play_id, 3)
    expect becomes_true(5s, () => not tab.is_visible("Pass it round"))
  })
}

test "the first screen tells someone of their own lock, until they choose a code again" {
  with_server(() => {
    Evening { parks: Parks { ann, cy, .. }, play_id, .. } = evening()
    tab = passed_round(play_id)
    tap_name(tab, "Cy")
    tab.click("Fun")
    for _ in 0..5 { tap_code(tab, "1111") }
    expect tab.is_visible("Cy, use your own account")
    notice = "Your picture code is locked, after five wrong tries."
    expect tab.has_text(css("main"), "{notice} Sign in as yourself")
    expect cy.client.open_tab("/account").is_visible(notice)

    expect not ann.client.open_tab("/").is_visible("Choose it again")
    own = cy.client.open_tab("/")
    expect own.has_text(css(".alert"), "{notice} Choose it again")
    own.click("Fun")
    expect scores_of(ann, play_id) == [0, 0, 4, 0]
    choose_code(cy, "4247")
    expect becomes_true(5s, () => not own.is_visible("Choose it again"))
  })
}

test "a player can go back until their fourth picture, and a wrong code saves nothing" {
  with_server(() => {
    Evening { parks: Parks { ann, .. }, play_id, .. } = evening()
    tab = passed_round(play_id)
    tap_name(tab, "Cy")
    tab.click("Awful")
    for name in ["Apple", "Sun", "Apple"] { tab.click(name) }
    expect tab.count(css(".dot.filled")) == 3 and tab.count(css(".face")) == 0
    tab.click("Back")
    tab.click("Okay")
    tap_code(tab, "7424")
    expect tab.is_visible("Those weren't your pictures. Try again.")
    expect tab.count(css(".dot.filled")) == 0 and scores_of(ann, play_id) == [0, 0, 0, 0]
    wait(1s)
    tap_code(tab, "4247")
    expect shows_round(tab) and scores_of(ann, play_id) == [0, 0, 3, 0]
  })
}

test "the second half of a double tap on a name doesn't choose a face" {
  with_server(() => {
    tab = passed_round(evening().play_id)
    tab.click(css(".player b", text: "Cy"))
    wait(200ms)
    tab.click("Awful")
    expect tab.is_visible("Cy, you lost at Uno. Did you have fun?")
  })
}

test "Back, a reload and other tabs all show the round, until it's ended" {
  with_server(() => {
    Evening { parks: Parks { ann, .. }, play_id, .. } = evening()
    tab = anns_phone(play_id)
    for link in ["Plays", "Uno"] { tab.click(link) }
    earlier = open_tab("/games", browser: "phone")
    tab.click("Pass it round")
    tab.back()
    expect shows_round(tab)
    tab.reload()
    later = open_tab("/family", browser: "phone")
    expect becomes_true(5s, () => shows_round(tab) and shows_round(later) and shows_round(earlier))

    // Their queries go on being refused, which mustn't count against anyone.
    wait(5m)
    expect ann.client.open_tab("/family").is_visible("Manage Di")

    tab.click("End the round")
    for _ in 0..5 {
      tap_code(tab, "4247")
      wait(1s)
    }

    expect tab.is_visible("Your picture code is locked, after five wrong tries.")
    tab.type("Your password", "a-password")
    tab.click("End the round")
    expect tab.is_visible("What we've played")
    expect becomes_true(5s, () => later.is_visible("Manage Di") and earlier.is_visible("Uno"))
  })
}

test "a change that the owner's laptop is following isn't sent to her phone in a round" {
  with_server(() => {
    Evening { parks: Parks { ann, .. }, play_id, .. } = evening()
    phone = phone_in_round(ann, "ann", play_id)
    (laptop, tab) =
      (ann.client.open_tab("/games"), phone.client.open_tab("/games", browser: "phone"))
    _ = add_game(ann, "Zebra")
    expect becomes_true(5s, () => laptop.is_visible("Zebra") and shows_round(tab))
    wait(5s)
    expect not tab.received_text().contains("Zebra")
    expect laptop.received_text().contains("Zebra")
  })
}

test "a tab that was already open puts its screen away, even with the network off" {
  with_server(() => {
    tab = anns_phone(evening().play_id)
    earlier = open_tab("/games", browser: "phone")
    earlier.click("Family")
    earlier.hide()
    tab.click("Pass it round")
    earlier.set_network(:offline)
    earlier.show()
    expect not earlier.is_visible("Manage Di")
    earlier.back()
    expect earlier.count(css("a")) == 0
  })
}

test "signing out works at any point of a round, and the next sign-in isn't in it" {
  with_server(() => {
    tab = passed_round(evening().play_id)
    if each(false, true) { tap_name(tab, "Cy") }
    tab.click("Sign out")
    sign_in_by_form(tab, "ann", "a-password")
    expect tab.is_visible("What shall we play tonight?")
  })
}

test "a correction stops the fourth picture, and a deleted play leaves a round that can be ended" {
  with_server(() => {
    Evening { parks: Parks { ann, bo, cy, di }, uno, play_id } = evening()
    tab = passed_round(play_id)
    tap_name(tab, "Cy")
    expect tab.is_visible("Cy, you lost at Uno. Did you have fun?")
    tab.click("Awful")
    codes_before = scenarios.stored_rows("codes")
    correct_play(bo, play_id, entry_for(uno, won: [ann, cy], lost: [bo, di]))
    wait(each(0s, 10s))
    tap_code(tab, each("4247", "1111"))
    expect tab.is_visible("Cy, you won at Uno. Did you have fun?")
    expect scores_of(ann, play_id) == [0, 0, 0, 0]
      and scenarios.stored_rows("codes") == codes_before
    tab.click("Fun")
    expect tab.is_visible("Cy, tap your four pictures")

    delete_play(bo, play_id)
    expect becomes_true(5s, () => tab.is_visible("This play is gone"))
    wait(1s)
    tab.click("End the round")
    tap_code(tab, "1123")
    tab.click("Go to tonight's games")
    expect tab.is_visible("What shall we play tonight?")
  })
}

test "a correction stops the next face too, and the one after counts" {
  with_server(() => {
    Evening { parks: Parks { ann, bo, cy, di }, uno, play_id } = evening()
    tab = passed_round(play_id)
    tap_name(tab, "Cy")
    correct_play(bo, play_id, entry_for(uno, won: [ann, cy], lost: [bo, di]))
    wait(10s)
    tab.click("Awful")
    expect tab.is_visible("A parent has just corrected this play. Check it, and mark it again.")
    tab.click("Fun")
    tap_code(tab, "4247")
    expect scores_of(ann, play_id) == [0, 0, 4, 0]
  })
}

test "if the phone's owner is removed, it lists no players, and only their password ends the round" {
  with_server(() => {
    Evening { parks: Parks { ann, bo, .. }, play_id, .. } = evening()
    tab = passed_round(play_id)
    give_role(bo, ann, :removed)
    expect becomes_true(5s, () => tab.is_visible("Ann has been removed from the family"))
    expect tab.count(css(".player")) == 0

    wait(1s)
    tab.click("End the round")
    expect tab.count(css(".pictures")) == 0
    tab.type("Your password", "a-password")
    tab.click("End the round")
    expect tab.is_visible("You've been removed from the family")
  })
}

test "a lost reply doesn't count a try twice, or leave the round stuck" {
  with_server(() => {
    Evening { parks: Parks { ann, .. }, play_id, .. } = evening()
    tab = anns_phone(play_id)
    tab.set_network(:lost_reply(1))
    tab.click("Pass it round")
    wait(45s)
    tap_name(tab, "Cy")
    tab.click("Fun")
    for digits in ["1111", "1111", "1111", "1111", "4247"] {
      tab.set_network(:lost_reply(1))
      tap_code(tab, digits)
      wait(45s)

      // A notice mustn't name the picture that was tapped last.
      expect not tab.screen().contains("Cat:") and not tab.screen().contains("Rocket:")
      expect digits == "4247" or tab.has_text(css("body"), "The answer was lost.")
    }

    expect shows_round(tab) and scores_of(ann, play_id) == [0, 0, 4, 0]
    tab.click("End the round")
    tab.set_network(:lost_reply(1))
    tap_code(tab, "1123")
    wait(45s)
    expect tab.is_visible("You won at Uno. Did you have fun?")
  })
}

test "on a phone, the round's pictures are all in reach" {
  with_server(() => {
    tab = passed_round(evening().play_id)
    tab.resize(390, 800)
    tap_name(tab, "Cy")
    tab.click("Fun")
    tap_code(tab, "1111")
    expect_pictures_in_reach(tab)
  })
}
