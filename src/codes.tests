import test_tabs { css }
import server/scenarios
import ./main { with_server }
import ./picture_code { numbered }
import ./helpers/families {
  Parks, Relative, asked_to_join, by_parents_password, give_role, help, parents_password,
  signed_in_again, the_parks,
}
import ./helpers/rounds {
  choose_code, code_status, expect_pictures_in_reach, parks_with_codes, picture_names, tap_code,
}

with scenarios

fn post_choice(person: Relative, list: Str) -> scenarios.Reply {
  person.client.post(
    "/_calls/codes/choose",
    "\{\"pictures\":[{list}],\"again\":[{list}],\"password\":\"a-password\"}",
  )
}

test "a choice takes the password, and the same four of the nine pictures twice" {
  with_server(() => {
    di = parks_with_codes().di
    expect choose_code(di, "4247", password: "a-wrong-one") fails e and e.field == "password"
    expect di.client.send(
      Server.codes.choose(numbered("4247"), numbered("4274"), "a-password")
    ) fails e and e.message == "Those two codes weren't the same."
    expect post_choice(di, "4,2,4").status() == 400
    expect post_choice(di, "4,2,4,7,1").status() == 400
    for other in [0, 10] { expect post_choice(di, "4,2,4,{other}").status() == 400 }
    expect code_status(di) == :missing

    // It's Cy's too.
    expect post_choice(di, "4,2,4,7").status() == 200
    expect code_status(di) == :working
  })
}

test "removing a code takes the password, and leaves everyone else's" {
  with_server(() => {
    Parks { bo, cy, .. } = parks_with_codes()
    expect cy.client.send(Server.codes.remove("a-wrong-one")) fails e and e.field == "password"
    expect code_status(cy) == :working
    cy.client.send(Server.codes.remove("a-password"))
    expect code_status(cy) == :missing and code_status(bo) == :working
  })
}

test "only someone who is in a family keeps a code" {
  with_server(() => {
    Parks { ann, cy, .. } = parks_with_codes()
    give_role(ann, cy, :removed)
    for outsider in [asked_to_join(ann, "Mal"), cy] {
      expect code_status(outsider) is none
      expect choose_code(outsider, "1111") fails e and e.code == "no_family"
    }
  })
}

test "a parent's setting a password erases the code, and that password can't choose another" {
  with_server(() => {
    Parks { ann, cy, .. } = parks_with_codes()
    help(ann, cy)
    as_cy = by_parents_password(cy, "cy")
    expect choose_code(as_cy, "1111", password: parents_password) fails e
      and e.code == "parents_password"
    expect code_status(signed_in_again(cy, "cy")) == :missing
    expect code_status(ann) == :working
  })
}

// ## The account screen

test "a code is tapped twice, shows only as dots, and can be removed again" with test_tabs {
  with_server(() => {
    di = the_parks().di
    tab = di.client.open_tab("/account")
    expect tab.is_visible("You have no picture code.")
    tab.click("Choose a code")
    tap_code(tab, "4247")
    tap_code(tab, "4274")
    expect tab.is_visible("Those weren't the same. Start again.")

    // Two quick taps on one picture both count.
    tab.double_click("Cat")
    expect tab.count(css(".dot.filled")) == 2
    for name in ["Sun", "Fish"] { tab.click(name) }
    expect tab.is_visible("Tap the same four again") and tab.count(css(".dot.filled")) == 0
    tap_code(tab, "1123")
    tab.type("Your password", "a-wrong-one")
    tab.click("Save my code")
    expect tab.count(css(".field-error")) == 1 and code_status(di) == :missing
    tab.type("Your password", "a-password")
    tab.click("Save my code")
    expect tab.is_visible("You have a picture code.")

    tab.click("Remove my code")
    tab.type("Your password", "a-password")
    tab.click("Remove it")
    expect tab.is_visible("You have no picture code.")
  })
}

test "on a phone, the nine pictures are all in reach, and each has its own name" with test_tabs {
  with_server(() => {
    tab = the_parks().di.client.open_tab("/account")
    tab.resize(390, 800)
    tab.click("Choose a code")
    expect_pictures_in_reach(tab)
    expect List.filled_by(9, i => tab.name_of(css(".pictures button:nth-child({i + 1})")))
      == picture_names
  })
}
