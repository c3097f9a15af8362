// Who is shown the username or email address that someone signs in with.
import test_tabs { css, open_tab }
import server/scenarios
import ../share/roles { Role }
import ./main { with_server }
import ./helpers/accounts { reset_by_mail, sign_in_by_form, signed_in }
import ./helpers/families {
  Relative, asked_to_join, founder, give_role, help, own_password, parents_password, relative,
  rename,
}
import ./helpers/game_nights { add_game, record_play }

with scenarios

test "a parent can tell a child who is signed out the username that goes with their new password"
    with test_tabs {
  with_server(() => {
    ann = founder("Ann")
    cy = relative(ann, "cy_2019", :child)
    rename(cy, "Cy")
    help(ann, cy)
    expect ann.client.open_tab("/family").is_visible("Username: cy_2019")

    tab = open_tab("/account", browser: "tablet")
    sign_in_by_form(tab, "cy_2019", parents_password)
    tab.type("New password", own_password)
    tab.click("Save my password")
    expect tab.is_visible("You sign in as cy_2019")
  })
}

// `roles` are those that Ann gives them in turn, after they've asked to join the Parks.
data Account { name: Text, login: Text, roles: List<Role> }

const others_in_the_parks: List<Account> = [
  Account { name: "Bo", login: "bo@example.com", roles: [:parent] },
  Account { name: "Cy", login: "cy_2019", roles: [:child] },
  Account { name: "Di", login: "Di_2021", roles: [:child] },
  Account { name: "Ed", login: "ed_waits", roles: [] },
  Account { name: "Flo", login: "flo@example.com", roles: [] },
  Account { name: "Gus", login: "gus_left", roles: [:parent, :removed] },
  Account { name: "Hal", login: "hal_again", roles: [:parent, :child] },
]

fn brought_in(ann: Relative, it: Account) -> Relative {
  (handle, domain) = it.login.cut('@')
  person = asked_to_join(ann, handle, by_email: domain is not none)
  rename(person, it.name)
  for role in it.roles { give_role(ann, person, role) }
  person
}

test "everyone is shown their own login, parents their family's usernames, and nobody any other"
    with test_tabs {
  set_time_limit(3m)
  with_server(() => {
    (ann, zed) = (founder("ann_1985"), founder("zed_1980", "The Zells"))
    rename(ann, "Ann")
    rename(zed, "Zed")
    others = others_in_the_parks.map(it => brought_in(ann, it))
    uno = add_game(ann, "Uno")
    cy = copy others[1]
    play_id = record_play(ann, uno, won: [ann], lost: others[..3])

    parks_logins = others_in_the_parks.map(it => it.login) + ["ann_1985"]
    logins = parks_logins + ["zed_1980"]
    for i, viewer in others + [copy ann, copy zed] {
      is_their_parent = logins[i] is "ann_1985" | "bo@example.com"
      expected = logins.filter(login => {
        login == logins[i] or (is_their_parent and parks_logins.has(login) and not login.has('@'))
      })

      tab = viewer.client.open_tab("/account", browser: viewer.id)
      expect tab.is_visible("You sign in as {logins[i]}")
      var shown = tab.screen()
      for address in [
        "/",
        "/family",
        "/family/{cy.id}",
        "/games/{uno}",
        "/plays",
        "/plays/{play_id}",
        "/plays/{play_id}/correct",
      ] {
        tab.visit("{address}")
        shown.add(tab.screen())
      }

      expect logins.filter(login => shown.contains(login)) == expected
      expect logins.filter(login => tab.received_text().contains(login)) == expected
      tab.close()
    }
  })
}

test "each login is beside its owner's name, and comes to a Family screen that's already open"
    with test_tabs {
  with_server(() => {
    ann = founder("Ann")
    tab = ann.client.open_tab("/family")
    others = others_in_the_parks.map(it => brought_in(ann, it))
    give_role(ann, others[1], :removed)
    scenarios.wait(15s)
    expect tab.texts(css(".list > li > div")) == [
      "Ed Username: ed_waits",
      "Flo Signs in by email",
      "Ann Parent (you) Username: Ann",
      "Bo Parent Signs in by email",
      "Di Child Username: Di_2021",
      "Hal Child Username: hal_again",
      "Cy Username: cy_2019",
      "Gus Username: gus_left",
    ]
  })
}

test "accounts from the first release have their logins shown too" with test_tabs {
  main.with_first_releases_data(() => {
    reset_by_mail("ann")  // A scene can't check a password that the real server hashed.
    tab = signed_in("ann@example.com", "a-password").open_tab("/family")
    expect tab.texts(css(".login")) == ["Signs in by email", "Username: cy"]
    tab.click("Your account")
    expect tab.is_visible("You sign in as ann@example.com")
  })
}
