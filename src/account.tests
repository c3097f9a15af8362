import test_tabs { open_tab }
import server/scenarios { anonymous, checkpoint }
import ./main { with_server }
import ./helpers/accounts { join_by_form, joined, mailed_code, post_join, sign_in_by_form }

test "signing in takes the right password, which its owner can change" with scenarios, test_tabs {
  with_server(() => {
    (_, tab) = (joined("ann"), open_tab("/"))
    expect tab.is_visible("Everyone gives their own mark.")
    sign_in_by_form(tab, "ann", "a-wrong-one")
    expect tab.is_visible("Those details don't match an account.")
    sign_in_by_form(tab, "ann", "a-password")
    tab.visit("/account")
    tab.type("Current password", "a-password")
    tab.type("New password", "another-password")
    tab.click("Change password")
    expect tab.is_visible("Your password has been changed.")
  })
}

test "a sign-in lasts 30 days, even while it's in use" with scenarios {
  with_server(() => {
    cy = joined("Cy")
    for time in [24h * 15, 24h * 15 - 1h] {
      scenarios.wait(time)
      expect cy.send(Server.account.my_login()) == "Cy"
    }

    scenarios.wait(2h)
    expect cy.send(Server.account.my_login()) fails e and e.kind is :signed_out
  })
}

test "nobody takes an email address without the code that was mailed to it" with scenarios {
  with_server(() => {
    since = checkpoint()
    _ = post_join("ann", none)
    expect post_join("bo", mailed_code("ann", since)).contains("That code is wrong")
    expect anonymous().send(Server.account.sign_in("bo@example.com", "a-password")) fails _
  })
}

test "a grown-up joins with their email address and its code" with scenarios, test_tabs {
  with_server(() => {
    (tab, since) = (open_tab("/"), checkpoint())
    join_by_form(tab, "Ann", "ann@example.com")
    tab.type("Code", mailed_code("ann", since))
    tab.click("Join")
    expect tab.is_visible("Start our family")
  })
}

test "a username that's taken, or has a space, is explained" with scenarios, test_tabs {
  with_server(() => {
    (_, tab) = (joined("cy"), open_tab("/"))
    join_by_form(tab, "Cy", "cy park")
    expect tab.is_visible("Choose a username of up to 30 characters, with no spaces.")
    tab.type("Username or email", "Cy ")
    tab.click("Join")
    expect tab.is_visible(
      "That name or email address already has an account. If it's yours, sign in."
    )
  })
}

test "a username has up to 30 characters" with scenarios, test_tabs {
  with_server(() => {
    tab = open_tab("/")
    join_by_form(tab, "Cy", "c".repeat(31))
    expect tab.is_visible("Choose a username of up to 30 characters, with no spaces.")
    tab.type("Username or email", "c".repeat(30))
    tab.click("Join")
    expect tab.is_visible("Start our family")
  })
}

test "someone changes their name" with scenarios, test_tabs {
  with_server(() => {
    cy = joined("Cy")
    tab = cy.open_tab("/account")
    tab.type("Name", "Cyrus")
    tab.click("Change name")
    expect cy.send(Server.account.my_name()) == "Cyrus"
  })
}

test "with no mail relay, someone who gives an email address is told to use a username"
    with scenarios {
  main.with_mailless_server(() => {
    expect post_join("ann", none).contains("make up a username instead")
    expect joined("Ann").send(Server.account.my_name()) == "Ann"
  })
}
