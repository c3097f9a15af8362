// Scenes get their users from `joined` and `join_by_form`.
import test_tabs { BrowserTab, open_tab }
import server/scenarios {
  Checkpoint, Reply, TestClient, anonymous, as_user, becomes_true, checkpoint, last_as_reply,
}
import ./main { with_server }

// Creates an account whose username is the person's name.
pub fn joined(name: Str) -> TestClient {
  as_user(name)
    .with_login(anonymous().post_call(Server.account.join(name, name, "a-password", none)))
}

pub fn signed_in(username: Str, password: Str) -> TestClient {
  as_user(username).with_login(anonymous().post_call(Server.account.sign_in(username, password)))
}

pub fn joined_by_email(name: Str) -> TestClient {
  since = checkpoint()
  _ = post_join(name, none)
  as_user(name).with_login(post_join(name, mailed_code(name, since)))
}

fn post_join(name: Str, code: Text?) -> Reply {
  anonymous().post_call(Server.account.join(name, "{name}@example.com", "a-password", code))
}

// Returns the code in the newest mail to them, which starts with that or with a link that ends in
// it.
pub fn mailed_code(name: Str, since: Checkpoint) -> Text {
  to_them: Text = "MAIL {name.lower_ascii()}@example.com"
  expect becomes_true(20s, () => not since.outgoing_calls(to_them).is_empty())
  line = copy last_as_reply(since.outgoing_calls(to_them)).body.lines()[0]
  Text(line.cut('#').1 else line)
}

pub fn join_by_form(tab: BrowserTab, name: Str, login: Str) {
  tab.click("Create an account")
  tab.type("Name", name)
  tab.type("Username or email", login)
  tab.type("Password", "a-password")
  tab.click("Join")
}

pub fn sign_in_by_form(tab: BrowserTab, login: Str, password: Str) {
  tab.type("Username or email", login)
  tab.type("Password", password)
  tab.click("Sign in")
}

test "signing in takes the right password, which its owner can change" with scenarios, test_tabs {
  with_server(() => {
    (_, tab) = (joined("ann"), open_tab("/"))
    expect tab.is_visible("Everyone gives their own mark.")
    sign_in_by_form(tab, "ann", "a-wrong-one")
    expect tab.is_visible("Those details don't match an account.")
    sign_in_by_form(tab, "ann", "a-password")
    tab.visit("/account")
    tab.type("Current password", "a-password")
    tab.type("New password", "another-password")
    tab.click("Change password")
    expect tab.is_visible("Your password has been changed.")
  })
}

test "a sign-in lasts 30 days, even while it's in use" with scenarios {
  with_server(() => {
    cy = joined("Cy")
    for time in [24h * 15, 24h * 15 - 1h] {
      scenarios.wait(time)
      expect cy.send(Server.account.my_login()) == "Cy"
    }

    scenarios.wait(2h)
    expect cy.send(Server.account.my_login()) fails e and e.kind is :signed_out
  })
}

test "nobody takes an email address without the code that was mailed to it" with scenarios {
  with_server(() => {
    since = checkpoint()
    _ = post_join("ann", none)
    expect post_join("bo", mailed_code("ann", since)).contains("That code is wrong")
    expect anonymous().send(Server.account.sign_in("bo@example.com", "a-password")) fails _
  })
}

test "a grown-up joins with their email address and its code" with scenarios, test_tabs {
  with_server(() => {
    (tab, since) = (open_tab("/"), checkpoint())
    join_by_form(tab, "Ann", "ann@example.com")
    tab.type("Code", mailed_code("ann", since))
    tab.click("Join")
    expect tab.is_visible("Start our family")
  })
}

test "a username that's taken, or has a space, is explained" with scenarios, test_tabs {
  with_server(() => {
    (_, tab) = (joined("cy"), open_tab("/"))
    join_by_form(tab, "Cy", "cy park")
    expect tab.is_visible("Choose a username of up to 30 characters, with no spaces.")
    tab.type("Username or email", "Cy ")
    tab.click("Join")
    expect tab.is_visible(
      "That name or email address already has an account. If it's yours, sign in."
    )
  })
}

test "a username has up to 30 characters" with scenarios, test_tabs {
  with_server(() => {
    tab = open_tab("/")
    join_by_form(tab, "Cy", "c".repeat(31))
    expect tab.is_visible("Choose a username of up to 30 characters, with no spaces.")
    tab.type("Username or email", "c".repeat(30))
    tab.click("Join")
    expect tab.is_visible("Start our family")
  })
}

test "someone changes their name" with scenarios, test_tabs {
  with_server(() => {
    cy = joined("Cy")
    tab = cy.open_tab("/account")
    tab.type("Name", "Cyrus")
    tab.click("Change name")
    expect cy.send(Server.account.my_name()) == "Cyrus"
  })
}

test "with no mail relay, someone who gives an email address is told to use a username"
    with scenarios {
  main.with_mailless_server(() => {
    expect post_join("ann", none).contains("make up a username instead")
    expect joined("Ann").send(Server.account.my_name()) == "Ann"
  })
}
