import test_tabs { open_tab }
import server/scenarios { anonymous, checkpoint }
import ./account
import ./main { with_server }
import ./helpers/accounts { joined, joined_by_email, mailed_code, sign_in_by_form }

test "a mailed link replaces a forgotten password, and works once" with scenarios, test_tabs {
  with_server(() => {
    (old_session, tab, since) = (joined_by_email("ann"), open_tab("/"), checkpoint())
    tab.click("Forgot your password?")
    tab.type("Email", "ann@example.com")
    tab.click("Send a link")
    code = mailed_code("ann", since)

    tab.visit("/reset#{code}")
    tab.type("Password", "another-password")
    tab.click("Set password")
    tab.click("Sign in with it")
    sign_in_by_form(tab, "ann@example.com", "another-password")
    expect tab.is_visible("Sign out")
    expect old_session.send(Server.account.my_name()) fails e and e.kind is :signed_out
    expect anonymous().send(Server.reset.set_password(code, "a-third-password")) fails _
  })
}

// A mailed reset seals nothing, so it mustn't reach anyone but the owner of that address.
test "no link is mailed for an account that has a username" with scenarios {
  with_server(() => {
    (_, _) = (joined("cy"), joined_by_email("ann"))
    since = checkpoint()
    expect anonymous().send(Server.reset.send_link("cy")) fails e and e.field == "email"
    anonymous().send(Server.reset.send_link("cy@example.com"))
    scenarios.wait(1m)
    expect since.outgoing_calls("MAIL").is_empty()
  })
}
