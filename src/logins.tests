// Who is shown the username or email address that someone signs in with.
import test_tabs { open_tab }
import server/scenarios
import ./account { sign_in_by_form }
import ./family { founder, relative }
import ./main { with_server }
import ./names { rename }
import ./password_help

with scenarios

test "a parent can tell a child who is signed out the username that goes with their new password"
    with test_tabs {
  with_server(() => {
    ann = founder("Ann")
    cy = relative(ann, "cy_2019", :child)
    rename(cy, "Cy")
    password_help.help(ann, cy)
    expect ann.client.open_tab("/family").is_visible("Username: cy_2019")

    tab = open_tab("/account", browser: "tablet")
    sign_in_by_form(tab, "cy_2019", password_help.parents_password)
    tab.type("New password", password_help.own_password)
    tab.click("Save my password")
    expect tab.is_visible("You sign in as cy_2019")
  })
}
