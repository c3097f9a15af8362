import test_tabs { css, open_tab }
import server/scenarios
import ./account { join_by_form, joined }
import ./main { play }

with scenarios

test "someone creates an account and starts a family" with test_tabs {
  play(() => {
    tab = open_tab("/")
    join_by_form(tab, "Ann", "ann")
    tab.type("Family name", "The Parks")
    tab.click("Start our family")
    expect tab.texts(css("h1")) == ["The Parks"]
  })
}

test "nobody has two families" {
  play(() => {
    ann = joined("Ann")
    ann.send(Server.joining.start_family("The Parks"))
    expect ann.send(Server.joining.start_family("The Zells")) fails e and e.kind is :forbidden
  })
}
