import test_tabs { css, open_tab }
import server/scenarios
import ./family
import ./main { with_server }
import ./helpers/accounts { join_by_form, joined }
import ./helpers/families { asked_to_join, code_of, founder, give_role, listed, relative }

with scenarios

test "someone creates an account and starts a family" with test_tabs {
  with_server(() => {
    tab = open_tab("/")
    join_by_form(tab, "Ann", "ann")
    tab.type("Family name", "The Parks")
    tab.click("Start our family")
    tab.click("Family")
    expect tab.texts(css("h1")) == ["The Parks"]
  })
}

test "nobody has two families" {
  with_server(() => {
    ann = joined("Ann")
    ann.send(Server.joining.start_family("The Parks"))
    expect ann.send(Server.joining.start_family("The Zells")) fails e and e.kind is :forbidden
  })
}

test "a child follows the family's link, and gets in once a parent says so" with test_tabs {
  with_server(() => {
    ann = founder("Ann")
    tab = open_tab("/join/{code_of(ann)}")
    join_by_form(tab, "Cy", "cy")
    tab.click("Ask to join")
    expect tab.is_visible("You've asked to join The Parks")

    ann.client.open_tab("/family").click("Let Cy in as a child")
    expect scenarios.becomes_true(15s, () => tab.is_visible("Family"))
  })
}

test "a code's case doesn't matter, and a request can be taken back" with test_tabs {
  with_server(() => {
    (ann, tab) = (founder("Ann"), joined("Cy").open_tab("/family"))
    tab.type("Family code", "nonsense")
    tab.click("Ask to join")
    expect tab.is_visible("No family has that code. Check it with a parent.")
    tab.type("Family code", "{code_of(ann).lower_ascii()} ")
    tab.click("Ask to join")
    tab.click("Stop asking")
    expect tab.is_visible("Start our family")
    expect ann.client.send(Server.family.overview()).people.size == 1
  })
}

test "someone who has just been let in can't take back their request" {
  with_server(() => {
    ann = founder("Ann")
    cy = asked_to_join(ann, "Cy")
    ann.client.send(Server.family.set_role(calls.Seen.of(listed(ann, cy.id)), :child))
    expect cy.client.send(Server.joining.stop_asking()) fails e
      and e.message == "A parent has already answered."
  })
}

test "someone who waits on the first screen gets in without reloading it" with test_tabs {
  with_server(() => {
    ann = founder("Ann")
    cy = asked_to_join(ann, "Cy")
    tab = cy.client.open_tab("/")
    expect tab.is_visible("You've asked to join The Parks")
    give_role(ann, cy, :child)
    expect scenarios.becomes_true(15s, () => tab.is_visible("What shall we play tonight?"))
  })
}

test "someone who was removed can't get back in by themselves" {
  with_server(() => {
    ann = founder("Ann")
    bo = relative(ann, "Bo", :parent)
    give_role(ann, bo, :removed)
    expect bo.client.send(Server.joining.stop_asking()) fails e and e.kind is :invalid
    expect bo.client.send(Server.joining.ask_to_join(code_of(ann))) fails e and e.kind is :forbidden
  })
}
