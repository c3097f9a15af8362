import test_tabs { css, open_tab }
import server/scenarios
import ../share/roles { Role }
import ./account { joined_by_email, sign_in_by_form }
import ./family { Parks, Relative, asked_to_join, code_of, founder, give_role, the_parks }
import ./games { add_game }
import ./joining
import ./main { with_server }
import ./marks { give_mark, scores_of }
import ./plays { correct_play, delete_play, entry_for, record_play }

with scenarios

fn help(parent: Relative, other: Relative, password: Str = "a-password") {
  parent.client.send(Server.password_help.set_password(other.id, password, "another-password"))
}

fn signed_in_again(helped: Relative, username: Str) -> Relative {
  login = scenarios.anonymous().post_call(Server.account.sign_in(username, "another-password"))
  Relative { client: scenarios.as_user(username).with_login(login), id: helped.id }
}

test "a parent who sets a child's password and signs in with it still can't change their marks"
    with test_tabs {
  with_server(() => {
    Parks { ann, cy, .. } = the_parks()
    uno = add_game(ann, "Uno")
    earlier = record_play(ann, uno, won: [ann], lost: [cy])
    give_mark(cy, earlier, 1)
    help(ann, cy)
    expect cy.client.send(Server.account.my_name()) fails e and e.kind is :signed_out

    as_cy = signed_in_again(cy, "cy")
    expect give_mark(as_cy, earlier, 5) fails e and e.message.contains("was sealed")
    expect as_cy.client.send(Server.marks.take_back(earlier)) fails e
      and e.message.contains("was sealed")
    expect scores_of(ann, earlier) == [0, 1]
    tab = as_cy.client.open_tab("/plays/{earlier}")
    expect tab.is_disabled("Loved it") and not tab.is_visible("Take back my mark")

    later = record_play(ann, uno, won: [ann], lost: [cy])
    for score in [2, 3] { give_mark(as_cy, later, score) }
    expect scores_of(ann, later) == [0, 3]
  })
}

test "a password that a parent has set doesn't give a mark" {
  with_server(() => {
    Parks { ann, cy, .. } = the_parks()
    uno = add_game(ann, "Uno")
    id = record_play(ann, uno, won: [ann], lost: [cy])
    help(ann, cy)
    giving = Server.marks.give(marks.seen_loss(id, uno, "Uno"), 5)
    expect signed_in_again(cy, "cy").client.send(giving) fails e and e.kind is :forbidden
    expect scores_of(ann, id) == [0, 0]
  })
}

test "nor can that parent put another name on the child's marks" with test_tabs {
  with_server(() => {
    Parks { ann, cy, .. } = the_parks()
    id = record_play(ann, add_game(ann, "Uno"), won: [ann], lost: [cy])
    give_mark(cy, id, 1)
    help(ann, cy)
    tab = signed_in_again(cy, "cy").client.open_tab("/account")
    tab.type("Name", each("Di", "Nobody"))
    tab.click("Change name")
    expect tab.is_visible("Your name was sealed with your marks when a parent set your password.")
    expect delete_play(ann, id) fails e and e.message.starts_with("That would change Cy's mark.")
  })
}

test "each new password seals the marks that were given since the last one" {
  with_server(() => {
    Parks { ann, cy, .. } = the_parks()
    help(ann, cy)
    id = record_play(ann, add_game(ann, "Uno"), won: [ann], lost: [cy])
    give_mark(signed_in_again(cy, "cy"), id, 1)
    help(ann, cy)

    // Being removed and let back in doesn't undo that.
    for role in [Role.removed, :child] { give_role(ann, cy, role) }
    expect give_mark(signed_in_again(cy, "cy"), id, 5) fails e and e.message.contains("was sealed")
  })
}

test "a child types a new password on a parent's screen" with test_tabs {
  with_server(() => {
    tab = the_parks().ann.client.open_tab("/family")
    tab.click("Manage Cy")
    tab.click("Help with their password")
    tab.type("Your own password", "a-password")
    tab.type("Cy's new password", "short")
    tab.click("Set password")
    expect tab.count(css(".field-error")) == 1
    tab.type("Cy's new password", "another-password")
    tab.click("Set password")

    childs = open_tab("/", browser: "tablet")
    sign_in_by_form(childs, "Cy", "another-password")
    expect childs.is_visible("What shall we play tonight?")
  })
}

test "only a parent can help, and only someone in their family who has no email" {
  with_server(() => {
    Parks { ann, cy, di, .. } = the_parks()
    expect help(cy, di) fails e and e.message == "Only a parent can set someone's password."
    expect help(ann, cy, password: "a-wrong-one") fails e and e.field == "password"
    expect help(founder("Zed", "The Zells"), cy) fails e and e.kind is :not_found
    expect help(ann, asked_to_join(ann, "Mal")) fails e
      and e.message == "They have to be let in first."

    client = joined_by_email("gran")
    client.send(Server.joining.ask_to_join(code_of(ann)))
    people = ann.client.send(Server.family.overview()).people
    gran = Relative { client, id: people.first_where(it => it.name == "gran")?.id else never }
    give_role(ann, gran, :parent)
    expect help(ann, gran) fails e and e.message.starts_with("They sign in by email")
  })
}

test "a parent's own sealed mark stops them from changing its play, and they're told why" {
  with_server(() => {
    Parks { ann, bo, .. } = the_parks()
    uno = add_game(ann, "Uno")
    id = record_play(ann, uno, won: [ann], lost: [bo])
    give_mark(bo, id, 1)
    help(ann, bo)
    as_bo = signed_in_again(bo, "bo")
    expect delete_play(as_bo, id) fails e and e.message.contains("was sealed")
    expect correct_play(as_bo, id, entry_for(uno, won: [bo], lost: [ann])) fails e
      and e.message.contains("was sealed")
  })
}

test "a parent isn't told to have a mark taken back when a sealed one would still stop them" {
  with_server(() => {
    Parks { ann, cy, di, .. } = the_parks()
    uno = add_game(ann, "Uno")
    id = record_play(ann, uno, won: [ann], lost: [cy, di])
    for child in [copy cy, copy di] { give_mark(child, id, 1) }
    help(ann, di)

    refusal = "That would change Di's mark. It was sealed when a parent set their password."
    expect delete_play(ann, id) fails e and e.message == refusal
    expect correct_play(ann, id, entry_for(uno, won: [di], lost: [ann, cy])) fails e
      and e.message == refusal
    expect correct_play(ann, id, entry_for(uno, won: [cy], lost: [ann, di])) fails e
      and e.message == "That would change Cy's mark. They have to take it back first."
  })
}
