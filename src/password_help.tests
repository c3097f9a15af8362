import tasks
import test_tabs { css, open_tab }
import server/scenarios { anonymous }
import ../share/roles { Role }
import ./account
import ./family
import ./main { with_server }
import ./marks
import ./reports
import ./helpers/accounts { sign_in_by_form, signed_in }
import ./helpers/families {
  Parks, Relative, asked_to_join, by_parents_password, code_of, founder, give_role, help,
  own_password, parents_password, signed_in_again, the_parks,
}
import ./helpers/game_nights { add_game, delete_play, give_mark, record_play, scores_of, seen_loss }

with scenarios

test "a parent who chooses the next password in a child's place still can't change their marks"
    with test_tabs {
  with_server(() => {
    Parks { ann, cy, .. } = the_parks()
    uno = add_game(ann, "Uno")
    earlier = record_play(ann, uno, won: [ann], lost: [cy])
    give_mark(cy, earlier, 1)
    help(ann, cy)
    expect cy.client.send(Server.account.my_name()) fails e and e.kind is :signed_out

    as_cy = signed_in_again(cy, "cy")
    expect give_mark(as_cy, earlier, 5) fails e and e.message.contains("was sealed")
    expect as_cy.client.send(Server.marks.take_back(earlier)) fails e
      and e.message.contains("was sealed")
    expect scores_of(ann, earlier) == [0, 1]
    tab = as_cy.client.open_tab("/plays/{earlier}")
    expect tab.is_disabled("Loved it") and not tab.is_visible("Take back my mark")

    later = record_play(ann, uno, won: [ann], lost: [cy])
    for score in [2, 3] { give_mark(as_cy, later, score) }
    expect scores_of(ann, later) == [0, 3]
  })
}

test "nor can that parent put another name on the child's marks" with test_tabs {
  with_server(() => {
    Parks { ann, cy, .. } = the_parks()
    id = record_play(ann, add_game(ann, "Uno"), won: [ann], lost: [cy])
    give_mark(cy, id, 1)
    help(ann, cy)
    tab = signed_in_again(cy, "cy").client.open_tab("/account")
    tab.type("Name", each("Di", "Nobody"))
    tab.click("Change name")
    expect tab.is_visible("Your name was sealed with your marks when a parent set your password.")
    expect delete_play(ann, id) fails e and e.message.starts_with("That would change Cy's mark.")
  })
}

test "each new password seals the marks that were given since the last one" {
  with_server(() => {
    Parks { ann, cy, .. } = the_parks()
    help(ann, cy)
    id = record_play(ann, add_game(ann, "Uno"), won: [ann], lost: [cy])
    give_mark(signed_in_again(cy, "cy"), id, 1)
    help(ann, cy)

    // Being removed and let back in doesn't undo that.
    for role in [Role.removed, :child] { give_role(ann, cy, role) }
    expect give_mark(signed_in_again(cy, "cy"), id, 5) fails e and e.message.contains("was sealed")
  })
}

test "a parent sets a password from the Family screen, and the child replaces it" with test_tabs {
  with_server(() => {
    tab = the_parks().ann.client.open_tab("/family")
    tab.click("Manage Cy")
    tab.click("Help with their password")
    tab.type("Your own password", "a-password")
    tab.type("Cy's new password", "short")
    tab.click("Set password")
    expect tab.count(css(".field-error")) == 1
    tab.type("Cy's new password", parents_password)
    tab.click("Set password")

    childs = open_tab("/", browser: "tablet")
    sign_in_by_form(childs, "Cy", parents_password)
    childs.type("New password", own_password)
    childs.click("Save my password")
    expect childs.is_visible("What shall we play tonight?")
  })
}

test "only a parent can help, and only someone in their family who has no email" {
  with_server(() => {
    Parks { ann, cy, di, .. } = the_parks()
    expect help(cy, di) fails e and e.message == "Only a parent can set someone's password."
    expect help(ann, cy, password: "a-wrong-one") fails e and e.field == "password"
    expect help(founder("Zed", "The Zells"), cy) fails e and e.kind is :not_found
    expect help(ann, asked_to_join(ann, "Mal")) fails e
      and e.message == "They have to be let in first."

    gran = asked_to_join(ann, "gran", by_email: true)
    give_role(ann, gran, :parent)
    expect help(ann, gran) fails e and e.message.starts_with("They sign in by email")
  })
}

// ## Until they've chosen their own

test "a password that a parent has set doesn't give a mark" {
  with_server(() => {
    Parks { ann, cy, .. } = the_parks()
    uno = add_game(ann, "Uno")
    id = record_play(ann, uno, won: [ann], lost: [cy])
    help(ann, cy)
    giving = Server.marks.give(seen_loss(id, uno, "Uno"), 5)
    expect by_parents_password(cy, "cy").client.send(giving) fails e and e.kind is :forbidden
    expect scores_of(ann, id) == [0, 0]
  })
}

test "the child sees only a form for their own password, and then gives the mark that they owe"
    with test_tabs {
  with_server(() => {
    Parks { ann, cy, .. } = the_parks()
    uno = add_game(ann, "Uno")
    ids = List.filled_by(2, _ => record_play(ann, uno, won: [ann], lost: [cy]))
    give_mark(cy, ids[0], 2)
    help(ann, cy)
    client = by_parents_password(cy, "cy").client
    expect client.send(Server.reports.tonight("")) fails e and e.code == "parents_password"

    tab = client.open_tab("/")
    addresses: List<Text> = ["/account", "/family", "/plays/{ids[1]}", "/join/{code_of(ann)}", "/"]
    for address in addresses {
      tab.visit("{address}")
      expect tab.texts(css("a, button, label")) == ["New password", "Save my password", "Sign out"]
    }

    tab.type("New password", parents_password)
    tab.click("Save my password")
    expect tab.is_visible("Choose one that your parent doesn't know.")
    tab.type("New password", own_password)
    for step in ["Save my password", "Awful"] { tab.click(step) }
    for away in ["Ann", "Bo", "Di"] { tab.click("{away} is playing") }
    expect tab.texts(css(".figure b")) == ["1.50"]
    tab.visit("/plays/{ids[0]}")
    expect tab.is_disabled("Loved it") and scores_of(ann, ids[0]) == [0, 2]
  })
}

test "a screen that was open gives way to that form, which can be left by signing out"
    with test_tabs {
  with_server(() => {
    Parks { ann, cy, .. } = the_parks()
    tab = cy.client.open_tab("/family")
    help(ann, cy)
    expect scenarios.becomes_true(2m, () => tab.is_visible("Your session has ended."))
    sign_in_by_form(tab, "cy", parents_password)
    expect tab.texts(css("a, button, label")) == ["New password", "Save my password", "Sign out"]
    tab.click("Sign out")
    expect tab.is_visible("Create an account")
  })
}

test "a parent whose password was set can do nothing as one" {
  with_server(() => {
    Parks { ann, bo, cy, .. } = the_parks()
    uno = add_game(ann, "Uno")
    help(ann, bo)
    as_bo = by_parents_password(bo, "bo")
    expect record_play(as_bo, uno, won: [bo], lost: []) fails e and e.code == "parents_password"
    expect code_of(as_bo) fails e and e.code == "parents_password"
    expect help(as_bo, cy, parents_password) fails e and e.code == "parents_password"
    expect code_of(signed_in_again(bo, "bo")) == code_of(ann)
  })
}

test "choosing a password signs out the parent's phone, and ends the one that they set" {
  with_server(() => {
    Parks { ann, cy, .. } = the_parks()
    help(ann, cy)
    phone = by_parents_password(cy, "cy").client
    for role in [Role.removed, :child] { give_role(ann, cy, role) }
    scenarios.kill()
    scenarios.start([])
    expect phone.send(Server.family.overview()) fails e and e.code == "parents_password"

    expect signed_in_again(cy, "cy").client.send(Server.family.overview()).my_id == cy.id
    expect phone.send(Server.family.overview()) fails e and e.kind is :signed_out
    expect anonymous().send(Server.account.sign_in("cy", parents_password)) fails _
    expect signed_in("cy", own_password).send(Server.account.my_name()) == "Cy"
  })
}

test "the parent's password can't be kept, by either route or by another spelling" {
  with_server(() => {
    Parks { ann, cy, .. } = the_parks()
    (composed, decomposed) = ("caf\u{e9}-au-lait", "cafe\u{301}-au-lait")
    ann.client.send(Server.password_help.set_password(cy.id, "a-password", composed))
    client = signed_in("cy", decomposed)
    for same in [composed, decomposed] {
      expect client.send(Server.password_help.choose_password(same)) fails e
        and e.field == "new_password"
    }

    // Otherwise they could change it here, and then choose it again.
    expect client.send(Server.account.change_password(composed, own_password)) fails e
      and e.code == "parents_password"
    expect client.send(Server.account.my_name()) fails e and e.code == "parents_password"
  })
}

test "a child who makes many mistakes can still choose a password" {
  with_server(() => {
    Parks { ann, cy, .. } = the_parks()
    help(ann, cy)
    client = by_parents_password(cy, "cy").client
    mistake = each("short", parents_password)
    for _ in 0..15 {
      expect client.send(Server.password_help.choose_password(mistake)) fails e
        and e.field == "new_password"
    }

    expect signed_in_again(cy, "cy").client.send(Server.account.my_name()) == "Cy"
  })
}

test "if two phones choose at once, just one of them gets the account" {
  with_server(() => {
    Parks { ann, cy, .. } = the_parks()
    help(ann, cy)
    phones = List.filled_by(2, _ => by_parents_password(cy, "cy").client)
    simulate(only: [], () => {
      replies = tasks.map_index(2, i => {
        phones[i].post_call(Server.password_help.choose_password("{own_password}-{i}"))
      })

      expect replies.count(reply => reply.status() == 200) == 1
      for i, reply in replies {
        signing_in = Server.account.sign_in("cy", "{own_password}-{i}")
        expect (anonymous().post_call(signing_in).status() == 200) == (reply.status() == 200)
      }
    })
  })
}

test "if a parent sets a password just as the child chooses one, the parent's opens nothing" {
  with_server(() => {
    Parks { ann, cy, .. } = the_parks()
    help(ann, cy)
    attempts = [
      (by_parents_password(cy, "cy").client, Server.password_help.choose_password(own_password)),
      (ann.client, Server.password_help.set_password(cy.id, "a-password", own_password)),
    ]
    simulate(only: [], () => {
      replies = tasks.map_index(2, i => attempts[i].0.post_call(attempts[i].1))
      expect replies[1].status() == 200
      expect signed_in("cy", own_password).send(Server.account.my_name()) fails e
        and e.code == "parents_password"
    })
  })
}

// ## What the family sees

fn shown_to(viewer: Relative) -> List<Text> {
  viewer.client.open_tab("/family").texts(css(".password-help li :is(span, small)"))
}

test "the day is the reader's own" with test_tabs {
  with_server(() => {
    Parks { ann, cy, .. } = the_parks()
    help(ann, cy)
    tab = test_tabs.open_blank_tab()
    tab.set_time_zone("Pacific/Honolulu")
    tab.visit("/family")
    sign_in_by_form(tab, "di", "a-password")
    expect tab.texts(css(".password-help small")) == ["Feb 28, 2027"]
  })
}

test "the family sees each time that a parent has set a password, for good" with test_tabs {
  with_server(() => {
    Parks { ann, bo, cy, di } = the_parks()
    expect shown_to(di).is_empty()
    help(ann, cy)
    scenarios.wait(24h)
    help(bo, cy)
    expect help(ann, di, password: "a-wrong-one") fails _
    both: List<Text> = [
      "Bo set Cy's password",
      "Mar 2, 2027",
      "Ann set Cy's password",
      "Mar 1, 2027",
    ]
    expect shown_to(di) == both

    as_cy = signed_in_again(cy, "cy")
    for role in [Role.removed, :child] {
      give_role(ann, cy, role)
      expect shown_to(di) == both
    }

    scenarios.kill()
    scenarios.start([])
    expect [ann, as_cy, di].all(viewer => shown_to(viewer) == both)
    expect shown_to(founder("Zed", "The Zells")).is_empty()
  })
}
