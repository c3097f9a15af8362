import calls { Edit, Seen }
import tasks
import test_tabs
import server/scenarios
import ./account
import ./family
import ./main { with_server }
import ./helpers/accounts { join_by_form }
import ./helpers/families { Parks, asked_to_join, founder, give_role, listed, rename, the_parks }

const taken = "Someone in your family already has that name."

test "a parent can't take a child's name, even one who has been removed" with scenarios {
  with_server(() => {
    Parks { ann, cy, di, .. } = the_parks()
    give_role(ann, di, :removed)
    for name in ["Cy", "cy\u{200b}", "Di"] {
      expect rename(ann, name) fails e and e.message == taken
    }

    expect listed(cy, ann.id).name == "Ann"
    rename(cy, "CY")
    expect listed(ann, cy.id).name == "CY"
  })
}

test "someone who was removed can't change the name on their old marks" with scenarios {
  with_server(() => {
    Parks { ann, bo, .. } = the_parks()
    give_role(ann, bo, :removed)
    expect rename(bo, each("Cy", "Rob")) fails e and e.message.contains("let you back in")
    give_role(ann, bo, :child)
    rename(bo, "Rob")
  })
}

test "a second Cy may ask to join, but needs another name to be let in" with scenarios, test_tabs {
  with_server(() => {
    Parks { ann, di, .. } = the_parks()
    cousin = asked_to_join(ann, "Cousin")
    rename(cousin, "Cy")
    tab = ann.client.open_tab("/family")
    tab.click("Let Cy in as a child")
    expect tab.screen().contains("Someone in the family already has that name.")
    expect cousin.client.send(Server.family.overview()) fails e and e.code == "no_family"

    cousins = cousin.client.open_tab("/account")
    cousins.type("Name", "Big Cy")
    cousins.click("Change name")
    give_role(ann, cousin, :child)
    expect listed(di, cousin.id).name == "Big Cy"
  })
}

test "a name isn't taken by someone who is waiting, or in another family" with scenarios {
  with_server(() => {
    Parks { ann, cy, .. } = the_parks()
    _ = (asked_to_join(ann, "Mal"), founder("Zed", "The Zells"))
    for name in ["Mal", "Zed"] {
      rename(cy, name)
      expect listed(ann, cy.id).name == name
    }
  })
}

test "if two people ask for one name at once, only one gets it" with scenarios {
  with_server(() => {
    Parks { ann, cy, di, .. } = the_parks()
    ed = asked_to_join(ann, "Ed")
    letting_in = Server.family.set_role(Seen.of(listed(ann, ed.id)), :child)
    simulate(only: [], () => {
      replies = tasks.map_index(3, i => match i {
        0 => cy.client.post_call(Server.account.rename(Edit.of("Cy", "Ed")))
        1 => di.client.post_call(Server.account.rename(Edit.of("Di", "Ed")))
        else => ann.client.post_call(letting_in)
      })

      expect replies.map(reply => reply.status()).sorted() == [200, 400, 400]
    })

    people = ann.client.send(Server.family.overview()).people
    expect people.count(it => it.name == "Ed" and it.role != :waiting) == 1
  })
}

const illegible = "That name has characters that can't be shown. Type it again."

test "nobody passes for Di by adding a blank, or by writing iD from right to left" with scenarios {
  with_server(() => {
    ann = the_parks().ann
    (name, refusal) = each(
      ("Di\u{2800}", taken),
      ("Di\u{7f}", taken),
      ("\u{202e}iD", illegible),
      ("\u{3164}", illegible),
    )
    expect rename(ann, name) fails e and e.message == refusal
  })
}

test "a name that can't be read is explained, on joining and on renaming"
    with scenarios, test_tabs {
  with_server(() => {
    tab = test_tabs.open_tab("/")
    join_by_form(tab, "\u{202e}iD", "mal")
    expect tab.is_visible(illegible)
    tab.type("Name", "Mal")
    tab.click("Join")
    tab.visit("/account")
    tab.type("Name", "\u{3164}")
    tab.click("Change name")
    expect tab.screen().contains(illegible)
  })
}
