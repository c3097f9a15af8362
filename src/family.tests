import tasks
import test_tabs { css }
import server/scenarios
import ./joining
import ./main { with_server }
import ./helpers/families { Parks, asked_to_join, founder, give_role, listed, rename, the_parks }

with scenarios

test "a child sees the family, but not its code, who is waiting, or a parent's buttons"
    with test_tabs {
  with_server(() => {
    Parks { ann, cy, di, .. } = the_parks()
    _ = asked_to_join(ann, "Mal")
    tab = cy.client.open_tab("/family")
    expect tab.texts(css(".list a")) == ["Ann", "Bo", "Cy", "Di"]
    expect tab.texts(css(".list small")) == ["Parent", "Parent", "Child (you)", "Child"]
    expect not tab.is_visible("Manage Di")

    shown = cy.client.send(Server.family.overview())
    expect shown.code is none and shown.people.size == 4
    expect give_role(cy, di, :removed) fails e
      and e.message == "Only a parent can decide who is in the family."
  })
}

test "someone who is removed sees nothing, until they're let back in" with test_tabs {
  with_server(() => {
    Parks { ann, bo, .. } = the_parks()
    tab = ann.client.open_tab("/family")
    tab.click("Manage Bo")
    tab.click("Remove from the family")
    tab.click("Remove")
    expect bo.client.open_tab("/family").is_visible("You've been removed from the family")

    tab.click("Let Bo in as a parent")
    expect bo.client.send(Server.family.overview()).is_parent
  })
}

test "someone who is turned away can start a family of their own" with test_tabs {
  with_server(() => {
    ann = founder("Ann")
    mal = asked_to_join(ann, "Mal")
    ann.client.open_tab("/family").click("Turn Mal away")
    mal.client.send(Server.joining.start_family("The Mals"))
    expect mal.client.send(Server.family.overview()).name == "The Mals"
  })
}

test "if two parents remove each other at once, one is left" {
  with_server(() => {
    Parks { ann, bo, .. } = the_parks()
    expect give_role(ann, ann, :child) fails e and e.kind is :forbidden
    attempts = [(copy ann.client, listed(ann, bo.id)), (copy bo.client, listed(bo, ann.id))]
    simulate(only: [], () => {
      replies = tasks.map_index(
        2,
        i => attempts[i].0.post_call(Server.family.set_role(Seen.of(attempts[i].1), :removed)),
      )
      expect replies.count(reply => reply.status() == 200) == 1
    })
  })
}

test "a late Turn away doesn't remove someone whom the other parent has let in" {
  with_server(() => {
    Parks { ann, bo, .. } = the_parks()
    ed = asked_to_join(ann, "Ed")
    as_bo_saw = Seen.of(listed(bo, ed.id))
    give_role(ann, ed, :child)
    expect bo.client.send(Server.family.set_role(as_bo_saw, :removed)) fails e
      and e.code == "changed_elsewhere"
  })
}

test "a parent doesn't let someone in by a name that they no longer have" {
  with_server(() => {
    ann = founder("Ann")
    ed = asked_to_join(ann, "Ed")
    as_ann_saw = Seen.of(listed(ann, ed.id))
    rename(ed, "Mal")
    expect ann.client.send(Server.family.set_role(as_ann_saw, :child)) fails e
      and e.code == "changed_elsewhere"
  })
}

test "a parent makes a child a parent, which another family's parent can't do" with test_tabs {
  with_server(() => {
    Parks { ann, cy, .. } = the_parks()
    promotion = Server.family.set_role(Seen.of(listed(ann, cy.id)), :parent)
    expect founder("Zed", "The Zells").client.send(promotion) fails e and e.kind is :not_found

    tab = ann.client.open_tab("/family")
    tab.click("Manage Cy")
    tab.click("Make them a parent")
    expect listed(ann, cy.id).role == :parent
  })
}
