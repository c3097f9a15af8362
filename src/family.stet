// Who is in the family, and who is asking to join it.
import calls { Seen }
import server/backend { User }
import ../share/roles { Role }
import ./access { Person }
import ./state { Membership, State }

pub data Overview { name: Text, code: Text?, people: List<Person>, my_id: Text, is_parent: Bool }

export query overview(user: User, db: State) -> Overview {
  viewer = access.viewer_for(db, user)
  Overview {
    name: access.family_name(db, viewer),
    code: access.family_code(db, viewer),
    people: access.people(db, viewer),
    my_id: viewer.id,
    is_parent: viewer.is_parent(),
  }
}

// This lets someone in, changes their role or removes them.
export mutation set_role(user: User, edit db: State, seen: Seen<Person>, role: Role) {
  viewer = access.parent_for(db, user, "decide who is in the family")
  id = seen.value.id
  membership = access.others_membership(db, viewer, id)
  seen.check_unchanged(access.person(db, viewer, id))
  if role == :waiting {
    fail calls.invalid("Make them a child or a parent, or remove them.")
  }

  // Someone who is turned away was never in the family, so they're free to join another.
  if membership.role == :waiting and role == :removed {
    db.memberships.remove(id)
    return
  }

  db.memberships.put(id, Membership { ..membership, role })
  if membership.role == :waiting { access.check_newcomers_name_differs(db, viewer, id) }
}
