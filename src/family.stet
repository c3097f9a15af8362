// Who is in the family, and who is asking to join it.
import calls { Seen }
import server/backend { User }
import ../share/roles { Role }
import ./access { Person, ShownLogin }
import ./figures
import ./state { Membership, State, database }

// One time that a parent set someone's password.
pub data ShownParentReset { parent_name: Text, person_name: Text, at: Moment }

pub data Overview {
  name: Text,
  code: Text?,
  people: List<Person>,
  resets: List<ShownParentReset>,
  my_id: Text,
  is_parent: Bool,
}

export query overview(user: User, db: State) -> Overview {
  // Everyone in the family is shown each of its resets, with the right names and time.
  spec family_id = figures.family_of(db, user.id) else ""
  claim succeeds == figures.is_admitted(db, user.id)
  claim if succeeds {
    every id: Text {
      every number: Int {
        if db.resets.row((family_id, id, number)) is some(reset) {
          any shown in result.resets {
            figures.name_of(db, reset.parent_id) == shown.parent_name
              and figures.name_of(db, id) == shown.person_name
              and reset.at == shown.at
          }
        }
      }
    }
  }

  viewer = access.viewer_for(db, user)
  people = access.people(db, viewer)
  resets = access.parent_resets(db, viewer).map(((key, reset)) => ShownParentReset {
    parent_name: name_in(people, reset.parent_id),
    person_name: name_in(people, key.1),
    at: reset.at,
  })

  Overview {
    name: access.family_name(db, viewer),
    code: access.family_code(db, viewer),
    people,
    resets: resets.sorted_by(it => it.at).reversed(),
    my_id: viewer.id,
    is_parent: viewer.is_parent(),
  }
}

// This isn't part of the overview, since a query that takes `db` can't read the accounts.
export query logins(user: User) -> Map<Text, ShownLogin> {
  db = database.state()  // This comes first, so that everyone in it is among the accounts.
  access.family_logins(db, database.members(), access.viewer_for(db, user))
}

pub fn name_in(people: [Person], id: Str) -> Text {
  people.first_where(person => person.id == id)?.name else panic("nobody leaves a family's records")
}

// This lets someone in, changes their role or removes them.
export mutation set_role(user: User, edit db: State, seen: Seen<Person>, role: Role) {
  viewer = access.parent_for(db, user, "decide who is in the family")
  id = seen.value.id
  membership = access.others_membership(db, viewer, id)
  seen.check_unchanged(access.person(db, viewer, id))
  if role == :waiting {
    fail calls.invalid("Make them a child or a parent, or remove them.")
  }

  // Someone who is turned away was never in the family, so they're free to join another.
  if membership.role == :waiting and role == :removed {
    db.memberships.remove(id)
    return
  }

  db.memberships.put(id, Membership { ..membership, role })
  if membership.role == :waiting { access.check_newcomers_name_differs(db, viewer, id) }
}
