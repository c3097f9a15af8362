// How someone comes to be in a family.
import calls
import server/backend { Tx, User }
import ./access { Standing }
import ./invitation { Invitation }
import ./state { Family, Membership, Name, State }

export query my_standing(user: User, db: State) -> Standing { access.standing(db, user) }

export query needs_invitation() -> Bool by anyone { Invitation.current().is_needed() }

export mutation start_family(
  user: User,
  edit db: State,
  edit tx: Tx,
  name: Name,
  invitation: Text = "",
) {
  claim if succeeds { Invitation.check_new_family(offered: invitation) returned _ }

  access.check_has_no_family(db, user)
  Invitation.current().check_new_family(invitation)
  family_id = tx.new_id()
  db.families.insert(family_id, Family { name, code: new_code() })
  db.memberships.insert(user.id, Membership { family_id, role: :parent })
}

export mutation ask_to_join(user: User, edit db: State, code: Text) {
  access.check_has_no_family(db, user)
  family_id = access.family_with_code(db, code)
    else fail calls.invalid("No family has that code. Check it with a parent.", field: "code")
  db.memberships.insert(user.id, Membership { family_id, role: :waiting })
}

export mutation stop_asking(user: User, edit db: State) {
  if access.standing(db, user) is :inside | :removed {
    fail calls.invalid("A parent has already answered.")
  }

  db.memberships.remove(user.id)
}

// A code gets read out across a table, so it has nothing that could be taken for a 0 or a 1.
const code_letters = "ABCDEFGHJKMNPQRSTUVWXYZ23456789"

fn new_code() -> Text {
  var code = ""
  for _ in 0..8 { code.push(code_letters[Random.below(code_letters.size)]) }
  code
}
