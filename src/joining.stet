// How someone comes to be in a family.
import server/backend { Tx, User }
import ./access
import ./state { Family, Membership, Name, State }

export mutation start_family(user: User, edit db: State, edit tx: Tx, name: Name) {
  access.check_has_no_family(db, user)
  family_id = tx.new_id()
  db.families.insert(family_id, Family { name })
  db.memberships.insert(user.id, Membership { family_id, role: :parent })
}
