// The screens show whose mark is whose by name alone, so a family's names have to differ.
import ./spelling { are_alike }
import ./state { State }

// Whether someone else who has been let in to this person's family has a name like theirs. Those
// who were removed count, since they're still in old plays.
pub fn has_namesake(db: State, id: Str) -> Bool {
  // The rules and the mutations both call this, so only this claim would notice a mistake in it.
  claim result == any other: Text { is_namesake(db, id, other) }

  family_id = db.memberships.get(id)?.family_id else return false
  name = db.names.get(id) else return false
  db.memberships.all_with_key(it => it.family, family_id).keys().any(other => {
    other != id
      and db.memberships.get(other)?.role != :waiting
      and db.names.get(other) is some(others_name)
      and are_alike(name, others_name)
  })
}

spec fn is_namesake(db: State, id: Str, other: Str) -> Bool {
  other != id
    and db.memberships.row(id) is some(own)
    and db.memberships.row(other) is some(theirs)
    and theirs.family_id == own.family_id
    and theirs.role != :waiting
    and db.names.row(id) is some(name)
    and db.names.row(other) is some(others_name)
    and are_alike(name, others_name)
}
