// The rules that every change has to follow, whichever mutation makes it. If one is broken, nothing
// is saved. The mutations refuse first, in friendlier words.
part of state

pub State is saved_state.Stored {
  keeps_members = true
  keeps_jobs = true

  fn rules(before: State, after: State, edit tx: saved_state.Tx) {
    // A new table won't compile until it's listed here.
    State { names, families, memberships } = after

    only_own_name = names.all_changes(before.names, (id, _, _) => id == tx.user_id)
    tx.guard_rule("only you can change your name", only_own_name)

    families_stay = families.all_old_rows(before.families, _ => false)
    tx.guard_rule("a family is never replaced", families_stay)

    parents_decide = memberships.all_changes(before.memberships, (id, was, now) => {
      id == tx.user_id
        and was is none
        and now is some(membership)
        and not before.families.has(membership.family_id)
    })

    tx.guard_rule("only a family's parents decide who is in it", parents_decide)
  }
}
