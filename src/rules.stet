// The rules that every change has to follow, whichever mutation makes it. If one is broken, nothing
// is saved. The mutations refuse first, in friendlier words.
part of state

pub State is saved_state.Stored {
  keeps_members = true
  keeps_jobs = true

  fn rules(before: State, after: State, edit tx: saved_state.Tx) {
    // A new table won't compile until it's listed here.
    State { names, families, memberships, games, plays, marks } = after

    only_own_name = names.all_changes(before.names, (id, _, _) => id == tx.user_id)
    tx.guard_rule("only you can change your name", only_own_name)

    families_stay = families.all_old_rows(before.families, _ => false)
    tx.guard_rule("a family is never replaced", families_stay)

    parents_decide = memberships.all_changes(before.memberships, (id, was, now) => {
      if id == tx.user_id {
        before.is_own_choice(was, now)
      } else {
        was is some(previous)
          and before.is_parent(tx.user_id, previous.family_id)
          and (now is none or now?.family_id == previous.family_id)
      }
    })

    tx.guard_rule("only a family's parents decide who is in it", parents_decide)

    parents_keep_games =
      games.all_changes(before.games, (key, _, _) => before.is_parent(tx.user_id, key.0))
    tx.guard_rule("only a family's parents change its games", parents_keep_games)

    parents_keep_plays =
      plays.all_changes(before.plays, (key, _, _) => before.is_parent(tx.user_id, key.0))
    tx.guard_rule("only a family's parents change its plays", parents_keep_plays)

    only_own_marks = marks.all_changes(before.marks, (key, _, _) => key.2 == tx.user_id)
    tx.guard_rule("nobody gives, changes or removes someone else's mark", only_own_marks)

    resets_only_grow = memberships.all_changes(
      before.memberships,
      (id, _, _) => after.password_resets(id) >= before.password_resets(id),
    )
    tx.guard_rule("a count of password resets never goes down", resets_only_grow)

    seals_hold = marks.all_changes(before.marks, (key, was, now) => {
      is_unsealed(was, after.password_resets(key.2))
        and is_unsealed(now, after.password_resets(key.2))
    })

    tx.guard_rule("a mark from before a parent set its giver's password never changes", seals_hold)

    only_players = marks.all_changes(before.marks, (key, _, now) => {
      now is none or result_in(plays.get((key.0, key.1)), key.2) is not none
    })

    tx.guard_rule("only those who played can mark a play", only_players)

    marks_keep_meaning = plays.all_changes(before.plays, (key, was, now) => {
      players_in(was)
        .all(id => not marks.has((key.0, key.1, id)) or result_in(now, id) == result_in(was, id))
    })

    tx.guard_rule(
      "a mark stays with the game and the outcome that it was given for",
      marks_keep_meaning,
    )
  }
}

// By themselves, someone can start a family, ask to join one, or stop asking. They can't change
// their own role, so the parent who makes a change is always still there after it.
fn State.is_own_choice(self, was: Membership?, now: Membership?) -> Bool {
  if was is some(previous) { return previous.role == :waiting and now is none }
  now is some(first) and (first.role == :waiting or not @families.has(first.family_id))
}

fn State.is_parent(self, person_id: Str, family_id: Str) -> Bool {
  @memberships.get(person_id) is some(membership)
    and membership.family_id == family_id
    and membership.role == :parent
}

fn State.password_resets(self, person_id: Str) -> Int {
  @memberships.get(person_id)?.password_resets else 0
}

fn is_unsealed(stored: Private<Mark>?, password_resets: Int) -> Bool {
  row = stored else return true
  opened(row)?.password_resets == password_resets
}

fn players_in(stored: Private<Play>?) -> List<Text> {
  if stored is some(row) and opened(row) is some(play) { play.outcomes.keys() } else { [] }
}

fn result_in(stored: Private<Play>?, person_id: Str) -> Result? {
  (try opened(try stored)).result_for(person_id)
}

// The rules judge every family's rows.
fn opened<T: Copy + Owned>(stored: Private<T>) -> T? {
  stored.read(private_rows.read_as(stored.owner))
}
