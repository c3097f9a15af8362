// Proves that nothing which access.stet tells someone depends on the rows of a family that they
// aren't in. Nothing calls this code. When you add a function that reads a row, there or in
// access/, list it here.
part of access

// Two servers have the same rows for this family. Everything else may differ, including who else
// has an account and which other families there are.
spec fn agree_on(db: State, other: State, family_id: Str) -> Bool {
  db.families.row(family_id) == other.families.row(family_id)
    and (every id: Text {
      if db.memberships.row(id)?.family_id == family_id
          or other.memberships.row(id)?.family_id == family_id {
        db.memberships.row(id) == other.memberships.row(id)
          and db.names.row(id) == other.names.row(id)
          and identical(db.codes.row(id), other.codes.row(id))
      }
    })
    and (every id: Text {
      every number: Int {
        db.resets.row((family_id, id, number)) == other.resets.row((family_id, id, number))
      }
    })
    and (every id: Text {
      db.games.row((family_id, id)) == other.games.row((family_id, id))
    })
    and (every id: Text {
      identical(db.plays.row((family_id, id)), other.plays.row((family_id, id)))
    })
    and every play_id: Text {
      every id: Text {
        identical(db.marks.row((family_id, play_id, id)), other.marks.row((family_id, play_id, id)))
      }
    }
}

type Answer<T, E> = given(T) | refused(E)

fn answer<T, E>(ask: fn() -> T fails E) -> Answer<T, E> {
  :given(ask() catch refusal { return :refused(refusal) })
}

// Whether a question gets the same answer, or the same refusal, from both servers.
inline fn is_alike<T, E>(db: State, other: State, ask: fn(State) -> T fails E) -> ProofOnly<Bool> {
  (first, second) = (answer(() => ask(db)), answer(() => ask(other)))
  proof_only(identical(first, second))
}

// Someone who isn't in a family is told nothing but their own name, login, standing and rounds, and
// while they're waiting, the family's name.
pub fn users_learn_only_their_own(
  db: State,
  other: State,
  accounts: Members,
  user: User,
  action: Str,
  browser: Text,
  path: Str,
) -> List<ProofOnly<Bool>> fails nothing {
  spec own = db.memberships.row(user.id)
  proved require own == other.memberships.row(user.id)
    and db.names.row(user.id) == other.names.row(user.id)
    and db.rounds.row((user.id, browser)) == other.rounds.row((user.id, browser))
  proved require if own is some(asked) and asked.role == :waiting {
    db.families.row(asked.family_id)?.name == other.families.row(asked.family_id)?.name
  }

  proved require if figures.family_of(db, user.id) is some(family_id) {
    agree_on(db, other, family_id)
  }

  claim every is_same in result { is_same }

  [
    is_alike(db, other, it => viewer_for(it, user)),
    is_alike(db, other, it => parent_for(it, user, action)),
    is_alike(db, other, it => check_password_is_own(it, user)),
    is_alike(db, other, it => membership_with_parents_password(it, user)),
    is_alike(db, other, it => standing(it, user)),
    is_alike(db, other, it => check_has_no_family(it, user)),
    is_alike(db, other, it => own_name(it, user)),
    is_alike(db, other, it => own_login(it, accounts, user)),
    is_alike(db, other, it => check_may_rename(it, user)),
    is_alike(db, other, it => check_own_name_differs(it, user)),
    is_alike(db, other, it => own_code_status(it, user)),
    is_alike(db, other, it => may_reach(it, user.id, [browser], path)),
    is_alike(db, other, it => round_of(it, user, browser)),
    is_alike(db, other, it => open_round(it, user, browser)),
  ]
}

// Someone who is in a family is told nothing that depends on any other, whatever ids they try.
pub fn viewers_learn_of_no_other_family(
  db: State,
  other: State,
  accounts: Members,
  viewer: Viewer,
  id: Str,
  person_id: Str,
) -> List<ProofOnly<Bool>> fails nothing {
  proved require agree_on(db, other, viewer.family_id)
  claim every is_same in result { is_same }

  proof same_lists(db, other, viewer)
  [
    is_alike(db, other, it => family_name(it, viewer)),
    is_alike(db, other, it => family_code(it, viewer)),
    is_alike(db, other, it => people(it, viewer)),
    is_alike(db, other, it => person(it, viewer, id)),
    is_alike(db, other, it => family_logins(it, accounts, viewer)),
    is_alike(db, other, it => others_membership(it, viewer, id)),
    is_alike(db, other, it => check_newcomers_name_differs(it, viewer, id)),
    is_alike(db, other, it => code_status(it, viewer, id)),
    is_alike(db, other, it => code_to_try(it, viewer, id)),
    is_alike(db, other, it => games(it, viewer)),
    is_alike(db, other, it => game(it, viewer, id)),
    is_alike(db, other, it => plays(it, viewer)),
    is_alike(db, other, it => play(it, viewer, id)),
    is_alike(db, other, it => mark(it, viewer, id, person_id)),
    is_alike(db, other, it => has_marks(it, viewer, id)),
    is_alike(db, other, it => has_sealed_mark(it, viewer, id, person_id)),
    is_alike(db, other, it => check_own_mark_is_unsealed(it, viewer, id)),
    is_alike(db, other, it => own_mark_key(it, viewer, id)),
    is_alike(db, other, it => result_to_mark(it, viewer, id, person_id)),
    is_alike(db, other, it => missing_mark(it, viewer, id, person_id)),
  ]
}

// Nor does the record of the passwords that parents have set.
pub fn parent_resets_tell_of_no_other_family(
  db: State,
  other: State,
  viewer: Viewer,
) -> ProofOnly<Bool> fails nothing {
  proved require agree_on(db, other, viewer.family_id)
  claim result

  proof same_parent_resets(db, other, viewer)
  is_alike(db, other, it => parent_resets(it, viewer))
}

// Nor does the refusal of a correction, whoever is said to have played.
pub fn corrections_tell_of_no_other_family(
  db: State,
  other: State,
  viewer: Viewer,
  id: Str,
  affected: [Text],
) -> ProofOnly<Bool> fails nothing {
  proved require agree_on(db, other, viewer.family_id)
  claim result

  proof same_lists(db, other, viewer)
  is_alike(db, other, it => check_others_have_not_marked(it, viewer, id, affected))
}

proof fn same_lists(db: State, other: State, viewer: Viewer) {
  require agree_on(db, other, viewer.family_id)
  claim if members(db, viewer) returns these and members(other, viewer) returns those {
    identical(these, those)
  }

  claim if games_by_id(db, viewer) returns these and games_by_id(other, viewer) returns those {
    identical(these, those)
  }

  claim if plays(db, viewer) returns these and plays(other, viewer) returns those {
    identical(these, those)
  }

  if members(db, viewer) returns these and members(other, viewer) returns those {
    same_members_sorted(these, those, (first, second) => first.id < second.id)
  }

  if games_by_id(db, viewer) returns these and games_by_id(other, viewer) returns those {
    same_members_sorted(these, those, (first, second) => first.0 < second.0)
  }

  if plays(db, viewer) returns these and plays(other, viewer) returns those {
    figures.same_saved_plays(db, other, viewer.family_id)
    same_members_sorted(these, those, figures.is_later)
  }
}

proof fn same_parent_resets(db: State, other: State, viewer: Viewer) {
  require agree_on(db, other, viewer.family_id)
  claim if parent_resets(db, viewer) returns these and parent_resets(other, viewer) returns those {
    identical(these, those)
  }

  if parent_resets(db, viewer) returns these and parent_resets(other, viewer) returns those {
    same_members_sorted(these, those, (first, second) => first.0 < second.0)
  }
}
