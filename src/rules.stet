// The rules that every change has to follow, whichever mutation makes it. Each is checked before a
// change is saved, and its `proved require` shows that no mutation can break it.
part of state

pub State is saved_state.Stored {
  keeps_members = true
  keeps_jobs = true

  fn rules(before: State, after: State, edit tx: saved_state.Tx) {
    // A new table won't compile until it's listed here, so give it a rule too.
    State {
      names: _,
      families: _,
      memberships: _,
      resets: _,
      codes: _,
      rounds: _,
      games: _,
      plays: _,
      marks: _,
    } = after

    // ## Marks

    kept_own_marks = tx.keeps_rule(
      "only its giver changes a mark, and giving someone else's takes their picture code",
      only_own_marks(before, after, tx.user_id),
    )
    proved require kept_own_marks

    kept_players_marks =
      tx.keeps_rule("only those who played can mark a play", only_players_mark(before, after))
    proved require kept_players_marks

    kept_members_marks =
      tx.keeps_rule("only those who are in a family change its marks", marks_are_own(before, after))
    proved require kept_members_marks

    kept_marked_results =
      tx.keeps_rule("a mark keeps its game and its outcome", marked_results_stay(before, after))
    proved require kept_marked_results

    kept_sealed_marks = tx.keeps_rule("a sealed mark never changes", seals_hold(before, after))
    proved require kept_sealed_marks

    // ## Dates

    kept_marked_dates = tx.keeps_rule(
      "a mark keeps its date",
      marked_dates_stay(before, after, tx.user_id, latest_day_anywhere(tx.now)),
    )
    proved require kept_marked_dates

    kept_modern_dates =
      tx.keeps_rule("a play is dated 1900 or later", dates_are_modern(before, after))
    proved require kept_modern_dates

    // ## Names

    kept_marked_game_names =
      tx.keeps_rule("a game that has marks keeps its name", marked_games_keep_names(before, after))
    proved require kept_marked_game_names

    kept_own_names =
      tx.keeps_rule("only you can change your name", only_own_name(before, after, tx.user_id))
    proved require kept_own_names

    kept_sealed_names =
      tx.keeps_rule("a sealed name never changes", sealed_names_stay(before, after))
    proved require kept_sealed_names

    kept_distinct_names =
      tx.keeps_rule("nobody takes the name of someone in their family", names_differ(before, after))
    proved require kept_distinct_names

    kept_legible_names = tx.keeps_rule("a new name can be read", names_are_legible(before, after))
    proved require kept_legible_names

    // ## Games and plays

    kept_parents_plays = tx.keeps_rule(
      "only parents change games and plays",
      parents_keep_plays(before, after, tx.user_id),
    )
    proved require kept_parents_plays

    kept_games = tx.keeps_rule("a game is never deleted", games_stay(before, after))
    proved require kept_games

    kept_own_plays = tx.keeps_rule(
      "a play has only its own family's game and people",
      plays_are_own(before, after),
    )
    proved require kept_own_plays

    // ## Families

    kept_parents_roles = tx.keeps_rule(
      "only parents decide who is in a family",
      parents_give_roles(before, after, tx.user_id),
    )
    proved require kept_parents_roles

    kept_members = tx.keeps_rule(
      "someone who has been let in belongs to that family for good",
      members_stay(before, after),
    )
    proved require kept_members

    kept_founders = tx.keeps_rule(
      "a family starts with a parent",
      founders_are_parents(before, after, tx.user_id),
    )
    proved require kept_founders

    kept_families = tx.keeps_rule("a family is never replaced", families_stay(before, after))
    proved require kept_families

    // ## A password that a parent has set

    kept_own_passwords = tx.keeps_rule(
      "only its owner replaces a password that a parent has set",
      owners_choose_passwords(before, after, tx.user_id),
    )
    proved require kept_own_passwords

    kept_family_untouched = tx.keeps_rule(
      "a password that a parent has set changes nothing in the family",
      not before.must_choose_password(tx.user_id) or only_own_account(before, after, tx.user_id),
    )
    proved require kept_family_untouched

    kept_password_records = tx.keeps_rule(
      "each password that a parent sets is on record for good",
      parent_resets_are_recorded(before, after, Reset { parent_id: tx.user_id, at: tx.now }),
    )
    proved require kept_password_records

    kept_codes_erased = tx.keeps_rule(
      "a password that a parent sets erases the picture code",
      parent_resets_erase_codes(before, after),
    )
    proved require kept_codes_erased

    // ## Picture codes and rounds

    kept_own_codes = tx.keeps_rule(
      "only you choose your picture code, or end its lock",
      only_own_code(before, after, tx.user_id),
    )
    proved require kept_own_codes

    kept_own_rounds = tx.keeps_rule(
      "only its owner's account starts or ends a round, and it keeps its play",
      only_own_rounds(before, after, tx.user_id),
    )
    proved require kept_own_rounds
  }
}

// ## Marks

fn only_own_marks(before: State, after: State, user_id: Str) -> Bool {
  after.marks.all_changes(before.marks, ((family_id, _, giver), was, now) => {
    if giver == user_id { return device_owner(now) is none }
    was is none
      and device_owner(now) == user_id
      and before.role_in(family_id, user_id) is some(:child | :parent)
      and is_right_try(before.codes.get(giver), after.codes.get(giver))
  })
}

fn only_players_mark(before: State, after: State) -> Bool {
  after.marks.all_changes(before.marks, ((family_id, play_id, giver), _, now) => {
    now is none or result_in(after.plays.get((family_id, play_id)), giver) is not none
  })
}

fn marks_are_own(before: State, after: State) -> Bool {
  after.marks.all_changes(before.marks, ((family_id, _, giver), _, now) => {
    before.role_in(family_id, giver) is some(:child | :parent)
      and (now is none or now?.owner == family_id)
  })
}

fn marked_results_stay(before: State, after: State) -> Bool {
  after.plays.all_changes(before.plays, ((family_id, play_id), was, now) => {
    players_in(was).all(id => {
      not after.marks.has((family_id, play_id, id)) or result_in(now, id) == result_in(was, id)
    })
  })
}

fn seals_hold(before: State, after: State) -> Bool {
  resets_only_grow = after.memberships.all_changes(before.memberships, (id, _, _) => {
    after.password_resets(id) >= before.password_resets(id)
  })

  only_unsealed_change = after.marks.all_changes(before.marks, ((_, _, giver), was, now) => {
    resets = after.password_resets(giver)
    is_unsealed(was, resets) and is_unsealed(now, resets)
  })

  resets_only_grow and only_unsealed_change
}

// ## Dates

// Another date could move a mark into or out of the last 12 months. Only its giver may do that, and
// not once it's sealed. But a date from before 1900, or after the `latest_day` that has begun
// anywhere, has to be mended.
fn marked_dates_stay(before: State, after: State, user_id: Str, latest_day: time.Date) -> Bool {
  after.plays.all_changes(before.plays, ((family_id, play_id), was, now) => {
    date = date_in(was) else return true
    if date_in(now) == date or date.year < 1900 or date > latest_day { return true }
    players_in(was).all(id => {
      mark = before.marks.get((family_id, play_id, id))
      mark is none or (id == user_id and is_unsealed(mark, before.password_resets(id)))
    })
  })
}

// This can't be a `where` on Play, since some earlier dates have been saved.
fn dates_are_modern(before: State, after: State) -> Bool {
  after.plays.all_changes(before.plays, (_, _, now) => {
    stored = now else return true
    opened(stored) is some(play) and play.date.year >= 1900
  })
}

// ## Names

// People know a game only by its name, so another name would move its marks to another game.
fn marked_games_keep_names(before: State, after: State) -> Bool {
  after.games.all_changes(before.games, ((family_id, game_id), was, now) => {
    if was is some(previous) and now is some(game) {
      // `are_alike` ignores spaces, so trimming changes no answer. But `games.change` compares with
      // the trimmed name, and the prover can't tell that the two come to the same.
      known_as = unicode.trim(previous.name)
      return spelling.are_alike(game.name, known_as) or not after.is_marked(family_id, game_id)
    }

    true
  })
}

fn only_own_name(before: State, after: State, user_id: Str) -> Bool {
  after.names.all_changes(before.names, (id, _, _) => id == user_id)
}

// A name is sealed with its owner's marks, and while they're removed.
fn sealed_names_stay(before: State, after: State) -> Bool {
  after.names.all_changes(before.names, (id, was, now) => {
    is_sealed = after.password_resets(id) > 0 or after.role_of(id) == :removed
    was is none or (now is not none and not is_sealed)
  })
}

fn names_differ(before: State, after: State) -> Bool {
  when_renamed = after.names.all_changes(before.names, (id, was, _) => {
    was is none or after.role_of(id) == :waiting or not names.has_namesake(after, id)
  })

  when_let_in = after.memberships.all_changes(before.memberships, (id, was, now) => {
    was?.role != :waiting
      or now is none
      or now?.role == :waiting
      or not names.has_namesake(after, id)
  })

  when_renamed and when_let_in
}

fn names_are_legible(before: State, after: State) -> Bool {
  after.names.all_changes(before.names, (_, _, now) => {
    name = now else return true
    spelling.is_legible(name)
  })
}

// ## Games and plays

fn parents_keep_plays(before: State, after: State, user_id: Str) -> Bool {
  after.games.all_changes(before.games, (key, _, _) => before.is_parent(user_id, key.0))
    and after.plays.all_changes(before.plays, (key, _, _) => before.is_parent(user_id, key.0))
}

fn games_stay(before: State, after: State) -> Bool {
  after.games.all_changes(before.games, (_, _, now) => now is not none)
}

fn plays_are_own(before: State, after: State) -> Bool {
  after.plays.all_changes(before.plays, ((family_id, _), _, now) => {
    stored = now else return true
    stored.owner == family_id
      and opened(stored) is some(play)
      and after.games.has((family_id, play.game_id))
      and play.outcomes.all(
        (id, _) => after.role_in(family_id, id) is some(:child | :parent | :removed)
      )
  })
}

// ## Families

fn parents_give_roles(before: State, after: State, user_id: Str) -> Bool {
  after.memberships.all_changes(before.memberships, (id, was, now) => {
    if id == user_id { return before.is_own_choice(was, now) }
    was is some(previous)
      and before.is_parent(user_id, previous.family_id)
      and (now is none or now?.family_id == previous.family_id)
  })
}

// Deleting a membership or a game would take its marks off every screen.
fn members_stay(before: State, after: State) -> Bool {
  after.memberships.all_changes(before.memberships, (_, was, now) => {
    if was is some(previous) and previous.role != :waiting {
      return now?.family_id == previous.family_id and now?.role != :waiting
    }

    true
  })
}

fn founders_are_parents(before: State, after: State, user_id: Str) -> Bool {
  after.families.all_changes(before.families, (id, _, _) => after.is_parent(user_id, id))
}

fn families_stay(before: State, after: State) -> Bool {
  after.families.all_old_rows(before.families, _ => false)
}

// ## A password that a parent has set

fn owners_choose_passwords(before: State, after: State, user_id: Str) -> Bool {
  after.memberships.all_changes(before.memberships, (id, was, now) => {
    if was is some(previous) and now is some(membership) and not membership.must_choose_password {
      return membership.password_resets == previous.password_resets
        and (id == user_id or not previous.must_choose_password)
    }

    true
  })
}

// `parents_give_roles` says what someone may change in their own membership.
fn only_own_account(before: State, after: State, user_id: Str) -> Bool {
  State { names: known_names, families, memberships, resets, codes, rounds, games, plays, marks } =
    after
  memberships.all_changes(before.memberships, (id, _, _) => id == user_id)
    and known_names.all_old_rows(before.names, _ => false)
    and families.all_changes(before.families, (_, _, _) => false)
    and resets.all_changes(before.resets, (_, _, _) => false)
    and codes.all_changes(before.codes, (_, _, _) => false)
    and rounds.all_changes(before.rounds, (_, _, _) => false)
    and games.all_changes(before.games, (_, _, _) => false)
    and plays.all_changes(before.plays, (_, _, _) => false)
    and marks.all_changes(before.marks, (_, _, _) => false)
}

fn parent_resets_are_recorded(before: State, after: State, this_change: Reset) -> Bool {
  none_is_missing = after.memberships.all_changes(before.memberships, (id, _, now) => {
    membership = now else return true
    membership.password_resets == before.password_resets(id)
      or after.resets.get((membership.family_id, id, membership.password_resets)) == this_change
  })

  each_is_true = after.resets.all_changes(before.resets, ((family_id, id, number), was, _) => {
    was is none
      and after.role_in(family_id, id) is not none
      and before.password_resets(id) < number
      and after.password_resets(id) == number
  })

  none_is_missing and each_is_true
}

fn parent_resets_erase_codes(before: State, after: State) -> Bool {
  after.memberships.all_changes(before.memberships, (id, _, _) => {
    after.password_resets(id) == before.password_resets(id) or not after.codes.has(id)
  })
}

// ## Picture codes and rounds

fn only_own_code(before: State, after: State, user_id: Str) -> Bool {
  after.codes.all_changes(before.codes, (id, was, now) => {
    if id == user_id { return true }
    if now is none {
      return after.password_resets(id) > before.password_resets(id)
    }

    before.are_in_one_family(id, user_id) and (is_right_try(was, now) or is_wrong_try(was, now))
  })
}

fn only_own_rounds(before: State, after: State, user_id: Str) -> Bool {
  after.rounds.all_changes(before.rounds, ((owner_id, _), was, now) => {
    owner_id == user_id and (was is none or now is none)
  })
}

// ## Helpers

// By themselves, someone can start a family, ask to join one, stop asking or choose a password.
// They can't change their own role, so the parent who makes a change is always still there after
// it.
fn State.is_own_choice(self, was: Membership?, now: Membership?) -> Bool {
  if was is some(previous) {
    if now is none { return previous.role == :waiting }
    return now == Membership { ..previous, must_choose_password: false }
  }

  now is some(first) and (first.role == :waiting or not @families.has(first.family_id))
}

fn State.is_parent(self, person_id: Str, family_id: Str) -> Bool {
  @memberships.get(person_id) is some(membership)
    and membership.family_id == family_id
    and membership.role == :parent
}

fn State.are_in_one_family(self, first_id: Str, second_id: Str) -> Bool {
  @memberships.get(first_id) is some(first)
    and first.role is :child | :parent
    and @role_in(first.family_id, second_id) is some(:child | :parent)
}

fn State.role_of(self, person_id: Str) -> Role? { @memberships.get(person_id)?.role }

fn State.role_in(self, family_id: Str, person_id: Str) -> Role? {
  membership = try @memberships.get(person_id)
  if membership.family_id == family_id { membership.role } else { none }
}

fn State.password_resets(self, person_id: Str) -> Int {
  @memberships.get(person_id)?.password_resets else 0
}

fn State.must_choose_password(self, person_id: Str) -> Bool {
  @memberships.get(person_id)?.must_choose_password == true
}

fn State.is_marked(self, family_id: Str, game_id: Str) -> Bool {
  claim result == figures.is_marked(self, family_id, game_id)

  @marks.all().under(family_id).keys().any(((_, play_id, giver)) => {
    result_in(@plays.get((family_id, play_id)), giver)?.game_id == game_id
  })
}

// No time zone is further ahead of UTC.
const greatest_zone_offset = 14h

fn latest_day_anywhere(now: Moment) -> time.Date { time.date(now + greatest_zone_offset) }

fn is_unsealed(stored: Private<Mark>?, password_resets: Int) -> Bool {
  row = stored else return true
  opened(row)?.password_resets == password_resets
}

fn device_owner(stored: Private<Mark>?) -> Text? { (try opened(try stored)).given_on }

// Only `PictureCode.attempt` can add to `right_tries`, and only if it's given the right pictures.
fn is_right_try(was: PictureCode?, now: PictureCode?) -> Bool {
  (some(previous), some(code)) = (was, now) else return false
  previous.wrong_tries < 5
    and code.is_same_choice(previous)
    and code.right_tries > previous.right_tries
}

fn is_wrong_try(was: PictureCode?, now: PictureCode?) -> Bool {
  (some(previous), some(code)) = (was, now) else return false
  code.is_same_choice(previous) and code.wrong_tries > previous.wrong_tries
}

fn players_in(stored: Private<Play>?) -> List<Text> {
  if stored is some(row) and opened(row) is some(play) { play.outcomes.keys() } else { [] }
}

fn date_in(stored: Private<Play>?) -> time.Date? { opened(try stored)?.date }

fn result_in(stored: Private<Play>?, person_id: Str) -> Result? {
  (try opened(try stored)).result_for(person_id)
}

// The rules judge every family's rows.
fn opened<T: Copy + Owned>(stored: Private<T>) -> T? {
  stored.read(private_rows.read_as(stored.owner))
}
