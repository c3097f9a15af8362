// What may be seen of a family's games, plays and marks, and who may change a mark.
part of access

// ## Games

// With their ids, in the order of their names.
pub fn games(db: State, viewer: Viewer) -> List<(Text, Game)> {
  claim result.all_distinct(((id, _)) => id)
  claim every (id, listed) in result { is_saved_game(db, viewer, id, listed) }
  claim every id: Text {
    if db.games.row((viewer.family_id, id)) is not none {
      any listed in result { listed.0 == id }
    }
  }

  claim identical(result, sorted_games(games_by_id(db, viewer)))

  sorted_games(games_by_id(db, viewer))
}

fn games_by_id(db: State, viewer: Viewer) -> List<(Text, Game)> {
  claim result.strictly_sorted((first, second) => first.0 < second.0)
  claim every (id, listed) in result { is_saved_game(db, viewer, id, listed) }
  claim every id: Text {
    if db.games.row((viewer.family_id, id)) is not none {
      any listed in result { listed.0 == id }
    }
  }

  db.games.all()
    .under(viewer.family_id)
    .to_list()
    .map(((key, saved)) => (key.1, trimmed_game(saved)))
}

spec fn is_saved_game(db: State, viewer: Viewer, id: Str, listed: Game) -> Bool {
  db.games.row((viewer.family_id, id)) is some(saved)
    and listed == Game { ..saved, name: listed.name }
    and listed.name == unicode.trim(saved.name)
}

pub fn game(db: State, viewer: Viewer, id: Str) -> Game {
  trimmed_game(
    db.games.get(viewer.key(id)) else fail calls.not_found("That game isn't on your shelf.")
  )
}

// ## Plays

// Newest first. Those on one date go by when they were recorded.
pub fn plays(db: State, viewer: Viewer) -> List<Recorded> {
  claim is_permutation(result, figures.saved_plays(db, viewer.family_id))
  claim figures.is_newest_first(result)
  claim every it in result {
    identical(figures.play_at(db, viewer.family_id, it.id), some(it.play))
  }

  oldest_first = db.plays.all()
    .under(viewer.family_id)
    .to_list()
    .map(((key, stored)) => Recorded { id: key.1, play: open_play(viewer, stored) })
  proof figures.are_the_saved_plays(oldest_first, db, viewer.family_id)
  oldest_first.sorted_by(it => (it.play.date, it.id[..])).reversed()
}

pub fn play(db: State, viewer: Viewer, id: Str) -> Play {
  claim if succeeds {
    identical(figures.play_at(db, viewer.family_id, id), some(result))
  }

  stored = db.plays.get(viewer.key(id))
    else fail calls.not_found("That play isn't there. A parent may have deleted it.")
  open_play(viewer, stored)
}

fn open_play(viewer: Viewer, stored: Private<Play>) -> Play {
  stored.read(viewer.reader) else panic("a play is saved under its own family")
}

// ## Marks
// The whole family may read a mark, but only its giver may change it. Their code can only give it.

pub fn mark(db: State, viewer: Viewer, play_id: Str, person_id: Str) -> Mark? {
  claim figures.mark_at(db, viewer.family_id, play_id, person_id)
    == if result is some(found) { Int(found.score) } else { 0 }

  stored = try db.marks.get((viewer.family_id, play_id, person_id))
  stored.read(viewer.reader) else panic("a mark is saved under its own family")
}

// Whether anyone has marked a play of this game.
pub fn has_marks(db: State, viewer: Viewer, game_id: Str) -> Bool {
  claim result == figures.is_marked(db, viewer.family_id, game_id)

  db.marks.all().under(viewer.family_id).keys().any(((_, play_id, giver)) => {
    db.plays.get(viewer.key(play_id)) is some(stored)
      and open_play(viewer, stored).result_for(giver)?.game_id == game_id
  })
}

// Whether that person has marked this play, and a parent has set their password since.
pub fn has_sealed_mark(db: State, viewer: Viewer, play_id: Str, person_id: Str) -> Bool {
  claim result
    == (figures.role_in(db, viewer.family_id, person_id) is not none
      and figures.is_sealed(db, viewer.family_id, play_id, person_id))

  mark(db, viewer, play_id, person_id) is some(given)
    and db.memberships.get(person_id) is some(giver)
    and giver.family_id == viewer.family_id
    and given.password_resets != giver.password_resets
}

pub fn check_own_mark_is_unsealed(db: State, viewer: Viewer, play_id: Str) {
  if has_sealed_mark(db, viewer, play_id, viewer.id) {
    fail calls.forbidden("Your mark for this play was sealed when a parent set your password.")
  }
}

// The key of the only mark that the viewer may change for this play, which is their own.
pub fn own_mark_key(db: State, viewer: Viewer, play_id: Str) -> (Text, Text, Text) {
  check_own_mark_is_unsealed(db, viewer, play_id)
  (viewer.family_id, play_id, viewer.id)
}

// Returns what that person would be marking, and refuses someone who didn't play.
pub fn result_to_mark(db: State, viewer: Viewer, play_id: Str, person_id: Str) -> Result {
  play(db, viewer, play_id).result_for(person_id)
    else fail calls.forbidden("Only those who played can mark this game.")
}

// What a mark that's given by this person's picture code would be for, and would be sealed by.
pub data MissingMark { result: Result, password_resets: Int }

pub fn missing_mark(db: State, viewer: Viewer, play_id: Str, person_id: Str) -> MissingMark {
  result = result_to_mark(db, viewer, play_id, person_id)
  if db.marks.has((viewer.family_id, play_id, person_id)) {
    fail calls.forbidden("That mark has been given. Only its giver's own account can change it.")
  }

  if db.memberships.get(person_id) is some(giver)
      and giver.family_id == viewer.family_id
      and giver.role.is_inside {
    return MissingMark { result, password_resets: giver.password_resets }
  }

  fail calls.forbidden("They've been removed from the family.")
}

// Refuses a change to a play if any of the players that it affects has marked it, apart from the
// viewer. The refusal names one of them.
pub fn check_others_have_not_marked(db: State, viewer: Viewer, play_id: Str, affected: [Text]) {
  others = affected.filter(id => id != viewer.id)

  // A sealed mark comes first, since it would be no use for the others to take theirs back.
  if others.first_where(id => has_sealed_mark(db, viewer, play_id, id)) is some(id) {
    name = person(db, viewer, id).name
    fail calls.forbidden(
      "That would change {name}'s mark. It was sealed when a parent set their password."
    )
  }

  if others.first_where(id => db.marks.has((viewer.family_id, play_id, id))) is some(id) {
    name = person(db, viewer, id).name
    fail calls.forbidden("That would change {name}'s mark. They have to take it back first.")
  }
}
