// Passing one browser round the table. Meanwhile `routes.identify` keeps it from every other file's
// exports. Anyone may be holding it, so nothing here may show a mark, or trust it to be its owner.
import calls { Seen }
import server/backend { After, Password, Request, Tx, User }
import server/private_rows { Private }
import ../share/marking { Score, corrected_notice }
import ../share/pictures { CodeStatus, Pictures }
import ./access { Viewer }
import ./browsers
import ./figures
import ./marks { Question }
import ./state { Mark, Round, State, database }

export mutation start(_user: User, play_id: Text) -> After<Start, ()> {
  After(Start { browser: browsers.current(), play_id })
}

pub type Start { browser: Text, play_id: Text }

pub Start is backend.Change {
  fn save(self, user: User, edit db: State, edit _tx: Tx) {
    claim if succeeds { db.rounds.row((user.id, @browser))?.play_id == @play_id }

    if access.round_of(db, user, @browser) is not none {
      fail calls.forbidden("This device is already being passed round.")
    }

    _ = access.play(db, access.viewer_for(db, user), @play_id)
    db.rounds.insert((user.id, @browser), Round { play_id: @play_id })
  }
}

// ## What it shows

pub data Player { key id: Text, name: Text, question: Question, has_marked: Bool, code: CodeStatus }

pub data RoundPlay = open(game_name: Text, players: List<Player>) | deleted | owner_removed

pub data ShownRound { owner_name: Text, owner_code: CodeStatus, play: RoundPlay }

export query show(request: Request, user: User) -> ShownRound {
  browser = browsers.current()
  database.read(request, db => shown_round(db, user, browser))
}

fn shown_round(db: State, user: User, browser: Str) -> ShownRound {
  round = access.open_round(db, user, browser)
  owner_name = access.own_name(db, user)
  owner_code = access.own_code_status(db, user)
    else return ShownRound { owner_name, owner_code: :missing, play: :owner_removed }
  ShownRound { owner_name, owner_code, play: round_play(db, access.viewer_for(db, user), round) }
}

fn round_play(db: State, viewer: Viewer, round: Round) -> RoundPlay {
  play = access.play(db, viewer, round.play_id) catch _ { return :deleted }
  game_name = access.game(db, viewer, play.game_id).name
  players = access.people(db, viewer).filter_map(person => some(Player {
    id: person.id,
    name: person.name,
    question: Question {
      play_id: round.play_id,
      game_name,
      result: try play.result_for(person.id),
    },
    has_marked: access.mark(db, viewer, round.play_id, person.id) is not none,
    code: access.code_status(db, viewer, person.id),
  }))

  :open(game_name, players)
}

// ## Giving a mark

// A wrong try has to be saved, so it's an answer and not a refusal.
pub type Answer = right | wrong

// Whatever else could refuse the call has to come before this, or it would give the code away.
fn try_code(edit db: State, viewer: Viewer, person_id: Str, pictures: Pictures) -> Answer {
  var code = access.code_to_try(db, viewer, person_id)
  is_right = code.attempt(pictures)
  db.codes.put(person_id, code)
  if is_right { :right } else { :wrong }
}

// The answer is true, and that person's count is cleared or goes up by one. No other code changes.
spec fn is_counted(
  before: State,
  after: State,
  person_id: Str,
  pictures: Pictures,
  answer: Answer,
) -> Bool {
  before.codes.row(person_id) is some(was)
    and after.codes.row(person_id) is some(now)
    and (answer == :right) == was.matches(pictures)
    and now.is_same_choice(was)
    and now.wrong_tries == (if answer == :right { 0 } else { was.wrong_tries + 1 })
    and after.codes.differs_only_at(before.codes, person_id)
}

export mutation give(
  _user: User,
  person_id: Text,
  seen: Seen<Question>,
  score: Score,
  pictures: Pictures,
) -> After<Turn, Answer> {
  After(Turn { browser: browsers.current(), person_id, seen, score, pictures })
}

pub type Turn {
  browser: Text,
  person_id: Text,
  seen: Seen<Question>,
  score: Score,
  pictures: Pictures,
}

pub Turn is backend.Change {
  fn save(self, user: User, edit db: State, edit _tx: Tx) -> Answer {
    spec family_id = figures.family_of(old db, user.id) else ""
    spec asked = @seen.value

    // The pictures have no part in whether it's refused.
    claim succeeds
      == ((old db).rounds.row((user.id, @browser))?.play_id == asked.play_id
        and figures.is_admitted(old db, user.id)
        and figures.play_at(old db, family_id, asked.play_id)?.result_for(@person_id)
          == asked.result
        and figures.game_name(old db, family_id, asked.result.game_id) == asked.game_name
        and (old db).marks.row((family_id, asked.play_id, @person_id)) is none
        and figures.has_working_code(old db, family_id, @person_id))
    claim if succeeds { is_counted(old db, db, @person_id, @pictures, result) }
    claim if succeeds {
      figures.mark_at(db, family_id, asked.play_id, @person_id)
        == if result == :right { Int(@score) } else { 0 }
    }

    claim db.marks.differs_only_at(old db.marks, (family_id, asked.play_id, @person_id))
    claim identical(db.rounds, old db.rounds)

    play_id = access.open_round(db, user, @browser).play_id
    viewer = access.viewer_for(db, user)
    missing = access.missing_mark(db, viewer, play_id, @person_id)
    @seen.check_unchanged(
      marks.question_for(db, viewer, play_id, missing.result),
      message: corrected_notice,
    )

    if try_code(edit db, viewer, @person_id, @pictures) == :wrong { return :wrong }
    db.marks.insert((viewer.family_id, play_id, @person_id), Private(viewer.family_id, Mark {
      score: @score,
      password_resets: missing.password_resets,
      given_on: if @person_id == viewer.id { none } else { viewer.id },
    }))

    :right
  }
}

// ## Ending it

export mutation end_by_code(_user: User, pictures: Pictures) -> After<EndByCode, Answer> {
  After(EndByCode { browser: browsers.current(), pictures })
}

pub type EndByCode { browser: Text, pictures: Pictures }

pub EndByCode is backend.Change {
  fn save(self, user: User, edit db: State, edit _tx: Tx) -> Answer {
    spec family_id = figures.family_of(old db, user.id) else ""
    claim succeeds
      == ((old db).rounds.row((user.id, @browser)) is not none
        and figures.is_admitted(old db, user.id)
        and figures.has_working_code(old db, family_id, user.id))
    claim if succeeds { is_counted(old db, db, user.id, @pictures, result) }
    claim if succeeds {
      (db.rounds.row((user.id, @browser)) is none) == (result == :right)
    }

    claim db.rounds.differs_only_at(old db.rounds, (user.id, @browser))

    _ = access.open_round(db, user, @browser)
    answer = try_code(edit db, access.viewer_for(db, user), user.id, @pictures)
    if answer == :right { db.rounds.remove((user.id, @browser)) }
    answer
  }
}

// This works for an owner who has no code, or who has been removed since the round began.
export mutation end_by_password(
  request: Request,
  user: User,
  password: Password,
) -> After<EndByPassword, ()> {
  claim if succeeds { backend.confirm_password returned _ }

  browser = browsers.current()
  _ = access.open_round(database.state(), user, browser)
  backend.confirm_password(request, user, password, database)
  After(EndByPassword { browser })
}

pub type EndByPassword { browser: Text }

pub EndByPassword is backend.Change {
  fn save(self, user: User, edit db: State, edit _tx: Tx) {
    _ = access.open_round(db, user, @browser)
    db.rounds.remove((user.id, @browser))
  }
}
