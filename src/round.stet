// Passing one browser round the table. Meanwhile `routes.identify` keeps it from every other file's
// exports. Anyone may be holding it, so nothing here may show a mark, or trust it to be its owner.
import calls
import server/backend { After, Password, Request, Tx, User }
import ../share/pictures { CodeStatus }
import ./access { Viewer }
import ./browsers
import ./marks { Question }
import ./state { Round, State, database }

export mutation start(_user: User, play_id: Text) -> After<Start, ()> {
  After(Start { browser: browsers.current(), play_id })
}

pub type Start { browser: Text, play_id: Text }

pub Start is backend.Change {
  fn save(self, user: User, edit db: State, edit _tx: Tx) {
    viewer = access.viewer_for(db, user)
    _ = access.play(db, viewer, @play_id)
    if access.round_of(db, user, @browser) is not none {
      fail calls.forbidden("This device is already being passed round.")
    }

    db.rounds.insert((user.id, @browser), Round { play_id: @play_id })
  }
}

// ## What it shows

pub data Player { key id: Text, name: Text, question: Question, has_marked: Bool, code: CodeStatus }

pub data RoundPlay = open(game_name: Text, players: List<Player>) | deleted | owner_removed

pub data ShownRound { owner_name: Text, owner_code: CodeStatus, play: RoundPlay }

export query show(request: Request, user: User) -> ShownRound {
  browser = browsers.current()
  database.read(request, db => shown_round(db, user, browser))
}

fn shown_round(db: State, user: User, browser: Str) -> ShownRound {
  round = access.open_round(db, user, browser)
  owner_name = access.own_name(db, user)
  owner_code = access.own_code_status(db, user)
    else return ShownRound { owner_name, owner_code: :missing, play: :owner_removed }
  ShownRound { owner_name, owner_code, play: round_play(db, access.viewer_for(db, user), round) }
}

fn round_play(db: State, viewer: Viewer, round: Round) -> RoundPlay {
  play = access.play(db, viewer, round.play_id) catch _ { return :deleted }
  game_name = access.game(db, viewer, play.game_id).name
  players = access.people(db, viewer).filter_map(person => some(Player {
    id: person.id,
    name: person.name,
    question: Question {
      play_id: round.play_id,
      game_name,
      result: try play.result_for(person.id),
    },
    has_marked: access.mark(db, viewer, round.play_id, person.id) is not none,
    code: access.code_status(db, viewer, person.id),
  }))

  :open(game_name, players)
}

// ## Ending it

// This works for an owner who has no code, or who has been removed since the round began.
export mutation end_by_password(
  request: Request,
  user: User,
  password: Password,
) -> After<EndByPassword, ()> {
  claim if succeeds { backend.confirm_password returned _ }

  browser = browsers.current()
  _ = access.open_round(database.state(), user, browser)
  backend.confirm_password(request, user, password, database)
  After(EndByPassword { browser })
}

pub type EndByPassword { browser: Text }

pub EndByPassword is backend.Change {
  fn save(self, user: User, edit db: State, edit _tx: Tx) {
    _ = access.open_round(db, user, @browser)
    db.rounds.remove((user.id, @browser))
  }
}
