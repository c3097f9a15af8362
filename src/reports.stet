// What the marks add up to.
import server/backend { User }
import ../share/lineup
import ../share/records { Go, record_of }
import ./access { Person, Viewer }
import ./games
import ./ranking { GameReport, PlayerRecord }
import ./state { Play, State }

pub data Placed { place: Int?, report: GameReport }

pub data Tonight { family: List<Person>, games: List<Placed>, is_parent: Bool }

// Ranks the games for everyone who isn't `away`.
export query tonight(user: User, db: State, away: Text) -> Tonight {
  viewer = access.viewer_for(db, user)
  family = current_family(db, viewer)
  players = family.filter(person => not lineup.is_away(away, person.id))
  on_offer = ranking.ranked(
    reports_for(db, viewer, players).filter(report => not report.details.is_put_away)
  )
  Tonight {
    family,
    games: on_offer.map(report => Placed { place: ranking.place_of(report, on_offer), report }),
    is_parent: viewer.is_parent(),
  }
}

// Each winner's record at the game, as it stood just after this play.
export query winners_after(user: User, db: State, play_id: Text) -> List<PlayerRecord> {
  viewer = access.viewer_for(db, user)
  play = access.play(db, viewer, play_id)
  of_game = access.plays(db, viewer).filter(((_, other)) => other.game_id == play.game_id)
  position = of_game.find_where(((id, _)) => id == play_id) else panic("it was just found")
  winners = access.people(db, viewer).filter(person => play.outcomes.get(person.id) == :won)
  winners.map(person => player_record(db, viewer, person, of_game[position..]))
}

fn current_family(db: State, viewer: Viewer) -> List<Person> {
  access.people(db, viewer).filter(person => person.role.is_inside)
}

// What these players think of each game, in the order of the games' names.
fn reports_for(db: State, viewer: Viewer, people: [Person]) -> List<GameReport> {
  all_plays = access.plays(db, viewer)
  games.shelf_games(db, viewer).map(game => {
    plays = all_plays.filter(((_, play)) => play.game_id == game.id)
    players = people.map(person => player_record(db, viewer, person, plays))
    GameReport {
      id: game.id,
      details: game.details,
      play_count: plays.size,
      last_played: plays.first()?.1.date,
      opinion: ranking.opinion_of(players.map(player => player.record)),
      players,
    }
  })
}

// A play that they sat out neither adds to their run nor ends it.
fn player_record(
  db: State,
  viewer: Viewer,
  person: Person,
  newest_first: [(Text, Play)],
) -> PlayerRecord {
  goes = newest_first.filter_map(((id, play)) => {
    outcome = try play.outcomes.get(person.id)
    some(Go { outcome, score: access.mark(db, viewer, id, person.id)?.score })
  })

  PlayerRecord { person_id: person.id, name: person.name, record: record_of(goes) }
}
