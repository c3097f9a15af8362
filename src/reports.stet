// What the marks add up to.
import calls
import server/backend { User }
import ../share/lineup
import ../share/records { Go, record_of }
import ./access { Person, Viewer }
import ./figures
import ./games { ShelfGame }
import ./history { ShownPlay }
import ./ranking { GameReport, PlayerRecord }
import ./state { Recorded, State }

pub data Placed { place: Int?, report: GameReport }

pub data Tonight { family: List<Person>, games: List<Placed>, is_parent: Bool }

// Ranks the games for everyone who isn't `away`.
export query tonight(user: User, db: State, away: Text) -> Tonight {
  viewer = access.viewer_for(db, user)
  family = current_family(db, viewer)
  players = family.filter(person => not lineup.is_away(away, person.id))
  on_offer = ranking.ranked(
    reports_for(db, viewer, players).filter(report => not report.details.is_put_away)
  )
  Tonight {
    family,
    games: on_offer.map(report => Placed { place: ranking.place_of(report, on_offer), report }),
    is_parent: viewer.is_parent(),
  }
}

pub data Shelf { games: List<GameReport>, may_edit: Bool }

// What the whole family thinks of each game.
export query shelf(user: User, db: State) -> Shelf {
  viewer = access.viewer_for(db, user)
  Shelf { games: reports_for(db, viewer, current_family(db, viewer)), may_edit: viewer.is_parent() }
}

const latest_count = 10

pub data AboutGame { report: GameReport, latest: List<ShownPlay>, may_edit: Bool }

export query about_game(user: User, db: State, id: Text) -> AboutGame {
  viewer = access.viewer_for(db, user)
  game = ShelfGame { id, details: games.Details(access.game(db, viewer, id)) }
  plays = plays_of(id, access.plays(db, viewer))
  AboutGame {
    report: report_for(db, viewer, game, current_family(db, viewer), plays),
    latest: plays[..min(latest_count, plays.size)].map(
      it => history.show(db, viewer, it.id, it.play)
    ),
    may_edit: viewer.is_parent(),
  }
}

// `games` has those that they've played, with the one that they most enjoy losing first.
pub data AboutPerson { overall: PlayerRecord, games: List<GameReport> }

export query about_person(user: User, db: State, id: Text) -> AboutPerson {
  viewer = access.viewer_for(db, user)
  person = access.people(db, viewer).first_where(it => it.id == id)
    else fail calls.not_found("They aren't in your family.")
  played = reports_for(db, viewer, [person])
    .filter(report => report.players.any(player => player.record.wins + player.record.losses > 0))
  AboutPerson {
    overall: player_record(db, viewer, person, access.plays(db, viewer)),
    games: ranking.ranked(played),
  }
}

// Each winner's record at the game, as it stood just after this play.
export query winners_after(user: User, db: State, play_id: Text) -> List<PlayerRecord> {
  claim if succeeds {
    figures.family_of(db, user.id) is some(family_id)
      and figures.play_at(db, family_id, play_id) is some(played)
      and every winner in result {
        figures.is_record(
          winner.record,
          db,
          family_id,
          winner.person_id,
          figures.up_to(
            figures.of_game(figures.saved_plays(db, family_id), played.game_id),
            Recorded { id: play_id, play: played },
          ),
        )
      }
  }

  viewer = access.viewer_for(db, user)
  play = access.play(db, viewer, play_id)
  all_plays = access.plays(db, viewer)
  of_game = plays_of(play.game_id, all_plays)
  position = of_game.find_where(it => it.id == play_id) else panic("it was just found")
  winners = access.people(db, viewer).filter(person => play.outcomes.get(person.id) == :won)
  so_far = of_game[position..]
  spec saved = figures.of_game(figures.saved_plays(db, viewer.family_id), play.game_id)
  proof figures.keep_one_game(all_plays, db, viewer.family_id, play.game_id)
  prove identical(of_game[position], Recorded { id: play_id, play })
  proof figures.rest_are_no_later(of_game, position, saved)
  spec saved_so_far = figures.up_to(saved, Recorded { id: play_id, play })
  records = winners.map(person => player_record(db, viewer, person, so_far))
  prove every winner in records {
    figures.is_record(winner.record, db, viewer.family_id, winner.person_id, saved_so_far)
  } by {
    figures.order_is_ignored(
      winner.record, db, viewer.family_id, winner.person_id, so_far, saved_so_far,
    )
  }

  records
}

fn current_family(db: State, viewer: Viewer) -> List<Person> {
  access.people(db, viewer).filter(person => person.role.is_inside)
}

// What these players think of each game, in the order of the games' names.
fn reports_for(db: State, viewer: Viewer, people: [Person]) -> List<GameReport> {
  all_plays = access.plays(db, viewer)
  games.shelf_games(db, viewer)
    .map(game => report_for(db, viewer, game, people, plays_of(game.id, all_plays)))
}

fn plays_of(game_id: Str, plays: [Recorded]) -> List<Recorded> {
  claim identical(result, figures.of_game(plays, game_id))
  claim if figures.is_newest_first(plays) { figures.is_newest_first(result) }

  plays.filter(it => it.play.game_id == game_id)
}

fn report_for(
  db: State,
  viewer: Viewer,
  game: ShelfGame,
  people: [Person],
  newest_first: [Recorded],
) -> GameReport {
  proved require figures.is_newest_first(newest_first)

  players = people.map(person => player_record(db, viewer, person, newest_first))
  GameReport {
    id: game.id,
    details: game.details,
    play_count: newest_first.size,
    last_played: newest_first.first()?.play.date,
    opinion: ranking.opinion_of(players.map(player => player.record)),
    players,
  }
}

// A play that they sat out neither adds to their run nor ends it.
fn player_record(
  db: State,
  viewer: Viewer,
  person: Person,
  newest_first: [Recorded],
) -> PlayerRecord {
  proved require figures.is_newest_first(newest_first)
  claim result.person_id == person.id and result.name == person.name
  claim figures.is_record(result.record, db, viewer.family_id, person.id, newest_first)

  goes = newest_first.filter_map(it => {
    outcome = try it.play.outcomes.get(person.id)
    some(Go { outcome, score: access.mark(db, viewer, it.id, person.id)?.score })
  })

  record = record_of(goes)
  prove goes == figures.goes_in(db, viewer.family_id, newest_first, person.id)
  proof figures.goes_add_up(db, viewer.family_id, newest_first, person.id, :lost)
  proof figures.goes_add_up(db, viewer.family_id, newest_first, person.id, :won)
  proof figures.run_is_counted(record.run, db, viewer.family_id, newest_first, person.id)
  PlayerRecord { person_id: person.id, name: person.name, record }
}
