// What the marks add up to.
import time
import server/backend { Now, User }
import ../share/lineup
import ../share/period { Period }
import ../share/records { Go, Record, record_of }
import ./access { Person, Viewer }
import ./figures
import ./games { ShelfGame }
import ./history { ShownPlay }
import ./ranking { GameReport, PlayerRecord }
import ./state { Recorded, State }

pub data Placed { place: Int?, report: GameReport }

pub data Tonight { family: List<Person>, games: List<Placed>, period: Period, is_parent: Bool }

// Ranks the games for everyone who isn't `away`, by the plays in that period.
export query tonight(
  user: User,
  db: State,
  now: Now,
  away: Text,
  period: Period = :all_time,
) -> Tonight {
  spec family_id = figures.family_of(db, user.id) else ""
  spec start = figures.start_of(period, time.date(now))
  claim succeeds == figures.is_admitted(db, user.id)
  claim if succeeds { result.period == period }

  // Each game's figures come from the period's marks by tonight's players, who each count once.
  claim if succeeds {
    every placed in result.games {
      figures.is_lineup(figures.player_ids(placed.report), db, family_id, away)
        and figures.is_report(placed.report, db, family_id, start)
    }
  }

  // Every game that isn't put away is there, once.
  claim if succeeds { result.games.all_distinct(placed => placed.report.id) }
  claim if succeeds {
    every id: Text {
      (db.games.row((family_id, id))?.is_put_away == false)
        == any placed in result.games { placed.report.id == id }
    }
  }

  // No game comes below one that it beats, and its place is one more than the number that beat it.
  claim if succeeds {
    every j, placed in result.games {
      (every i in 0..j { not figures.beats(placed.report, result.games[i].report) })
        and (placed.place is none) == (placed.report.opinion.losing is none)
        and if placed.place is some(place) {
          place == 1 + result.games.count(other => figures.beats(other.report, placed.report))
        }
    }
  }

  viewer = access.viewer_for(db, user)
  family = current_family(db, viewer)
  players = family.filter(person => not lineup.is_away(away, person.id))
  spec ids = players.map(person => person.id)
  prove players.all_distinct(person => person.id)
  prove figures.is_lineup(ids, db, family_id, away)
  since = period.first_day(time.date(now))
  on_shelf =
    reports_for(db, viewer, players, since).filter(report => not report.details.is_put_away)
  prove on_shelf.all_distinct(report => report.id)
  on_offer = ranking.ranked(on_shelf)
  proof permutation_distinct(on_offer, on_shelf, report => report.id)
  prove every report in on_offer { identical(figures.player_ids(report), ids) }

  Tonight {
    family,
    games: on_offer.map(report => Placed { place: ranking.place_of(report, on_offer), report }),
    period,
    is_parent: viewer.is_parent(),
  }
}

// However the marks of older plays differ between two servers, a game gets the same score and
// verdict from both. Its place goes by the scores alone.
pub proof fn older_marks_move_nothing(
  report: GameReport,
  db: State,
  other_report: GameReport,
  other: State,
  family_id: Str,
  since: time.Date,
) {
  spec plays = figures.saved_plays(db, family_id)

  require identical(plays, figures.saved_plays(other, family_id))
  require every it in plays {
    it.play.date < since or every id: Text {
      identical(db.marks.row((family_id, it.id, id)), other.marks.row((family_id, it.id, id)))
    }
  }

  require report.id == other_report.id
    and identical(figures.player_ids(report), figures.player_ids(other_report))
  require figures.is_report(report, db, family_id, some(since))
    and figures.is_report(other_report, other, family_id, some(since))

  claim report.opinion == other_report.opinion

  (ours, theirs) = (report.players, other_report.players)
  counted = figures.dated_from(figures.of_game(plays, report.id), some(since))
  prove every i in 0..ours.size {
    ours[i].record.losing == theirs[i].record.losing
      and ours[i].record.winning == theirs[i].record.winning
  } by {
    figures.same_totals(ours[i].record, db, other, family_id, ours[i].person_id, counted)
  }

  figures.same_opinion(
    report.opinion,
    ours.map(player => player.record),
    other_report.opinion,
    theirs.map(player => player.record),
  )
}

pub data Shelf { games: List<GameReport>, may_edit: Bool }

// What the whole family thinks of each game.
export query shelf(user: User, db: State) -> Shelf {
  spec family_id = figures.family_of(db, user.id) else ""
  claim if succeeds {
    every report in result.games {
      figures.is_whole_family(figures.player_ids(report), db, family_id)
        and figures.is_report(report, db, family_id, since: none)
    }
  }

  viewer = access.viewer_for(db, user)
  Shelf {
    games: reports_for(db, viewer, current_family(db, viewer), since: none),
    may_edit: viewer.is_parent(),
  }
}

const latest_count = 10

pub data AboutGame { report: GameReport, latest: List<ShownPlay>, may_edit: Bool }

export query about_game(user: User, db: State, id: Text) -> AboutGame {
  spec family_id = figures.family_of(db, user.id) else ""
  claim if succeeds {
    result.report.id == id
      and figures.is_whole_family(figures.player_ids(result.report), db, family_id)
      and figures.is_report(result.report, db, family_id, since: none)
  }

  viewer = access.viewer_for(db, user)
  game = ShelfGame { id, details: games.Details(access.game(db, viewer, id)) }
  plays = plays_of(id, access.plays(db, viewer))
  AboutGame {
    report: report_for(db, viewer, game, current_family(db, viewer), plays, since: none),
    latest: plays[..min(latest_count, plays.size)].map(
      it => history.show(db, viewer, it.id, it.play)
    ),
    may_edit: viewer.is_parent(),
  }
}

// `games` has those that they've played, with the one that they most enjoy losing first.
pub data AboutPerson { overall: PlayerRecord, games: List<GameReport> }

export query about_person(user: User, db: State, id: Text) -> AboutPerson {
  spec family_id = figures.family_of(db, user.id) else ""
  claim if succeeds {
    every report in result.games {
      report.players.size == 1
        and report.players[0].person_id == id
        and figures.is_report(report, db, family_id, since: none)
    }
  }

  claim if succeeds {
    figures.name_of(db, id) == result.overall.name
      and figures.is_record(
        result.overall.record,
        db,
        family_id,
        id,
        figures.saved_plays(db, family_id),
      )
  }

  viewer = access.viewer_for(db, user)
  person = access.person(db, viewer, id)
  played = reports_for(db, viewer, [person], since: none)
    .filter(report => report.players.any(player => player.record.wins + player.record.losses > 0))
  AboutPerson {
    overall: player_record(db, viewer, person, access.plays(db, viewer)),
    games: ranking.ranked(played),
  }
}

// Each winner's record at the game, as it stood just after this play.
export query winners_after(user: User, db: State, play_id: Text) -> List<PlayerRecord> {
  spec family_id = figures.family_of(db, user.id) else ""
  claim if succeeds {
    every winner in result {
      figures.has_won(db, family_id, play_id, winner.person_id)
        and figures.name_of(db, winner.person_id) == winner.name
        and figures.is_record_after(winner.record, db, family_id, winner.person_id, play_id)
    }
  }

  claim if succeeds {
    every id: Text {
      if figures.has_won(db, family_id, play_id, id)
          and figures.role_in(db, family_id, id) is some(:child | :parent | :removed) {
        any winner in result { winner.person_id == id }
      }
    }
  }

  viewer = access.viewer_for(db, user)
  play = access.play(db, viewer, play_id)
  winners = access.people(db, viewer).filter(person => play.outcomes.get(person.id) == :won)
  records_after(db, viewer, winners, Recorded { id: play_id, play })
}

fn records_after(
  db: State,
  viewer: Viewer,
  people: [Person],
  last: Recorded,
) -> List<PlayerRecord> {
  proved require identical(figures.play_at(db, viewer.family_id, last.id), some(last.play))
  claim result.size == people.size and every i, person in people {
    result[i].person_id == person.id and result[i].name == person.name
  }

  claim every player in result {
    figures.is_record_after(player.record, db, viewer.family_id, player.person_id, last.id)
  }

  all_plays = access.plays(db, viewer)
  of_game = plays_of(last.play.game_id, all_plays)
  position = of_game.find_where(it => it.id == last.id) else panic("it was just found")
  spec saved = figures.of_game(figures.saved_plays(db, viewer.family_id), last.play.game_id)
  proof figures.keep_one_game(all_plays, db, viewer.family_id, last.play.game_id)
  prove identical(of_game[position], last)
  proof figures.rest_are_no_later(of_game, position, saved)
  people.map(person => player_record(db, viewer, person, of_game[position..]))
}

fn current_family(db: State, viewer: Viewer) -> List<Person> {
  claim figures.is_whole_family(result.map(person => person.id), db, viewer.family_id)
  claim every person in result { figures.name_of(db, person.id) == person.name }

  access.people(db, viewer).filter(person => person.role.is_inside)
}

// What these players think of each game, in the order of the games' names.
fn reports_for(db: State, viewer: Viewer, people: [Person], since: time.Date?) -> List<GameReport> {
  proved require every person in people { figures.name_of(db, person.id) == person.name }
  claim result.all_distinct(report => report.id)
  claim every report in result {
    figures.is_report(report, db, viewer.family_id, since)
      and identical(figures.player_ids(report), people.map(person => person.id))
      and db.games.row((viewer.family_id, report.id))?.is_put_away == report.details.is_put_away
  }

  claim every id: Text {
    if db.games.row((viewer.family_id, id)) is not none {
      any report in result { report.id == id }
    }
  }

  all_plays = access.plays(db, viewer)
  games.shelf_games(db, viewer).map(game => {
    proof figures.keep_one_game(all_plays, db, viewer.family_id, game.id)
    report_for(db, viewer, game, people, plays_of(game.id, all_plays), since)
  })
}

fn plays_of(game_id: Str, plays: [Recorded]) -> List<Recorded> {
  claim identical(result, figures.of_game(plays, game_id))
  claim if figures.is_newest_first(plays) { figures.is_newest_first(result) }

  plays.filter(it => it.play.game_id == game_id)
}

fn plays_since(since: time.Date?, plays: [Recorded]) -> List<Recorded> {
  claim identical(result, figures.dated_from(plays, since))
  claim if figures.is_newest_first(plays) { figures.is_newest_first(result) }

  plays.filter(it => if since is some(first_day) { it.play.date >= first_day } else { true })
}

fn report_for(
  db: State,
  viewer: Viewer,
  game: ShelfGame,
  people: [Person],
  newest_first: [Recorded],
  since: time.Date?,
) -> GameReport {
  spec saved = figures.of_game(figures.saved_plays(db, viewer.family_id), game.id)
  proved require figures.is_newest_first(newest_first) and is_permutation(newest_first, saved)
  proved require figures.game_name(db, viewer.family_id, game.id) == game.details.name
  proved require every person in people { figures.name_of(db, person.id) == person.name }
  claim result.id == game.id and result.details == game.details
  claim identical(figures.player_ids(result), people.map(person => person.id))
  claim figures.is_report(result, db, viewer.family_id, since)

  counted = plays_since(since, newest_first)
  proof permutation_filter(newest_first, saved, it => not figures.is_older(it.play, since))
  players = people.map(person => record_since(db, viewer, person, newest_first, since))

  GameReport {
    id: game.id,
    details: game.details,
    play_count: counted.size,
    last_played: counted.first()?.play.date,
    opinion: ranking.opinion_of(players.map(player => player.record)),
    players,
  }
}

// Only a loss ends a run, so it may go back further than the plays that count.
fn record_since(
  db: State,
  viewer: Viewer,
  person: Person,
  newest_first: [Recorded],
  since: time.Date?,
) -> PlayerRecord {
  proved require figures.is_newest_first(newest_first)
  claim result.person_id == person.id and result.name == person.name
  claim figures.has_totals(
    result.record,
    db,
    viewer.family_id,
    person.id,
    figures.dated_from(newest_first, since),
  )
  claim figures.has_run(result.record, person.id, newest_first)

  all_time = player_record(db, viewer, person, newest_first)
  if since is none { return all_time }
  recent = player_record(db, viewer, person, plays_since(since, newest_first))
  PlayerRecord { ..recent, record: Record { ..recent.record, run: all_time.record.run } }
}

// A play that they sat out neither adds to their run nor ends it.
fn player_record(
  db: State,
  viewer: Viewer,
  person: Person,
  newest_first: [Recorded],
) -> PlayerRecord {
  proved require figures.is_newest_first(newest_first)
  claim result.person_id == person.id and result.name == person.name
  claim figures.is_record(result.record, db, viewer.family_id, person.id, newest_first)

  goes = newest_first.filter_map(it => {
    outcome = try it.play.outcomes.get(person.id)
    some(Go { outcome, score: access.mark(db, viewer, it.id, person.id)?.score })
  })

  record = record_of(goes)
  prove goes == figures.goes_in(db, viewer.family_id, newest_first, person.id)
  proof figures.goes_add_up(db, viewer.family_id, newest_first, person.id, :lost)
  proof figures.goes_add_up(db, viewer.family_id, newest_first, person.id, :won)
  proof figures.run_is_counted(record.run, db, viewer.family_id, newest_first, person.id)
  PlayerRecord { person_id: person.id, name: person.name, record }
}
