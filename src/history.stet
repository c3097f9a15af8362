// The plays that have been recorded, as the family sees them.
import time
import server/backend { User }
import ../share/marking { Outcome, Score }
import ./access { Viewer }
import ./family
import ./figures
import ./marks { Ballot }
import ./plays { Entry }
import ./state { Play, State }

// `given_on` names the owner of the device, if the mark was given on someone else's.
pub data Seat { key person_id: Text, name: Text, outcome: Outcome, score: Score?, given_on: Text? }

pub data ShownPlay {
  key id: Text,
  game_id: Text,
  game_name: Text,
  date: time.Date,
  seats: List<Seat>,
}

pub fn show(db: State, viewer: Viewer, id: Str, play: Play) -> ShownPlay {
  proved require identical(figures.play_at(db, viewer.family_id, id), some(play))
  claim if succeeds {
    result.id == id and figures.game_name(db, viewer.family_id, play.game_id) == result.game_name
  }

  // A mark is shown beside the name of whoever gave it, and on their side of the play.
  claim if succeeds {
    every seat in result.seats {
      figures.name_of(db, seat.person_id) == seat.name
        and play.outcomes.get(seat.person_id) == seat.outcome
        and figures.mark_at(db, viewer.family_id, id, seat.person_id)
          == if seat.score is some(score) { Int(score) } else { 0 }
    }
  }

  claim if succeeds {
    every seat in result.seats {
      seat.given_on
        == if figures.given_on(db, viewer.family_id, id, seat.person_id) is some(owner_id) {
          figures.name_of(db, owner_id)
        } else {
          none
        }
    }
  }

  people = access.people(db, viewer)
  seats = people.filter_map(person => {
    outcome = try play.outcomes.get(person.id)
    mark = access.mark(db, viewer, id, person.id)
    given_on = mark?.given_on.map(owner_id => family.name_in(people, owner_id))
    some(Seat { person_id: person.id, name: person.name, outcome, score: mark?.score, given_on })
  })

  game_name = access.game(db, viewer, play.game_id).name
  ShownPlay { id, game_id: play.game_id, game_name, date: play.date, seats }
}

const page_size = 20

pub data HistoryPage { plays: List<ShownPlay>, number: Size, page_count: Size, may_record: Bool }

// Newest first. A number that's out of range gets the nearest page.
export query page(user: User, db: State, number: Int) -> HistoryPage {
  viewer = access.viewer_for(db, user)
  recorded = access.plays(db, viewer)
  page_count = max(1, recorded.size.ceil_div(page_size))
  nearest = number.clamp(1, page_count)
  on_page = recorded[(nearest - 1) * page_size..min(nearest * page_size, recorded.size)]
  HistoryPage {
    plays: on_page.map(it => show(db, viewer, it.id, it.play)),
    number: nearest,
    page_count,
    may_record: viewer.is_parent(),
  }
}

// `ballot` is none for someone who didn't play.
pub data PlayDetail { play: ShownPlay, entry: Entry, ballot: Ballot?, may_correct: Bool }

export query detail(user: User, db: State, id: Text) -> PlayDetail {
  viewer = access.viewer_for(db, user)
  play = access.play(db, viewer, id)
  PlayDetail {
    play: show(db, viewer, id, play),
    entry: Entry(play),
    ballot: marks.ballot(db, viewer, id, play),
    may_correct: viewer.is_parent(),
  }
}
