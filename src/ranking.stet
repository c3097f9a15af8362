// How games are scored and put in order for a group of players.
import time
import ../share/averages { Average, fair_average, have_same_average }
import ../share/records { Record }
import ./figures
import ./games { Details }

pub data PlayerRecord { key person_id: Text, name: Text, record: Record }

pub type Verdict = fun_to_lose | okay_to_lose | only_for_winner | no_fun_to_lose | unknown

// What a group of players thinks of a game. `heard` is how many of them have marked a loss at it.
pub data Opinion { losing: Average?, winning: Average?, heard: Size, verdict: Verdict }

pub fn opinion_of(records: [Record]) -> Opinion {
  claim figures.is_opinion(result, records)

  losing = fair_average(records.map(record => record.losing))
  winning = fair_average(records.map(record => record.winning))
  heard = records.count(record => record.losing.count > 0)
  Opinion { losing, winning, heard, verdict: verdict_for(losing, winning) }
}

// A game's score depends on nothing but each player's average losing mark. So neither their winning
// marks nor how often they've played can move it.
pub proof fn only_losing_averages_count(records: [Record], others: [Record]) {
  require records.size == others.size
  require every i in 0..records.size { have_same_average(records[i].losing, others[i].losing) }
  claim opinion_of(records).losing == opinion_of(others).losing

  averages.only_averages_count(
    records.map(record => record.losing),
    others.map(record => record.losing),
  )
}

// An average from here up is nearer to "Fun" than to "Okay".
const fun = 350
const okay = 300

fn verdict_for(losing: Average?, winning: Average?) -> Verdict {
  claim (result == :only_for_winner)
    == (losing is some(lost) and winning is some(won) and lost < 300 and won >= 350)

  // However much its winners love it, a game that its losers dislike is never recommended.
  claim if result is :fun_to_lose | :okay_to_lose { losing is some(lost) and lost >= 300 }

  when_lost = losing else return :unknown
  if when_lost >= fun { return :fun_to_lose }
  if when_lost >= okay { return :okay_to_lose }
  if winning is some(when_won) and when_won >= fun { :only_for_winner } else { :no_fun_to_lose }
}

// `play_count` and `last_played` are for the whole family, and the rest for the chosen players.
pub data GameReport {
  key id: Text,
  details: Details,
  play_count: Size,
  last_played: time.Date?,
  players: List<PlayerRecord>,
  opinion: Opinion,
}

// A game with no losing marks scores 0, so it comes after every game that has one.
fn GameReport.score(self) -> Int {
  if @opinion.losing is some(average) { average } else { 0 }
}

// Best first. Of two that tie, the one that more players have marked comes first, and otherwise
// they stay in the order that they came in.
pub fn ranked(reports: [GameReport]) -> List<GameReport> {
  claim is_permutation(result, reports)
  claim every j in 0..result.size {
    every i in 0..j { not figures.beats(result[j], result[i]) }
  }

  reports.sorted_by(report => (-report.score(), -Int(report.opinion.heard)))
}

// Games that tie share a place, and one with no losing marks has none.
pub fn place_of(report: GameReport, among: [GameReport]) -> Int? {
  claim (result is none) == (report.opinion.losing is none)
  claim if result is some(place) {
    place == 1 + among.count(other => figures.beats(other, report))
  }

  if report.opinion.losing is none { return none }
  1 + among.count(other => other.score() > report.score())
}
