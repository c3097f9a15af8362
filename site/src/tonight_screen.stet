// The first screen ranks the games for whoever is playing tonight.
import avatar { Avatar }
import icons { Icon }
import ../../share/averages { average_text }
import ../../share/lineup
import ../../share/period { Period }
import ../../share/pictures { locked_notice }
import ../../src/account
import ../../src/marks
import ../../src/ranking { GameReport, PlayerRecord }
import ../../src/reports { Tonight }
import ./layout { Shell }
import ./mark_views { BallotCard, Face }
import ./report_views { MarkBars, RunWarnings, VerdictBadge, game_facts }

view TonightScreen(edit away: Text = "", edit period: Period = :all_time) at "/" in Shell {
  live tonight = await Server.reports.tonight(@away, @period)
  live owed = await Server.marks.owed()
  live code_status = await Server.account.my_code_status()

  if @code_status == :locked {
    <p class="alert warning">
      <span>
        "{locked_notice} "
        <a href="/account">"Choose it again"</a>
        " to use it."
      </span>
    </p>
  }

  // The card has no key, so that it notices when another play takes its place.
  if @owed.first() is some(ballot) {
    <BallotCard ballot={ballot} others={@owed.size - 1}/>
  }
  <header class="tonight">
    <hgroup>
      <h1>"What shall we play tonight?"</h1>
      <p>
        <span class="wide-only">"Ranked by how much these players have enjoyed losing."</span>
        <span class="narrow-only">"Ranked by the losers."</span>
        " Tap anyone who isn't here."
      </p>
    </hgroup>
    if @tonight.is_parent {
      <a class="button primary" href="/record?away={@away}">
        <Icon name={icons.plus}/>"Record a play"
      </a>
    }
  </header>
  <div class="row choices">
    <div class="chips lineup" role="group" aria-label="Tonight's players">
      for person in @tonight.family {
        is_playing = not lineup.is_away(@away, person.id)
        <button
          aria-label="{person.name} is playing"
          aria-pressed={is_playing}
          on.click={@away = lineup.toggled(@away, person.id)}
        >
          <Avatar name={person.name}/>
          {person.name}
          <Icon name={if is_playing { icons.check } else { icons.plus }}/>
        </button>
      }
    </div>
    <div class="segmented" role="group" aria-label="Which plays count">
      for choice in Period.all {
        <button aria-pressed={choice == @period} on.click={@period = choice}>{choice.label}</button>
      }
    </div>
  </div>
  if @tonight.games.is_empty() {
    <FirstSteps is_parent={@tonight.is_parent}/>
  } else if @tonight.family.all(person => lineup.is_away(@away, person.id)) {
    <p class="empty">"Choose who is playing, and the games will be ranked for them."</p>
  } else {
    <Suggestions tonight={@tonight} away={@away}/>
  }
}

view FirstSteps(is_parent: Bool) {
  <section class="card stack">
    <h2>"There are no games to rank yet"</h2>
    if is_parent {
      <ol class="stack">
        <li>
          <a href="/family">"Invite your family"</a> ", so that everyone can give their own marks."
        </li>
        <li><a href="/games">"Put your games on the shelf"</a> "."</li>
        <li>"Play one, and " <a href="/record">"record who won"</a> "."</li>
      </ol>
    } else {
      <p>"Once a parent has recorded a game that you played, you can give it your mark here."</p>
    }
  </section>
}

// Its words go by the reply's period, since the old reply stays on the screen until the next one
// comes.
view Suggestions(tonight: Tonight, away: Str) {
  live all_reports = tonight.games.map(placed => placed.report)

  <div class="with-aside">
    <div class="stack">
      for report in @all_reports {
        <RunWarnings game_name={report.details.name} players={report.players}/>
      }
      if tonight.games.all(placed => placed.place is none) {
        <p class="empty">
          match tonight.period {
            :all_time => "A game is ranked once one of these players has lost at it and given a mark."
            :last_12_months => "A game is ranked once one of these players has lost at it in the last 12 months, and given a mark."
          }
        </p>
      }
      <ol class="ranking">
        for placed in tonight.games key placed.report.id {
          place = placed.place else continue
          <RankedGame place={place} report={placed.report}>
            if tonight.is_parent {
              <a
                class="button small"
                href="/record?game={placed.report.id}&away={away}"
                aria-label="We played {placed.report.details.name}"
              >
                "We played it"
              </a>
            }
          </RankedGame>
        }
      </ol>
    </div>
    <aside class="stack">
      <OnlyForWinners
        listed={@all_reports.filter(report => report.opinion.verdict == :only_for_winner)}
        period={tonight.period}
      />
      <Unranked
        listed={@all_reports.filter(report => report.opinion.verdict == :unknown)}
        period={tonight.period}
      />
    </aside>
  </div>
}

view RankedGame(place: Int, report: GameReport, children: view()) {
  live player_count = report.players.size

  <li class="card" class.top-pick={place == 1 and report.opinion.verdict == :fun_to_lose}>
    <span class="place">{place}</span>
    <div class="about">
      <div class="row">
        <h3><a href="/games/{report.id}">{report.details.name}</a></h3>
        <VerdictBadge verdict={report.opinion.verdict}/>
        if report.players.any(player => player.record.has_long_run()) {
          <span class="badge warning"><Icon name={icons.flame}/>"Same winner lately"</span>
        }
        if report.details.max_players is some(most) and most < @player_count {
          <span class="badge danger">"Too many of you"</span>
        }
      </div>
      <small class="muted">{game_facts(report.details, report.play_count)}</small>
    </div>
    <p class="figure">
      <b>{average_text(report.opinion.losing)}</b>
      <small>"{report.opinion.heard} of {@player_count} counted"</small>
    </p>
    <div class="row voices">
      <span class="chips">
        for player in report.players { <LosingChip player={player}/> }
      </span>
      children()
    </div>
  </li>
}

view LosingChip(player: PlayerRecord) {
  live average = player.record.losing.average()

  <span class="seat-chip" class.unheard={@average is none}>
    if @average is some(hundredths) { <Face score={(hundredths + 50) / 100}/> }
    "{player.name} "
    <b>{average_text(@average)}</b>
  </span>
}

view OnlyForWinners(listed: List<GameReport>, period: Period) {
  <section class="card only-for-winners">
    <h2><Icon name={icons.crown} class="won"/>"Fun only for the winner"</h2>
    if listed.is_empty() {
      <p class="muted">
        match period {
          :all_time => "None so far, for these players."
          :last_12_months => "None in the last 12 months, for these players."
        }
      </p>
    }
    <ul class="list">
      for report in listed {
        <li>
          <div>
            <a href="/games/{report.id}">{report.details.name}</a>
            <MarkBars losing={report.opinion.losing} winning={report.opinion.winning}/>
          </div>
        </li>
      }
    </ul>
  </section>
}

view Unranked(listed: List<GameReport>, period: Period) {
  if not listed.is_empty() {
    <section class="card unranked">
      <h2><Icon name={icons.sparkles} class="lost"/>"Worth a try"</h2>
      <p class="muted">
        match period {
          :all_time => "Nobody here has marked a loss at these games yet."
          :last_12_months => "Nobody here has a losing mark for these games from a play in the last 12 months."
        }
      </p>
      <ul class="list">
        for report in listed {
          <li>
            <div>
              <a href="/games/{report.id}">{report.details.name}</a>
              <small>{game_facts(report.details, report.play_count, period)}</small>
            </div>
          </li>
        }
      </ul>
    </section>
  }
}
