// The pieces that screens use to show what people think of a game.
import icons { Icon }
import locale
import ../../share/averages { Average, average_text }
import ../../share/marking { Outcome }
import ../../share/period { Period }
import ../../share/records { Record }
import ../../src/games { Details }
import ../../src/ranking { PlayerRecord, Verdict }
import ./warnings { warnings_for }

pub table verdict_label(verdict: Verdict) -> Str {
  :fun_to_lose     => "Fun even when you lose"
  :okay_to_lose    => "Okay to lose"
  :only_for_winner => "Fun only for the winner"
  :no_fun_to_lose  => "No fun to lose"
  :unknown         => "No losing marks yet"
}

table verdict_tone(verdict: Verdict) -> Literal {
  :fun_to_lose              => "success"
  :only_for_winner          => "warning"
  :no_fun_to_lose           => "danger"
  :okay_to_lose or :unknown => ""
}

pub view VerdictBadge(verdict: Verdict) {
  <span class="badge {verdict_tone(verdict)}">{verdict_label(verdict)}</span>
}

// Such as "Played 3 times · 20 minutes · Up to 4 players".
pub fn game_facts(details: Details, play_count: Int, period: Period = :all_time) -> Text {
  var facts: List<Text> = [
    match play_count {
      0 if period == :last_12_months => "Not played in the last 12 months"
      0 => "Not played yet"
      1 => "Played once"
      else => "Played {play_count} times"
    },
  ]
  if details.minutes is some(minutes) { facts.push(minutes.with_noun("minute", "minutes")) }
  if details.max_players is some(most) { facts.push("Up to {most.with_noun("player", "players")}") }
  facts.join(" · ")
}

// A losing average above a winning one, so that the gap between them shows.
pub view MarkBars(losing: Average?, winning: Average?) {
  <dl class="bars">
    <dt>"Losing"</dt>
    <dd><Bar average={losing} side={:lost}/></dd>
    <dt>"Winning"</dt>
    <dd><Bar average={winning} side={:won}/></dd>
  </dl>
}

pub view Bar(average: Average?, side: Outcome) {
  <span class="bar {side.name}">
    <span class="track">
      if average is some(hundredths) { <span class="fill" style.width="{hundredths / 5}%"></span> }
    </span>
    <b>{average_text(average)}</b>
  </span>
}

// One person at one game, as a row of a list. `children` says which.
pub view RecordRow(record: Record, children: view()) {
  <li>
    <div>
      children()
      <small>"Lost {record.losses}, won {record.wins}"</small>
    </div>
    <MarkBars losing={record.losing.average()} winning={record.winning.average()}/>
  </li>
}

pub view Stat(label: Str, figure: Str, note: Str, ...dd) {
  <div><dt>{label}</dt><dd ...>{figure}</dd><dd>{note}</dd></div>
}

// Draws nothing unless someone has a long run.
pub view RunWarnings(game_name: Str, players: List<PlayerRecord>) {
  for warning in warnings_for(players) {
    verb = if warning.names.size == 1 { "has" } else { "have" }
    <p class="alert warning run-warning">
      <Icon name={icons.flame}/>
      <span>
        "{locale.list(warning.names)} {verb} won {game_name} {warning.wins} times running."
      </span>
    </p>
  }
}
