// One game: what each person thinks of losing it and of winning it, and its latest plays.
import icons { Icon }
import locale
import ../../share/averages { average_text }
import ../../src/ranking { GameReport }
import ../../src/reports
import ./game_forms { EditGameDialog }
import ./history_screen { PlayList }
import ./layout { Shell }
import ./report_views { RecordRow, RunWarnings, Stat, VerdictBadge, game_facts }

view GameScreen(id: Text) at "/games/{id}" in Shell {
  live about = await Server.reports.about_game(id)
  live report = @about.report
  var is_editing = false

  <title>{@report.details.name}</title>
  <header>
    <hgroup>
      <h1>{@report.details.name}</h1>
      <p class="row">
        <VerdictBadge verdict={@report.opinion.verdict}/>
        if @report.details.is_put_away { <span class="badge">"Put away"</span> }
        {game_facts(@report.details, @report.play_count)}
      </p>
    </hgroup>
    if @about.may_edit {
      <button on.click={@is_editing = true}><Icon name={icons.pencil}/>"Edit"</button>
      <a class="button primary" href="/record?game={id}">
        <Icon name={icons.plus}/>"Record a play"
      </a>
    }
  </header>
  <RunWarnings game_name={@report.details.name} players={@report.players}/>
  <GameStats report={@report}/>
  <section class="card">
    <h2>"Person by person"</h2>
    <ul class="list records">
      for player in @report.players {
        <RecordRow record={player.record}>
          <a href="/family/{player.person_id}">{player.name}</a>
        </RecordRow>
      }
    </ul>
  </section>
  <section class="card">
    <h2>"Latest plays"</h2>
    <PlayList plays={@about.latest}/>
  </section>
  if @is_editing {
    <EditGameDialog id={id} details={@report.details} on.close={@is_editing = false}/>
  }
}

view GameStats(report: GameReport) {
  live opinion = report.opinion
  live last_played = if report.last_played is some(date) {
    "Last on {locale.date(date)}"
  } else {
    "None yet"
  }

  <dl class="stats">
    <Stat
      label="When losing"
      class="lost"
      figure={average_text(@opinion.losing)}
      note="{@opinion.heard} of {report.players.size} counted"
    />
    <Stat label="When winning" class="won" figure={average_text(@opinion.winning)} note="Out of 5"/>
    <Stat label="Plays" figure="{report.play_count}" note={@last_played}/>
  </dl>
}
