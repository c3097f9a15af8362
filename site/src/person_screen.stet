// One person: how they take losing and winning, overall and at each game.
import ../../share/averages { Tally, average_text }
import ../../src/reports
import ./layout { Shell }
import ./report_views { RecordRow, RunWarnings, Stat }

view PersonScreen(id: Text) at "/family/{id}" in Shell {
  live about = await Server.reports.about_person(id)
  live name = @about.overall.name
  live overall = @about.overall.record

  <title>{@name}</title>
  <header>
    <hgroup>
      <h1>{@name}</h1><p>"Average marks out of 5, with losing and winning kept apart."</p>
    </hgroup>
  </header>
  for report in @about.games {
    <RunWarnings game_name={report.details.name} players={report.players}/>
  }
  <dl class="stats">
    <Stat
      label="When losing"
      class="lost"
      figure={average_text(@overall.losing.average())}
      note={source(@overall.losing)}
    />
    <Stat
      label="When winning"
      class="won"
      figure={average_text(@overall.winning.average())}
      note={source(@overall.winning)}
    />
    <Stat
      label="Plays"
      figure="{@overall.losses + @overall.wins}"
      note="Lost {@overall.losses}, won {@overall.wins}"
    />
  </dl>
  <section class="card">
    <h2>"What {@name} most enjoys losing"</h2>
    if @about.games.is_empty() { <p class="empty">"{@name} hasn't played anything yet."</p> }
    <ul class="list records">
      for report in @about.games {
        player = report.players.first() else continue
        <RecordRow record={player.record}>
          <a href="/games/{report.id}">{report.details.name}</a>
        </RecordRow>
      }
    </ul>
  </section>
}

fn source(tally: Tally) -> Text { "From {tally.count.with_noun("mark", "marks")}" }
