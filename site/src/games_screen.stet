// Every game that the family has, and what they all think of it.
import fields
import icons { Icon }
import extra/data_table
import ../../share/averages { Average }
import ../../share/spaces
import ../../src/ranking { GameReport, Verdict }
import ../../src/reports
import ./game_forms { NewGameDialog }
import ./layout { Shell }
import ./report_views { Bar, VerdictBadge }

data GameRow is fields.Fields {
  id: Text,
  name: Text,
  is_put_away: Bool,
  verdict: Verdict,
  losing: Average?,
  winning: Average?,
  plays: Int,
}

fn GameRow.new(report: GameReport) -> GameRow {
  GameRow {
    id: report.id,
    name: report.details.name,
    is_put_away: report.details.is_put_away,
    verdict: report.opinion.verdict,
    losing: report.opinion.losing,
    winning: report.opinion.winning,
    plays: report.play_count,
  }
}

view GamesScreen() at "/games" in Shell {
  live shelf = await Server.reports.shelf()
  var is_adding = false

  <title>"Games"</title>
  <header>
    <hgroup>
      <h1>"The shelf"</h1>
      <p>"The whole family's average marks, out of 5. Each person counts once."</p>
    </hgroup>
    if @shelf.may_edit {
      <button class="primary" on.click={@is_adding = true}>
        <Icon name={icons.plus}/>"Add a game"
      </button>
    }
  </header>
  <GameTable rows={@shelf.games.map(report => GameRow(report))}/>
  if @is_adding {
    <NewGameDialog on.add={@is_adding = false} on.close={@is_adding = false}/>
  }
}

view GameTable(rows: List<GameRow>) {
  var query = data_table.Query {}
  live columns = [
    data_table.column("name", "Game", cell_class: "wrap"),
    data_table.column("verdict", "Verdict", searchable: false),
    data_table.column("losing", "When losing", searchable: false),
    data_table.column("winning", "When winning", searchable: false),
    data_table.column("plays", "Plays", searchable: false),
  ]
  live table = data_table.table(
    rows,
    row => row.id,
    @columns,
    @query,
    default_sort: "name",
    on.query: @query = data_table.Query { ..value, search: spaces.made_plain(value.search) },
  )

  <section class="card stack">
    <data_table.Search table={@table}/>
    <data_table.Table table={@table} label="Games" empty="There are no games on the shelf yet.">
      view cell(row, field) {
        match field {
          "name" => {
            <a class="row-link" href="/games/{row.id}">{row.name}</a>
            if row.is_put_away { <small class="muted">" (put away)"</small> }
          }
          "verdict" => <VerdictBadge verdict={row.verdict}/>
          "losing" => <Bar average={row.losing} side={:lost}/>
          "winning" => <Bar average={row.winning} side={:won}/>
          else => "{@table.cell_text(row, field)}"
        }
      }
    </data_table.Table>
    if @table.page_count > 1 { <data_table.Footer table={@table}/> }
  </section>
}
