// Every game that the family has.
import fields
import icons { Icon }
import extra/data_table
import ../../src/games
import ./game_forms { NewGameDialog }
import ./layout { Shell }

data GameRow is fields.Fields { id: Text, name: Text, minutes: Int? }

view GamesScreen() at "/games" in Shell {
  live shelf = await Server.games.shelf()
  live rows = @shelf.games.map(game => GameRow {
    id: game.id,
    name: game.details.name,
    minutes: game.details.minutes,
  })

  live columns = [data_table.column("name", "Game"), data_table.column("minutes", "Minutes")]
  live table = data_table.table(@rows, row => row.id, @columns, is_paged: false)
  var is_adding = false

  <title>"Games"</title>
  <header>
    <h1>"The shelf"</h1>
    if @shelf.may_edit {
      <button class="primary" on.click={@is_adding = true}>
        <Icon name={icons.plus}/>"Add a game"
      </button>
    }
  </header>
  <data_table.Table table={@table} label="Games" empty="There are no games on the shelf yet.">
    view cell(row, field) {
      match field {
        "name" => <a class="row-link" href="/games/{row.id}">{row.name}</a>
        else => "{@table.cell_text(row, field)}"
      }
    }
  </data_table.Table>
  if @is_adding {
    <NewGameDialog on.add={@is_adding = false} on.close={@is_adding = false}/>
  }
}
