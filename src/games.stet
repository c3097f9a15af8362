// The family's shelf of games.
import calls { Edit }
import server/backend { Tx, User }
import ./access { Viewer }
import ./spelling
import ./state { Count, Game, Name, State }

pub data Details {
  name: Name,
  max_players: Count? = none,
  minutes: Count? = none,
  is_put_away: Bool = false,
}

pub fn Details.new(game: Game) -> Details {
  Game { name, max_players, minutes, is_put_away } = game
  Details { name, max_players, minutes, is_put_away }
}

fn Details.to_game(self) -> Game {
  Details { name, max_players, minutes, is_put_away } = self
  Game { name, max_players, minutes, is_put_away }
}

pub data ShelfGame { key id: Text, details: Details }

pub fn shelf_games(db: State, viewer: Viewer) -> List<ShelfGame> {
  access.games(db, viewer).map(((id, game)) => ShelfGame { id, details: Details(game) })
}

export mutation add(user: User, edit db: State, edit tx: Tx, details: Details) -> Text {
  viewer = access.parent_for(db, user, "add a game")
  id = tx.new_id()
  spelling.check_legible(details.name)
  check_name_is_free(db, viewer, details.name)
  db.games.insert(viewer.key(id), details.to_game())
  id
}

export mutation change(user: User, edit db: State, id: Text, edited: Edit<Details>) -> Details {
  viewer = access.parent_for(db, user, "change a game")
  saved = access.game(db, viewer, id)
  details = edited.over(Details(saved))

  // Only a new name is checked, so a game whose saved name would be refused can still be put away.
  if details.name != saved.name { spelling.check_legible(details.name) }
  if not spelling.are_alike(details.name, saved.name) {
    check_has_no_marks(db, viewer, id)
    check_name_is_free(db, viewer, details.name)
  }

  db.games.put(viewer.key(id), details.to_game())
  Details(access.game(db, viewer, id))
}

fn check_has_no_marks(db: State, viewer: Viewer, id: Str) {
  if access.has_marks(db, viewer, id) {
    fail calls.invalid(
      "This game has marks, so it keeps its name. For another game, add a new one.",
      field: "name",
    )
  }
}

// A second "Uno" would split that game's marks and runs in two.
fn check_name_is_free(db: State, viewer: Viewer, name: Str) {
  wanted = spelling.visible_part(name)
  for other in shelf_games(db, viewer) {
    if spelling.visible_part(other.details.name) == wanted {
      fail calls.invalid("You already have {other.details.name}.", field: "name")
    }
  }
}
