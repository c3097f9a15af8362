// How the names of people and games are trimmed and sorted. access.stet does this to each one that
// it gives out, so no export sees the spaces that a name was saved with.
import extra/text_order
import ../share/spaces
import ./access { Person }
import ./state { Game, Name }

pub fn trimmed(name: Name) -> Name {
  Name.of(spaces.trimmed(name)) else panic("a name isn't blank")
}

pub fn trimmed_game(saved: Game) -> Game { Game { ..saved, name: trimmed(saved.name) } }

pub fn sorted_people(take people: List<Person>) -> List<Person> {
  claim is_permutation(result, old people)

  text_order.sort_by(edit people, person => person.name)
  people
}

// Each game comes after its id.
pub fn sorted_games(take shelf: List<(Text, Game)>) -> List<(Text, Game)> {
  claim is_permutation(result, old shelf)

  text_order.sort_by(edit shelf, ((_, game)) => game.name)
  shelf
}
