// Two months of the Parks' game nights, for the scenes that read figures off the page.
import ../games { Details }
import ./families { Parks, Relative, the_parks }
import ./game_nights { give_mark, record_play }

pub data Season { parks: Parks, uno: Text, monopoly: Text }

pub fn season() -> Season {
  parks = the_parks()

  // The losing averages are 3.5, 4, 5 and 4, which make 4.13. If Cy's four marks each counted, it
  // would be 4.38, and beat Codenames.
  uno = add_played(parks, Details { name: "Uno", minutes: 20, max_players: 10 }, [
    "2027-02-05 W5 L4 L5 L4",
    "2027-02-12 L4 W4 L5 --",
    "2027-02-19 L3 W5 L5 --",
    "2027-02-26 W4 -- L5 --",
  ])

  // 5, 4, 4 and 4 make 4.25. Each win was shared.
  _ = add_played(parks, Details { name: "Codenames", minutes: 15, max_players: 8 }, [
    "2027-02-06 W5 L4 W5 L4",
    "2027-02-20 L5 W4 L4 W5",
  ])

  // 2.25, 1.33 and 1.33 make 1.64. Bo has won all three of his plays.
  monopoly = add_played(parks, Details { name: "Monopoly", minutes: 120 }, [
    "2027-01-16 L2 W5 L1 L2",
    "2027-01-30 L2 W5 L1 L?",
    "2027-02-07 L3 -- W4 L1",
    "2027-02-27 L2 W5 L2 L1",
  ])

  _ = add_played(parks, Details { name: "Catan", minutes: 75, max_players: 4 }, [
    "2027-02-13 W5 L5 L3 L2",
  ])
  _ = add_played(parks, Details { name: "Snakes and Ladders", max_players: 3 }, [
    "2027-01-23 L2 L2 -- W3",
  ])
  _ = add_played(parks, Details { name: "Patchwork", minutes: 30, max_players: 2 }, [])
  Season { parks, uno, monopoly }
}

// Adds a game and returns its id. Each line has a date, and then how Ann, Bo, Cy and Di did: W or
// L with their mark, or -- if they sat out.
pub fn add_played(parks: Parks, details: Details, lines: [Str]) -> Text {
  game_id = parks.ann.client.send(Server.games.add(details))
  for line in lines { _ = add_line(parks, game_id, line) }
  game_id
}

pub fn add_line(parks: Parks, game_id: Str, line: Str) -> Text {
  (everyone, words) =
    ([copy parks.ann, copy parks.bo, copy parks.cy, copy parks.di], line.split(' ').list())
  var won = List<Relative>(), lost = List<Relative>()
  for i, person in everyone {
    if words[i + 1].starts_with("W") { won.push(person) }
    if words[i + 1].starts_with("L") { lost.push(person) }
  }

  play_id = record_play(parks.ann, game_id, won, lost, words[0])
  for i, person in everyone {
    if words[i + 1][1..].parse_digits(10) is some(score) { give_mark(person, play_id, score) }
  }

  play_id
}
