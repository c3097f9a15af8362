expect verdict_for(none, 500) == :unknown
expect verdict_for(350, none) == :fun_to_lose and verdict_for(349, 500) == :okay_to_lose
expect verdict_for(300, 500) == :okay_to_lose and verdict_for(299, 350) == :only_for_winner
expect verdict_for(299, 349) == :no_fun_to_lose and verdict_for(100, none) == :no_fun_to_lose

fn report(id: Str, losing: Average?, heard: Size, winning: Average? = none) -> GameReport {
  opinion = Opinion { losing, winning, heard, verdict: verdict_for(losing, winning) }
  GameReport {
    id,
    details: Details { name: id },
    play_count: 1,
    last_played: none,
    players: [],
    opinion,
  }
}

test "games that tie share a place, and the better known of them comes first" {
  order = ranked([
    report("unplayed", none, heard: 0, winning: 500),
    report("low", 100, heard: 4, winning: 500),
    report("tied", 400, heard: 1),
    report("tied, and better known", 400, heard: 3),
    report("top", 401, heard: 1, winning: 100),
  ])
  expect order.map(it => it.id) == ["top", "tied, and better known", "tied", "low", "unplayed"]
  expect order.map(it => place_of(it, order) else 0) == [1, 2, 2, 4, 0]
}
