import tasks
import server/scenarios { kill, start }
import ./history
import ./main { with_server }
import ./helpers/families { Parks, asked_to_join, founder, the_parks }
import ./helpers/game_nights { add_game, correct_play, entry_for, record_play }

with scenarios

test "only a parent records a play, and only of their own games and people" {
  with_server(() => {
    Parks { ann, cy, .. } = the_parks()
    (uno, zed, waiting) =
      (add_game(ann, "Uno"), founder("Zed", "The Zells"), asked_to_join(ann, "Mal"))
    expect record_play(cy, uno, won: [cy], lost: [ann]) fails e
      and e.message == "Only a parent can record a play."
    expect record_play(zed, uno, won: [zed], lost: []) fails e and e.kind is :not_found
    for outsider in [copy zed, waiting] {
      expect record_play(ann, uno, won: [ann], lost: [outsider]) fails e
        and e.message == "One of those players isn't in your family."
    }

    id = record_play(ann, uno, won: [cy], lost: [ann])
    expect zed.client.send(Server.history.detail(id)) fails e and e.kind is :not_found
  })
}

test "a play needs a player, and a day that has come" {
  with_server(() => {
    ann = founder("Ann")
    uno = add_game(ann, "Uno")
    expect record_play(ann, uno, won: [], lost: []) fails e
      and e.message.starts_with("Say who played")
    expect record_play(ann, uno, won: [], lost: [ann], date: "2027-03-02") fails e
      and e.message == "That day hasn't come yet."

    // By noon in London, it's tomorrow in New Zealand.
    scenarios.wait(3h)
    _ = record_play(ann, uno, won: [], lost: [ann], date: "2027-03-02")
  })
}

test "no play is recorded on a day before 1900, or corrected to one" {
  with_server(() => {
    ann = founder("Ann")
    uno = add_game(ann, "Uno")
    id = record_play(ann, uno, won: [ann], lost: [], date: "1900-01-01")
    too_early = entry_for(uno, won: [ann], lost: [], date: each("0027-01-08", "1899-12-31"))
    expect ann.client.send(Server.plays.record(too_early)) fails e and e.field == "date"
    expect correct_play(ann, id, too_early) fails e and e.field == "date"
    expect ann.client.send(Server.history.page(1)).plays.map(it => "{it.date}") == ["1900-01-01"]
  })
}

test "a play is recorded once, even if it's sent again after a restart" {
  with_server(() => {
    ann = founder("Ann")
    recording = Server.plays.record(entry_for(add_game(ann, "Uno"), won: [ann], lost: []))
    same_call = ann.client.with_header("idempotency-key", "first")
    id = same_call.send(recording)
    kill()
    start([])
    expect same_call.send(recording) == id
    expect ann.client.send(Server.history.page(1)).plays.size == 1
  })
}

test "the history goes by date, and its second page starts where the first one ends" {
  with_server(() => {
    ann = founder("Ann")
    expect ann.client.send(Server.history.page(1)).plays.is_empty()
    uno = add_game(ann, "Uno")
    ids = List.filled_by(21, _ => record_play(ann, uno, won: [ann], lost: []))
    late_entry = record_play(ann, uno, won: [ann], lost: [], date: "2027-02-01")
    expect ann.client.send(Server.history.page(each(-5, 1))).plays.map(it => it.id)
      == ids[1..].reversed()
    expect ann.client.send(Server.history.page(each(2, 99))).plays.map(it => it.id)
      == [ids[0], late_entry]
  })
}
