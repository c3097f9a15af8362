import server/access_test { Customer }
import server/request_search
import server/scenarios
import server/two_worlds
import ./account { joined }
import ./games { add_game }
import ./main { with_server }
import ./marks { give_mark }
import ./plays { correct_play, delete_play, entry_for, record_play }
import ./family { asked_to_join, code_of, founder, give_role, listed, relative }
import ./joining
import ./password_help

// This finds each export by itself, and fails if one family can see or change what's another's.
test "each route keeps families apart" with scenarios {
  set_time_limit(5m)
  access_test.run(with_server, set_up_family, [
    :shared("/_calls/account/join"),
    :shared("/_calls/reset/*"),
  ])
}

// This fails if any request gets a 500, which would mean that an export lacks a refusal.
test "no request breaks a rule" (seed: request_search.Seed) with scenarios {
  set_time_limit(20m)
  request_search.run(with_server, seed, set_up_family)
}

// This plays the scene twice, with a different mark, and compares all that the outsiders are sent.
test "nobody outside the family can tell what mark a child gave" with scenarios {
  set_time_limit(5m)
  two_worlds.run(with_server, worlds => {
    family.Parks { ann, bo, cy, .. } = family.the_parks()
    game_id = add_game(ann, "Uno")
    play_id = record_play(ann, game_id, won: [bo], lost: [cy])
    give_role(ann, bo, :removed)
    seen = calls.Seen.of(Result { game_id, outcome: :lost })
    _ = worlds.secretly_either(
      owner: cy.client,
      outsiders: [
        bo.client,
        asked_to_join(ann, "Mal").client,
        founder("Zed", "The Zells").client,
        scenarios.anonymous(),
      ],
      () => cy.client.post_call(Server.marks.give(play_id, seen, 1)),
      () => cy.client.post_call(Server.marks.give(play_id, seen, 5)),
    )
  })
}

// These list what's allowed, so that an export that's added later has to refuse them too.
const not_for_outsiders = """
  /_calls/* except /_calls/account/* /_calls/reset/* /_calls/joining/* /_calls/session /_calls/sign_out
  """

const not_for_children = """
  {not_for_outsiders} /_calls/family/overview /_calls/history/*
  /_calls/marks/* /_calls/reports/*
  """

fn set_up_family(name: Str) -> Customer {
  parent = founder(name, "The {name}s")
  child = asked_to_join(parent, "kid-{name}")
  child.client.send(Server.joining.stop_asking())
  child.client.send(Server.joining.ask_to_join(code_of(parent)))
  give_role(parent, child, :child)

  leaver = relative(parent, "left-{name}", :parent)
  (waiting, signed_out) = (asked_to_join(parent, "new-{name}"), joined("old-{name}"))
  expect signed_out.post("/_calls/sign_out", "").status() == 204

  game_id = add_game(parent, "{name} snap")
  play_id = record_play(parent, game_id, won: [parent], lost: [child, leaver])
  for player in [copy parent, copy child, copy leaver] { give_mark(player, play_id, 2) }

  mistake = record_play(parent, game_id, won: [parent], lost: [child])
  give_mark(child, mistake, 4)
  child.client.send(Server.marks.take_back(mistake))
  correct_play(parent, mistake, entry_for(game_id, won: [child], lost: [parent]))
  delete_play(parent, record_play(parent, game_id, won: [child], lost: []))

  forgetful = relative(parent, "tot-{name}", :child)
  parent.client.send(
    Server.password_help.set_password(forgetful.id, "a-password", "another-password")
  )

  removal = Server.family.set_role(calls.Seen.of(listed(parent, leaver.id)), :removed)
  Customer {
    people: [copy parent.client, copy child.client],
    refused: [
      (signed_out, "/_calls/account/my_name"),
      (waiting.client, not_for_outsiders),
      (child.client, not_for_children),
    ],
    leavers: [(leaver.client, parent.client.new_call(removal))],
  }
}
