import server/access_test { Customer }
import server/scenarios
import ./account { joined }
import ./games { add_game }
import ./main { with_server }
import ./marks { give_mark }
import ./plays { record_play }
import ./family { asked_to_join, code_of, founder, give_role, listed, relative }
import ./joining
import ./password_help

// This finds each export by itself, and fails if one family can see or change what's another's.
test "each route keeps families apart" with scenarios {
  set_time_limit(5m)
  access_test.run(with_server, set_up_family, [
    :shared("/_calls/account/join"),
    :shared("/_calls/reset/*"),
  ])
}

// These list what's allowed, so that an export that's added later has to refuse them too.
const not_for_outsiders = """
  /_calls/* except /_calls/account/* /_calls/reset/* /_calls/joining/* /_calls/session /_calls/sign_out
  """

const not_for_children = """
  {not_for_outsiders} /_calls/family/overview /_calls/games/shelf /_calls/history/*
  /_calls/marks/* /_calls/reports/*
  """

fn set_up_family(name: Str) -> Customer {
  parent = founder(name, "The {name}s")
  child = asked_to_join(parent, "kid-{name}")
  child.client.send(Server.joining.stop_asking())
  child.client.send(Server.joining.ask_to_join(code_of(parent)))
  give_role(parent, child, :child)

  leaver = relative(parent, "left-{name}", :parent)
  (waiting, signed_out) = (asked_to_join(parent, "new-{name}"), joined("old-{name}"))
  expect signed_out.post("/_calls/sign_out", "").status() == 204

  play_id =
    record_play(parent, add_game(parent, "{name} snap"), won: [parent], lost: [child, leaver])
  for player in [copy parent, copy child, copy leaver] { give_mark(player, play_id, 2) }

  forgetful = relative(parent, "tot-{name}", :child)
  parent.client.send(
    Server.password_help.set_password(forgetful.id, "a-password", "another-password")
  )

  removal = Server.family.set_role(calls.Seen.of(listed(parent, leaver.id)), :removed)
  Customer {
    people: [copy parent.client, copy child.client],
    refused: [
      (signed_out, "/_calls/account/my_name"),
      (waiting.client, not_for_outsiders),
      (child.client, not_for_children),
    ],
    leavers: [(leaver.client, parent.client.new_call(removal))],
  }
}
