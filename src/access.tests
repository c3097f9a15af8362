import server/access_test { Customer }
import server/request_search
import server/scenarios
import ./codes
import ./family
import ./joining
import ./main { with_server }
import ./marks
import ./round
import ./helpers/accounts { joined, joined_by_email, reset_by_mail }
import ./helpers/families {
  asked_to_join, by_parents_password, code_of, founder, give_role, help, listed, relative,
  signed_in_again,
}
import ./helpers/game_nights {
  add_game, correct_play, delete_play, entry_for, give_mark, record_play,
}
import ./helpers/rounds { choose_code, end_with, give_by_code, phone_in_round }

// This finds each export by itself, and fails if one family can see or change what's another's.
test "each route keeps families apart" with scenarios {
  set_time_limit(5m)
  access_test.run(with_server, set_up_family, [
    :shared("/_calls/account/join"),
    :shared("/_calls/reset/*"),
    :shared_input("/_calls/joining/ask_to_join", "code"),  // Whoever has the code may ask.

    // Whoever sent this would then be refused everything else, so round.tests tries it instead.
    :untested("/_calls/round/start"),
  ])
}

// This fails if any request gets a 500, which would mean that an export lacks a refusal.
test "no request breaks a rule" (seed: request_search.Seed) with scenarios {
  set_time_limit(20m)
  request_search.run(with_server, seed, set_up_family)
}

// These list what's allowed, so that an export that's added later has to refuse them too.
const not_for_outsiders = """
  /_calls/* except /_calls/account/* /_calls/reset/* /_calls/joining/* /_calls/session /_calls/sign_out
  """

const not_for_children = """
  {not_for_outsiders} /_calls/family/overview /_calls/family/logins /_calls/history/*
  /_calls/marks/* /_calls/reports/* /_calls/codes/* /_calls/round/*
  """

// A visitor may call the rest of these too.
const not_by_parents_password = """
  /_calls/* except /_calls/password_help/choose_password /_calls/session /_calls/sign_out
  /_calls/account/join /_calls/account/sign_in /_calls/reset/* /_calls/joining/needs_invitation
  """

const not_in_a_round = """
  /_calls/* except /_calls/round/* /_calls/session /_calls/sign_out
  /_calls/account/join /_calls/account/sign_in /_calls/reset/*
  """

// The tests copy these requests, and one that only works once has to come after everyone has
// joined.
fn set_up_family(name: Str) -> Customer {
  parent = founder(name, "The {name}s")
  undecided = asked_to_join(parent, "maybe-{name}")
  undecided.client.send(Server.joining.stop_asking())
  (asking, waiting) = (asked_to_join(parent, "ask-{name}"), asked_to_join(parent, "new-{name}"))

  child = asked_to_join(parent, "kid-{name}")
  child.client.send(Server.joining.stop_asking())
  child.client.send(Server.joining.ask_to_join(code_of(parent)))
  give_role(parent, child, :child)

  (leaver, forgetful) =
    (relative(parent, "left-{name}", :parent), relative(parent, "tot-{name}", :child))
  helped = relative(parent, "help-{name}", :parent)
  signed_out = joined("old-{name}")
  expect signed_out.post("/_calls/sign_out", "").status() == 204
  _ = joined_by_email("gran-{name}")
  reset_by_mail("gran-{name}")

  game_id = add_game(parent, "{name} snap")
  play_id = record_play(parent, game_id, won: [parent], lost: [child, leaver, helped])
  for player in [copy parent, copy child, copy leaver] { give_mark(player, play_id, 2) }

  child.client.send(Server.codes.remove("a-password"))
  for player in [copy parent, copy child] { choose_code(player, "4247") }

  mistake = record_play(parent, game_id, won: [parent], lost: [child])
  give_mark(child, mistake, 4)
  child.client.send(Server.marks.take_back(mistake))
  delete_play(parent, record_play(parent, game_id, won: [child], lost: []))

  unmarked = record_play(parent, game_id, won: [parent], lost: [child])
  phone = phone_in_round(parent, name, unmarked)
  phone.client.send(Server.round.end_by_password("a-password"))
  phone.client.send(Server.round.start(unmarked))
  expect end_with(phone, "1111") == :wrong and end_with(phone, "4247") == :right
  phone.client.send(Server.round.start(unmarked))
  expect give_by_code(phone, child, 3, "1111") == :wrong
  expect give_by_code(phone, child, 3, "4247") == :right
  child.client.send(Server.marks.take_back(unmarked))

  for other in [copy forgetful, copy helped] { help(parent, other) }
  as_helped = by_parents_password(helped, "help-{name}")
  removal = Server.family.set_role(calls.Seen.of(listed(parent, leaver.id)), :removed)
  for role in [Role.removed, :parent, :child, :child] { give_role(parent, forgetful, role) }

  correct_play(parent, mistake, entry_for(game_id, won: [child], lost: [parent]))
  _ = signed_in_again(forgetful, "tot-{name}")
  Customer {
    people: [
      copy parent.client,
      copy child.client,
      undecided.client,
      asking.client,
      copy phone.client,
    ],
    refused: [
      (signed_out, "/_calls/account/my_name"),
      (waiting.client, not_for_outsiders),
      (child.client, not_for_children),
      (as_helped.client, not_by_parents_password),
      (phone.client, not_in_a_round),
    ],
    leavers: [(leaver.client, parent.client.new_call(removal))],
  }
}
