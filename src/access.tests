import server/access_test { Customer }
import server/scenarios
import ./account { joined }
import ./main { play }
import ./joining

// This finds each export by itself, and fails if one family can see or change what's another's.
test "each route keeps families apart" with scenarios {
  set_time_limit(5m)
  access_test.run(play, set_up_family, [
    :shared("/_calls/account/join"),
    :shared("/_calls/reset/*"),
  ])
}

fn set_up_family(name: Str) -> Customer {
  (parent, signed_out) = (joined(name), joined("old-{name}"))
  expect signed_out.post("/_calls/sign_out", "").status() == 204
  parent.send(Server.joining.start_family("The {name}s"))
  Customer { people: [parent], refused: [(signed_out, "/_calls/account/my_name")] }
}
