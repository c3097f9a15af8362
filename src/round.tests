import calls { Seen }
import server/scenarios { anonymous, kill, start }
import ./account { signed_in }
import ./codes { parks_with_codes }
import ./family { Parks, Relative, founder, give_role, listed }
import ./games { add_game }
import ./history
import ./main { with_server }
import ./marks { give_mark, scores_of }
import ./plays { delete_play, record_play }
import ./reports

with scenarios

// The Parks with their codes, and an unmarked play of Uno, which Ann won and the other three lost.
pub data Evening { parks: Parks, uno: Text, play_id: Text }

pub fn evening() -> Evening {
  parks = parks_with_codes()
  uno = add_game(parks.ann, "Uno")
  Evening { play_id: another_play(parks, uno), parks, uno }
}

pub fn another_play(parks: Parks, uno: Str) -> Text {
  Parks { ann, bo, cy, di } = parks
  record_play(bo, uno, won: [ann], lost: [bo, cy, di])
}

// Signs them in on another device, and starts a round there.
pub fn phone_in_round(owner: Relative, username: Str, play_id: Str) -> Relative {
  phone = Relative { client: signed_in(username, "a-password"), id: owner.id }
  phone.client.send(Server.round.start(play_id))
  phone
}

pub fn round_on(phone: Relative) -> ShownRound { phone.client.send(Server.round.show()) }

pub fn players_on(phone: Relative) -> List<Player> {
  if round_on(phone).play is :open(_, players) { players } else { panic("no open round") }
}

fn is_held(phone: Relative) -> Bool {
  _ = phone.client.send(Server.account.my_name()) catch e {
    expect e.code == "passed_round"
    return true
  }

  false
}

// ## Whose phone it is

const for_a_round: List<Text> = [
  "/_calls/round/show",
  "/_calls/round/end_by_password",
  "/_calls/session",
  "/_calls/sign_out",
]

const for_visitors: List<Text> = [
  "/*",
  "/assets/*",
  "/healthz",
  "/_calls/live",
  "/_calls/account/join",
  "/_calls/account/sign_in",
  "/_calls/reset/send_link",
  "/_calls/reset/set_password",
]

test "a phone in a round is refused every other route, even after a restart" {
  with_server(() => {
    Evening { parks: Parks { ann, di, .. }, uno, play_id } = evening()
    phone = phone_in_round(ann, "ann", play_id)
    if each(false, true) {
      kill()
      start([])
    }

    own_mark = Server.marks.give(Seen.of(players_on(phone)[0].question), 5)
    removal = Server.family.set_role(Seen.of(listed(ann, di.id)), :removed)
    expect phone.client.send(own_mark) fails e and e.code == "passed_round"
    expect phone.client.send(Server.reports.tonight("")) fails e and e.code == "passed_round"
    expect phone.client.send(removal) fails e and e.code == "passed_round"

    // This finds any route that's added later.
    refused = scenarios.served_routes().filter(((method, path)) => {
      method == "POST"
        and path != "/_calls/sign_out"
        and phone.client.post(path, "\{}").contains("passed_round")
    })

    rest = scenarios.served_routes().filter(route => not refused.has(route)).map(route => route.1)
    expect rest.sorted() == (for_a_round + for_visitors).sorted()

    // Her laptop works as usual.
    expect scores_of(ann, play_id) == [0, 0, 0, 0]
    expect round_on(ann) fails e and e.code == "no_round"
    ann.client.send(own_mark)
    ann.client.send(removal)
  })
}

test "no other cookie or spelling of a path gets a phone out of its round, with or without https" {
  is_https = each(false, true)
  settings: [Str] = if is_https { ["STET_BEHIND_PROXY=https"] } else { [] }
  scenarios.run(main.main, settings: settings, behind_proxy: is_https, () => {
    Evening { parks, play_id, .. } = evening()
    phone = phone_in_round(parks.ann, "ann", play_id)
    cookie = phone.client.headers.first_where(header => header.0 == "cookie")?.1 else panic("none")
    expect cookie.starts_with(if is_https { "__Host-s=" } else { "s=" })

    decoy: Text = "{if is_https { "s" } else { "__Host-s" }}={"0".repeat(32)}"
    client = anonymous().with_header("cookie", "{decoy}; {cookie}")
    expect is_held(Relative { client, id: phone.id })
    for start_of_path in [
      "//_calls", "/%5Fcalls", "/_CALLS", "/_calls/round/show/../..", "/a/../_calls",
    ] {
      expect phone.client.post("{start_of_path}/account/my_name", "\{}").status() is 400..=405
    }
  })
}

test "the owner's password ends the round on that phone alone" {
  with_server(() => {
    Evening { parks: Parks { ann, .. }, play_id, .. } = evening()
    (phone, tablet) = (phone_in_round(ann, "ann", play_id), phone_in_round(ann, "ann", play_id))
    expect phone.client.send(Server.round.end_by_password("a-wrong-one")) fails e
      and e.field == "password"
    expect ann.client.send(Server.round.end_by_password("a-password")) fails e
      and e.message == "This device isn't being passed round."
    expect is_held(phone)

    phone.client.send(Server.round.end_by_password("a-password"))
    expect not is_held(phone) and is_held(tablet)
  })
}

test "a round outlasts its play and its owner's removal, and can still be ended" {
  with_server(() => {
    Evening { parks: Parks { ann, bo, .. }, play_id, .. } = evening()
    phone = phone_in_round(ann, "ann", play_id)
    if each(false, true) {
      delete_play(bo, play_id)
      expect round_on(phone).play == RoundPlay.deleted
    } else {
      give_role(bo, ann, :removed)
      expect round_on(phone).play == RoundPlay.owner_removed
    }

    expect is_held(phone)
    phone.client.send(Server.round.end_by_password("a-password"))
    expect not is_held(phone)
  })
}

test "anyone in the family can start a round of its plays, and nobody else can" {
  with_server(() => {
    Evening { parks: Parks { ann, cy, di, .. }, uno, .. } = evening()
    play_id = record_play(ann, uno, won: [ann], lost: [cy])
    give_mark(cy, play_id, 1)
    players = players_on(phone_in_round(di, "di", play_id))
    expect players.map(it => "{it.name} {it.question.result.outcome.name} {it.has_marked}")
      == ["Ann won false", "Cy lost true"]

    zed = founder("Zed", "The Zells")
    expect zed.client.send(Server.round.start(play_id)) fails e and e.kind is :not_found
    expect not is_held(zed)
  })
}
