import calls { Seen }
import tasks
import server/scenarios { anonymous, kill, start, wait }
import server/two_worlds
import ./account
import ./codes
import ./family
import ./main { with_server }
import ./marks
import ./picture_code { numbered }
import ./reports
import ./helpers/accounts { signed_in }
import ./helpers/families {
  Parks, Relative, founder, give_role, help, listed, own_password, signed_in_again,
}
import ./helpers/game_nights {
  add_game, correct_play, delete_play, entry_for, give_mark, record_play, rename_game, scores_of,
  seen_loss,
}
import ./helpers/rounds {
  Evening, another_play, choose_code, code_status, end_with, evening, give_by_code, is_held,
  phone_in_round, players_on, round_on, turn,
}

with scenarios

// ## Whose phone it is

const for_a_round: List<Text> = [
  "/_calls/round/start",
  "/_calls/round/show",
  "/_calls/round/give",
  "/_calls/round/end_by_code",
  "/_calls/round/end_by_password",
  "/_calls/session",
  "/_calls/sign_out",
]

const for_visitors: List<Text> = [
  "/*",
  "/assets/*",
  "/healthz",
  "/_calls/live",
  "/_calls/account/join",
  "/_calls/account/sign_in",
  "/_calls/reset/send_link",
  "/_calls/reset/set_password",
]

test "a phone in a round is refused every other route, even after a restart" {
  with_server(() => {
    Evening { parks: Parks { ann, di, .. }, uno, play_id } = evening()
    phone = phone_in_round(ann, "ann", play_id)
    if each(false, true) {
      kill()
      start([])
    }

    own_mark = Server.marks.give(Seen.of(players_on(phone)[0].question), 5)
    removal = Server.family.set_role(Seen.of(listed(ann, di.id)), :removed)
    expect phone.client.send(own_mark) fails e and e.code == "passed_round"
    expect phone.client.send(Server.reports.tonight("")) fails e and e.code == "passed_round"
    expect phone.client.send(removal) fails e and e.code == "passed_round"
    for id in [copy play_id, record_play(ann, uno, won: [di], lost: []), "no such play"] {
      expect phone.client.send(Server.round.start(id)) fails e
        and e.message == "This device is already being passed round."
    }

    // This finds any route that's added later.
    refused = scenarios.served_routes().filter(((method, path)) => {
      method == "POST"
        and path != "/_calls/sign_out"
        and phone.client.post(path, "\{}").contains("passed_round")
    })

    rest = scenarios.served_routes().filter(route => not refused.has(route)).map(route => route.1)
    expect rest.sorted() == (for_a_round + for_visitors).sorted()

    // Her laptop works as usual.
    expect scores_of(ann, play_id) == [0, 0, 0, 0]
    expect round_on(ann) fails e and e.code == "no_round"
    ann.client.send(own_mark)
    ann.client.send(removal)
  })
}

test "no other cookie or spelling of a path gets a phone out of its round, with or without https" {
  is_https = each(false, true)
  settings: [Str] = if is_https { ["STET_BEHIND_PROXY=https"] } else { [] }
  scenarios.run(main.main, settings: settings, behind_proxy: is_https, () => {
    Evening { parks, play_id, .. } = evening()
    phone = phone_in_round(parks.ann, "ann", play_id)
    cookie = phone.client.headers.first_where(header => header.0 == "cookie")?.1 else panic("none")
    expect cookie.starts_with(if is_https { "__Host-s=" } else { "s=" })

    decoy: Text = "{if is_https { "s" } else { "__Host-s" }}={"0".repeat(32)}"
    client = anonymous().with_header("cookie", "{decoy}; {cookie}")
    expect is_held(Relative { client, id: phone.id })
    for start_of_path in [
      "//_calls", "/%5Fcalls", "/_CALLS", "/_calls/round/show/../..", "/a/../_calls",
    ] {
      expect phone.client.post("{start_of_path}/account/my_name", "\{}").status() is 400..=405
    }
  })
}

test "the owner's password ends the round on that phone alone" {
  with_server(() => {
    Evening { parks: Parks { ann, .. }, play_id, .. } = evening()
    (phone, tablet) = (phone_in_round(ann, "ann", play_id), phone_in_round(ann, "ann", play_id))
    expect phone.client.send(Server.round.end_by_password("a-wrong-one")) fails e
      and e.field == "password"
    expect ann.client.send(Server.round.end_by_password("a-password")) fails e
      and e.message == "This device isn't being passed round."
    expect is_held(phone)

    phone.client.send(Server.round.end_by_password("a-password"))
    expect not is_held(phone) and is_held(tablet)
  })
}

test "a round outlasts its play and its owner's removal, and can still be ended" {
  with_server(() => {
    Evening { parks: Parks { ann, bo, .. }, play_id, .. } = evening()
    phone = phone_in_round(ann, "ann", play_id)
    if each(false, true) {
      delete_play(bo, play_id)
      expect round_on(phone).play == RoundPlay.deleted
    } else {
      give_role(bo, ann, :removed)
      expect round_on(phone).play == RoundPlay.owner_removed
    }

    expect is_held(phone)
    phone.client.send(Server.round.end_by_password("a-password"))
    expect not is_held(phone)
  })
}

test "anyone in the family can start a round of its plays, and nobody else can" {
  with_server(() => {
    Evening { parks: Parks { ann, cy, di, .. }, uno, .. } = evening()
    play_id = record_play(ann, uno, won: [ann], lost: [cy])
    give_mark(cy, play_id, 1)
    players = players_on(phone_in_round(di, "di", play_id))
    expect players.map(it => "{it.name} {it.question.result.outcome.name} {it.has_marked}")
      == ["Ann won false", "Cy lost true"]

    zed = founder("Zed", "The Zells")
    expect zed.client.send(Server.round.start(play_id)) fails e and e.kind is :not_found
    expect not is_held(zed)
  })
}

test "only the owner's code ends the round, and five others lock it" {
  with_server(() => {
    Evening { parks: Parks { ann, cy, .. }, play_id, .. } = evening()
    phone = phone_in_round(ann, "ann", play_id)
    expect end_with(phone, "1123") == :right and not is_held(phone)
    expect end_with(phone, "1123") fails e and e.code == "no_round"

    phone.client.send(Server.round.start(play_id))
    for _ in 0..5 { expect end_with(phone, "4247") == :wrong }
    expect code_status(ann) == :locked and code_status(cy) == :working
    expect end_with(phone, "1123") fails e and e.code == "code_locked"
    expect is_held(phone)
    phone.client.send(Server.round.end_by_password("a-password"))
    expect not is_held(phone) and code_status(ann) == :locked
  })
}

// ## Giving a mark

// The call gets this refusal, whether or not it has Cy's code, and however often it's sent.
fn expect_refused(client: scenarios.TestClient, cy: Relative, seen: Seen<Question>, why: Str) {
  codes_before = scenarios.stored_rows("codes")
  right = client.post_call(Server.round.give(cy.id, seen, 5, numbered("4247")))
  expect right.status() is 400..=409 and right.contains(why)
  for _ in 0..10 {
    wrong = client.post_call(Server.round.give(cy.id, seen, 5, numbered("1111")))
    expect wrong.status() == right.status() and wrong.body == right.body
  }

  expect scenarios.stored_rows("codes") == codes_before
}

test "a code gives a mark that's missing, and only its giver's account changes it" {
  with_server(() => {
    Evening { parks: Parks { ann, bo, cy, di }, uno, play_id } = evening()
    phone = phone_in_round(ann, "ann", play_id)
    expect give_by_code(phone, cy, 1, "4247") == :right
    expect give_by_code(phone, ann, 5, "4247") == :wrong
    expect give_by_code(phone, di, 3, "4247") fails e and e.code == "no_code"
    expect scores_of(ann, play_id) == [0, 0, 1, 0]

    seen = seen_loss(play_id, uno, "Uno")
    expect_refused(phone_in_round(bo, "bo", play_id).client, cy, seen, "That mark has been given")
    expect delete_play(ann, play_id) fails e
      and e.message.starts_with("That would change Cy's mark")
    give_mark(cy, play_id, 2)
    expect scores_of(ann, play_id) == [0, 0, 2, 0]

    cy.client.send(Server.marks.take_back(play_id))
    expect give_by_code(phone, cy, 3, "4247") == :right
    expect give_by_code(phone, ann, 5, "1123") == :right
    expect scores_of(ann, play_id) == [5, 0, 3, 0]
  })
}

type Obstacle =
  | sat_out
  | removed
  | corrected
  | renamed
  | deleted
  | other_play
  | no_round
  | visitor
  | other_family
  | owner_removed

test "a try that the right code wouldn't pass isn't counted, and doesn't tell if it was right" {
  with_server(() => {
    Evening { parks, uno, play_id } = evening()
    Parks { ann, bo, cy, di } = parks
    var client = phone_in_round(ann, "ann", play_id).client, asked = play_id
    why = match each(Obstacle.all) {
      :sat_out => {
        correct_play(bo, play_id, entry_for(uno, won: [ann], lost: [bo, di]))
        "Only those who played"
      }
      :removed => {
        give_role(bo, cy, :removed)
        "been removed"
      }
      :corrected => {
        correct_play(bo, play_id, entry_for(uno, won: [ann, cy], lost: [bo, di]))
        "changed_elsewhere"
      }
      :renamed => {
        rename_game(bo, uno, "Risk")
        "changed_elsewhere"
      }
      :deleted => {
        delete_play(bo, play_id)
        "not_found"
      }
      :other_play => {
        asked = another_play(parks, uno)
        "changed_elsewhere"
      }
      :no_round => {
        client = ann.client
        "no_round"
      }
      :visitor => {
        client = anonymous()
        "sign"
      }
      :other_family => {
        zed = founder("Zed", "The Zells")
        own_play = record_play(zed, add_game(zed, "Uno"), won: [zed], lost: [])
        client = phone_in_round(zed, "zed", own_play).client
        "Only those who played"
      }
      :owner_removed => {
        give_role(bo, ann, :removed)
        "no_family"
      }
    }

    expect_refused(client, cy, seen_loss(asked, uno, "Uno"), why)
    expect not scenarios.stored_rows().any(row => row.table == "marks")
  })
}

test "a code works again once its owner is let back in" {
  with_server(() => {
    Evening { parks: Parks { ann, cy, .. }, play_id, .. } = evening()
    phone = phone_in_round(ann, "ann", play_id)
    give_role(ann, cy, :removed)
    expect players_on(phone).map(it => it.code) == [:working, :working, :missing, :missing]
    give_role(ann, cy, :child)
    expect give_by_code(phone, cy, 2, "4247") == :right
  })
}

test "a parent's setting a password seals a mark that a code gave, and ends that code" {
  with_server(() => {
    Evening { parks, uno, play_id } = evening()
    Parks { ann, bo, cy, .. } = parks
    expect give_by_code(phone_in_round(ann, "ann", play_id), cy, 2, "4247") == :right
    help(bo, cy)

    second = another_play(parks, uno)
    phone = phone_in_round(ann, "ann", second)
    expect give_by_code(phone, cy, 5, "4247") fails e and e.code == "no_code"
    as_cy = signed_in_again(cy, "cy")
    expect give_by_code(phone, cy, 5, "4247") fails e and e.code == "no_code"
    expect give_mark(as_cy, play_id, 5) fails e and e.message.contains("was sealed")

    choose_code(as_cy, "5566", password: own_password)
    expect give_by_code(phone, cy, 5, "4247") == :wrong
    expect give_by_code(phone, cy, 3, "5566") == :right
    give_mark(as_cy, second, 4)  // The new mark isn't sealed.
    expect scores_of(ann, play_id)[2] == 2 and scores_of(ann, second)[2] == 4
  })
}

// ## Wrong codes

test "five wrong tries in a row lock a code, across plays, phones and restarts" {
  with_server(() => {
    Evening { parks, uno, play_id } = evening()
    Parks { ann, bo, cy, .. } = parks
    first = phone_in_round(ann, "ann", play_id)
    for digits in ["7424", "1123", "4248", "2447"] {
      expect give_by_code(first, cy, 1, digits) == :wrong
    }

    expect give_by_code(first, cy, 1, "4247") == :right and scores_of(ann, play_id)[2] == 1

    second = another_play(parks, uno)
    (anns, bos) = (phone_in_round(ann, "ann", second), phone_in_round(bo, "bo", second))
    for _ in 0..3 { expect give_by_code(anns, cy, 1, "1111") == :wrong }
    kill()
    start([])
    for _ in 0..2 { expect give_by_code(bos, cy, 1, "1111") == :wrong }
    expect code_status(cy) == :locked
    expect_refused(bos.client, cy, seen_loss(second, uno, "Uno"), "code_locked")

    // His password and his marks aren't affected.
    give_mark(Relative { client: signed_in("cy", "a-password"), id: cy.id }, second, 4)
    expect scores_of(ann, play_id)[2] == 1 and code_status(cy) == :locked
    choose_code(cy, "4247")
    expect give_by_code(phone_in_round(ann, "ann", another_play(parks, uno)), cy, 2, "4247")
      == :right
  })
}

test "of twenty wrong codes that are sent at once, five are answered as wrong" {
  with_server(() => {
    Evening { parks: Parks { ann, bo, cy, .. }, play_id, .. } = evening()
    phones = [phone_in_round(ann, "ann", play_id), phone_in_round(cy, "cy", play_id)]
    guess = turn(phones[0], bo, 1, "1111")
    simulate(only: [], () => {
      replies = tasks.map_index(20, i => phones[i % 2].client.post_call(guess))
      expect replies.count(reply => reply.body == `"wrong"`) == 5
      expect replies.count(reply => reply.contains("code_locked")) == 15
    })
  })
}

test "if a code and its owner's account give a mark at once, the account's is the one that stays" {
  with_server(() => {
    Evening { parks: Parks { ann, cy, .. }, play_id, .. } = evening()
    phone = phone_in_round(ann, "ann", play_id)
    by_code = turn(phone, cy, 1, "4247")
    simulate(only: [], () => {
      _ = tasks.map_index(2, i => {
        if i == 0 { _ = phone.client.post_call(by_code) } else { give_mark(cy, play_id, 5) }
      })

      expect scores_of(ann, play_id)[2] == 5
    })
  })
}

// ## What it keeps to itself

test "a phone in a round can't tell which mark anyone has given" {
  set_time_limit(5m)
  two_worlds.run(
    with_server,
    worlds => {
      Evening { parks: Parks { ann, cy, .. }, play_id, .. } = evening()
      phone = phone_in_round(ann, "ann", play_id)
      (low, high) = (turn(phone, cy, 1, "4247"), turn(phone, cy, 5, "4247"))
      _ = worlds.secretly_either(
        owner: cy.client,
        outsiders: [phone.client],
        () => phone.client.post_call(low),
        () => phone.client.post_call(high),
      )
    },
    except: ["POST /_calls/round/end_by_code", "POST /_calls/round/end_by_password"],
  )
}

test "no reply, log or file has a code, whether it's chosen, right, wrong or malformed" {
  with_server(() => {
    since = scenarios.checkpoint()
    Evening { parks: Parks { ann, cy, .. }, play_id, .. } = evening()
    phone = phone_in_round(ann, "ann", play_id)
    cys_code = numbered("4247")
    replies = [
      cy.client.post_call(Server.codes.choose(cys_code, numbered("4274"), "a-password")),
      cy.client.post_call(Server.codes.choose(cys_code, cys_code, "a-wrong-one")),
      cy.client.post_call(Server.codes.choose(cys_code, cys_code, "a-password")),
      cy.client.post_call(Server.account.my_code_status()),
      phone.client.post_call(turn(phone, cy, 1, "7424")),
      phone.client.post_call(turn(phone, cy, 1, "4247")),
      phone.client.post_call(Server.round.end_by_code(cys_code)),
      phone.client.post("/_calls/round/end_by_code", `{"pictures":[4,2,4,7,1]}`),
      phone.client.post_call(Server.round.show()),
    ]

    wait(2m)  // Some lines are only logged once a minute.
    for code in ["4,2,4,7", "4, 2, 4, 7", "4 2 4 7", "7,4,2,4", "7, 4, 2, 4", "7 4 2 4"] {
      expect replies.all(reply => not reply.contains(code))
      expect since.places_reached(code).is_empty() and scenarios.count_writes_containing(code) == 0
    }
  })
}
