import calls { Edit, Seen }
import server/scenarios
import server/two_worlds
import ./account
import ./family
import ./games { Details }
import ./joining
import ./main { with_server }
import ./marks
import ./password_help
import ./plays
import ./reset
import ./helpers/families { Parks, asked_to_join, code_of, founder, give_role, listed, the_parks }
import ./helpers/game_nights { add_game, entry_for, record_play, seen_loss }

type Secret = mark | any_mark | name | game | play | winner | role | newcomer | password

// The proof stops at access.stet, and this doesn't. It plays the scene twice, with and without the
// secret, and compares all that the outsiders are sent.
test "nobody outside the family can tell what goes on in it" with scenarios {
  set_time_limit(10m)
  secret = each(Secret.all)
  two_worlds.run(with_server, worlds => {
    Parks { ann, bo, cy, di } = the_parks()
    game_id = add_game(ann, "Uno")
    play_id = record_play(ann, game_id, won: [bo], lost: [cy])
    give_role(ann, bo, :removed)
    (mal, ed, zed) =
      (asked_to_join(ann, "Mal"), asked_to_join(ann, "Ed"), founder("Zed", "The Zells"))
    (owner, outsiders) =
      (copy ann.client, [copy bo.client, copy mal.client, copy zed.client, scenarios.anonymous()])

    (code, entry) = (code_of(ann), entry_for(game_id, won: [bo], lost: [cy]))
    seen = seen_loss(play_id, game_id, "Uno")
    (as_child, as_waiting) = (Seen.of(listed(ann, di.id)), Seen.of(listed(ann, ed.id)))
    _ = match secret {
      :mark => worlds.secretly_either(
        owner: cy.client,
        outsiders: outsiders,
        () => cy.client.post_call(Server.marks.give(seen, 1)),
        () => cy.client.post_call(Server.marks.give(seen, 5)),
      )
      :any_mark =>
        worlds.secretly(owner, outsiders, () => cy.client.post_call(Server.marks.give(seen, 1)))
      :name => worlds.secretly(
        owner,
        outsiders,
        () => cy.client.post_call(Server.account.rename(Edit.of("Cy", "Cyrus"))),
      )
      :game => worlds.secretly(owner, outsiders, () => owner.post_call(Server.games.add(Details {
        name: "Risk",
      })))
      :play => worlds.secretly(
        owner,
        outsiders,
        () => owner.post_call(Server.plays.record(entry_for(game_id, won: [di], lost: [bo]))),
      )
      :winner => worlds.secretly_either(
        owner,
        outsiders,
        () => owner.post_call(Server.plays.record(entry_for(game_id, won: [di], lost: [bo]))),
        () => owner.post_call(Server.plays.record(entry_for(game_id, won: [bo], lost: [di]))),
      )
      :role => worlds.secretly(
        owner,
        outsiders,
        () => owner.post_call(Server.family.set_role(as_child, :parent)),
      )
      :password => {
        // Anyone who knows a password can tell when it stops working, so this sets it to itself.
        again = Server.password_help.set_password(di.id, "a-password", "a-password")
        worlds.secretly(owner, outsiders, () => owner.post_call(again))
      }
      :newcomer => worlds.secretly(
        owner,
        outsiders,
        () => owner.post_call(Server.family.set_role(as_waiting, :child)),
      )
    }

    // These are the writes that two_worlds can't make up by itself.
    mal.client.send(Server.joining.stop_asking())
    mal.client.send(Server.joining.ask_to_join(code))
    for outsider in outsiders {
      _ = outsider.post_call(Server.plays.correct(play_id, Edit.of(entry, entry)))
      _ = outsider.post_call(Server.marks.give(seen, 3))
      _ = outsider.post_call(Server.reset.set_password("a guess", "another-password"))
    }

    // A name that's refused as taken would give it away, so they guess right.
    _ = zed.client.post_call(Server.games.add(Details { name: "Risk" }))
    for outsider in [bo, mal, zed] {
      for guess in ["Cyrus", "Ed"] {
        current = outsider.client.send(Server.account.my_name())
        _ = outsider.client.post_call(Server.account.rename(Edit.of(current, guess)))
      }
    }
  })
}
