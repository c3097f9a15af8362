// How a scene chooses picture codes and passes a phone round. A code is written as four digits.
import calls { ExportCall, Seen }
import test_tabs { BrowserTab, css }
import ../../share/marking { Score }
import ../../share/pictures { CodeStatus }
import ../account
import ../codes
import ../picture_code { numbered }
import ../round { Answer, Player, ShownRound }
import ./accounts { signed_in }
import ./families { Parks, Relative, the_parks }
import ./game_nights { add_game, record_play }

// ## Codes

pub fn choose_code(person: Relative, digits: Str, password: Str = "a-password") {
  person.client.send(Server.codes.choose(numbered(digits), numbered(digits), password))
}

pub fn code_status(person: Relative) -> CodeStatus? {
  person.client.send(Server.account.my_code_status())
}

// Ann's code is 1123, Bo's is 9876 and Cy's is 4247. Di has none.
pub fn parks_with_codes() -> Parks {
  parks = the_parks()
  choose_code(parks.ann, "1123")
  choose_code(parks.bo, "9876")
  choose_code(parks.cy, "4247")
  parks
}

// ## Rounds

// The Parks with their codes, and an unmarked play of Uno, which Ann won and the other three lost.
pub data Evening { parks: Parks, uno: Text, play_id: Text }

pub fn evening() -> Evening {
  parks = parks_with_codes()
  uno = add_game(parks.ann, "Uno")
  Evening { play_id: another_play(parks, uno), parks, uno }
}

pub fn another_play(parks: Parks, uno: Str) -> Text {
  Parks { ann, bo, cy, di } = parks
  record_play(bo, uno, won: [ann], lost: [bo, cy, di])
}

// Signs them in on another device, and starts a round there.
pub fn phone_in_round(owner: Relative, username: Str, play_id: Str) -> Relative {
  phone = Relative { client: signed_in(username, "a-password"), id: owner.id }
  phone.client.send(Server.round.start(play_id))
  phone
}

pub fn round_on(phone: Relative) -> ShownRound { phone.client.send(Server.round.show()) }

pub fn players_on(phone: Relative) -> List<Player> {
  if round_on(phone).play is :open(_, players) { players } else { panic("no open round") }
}

// The call that the phone would send for this player.
pub fn turn(phone: Relative, player: Relative, score: Score, digits: Str) -> ExportCall<Answer> {
  shown = players_on(phone).first_where(it => it.id == player.id) else panic("they didn't play")
  Server.round.give(player.id, Seen.of(shown.question), score, numbered(digits))
}

pub fn give_by_code(phone: Relative, player: Relative, score: Score, digits: Str) -> Answer {
  phone.client.send(turn(phone, player, score, digits))
}

pub fn end_with(phone: Relative, digits: Str) -> Answer {
  phone.client.send(Server.round.end_by_code(numbered(digits)))
}

pub fn is_held(phone: Relative) -> Bool {
  _ = phone.client.send(Server.account.my_name()) catch e {
    expect e.code == "passed_round"
    return true
  }

  false
}

// ## Through the page

pub const picture_names: List<Text> = [
  "Cat", "Sun", "Fish", "Apple", "Car", "Tree", "Rocket", "Heart", "House",
]

pub fn tap_code(tab: BrowserTab, digits: Str) {
  for picture in numbered(digits) { tab.click(picture_names[picture - 1]) }
}

// On a screen of 390 by 800 pixels.
pub fn expect_pictures_in_reach(tab: BrowserTab) {
  boxes = tab.bounding_boxes(css(".pictures button"))
  expect boxes.size == 9
  for box in boxes {
    expect box.width >= 80.0 and box.height >= 80.0
    expect box.x >= 0.0
      and box.y >= 0.0
      and box.x + box.width <= 390.0
      and box.y + box.height <= 800.0
  }
}
