import test_tabs { css, open_tab }
import server/scenarios { Reply, anonymous, checkpoint, stored_rows }
import ./account
import ./family
import ./joining
import ./main { with_server }
import ./helpers/accounts { join_by_form, joined, mailed_code, signed_in }
import ./helpers/families { Parks, code_of, founder, help, the_parks }
import ./helpers/game_nights { add_game }

with scenarios

const phrase = "purple otters play chess"

fn restart_with(setting: Str) { scenarios.start(["INVITATION={setting}"]) }

test "a stranger gets no account, and one who has an account starts no family" {
  with_server(() => {
    mal = joined("Mal")
    restart_with(phrase)
    expect anonymous().send(Server.account.join("Zed", "zed", "a-password", none)) fails _
    expect mal.send(Server.joining.start_family("The Mals")) fails _
  })
}

table Offer        | gets_account: Bool | gets_family: Bool {
  nothing          | false              | false
  blank            | false              | false
  wrong_phrase     | false              | false
  part_of_phrase   | false              | false
  more_than_phrase | false              | false
  wrong_code       | false              | false
  code             | true               | false
  sloppy_code      | true               | false
  right_phrase     | true               | true
  padded_phrase    | true               | true
}

fn Offer.typed(self, code: Str) -> Text {
  match self {
    :nothing => ""
    :blank => " "
    :wrong_phrase => "purple otters play poker"
    :part_of_phrase => "purple otters"
    :more_than_phrase => "{phrase} badly"
    :wrong_code => "{code}2"
    :code => code
    :sloppy_code => " {code.lower_ascii()}"
    :right_phrase => phrase
    :padded_phrase => " {phrase} "
  }
}

fn join_with(login: Str, invitation: Str) -> Reply {
  anonymous()
    .post_call(Server.account.join("Zed", login, "a-password", none, invitation: invitation))
}

test "an account takes the phrase or a code, and a family the phrase, if there is one" {
  set_time_limit(2m)
  (setting, offer) = (each(phrase, " {phrase}\n", "", " \t"), each(Offer.all))
  with_server(() => {
    (offered, mal) = (offer.typed(code_of(founder("Ann"))), joined("Mal"))
    restart_with(setting)
    (since, rows) = (checkpoint(), stored_rows())
    joinings = ["zed", "zed@example.com"].map(login => join_with(login, offered))
    scenarios.wait(1m)
    gets_account = offer.gets_account or setting.is_blank()
    expect joinings.all(reply => reply.status() == if gets_account { 200 } else { 400 })
    expect since.outgoing_calls("MAIL").size == if gets_account { 1 } else { 0 }
    expect (stored_rows() != rows) == gets_account

    starting = mal.post_call(Server.joining.start_family("The Mals", invitation: offered))
    gets_family = offer.gets_family or setting.is_blank()
    expect starting.status() == if gets_family { 200 } else { 400 }
    expect stored_rows("families").size == if gets_family { 2 } else { 1 }

    expect (joinings + [starting]).all(reply => not reply.contains(phrase))
    expect since.places_reached(phrase).is_empty()
    expect scenarios.count_writes_containing(phrase) == 0
  })
}

test "a stranger can't tell which usernames are taken" {
  with_server(() => {
    _ = joined("Ann")
    restart_with(phrase)
    expect join_with("ann", "a guess").body == join_with("zed", "a guess").body
  })
}

test "a code that was mailed earlier doesn't take the place of an invitation" {
  with_server(() => {
    since = checkpoint()
    anonymous().send(Server.account.join("Gran", "gran@example.com", "a-password", none))
    code = mailed_code("gran", since)
    restart_with(phrase)
    expect anonymous()
        .send(Server.account.join("Gran", "gran@example.com", "a-password", code)) fails e
      and e.field == "invitation"
  })
}

test "the accounts and families that were there carry on" {
  with_server(() => {
    (ann, ed) = (the_parks().ann, joined("Ed"))
    restart_with(phrase)
    expect add_game(ann, "Uno") succeeds
    expect signed_in("cy", "a-password").send(Server.family.overview()).name == "The Parks"
    expect ed.send(Server.joining.ask_to_join(code_of(ann))) succeeds
  })
}

// ## Through the page

const account_field = "Family code or invitation phrase"

test "a grown-up needs the phrase for an account, and to start a family" with test_tabs {
  with_server(() => {
    restart_with(phrase)
    (tab, since, login) = (open_tab("/"), checkpoint(), each("ann", "ann@example.com"))
    join_by_form(tab, "Ann", login)
    refusal = "To create an account, you need your family's code or this site's invitation phrase."
    expect tab.is_visible(refusal)
    tab.type(account_field, phrase)
    tab.click("Join")
    if login.has('@') {
      tab.type("Code", mailed_code("ann", since))
      tab.click("Join")
    }

    tab.type("Family name", "The Parks")
    tab.type("Invitation phrase", phrase)
    tab.click("Start our family")
    expect tab.is_visible("What shall we play tonight?")
    expect not tab.received_text().contains(phrase)
  })
}

test "a parent's link gets a child an account, but doesn't start a family" with test_tabs {
  with_server(() => {
    code = code_of(founder("Ann"))
    restart_with(phrase)
    (cy, ed) = (open_tab("/join/{code}"), open_tab("/join/{code}", browser: "phone"))
    join_by_form(cy, "Cy", "cy")
    cy.click("Ask to join")
    expect cy.is_visible("You've asked to join The Parks")

    join_by_form(ed, "Ed", "ed")
    ed.visit("/")
    ed.type("Family name", "The Eds")
    ed.click("Start our family")
    expect ed.is_visible("To start a family, you need this site's invitation phrase.")
  })
}

test "someone whose session has ended can hand over to a newcomer" with test_tabs {
  with_server(() => {
    Parks { ann, cy, .. } = the_parks()
    restart_with(phrase)
    tab = cy.client.open_tab("/")
    help(ann, cy)
    expect scenarios.becomes_true(2m, () => tab.is_visible("Your session has ended."))
    tab.click("Create an account")
    expect tab.is_visible(account_field)
  })
}

test "with no phrase, the forms don't mention one" with test_tabs {
  with_server(() => {
    if each(true, false) { restart_with(" ") }
    tab = open_tab("/")
    tab.click("Create an account")
    expect tab.texts(css("label")) == ["Name", "Username or email", "Password"]
    tab.click("Back")
    join_by_form(tab, "Ann", "ann")
    expect tab.texts(css("label")) == ["Family code", "Family name"]
    expect not tab.screen().lower_ascii().contains("invitation")
  })
}
