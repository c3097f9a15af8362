// How a scene's people get their accounts and sign in. Each one's password is "a-password".
import test_tabs { BrowserTab }
import server/scenarios {
  Checkpoint, Reply, TestClient, anonymous, as_user, becomes_true, checkpoint, last_as_reply,
}
import ../account
import ../reset

// Creates an account whose username is the person's name.
pub fn joined(name: Str) -> TestClient {
  as_user(name)
    .with_login(anonymous().post_call(Server.account.join(name, name, "a-password", none)))
}

pub fn signed_in(username: Str, password: Str) -> TestClient {
  as_user(username).with_login(anonymous().post_call(Server.account.sign_in(username, password)))
}

pub fn joined_by_email(name: Str) -> TestClient {
  since = checkpoint()
  _ = post_join(name, none)
  as_user(name).with_login(post_join(name, mailed_code(name, since)))
}

pub fn post_join(name: Str, code: Text?) -> Reply {
  anonymous().post_call(Server.account.join(name, "{name}@example.com", "a-password", code))
}

// Returns the code in the newest mail to them, which starts with that or with a link that ends in
// it.
pub fn mailed_code(name: Str, since: Checkpoint) -> Text {
  to_them: Text = "MAIL {name.lower_ascii()}@example.com"
  expect becomes_true(20s, () => not since.outgoing_calls(to_them).is_empty())
  line = copy last_as_reply(since.outgoing_calls(to_them)).body.lines()[0]
  Text(line.cut('#').1 else line)
}

// Gives their account the password "a-password".
pub fn reset_by_mail(name: Str) {
  since = checkpoint()
  anonymous().send(Server.reset.send_link("{name}@example.com"))
  anonymous().send(Server.reset.set_password(mailed_code(name, since), "a-password"))
}

// ## Through the page

pub fn join_by_form(tab: BrowserTab, name: Str, login: Str) {
  tab.click("Create an account")
  tab.type("Name", name)
  tab.type("Username or email", login)
  tab.type("Password", "a-password")
  tab.click("Join")
}

pub fn sign_in_by_form(tab: BrowserTab, login: Str, password: Str) {
  tab.type("Username or email", login)
  tab.type("Password", password)
  tab.click("Sign in")
}
