// A mailed reset: choosing a password by a link, for someone who has forgotten theirs. It seals
// nothing, and has nothing to do with `state.Reset`, which is a parent's (password_help.stet).
//
// This file keeps its name because the calls' addresses, /_calls/reset/…, are made from it.
import calls
import server/backend { Password, Session }
import server/backend_password_reset
import ../share/logins { is_email }
import ./account_mail
import ./state { database }

// This succeeds whether or not the address has an account, so it can't be used to look for members.
export mutation send_link(edit session: Session, email: Text) by anyone {
  if not is_email(email) {
    fail calls.invalid("Enter an email address.", field: "email")
  }

  account_mail.check_can_send()
  backend_password_reset.request(session, email, database)
}

// A link works once. This signs the member out everywhere, and doesn't sign them in.
export mutation set_password(edit session: Session, code: Text, password: Password) by anyone {
  backend_password_reset.finish(session, code, password, database, (_, _) => {})
}
