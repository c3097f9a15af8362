// Joining, signing in, and a user's own account.
import calls
import unicode
import server/backend { Password, Session, User }
import ../share/logins { is_email }
import ../share/pictures { CodeStatus }
import ./access
import ./account_mail
import ./invitation { Invitation }
import ./spelling
import ./state { database, State }

pub type UserName = state.Name

export query my_name(user: User, db: State) -> UserName { access.own_name(db, user) }

export query my_login(user: User) -> Text {
  access.own_login(database.state(), database.members(), user)
}

export query my_code_status(user: User, db: State) -> CodeStatus? {
  access.own_code_status(db, user)
}

export mutation rename(user: User, edit db: State, name: calls.Edit<UserName>) -> UserName {
  new_name = name.over(my_name(user, db))
  access.check_may_rename(db, user)
  spelling.check_legible(new_name)
  db.names.put(user.id, new_name)
  access.check_own_name_differs(db, user)
  my_name(user, db)
}

// For an email address the page calls this twice: the first call mails a code, and the second
// brings it. Without that, a stranger could take someone's address.
export mutation join(
  edit session: Session,
  name: UserName,
  login: Text,
  password: Password,
  code: Text?,
  invitation: Text = "",
) by anyone {
  safe to repeat

  claim before backend.sign_up { Invitation.check_new_account(offered: invitation) returned _ }
  claim before backend.sign_up_with_code {
    Invitation.check_new_account(offered: invitation) returned _
  }

  // This comes first, so that a stranger is sent no mail and can't tell which logins are taken.
  Invitation.current().check_new_account(database.state(), invitation)
  spelling.check_legible(name)
  trimmed = unicode.trim(login)
  if is_email(trimmed) {
    account_mail.check_can_send() catch _ {
      fail calls.invalid(
        "This site can't send email yet, so make up a username instead.",
        field: "login",
      )
    }

    backend.sign_up_with_code(edit session, trimmed, password, code, database, (draft, user) => {
      draft.state.names.insert(user.id, name)
    })
  } else {
    check_username(trimmed)
    backend.sign_up(edit session, trimmed, password, database, (draft, user) => {
      draft.state.names.insert(user.id, name)
    })
  }
}

fn check_username(username: Str) {
  if username.is_empty() or username.char_count() > 30 or username.has(' ') {
    fail calls.invalid("Choose a username of up to 30 characters, with no spaces.", field: "login")
  }
}

export mutation sign_in(edit session: Session, login: Text, password: Password) by anyone {
  safe to repeat

  backend.sign_in(edit session, unicode.trim(login), password, database)
}

export mutation change_password(
  edit session: Session,
  user: User,
  old_password: Password,
  new_password: Password,
) {
  access.check_password_is_own(database.state(), user)
  backend.change_password(edit session, user, old_password, new_password, database, (_, _) => {})
}
