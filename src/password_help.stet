// A new password for someone who has forgotten theirs, and has no email address to reset it by.
//
// A parent who sets a child's password could sign in as that child. So the same change seals the
// child's name and the marks that they've given, erases their picture code, and leaves a record for
// the family to see. The password is good only for choosing another.
import calls
import error
import server/backend { After, Password, Request, Session, Tx, User }
import server/members
import server/saved_state
import ../share/logins { is_email }
import ./access
import ./state { Membership, Reset, State, database }

// This asks for the parent's password too, since their phone gets passed round the table.
export mutation set_password(
  request: Request,
  user: User,
  person_id: Text,
  password: Password,
  new_password: Password,
) -> After<NewPassword, ()> {
  _ = membership_to_help(database.state(), user, person_id)
  backend.confirm_password(request, user, password, database)
  After(NewPassword { person_id, hash: hash_new(new_password) })
}

pub type NewPassword { person_id: Text, hash: members.PasswordHash }

pub NewPassword is backend.Change {
  // This is the whole change, and main.stet claims that no other code sets someone else's password.
  fn save(self, user: User, edit db: State, edit tx: Tx) {
    claim before members.set_password(_, id, _, _, _) { id == @person_id }
    claim if members.set_password called {
      (old db).memberships.row(@person_id) is some(was)
        and db.memberships.row(@person_id) is some(now)
        and now.password_resets > was.password_resets
        and now.must_choose_password
    }

    membership = membership_to_help(db, user, @person_id)
    if tx.members.get(@person_id) is some(member) and is_email(member.name) {
      fail calls.forbidden("They sign in by email, so they can reset their own password.")
    }

    password_resets = membership.password_resets + 1
    db.memberships.put(@person_id, Membership {
      ..membership,
      password_resets,
      must_choose_password: true,
    })

    db.resets.insert((membership.family_id, @person_id, password_resets), Reset {
      parent_id: user.id,
      at: tx.now,
    })

    db.codes.remove(@person_id)
    members.set_password(edit tx, @person_id, @hash, members.allowed_by_app(), database)
  }
}

fn membership_to_help(db: State, user: User, person_id: Str) -> Membership {
  viewer = access.parent_for(db, user, "set someone's password")
  membership = access.others_membership(db, viewer, person_id)
  if not membership.role.is_inside { fail calls.forbidden("They have to be let in first.") }
  membership
}

// Replaces the password that a parent set. This signs the account out everywhere else.
//
// It doesn't ask for that password again. They've signed in with it, and checking the new one has
// already used up one of the few wrong tries that an account gets.
export mutation choose_password(edit session: Session, user: User, new_password: Password) {
  claim before saved_state.Database.change { is_current_password returned false }

  _ = access.membership_with_parents_password(database.state(), user)
  hash = hash_new(new_password)
  if is_current_password(session.request, user, new_password) {
    fail calls.invalid("Choose one that your parent doesn't know.", field: "new_password")
  }

  login = database.change(user, (db, tx) => save_chosen(user, edit db, edit tx, hash))
  backend.sign_in(edit session, login, new_password, database)
}

// Two passwords can't be compared, so this tries one as the user's.
fn is_current_password(request: Request, user: User, password: Password) -> Bool {
  members.confirm_password(request, user.http_caller(), password, database) catch refusal {
    if refusal.reason == "bad_password" { return false }
    fail refusal
  }

  true
}

// Returns their login, since this ends all of their sessions.
pub fn save_chosen(user: User, edit db: State, edit tx: Tx, hash: members.PasswordHash) -> Text {
  require tx.user_id == user.id
  claim before members.set_password(_, id, _, _, _) { id == user.id }
  claim if members.set_password called {
    (old db).memberships.row(user.id)?.must_choose_password == true
  }

  claim if succeeds { members.set_password returned _ }

  membership = access.membership_with_parents_password(db, user)
  db.memberships.put(user.id, Membership { ..membership, must_choose_password: false })
  members.set_password(edit tx, user.id, hash, members.allowed_by_app(), database)
  tx.members.get(user.id)?.name else panic("they're signed in")
}

fn hash_new(new_password: Password) -> members.PasswordHash {
  backend.hash_password(new_password, database) catch refusal {
    fail error.with_field(refusal, "new_password")
  }
}
