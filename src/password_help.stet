// A new password for someone who has forgotten theirs, and has no email address to reset it by.
//
// A parent who sets a child's password could sign in as that child. So the same change seals the
// child's name and the marks that they've given, and nobody can change those again.
import calls
import error
import server/backend { After, Password, Request, Tx, User }
import server/members
import ./access
import ./account
import ./state { Membership, State, database }

// This asks for the parent's password too, since their phone gets passed round the table.
export mutation set_password(
  request: Request,
  user: User,
  person_id: Text,
  password: Password,
  new_password: Password,
) -> After<NewPassword, ()> {
  _ = membership_to_help(database.state(), user, person_id)
  backend.confirm_password(request, user, password, database)
  hash = backend.hash_password(new_password, database) catch refusal {
    fail error.with_field(refusal, "new_password")
  }

  After(NewPassword { person_id, hash })
}

pub type NewPassword { person_id: Text, hash: members.PasswordHash }

pub NewPassword is backend.Change {
  // This is the whole change, and main.stet claims that no other code sets a password.
  fn save(self, user: User, edit db: State, edit tx: Tx) {
    claim before members.set_password(_, id, _, _, _) { id == @person_id }
    claim if members.set_password called {
      (old db).memberships.row(@person_id) is some(was)
        and db.memberships.row(@person_id) is some(now)
        and now.password_resets > was.password_resets
    }

    membership = membership_to_help(db, user, @person_id)
    if tx.members.get(@person_id) is some(member) and account.is_email(member.name) {
      fail calls.forbidden("They sign in by email, so they can reset their own password.")
    }

    db.memberships.put(@person_id, Membership {
      ..membership,
      password_resets: membership.password_resets + 1,
    })

    members.set_password(edit tx, @person_id, @hash, members.allowed_by_app(), database)
  }
}

fn membership_to_help(db: State, user: User, person_id: Str) -> Membership {
  viewer = access.parent_for(db, user, "set someone's password")
  membership = access.others_membership(db, viewer, person_id)
  if not membership.role.is_inside { fail calls.forbidden("They have to be let in first.") }
  membership
}
