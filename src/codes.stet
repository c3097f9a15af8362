// Choosing and removing your own picture code. No export here takes a person's id, so none can
// reach anyone else's.
import calls
import server/backend { After, Password, Request, Tx, User }
import ../share/pictures { Pictures }
import ./access
import ./picture_code { PictureCode }
import ./state { State, database }

// This replaces any code that they have, and so ends a lock.
export mutation choose(
  request: Request,
  user: User,
  pictures: Pictures,
  again: Pictures,
  password: Password,
) -> After<NewCode, ()> {
  claim if succeeds { pictures == again and backend.confirm_password returned _ }

  _ = access.viewer_for(database.state(), user)
  if pictures != again { fail calls.invalid("Those two codes weren't the same.") }
  backend.confirm_password(request, user, password, database)
  After(NewCode { pictures })
}

export mutation remove(request: Request, user: User, password: Password) -> After<NewCode, ()> {
  claim if succeeds { backend.confirm_password returned _ }

  _ = access.viewer_for(database.state(), user)
  backend.confirm_password(request, user, password, database)
  After(NewCode { pictures: none })
}

pub type NewCode { pictures: Pictures? }

pub NewCode is backend.Change {
  fn save(self, user: User, edit db: State, edit tx: Tx) {
    claim if succeeds {
      if @pictures is some(chosen) {
        db.codes.row(user.id) is some(code) and code.matches(chosen) and code.wrong_tries == 0
      } else {
        db.codes.row(user.id) is none
      }
    }

    viewer = access.viewer_for(db, user)
    if @pictures is some(chosen) {
      db.codes.put(viewer.id, PictureCode(tx.new_id(), chosen))
    } else {
      db.codes.remove(viewer.id)
    }
  }
}
