// Keeps strangers from filling the server, if the operator has set INVITATION to a phrase.
import calls
import settings { Given }
import sha256
import unicode
import ./access
import ./state { State }

// The phrase is private to this module, so nothing can log it or send it. It's empty if there's
// none.
pub type Invitation { phrase: Text }

pub fn Invitation.from_settings() -> Invitation {
  setting = settings.secret("INVITATION") else return Invitation { phrase: "" }
  Invitation { phrase: unicode.trim(setting.expose()) }
}

pub fn Invitation.current() -> Frozen<Invitation> { Given<Invitation>.get() }

pub fn Invitation.is_needed(self) -> Bool { not @phrase.is_empty() }

fn Invitation.admits(self, offered: Str) -> Bool {
  not @is_needed() or sha256.constant_time_eq(@phrase, unicode.trim(offered))
}

pub fn Invitation.check_new_account(self, db: State, offered: Str) {
  claim succeeds
    == (@phrase == ""
      or @phrase == unicode.trim(offered)
      or access.family_with_code(db, offered) is not none)

  if not @admits(offered) and access.family_with_code(db, offered) is none {
    fail calls.invalid(
      "To create an account, you need your family's code or this site's invitation phrase.",
      field: "invitation",
    )
  }
}

pub fn Invitation.check_new_family(self, offered: Str) {
  claim succeeds == (@phrase == "" or @phrase == unicode.trim(offered))

  if not @admits(offered) {
    fail calls.invalid(
      "To start a family, you need this site's invitation phrase.",
      field: "invitation",
    )
  }
}
