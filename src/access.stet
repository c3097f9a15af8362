// Who may see and do what. Queries and mutations get their rows from these functions, and don't
// test the caller themselves.
import calls
import server/backend { User }
import ../share/roles { Role }
import ./state { Family, State }

// A caller who is in a family. Only this module can make one, so an export can't skip the check, or
// ask about another family.
pub check Viewer { pub readonly id: Text, pub readonly family_id: Text, role: Role }

pub fn viewer_for(db: State, user: User) -> Viewer {
  if db.memberships.get(user.id) is some(membership) and membership.role.is_inside {
    return Viewer { id: user.id, family_id: membership.family_id, role: membership.role }
  }

  fail calls.forbidden("You need to be in a family for that.").with_code("no_family")
}

pub fn Viewer.is_parent(self) -> Bool { @role == :parent }

// ## People

pub fn family(db: State, viewer: Viewer) -> Family {
  db.families.get(viewer.family_id) else panic("a family is never removed")
}

pub fn check_has_no_family(db: State, user: User) {
  if db.memberships.has(user.id) {
    fail calls.forbidden("You've already joined a family, or asked to.")
  }
}
