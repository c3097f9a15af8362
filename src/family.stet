// Who is in the family.
import server/backend { User }
import ./access
import ./state { State }

pub data Overview { name: Text }

export query overview(user: User, db: State) -> Overview {
  Overview { name: access.family(db, access.viewer_for(db, user)).name }
}
