// Tells one person's browsers apart, by the hash of each one's session cookie. A browser can't drop
// or change that without being signed out.
import codec
import serving
import server/backend { Credentials }
import ./state

// Only `routes.identify` can see a cookie, so it leaves the browser's id here for the exports.
const noted = serving.Note.new(:request)

// Over https the cookie's name has a prefix. A request could have both, so this gives an id for
// each.
pub fn ids_in(request: Credentials) -> List<Text> {
  name = state.store_options.members.sessions().cookie
  [request.cookie("__Host-{name}"), request.cookie(name)].filter_map(
    cookie => cookie.map(it => codec.hex(it.hash()))
  )
}

pub fn note(id: Str) { _ = noted.set_text(id) }

// The id of the browser that sent this request.
pub fn current() -> Text {
  id = noted.text()
  if id.is_empty() { panic("whoever is signed in has a session cookie") }
  id
}
