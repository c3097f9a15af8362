// The server's routes.
import error
import server/auth
import server/backend
import server/http
import ./access
import ./account
import ./account_mail
import ./browsers
import ./codes
import ./family
import ./games
import ./history
import ./joining
import ./marks
import ./password_help
import ./plays
import ./reports
import ./reset as mailed_reset
import ./round
import ./state { database }

// To keep one user from filling the server, add `calls_per_tenant` (`stet doc OVERLOAD`).
pub fn config() -> http.Config {
  http.Config {
    logged_params: ["id"],  // The log shows each mutation's id, so it mustn't be a secret.
  }
}

// A file's add_routes serves its queries and mutations.
pub fn add(edit router: backend.Router) {
  account.add_routes(edit router)
  codes.add_routes(edit router)
  family.add_routes(edit router)
  games.add_routes(edit router)
  history.add_routes(edit router)
  joining.add_routes(edit router)
  mailed_reset.add_routes(edit router)
  marks.add_routes(edit router)
  password_help.add_routes(edit router)
  plays.add_routes(edit router)
  reports.add_routes(edit router)

  // Otherwise a hash of each try would be saved, and a code could be found from that.
  router.with(http.Options { sensitive: true }, group => round.add_routes(edit group))
  backend.add_sign_out(edit router, database)
  router.background(() => account_mail.send_codes(database))
  router.background(() => account_mail.send_links(database))
}

// Says who sent each request. A browser that's being passed round is stopped here, so an export
// that's added later refuses it too.
pub fn identify(request: backend.Credentials) -> backend.Identity {
  claim if result is :known(caller) { access.may_reach(person_id: caller.caller_id) returned true }

  identity = backend.identify(request, database.members())
  if identity is :known(caller) {
    (ids, path) = (browsers.ids_in(request), request.without_body().path)
    if not access.may_reach(database.state(), caller.caller_id, ids, path) {
      return auth.bad_with_reason("passed_round")
    }

    browsers.note(ids.first() else return :unknown)
  }

  identity
}

// The page would take the usual 401 to mean that its session had ended.
pub fn error_response(request: backend.Request, failure: error.Error) -> http.Response {
  if failure.cause is :sign_in_refused(reason) and reason == "passed_round" {
    refusal = error.forbidden("This device is being passed round.", code: "passed_round")
    return backend.error_response(request, refusal)
  }

  backend.error_response(request, failure)
}
