// The server's routes.
import server/backend
import server/http
import ./account
import ./account_mail
import ./attempts
import ./breakdowns
import ./corrections
import ./endings
import ./faults
import ./fixes
import ./hands
import ./history
import ./log
import ./people
import ./preparations
import ./put_backs
import ./reset
import ./situation
import ./state { database }
import ./ticks

// To keep one user from filling the server, add `calls_per_tenant` (`stet doc OVERLOAD`).
pub fn config() -> http.Config {
  http.Config {
    logged_params: ["id"],  // The log shows each mutation's id, so it mustn't be a secret.
  }
}

// A file's add_routes serves its queries and mutations.
pub fn add(edit router: backend.Router) {
  account.add_routes(edit router)
  attempts.add_routes(edit router)
  breakdowns.add_routes(edit router)
  corrections.add_routes(edit router)
  endings.add_routes(edit router)
  faults.add_routes(edit router)
  fixes.add_routes(edit router)
  hands.add_routes(edit router)
  history.add_routes(edit router)
  log.add_routes(edit router)
  people.add_routes(edit router)
  preparations.add_routes(edit router)
  put_backs.add_routes(edit router)
  reset.add_routes(edit router)
  situation.add_routes(edit router)
  ticks.add_routes(edit router)
  backend.add_sign_out(edit router, database)
  router.background(() => account_mail.send_links(database))
}

// Says who sent each request.
pub fn identify(request: backend.Credentials) -> backend.Identity {
  backend.identify(request, database.members())
}
