// The server's routes.
import server/backend
import server/http
import ./account
import ./account_mail
import ./boards
import ./checks
import ./closing
import ./concerns
import ./dams
import ./follow_up
import ./importing
import ./letters
import ./overview
import ./people
import ./recording
import ./reset
import ./state { database }
import ./storms

// To keep one user from filling the server, add `calls_per_tenant` (`stet doc OVERLOAD`).
pub fn config() -> http.Config {
  http.Config {
    logged_params: ["id"],  // The log shows each mutation's id, so it mustn't be a secret.
  }
}

// A closing sends back every dam's answer and flags, so the usual limit would keep a very large
// roll call open for good. Only an engineer can send one.
const closing_options = http.Options { max_body: 20_000_000 }

// A file's add_routes serves its queries and mutations.
pub fn add(edit router: backend.Router) {
  account.add_routes(edit router)
  boards.add_routes(edit router)
  checks.add_routes(edit router)
  router.with(closing_options, group => closing.add_routes(edit group))
  concerns.add_routes(edit router)
  dams.add_routes(edit router)
  follow_up.add_routes(edit router)
  importing.add_routes(edit router)
  overview.add_routes(edit router)
  people.add_routes(edit router)
  recording.add_routes(edit router)
  reset.add_routes(edit router)
  storms.add_routes(edit router)
  backend.add_sign_out(edit router, database)
  router.background(() => account_mail.send_codes(database))
  router.background(() => account_mail.send_links(database))
  router.background(() => letters.deliver_all())
}

// Says who sent each request.
pub fn identify(request: backend.Credentials) -> backend.Identity {
  backend.identify(request, database.members())
}
