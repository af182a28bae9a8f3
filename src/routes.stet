// The server's routes.
import server/backend
import server/http
import ./account
import ./account_mail
import ./adults
import ./copying
import ./days
import ./head_counts
import ./lending
import ./merging
import ./people
import ./policy
import ./reset
import ./rooms
import ./sample
import ./shifts
import ./state { database }
import ./weeks

// To keep one user from filling the server, add `calls_per_tenant` (`stet doc OVERLOAD`).
pub fn config() -> http.Config {
  http.Config {
    logged_params: ["id"],  // The log shows each mutation's id, so it mustn't be a secret.
  }
}

// A file's add_routes serves its queries and mutations.
pub fn add(edit router: backend.Router) {
  account.add_routes(edit router)
  adults.add_routes(edit router)
  copying.add_routes(edit router)
  days.add_routes(edit router)
  head_counts.add_routes(edit router)
  lending.add_routes(edit router)
  merging.add_routes(edit router)
  people.add_routes(edit router)
  policy.add_routes(edit router)
  reset.add_routes(edit router)
  rooms.add_routes(edit router)
  sample.add_routes(edit router)
  shifts.add_routes(edit router)
  weeks.add_routes(edit router)
  backend.add_sign_out(edit router, database)
  router.background(() => account_mail.send_links(database))
}

// Says who sent each request.
pub fn identify(request: backend.Credentials) -> backend.Identity {
  backend.identify(request, database.members())
}
