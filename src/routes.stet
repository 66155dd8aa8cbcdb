// The server's routes.
import server/backend
import server/http
import server/jobs
import ./account
import ./account_mail
import ./jury
import ./notices
import ./outcomes
import ./people
import ./posts
import ./reset
import ./state { State, database }
import ./steward
import ./threads

// To keep one user from filling the server, add `calls_per_tenant` (`stet doc OVERLOAD`).
pub fn config() -> http.Config {
  http.Config {
    logged_params: ["id"],  // The log shows each mutation's id, so it mustn't be a secret.
  }
}

// A file's add_routes serves its queries and mutations.
pub fn add(edit router: backend.Router) {
  account.add_routes(edit router)
  jury.add_routes(edit router)
  outcomes.add_routes(edit router)
  people.add_routes(edit router)
  posts.add_routes(edit router)
  reset.add_routes(edit router)
  steward.add_routes(edit router)
  threads.add_routes(edit router)
  backend.add_sign_out(edit router, database)
  router.background(() => account_mail.send_codes(database))
  router.background(() => account_mail.send_links(database))
  router.background(() => notices.send_queued())
  router.background(() => jobs.when_due(database, db => db.wait_ends(), State.end_overdue_wait))
}

// Says who sent each request.
pub fn identify(request: backend.Credentials) -> backend.Identity {
  backend.identify(request, database.members())
}
