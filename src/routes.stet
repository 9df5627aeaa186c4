// The server's routes.
import server/backend
import server/http
import server/verbs { Verbs }
import ./account
import ./account_mail
import ./auctions
import ./entries
import ./hold_mail
import ./listings
import ./people
import ./reset
import ./rooms
import ./round_mail
import ./rounds
import ./schedules
import ./state { database }
import ./statement

// To keep one user from filling the server, add `calls_per_tenant` (`stet doc OVERLOAD`).
pub fn config() -> http.Config {
  http.Config {
    logged_params: ["id"],  // The log shows each mutation's id, so it mustn't be a secret.
  }
}

// A file's add_routes serves its queries and mutations.
pub fn add(edit router: backend.Router) {
  account.add_routes(edit router)
  auctions.add_routes(edit router)
  entries.add_routes(edit router)
  listings.add_routes(edit router)
  people.add_routes(edit router)
  reset.add_routes(edit router)
  rooms.add_routes(edit router)
  rounds.add_routes(edit router)
  schedules.add_routes(edit router)
  router.read("GET /auctions/:id/sales.csv", statement.download)
  backend.add_sign_out(edit router, database)
  router.background(() => account_mail.send_codes(database))
  router.background(() => account_mail.send_links(database))
  router.background(() => round_mail.send_queued())
  router.background(() => hold_mail.send_queued())
}

// Says who sent each request.
pub fn identify(request: backend.Credentials) -> backend.Identity {
  backend.identify(request, database.members())
}
