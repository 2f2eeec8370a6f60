// The server's routes.
import server/backend
import server/http
import ./account
import ./account_mail
import ./archive
import ./board
import ./closing
import ./desks
import ./faces
import ./history
import ./leading
import ./move_mail
import ./moves
import ./plans
import ./people
import ./reset
import ./state { database }
import ./summaries
import ./time_off
import ./totals

// To keep one user from filling the server, add `calls_per_tenant` (`stet doc OVERLOAD`).
pub fn config() -> http.Config {
  http.Config {
    logged_params: ["id"],  // The log shows each mutation's id, so it mustn't be a secret.
  }
}

// A file's add_routes serves its queries and mutations.
pub fn add(edit router: backend.Router) {
  account.add_routes(edit router)
  archive.add_routes(edit router)
  board.add_routes(edit router)
  closing.add_routes(edit router)
  desks.add_routes(edit router)
  faces.add_routes(edit router)
  history.add_routes(edit router)
  leading.add_routes(edit router)
  move_mail.add_routes(edit router)
  moves.add_routes(edit router)
  plans.add_routes(edit router)
  people.add_routes(edit router)
  reset.add_routes(edit router)
  summaries.add_routes(edit router)
  time_off.add_routes(edit router)
  totals.add_routes(edit router)
  backend.add_sign_out(edit router, database)
  router.background(() => account_mail.send_codes(database))
  router.background(() => account_mail.send_links(database))
  router.background(() => move_mail.send_queued())
}

// Says who sent each request.
pub fn identify(request: backend.Credentials) -> backend.Identity {
  backend.identify(request, database.members())
}
