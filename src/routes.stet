// The server's routes.
import server/backend
import server/http
import server/verbs { Verbs }
import ./account
import ./account_mail
import ./answers
import ./corrections
import ./destinations
import ./my_trips
import ./office
import ./payroll
import ./people
import ./queue
import ./reset
import ./review
import ./state { database }
import ./submitting
import ./trips

// To keep one user from filling the server, add `calls_per_tenant` (`stet doc OVERLOAD`).
pub fn config() -> http.Config {
  http.Config {
    logged_params: ["id"],  // The log shows each mutation's id, so it mustn't be a secret.
  }
}

// A file's add_routes serves its queries and mutations.
pub fn add(edit router: backend.Router) {
  account.add_routes(edit router)
  answers.add_routes(edit router)
  corrections.add_routes(edit router)
  destinations.add_routes(edit router)
  my_trips.add_routes(edit router)
  office.add_routes(edit router)
  payroll.add_routes(edit router)
  people.add_routes(edit router)
  queue.add_routes(edit router)
  reset.add_routes(edit router)
  review.add_routes(edit router)
  submitting.add_routes(edit router)
  trips.add_routes(edit router)
  router.read("GET /payroll/:month/sheet", payroll.download)
  backend.add_sign_out(edit router, database)
  router.background(() => account_mail.send_links(database))
}

// Says who sent each request.
pub fn identify(request: backend.Credentials) -> backend.Identity {
  backend.identify(request, database.members())
}
