// The server's routes.
import server/backend
import server/http
import server/verbs { Verbs }
import ./account
import ./account_mail
import ./adjustments
import ./days
import ./earnings
import ./payroll
import ./payroll_file
import ./people
import ./repairs
import ./reset
import ./review
import ./search
import ./sets
import ./state { database }
import ./take_backs
import ./terms
import ./tickets

// To keep one user from filling the server, add `calls_per_tenant` (`stet doc OVERLOAD`).
pub fn config() -> http.Config {
  http.Config {
    logged_params: ["id"],  // The log shows each mutation's id, so it mustn't be a secret.
  }
}

// A file's add_routes serves its queries and mutations.
pub fn add(edit router: backend.Router) {
  account.add_routes(edit router)
  adjustments.add_routes(edit router)
  days.add_routes(edit router)
  earnings.add_routes(edit router)
  payroll.add_routes(edit router)
  people.add_routes(edit router)
  repairs.add_routes(edit router)
  reset.add_routes(edit router)
  review.add_routes(edit router)
  search.add_routes(edit router)
  sets.add_routes(edit router)
  take_backs.add_routes(edit router)
  terms.add_routes(edit router)
  tickets.add_routes(edit router)
  router.read("GET /downloads/payroll/:month", payroll_file.download)
  backend.add_sign_out(edit router, database)
  router.background(() => account_mail.send_links(database))
}

// Says who sent each request.
pub fn identify(request: backend.Credentials) -> backend.Identity {
  backend.identify(request, database.members())
}
