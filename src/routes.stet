// The server's routes.
import server/backend
import server/http
import ./account
import ./account_mail
import ./correction_review
import ./corrections
import ./exits
import ./fairness
import ./floor
import ./crews
import ./history
import ./hours
import ./nights
import ./people
import ./renaming
import ./reset
import ./review
import ./runs
import ./sheets
import ./shifts
import ./state { database }

// To keep one user from filling the server, add `calls_per_tenant` (`stet doc OVERLOAD`).
pub fn config() -> http.Config {
  http.Config {
    logged_params: ["id", "date"],  // The log shows these, so they mustn't be secrets.
  }
}

// A file's add_routes serves its queries and mutations.
pub fn add(edit router: backend.Router) {
  account.add_routes(edit router)
  correction_review.add_routes(edit router)
  corrections.add_routes(edit router)
  exits.add_routes(edit router)
  fairness.add_routes(edit router)
  floor.add_routes(edit router)
  crews.add_routes(edit router)
  history.add_routes(edit router)
  hours.add_routes(edit router)
  hours.add_download(edit router)
  nights.add_routes(edit router)
  people.add_routes(edit router)
  renaming.add_routes(edit router)
  reset.add_routes(edit router)
  review.add_routes(edit router)
  runs.add_routes(edit router)
  runs.add_download(edit router)
  sheets.add_routes(edit router)
  shifts.add_routes(edit router)
  backend.add_sign_out(edit router, database)
  router.background(() => account_mail.send_links(database))
}

// Says who sent each request.
pub fn identify(request: backend.Credentials) -> backend.Identity {
  backend.identify(request, database.members())
}
