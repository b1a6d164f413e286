// The server's routes.
import server/backend
import server/http
import server/verbs { Verbs }
import ./account
import ./account_alerts
import ./asking
import ./assigning
import ./case_file
import ./deciding
import ./directory
import ./evidence
import ./filing
import ./letter
import ./lists
import ./notes
import ./notices
import ./people
import ./reset
import ./sign_in_mail
import ./state { database }
import ./stuck
import ./subjects

// To keep one user from filling the server, add `calls_per_tenant` (`stet doc OVERLOAD`).
pub fn config() -> http.Config {
  http.Config {
    logged_params: ["id"],  // The log shows each mutation's id, so it mustn't be a secret.
  }
}

// A file's add_routes serves its queries and mutations.
pub fn add(edit router: backend.Router) {
  account.add_routes(edit router)
  asking.add_routes(edit router)
  assigning.add_routes(edit router)
  case_file.add_routes(edit router)
  deciding.add_routes(edit router)
  directory.add_routes(edit router)
  evidence.add_routes(edit router)
  filing.add_routes(edit router)
  letter.add_routes(edit router)
  lists.add_routes(edit router)
  notes.add_routes(edit router)
  people.add_routes(edit router)
  reset.add_routes(edit router)
  stuck.add_routes(edit router)
  subjects.add_routes(edit router)
  router.stream("GET /evidence/:id/:number", evidence.send)
  backend.add_sign_out(edit router, database)
  router.background(() => sign_in_mail.send_codes(database))
  router.background(() => sign_in_mail.send_links(database))
  router.background(() => asking.report_silences())
  router.background(() => notices.keep_sending())
  router.background(() => account_alerts.keep_sending())
}

// Says who sent each request.
pub fn identify(request: backend.Credentials) -> backend.Identity {
  backend.identify(request, database.members())
}
