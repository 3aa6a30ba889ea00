// The server's routes.
import server/backend
import server/http
import ./account
import ./account_mail
import ./call_sheet
import ./counts
import ./filming
import ./finished
import ./long_shots
import ./overruns
import ./parts
import ./people
import ./puppets
import ./repairs
import ./reset
import ./schedule
import ./shots
import ./state { database }
import ./visit_repairs
import ./visits

pub fn config() -> http.Config {
  http.Config {
    logged_params: ["id"],  // The log shows each mutation's id, so it mustn't be a secret.
  }
}

// A file's add_routes serves its queries and mutations.
pub fn add(edit router: backend.Router) {
  account.add_routes(edit router)
  call_sheet.add_routes(edit router)
  counts.add_routes(edit router)
  filming.add_routes(edit router)
  finished.add_routes(edit router)
  long_shots.add_routes(edit router)
  overruns.add_routes(edit router)
  parts.add_routes(edit router)
  people.add_routes(edit router)
  puppets.add_routes(edit router)
  repairs.add_routes(edit router)
  reset.add_routes(edit router)
  schedule.add_routes(edit router)
  shots.add_routes(edit router)
  visit_repairs.add_routes(edit router)
  visits.add_routes(edit router)
  backend.add_sign_out(edit router, database)
  router.background(() => account_mail.send_links(database))
}

// Says who sent each request.
pub fn identify(request: backend.Credentials) -> backend.Identity {
  backend.identify(request, database.members())
}
