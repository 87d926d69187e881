// The server's routes.
import server/backend
import server/http
import ./account
import ./account_mail
import ./answers
import ./areas
import ./asks
import ./boats
import ./drafts
import ./history
import ./limits
import ./owners
import ./people
import ./release_file
import ./releases
import ./reports
import ./reset
import ./state { database }
import ./waiting

pub fn config() -> http.Config {
  http.Config {
    logged_params: ["id"],  // The log shows each mutation's id, so it mustn't be a secret.
  }
}

// A file's add_routes serves its queries and mutations.
pub fn add(edit router: backend.Router) {
  account.add_routes(edit router)
  answers.add_routes(edit router)
  areas.add_routes(edit router)
  asks.add_routes(edit router)
  boats.add_routes(edit router)
  drafts.add_routes(edit router)
  history.add_routes(edit router)
  limits.add_routes(edit router)
  owners.add_routes(edit router)
  people.add_routes(edit router)
  releases.add_routes(edit router)
  reports.add_routes(edit router)
  reset.add_routes(edit router)
  waiting.add_routes(edit router)
  release_file.add_route(edit router)
  backend.add_sign_out(edit router, database)
  router.background(() => account_mail.send_links(database))
}

// Says who sent each request.
pub fn identify(request: backend.Credentials) -> backend.Identity {
  backend.identify(request, database.members())
}
