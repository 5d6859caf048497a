// The server's routes.
import server/backend
import server/http
import ./account
import ./account_mail
import ./call_list
import ./comparison
import ./corrections
import ./costs
import ./dates
import ./directory
import ./expenses
import ./newcomers
import ./people
import ./profile
import ./reset
import ./sources
import ./spreadsheet
import ./state { database }
import ./studio

pub fn config() -> http.Config {
  http.Config {
    logged_params: ["id"],  // The log shows each mutation's id, so it mustn't be a secret.
  }
}

// A file's add_routes serves its queries and mutations.
pub fn add(edit router: backend.Router) {
  account.add_routes(edit router)
  call_list.add_routes(edit router)
  comparison.add_routes(edit router)
  corrections.add_routes(edit router)
  costs.add_routes(edit router)
  dates.add_routes(edit router)
  directory.add_routes(edit router)
  expenses.add_routes(edit router)
  newcomers.add_routes(edit router)
  people.add_routes(edit router)
  profile.add_routes(edit router)
  reset.add_routes(edit router)
  sources.add_routes(edit router)
  spreadsheet.add_routes(edit router)
  studio.add_routes(edit router)
  backend.add_sign_out(edit router, database)
  router.background(() => account_mail.send_links(database))
}

// Says who sent each request.
pub fn identify(request: backend.Credentials) -> backend.Identity {
  backend.identify(request, database.members())
}
