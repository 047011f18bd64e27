// The server's routes.
import server/backend
import server/http
import ./account
import ./account_mail
import ./downloads
import ./example
import ./forms
import ./history
import ./people
import ./questions
import ./releases
import ./reset
import ./reviews
import ./state { database }

pub fn config() -> http.Config {
  http.Config {
    logged_params: ["form_id", "id"],  // The log shows these, so they mustn't be secrets.
  }
}

// A file's add_routes serves its queries and mutations.
pub fn add(edit router: backend.Router) {
  account.add_routes(edit router)
  downloads.add_routes(edit router)
  example.add_routes(edit router)
  forms.add_routes(edit router)
  history.add_routes(edit router)
  people.add_routes(edit router)
  questions.add_routes(edit router)
  releases.add_routes(edit router)
  reset.add_routes(edit router)
  reviews.add_routes(edit router)
  backend.add_sign_out(edit router, database)
  router.background(() => account_mail.send_links(database))
}

// Says who sent each request.
pub fn identify(request: backend.Credentials) -> backend.Identity {
  backend.identify(request, database.members())
}
