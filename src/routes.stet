// The server's routes.
import server/backend
import server/http
import ./account
import ./account_mail
import ./booth
import ./chapters
import ./manuscript
import ./names
import ./people
import ./requests
import ./reset
import ./reviews
import ./revisions
import ./roadside
import ./sample
import ./state { database }
import ./texts

pub fn config() -> http.Config {
  http.Config {
    logged_params: ["id"],  // The log shows each mutation's id, so it mustn't be a secret.
  }
}

// A file's add_routes serves its queries and mutations.
pub fn add(edit router: backend.Router) {
  account.add_routes(edit router)

  // A press sends back each line that it marks, and one text can have tens of thousands.
  router.with(http.Options { max_body: 8 << 20 }, group => booth.add_routes(edit group))
  chapters.add_routes(edit router)
  manuscript.add_routes(edit router)
  names.add_routes(edit router)
  people.add_routes(edit router)
  requests.add_routes(edit router)
  reset.add_routes(edit router)
  reviews.add_routes(edit router)
  revisions.add_routes(edit router)
  roadside.add_routes(edit router)
  sample.add_routes(edit router)
  texts.add_routes(edit router)
  backend.add_sign_out(edit router, database)
  router.background(() => account_mail.send_codes(database))
  router.background(() => account_mail.send_links(database))
}

// Says who sent each request.
pub fn identify(request: backend.Credentials) -> backend.Identity {
  backend.identify(request, database.members())
}
