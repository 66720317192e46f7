// The server's routes.
import server/backend
import server/http
import server/verbs { Verbs }
import ./account
import ./account_mail
import ./addresses
import ./cameras
import ./counting
import ./journey
import ./lab
import ./loading
import ./notes
import ./outbox
import ./people
import ./queue
import ./reset
import ./rolls
import ./scans
import ./seconds
import ./state { database }

pub fn config() -> http.Config {
  http.Config {
    logged_params: ["id"],  // The log shows each mutation's id, and none is a secret.
  }
}

// A file's add_routes serves its queries and mutations.
pub fn add(edit router: backend.Router) {
  account.add_routes(edit router)
  addresses.add_routes(edit router)
  cameras.add_routes(edit router)
  counting.add_routes(edit router)
  journey.add_routes(edit router)
  lab.add_routes(edit router)
  loading.add_routes(edit router)
  notes.add_routes(edit router)
  people.add_routes(edit router)
  queue.add_routes(edit router)
  reset.add_routes(edit router)
  rolls.add_routes(edit router)
  scans.add_routes(edit router)
  seconds.add_routes(edit router)
  router.stream("GET /scans/:id/:number", scans.send)
  backend.add_sign_out(edit router, database)
  router.background(() => account_mail.send_codes(database))
  router.background(() => account_mail.send_links(database))
  router.background(() => outbox.send_letters())
}

// Says who sent each request.
pub fn identify(request: backend.Credentials) -> backend.Identity {
  backend.identify(request, database.members())
}
