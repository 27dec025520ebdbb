// The server's routes.
import server/backend
import server/http
import server/jobs
import ./account
import ./account_mail
import ./almanac
import ./invitations
import ./matches
import ./overview
import ./people
import ./reset
import ./seasons
import ./state { database }
import ./talk
import ./turn_clock
import ./villages

pub fn config() -> http.Config {
  http.Config {
    logged_params: ["id"],  // The log shows each mutation's id, so it mustn't be a secret.
  }
}

// A file's add_routes serves its queries and mutations.
pub fn add(edit router: backend.Router) {
  account.add_routes(edit router)
  almanac.add_routes(edit router)
  invitations.add_routes(edit router)
  matches.add_routes(edit router)
  overview.add_routes(edit router)
  people.add_routes(edit router)
  reset.add_routes(edit router)
  seasons.add_routes(edit router)
  talk.add_routes(edit router)
  villages.add_routes(edit router)
  backend.add_sign_out(edit router, database)
  router.background(() => account_mail.send_codes(database))
  router.background(() => account_mail.send_links(database))
  router.background(() => {
    jobs.when_due(database, db => db.seasons.times(it => it.deadline), turn_clock.take_due_turn)
  })
}

// Says who sent each request.
pub fn identify(request: backend.Credentials) -> backend.Identity {
  backend.identify(request, database.members())
}
