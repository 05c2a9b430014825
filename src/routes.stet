// The server's routes.
import server/backend
import server/http
import server/jobs
import ./account
import ./account_mail
import ./ballots
import ./candidates
import ./elections
import ./owners
import ./people
import ./record
import ./renaming
import ./reset
import ./state { database }
import ./steps
import ./vacancies
import ./voting

// To keep one user from filling the server, add `calls_per_tenant` (`stet doc OVERLOAD`).
pub fn config() -> http.Config {
  http.Config {
    logged_params: ["id"],  // The log shows each mutation's id, so it mustn't be a secret.
  }
}

// A file's add_routes serves its queries and mutations.
pub fn add(edit router: backend.Router) {
  account.add_routes(edit router)
  ballots.add_routes(edit router)
  candidates.add_routes(edit router)
  elections.add_routes(edit router)
  owners.add_routes(edit router)
  people.add_routes(edit router)
  record.add_routes(edit router)
  renaming.add_routes(edit router)
  reset.add_routes(edit router)
  steps.add_routes(edit router)
  vacancies.add_routes(edit router)
  voting.add_routes(edit router)
  backend.add_sign_out(edit router, database)
  router.background(() => account_mail.send_codes(database))
  router.background(() => account_mail.send_links(database))
  router.background(() => {
    jobs.when_due(database, db => db.elections.times(it => it.deadline), voting.mark_deadline)
  })
}

// Says who sent each request.
pub fn identify(request: backend.Credentials) -> backend.Identity {
  backend.identify(request, database.members())
}
