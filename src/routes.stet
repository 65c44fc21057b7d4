// The server's routes.
import server/backend
import server/http
import server/verbs { Verbs }
import ./account
import ./account_mail
import ./challenges
import ./classes
import ./disputes
import ./excuses
import ./people
import ./quiz
import ./reset
import ./results
import ./review
import ./roster
import ./rounds
import ./state { database }
import ./to_do
import ./writing

// To keep one user from filling the server, add `calls_per_tenant` (`stet doc OVERLOAD`).
pub fn config() -> http.Config {
  http.Config {
    logged_params: ["id"],  // The log shows each mutation's id, so it mustn't be a secret.
  }
}

// A file's add_routes serves its queries and mutations.
pub fn add(edit router: backend.Router) {
  account.add_routes(edit router)
  challenges.add_routes(edit router)
  classes.add_routes(edit router)
  disputes.add_routes(edit router)
  excuses.add_routes(edit router)
  people.add_routes(edit router)
  quiz.add_routes(edit router)
  reset.add_routes(edit router)
  results.add_routes(edit router)
  review.add_routes(edit router)
  roster.add_routes(edit router)
  rounds.add_routes(edit router)
  to_do.add_routes(edit router)
  writing.add_routes(edit router)
  backend.add_sign_out(edit router, database)

  // The page asks for this to keep its session alive while someone types or scrolls.
  router.read("GET /in-use", (_: http.SignedIn<Text>) => http.empty(204))
  router.background(() => account_mail.send_codes(database))
  router.background(() => account_mail.send_links(database))
}

// Says who sent each request.
pub fn identify(request: backend.Credentials) -> backend.Identity {
  backend.identify(request, database.members())
}
