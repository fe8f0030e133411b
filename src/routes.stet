// The server's routes.
import server/backend
import server/http
import server/verbs { Verbs }
import ./account
import ./account_mail
import ./conclusion
import ./drawing
import ./evidence
import ./files
import ./history
import ./investigations
import ./people
import ./reset
import ./rulings
import ./state { database }
import ./team

// To keep one user from filling the server, add `calls_per_tenant` (`stet doc OVERLOAD`).
pub fn config() -> http.Config {
  http.Config {
    logged_params: ["id"],  // The log shows each mutation's id, so it mustn't be a secret.
  }
}

// A file's add_routes serves its queries and mutations.
pub fn add(edit router: backend.Router) {
  account.add_routes(edit router)
  conclusion.add_routes(edit router)
  drawing.add_routes(edit router)
  evidence.add_routes(edit router)
  history.add_routes(edit router)
  investigations.add_routes(edit router)
  people.add_routes(edit router)
  reset.add_routes(edit router)
  rulings.add_routes(edit router)
  team.add_routes(edit router)
  router.stream("GET /files/:id/:number", files.send)
  backend.add_sign_out(edit router, database)
  router.background(() => account_mail.send_codes(database))
  router.background(() => account_mail.send_links(database))
}

// Says who sent each request.
pub fn identify(request: backend.Credentials) -> backend.Identity {
  backend.identify(request, database.members())
}
