// The server's routes.
import server/backend
import server/http
import ./account
import ./account_mail
import ./batches
import ./desk
import ./exclusions
import ./handover
import ./letters
import ./people
import ./reset
import ./returns
import ./reviews
import ./short_jars
import ./state { database }

// To keep one user from filling the server, add `calls_per_tenant` (`stet doc OVERLOAD`).
pub fn config() -> http.Config {
  http.Config {
    logged_params: ["id"],  // The log shows each mutation's id, so it mustn't be a secret.
  }
}

// A file's add_routes serves its queries and mutations.
pub fn add(edit router: backend.Router) {
  account.add_routes(edit router)
  batches.add_routes(edit router)
  desk.add_routes(edit router)
  exclusions.add_routes(edit router)
  handover.add_routes(edit router)
  people.add_routes(edit router)
  reset.add_routes(edit router)
  returns.add_routes(edit router)
  reviews.add_routes(edit router)
  short_jars.add_routes(edit router)
  backend.add_sign_out(edit router, database)
  router.background(() => account_mail.send_codes(database))
  router.background(() => account_mail.send_links(database))
  router.background(() => letters.send_all())
}

// Says who sent each request.
pub fn identify(request: backend.Credentials) -> backend.Identity {
  backend.identify(request, database.members())
}
