// The server's routes.
import server/backend
import server/http
import ./account
import ./account_mail
import ./answers
import ./applicants
import ./desk
import ./expiry
import ./forgiveness
import ./garden
import ./history
import ./holdings
import ./minutes
import ./offers
import ./pauses
import ./people
import ./plots
import ./post
import ./removals
import ./replies
import ./reset
import ./roll_calls
import ./roster
import ./state { database }

// To keep one user from filling the server, add `calls_per_tenant` (`stet doc OVERLOAD`).
pub fn config() -> http.Config {
  http.Config {
    logged_params: ["id"],  // The log shows each mutation's id, so it mustn't be a secret.
  }
}

// A file's add_routes serves its queries and mutations.
pub fn add(edit router: backend.Router) {
  account.add_routes(edit router)
  answers.add_routes(edit router)
  applicants.add_routes(edit router)
  desk.add_routes(edit router)
  expiry.add_routes(edit router)
  forgiveness.add_routes(edit router)
  garden.add_routes(edit router)
  history.add_routes(edit router)
  holdings.add_routes(edit router)
  minutes.add_routes(edit router)
  offers.add_routes(edit router)
  pauses.add_routes(edit router)
  people.add_routes(edit router)
  plots.add_routes(edit router)
  removals.add_routes(edit router)
  replies.add_routes(edit router)
  reset.add_routes(edit router)
  roll_calls.add_routes(edit router)
  roster.add_routes(edit router)
  backend.add_sign_out(edit router, database)
  router.background(() => expiry.expire_offers())
  router.background(() => expiry.send_reminders())
  router.background(() => pauses.end_pauses())
  router.background(() => roll_calls.close_when_due())
  router.background(() => roll_calls.send_reminders())
  router.background(() => post.deliver_letters())
  router.background(() => account_mail.send_codes(database))
  router.background(() => account_mail.send_links(database))
}

// Says who sent each request.
pub fn identify(request: backend.Credentials) -> backend.Identity {
  backend.identify(request, database.members())
}
