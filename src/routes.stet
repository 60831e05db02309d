// The server's routes.
import server/backend
import server/http
import ./account
import ./account_mail
import ./books
import ./family
import ./hints
import ./memoirs
import ./memories
import ./prompts
import ./questions
import ./reminders
import ./reset
import ./sharing
import ./state { database }

// To keep one user from filling the server, add `calls_per_tenant` (`stet doc OVERLOAD`).
pub fn config() -> http.Config {
  http.Config {
    logged_params: ["id"],  // The log shows each mutation's id, so it mustn't be a secret.
  }
}

// A request's usual 256 MiB is too little for a full book, which can come to 200 MB of JSON, and
// leaves little to spare for removing someone from a family that's over the limit.
const whole_memoir = http.Options { memory: 512 << 20 }

// A file's add_routes serves its queries and mutations.
pub fn add(edit router: backend.Router) {
  account.add_routes(edit router)
  router.with(whole_memoir, group => books.add_routes(edit group))
  router.with(whole_memoir, group => family.add_routes(edit group))
  hints.add_routes(edit router)
  memoirs.add_routes(edit router)
  memories.add_routes(edit router)
  prompts.add_routes(edit router)
  questions.add_routes(edit router)
  reminders.add_routes(edit router)
  reset.add_routes(edit router)
  sharing.add_routes(edit router)
  backend.add_sign_out(edit router, database)
  router.background(() => account_mail.send_codes(database))
  router.background(() => account_mail.send_links(database))
  router.background(() => reminders.queue_when_due())
  router.background(() => reminders.send_queued())
}

// Says who sent each request.
pub fn identify(request: backend.Credentials) -> backend.Identity {
  backend.identify(request, database.members())
}
