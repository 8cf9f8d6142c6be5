// The server's routes.
import server/backend
import server/http
import ./account
import ./account_mail
import ./blocks
import ./bundles
import ./children
import ./families
import ./matches
import ./news
import ./news_mail
import ./overview
import ./partners
import ./people
import ./promises
import ./reminder_mail
import ./reminders
import ./reset
import ./sizes
import ./state { database }

// To keep one user from filling the server, add `calls_per_tenant` (`stet doc OVERLOAD`).
pub fn config() -> http.Config {
  http.Config {
    logged_params: ["id"],  // The log shows each mutation's id, so it mustn't be a secret.
  }
}

// A file's add_routes serves its queries and mutations.
pub fn add(edit router: backend.Router) {
  account.add_routes(edit router)
  blocks.add_routes(edit router)
  bundles.add_routes(edit router)
  children.add_routes(edit router)
  families.add_routes(edit router)
  matches.add_routes(edit router)
  news.add_routes(edit router)
  overview.add_routes(edit router)
  partners.add_routes(edit router)
  people.add_routes(edit router)
  promises.add_routes(edit router)
  reminders.add_routes(edit router)
  reset.add_routes(edit router)
  sizes.add_routes(edit router)
  backend.add_sign_out(edit router, database)
  router.background(() => account_mail.send_codes(database))
  router.background(() => account_mail.send_links(database))
  router.background(() => news_mail.queue_held())
  router.background(() => news_mail.send_queued())
  router.background(() => reminder_mail.run_rounds())
  router.background(() => reminder_mail.send_queued())
}

// Says who sent each request.
pub fn identify(request: backend.Credentials) -> backend.Identity {
  backend.identify(request, database.members())
}
