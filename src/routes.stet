// The server's routes.
import server/backend
import server/http
import server/verbs { Verbs }
import ./account
import ./account_mail
import ./answers
import ./buyers
import ./catalog
import ./closing
import ./designs
import ./discussion
import ./group_buys
import ./moderation
import ./people
import ./pledges
import ./renders
import ./reset
import ./state { database }
import ./survey_mail
import ./surveys

// To keep one user from filling the server, add `calls_per_tenant` (`stet doc OVERLOAD`).
pub fn config() -> http.Config { http.Config {} }

// A file's add_routes serves its queries and mutations.
pub fn add(edit router: backend.Router) {
  // The log names each mutation's caller, so with its id it would say who answered or pledged what,
  // or who dropped out of it.
  answers.add_routes(edit router)
  pledges.add_routes(edit router)

  // It shows these mutations' ids, so those mustn't be secrets.
  router.with(http.Options { logged_params: ["id"] }, logged => {
    account.add_routes(edit logged)
    buyers.add_routes(edit logged)
    catalog.add_routes(edit logged)
    closing.add_routes(edit logged)
    designs.add_routes(edit logged)
    discussion.add_routes(edit logged)
    group_buys.add_routes(edit logged)
    moderation.add_routes(edit logged)
    people.add_routes(edit logged)
    renders.add_routes(edit logged)
    reset.add_routes(edit logged)
    surveys.add_routes(edit logged)
  })

  router.stream("GET /renders/:id/:render_id", renders.send_public)
  router.stream("GET /restricted-renders/:id/:render_id", renders.send_restricted)
  router.read("GET /buyer-lists/:id", buyers.send_file)
  backend.add_sign_out(edit router, database)
  router.background(() => account_mail.send_codes(database))
  router.background(() => account_mail.send_links(database))
  router.background(() => closing.close_each_when_due())
  router.background(() => group_buys.close_each_when_due())
  router.background(() => survey_mail.queue_later_batches())
  router.background(() => survey_mail.send_queued())
}

// Says who sent each request.
pub fn identify(request: backend.Credentials) -> backend.Identity {
  backend.identify(request, database.members())
}
