// Starts the server, which embeds the built page. Its settings are HOST, PORT, HOSTS, DATA,
// STET_BEHIND_PROXY, ADMIN_EMAIL, ADMIN_PASSWORD and those in mail_settings.stet.

import cores
import settings
import system
import server/backend
import server/built_page
import server/compression
import server/config
import server/earlier_pages
import server/http
import server/private_rows
import server/saved_state
import ./access
import ./closing
import ./group_buys
import ./people
import ./privacy
import ./results
import ./routes
import ./state { database }
import ./survey_mail

// No other code can look inside a saved answer or pledge.
claim never uses private_rows.read_as except [
  state.State.own_answer,
  state.State.count_answers,
  state.State.own_pledge,
  state.State.has_dropped_out,
  state.State.drop_out,
  state.State.count_pledges,
  state.State.buyers,
  state.State.rules,
]

// Answers are only added up as their interest check closes, so there's no earlier total to leak.
claim never uses state.State.count_answers except [closing.close, state.State.rules]

// The same goes for pledges.
claim never uses state.State.count_pledges except [group_buys.close, state.State.rules]

// Who is in a group buy is only looked up for its designer.
claim never uses state.State.buyers except [access.buyer_list]

// Who answered or pledged is only looked up to mail them.
claim never uses state.State.respondents except [survey_mail.queue_batch]
claim never uses state.State.pledgers except [survey_mail.queue_batch]

// Whether someone was left out is only looked up for them, to keep them off the buyer list and
// from dropping out, and to spare them the mail.
claim never uses results.Results.leaves_out except [
  access.answer_was_left_out,
  access.pledge_was_left_out,
  state.State.buyers,
  state.State.rules,
  survey_mail.queue_batch,
]

// Whatever else is sent, logged or mailed can only have the winning run in it. Nor can other code
// make up Results, to compare with the saved ones.
claim never uses results.Results.in_full except [access.report]
claim never uses results.Results.totals_if_short except [access.shortfalls]
claim never uses results.Results.new except [state.State.count_answers, state.State.count_pledges]

fn main() {
  system.private_file_modes()  // so that this machine's other users can't read what it saves
  host = settings.host("HOST") else "127.0.0.1"
  port = settings.port("PORT") else 8080
  routes.config().validate(host)  // so that a bad setting stops it before it upgrades the data
  var page = built_page.load()
  with saved_state.Store = database.open(state.store_options) {
    // After a deploy, a returning visitor then downloads only what has changed in the scripts.
    earlier_pages.remember(edit page, database.upload_folder().path)
    people.add_first_admin()

    // Up to four cores serve requests. They share what's provided above, and each has its own
    // copy of anything that's created inside this call (stet doc SERVICE.cores).
    cores.each(config.core_count(port), _ => {
      http.serve(
        host,
        port,
        routes.config(),
        routes.identify,
        backend.error_response,
        store: database.upkeep(),
        router => {
          routes.add(edit router)

          router.public_page("GET /*", page)
          router.health("/healthz", () => true)
        },
        order: compression.Gzipped(),
      )
    })
  }
}
