// Starts the server, which embeds the built page. Its settings are HOST, PORT, HOSTS, DATA,
// STET_BEHIND_PROXY, ADMIN_EMAIL, ADMIN_PASSWORD and those in mail_settings.stet.

import cores
import settings
import system
import server/backend
import server/built_page
import server/compression
import server/config
import server/earlier_pages
import server/http
import server/private_rows
import server/saved_state
import ./access
import ./draws
import ./due_rounds
import ./people
import ./privacy
import ./round
import ./routes
import ./state { database }
import ./ticket

// A group's private rows are only opened for one of its members, to check an invitation, to end
// a round at its deadline, or by the rules.
claim never uses private_rows.read_as except [
  access.viewer,
  access.invited_group_name,
  access.due_round,
  state.State.rules,
]

// No route can use the deadline's way in, to read a round or to draw it until it likes the result.
claim never uses access.due_round except [due_rounds.end_round]
claim never uses due_rounds.end_round except [due_rounds.end_due_rounds]

// A group's own row has its invitation code. One of these gives just the name, and the other is
// only for hosts.
claim never uses access.group except [access.group_name, access.whole_group]

// A draw takes a Ticket, and only one route and the deadline can get one, so nothing else can
// choose the result.
claim never uses round.Round.draw except [draws.Drawing.save, due_rounds.end_round]
claim never uses ticket.Ticket.pick except [draws.draw, due_rounds.end_round]

fn main() {
  system.private_file_modes()  // so that this machine's other users can't read what it saves
  host = settings.host("HOST") else "127.0.0.1"
  port = settings.port("PORT") else 8080
  routes.config().validate(host)  // so that a bad setting stops it before it upgrades the data
  var page = built_page.load()
  with saved_state.Store = database.open(state.store_options) {
    // After a deploy, a returning visitor then downloads only what has changed in the scripts.
    earlier_pages.remember(edit page, database.upload_folder().path)
    people.add_first_admin()

    // Up to four cores serve requests. They share what's provided above, and each has its own
    // copy of anything that's created inside this call (stet doc SERVICE.cores).
    cores.each(config.core_count(port), _ => {
      http.serve(
        host,
        port,
        routes.config(),
        routes.identify,
        backend.error_response,
        store: database.upkeep(),
        router => {
          routes.add(edit router)

          router.public_page("GET /*", page)
          router.health("/healthz", () => true)
        },
        order: compression.Gzipped(),
      )
    })
  }
}
