// Starts the server, which embeds the built page. Its settings are HOST, PORT, HOSTS, DATA,
// STET_BEHIND_PROXY, ADMIN_EMAIL, ADMIN_PASSWORD and those in mail_settings.stet.

import cores
import settings
import system
import server/backend
import server/built_page
import server/compression
import server/config
import server/earlier_pages
import server/http
import server/members
import server/password_reset
import server/private_rows
import server/saved_state
import ./access
import ./account
import ./books
import ./customers
import ./orders
import ./overview
import ./people
import ./privacy
import ./registers
import ./rounds
import ./routes
import ./small_balances
import ./state { database }

// Only access.address can look inside a saved address.
claim never uses private_rows.read_as except [access.address]

// Only these can read a name. privacy.stet proves whom the first four tell, and the rest are
// queries that take `Staff`. List another only if it's one kind or the other.
claim never uses state.State.name_of except [
  account.me, books.page_of, orders.details_of, rounds.round_of,
  books.list, customers.one, overview.today, people.list, registers.customers, registers.orders,
  small_balances.preview,
]

// Only these can remove a manager, and they withdraw that manager's invitations. Inviting someone
// sets a role too, but only of an account that can't have sent any.
claim never uses members.disable except [people.set_disabled]
claim never uses members.set_role except [people.set_role, people.Invitation.save]
claim never uses password_reset.invite except [people.Invitation.save]

fn main() {
  system.private_file_modes()  // so that this machine's other users can't read what it saves
  host = settings.host("HOST") else "127.0.0.1"
  port = settings.port("PORT") else 8080
  routes.config().validate(host)  // so that a bad setting stops it before it upgrades the data
  var page = built_page.load()
  with saved_state.Store = database.open(state.store_options) {
    // After a deploy, a returning visitor then downloads only what has changed in the scripts.
    earlier_pages.remember(edit page, database.upload_folder().path)
    people.add_first_manager()

    // Up to four cores serve requests. They share what's provided above, and each has its own
    // copy of anything that's created inside this call (stet doc SERVICE.cores).
    cores.each(config.core_count(port), _ => {
      http.serve(
        host,
        port,
        routes.config(),
        routes.identify,
        backend.error_response,
        store: database.upkeep(),
        router => {
          routes.add(edit router)

          router.public_page("GET /*", page)
          router.health("/healthz", () => true)
        },
        order: compression.Gzipped(),
      )
    })
  }
}
