// Starts the server, which embeds the built page. Its settings are HOST, PORT, HOSTS, DATA,
// STET_BEHIND_PROXY and those in mail_settings.stet.

import cores
import settings
import system
import server/backend
import server/built_page
import server/compression
import server/config
import server/earlier_pages
import server/http
import server/private_rows
import server/saved_state
import ./access
import ./account
import ./breaks
import ./dealing
import ./home
import ./names
import ./routes
import ./secrecy
import ./state { database }
import ./turns
import ./walks

// Only access.hand can look at a saved secret pair.
claim never uses private_rows.read_as except [access.hand]
claim never uses private_rows.Private.read_for_index

// Any code could compare a saved hand with one of its own making, and there are only 210 to try.
claim never uses private_rows.Private.new except [
  dealing.Deal.save,
  breaks.Ready.save,
  breaks.DealNow.save,
]

// `access.hand` takes its caller's word for who is looking, so only these may call it.
claim never uses access.hand except [
  walks.show,
  home.past_walks,
  turns.cross_for_bot,
  state.State.invariants,
]

// A screen that named a player by their account's own name would leave out their number.
claim never uses names.of_account except [account.my_name, names.of_players]

fn main() {
  system.private_file_modes()  // so that this machine's other users can't read what it saves
  host = settings.host("HOST") else "127.0.0.1"
  port = settings.port("PORT") else 8080
  routes.config().validate(host)  // so that a bad setting stops it before it upgrades the data
  var page = built_page.load()
  with saved_state.Store = database.open(state.store_options) {
    // After a deploy, a returning visitor then downloads only what has changed in the scripts.
    earlier_pages.remember(edit page, database.upload_folder().path)

    // Up to four cores serve requests. They share what's provided above, and each has its own
    // copy of anything that's created inside this call (stet doc SERVICE.cores).
    cores.each(config.core_count(port), _ => {
      http.serve(
        host,
        port,
        routes.config(),
        routes.identify,
        backend.error_response,
        store: database.upkeep(),
        router => {
          routes.add(edit router)

          router.public_page("GET /*", page)
          router.health("/healthz", () => true)
        },
        order: compression.Gzipped(),
      )
    })
  }
}
