// Starts the server, which embeds the built page. Its settings are HOST, PORT, HOSTS, DATA,
// STET_BEHIND_PROXY, ADMIN_EMAIL, ADMIN_PASSWORD and those in mail_settings.stet.

import cores
import settings
import system
import server/backend
import server/built_page
import server/compression
import server/config
import server/earlier_pages
import server/http
import server/private_rows
import server/saved_state
import ./access
import ./name_proofs  // so that it's proved
import ./people
import ./privacy  // so that it's proved
import ./routes
import ./state { database }
import ./upgrade

// A query or a mutation can only look inside a private row through access.open. This doesn't cover
// a copy of one.
claim never uses private_rows.read_as except [
  access.open,
  state.State.rules,
  state.State.add_to_change,
]

// The same for shifts, which have each sorter's ticks and exits.
claim never uses state.State.all_shifts except [
  // These give a sorter what's their own, and their place among the volunteers.
  access.shift,
  access.find_own_shift,
  access.own_shifts,
  access.has_shifts,
  access.place_in_line,
  // These are only for a supervisor.
  access.crew,
  access.line_on,
  access.last_turn,
  access.shift_to_decide,
  access.shift_keys,
  access.shift_keys_through,
  access.shift_keys_of,
  // These send nothing.
  state.State.rules,
  state.State.invariants,
  state.State.add_to_change,
]

fn main() {
  system.private_file_modes()  // so that this machine's other users can't read what it saves
  host = settings.host("HOST") else "127.0.0.1"
  port = settings.port("PORT") else 8080
  routes.config().validate(host)  // so that a bad setting stops it before it upgrades the data
  var page = built_page.load()
  with saved_state.Store = database.open(state.store_options) {
    // After a deploy, a returning visitor then downloads only what has changed in the scripts.
    earlier_pages.remember(edit page, database.upload_folder().path)
    upgrade.run_once()
    people.add_first_admin()

    // Up to four cores serve requests. They share what's provided above, and each has its own
    // copy of anything that's created inside this call (stet doc SERVICE.cores).
    cores.each(config.core_count(port), _ => {
      http.serve(
        host,
        port,
        routes.config(),
        routes.identify,
        backend.error_response,
        store: database.upkeep(),
        router => {
          routes.add(edit router)

          router.public_page("GET /*", page)
          router.health("/healthz", () => true)
        },
        order: compression.Gzipped(),
      )
    })
  }
}
