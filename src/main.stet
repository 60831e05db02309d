// Starts the server, which embeds the built page. Its settings are HOST, PORT, HOSTS, DATA,
// STET_BEHIND_PROXY and those in mail_settings.stet.

import cores
import settings
import system
import server/backend
import server/built_page
import server/compression
import server/config
import server/earlier_pages
import server/http
import server/private_rows
import server/saved_state
import ./access
import ./family
import ./hidden  // so that it's proved
import ./memories
import ./routes
import ./sharing
import ./state { database }
import ./ticks

// Only these can look inside a saved memory or its date. This doesn't cover a copy of one.
claim never uses private_rows.read_as except [
  access.storyteller,
  access.relative,
  state.State.rules,
]

// A memory, its readers and its date change only in a call to one of these files' mutations, each
// of which claims what it leaves alone. No other route or job can reach them, so nothing that's
// done to an account can.
claim never uses state.State.insert_memory except [memories.add_routes]
claim never uses state.State.remove_memory except [memories.add_routes]
claim never uses state.State.put_timeline except [memories.add_routes]

claim never uses state.State.put_memory except [
  memories.add_routes,
  sharing.add_routes,
  family.add_routes,
]

// Each of these counts the unticks that it makes, so no caller has to.
claim never uses state.State.put_memory except [
  ticks.replace_memory,
  ticks.set_reader,
  ticks.remove_reader,
]

fn main() {
  system.private_file_modes()  // so that this machine's other users can't read what it saves
  host = settings.host("HOST") else "127.0.0.1"
  port = settings.port("PORT") else 8080
  routes.config().validate(host)  // so that a bad setting stops it before it upgrades the data
  var page = built_page.load()
  with saved_state.Store = database.open(state.store_options) {
    // After a deploy, a returning visitor then downloads only what has changed in the scripts.
    earlier_pages.remember(edit page, database.upload_folder().path)

    // Up to four cores serve requests. They share what's provided above, and each has its own
    // copy of anything that's created inside this call (stet doc SERVICE.cores).
    cores.each(config.core_count(port), _ => {
      http.serve(
        host,
        port,
        routes.config(),
        routes.identify,
        backend.error_response,
        store: database.upkeep(),
        router => {
          routes.add(edit router)

          router.public_page("GET /*", page)
          router.health("/healthz", () => true)
        },
        order: compression.Gzipped(),
      )
    })
  }
}
