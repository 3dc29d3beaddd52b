// Starts the server, which embeds the built page. Its settings are HOST, PORT, HOSTS, DATA,
// STET_BEHIND_PROXY, ADMIN_EMAIL, ADMIN_PASSWORD and those in mail_settings.stet.

import cores
import settings
import system
import server/backend
import server/built_page
import server/compression
import server/config
import server/earlier_pages
import server/http
import server/private_rows
import server/saved_state
import ./bidding
import ./dealer
import ./people
import ./playing
import ./rounds
import ./routes
import ./running_dry  // so that it's proved
import ./secrecy      // so that it's proved
import ./state { database }

// Nothing else can look at a saved fate.
claim never uses private_rows.read_as except [
  dealer.end_round,
  dealer.hints_for,
  dealer.waits_for,
  state.State.rules,
  state.State.invariants,
]

claim never uses private_rows.Private.read_for_index

// Nor can anything else seal a guess, to compare it with a saved row.
claim never uses private_rows.Private.new except [state.fates_row]
claim never uses dealer.seal except [playing.Deal.save]

claim never uses state.fates_row except [
  dealer.seal,
  secrecy.ending_hides_hints,
  secrecy.hints_hide_the_rest,
  secrecy.round_end_shows_only_colors,
  secrecy.timekeeper_hides_fates,
  secrecy.turns_hide_fates,
]

// The dealer trusts its callers, who could name another user, or end rounds on a copy of a game to
// see what turns. So it has only these, which secrecy.stet covers.
claim never uses dealer.hints_for except [playing.my_hints]
claim never uses dealer.waits_for except [playing.final_waits]

claim never uses dealer.end_round except [
  bidding.accept,
  playing.take_turn,
  rounds.keep_time,
  secrecy.round_end_shows_only_colors,
  secrecy.timekeeper_hides_fates,
]

fn main() {
  system.private_file_modes()  // so that this machine's other users can't read what it saves
  host = settings.host("HOST") else "127.0.0.1"
  port = settings.port("PORT") else 8080
  routes.config().validate(host)  // so that a bad setting stops it before it upgrades the data
  var page = built_page.load()
  with saved_state.Store = database.open(state.store_options) {
    // After a deploy, a returning visitor then downloads only what has changed in the scripts.
    earlier_pages.remember(edit page, database.upload_folder().path)
    people.add_first_admin()

    // Up to four cores serve requests. They share what's provided above, and each has its own
    // copy of anything that's created inside this call (stet doc SERVICE.cores).
    cores.each(config.core_count(port), _ => {
      http.serve(
        host,
        port,
        routes.config(),
        routes.identify,
        backend.error_response,
        store: database.upkeep(),
        router => {
          routes.add(edit router)

          router.public_page("GET /*", page)
          router.health("/healthz", () => true)
        },
        order: compression.Gzipped(),
      )
    })
  }
}
