// Starts the server, which embeds the built page. Its settings are HOST, PORT, HOSTS, DATA,
// STET_BEHIND_PROXY, ADMIN_EMAIL, ADMIN_PASSWORD and those in mail_settings.stet.

import cores
import settings
import system
import server/backend
import server/built_page
import server/compression
import server/config
import server/earlier_pages
import server/http
import server/members
import server/private_rows
import server/saved_state
import ./access
import ./auctions
import ./bid_privacy
import ./entries
import ./entry_privacy
import ./hold_mail
import ./people
import ./rooms
import ./round_claims
import ./rounds
import ./routes
import ./schedule_claims
import ./schedule_privacy
import ./schedules
import ./state { database }

// Only these can look inside a private row.
claim never uses private_rows.read_as except [
  access.own_entry,
  access.kept_limit,
  access.own_schedule,
  access.hold_schedule,
  access.follow_schedules,
  access.book_to_run,
  access.book_to_bid_in,
  access.buyer_figures,
  access.desk_figures,
  access.phase,
  state.State.rules,
]

// Only these get a whole book. bid_privacy.stet proves that their refusals don't give a bid away,
// so add a proof there for any that you add here.
claim never uses access.book_to_run except [rounds.close, rounds.open, rounds.extend, rounds.stop]

claim never uses access.book_to_bid_in except [
  rounds.answer,
  rounds.stop_standing,
  rounds.set_avoids_remainder,
  access.book_to_schedule_in,
]

claim never uses access.book_to_schedule_in except [schedules.save, schedules.remove]

// Only these learn what's in a schedule. schedule_privacy.stet proves that they don't give it away,
// so add a proof there for any that you add here.
claim never uses access.own_schedule except [rooms.one, access.is_on_hold]
claim never uses access.is_on_hold except [hold_mail.compose]
claim never uses access.hold_schedule except [auctions.update, entries.decline]
claim never uses access.follow_schedules except [rounds.start, rounds.open, rounds.extend]

// Only this can let staff change an account.
claim never uses members.as_staff except [access.account_permission]

fn main() {
  system.private_file_modes()  // so that this machine's other users can't read what it saves
  host = settings.host("HOST") else "127.0.0.1"
  port = settings.port("PORT") else 8080
  routes.config().validate(host)  // so that a bad setting stops it before it upgrades the data
  var page = built_page.load()
  with saved_state.Store = database.open(state.store_options) {
    // After a deploy, a returning visitor then downloads only what has changed in the scripts.
    earlier_pages.remember(edit page, database.upload_folder().path)
    people.add_first_admin()

    // Up to four cores serve requests. They share what's provided above, and each has its own
    // copy of anything that's created inside this call (stet doc SERVICE.cores).
    cores.each(config.core_count(port), _ => {
      http.serve(
        host,
        port,
        routes.config(),
        routes.identify,
        backend.error_response,
        store: database.upkeep(),
        router => {
          routes.add(edit router)

          router.public_page("GET /*", page)
          router.health("/healthz", () => true)
        },
        order: compression.Gzipped(),
      )
    })
  }
}
