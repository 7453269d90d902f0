// Two Weeks Away: suspends a settlement clerk for their yearly absence, lends their duties to
// colleagues, and checks that the absence was real. NOTES.md has the rules that must always hold.

import cores
import settings
import system
import server/config
import server/http
import server/saved_state
import server/saved_state_disk
import ./access
import ./clerks
import ./accounts
import ./calendar
import ./absences
import ./bookings
import ./activity
import ./feeds
import ./payments
import ./audit
import ./state { database }

fn add_routes(edit router: http.Router<Text>) {
  clerks.add_routes(edit router)
  accounts.add_routes(edit router)
  calendar.add_routes(edit router)
  absences.add_routes(edit router)
  bookings.add_routes(edit router)
  activity.add_routes(edit router)
  feeds.add_routes(edit router)
  payments.add_routes(edit router)
  audit.add_routes(edit router)
  router.health("/healthz", () => true)
}

// A payment's key has to hold for 30 days. A busy feed uses any number of keys in that time, and
// they're kept on disk.
const store_options = saved_state.Options {
  idempotency_key_ttl: 24h * 31,
  max_idempotency_keys_per_caller: system.no_limit,
}

pub fn main() {
  system.private_file_modes()  // so that this machine's other users can't read what it saves
  host = settings.host("HOST") else "127.0.0.1"
  port = settings.port("PORT") else 8080
  tokens = access.Tokens.from_settings()
  http_config = http.Config { max_body: 65_536, logged_params: ["id", "date"] }

  // Check the settings first, since opening the data may upgrade it, and that can't be undone.
  http_config.validate(host)
  with saved_state.Store = saved_state_disk.open(database, store_options),
      settings.Given = settings.give(tokens.feed_ids()) {
    feeds.register_at_start(tokens.feed_ids().ids)
    cores.each(config.core_count(port), _ => {
      http.serve(
        host,
        port,
        http_config,
        request => access.sign_in(tokens, request),
        http.coded_errors,
        add_routes,
        store: database.upkeep(),
      )
    })
  }
}
