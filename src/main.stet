// A service that authorizes cable car stations to open. NOTES.md lists what must always hold, and
// `State.rules` in rules.stet holds every change to it.
import cores
import settings
import system
import server/config
import server/http
import server/saved_state
import server/saved_state_disk
import ./access
import ./routes/day_start
import ./routes/faults
import ./routes/layouts
import ./routes/opening
import ./routes/people
import ./routes/readings
import ./routes/record
import ./routes/status
import ./state { database }
import ./upgrade

fn add_routes(edit router: http.Router<Text>) {
  people.add_routes(edit router)
  layouts.add_routes(edit router)
  readings.add_routes(edit router)
  faults.add_routes(edit router)
  day_start.add_routes(edit router)
  opening.add_routes(edit router)
  status.add_routes(edit router)
  record.add_routes(edit router)
  router.health("/healthz", () => true)
}

// A cap on a caller's keys would refuse their next gust. It would save little room, since the keys
// are on disk for a day, and each one's entry is in the record for good.
const store_options = saved_state.Options { max_idempotency_keys_per_caller: system.no_limit }

pub fn main() {
  system.private_file_modes()
  host = settings.host("HOST") else "127.0.0.1"
  port = settings.port("PORT") else 8080
  administrator = config.token_from_env("ADMIN_TOKEN", access.administrator_name)
  http_config = http.Config { max_body: 65_536, staff_role: access.administrator_role }

  // Check the settings first, since opening the data may upgrade it, and that can't be undone.
  http_config.validate(host)
  with saved_state.Store = saved_state_disk.open(database, store_options) {
    upgrade.find_day_start()
    cores.each(config.core_count(port), _ => {
      http.serve(
        host,
        port,
        http_config,
        request => access.sign_in(request, administrator),
        http.coded_errors,
        add_routes,
        store: database.upkeep(),
      )
    })
  }
}
