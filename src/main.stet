// A desk for reconciling bank statements. NOTES.md lists the rules that must always hold, and
// `State.rules` in state.stet refuses any change that would break one.

import cores
import settings
import system
import server/config
import server/http
import server/saved_state
import ./access { People }
import ./entry_routes
import ./match_routes
import ./month_routes
import ./split_routes
import ./state { database }
import ./statements

// No route runs for a stranger, except the health check.
claim before http.Router.adds(_, route, _) {
  route.entry is :credential | :staff or route.text == "GET /healthz"
}

fn add_routes(edit router: http.Router<Text>) {
  entry_routes.add_routes(edit router)
  statements.add_routes(edit router)
  match_routes.add_routes(edit router)
  split_routes.add_routes(edit router)
  month_routes.add_routes(edit router)
  router.health("/healthz", () => true)
}

fn main() {
  system.private_file_modes()  // so that this machine's other users can't read the books
  host = settings.host("HOST") else "127.0.0.1"
  port = settings.port("PORT") else 8080
  people = People.from_settings()
  http_config = http.Config {
    max_body: 256 << 10,
    staff_role: access.owner_role,
    logged_params: ["collection", "id", "month"],
  }

  // Check the settings first, since opening the data may upgrade it, and that can't be undone.
  http_config.validate(host)
  with saved_state.Store = database.open() {
    cores.each(config.core_count(port), _ => {
      http.serve(
        host,
        port,
        http_config,
        request => people.sign_in(request),
        http.coded_errors,
        add_routes,
        store: database.upkeep(),
      )
    })
  }
}
