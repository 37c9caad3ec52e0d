// A staff directory that's updated from full snapshots. NOTES.md lists the rules that must always
// hold, and README.md says what checks each of them.
import cores
import settings
import system
import server/config
import server/http
import server/saved_state
import ./access
import ./directory_routes
import ./snapshot_routes
import ./state { database }
import ./threshold_routes

// A snapshot of the largest file is saved in one change, as a chart and as a report.
const store_options = saved_state.Options { max_change_bytes: 256 << 20 }

fn add_routes(edit router: http.Router<Text>) {
  directory_routes.add_routes(edit router)
  snapshot_routes.add_routes(edit router)
  threshold_routes.add_routes(edit router)
  router.health("/healthz", () => true)
}

fn main() {
  system.private_file_modes()  // so that this machine's other users can't read what it saves
  host = settings.host("HOST") else "127.0.0.1"
  port = settings.port("PORT") else 8080
  callers = access.Callers.from_settings()
  http_config = http.Config {
    max_body: 4_096,
    staff_role: access.administrator_role,
    logged_params: ["id"],
  }

  // Check the settings first, since opening the data may upgrade it, and that can't be undone.
  http_config.validate(host)
  with saved_state.Store = database.open(store_options), settings.Given = settings.give(callers) {
    cores.each(config.core_count(port), _ => {
      http.serve(
        host,
        port,
        http_config,
        access.sign_in,
        http.coded_errors,
        add_routes,
        store: database.upkeep(),
      )
    })
  }
}
