// A service that turns probes' checks into outages and monthly uptime figures. NOTES.md lists the
// rules that must always hold.
import cores
import settings
import system
import server/config
import server/http
import server/saved_state
import ./access
import ./routes/checks
import ./routes/components
import ./routes/keys
import ./routes/maintenance
import ./routes/products
import ./routes/reports
import ./saved_checks
import ./state { database }

fn add_routes(edit router: http.Router<Text>) {
  checks.add_routes(edit router)
  components.add_routes(edit router)
  keys.add_routes(edit router)
  maintenance.add_routes(edit router)
  products.add_routes(edit router)
  reports.add_routes(edit router)
  router.health("/healthz", () => true)
}

fn main() {
  system.private_file_modes()  // so that this machine's other users can't read what it saves
  host = settings.host("HOST") else "127.0.0.1"
  port = settings.port("PORT") else 8080
  operators = config.tokens_from_env("OPERATOR_TOKENS")
  http_config = http.Config { max_body: 65_536, staff_role: access.operator_role }

  // Check the settings first, since opening the data may upgrade it, and that can't be undone.
  http_config.validate(host)

  // A late batch can rewrite 900,000 changes of condition, which is over the usual limit.
  with saved_state.Store = database.open(saved_state.Options { max_change_bytes: 256 << 20 }) {
    saved_checks.build_index()
    cores.each(config.core_count(port), _ => {
      http.serve(
        host,
        port,
        http_config,
        request => access.sign_in(operators, request),
        http.coded_errors,
        add_routes,
        store: database.upkeep(),
      )
    })
  }
}
