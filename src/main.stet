// A service that predicts when customers' storage will fill. NOTES.md lists what must always hold,
// and README.md says what makes sure of it.

import cores
import settings
import system
import server/auth
import server/config
import server/http
import server/members
import server/private_rows
import server/saved_state
import ./access
import ./accounts
import ./agent_keys
import ./customers
import ./equipment
import ./readings
import ./state { admin_role, database, technician_role }

// Rule 4. These are the only ways into a customer's rows. The first two have a claim about whom
// they let in, and the rules return nothing.
claim never uses private_rows.read_as except [
  access.Viewer.read,
  access.agent_for,
  state.State.rules,
]

fn add_routes(edit router: http.Router<Text>) {
  accounts.add_routes(edit router)
  agent_keys.add_routes(edit router)
  customers.add_routes(edit router)
  equipment.add_routes(edit router)
  readings.add_routes(edit router)
  router.health("/healthz", () => true)
}

fn sign_in(request: http.SignInRequest) -> auth.SignIn<Text> {
  members.identify_caller(request, database.members())
}

fn main() {
  system.private_file_modes()  // so that this machine's other users can't read what it saves
  host = settings.host("HOST") else "127.0.0.1"
  port = settings.port("PORT") else 8080
  http_config = http.Config { max_body: 65_536, staff_role: technician_role, logged_params: ["id"] }

  // Check the settings first, since opening the data may upgrade it, and that can't be undone.
  http_config.validate(host)
  with saved_state.Store = database.open() {
    members.add_admin_from_env("ADMIN_NAME", "ADMIN_PASSWORD", database, role: admin_role)
    cores.each(config.core_count(port), _ => {
      http.serve(
        host,
        port,
        http_config,
        sign_in,
        http.coded_errors,
        add_routes,
        store: database.upkeep(),
      )
    })
  }
}
