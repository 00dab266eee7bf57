// A service that merges playtesters' moves into a graph for each revision of a puzzle level.
// NOTES.md lists the rules that must always hold, and README.md says what checks each.

import cores
import settings
import system
import server/auth
import server/config
import server/http
import server/members
import server/private_rows
import server/saved_state
import server/saved_state_disk
import ./access
import ./accounts
import ./attempts
import ./levels
import ./reports
import ./state { database, Role }

// No route can look inside an attempt but through this function, whose claim says for whom.
claim never uses private_rows.read_as except [access.Viewer.read]

fn add_routes(edit router: http.Router<Text>) {
  accounts.add_routes(edit router)
  levels.add_routes(edit router)
  attempts.add_routes(edit router)
  reports.add_routes(edit router)
  router.health("/healthz", () => true)
}

fn sign_in(request: http.SignInRequest) -> auth.SignIn<Text> {
  members.identify_caller(request, database.members())
}

fn main() {
  system.private_file_modes()  // so that this machine's other users can't read what it saves
  host = settings.host("HOST") else "127.0.0.1"
  port = settings.port("PORT") else 8080
  admin_name = accounts.AdminName { text: settings.text("ADMIN_NAME").map(name => "{name}") }
  http_config = http.Config {
    max_body: 65_536,
    staff_role: Role.designer.rank,
    logged_params: ["id"],  // The log shows each write's :id, so it mustn't be a secret.
  }

  // Check the settings first, since opening the data may upgrade it, and that can't be undone.
  http_config.validate(host)
  with saved_state.Store = saved_state_disk.open(database),
      settings.Given = settings.give(admin_name) {
    members.add_admin_from_env("ADMIN_NAME", "ADMIN_PASSWORD", database, Role.admin.rank)
    cores.each(config.core_count(port), _ => {
      http.serve(
        host,
        port,
        http_config,
        sign_in,
        http.coded_errors,
        add_routes,
        store: database.upkeep(),
      )
    })
  }
}
