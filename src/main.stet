// A server for the properties that vary along a gas network's mains. NOTES.md lists the rules that
// must always hold, and README.md says what makes sure of each.

import cores
import settings
import system
import server/auth
import server/config
import server/http
import server/members
import server/saved_state
import ./access { Role }
import ./accounts
import ./as_of
import ./gap_routes
import ./history_routes
import ./pipe_routes
import ./property_routes
import ./repeats
import ./state { database }
import ./survey_routes
import ./view_routes
import ./work_routes

fn add_routes(edit router: http.Router<Text>) {
  accounts.add_routes(edit router)
  property_routes.add_routes(edit router)
  pipe_routes.add_routes(edit router)
  survey_routes.add_routes(edit router)
  work_routes.add_routes(edit router)
  history_routes.add_routes(edit router)
  gap_routes.add_routes(edit router)
  view_routes.add_routes(edit router)
  router.health("/healthz", () => true)
}

fn sign_in(request: http.SignInRequest) -> auth.SignIn<Text> {
  members.identify_caller(request, database.members())
}

// HOSTS lists the names that the server answers to, and DATA is the folder for its data.
fn main() {
  system.private_file_modes()  // so that this machine's other users can't read what it saves
  host = settings.host("HOST") else "127.0.0.1"
  port = settings.port("PORT") else 8080
  http_config = http.Config {
    max_body: 262_144,
    staff_role: Role.administrator.rank,
    logged_params: ["id", "name"],
  }

  // Check the settings first, since opening the data may upgrade it, and that can't be undone.
  http_config.validate(host)
  with saved_state.Store = database.open(repeats.store_options()) {
    members.add_admin_from_env("ADMIN_NAME", "ADMIN_PASSWORD", database, Role.administrator.rank)
    cores.each(config.core_count(port), _ => {
      http.serve(
        host,
        port,
        http_config,
        sign_in,
        http.coded_errors,
        add_routes,
        store: database.upkeep(),
        order: as_of.OnlyForRecords {},
      )
    })
  }
}
