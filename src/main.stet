// A service that stages repairs to motion capture takes. NOTES.md lists the rules that must always
// hold, and README.md says how each is checked.

import cores
import settings
import system
import server/auth
import server/config
import server/http
import server/members
import server/saved_state
import server/saved_state_disk
import ./access
import ./account_routes
import ./calibration_routes
import ./export_routes
import ./flag_routes
import ./hand_swap_routes
import ./preview_routes
import ./problem_routes
import ./repair_routes
import ./state { database }
import ./take_routes

fn add_routes(edit router: http.Router<Text>) {
  account_routes.add_routes(edit router)
  calibration_routes.add_routes(edit router)
  take_routes.add_routes(edit router)
  repair_routes.add_routes(edit router)
  preview_routes.add_routes(edit router)
  flag_routes.add_routes(edit router)
  problem_routes.add_routes(edit router)
  hand_swap_routes.add_routes(edit router)
  export_routes.add_routes(edit router)
  router.health("/healthz", () => true)
}

fn sign_in(request: http.SignInRequest) -> auth.SignIn<Text> {
  members.identify_caller(request, database.members())
}

fn main() {
  system.private_file_modes()  // so that this machine's other users can't read what it saves
  host = settings.host("HOST") else "127.0.0.1"
  port = settings.port("PORT") else 8080
  http_config = http.Config { max_body: 262_144, staff_role: access.technician_rank }

  // Check the settings first, since opening the data may upgrade it, and that can't be undone.
  http_config.validate(host)
  with saved_state.Store = saved_state_disk.open(database) {
    members.add_admin_from_env(
      "SUPERVISOR_NAME",
      "SUPERVISOR_PASSWORD",
      database,
      role: access.supervisor_rank,
    )

    cores.each(config.core_count(port), _ => {
      http.serve(
        host,
        port,
        http_config,
        sign_in,
        http.coded_errors,
        add_routes,
        store: database.upkeep(),
      )
    })
  }
}
