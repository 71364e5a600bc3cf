// A service that orders restarts and radio changes across a community's rooftop routers. NOTES.md
// lists what must never happen, and README.md says what stops each of those things.

import cores
import settings
import system
import server/auth
import server/config
import server/http
import server/members
import server/saved_state
import ./access { Role }
import ./accounts
import ./change_routes
import ./device_routes
import ./impact_routes
import ./planner
import ./rollout_planner
import ./rollout_routes
import ./rooftop_routes
import ./state { database }

const rollout_cpu = 20s

fn add_routes(edit router: http.Router<Text>) {
  accounts.add_routes(edit router)
  rooftop_routes.add_routes(edit router)

  // These search the whole network. At its largest, that takes half a second, and more memory than
  // a request usually gets.
  router.with(http.Options { cpu: 2s, memory: 1 << 30 }, group => {
    impact_routes.add_routes(edit group)
    change_routes.add_routes(edit group)
    device_routes.add_routes(edit group)
  })

  // These search it again for each of 500 restarts.
  router.with(http.Options { cpu: rollout_cpu, memory: 1 << 30 }, group => {
    rollout_routes.add_routes(edit group)
    change_routes.add_list_for_router(edit group)
  })

  router.background(planner.run)
  router.background(rollout_planner.run)
  router.health("/healthz", () => true)
}

fn sign_in(request: http.SignInRequest) -> auth.SignIn<Text> {
  members.identify_caller(request, database.members())
}

fn main() {
  system.private_file_modes()  // so that this machine's other users can't read what it saves
  host = settings.host("HOST") else "127.0.0.1"
  port = settings.port("PORT") else 8080
  http_config = http.Config {
    max_body: 65_536,
    staff_role: Role.coordinator.rank,
    logged_params: ["id", "name"],
    max_background_slice: rollout_cpu,
  }

  // Check the settings first, since opening the data may upgrade it, and that can't be undone.
  http_config.validate(host)

  // One approval may save 500 plans, each with every router in it.
  with saved_state.Store = database.open(saved_state.Options { max_change_bytes: 256 << 20 }) {
    members.add_admin_from_env("ADMIN_NAME", "ADMIN_PASSWORD", database, Role.admin.rank)
    cores.each(config.core_count(port), _ => {
      http.serve(
        host,
        port,
        http_config,
        sign_in,
        http.coded_errors,
        add_routes,
        store: database.upkeep(),
      )
    })
  }
}
