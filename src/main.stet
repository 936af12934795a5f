// A service that snaps surveyed sewer pipes to manholes, and checks them before they join the
// city's network. NOTES.md lists the rules that must always hold.

import client
import cores
import settings
import system
import server/auth
import server/config
import server/http
import server/members
import server/saved_state
import ./access { Role }
import ./account_routes
import ./checks
import ./elevation
import ./last_answers
import ./manhole_routes
import ./segment_routes
import ./standards
import ./state { database }
import ./upload_routes

fn add_routes(edit router: http.Router<Text>) {
  account_routes.add_routes(edit router)
  manhole_routes.add_routes(edit router)
  segment_routes.add_routes(edit router)
  upload_routes.add_routes(edit router)
  checks.add_jobs(edit router)
  router.health("/healthz", () => true)
}

fn sign_in(request: http.SignInRequest) -> auth.SignIn<Text> {
  members.identify_caller(request, database.members())
}

fn main() {
  system.private_file_modes()  // so that this machine's other users can't read what it saves
  host = settings.host("HOST") else "127.0.0.1"
  port = settings.port("PORT") else 8080
  http_config = http.Config {
    max_body: 65_536,
    staff_role: Role.reviewer.rank,
    logged_params: ["id"],
  }

  // Check the settings first, since opening the data may upgrade it, and that can't be undone.
  http_config.validate(host)
  city = standards.from_settings()
  elevations = elevation.from_settings()
  with saved_state.Store = database.open(), last_answers.Answered = last_answers.LastAnswers() {
    members.add_admin_from_env("ADMIN_NAME", "ADMIN_PASSWORD", database, role: Role.admin.rank)
    cores.each(config.core_count(port), _ => {
      with settings.Given = settings.give(city),
          settings.Given = settings.give(elevations),
          Http = client.new_pool() {
        http.serve(
          host,
          port,
          http_config,
          sign_in,
          http.coded_errors,
          add_routes,
          store: database.upkeep(),
        )
      }
    })
  }
}
