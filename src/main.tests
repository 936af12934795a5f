// Starts the real server on a simulated network, disk and clock. The tests that do so are in
// scenes/, with a file for each subject, and in model/.
import server/scenarios { peer_address }

pub fn usual_settings() -> List<Text> {
  ["ADMIN_NAME=admin", "ADMIN_PASSWORD=admin password", "ELEVATION_URL={peer_address("elevation")}"]
}

pub fn with_server(scene: fn()) {
  scenarios.run(main, settings: usual_settings().map(it => it[..]), scene)
}
