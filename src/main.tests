// These tests run the real server on a simulated network, disk and clock.
import server/scenarios { TestClient, anonymous, as_user, kill, start }

with scenarios

fn with_server(scene: fn()) {
  scenarios.run(main, settings: ["ADMIN_NAME=admin", "ADMIN_PASSWORD=admin password"], scene)
}

fn log_in(name: Str) -> TestClient {
  as_user(name)
    .with_login(anonymous().post("/login", "name={name}&password={name}+password", :form))
}

// Three manholes along a street, 50 m apart.
const street =
  `{"manholes":[{"id":"A","x":0,"y":0},{"id":"B","x":50,"y":0},{"id":"C","x":100,"y":0}]}`

test "manholes are registered once, and survive a crash" {
  with_server(() => {
    admin = log_in("admin")
    expect anonymous().post("/manholes", street).status() == 401
    expect admin.post("/manholes", street).int_at("added") == 3

    kill()
    start([])
    expect admin.post("/manholes", street).int_at("added") == 0
  })
}

test "a list that moves a manhole, or has a bad position, adds nothing" {
  with_server(() => {
    admin = log_in("admin")
    moved = `{"manholes":[{"id":"A","x":0,"y":0},{"id":"A","x":1,"y":0}]}`
    expect admin.post("/manholes", moved).status() == 409
    expect admin.post("/manholes", `{"manholes":[{"id":"A","x":1e9,"y":0}]}`).status() == 400
    expect admin.post("/manholes", street).int_at("added") == 3
  })
}
