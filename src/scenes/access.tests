// Accounts, and what each role may do.
import json
import server/access_test { Customer }
import server/request_search
import server/scenarios { Peers, anonymous, wait }
import ../main { with_server }
import ./helpers/api {
  hire, keep_both, log_in, post_manholes, proposal_of, register, reject, replace_pipe,
  replace_upload, resolve, retire, upload,
}
import ./helpers/city { street }
import ./helpers/terrain { Terrain, sloping }

with scenarios, Peers = Terrain { height_at: sloping }

// Everyone shares the city's records, so a "customer" here is a crew with its reviewer. Each has a
// street of its own, with segments in every state.
fn set_up_team(name: Str) -> Customer {
  (crew, reviewer) = (hire("{name}-crew", "crew"), hire("{name}-reviewer", "reviewer"))
  admin = log_in("admin")
  y = admin.get("/members").int_at("members.size") * 10
  register(reviewer, [
    ("{name}-A", "0", "{y}"),
    ("{name}-B", "50", "{y}"),
    ("{name}-B2", "50.6", "{y}"),
  ])

  ends = ["50", "50.3", "50.3", "50.3", "100", "150", "200", "250", "far"]
  rows = ends.map(x => "{name},0,{y},98,{x},{y},97,200")
  _ = upload(crew, name, rows.map(row => row[..]))
  _ = resolve(reviewer, name, 3, json.object().put("downstream", "{name}-B").finish())
  _ = reject(reviewer, name, 4)
  correction = "\{\"x\":250.2,\"y\":{y}}"
  for (row, decision, body) in [(6, "confirm", ""), (7, "reject", ""), (9, "confirm", correction)] {
    _ = reviewer.post("{proposal_of(crew, name, row)}/{decision}", body)
  }

  // The first row's pipe is surveyed again under several names, so that each decision is made.
  again = "{name}-again"
  resurveyed = [name, "S3", "S4", "S5", "S6"].map(id => "{id},0,{y},97.9,50,{y},97,200")
  wait(1s)
  _ = upload(crew, again, resurveyed.map(row => row[..]))
  wait(1s)
  _ = replace_upload(reviewer, again)
  _ = replace_pipe(reviewer, again, 3, (again, 2))
  _ = keep_both(reviewer, again, 4)
  _ = retire(reviewer, again, 3)

  spare = hire("{name}-spare", "crew")
  change =
    json.object().put("old_password", "{name}-spare password").put("password", "a new secret")
  _ = spare.post("/password", change.finish())

  Customer {
    people: [admin, reviewer, crew],
    refused: [
      (crew, "POST /manholes/*"),
      (crew, "POST /uploads/*"),
      (crew, "GET POST /members/*"),
      (reviewer, "POST /members/*"),
    ],
  }
}

test "a crew can't register manholes, and only an admin manages accounts" {
  with_server(() => {
    (crew, reviewer) = (hire("cy", "crew"), hire("rae", "reviewer"))
    expect post_manholes(crew, street).status() == 403
    expect post_manholes(reviewer, street).status() == 200

    everyone = reviewer.get("/members")
    expect everyone.text_at("members.1.role") == "crew"
    disable_crew = "/members/{everyone.text_at("members.1.id")}/disable"
    for client in [crew, reviewer] {
      account = `{"name":"eve","password":"eve password","role":"crew"}`
      expect client.post("/members", account).status() == 403
      expect client.post(disable_crew, "").status() == 403
    }

    expect log_in("admin").post(disable_crew, "").status() == 204
    expect crew.post("/logout", "").status() == 401
  })
}

test "a member can replace the password that the admin gave them" {
  with_server(() => {
    change = `{"old_password":"cy password","password":"a secret of my own"}`
    expect hire("cy", "crew").post("/password", change).status() == 200
    expect anonymous().post("/login", `{"name":"cy","password":"cy password"}`).status() == 401
    expect anonymous().post("/login", `{"name":"cy","password":"a secret of my own"}`).status()
      == 200
  })
}

test "each route refuses strangers, and the roles that may not use it" {
  set_time_limit(5m)
  access_test.run(with_server, set_up_team, [:shared("/*")])
}

test "no sequence of requests breaks a rule" (seed: request_search.Seed) {
  set_time_limit(5m)
  request_search.run(with_server, seed, set_up_team)
}
