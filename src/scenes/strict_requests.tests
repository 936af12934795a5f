// A decision is refused if its request says more than its route reads.
import json
import server/scenarios { Peers, TestClient, wait }
import ./helpers/api {
  conflict_code, link, path_of, proposal_of, register, statuses, survey, upload, verdicts,
  verdicts_on,
}
import ./helpers/city {
  a_to_tie, beside_b, c_to_new, from_a_to, on_the_street, s1_at, with_a_pipe, with_a_proposal,
}
import ./helpers/terrain { Terrain, sloping }

with scenarios, Peers = Terrain { height_at: sloping }

// Gives the scene a reviewer, and a path and a body for each kind of decision. All would succeed,
// in this order.
fn with_every_decision(scene: fn(TestClient, [(Text, Text)])) {
  on_the_street((crew, reviewer) => {
    register(reviewer, [beside_b])
    expect verdicts_on(crew, "first", survey([s1_at("98.5")])) == ["accepted"]
    rivals = survey([s1_at("98.51"), s1_at("98.52", id: "S2"), s1_at("98.53", id: "S3")])
    _ = verdicts_on(crew, "new", rivals)
    _ = upload(crew, "elm", [c_to_new, from_a_to("20", "0"), a_to_tie, a_to_tie])
    scene(reviewer, [
      ("{proposal_of(crew, "elm", 2)}/confirm", ""),
      ("{proposal_of(crew, "elm", 3)}/reject", ""),
      ("{path_of("elm", 4)}/resolve", `{"downstream":"B2"}`),
      ("{path_of("elm", 5)}/reject", `{"note":"no"}`),
      ("/uploads/new/replace", ""),
      ("{path_of("new", 3)}/replace", link(("new", 2))),
      ("{path_of("new", 4)}/keep-both", ""),
      ("{path_of("new", 4)}/retire", `{"note":"dug up"}`),
    ])
  })
}

// Every segment, and the open proposals.
fn records(client: TestClient) -> List<Text> {
  wait(2s)
  paths = statuses.map(status => Text("/segments?status={status}"))
    + ["/segments?status=rejected", "/manholes?status=proposed"]
  paths.map(path => client.get(path).body)
}

type Name = Text where 1 <= it.size <= 20

test "a body that was meant for one pipe doesn't replace a whole upload" {
  with_a_pipe((crew, reviewer) => {
    expect verdicts_on(crew, "new", survey([s1_at("98.51")])) == ["conflicting"]
    expect reviewer.post("/uploads/new/replace", link(("first", 2))).status() == 400
    expect reviewer.post("/uploads/new/replace?dry_run=true", "").status() == 400
    expect reviewer.post("{path_of("new")}/keep-both", link(("first", 2))).status() == 400
    expect verdicts(crew, "first") == ["accepted"] and verdicts(crew, "new") == ["conflicting"]
    expect reviewer.post("/uploads/new/replace", `{}`).int_at("replaced") == 1
  })
}

test "a position in the query, or with a rejection, doesn't decide a proposal" {
  with_a_proposal("98.2", (crew, reviewer, proposal) => {
    expect reviewer.post("{proposal}/confirm?x=50.2&y=0", "").status() == 400
    expect reviewer.post("{proposal}/reject", `{"x":50.2,"y":0}`).status() == 400
    expect crew.get(proposal).text_at("status") == "proposed"
  })
}

test "a request is checked before its manhole is looked up, and a bare ? isn't a query" {
  with_a_proposal("98.5", (_, reviewer, proposal) => {
    expect reviewer.post("/manholes/Z/reject", `{"x":1}`).status() == 400
    expect reviewer.post("/manholes/Z/reject", "").status() == 404

    expect reviewer.post("{proposal}/confirm?", "").status() == 200
    expect reviewer.post("{proposal}/confirm?x=1", "").status() == 400
    expect conflict_code(reviewer.post("{proposal}/confirm", "")) == "decided"
  })
}

test "no decision is made on a request that says more than its route reads" (name: Name) {
  with_every_decision((reviewer, decisions) => {
    (before, word) = (records(reviewer), name.percent_encode())
    field = "{json.quote("other {name}")}:1"
    for (path, body) in decisions {
      for query in ["{word}", "{word}=", "{word}=1", "={word}"] {
        expect reviewer.post("{path}?{query}", body).status() == 400
      }

      extended = if body.is_empty() { "\{{field}}" } else { "\{{field},{body[1..]}" }
      for wrong in [extended, json.quote(name), "[]", "null", "\{}{word}"] {
        expect reviewer.post(path, wrong).status() == 400
      }
    }

    expect records(reviewer) == before
    for (path, body) in decisions { expect reviewer.post(path, body).status() == 200 }
  })
}

test "a decision that needs no body takes an empty object and no more, whatever its content type" {
  with_every_decision((reviewer, decisions) => {
    empty = each(`{}`, " \{ }\n")
    for (path, body) in decisions {
      if not body.is_empty() or path.ends_with("/confirm") { continue }
      expect reviewer.post(path, "row=2", :form).status() == 400
      expect reviewer.post(path, "row 2", :text).status() == 400
      expect reviewer.post(path, empty, :form).status() == 200
    }
  })
}
