// The manholes, rows and beginnings that scenes share.
import server/scenarios { TestClient }
import ../../main { with_server }
import ./api { NewManhole, hire, proposal_of, register, segment, upload, verdicts }

// Three manholes along a street, 50 m apart.
pub const street: List<NewManhole> = [("A", "0", "0"), ("B", "50", "0"), ("C", "100", "0")]

// This is 0.6 m from B, so an endpoint at (50, 0.3) is as close to one as to the other.
pub const beside_b: NewManhole = ("B2", "50", "0.6")
pub const a_to_tie = "S2,0,0,98.5,50,0.3,98.2,200"

pub const far_north: NewManhole = ("N", "0", "1001")
pub const a_to_north = "S8,0,0,99,0,1001,90,200"

pub const a_to_b = "S1,0.1,0.2,98.5,49.9,0,98.2,200"
pub const b_to_c = "S2,50,0,98.2,100,0,97.9,200"
pub const c_to_new = "S3,100,0,98,150,0,97,200"

pub fn from_a_to(x: Str, y: Str, id: Str = "S1") -> Text { "{id},0,0,98.5,{x},{y},98.2,200" }

// S1 runs from A to B. `top` is its upstream invert.
pub fn s1_at(top: Str, id: Str = "S1") -> Text { "{id},0,0,{top},50,0,98.2,200" }

// Its downstream end is 0.3 m east of B.
pub const s1_past_b = "S1,0,0,98.51,50.3,0,98.2,200"

// Starts the server with the street's manholes, and gives the scene a crew and a reviewer.
pub fn on_the_street(scene: fn(TestClient, TestClient)) {
  with_server(() => {
    (crew, reviewer) = (hire("cy", "crew"), hire("rae", "reviewer"))
    register(reviewer, street)
    scene(crew, reviewer)
  })
}

// Like `on_the_street`, but the only manhole is A.
pub fn with_only_a(scene: fn(TestClient, TestClient)) {
  with_server(() => {
    (crew, reviewer) = (hire("cy", "crew"), hire("rae", "reviewer"))
    register(reviewer, [("A", "0", "0")])
    scene(crew, reviewer)
  })
}

// The manholes are A and B, and the upload `first` has an accepted pipe between them.
pub fn with_a_pipe(scene: fn(TestClient, TestClient)) {
  with_only_a((crew, reviewer) => {
    register(reviewer, [("B", "50", "0")])
    _ = upload(crew, "first", [s1_at("98.5")])
    expect verdicts(crew, "first") == ["accepted"]
    scene(crew, reviewer)
  })
}

// The manholes are A, and B at (100, 0). The upload `first` has a pipe from A to this invert at
// (50, 0), and the scene is given the path of the manhole that it proposes there.
pub fn with_a_proposal(invert: Str, scene: fn(TestClient, TestClient, Str)) {
  with_only_a((crew, reviewer) => {
    register(reviewer, [("B", "100", "0")])
    _ = upload(crew, "first", ["S1,0,0,98.5,50,0,{invert},200"])
    scene(crew, reviewer, proposal_of(crew, "first"))
  })
}

// The id of the reviewer that `with_only_a` hires.
pub fn id_of_rae(reviewer: TestClient) -> Text {
  everyone = reviewer.get("/members")
  expect everyone.text_at("members.2.name") == "rae"
  everyone.text_at("members.2.id")
}

pub fn expect_pipe_from_a(client: TestClient, id: Str, row: Int, to: Str) {
  shown = segment(client, id, row)
  expect shown.text_at("status") == "accepted"
  expect shown.text_at("upstream.manhole.id") == "A"
  expect shown.text_at("downstream.manhole.id") == to
}
