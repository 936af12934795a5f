// Taking a pipe out of the network.
import server/scenarios { Peers, becomes_true, kill, set_peer, start, wait }
import ./helpers/api {
  accepted_rows, conflict_code, conflicts, register, reject, retire, rows_in, segment, upload,
  verdicts,
}
import ./helpers/city { expect_pipe_from_a, id_of_rae, s1_at, s1_past_b, with_a_pipe }
import ./helpers/terrain { Terrain, sloping }

with scenarios, Peers = Terrain { height_at: sloping }

test "a retired pipe keeps its record, and its rival goes on, even after a restart" {
  with_a_pipe((crew, reviewer) => {
    _ = upload(crew, "again", [s1_at("98.51")])
    expect verdicts(crew, "again") == ["conflicting"]
    expect retire(crew, "first").status() == 403
    expect retire(reviewer, "first", note: " ").status() == 400
    expect retire(reviewer, "first", 3).status() == 404
    expect retire(reviewer, "first").text_at("status") == "retired"
    kill()
    start([])

    expect verdicts(crew, "again") == ["accepted"]
    expect not segment(crew, "again").contains("replaces")
    expect accepted_rows(crew) == ["again/2"]
    expect rows_in(crew.get("/segments?status=retired"), "segments") == ["first/2"]

    shown = segment(crew, "first")
    expect shown.text_at("detail") == "dug up"
      and shown.text_at("reviewed_by") == id_of_rae(reviewer)
    expect shown.json_at("upstream.invert") == "98.500"
    expect shown.json_at("downstream.ground") == "99.950"
    expect conflict_code(retire(reviewer, "first")) == "not_accepted"
    expect conflict_code(reject(reviewer, "first")) == "decided"
  })
}

test "a note has up to 1,000 letters" {
  with_a_pipe((_, reviewer) => {
    expect retire(reviewer, "first", note: "n".repeat(1_001)).status() == 400
    expect retire(reviewer, "first", note: "n".repeat(1_000)).status() == 200
  })
}

test "nothing repeats a retired pipe, or conflicts with it" {
  with_a_pipe((crew, reviewer) => {
    _ = retire(reviewer, "first")
    _ = upload(crew, "again", [s1_at("98.5")])
    expect verdicts(crew, "again") == ["accepted"]
  })
}

test "when a pipe is retired in an outage, just one of its rivals takes its place" {
  with_a_pipe((crew, reviewer) => {
    _ = upload(crew, "again", [s1_at("98.51"), s1_at("98.51"), s1_at("98.52")])
    expect verdicts(crew, "again") == ["conflicting", "conflicting", "conflicting"]
    set_peer("elevation", :down, optional: true)
    _ = retire(reviewer, "first")
    expect verdicts(crew, "again") == ["accepted", "duplicate", "conflicting"]
    expect conflicts(crew, "again", 4) == ["again/2"]
  })
}

test "a segment whose conflict is retired is snapped again before it's accepted" {
  with_a_pipe((crew, reviewer) => {
    _ = upload(crew, "elm", [s1_past_b])
    expect verdicts(crew, "elm") == ["conflicting"]
    register(reviewer, [("C", "50.4", "0")])
    _ = retire(reviewer, "first")
    wait(2s)
    expect_pipe_from_a(crew, "elm", 2, "C")
  })
}

test "whatever fails, a retired pipe's rival goes on" {
  set_time_limit(5m)
  with_a_pipe((crew, reviewer) => {
    _ = upload(crew, "again", [s1_at("98.51")])
    expect verdicts(crew, "again") == ["conflicting"]
    first = simulate(() => {
      reply = retire(reviewer, "first")
      wait(1s)
      reply
    })

    again = retire(reviewer, "first").status()
    expect again == 409 or (again == 200 and first.end is not :status(200))
    expect becomes_true(15m, () => accepted_rows(crew) == ["again/2"])
  })
}
