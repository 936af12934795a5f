// These tests run the real server on a simulated network, disk and clock.
import tasks
import server/scenarios { Peers, becomes_true, kill, peer_address, set_peer, start, wait }
import ./scenes/helpers/api {
  accepted_rows, conflict_code, conflicts, hire, keep_both, link, log_in, path_of, register, reject,
  replace_pipe, replace_upload, resolve, retire, rows_in, segment, sheet_of, tie_of, upload,
  verdicts,
}
import ./scenes/helpers/city {
  expect_pipe_from_a, id_of_rae, on_the_street, s1_at, s1_past_b, with_a_pipe,
}
import ./scenes/helpers/terrain { Terrain, sloping }

with scenarios, Peers = Terrain { height_at: sloping }

pub fn usual_settings() -> List<Text> {
  ["ADMIN_NAME=admin", "ADMIN_PASSWORD=admin password", "ELEVATION_URL={peer_address("elevation")}"]
}

pub fn with_server(scene: fn()) {
  scenarios.run(main, settings: usual_settings().map(it => it[..]), scene)
}

test "a second survey of a pipe waits, and shows its ground and the pipe that's there" {
  with_a_pipe((crew, _) => {
    _ = upload(crew, "again", [s1_at("98.51")])
    expect verdicts(crew, "again") == ["conflicting"]
    expect accepted_rows(crew) == ["first/2"]
    expect rows_in(crew.get("/segments?status=conflicting"), "segments") == ["again/2"]
    expect crew.get("/uploads/again").int_at("counts.conflicting") == 1

    shown = segment(crew, "again")
    expect shown.text_at("downstream.manhole.id") == "B"
    expect shown.json_at("downstream.ground") == "99.950"
    expect shown.json_at("conflicts")
      == `[{"upload":"first","row":2,"id":"S1","diameter_mm":200,`
        + `"upstream_invert":98.500,"downstream_invert":98.200}]`
  })
}

test "every reason for a rejection comes before a conflict, which a reviewer can reject" {
  with_a_pipe((crew, reviewer) => {
    _ = upload(crew, "again", [s1_at("98.5"), s1_at("98.3"), "S2,50,0,98.5,0,0,98.2,200"])
    expect verdicts(crew, "again") == ["duplicate", "too_flat", "conflicting"]

    expect conflict_code(retire(reviewer, "again", 4)) == "not_accepted"
    expect conflict_code(resolve(reviewer, "again", 4, `{"upstream":"B"}`)) == "not_held"
    expect reject(reviewer, "again", 4, note: "backwards").status() == 200
    expect sheet_of(crew, "again").contains("4,S2,50,0,98.5,0,0,98.2,200,by_reviewer,backwards")
    expect accepted_rows(crew) == ["first/2"]
  })
}

test "of two crews' pipes that reach unjoined manholes together, one is accepted" {
  on_the_street((cy, _) => {
    di = hire("di", "crew")
    simulate(only: [], () => {
      _ = tasks.all(
        () => upload(cy, "elm", [s1_at("98.5")]),
        () => upload(di, "oak", [s1_at("98.51")]),
      )
      wait(1s)
    })

    expect (verdicts(cy, "elm") + verdicts(cy, "oak")).sorted() == ["accepted", "conflicting"]
  })
}

test "a retired pipe keeps its record, and its rival goes on, even after a restart" {
  with_a_pipe((crew, reviewer) => {
    _ = upload(crew, "again", [s1_at("98.51")])
    expect verdicts(crew, "again") == ["conflicting"]
    expect retire(crew, "first").status() == 403
    expect retire(reviewer, "first", note: " ").status() == 400
    expect retire(reviewer, "first", 3).status() == 404
    expect retire(reviewer, "first").text_at("status") == "retired"
    kill()
    start([])

    expect verdicts(crew, "again") == ["accepted"]
    expect not segment(crew, "again").contains("replaces")
    expect accepted_rows(crew) == ["again/2"]
    expect rows_in(crew.get("/segments?status=retired"), "segments") == ["first/2"]

    shown = segment(crew, "first")
    expect shown.text_at("detail") == "dug up"
      and shown.text_at("reviewed_by") == id_of_rae(reviewer)
    expect shown.json_at("upstream.invert") == "98.500"
    expect shown.json_at("downstream.ground") == "99.950"
    expect conflict_code(retire(reviewer, "first")) == "not_accepted"
    expect conflict_code(reject(reviewer, "first")) == "decided"
  })
}

test "nothing repeats a retired pipe, or conflicts with it" {
  with_a_pipe((crew, reviewer) => {
    _ = retire(reviewer, "first")
    _ = upload(crew, "again", [s1_at("98.5")])
    expect verdicts(crew, "again") == ["accepted"]
  })
}

test "when a pipe is retired in an outage, just one of its rivals takes its place" {
  with_a_pipe((crew, reviewer) => {
    _ = upload(crew, "again", [s1_at("98.51"), s1_at("98.51"), s1_at("98.52")])
    expect verdicts(crew, "again") == ["conflicting", "conflicting", "conflicting"]
    set_peer("elevation", :down, optional: true)
    _ = retire(reviewer, "first")
    expect verdicts(crew, "again") == ["accepted", "duplicate", "conflicting"]
    expect conflicts(crew, "again", 4) == ["again/2"]
  })
}

test "a segment whose conflict is retired is snapped again before it's accepted" {
  with_a_pipe((crew, reviewer) => {
    _ = upload(crew, "elm", [s1_past_b])
    expect verdicts(crew, "elm") == ["conflicting"]
    register(reviewer, [("C", "50.4", "0")])
    _ = retire(reviewer, "first")
    wait(2s)
    expect_pipe_from_a(crew, "elm", 2, "C")
  })
}

test "whatever fails, a retired pipe's rival goes on" {
  set_time_limit(5m)
  with_a_pipe((crew, reviewer) => {
    _ = upload(crew, "again", [s1_at("98.51")])
    expect verdicts(crew, "again") == ["conflicting"]
    first = simulate(() => {
      reply = retire(reviewer, "first")
      wait(1s)
      reply
    })

    again = retire(reviewer, "first").status()
    expect again == 409 or (again == 200 and first.end is not :status(200))
    expect becomes_true(15m, () => accepted_rows(crew) == ["again/2"])
  })
}

test "a reviewer can keep twin pipes, even in an outage, and a copy of the twin is a duplicate" {
  with_a_pipe((crew, reviewer) => {
    _ = upload(crew, "twin", [s1_at("98.5", id: "S2"), s1_at("98.5", id: "S2"), s1_at("98.51")])
    expect verdicts(crew, "twin") == ["conflicting", "conflicting", "conflicting"]
    set_peer("elevation", :down, optional: true)
    expect keep_both(crew, "twin").status() == 403
    expect keep_both(reviewer, "twin", 9).status() == 404

    kept = keep_both(reviewer, "twin")
    expect kept.text_at("status") == "accepted"
      and kept.text_at("reviewed_by") == id_of_rae(reviewer)
    expect verdicts(crew, "twin") == ["accepted", "duplicate", "conflicting"]
    expect conflicts(crew, "twin", 4) == ["first/2", "twin/2"]
    for row in [2, 3] {
      expect conflict_code(keep_both(reviewer, "twin", row)) == "no_conflict"
    }
  })
}

test "a segment that a new manhole would tie can't be kept, and is held" {
  with_a_pipe((crew, reviewer) => {
    _ = upload(crew, "elm", [s1_past_b])
    expect verdicts(crew, "elm") == ["conflicting"]
    register(reviewer, [("C", "50.6", "0")])
    expect verdicts(crew, "elm") == ["conflicting"]

    expect conflict_code(keep_both(reviewer, "elm")) == "outdated"
    kill()
    start([])
    wait(2s)
    expect tie_of(crew, "elm") == ["B", "C"]

    // The choice lasts through the conflict, and stands against a manhole that's just as close.
    _ = resolve(reviewer, "elm", 2, `{"downstream":"B"}`)
    expect verdicts(crew, "elm") == ["conflicting"]
    register(reviewer, [("D", "50.3", "0.3")])
    _ = if each(true, false) { keep_both(reviewer, "elm") } else { retire(reviewer, "first") }
    wait(2s)
    expect_pipe_from_a(crew, "elm", 2, "B")
  })
}

test "when two reviewers keep two copies of a twin at once, one is kept" {
  with_a_pipe((crew, reviewer) => {
    _ = upload(crew, "elm", [s1_at("98.51"), s1_at("98.51")])
    expect verdicts(crew, "elm") == ["conflicting", "conflicting"]
    admin = log_in("admin")
    (one, other) = simulate(
      only: [],
      () => tasks.all(() => keep_both(reviewer, "elm", 2), () => keep_both(admin, "elm", 3)),
    )

    expect conflict_code(if one.status() == 200 { other } else { one }) == "no_conflict"
    expect verdicts(crew, "elm").sorted() == ["accepted", "duplicate"]
  })
}

test "a new survey replaces a pipe, whose record is kept" {
  with_a_pipe((crew, reviewer) => {
    _ = upload(crew, "again", [s1_at("98.51")])
    expect verdicts(crew, "again") == ["conflicting"]
    expect replace_pipe(crew, "again", 2, ("first", 2)).status() == 403

    new = replace_pipe(reviewer, "again", 2, ("first", 2))
    expect new.status() == 200 and new.json_at("replaces") == `{"upload":"first","row":2}`
    expect accepted_rows(crew) == ["again/2"]
    expect rows_in(crew.get("/segments?status=superseded"), "segments") == ["first/2"]

    former = segment(crew, "first")
    expect former.json_at("replaced_by") == `{"upload":"again","row":2}`
    expect former.json_at("upstream.invert") == "98.500"
    for shown in [new, former] { expect shown.text_at("reviewed_by") == id_of_rae(reviewer) }

    summary = crew.get("/uploads/first")
    expect summary.int_at("counts.superseded") == 1 and summary.int_at("counts.accepted") == 0
    expect sheet_of(crew, "first").lines().size == 1
    expect conflict_code(replace_pipe(reviewer, "again", 2, ("first", 2))) == "no_conflict"
    expect conflict_code(retire(reviewer, "first")) == "not_accepted"
    expect conflict_code(reject(reviewer, "first")) == "decided"

    _ = upload(crew, "third", [s1_at("98.5")])
    expect verdicts(crew, "third") == ["conflicting"] and conflicts(crew, "third") == ["again/2"]

    // The history can be followed both ways.
    expect replace_pipe(reviewer, "third", 2, ("again", 2)).status() == 200
    expect segment(crew, "again").json_at("replaces") == link(("first", 2))
    expect segment(crew, "again").json_at("replaced_by") == link(("third", 2))
  })
}

test "a segment can replace only one of its own conflicts" {
  with_a_pipe((crew, reviewer) => {
    register(reviewer, [("C", "100", "0")])
    _ = upload(crew, "elm", [s1_at("98.51"), s1_at("98.52"), "S1,50,0,98.2,100,0,97.9,200"])
    expect verdicts(crew, "elm") == ["conflicting", "conflicting", "accepted"]

    others: List<(Text, Int)> = [
      ("elm", 2),
      ("elm", 3),
      ("elm", 4),
      ("first", -1),
      ("", 2),
      ("n".repeat(40_000), 2),
    ]
    for rival in others {
      expect conflict_code(replace_pipe(reviewer, "elm", 2, rival)) == "no_conflict"
    }

    expect replace_pipe(reviewer, "elm", 5, ("first", 2)).status() == 404
    expect reviewer.post("{path_of("elm")}/replace", `{"upload":"first"}`).status() == 400
    expect verdicts(crew, "elm") == ["conflicting", "conflicting", "accepted"]
  })
}

test "a segment that a new manhole would take replaces nothing, and is checked again" {
  with_a_pipe((crew, reviewer) => {
    _ = upload(crew, "elm", [s1_past_b])
    expect verdicts(crew, "elm") == ["conflicting"]
    register(reviewer, [("C", "50.4", "0")])
    expect conflict_code(replace_pipe(reviewer, "elm", 2, ("first", 3))) == "no_conflict"
    expect verdicts(crew, "elm") == ["conflicting"]

    expect conflict_code(replace_pipe(reviewer, "elm", 2, ("first", 2))) == "outdated"
    wait(2s)
    expect_pipe_from_a(crew, "elm", 2, "C")
    expect accepted_rows(crew) == ["elm/2", "first/2"]
  })
}

test "when several reviewers take out one pipe at once, one does, and one pipe is left" {
  with_a_pipe((crew, reviewer) => {
    _ = upload(crew, "elm", [s1_at("98.51"), s1_at("98.52")])
    expect verdicts(crew, "elm") == ["conflicting", "conflicting"]
    (admin, sam) = (log_in("admin"), hire("sam", "reviewer"))
    (one, other, retired) = simulate(
      only: [],
      () => tasks.all(
        () => replace_pipe(reviewer, "elm", 2, ("first", 2)).status(),
        () => replace_pipe(admin, "elm", 3, ("first", 2)).status(),
        () => retire(sam, "first").status(),
      ),
    )

    expect [one, other, retired].sorted() == [200, 409, 409]
    expect verdicts(crew, "elm")
      == if other == 200 { ["conflicting", "accepted"] } else { ["accepted", "conflicting"] }
    expect verdicts(crew, "first")[0] == if retired == 200 { "retired" } else { "superseded" }
  })
}

test "whatever fails, a replacement leaves one of the two pipes, and a copy is rejected" {
  set_time_limit(5m)
  with_a_pipe((crew, reviewer) => {
    _ = upload(crew, "elm", [s1_at("98.51"), s1_at("98.51")])
    expect verdicts(crew, "elm") == ["conflicting", "conflicting"]
    first = simulate(() => {
      reply = replace_pipe(reviewer, "elm", 2, ("first", 2))
      wait(1s)
      reply
    })

    network = accepted_rows(crew)
    expect network == ["elm/2"] or (network == ["first/2"] and first.end is not :status(200))
    _ = replace_pipe(reviewer, "elm", 2, ("first", 2))
    expect becomes_true(15m, () => verdicts(crew, "elm") == ["accepted", "duplicate"])
    expect verdicts(crew, "first") == ["superseded"]
  })
}

test "a whole survey replaces the pipes that have its ids" {
  with_a_pipe((crew, reviewer) => {
    _ = upload(crew, "twin", [s1_at("98.5", id: "S2")])
    expect verdicts(crew, "twin") == ["conflicting"]
    expect keep_both(reviewer, "twin").status() == 200
    _ = upload(crew, "again", [s1_at("98.51"), s1_at("98.52", id: "S2"), s1_at("98.53", id: "S3")])
    wait(2s)
    for row in [2, 3, 4] {
      expect conflicts(crew, "again", row) == ["first/2", "twin/2"]
    }

    expect crew.post("/uploads/again/replace", "").status() == 403
    expect reviewer.post("/uploads/oak/replace", "").status() == 404
    expect reviewer.post("/uploads/again/replace", "").body == `{"replaced":2,"left":1}`
    expect segment(crew, "first").json_at("replaced_by") == link(("again", 2))
    expect segment(crew, "twin").json_at("replaced_by") == link(("again", 3))
    expect segment(crew, "again").text_at("reviewed_by") == id_of_rae(reviewer)
    expect conflicts(crew, "again", 4) == ["again/2", "again/3"]
    expect replace_upload(reviewer, "again") == (0, 1)
  })
}

test "a whole survey replaces only earlier pipes, and doesn't wait for the elevation service" {
  with_a_pipe((crew, reviewer) => {
    for (id, top) in [("second", "98.51"), ("third", "98.52"), ("fourth", "98.52")] {
      _ = upload(crew, id, [s1_at(top)])
      expect verdicts(crew, id) == ["conflicting"]
    }

    set_peer("elevation", :down, optional: true)
    expect replace_upload(reviewer, "third") == (1, 0)
    set_peer("elevation", :ok)
    expect verdicts(crew, "fourth") == ["duplicate"] and conflicts(crew, "second") == ["third/2"]
    expect replace_upload(reviewer, "second") == (0, 1)
    expect conflict_code(replace_pipe(reviewer, "second", 2, ("first", 2))) == "no_conflict"
    expect replace_pipe(reviewer, "second", 2, ("third", 2)).status() == 200
  })
}

test "a survey is later than one that was saved before it, even if the clock went back" {
  with_a_pipe((crew, reviewer) => {
    scenarios.move_clock(-1h)
    _ = upload(crew, "again", [s1_at("98.51")])
    expect verdicts(crew, "again") == ["conflicting"]
    expect replace_upload(reviewer, "again") == (1, 0)
  })
}

test "a whole survey doesn't replace its own pipe" {
  with_a_pipe((crew, reviewer) => {
    register(reviewer, [("C", "100", "0")])
    _ = upload(crew, "next", ["S2,50,0,98.2,100,0,97.9,200", "S2,50,0,98.2,100,0,97.8,200"])
    expect verdicts(crew, "next").sorted() == ["accepted", "conflicting"]
    expect replace_upload(reviewer, "next") == (0, 1)
  })
}

test "a whole survey passes over an id that two segments or two pipes share, even a blank one" {
  with_a_pipe((crew, reviewer) => {
    _ = upload(crew, "blank", [s1_at("98.5", id: ""), s1_at("98.6")])
    wait(2s)
    for row in [2, 3] { expect keep_both(reviewer, "blank", row).status() == 200 }

    _ = upload(crew, "elm", [s1_at("98.51"), s1_at("98.51", id: ""), ",50,0,98.5,0,0,98.2,200"])
    wait(2s)
    expect replace_upload(reviewer, "elm") == (0, 3)
    expect reject(reviewer, "elm", 3).status() == 200
    expect replace_upload(reviewer, "elm") == (1, 1)
    expect segment(crew, "blank").json_at("replaced_by") == link(("elm", 4))
  })
}

test "a whole survey leaves a pipe that it found unchanged, and its twin to a reviewer" {
  on_the_street((crew, reviewer) => {
    unchanged = ",0,0,98.5,50,0,98.2,200"
    _ = upload(crew, "old", [unchanged, ",50,0,98.2,100,0,97.9,200"])
    expect verdicts(crew, "old") == ["accepted", "accepted"]
    _ = upload(crew, "new", [unchanged, ",0,0,98,50,0,97.8,600", ",50,0,98.21,100,0,97.9,200"])
    expect verdicts(crew, "new") == ["duplicate", "conflicting", "conflicting"]

    expect replace_upload(reviewer, "new") == (1, 1)
    expect verdicts(crew, "old") == ["accepted", "superseded"]
    expect verdicts(crew, "new") == ["duplicate", "conflicting", "accepted"]

    (decision, body) = each(("keep-both", ""), ("replace", `{"upload":"old","row":2}`))
    expect reviewer.post("{path_of("new", 3)}/{decision}", body).status() == 200
  })
}

test "a whole survey passes over its outdated segments, and has them checked again" {
  with_a_pipe((crew, reviewer) => {
    _ = upload(crew, "elm", [s1_past_b, s1_past_b.replace("S1", "S2")])
    expect verdicts(crew, "elm") == ["conflicting", "conflicting"]
    register(reviewer, [("C", "50.4", "0")])
    expect replace_upload(reviewer, "elm") == (0, 2)
    expect verdicts(crew, "elm") == ["accepted", "conflicting"]
    expect conflicts(crew, "elm", 3) == ["elm/2"] and accepted_rows(crew) == ["elm/2", "first/2"]
  })
}

test "when two copies of a survey are settled at once, one replaces the pipe" {
  with_a_pipe((crew, reviewer) => {
    for id in ["elm", "oak"] { _ = upload(crew, id, [s1_at("98.51")]) }
    wait(2s)
    admin = log_in("admin")
    (elm, oak) = simulate(
      only: [],
      () => tasks.all(
        () => replace_upload(reviewer, "elm").0,
        () => replace_upload(admin, "oak").0,
      ),
    )

    expect (elm, oak) is (1, 0) | (0, 1)
    expect accepted_rows(crew) == [if elm == 1 { "elm/2" } else { "oak/2" }]
    expect verdicts(crew, if elm == 1 { "oak" } else { "elm" }) == ["duplicate"]
  })
}
