// A second survey of a pipe, which a reviewer may keep beside it or put in its place.
import tasks
import server/scenarios { Peers, becomes_true, kill, set_peer, start, wait }
import ./helpers/api {
  accepted_rows, conflict_code, conflicts, hire, keep_both, link, log_in, path_of, register, reject,
  replace_pipe, resolve, retire, rows_in, segment, sheet_of, tie_of, upload, verdicts,
}
import ./helpers/city {
  expect_pipe_from_a, id_of_rae, on_the_street, s1_at, s1_past_b, with_a_pipe,
}
import ./helpers/terrain { Terrain, sloping }

with scenarios, Peers = Terrain { height_at: sloping }

test "a second survey of a pipe waits, and shows its ground and the pipe that's there" {
  with_a_pipe((crew, _) => {
    _ = upload(crew, "again", [s1_at("98.51")])
    expect verdicts(crew, "again") == ["conflicting"]
    expect accepted_rows(crew) == ["first/2"]
    expect rows_in(crew.get("/segments?status=conflicting"), "segments") == ["again/2"]
    expect crew.get("/uploads/again").int_at("counts.conflicting") == 1

    shown = segment(crew, "again")
    expect shown.text_at("downstream.manhole.id") == "B"
    expect shown.json_at("downstream.ground") == "99.950"
    expect shown.json_at("conflicts")
      == `[{"upload":"first","row":2,"id":"S1","diameter_mm":200,`
        + `"upstream_invert":98.500,"downstream_invert":98.200}]`
  })
}

test "every reason for a rejection comes before a conflict, which a reviewer can reject" {
  with_a_pipe((crew, reviewer) => {
    _ = upload(crew, "again", [s1_at("98.5"), s1_at("98.3"), "S2,50,0,98.5,0,0,98.2,200"])
    expect verdicts(crew, "again") == ["duplicate", "too_flat", "conflicting"]

    expect conflict_code(retire(reviewer, "again", 4)) == "not_accepted"
    expect conflict_code(resolve(reviewer, "again", 4, `{"upstream":"B"}`)) == "not_held"
    expect reject(reviewer, "again", 4, note: "backwards").status() == 200
    expect sheet_of(crew, "again").contains("4,S2,50,0,98.5,0,0,98.2,200,by_reviewer,backwards")
    expect accepted_rows(crew) == ["first/2"]
  })
}

test "of two crews' pipes that reach unjoined manholes together, one is accepted" {
  on_the_street((cy, _) => {
    di = hire("di", "crew")
    simulate(only: [], () => {
      _ = tasks.all(
        () => upload(cy, "elm", [s1_at("98.5")]),
        () => upload(di, "oak", [s1_at("98.51")]),
      )
      wait(1s)
    })

    expect (verdicts(cy, "elm") + verdicts(cy, "oak")).sorted() == ["accepted", "conflicting"]
  })
}

test "a reviewer can keep twin pipes, even in an outage, and a copy of the twin is a duplicate" {
  with_a_pipe((crew, reviewer) => {
    _ = upload(crew, "twin", [s1_at("98.5", id: "S2"), s1_at("98.5", id: "S2"), s1_at("98.51")])
    expect verdicts(crew, "twin") == ["conflicting", "conflicting", "conflicting"]
    set_peer("elevation", :down, optional: true)
    expect keep_both(crew, "twin").status() == 403
    expect keep_both(reviewer, "twin", 9).status() == 404

    kept = keep_both(reviewer, "twin")
    expect kept.text_at("status") == "accepted"
      and kept.text_at("reviewed_by") == id_of_rae(reviewer)
    expect verdicts(crew, "twin") == ["accepted", "duplicate", "conflicting"]
    expect conflicts(crew, "twin", 4) == ["first/2", "twin/2"]
    for row in [2, 3] {
      expect conflict_code(keep_both(reviewer, "twin", row)) == "no_conflict"
    }
  })
}

test "a segment that a new manhole would tie can't be kept, and is held" {
  with_a_pipe((crew, reviewer) => {
    _ = upload(crew, "elm", [s1_past_b])
    expect verdicts(crew, "elm") == ["conflicting"]
    register(reviewer, [("C", "50.6", "0")])
    expect verdicts(crew, "elm") == ["conflicting"]

    expect conflict_code(keep_both(reviewer, "elm")) == "outdated"
    kill()
    start([])
    wait(2s)
    expect tie_of(crew, "elm") == ["B", "C"]

    // The choice lasts through the conflict, and stands against a manhole that's just as close.
    _ = resolve(reviewer, "elm", 2, `{"downstream":"B"}`)
    expect verdicts(crew, "elm") == ["conflicting"]
    register(reviewer, [("D", "50.3", "0.3")])
    _ = if each(true, false) { keep_both(reviewer, "elm") } else { retire(reviewer, "first") }
    wait(2s)
    expect_pipe_from_a(crew, "elm", 2, "B")
  })
}

test "when two reviewers keep two copies of a twin at once, one is kept" {
  with_a_pipe((crew, reviewer) => {
    _ = upload(crew, "elm", [s1_at("98.51"), s1_at("98.51")])
    expect verdicts(crew, "elm") == ["conflicting", "conflicting"]
    admin = log_in("admin")
    (one, other) = simulate(
      only: [],
      () => tasks.all(() => keep_both(reviewer, "elm", 2), () => keep_both(admin, "elm", 3)),
    )

    expect conflict_code(if one.status() == 200 { other } else { one }) == "no_conflict"
    expect verdicts(crew, "elm").sorted() == ["accepted", "duplicate"]
  })
}

test "a new survey replaces a pipe, whose record is kept" {
  with_a_pipe((crew, reviewer) => {
    _ = upload(crew, "again", [s1_at("98.51")])
    expect verdicts(crew, "again") == ["conflicting"]
    expect replace_pipe(crew, "again", 2, ("first", 2)).status() == 403

    new = replace_pipe(reviewer, "again", 2, ("first", 2))
    expect new.status() == 200 and new.json_at("replaces") == `{"upload":"first","row":2}`
    expect accepted_rows(crew) == ["again/2"]
    expect rows_in(crew.get("/segments?status=superseded"), "segments") == ["first/2"]

    former = segment(crew, "first")
    expect former.json_at("replaced_by") == `{"upload":"again","row":2}`
    expect former.json_at("upstream.invert") == "98.500"
    for shown in [new, former] { expect shown.text_at("reviewed_by") == id_of_rae(reviewer) }

    summary = crew.get("/uploads/first")
    expect summary.int_at("counts.superseded") == 1 and summary.int_at("counts.accepted") == 0
    expect sheet_of(crew, "first").lines().size == 1
    expect conflict_code(replace_pipe(reviewer, "again", 2, ("first", 2))) == "no_conflict"
    expect conflict_code(retire(reviewer, "first")) == "not_accepted"
    expect conflict_code(reject(reviewer, "first")) == "decided"

    _ = upload(crew, "third", [s1_at("98.5")])
    expect verdicts(crew, "third") == ["conflicting"] and conflicts(crew, "third") == ["again/2"]

    // The history can be followed both ways.
    expect replace_pipe(reviewer, "third", 2, ("again", 2)).status() == 200
    expect segment(crew, "again").json_at("replaces") == link(("first", 2))
    expect segment(crew, "again").json_at("replaced_by") == link(("third", 2))
  })
}

test "a segment can replace only one of its own conflicts" {
  with_a_pipe((crew, reviewer) => {
    register(reviewer, [("C", "100", "0")])
    _ = upload(crew, "elm", [s1_at("98.51"), s1_at("98.52"), "S1,50,0,98.2,100,0,97.9,200"])
    expect verdicts(crew, "elm") == ["conflicting", "conflicting", "accepted"]

    others: List<(Text, Int)> = [
      ("elm", 2),
      ("elm", 3),
      ("elm", 4),
      ("first", -1),
      ("", 2),
      ("n".repeat(40_000), 2),
    ]
    for rival in others {
      expect conflict_code(replace_pipe(reviewer, "elm", 2, rival)) == "no_conflict"
    }

    expect replace_pipe(reviewer, "elm", 5, ("first", 2)).status() == 404
    expect reviewer.post("{path_of("elm")}/replace", `{"upload":"first"}`).status() == 400
    expect verdicts(crew, "elm") == ["conflicting", "conflicting", "accepted"]
  })
}

test "a segment that a new manhole would take replaces nothing, and is checked again" {
  with_a_pipe((crew, reviewer) => {
    _ = upload(crew, "elm", [s1_past_b])
    expect verdicts(crew, "elm") == ["conflicting"]
    register(reviewer, [("C", "50.4", "0")])
    expect conflict_code(replace_pipe(reviewer, "elm", 2, ("first", 3))) == "no_conflict"
    expect verdicts(crew, "elm") == ["conflicting"]

    expect conflict_code(replace_pipe(reviewer, "elm", 2, ("first", 2))) == "outdated"
    wait(2s)
    expect_pipe_from_a(crew, "elm", 2, "C")
    expect accepted_rows(crew) == ["elm/2", "first/2"]
  })
}

test "when several reviewers take out one pipe at once, one does, and one pipe is left" {
  with_a_pipe((crew, reviewer) => {
    _ = upload(crew, "elm", [s1_at("98.51"), s1_at("98.52")])
    expect verdicts(crew, "elm") == ["conflicting", "conflicting"]
    (admin, sam) = (log_in("admin"), hire("sam", "reviewer"))
    (one, other, retired) = simulate(
      only: [],
      () => tasks.all(
        () => replace_pipe(reviewer, "elm", 2, ("first", 2)).status(),
        () => replace_pipe(admin, "elm", 3, ("first", 2)).status(),
        () => retire(sam, "first").status(),
      ),
    )

    expect [one, other, retired].sorted() == [200, 409, 409]
    expect verdicts(crew, "elm")
      == if other == 200 { ["conflicting", "accepted"] } else { ["accepted", "conflicting"] }
    expect verdicts(crew, "first")[0] == if retired == 200 { "retired" } else { "superseded" }
  })
}

test "whatever fails, a replacement leaves one of the two pipes, and a copy is rejected" {
  set_time_limit(5m)
  with_a_pipe((crew, reviewer) => {
    _ = upload(crew, "elm", [s1_at("98.51"), s1_at("98.51")])
    expect verdicts(crew, "elm") == ["conflicting", "conflicting"]
    first = simulate(() => {
      reply = replace_pipe(reviewer, "elm", 2, ("first", 2))
      wait(1s)
      reply
    })

    network = accepted_rows(crew)
    expect network == ["elm/2"] or (network == ["first/2"] and first.end is not :status(200))
    _ = replace_pipe(reviewer, "elm", 2, ("first", 2))
    expect becomes_true(15m, () => verdicts(crew, "elm") == ["accepted", "duplicate"])
    expect verdicts(crew, "first") == ["superseded"]
  })
}
