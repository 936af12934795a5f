// Replacing pipes with a whole upload.
import tasks
import server/scenarios { Peers, set_peer, wait }
import ./helpers/api {
  accepted_rows, conflict_code, conflicts, keep_both, link, log_in, path_of, register, reject,
  replace_pipe, replace_upload, segment, sheet_of, survey, upload, verdicts, verdicts_on,
}
import ./helpers/city { b_to_c, id_of_rae, on_the_street, s1_at, s1_past_b, with_a_pipe }
import ./helpers/terrain { Terrain, sloping }

with scenarios, Peers = Terrain { height_at: sloping }

test "a whole survey replaces the pipes that have its ids" {
  with_a_pipe((crew, reviewer) => {
    _ = upload(crew, "twin", [s1_at("98.5", id: "S2")])
    expect verdicts(crew, "twin") == ["conflicting"]
    expect keep_both(reviewer, "twin").status() == 200
    _ = upload(crew, "again", [s1_at("98.51"), s1_at("98.52", id: "S2"), s1_at("98.53", id: "S3")])
    wait(2s)
    for row in [2, 3, 4] {
      expect conflicts(crew, "again", row) == ["first/2", "twin/2"]
    }

    expect crew.post("/uploads/again/replace", "").status() == 403
    expect reviewer.post("/uploads/oak/replace", "").status() == 404
    expect reviewer.post("/uploads/again/replace", "").body == `{"replaced":2,"left":1}`
    expect segment(crew, "first").json_at("replaced_by") == link(("again", 2))
    expect segment(crew, "twin").json_at("replaced_by") == link(("again", 3))
    expect segment(crew, "again").text_at("reviewed_by") == id_of_rae(reviewer)
    expect conflicts(crew, "again", 4) == ["again/2", "again/3"]
    expect replace_upload(reviewer, "again") == (0, 1)
  })
}

test "a whole survey replaces only earlier pipes, and doesn't wait for the elevation service" {
  with_a_pipe((crew, reviewer) => {
    for (id, top) in [("second", "98.51"), ("third", "98.52"), ("fourth", "98.52")] {
      _ = upload(crew, id, [s1_at(top)])
      expect verdicts(crew, id) == ["conflicting"]
    }

    set_peer("elevation", :down, optional: true)
    expect replace_upload(reviewer, "third") == (1, 0)
    set_peer("elevation", :ok)
    expect verdicts(crew, "fourth") == ["duplicate"] and conflicts(crew, "second") == ["third/2"]
    expect replace_upload(reviewer, "second") == (0, 1)
    expect conflict_code(replace_pipe(reviewer, "second", 2, ("first", 2))) == "no_conflict"
    expect replace_pipe(reviewer, "second", 2, ("third", 2)).status() == 200
  })
}

test "a survey is later than one that was saved before it, even if the clock went back" {
  with_a_pipe((crew, reviewer) => {
    scenarios.move_clock(-1h)
    _ = upload(crew, "again", [s1_at("98.51")])
    expect verdicts(crew, "again") == ["conflicting"]
    expect replace_upload(reviewer, "again") == (1, 0)
  })
}

test "a whole survey doesn't replace its own pipe" {
  with_a_pipe((crew, reviewer) => {
    register(reviewer, [("C", "100", "0")])
    _ = upload(crew, "next", [b_to_c, "S2,50,0,98.2,100,0,97.8,200"])
    expect verdicts(crew, "next").sorted() == ["accepted", "conflicting"]
    expect replace_upload(reviewer, "next") == (0, 1)
  })
}

test "a whole survey passes over an id that two segments or two pipes share, even a blank one" {
  with_a_pipe((crew, reviewer) => {
    _ = upload(crew, "blank", [s1_at("98.5", id: ""), s1_at("98.6")])
    wait(2s)
    for row in [2, 3] { expect keep_both(reviewer, "blank", row).status() == 200 }

    _ = upload(crew, "elm", [s1_at("98.51"), s1_at("98.51", id: ""), ",50,0,98.5,0,0,98.2,200"])
    wait(2s)
    expect replace_upload(reviewer, "elm") == (0, 3)
    expect reject(reviewer, "elm", 3).status() == 200
    expect replace_upload(reviewer, "elm") == (1, 1)
    expect segment(crew, "blank").json_at("replaced_by") == link(("elm", 4))
  })
}

test "a whole survey leaves a pipe that it found unchanged, and its twin to a reviewer" {
  on_the_street((crew, reviewer) => {
    unchanged = ",0,0,98.5,50,0,98.2,200"
    _ = upload(crew, "old", [unchanged, ",50,0,98.2,100,0,97.9,200"])
    expect verdicts(crew, "old") == ["accepted", "accepted"]
    _ = upload(crew, "new", [unchanged, ",0,0,98,50,0,97.8,600", ",50,0,98.21,100,0,97.9,200"])
    expect verdicts(crew, "new") == ["duplicate", "conflicting", "conflicting"]

    expect replace_upload(reviewer, "new") == (1, 1)
    expect verdicts(crew, "old") == ["accepted", "superseded"]
    expect verdicts(crew, "new") == ["duplicate", "conflicting", "accepted"]

    (decision, body) = each(("keep-both", ""), ("replace", `{"upload":"old","row":2}`))
    expect reviewer.post("{path_of("new", 3)}/{decision}", body).status() == 200
  })
}

test "a row that's resent doesn't spare its pipe from a twin that was mended beside it" {
  with_a_pipe((crew, reviewer) => {
    twins = survey([s1_at("98.5"), "S1,0,0,97,50,0,97.8,600"])
    expect verdicts_on(crew, "new", twins) == ["duplicate", "uphill"]
    mended = sheet_of(crew, "new").replace(",97,", ",98,")
    expect verdicts_on(crew, "mended", mended) == ["resent", "conflicting"]

    expect replace_upload(reviewer, "mended") == (1, 0)
    expect verdicts(crew, "first") == ["superseded"]
  })
}

test "a whole survey passes over its outdated segments, and has them checked again" {
  with_a_pipe((crew, reviewer) => {
    _ = upload(crew, "elm", [s1_past_b, s1_past_b.replace("S1", "S2")])
    expect verdicts(crew, "elm") == ["conflicting", "conflicting"]
    register(reviewer, [("C", "50.4", "0")])
    expect replace_upload(reviewer, "elm") == (0, 2)
    expect verdicts(crew, "elm") == ["accepted", "conflicting"]
    expect conflicts(crew, "elm", 3) == ["elm/2"] and accepted_rows(crew) == ["elm/2", "first/2"]
  })
}

test "when two copies of a survey are settled at once, one replaces the pipe" {
  with_a_pipe((crew, reviewer) => {
    for id in ["elm", "oak"] { _ = upload(crew, id, [s1_at("98.51")]) }
    wait(2s)
    admin = log_in("admin")
    (elm, oak) = simulate(
      only: [],
      () => tasks.all(
        () => replace_upload(reviewer, "elm").0,
        () => replace_upload(admin, "oak").0,
      ),
    )

    expect (elm, oak) is (1, 0) | (0, 1)
    expect accepted_rows(crew) == [if elm == 1 { "elm/2" } else { "oak/2" }]
    expect verdicts(crew, if elm == 1 { "oak" } else { "elm" }) == ["duplicate"]
  })
}
