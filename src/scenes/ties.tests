// Ends that are equally close to several manholes.
import settings
import tasks
import server/rules
import server/saved_state
import server/scenarios { PeerResponse, Peers, TestClient, becomes_true, set_peer, start, wait }
import ../main { usual_settings }
import ../standards
import ../state { database }
import ./helpers/api {
  log_in, post_manholes, proposal_of, register, resolve, segment, tie_of, upload, verdicts,
}
import ./helpers/city {
  a_to_tie, beside_b, expect_pipe_from_a, from_a_to, on_the_street, with_only_a,
}
import ./helpers/terrain { Terrain, sloping }

with scenarios, Peers = Terrain { height_at: sloping }

// The upload `elm` has a held segment, whose downstream end at (50, 0) is 0.3 m from both B and C.
fn with_a_tie(scene: fn(TestClient, TestClient)) {
  with_only_a((crew, reviewer) => {
    register(reviewer, [("B", "50", "0.3"), ("C", "50", "-0.3")])
    expect upload(crew, "elm", [from_a_to("50", "0")]).int_at("counts.held") == 1
    scene(crew, reviewer)
  })
}

// Leaves S1 as a release did that didn't snap ties again, with a list that lacks D and no job.
fn drop_d_from_tie() {
  with saved_state.Store = database.open(), settings.Given = settings.give(standards.Standards {}) {
    database.change(rules.no_caller(), (state, _) => {
      _ = state.segments.update(("elm", 2), saved => {
        if edit saved.outcome is :pending(pending) and edit pending.downstream is :tied(sites) {
          sites.retain(site => site.id != "D")
        }
      })
    })
  }
}

fn main_or_old_release() -> u8 {
  if Env.get("OLD_RELEASE") != "yes" { return main.main() }
  drop_d_from_tie() catch _ { panic("the store can be changed") }
  0
}

test "a held segment waits for a reviewer's choice, and is then checked like any other" {
  on_the_street((crew, reviewer) => {
    register(reviewer, [beside_b])
    _ = upload(crew, "elm", [a_to_tie, "S3,0,0,98.5,50,0.3,98.4,200"])
    expect resolve(crew, "elm", 2, `{"downstream":"B2"}`).status() == 403
    expect resolve(reviewer, "elm", 2, `{}`).status() == 400
    expect resolve(reviewer, "elm", 2, `{"downstream":"C"}`).status() == 409
    expect resolve(reviewer, "elm", 2, `{"upstream":"A","downstream":"B"}`).status() == 409
    expect verdicts(crew, "elm") == ["held", "held"]

    for row in [2, 3] {
      expect resolve(reviewer, "elm", row, `{"downstream":"B2"}`).status() == 200
    }

    expect verdicts(crew, "elm") == ["accepted", "too_flat"]
    expect segment(crew, "elm", 2).text_at("downstream.manhole.id") == "B2"
    expect resolve(reviewer, "elm", 2, `{"downstream":"B"}`).status() == 409
  })
}

test "a tie and a proposal can be settled in either order" {
  on_the_street((crew, reviewer) => {
    register(reviewer, [beside_b])
    _ = upload(crew, "elm", ["S1,50,0.3,98,150,0,97,200"])
    proposal = proposal_of(crew, "elm", 2)
    if each(true, false) {
      _ = resolve(reviewer, "elm", 2, `{"upstream":"B"}`)
      expect verdicts(crew, "elm") == ["awaiting_manhole"]
      _ = reviewer.post("{proposal}/confirm", "")
    } else {
      _ = reviewer.post("{proposal}/confirm", "")
      expect verdicts(crew, "elm") == ["held"]
      _ = resolve(reviewer, "elm", 2, `{"upstream":"B"}`)
    }

    expect verdicts(crew, "elm") == ["accepted"]
  })
}

test "a choice gives way to a closer manhole" {
  on_the_street((crew, reviewer) => {
    register(reviewer, [beside_b])
    _ = upload(crew, "elm", [a_to_tie])
    register(reviewer, [("B3", "50", "0.3")])
    _ = resolve(reviewer, "elm", 2, `{"downstream":"B"}`)
    expect verdicts(crew, "elm") == ["accepted"]
    expect segment(crew, "elm", 2).text_at("downstream.manhole.id") == "B3"
  })
}

test "a later manhole that's just as close joins a tie, and can be chosen" {
  with_a_tie((crew, reviewer) => {
    register(reviewer, [("D", "50.3", "0")])
    wait(2s)
    expect tie_of(crew, "elm") == ["B", "C", "D"]
    expect resolve(reviewer, "elm", 2, `{"downstream":"D"}`).status() == 200
    wait(2s)
    expect_pipe_from_a(crew, "elm", 2, "D")
  })
}

test "a later manhole that's closer ends a tie, and one that's farther doesn't" {
  with_a_tie((crew, reviewer) => {
    register(reviewer, [("far", "50.4", "0")])
    wait(2s)
    expect tie_of(crew, "elm") == ["B", "C"]

    register(reviewer, [("D", "50.1", "0")])
    wait(2s)
    expect_pipe_from_a(crew, "elm", 2, "D")
    expect not segment(crew, "elm", 2).contains("reviewed_by")
  })
}

test "a confirmed manhole joins a tie too" {
  with_only_a((crew, reviewer) => {
    register(reviewer, [("B", "50.3", "0.1"), ("C", "50.3", "-0.1")])
    _ = upload(crew, "elm", [from_a_to("50", "0"), from_a_to("49.7", "0.1", id: "S2")])
    confirmed = reviewer.post("{proposal_of(crew, "elm", 3)}/confirm", "")
    expect confirmed.status() == 200
    expect verdicts(crew, "elm") == ["held", "accepted"]
    expect tie_of(crew, "elm") == [confirmed.text_at("id"), "B", "C"].sorted()
  })
}

test "a choice stands while the other end's tie takes in a manhole" {
  with_a_tie((crew, reviewer) => {
    register(reviewer, [("A2", "0", "0.6")])
    _ = upload(crew, "oak", ["S2,0,0.3,98.5,50,0,98.2,200"])
    expect resolve(reviewer, "oak", 2, `{"upstream":"A2"}`).status() == 200

    register(reviewer, [("A3", "0.3", "0.3"), ("D", "50.3", "0")])
    wait(2s)
    expect segment(crew, "oak").text_at("upstream.manhole.id") == "A2"
    expect segment(crew, "oak").int_at("downstream.tied.size") == 3
  })
}

test "a tie takes in a manhole by its own upload's tolerance" {
  with_a_tie((crew, reviewer) => {
    start(["SNAP_TOLERANCE={each("0.01", "20")}"])
    register(reviewer, [("D", "49.7", "0")])
    wait(2s)
    expect tie_of(crew, "elm") == ["B", "C", "D"]
  })
}

test "a tie doesn't wait for the elevation service to take in a manhole" {
  with_a_tie((crew, reviewer) => {
    set_peer("elevation", each(PeerResponse.down, PeerResponse.stall, PeerResponse.status(429)))
    for number in 0..10 {
      _ = upload(crew, "waiting-{number}", [from_a_to("50", "0.3")])
    }

    wait(1m)

    register(reviewer, [("D", "50.3", "0")])
    wait(1s)
    expect tie_of(crew, "elm") == ["B", "C", "D"]
  })
}

test "a tie that was saved out of date is snapped again when the service starts" {
  scenarios.run(main_or_old_release, settings: usual_settings().map(it => it[..]), () => {
    admin = log_in("admin")
    register(admin, [("A", "0", "0"), ("B", "50", "0.3"), ("C", "50", "-0.3"), ("D", "50.3", "0")])
    _ = upload(admin, "elm", [from_a_to("50", "0")])
    start(["OLD_RELEASE=yes"])
    wait(1s)

    start(["OLD_RELEASE=no"])
    wait(2s)
    expect tie_of(admin, "elm") == ["B", "C", "D"]
  })
}

test "a survey that meets a tie just as it grows lists the whole of it" {
  with_only_a((crew, reviewer) => {
    register(reviewer, [("B", "50", "0.3"), ("C", "50", "-0.3")])
    admin = log_in("admin")
    simulate(only: [], () => {
      _ = tasks.all(
        () => upload(crew, "elm", [from_a_to("50", "0")]),
        () => register(reviewer, [("D", "50.3", "0")]),
        () => register(admin, [("E", "49.7", "0")]),
      )
      wait(1s)
    })

    expect tie_of(crew, "elm") == ["B", "C", "D", "E"]
  })
}

test "when two reviewers settle a tie at once, one decides, and the segment follows" {
  on_the_street((crew, reviewer) => {
    register(reviewer, [beside_b])
    _ = upload(crew, "elm", [a_to_tie])
    admin = log_in("admin")
    (first, second) = simulate(
      only: [],
      () => tasks.all(
        () => resolve(reviewer, "elm", 2, `{"downstream":"B"}`).status(),
        () => resolve(admin, "elm", 2, `{"downstream":"B2"}`).status(),
      ),
    )

    expect (first, second) is (200, 409) | (409, 200)
    expect verdicts(crew, "elm") == ["accepted"]
    expect segment(crew, "elm", 2).text_at("downstream.manhole.id")
      == if first == 200 { "B" } else { "B2" }
  })
}

test "whatever fails, a tie takes in a manhole that was registered" {
  set_time_limit(5m)
  with_a_tie((crew, reviewer) => {
    simulate(() => {
      _ = post_manholes(reviewer, [("D", "50.3", "0")])
      wait(1s)
    })

    register(reviewer, [("D", "50.3", "0")])
    expect becomes_true(15m, () => tie_of(crew, "elm") == ["B", "C", "D"])
  })
}
