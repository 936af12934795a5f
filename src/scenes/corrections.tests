// Confirming a proposed manhole at a corrected position.
import tasks
import server/scenarios { Peers, Reply, becomes_true, kill, start, wait }
import ../geometry { Point }
import ./helpers/api {
  accepted_rows, confirm_at, conflict_code, conflicts, link, log_in, proposal_of, register, segment,
  sheet_of, tie_of, upload, verdicts,
}
import ./helpers/city { from_a_to, s1_at, with_a_proposal, with_only_a }
import ./helpers/terrain { Terrain, sloping }

with scenarios, Peers = Terrain { height_at: sloping }

// The x and y of a reply, or of the field that has this prefix.
fn position(reply: Reply, prefix: Str = "") -> Text {
  "{reply.json_at("{prefix}x")} {reply.json_at("{prefix}y")}"
}

// The ground is at 99.1 m at (50.2, 0), and at 100 m everywhere else.
fn dipped(point: Point) -> Text {
  if point == Point { x: 50.2, y: 0 } { "99.1" } else { "100" }
}

test "a proposal is confirmed at a corrected position, and stays there" {
  with_a_proposal("98.2", (crew, reviewer, proposal) => {
    confirmed = confirm_at(reviewer, proposal, "50.2", "0.1")
    id = confirmed.text_at("id")
    expect confirmed.status() == 200 and proposal == "/manholes/{id}"
    expect confirmed.text_at("status") == "existing" and position(confirmed) == "50.200 0.100"
    expect confirmed.json_at("proposed_at") == `{"x":50.000,"y":0.000}`
    expect confirmed.json_at("proposed_by") == link(("first", 2))

    expect verdicts(crew, "first") == ["accepted"]
    pipe = segment(crew, "first")
    expect position(pipe, "downstream.") == "50.000 0.000"
    expect pipe.json_at("downstream.manhole") == "\{\"id\":\"{id}\",\"x\":50.200,\"y\":0.100}"

    kill()
    start([])
    expect conflict_code(confirm_at(reviewer, proposal, "50")) == "decided"
    expect conflict_code(confirm_at(reviewer, "/manholes/A", "0.1")) == "decided"
    (a, all) = (crew.get("/manholes/A"), crew.get("/manholes").body)
    expect crew.get(proposal).body == confirmed.body and all.contains(confirmed.body)
    expect position(a) == "0.000 0.000" and not a.contains("proposed_at") and all.contains(a.body)
  })
}

test "a correction can make a pipe too flat, and its manhole exists all the same" {
  with_a_proposal("98.3", (crew, reviewer, proposal) => {
    expect confirm_at(reviewer, proposal, "50.2").status() == 200
    expect verdicts(crew, "first") == ["too_flat"]
    expect crew.get(proposal).text_at("status") == "existing"
  })
}

test "a confirmation with no position, or with the proposal's own, corrects nothing" {
  with_a_proposal("98.3", (crew, reviewer, proposal) => {
    body = each("", `{}`, `{"x":50,"y":0}`, `{"x":50.000,"y":-0.0}`)
    confirmed = reviewer.post("{proposal}/confirm", body)
    expect position(confirmed) == "50.000 0.000" and not confirmed.contains("proposed_at")
    expect verdicts(crew, "first") == ["accepted"]
  })
}

test "a correction can make a pipe steep enough" {
  with_a_proposal("98.301", (crew, reviewer, proposal) => {
    (body, verdict) = each(("", "too_flat"), (`{"x":49.7,"y":0}`, "accepted"))
    expect reviewer.post("{proposal}/confirm", body).status() == 200
    expect verdicts(crew, "first") == [verdict]
  })
}

test "the ground is fetched at the corrected position" with Peers = Terrain { height_at: dipped } {
  with_a_proposal("98.2", (crew, reviewer, proposal) => {
    _ = confirm_at(reviewer, proposal, "50.2")
    expect verdicts(crew, "first") == ["too_shallow"]
  })
}

test "each segment that waited for a proposal goes to its corrected position" {
  with_a_proposal("98.2", (crew, reviewer, proposal) => {
    _ = upload(crew, "next", ["S2,50.3,0,98.2,100,0,97.9,200"])
    expect verdicts(crew, "next") == ["awaiting_manhole"]
    id = confirm_at(reviewer, proposal, "50.15").text_at("id")
    for (name, side) in [("first", "downstream"), ("next", "upstream")] {
      expect verdicts(crew, name) == ["accepted"]
      pipe = segment(crew, name)
      expect pipe.text_at("{side}.manhole.id") == id
      expect position(pipe, "{side}.manhole.") == "50.150 0.000"
    }
  })
}

test "a later survey snaps to the corrected position, and not to the proposed one" {
  with_a_proposal("98.2", (crew, reviewer, proposal) => {
    _ = confirm_at(reviewer, proposal, "50.4")
    expect verdicts(crew, "first") == ["accepted"]
    _ = upload(crew, "again", ["S1,0,0,98.51,50.8,0,98.2,200"])
    expect verdicts(crew, "again") == ["conflicting"] and conflicts(crew, "again") == ["first/2"]
    expect crew.get("/manholes?status=proposed").int_at("manholes.size") == 0

    _ = upload(crew, "elm", [from_a_to("49.8", "0")])
    expect verdicts(crew, "elm") == ["awaiting_manhole"]
  })
}

test "a bad correction, or a crew's, changes nothing" {
  with_a_proposal("98.2", (crew, reviewer, proposal) => {
    bodies = [
      `{"x":50.2}`,
      `{"y":0}`,
      `{"x":"east","y":0}`,
      `{"x":50.0001,"y":0}`,
      `{"x":1e9,"y":0}`,
      `{"x":null,"y":null}`,
      `{"x":50.2,"y":null}`,
      `{"X":50.2,"Y":0}`,
      `{"x":50.2,"y":0`,
      `null`,
      `[50.2,0]`,
    ]

    for body in bodies {
      expect reviewer.post("{proposal}/confirm", body).status() == 400
    }

    expect confirm_at(crew, proposal, "50.2").status() == 403
    expect confirm_at(reviewer, "/manholes/Z", "50.2").status() == 404

    expect verdicts(crew, "first") == ["awaiting_manhole"]
    shown = crew.get(proposal)
    expect shown.text_at("status") == "proposed" and position(shown) == "50.000 0.000"

    _ = reviewer.post("{proposal}/reject", "")
    expect conflict_code(confirm_at(reviewer, proposal, "50.2")) == "decided"
    expect position(crew.get(proposal)) == "50.000 0.000"
  })
}

test "it's the corrected position that has to be clear of other manholes" {
  with_a_proposal("98.2", (crew, reviewer, proposal) => {
    register(reviewer, [("C", each("50.4", "50.7"), "0"), ("D", "55", "0")])
    (before, x) = (crew.get(proposal).body, each("50.2", "54.5"))
    refusal = confirm_at(reviewer, proposal, x)
    expect conflict_code(refusal) == "too_close"
    expect refusal.text_at("message").words().has(if x == "50.2" { "C" } else { "D" })
    expect crew.get(proposal).body == before

    id = confirm_at(reviewer, proposal, "49.899").text_at("id")
    expect verdicts(crew, "first") == ["accepted"]
    expect segment(crew, "first").text_at("downstream.manhole.id") == id
  })
}

test "a correction that's too close is blamed, and not its proposal" {
  with_a_proposal("98.2", (crew, reviewer, proposal) => {
    register(reviewer, [("E", "54", "0")])
    before = crew.get(proposal).body
    refusal = confirm_at(reviewer, proposal, "53.5")
    expect conflict_code(refusal) == "too_close"
    expect refusal.text_at("message")
      == "the manhole E is within the tolerance of the corrected position"
    expect crew.get(proposal).body == before and verdicts(crew, "first") == ["awaiting_manhole"]
  })
}

test "a manhole joins a tie that's near its corrected position" {
  with_only_a((crew, reviewer) => {
    register(reviewer, [("B", "50.3", "0.1"), ("C", "50.3", "-0.1")])
    _ = upload(crew, "elm", [from_a_to("50", "0"), from_a_to("49.4", "0.1", id: "S2")])
    confirmed = confirm_at(reviewer, proposal_of(crew, "elm", 3), "49.7", "0.1")
    expect verdicts(crew, "elm") == ["held", "accepted"]
    expect tie_of(crew, "elm") == [confirmed.text_at("id"), "B", "C"].sorted()
  })
}

test "an end doesn't follow its manhole beyond the tolerance, and its crew is told why" {
  with_a_proposal("98.2", (crew, reviewer, proposal) => {
    _ = upload(crew, "next", ["S2,50.3,0,98.2,100,0,97.9,200"])
    (x, verdict) = each(("49.8", "accepted"), ("49.799", "manhole_moved"))
    id = confirm_at(reviewer, proposal, x).text_at("id")
    expect verdicts(crew, "first") == ["accepted"] and verdicts(crew, "next") == [verdict]
    if verdict == "manhole_moved" {
      expect sheet_of(crew, "next").contains(
        "manhole_moved,\"A reviewer confirmed the manhole {id} at (49.799, 0.000), "
          + "which is beyond the tolerance of the upstream end.\""
      )
    }
  })
}

test "a manhole can be corrected by up to 5 m" {
  with_a_proposal("98.2", (crew, reviewer, proposal) => {
    before = crew.get(proposal).body
    for (x, y) in [("502", "0"), ("53", "4.001"), ("0.2", "0"), ("-100000000", "100000000")] {
      expect conflict_code(confirm_at(reviewer, proposal, x, y)) == "too_far"
    }

    expect crew.get(proposal).body == before and verdicts(crew, "first") == ["awaiting_manhole"]

    expect confirm_at(reviewer, proposal, "53", "4").status() == 200
    expect verdicts(crew, "first") == ["manhole_moved"]
    expect segment(crew, "first").text_at("detail").ends_with("the downstream end.")
    expect conflict_code(confirm_at(reviewer, proposal, "502")) == "decided"
  })
}

test "a correction may go as far as the tolerance that's set now, if that's larger" {
  with_only_a((crew, reviewer) => {
    start(["SNAP_TOLERANCE=10"])
    _ = upload(crew, "elm", [s1_at("98.5")])
    proposal = proposal_of(crew, "elm", 2)
    refusal = confirm_at(reviewer, proposal, "60.001")
    expect conflict_code(refusal) == "too_far" and refusal.contains("at most 10.000 m")
    start(["SNAP_TOLERANCE=9.999"])
    expect conflict_code(confirm_at(reviewer, proposal, "60")) == "too_far"
    start(["SNAP_TOLERANCE=10"])
    expect confirm_at(reviewer, proposal, "60").status() == 200
    expect verdicts(crew, "elm") == ["accepted"]
  })
}

test "an end whose proposal is moved away takes another manhole in its reach" {
  with_only_a((crew, reviewer) => {
    _ = upload(crew, "elm", [from_a_to("50", "0"), from_a_to("50.4", "0"), from_a_to("50.8", "0")])
    (moved, other) = (proposal_of(crew, "elm", 2), proposal_of(crew, "elm", 4))
    _ = confirm_at(reviewer, moved, "49.6")
    expect verdicts(crew, "elm") == ["accepted", "awaiting_manhole", "awaiting_manhole"]

    (decision, verdict) = each(("confirm", "accepted"), ("reject", "manhole_rejected"))
    _ = reviewer.post("{other}/{decision}", "")
    expect verdicts(crew, "elm")[1] == verdict
  })
}

test "when two reviewers correct a proposal at once, one does, and the pipe follows" {
  with_a_proposal("98.2", (crew, reviewer, proposal) => {
    admin = log_in("admin")
    (one, other) = simulate(
      only: [],
      () => tasks.all(
        () => confirm_at(reviewer, proposal, "50.2"),
        () => confirm_at(admin, proposal, "49.8"),
      ),
    )

    (winner, loser) = if one.status() == 200 { (one, other) } else { (other, one) }
    expect conflict_code(loser) == "decided" and crew.get(proposal).body == winner.body
    expect verdicts(crew, "first") == ["accepted"]
    expect position(segment(crew, "first"), "downstream.manhole.") == position(winner)
  })
}

test "whatever fails, a corrected manhole's segments are checked where it is" {
  set_time_limit(5m)
  with_a_proposal("98.301", (crew, reviewer, proposal) => {
    first = simulate(() => {
      reply = confirm_at(reviewer, proposal, "49.7")
      wait(1s)
      reply
    })

    again = confirm_at(reviewer, proposal, "49.7").status()
    expect again == 409 or (again == 200 and first.end is not :status(200))
    expect becomes_true(15m, () => accepted_rows(crew) == ["first/2"])
    expect position(crew.get(proposal), "proposed_at.") == "50.000 0.000"
  })
}
