// Confirming and rejecting proposed manholes.
import tasks
import server/scenarios { Peers, becomes_true, start, wait }
import ./helpers/api { conflict_code, log_in, proposal_of, register, segment, upload, verdicts }
import ./helpers/city {
  c_to_new, expect_pipe_from_a, from_a_to, on_the_street, with_a_proposal, with_only_a,
}
import ./helpers/terrain { Terrain, sloping }

with scenarios, Peers = Terrain { height_at: sloping }

test "a confirmed manhole lets its segments be checked, and a rejected one rejects them" {
  on_the_street((crew, reviewer) => {
    _ = upload(crew, "elm", [c_to_new, "S4,150.2,0,97,200,0,96,200", "S5,0,0,98,150,0.1,97.9,200"])
    (first, second) = (proposal_of(crew, "elm", 2), proposal_of(crew, "elm", 3))
    expect reviewer.get(first).int_at("proposed_by.row") == 2
    expect crew.post("{first}/confirm", "").status() == 403
    expect verdicts(crew, "elm").all(verdict => verdict == "awaiting_manhole")

    expect reviewer.post("{first}/confirm", "").text_at("status") == "existing"
    expect verdicts(crew, "elm") == ["accepted", "awaiting_manhole", "too_flat"]
    expect reviewer.post("{second}/reject", "").text_at("status") == "rejected"
    expect verdicts(crew, "elm") == ["accepted", "manhole_rejected", "too_flat"]

    expect reviewer.post("{second}/confirm", "").status() == 409
    expect reviewer.post("/manholes/A/reject", "").status() == 409
    expect reviewer.post("/manholes/Z/reject", "").status() == 404

    // Later surveys snap to the confirmed one, and propose the rejected one afresh.
    _ = upload(crew, "oak", ["S6,100,0,98,150.5,0,97,200", "S7,150,0,97,200,0,96,200"])
    expect verdicts(crew, "oak") == ["conflicting", "awaiting_manhole"]
  })
}

test "a rejected proposal gives way to a manhole that was registered meanwhile" {
  on_the_street((crew, reviewer) => {
    _ = upload(crew, "elm", [c_to_new])
    register(reviewer, [("D", "150.1", "0")])
    _ = reviewer.post("{proposal_of(crew, "elm", 2)}/reject", "")
    expect verdicts(crew, "elm") == ["accepted"]
    expect segment(crew, "elm", 2).text_at("downstream.manhole.id") == "D"
  })
}

test "a proposal beside a manhole that was registered since can only be rejected" {
  with_only_a((crew, reviewer) => {
    _ = upload(crew, "elm", [from_a_to("50.1", "0")])
    proposal = proposal_of(crew, "elm", 2)
    register(reviewer, [("B", "50", "0")])

    refusal = reviewer.post("{proposal}/confirm", "")
    expect conflict_code(refusal) == "too_close" and refusal.text_at("message").contains("B")
    expect crew.get(proposal).text_at("status") == "proposed"
    expect verdicts(crew, "elm") == ["awaiting_manhole"]

    expect reviewer.post("{proposal}/reject", "").status() == 200
    wait(2s)
    expect_pipe_from_a(crew, "elm", 2, "B")
  })
}

test "a manhole that's exactly the tolerance from a proposal is too close" {
  with_only_a((crew, reviewer) => {
    _ = upload(crew, "elm", [from_a_to("50.1", "0")])
    x = each("50.6", "50.601")
    register(reviewer, [("B", x, "0")])

    reply = reviewer.post("{proposal_of(crew, "elm", 2)}/confirm", "")
    if x == "50.6" {
      expect conflict_code(reply) == "too_close"
    } else {
      expect reply.status() == 200
      wait(2s)
      expect_pipe_from_a(crew, "elm", 2, reply.text_at("id"))
    }
  })
}

test "a confirmation goes by the tolerance that's set now, and not the upload's" {
  with_only_a((crew, reviewer) => {
    _ = upload(crew, "elm", [from_a_to("50", "0"), from_a_to("60", "0")])
    register(reviewer, [("B", "50.7", "0"), ("C", "60.3", "0")])
    start(["SNAP_TOLERANCE=0.7"])
    expect conflict_code(reviewer.post("{proposal_of(crew, "elm", 2)}/confirm", "")) == "too_close"
    start(["SNAP_TOLERANCE=0.299"])
    expect reviewer.post("{proposal_of(crew, "elm", 3)}/confirm", "").status() == 200
  })
}

test "a refused confirmation names the nearest manhole, however its id is spelled" {
  with_only_a((crew, reviewer) => {
    _ = upload(crew, "elm", [from_a_to("50", "0")])
    id = each("MH-12/3", "Élm \"St\" 4\\5 \{id}", "N".repeat(100))
    register(reviewer, [("B", "49.7", "0"), (id, "50", "0.2"), ("Z", "50.3", "0")])
    expect reviewer.post("{proposal_of(crew, "elm", 2)}/confirm", "")
      .text_at("message")
      .contains(id)
  })
}

test "an end midway between two proposals is held once both are confirmed" {
  on_the_street((crew, reviewer) => {
    _ = upload(crew, "elm", [c_to_new, "S4,100,0,98,150,0.8,97,200", "S5,100,0,98,150,0.4,97,200"])
    _ = reviewer.post("{proposal_of(crew, "elm", 2)}/confirm", "")
    expect verdicts(crew, "elm") == ["accepted", "awaiting_manhole", "awaiting_manhole"]
    _ = reviewer.post("{proposal_of(crew, "elm", 3)}/confirm", "")
    expect verdicts(crew, "elm") == ["accepted", "accepted", "held"]
  })
}

test "an end also waits for a proposal that a later row makes" {
  on_the_street((crew, reviewer) => {
    _ = upload(crew, "elm", [c_to_new, "S4,100,0,98,150,0.4,97,200", "S5,100,0,98,150,0.8,97,200"])
    is_first_real = each(true, false)
    _ = reviewer.post(
      "{proposal_of(crew, "elm", 2)}/{if is_first_real { "confirm" } else { "reject" }}",
      "",
    )
    expect verdicts(crew, "elm")[1] == "awaiting_manhole"
    _ = reviewer.post("{proposal_of(crew, "elm", 4)}/confirm", "")
    expect verdicts(crew, "elm")[1] == if is_first_real { "held" } else { "accepted" }
  })
}

test "a segment with both ends at one proposal has no length" {
  on_the_street((crew, reviewer) => {
    _ = upload(crew, "elm", ["S1,150,0,98,150.3,0,97,200"])
    _ = reviewer.post("{proposal_of(crew, "elm", 2)}/confirm", "")
    expect verdicts(crew, "elm") == ["zero_length"]
  })
}

test "a level pipe proposes a manhole, and is too flat once that's confirmed" {
  with_a_proposal("98.5", (crew, reviewer, proposal) => {
    expect verdicts(crew, "first") == ["awaiting_manhole"]
    expect reviewer.post("{proposal}/confirm", "").status() == 200
    expect verdicts(crew, "first") == ["too_flat"]
  })
}

test "when two reviewers disagree at once, one decides, and the segment follows" {
  on_the_street((crew, reviewer) => {
    _ = upload(crew, "elm", [c_to_new])
    (proposal, admin) = (proposal_of(crew, "elm", 2), log_in("admin"))
    (confirmed, rejected) = simulate(
      only: [],
      () => tasks.all(
        () => reviewer.post("{proposal}/confirm", "").status(),
        () => admin.post("{proposal}/reject", "").status(),
      ),
    )

    expect (confirmed, rejected) is (200, 409) | (409, 200)
    expect verdicts(crew, "elm")[0]
      == if confirmed == 200 { "accepted" } else { "manhole_rejected" }
  })
}

test "a survey that meets a proposal just as it's decided isn't left waiting for it" {
  on_the_street((crew, reviewer) => {
    _ = upload(crew, "elm", [c_to_new])
    proposal = proposal_of(crew, "elm", 2)
    _ = simulate(
      only: [],
      () => tasks.all(
        () => upload(crew, "oak", ["S4,100,0,98,150.2,0,96,200"]),
        () => reviewer.post("{proposal}/confirm", ""),
      ),
    )

    expect (verdicts(crew, "elm") + verdicts(crew, "oak")).sorted() == ["accepted", "conflicting"]
  })
}

test "whatever fails, a confirmed manhole's segments go on" {
  set_time_limit(5m)
  on_the_street((crew, reviewer) => {
    _ = upload(crew, "elm", [c_to_new])
    confirm = "{proposal_of(crew, "elm", 2)}/confirm"
    first = simulate(() => {
      reply = reviewer.post(confirm, "")
      wait(1s)
      reply
    })

    again = reviewer.post(confirm, "").status()
    expect again == 409 or (again == 200 and first.end is not :status(200))
    expect becomes_true(15m, () => segment(crew, "elm", 2).text_at("status") == "accepted")
  })
}
