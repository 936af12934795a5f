// A reviewer's rejection of a waiting segment.
import tasks
import server/scenarios { Peers, set_peer, wait }
import ./helpers/api {
  conflict_code, log_in, proposal_of, register, reject, resolve, segment, sheet_of, upload,
  verdicts,
}
import ./helpers/city {
  a_to_tie, b_to_c, beside_b, c_to_new, from_a_to, on_the_street, with_only_a,
}
import ./helpers/terrain { Terrain, sloping }

with scenarios, Peers = Terrain { height_at: sloping }

test "a reviewer can reject a held segment" {
  on_the_street((crew, reviewer) => {
    register(reviewer, [beside_b])
    _ = upload(crew, "elm", [a_to_tie, c_to_new])
    expect reject(crew, "elm", 2).status() == 403
    expect reject(reviewer, "elm", 2).status() == 200
    expect verdicts(crew, "elm") == ["by_reviewer", "awaiting_manhole"]
    expect segment(crew, "elm", 2).text_at("detail") == "Survey it again."
  })
}

test "a reviewer can end the wait for a point that the elevation service always fails"
    with Peers = Terrain { gap: :manholes(Set.of([2])) } {
  on_the_street((crew, reviewer) => {
    _ = upload(crew, "elm", [from_a_to("50", "0"), b_to_c])
    wait(1m)
    expect verdicts(crew, "elm") == ["accepted", "awaiting_elevation"]
    expect conflict_code(resolve(reviewer, "elm", 3, `{"downstream":"C"}`)) == "not_held"
    expect reject(crew, "elm", 3).status() == 403
    expect reject(reviewer, "elm", 3, note: " ").status() == 400
    expect reject(reviewer, "elm", 3, note: "outside the area").status() == 200
    expect sheet_of(crew, "elm")
      .contains("3,S2,50,0,98.2,100,0,97.9,200,by_reviewer,outside the area")

    calls = Peers.call_count
    Peers.set_gap(:nowhere)
    wait(30m)
    expect verdicts(crew, "elm") == ["accepted", "by_reviewer"]
    expect Peers.call_count == calls
    for row in [2, 3] {
      expect conflict_code(reject(reviewer, "elm", row)) == "decided"
      expect conflict_code(resolve(reviewer, "elm", row, `{"downstream":"B"}`)) == "not_held"
    }
  })
}

test "a segment that's rejected while it awaits a manhole leaves its proposal open" {
  with_only_a((crew, reviewer) => {
    _ = upload(crew, "elm", [from_a_to("50", "0")])
    proposal = proposal_of(crew, "elm", 2)
    expect conflict_code(resolve(reviewer, "elm", 2, `{"downstream":"A"}`)) == "not_held"
    expect reject(reviewer, "elm", 2).status() == 200
    expect crew.get(proposal).text_at("status") == "proposed"
    expect reviewer.post("{proposal}/confirm", "").status() == 200
    expect verdicts(crew, "elm") == ["by_reviewer"]
  })
}

test "when a rejection meets the segment's own check, one decides, and the reply says which" {
  on_the_street((crew, reviewer) => {
    _ = upload(crew, "elm", [c_to_new])
    (proposal, admin) = (proposal_of(crew, "elm", 2), log_in("admin"))

    // It isn't called if the rejection is first.
    set_peer("elevation", :slow(500ms), optional: true)
    delay = each(0ms, 250ms, 1s)
    (_, reply) = simulate(
      only: [],
      () => tasks.all(
        () => admin.post("{proposal}/confirm", ""),
        () => {
          wait(delay)
          reject(reviewer, "elm", 2)
        },
      ),
    )

    if reply.status() == 200 {
      expect verdicts(crew, "elm") == ["by_reviewer"]
    } else {
      expect conflict_code(reply) == "decided" and verdicts(crew, "elm") == ["accepted"]
    }
  })
}
