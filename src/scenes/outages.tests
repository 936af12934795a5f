// An elevation service that's down, or fails some of its calls.
import server/scenarios {
  PeerResponse, Peers, TestClient, becomes_true, checkpoint, power_loss, set_peer, start, wait,
}
import ../main { with_server }
import ./helpers/api { NewManhole, log_in, register, upload, verdicts }
import ./helpers/city { a_to_b, a_to_north, b_to_c, far_north, on_the_street }
import ./helpers/terrain { Failure, MaxPoints, Terrain, sloping }

with scenarios, Peers = Terrain { height_at: sloping }

// Uploads a pipe from A to a manhole of its own for each item, which says whether the service
// refuses that manhole.
fn expect_only_refused_to_wait(are_refused: [Bool]) {
  on_the_street((crew, reviewer) => {
    var manholes = List<NewManhole>(), rows = List<Text>()
    for index, is_refused in are_refused {
      (x, y) = (index * 2, if is_refused { 1001 } else { 50 })
      manholes.push(("M{index}", "{x}", "{y}"))
      rows.push("S,0,0,99,{x},{y},90,200")
    }

    register(reviewer, manholes)
    _ = upload(crew, "elm", rows.map(row => row[..]))
    wait(10m)
    wanted = are_refused.map(it => Text(if it { "awaiting_elevation" } else { "accepted" }))
    expect verdicts(crew, "elm") == wanted
  })
}

type FewRows = List<Bool> where 1 <= it.size <= 8

// The upload `elm` has this many pipes, each from one manhole to the next, where number i is at
// (50i, 0).
fn along_a_trunk(size: Size, scene: fn(TestClient)) {
  with_server(() => {
    admin = log_in("admin")
    manholes: List<NewManhole> = List.filled_by(size + 1, i => ("M{i}", "{50 * i}", "0"))
    for some_of_them in manholes.chunks(10_000) { register(admin, some_of_them) }

    rows = List.filled_by(size, i => Text("S{i},{50 * i},0,98.5,{50 * i + 50},0,98.2,200"))
    expect upload(admin, "elm", rows.map(row => row[..])).status() == 201
    scene(admin)
  })
}

// These many manholes in a row fail, as where a service lacks a piece of its map.
data Stretch { first: u8, size: u8 }

// They end before the 600th manhole, so the service doesn't fail every call.
fn manholes_in(stretches: [Stretch]) -> Set<Int> {
  Set.of(stretches.flat_map(stretch => List.filled_by(stretch.size, i => i + stretch.first)))
}

test "segments wait out a long outage of the elevation service" {
  on_the_street((crew, _) => {
    set_peer("elevation", :status(each(503, 404)))
    expect upload(crew, "elm", [a_to_b]).status() == 201
    wait(120h, jumps: 10)
    power_loss()
    start([])
    expect verdicts(crew, "elm") == ["awaiting_elevation"]

    set_peer("elevation", :ok)
    wait(15m, jumps: 10)
    expect verdicts(crew, "elm") == ["accepted"]
  })
}

test "an outage doesn't split a batch" {
  on_the_street((crew, _) => {
    set_peer(
      "elevation",
      each(PeerResponse.down, PeerResponse.status(429), PeerResponse.status(503)),
    )
    _ = upload(crew, "elm", [a_to_b, a_to_b])
    wait(5m)

    since = checkpoint()
    set_peer("elevation", :ok)
    wait(10m)
    expect verdicts(crew, "elm") == ["accepted", "duplicate"]
    expect since.outgoing_calls("POST").size == 1
  })
}

test "a point that the elevation service refuses doesn't hold up the next row"
    with Peers = Terrain { gap: :far_north, failure: :status(400) } {
  on_the_street((crew, reviewer) => {
    register(reviewer, [far_north])
    _ = upload(crew, "elm", [a_to_north, a_to_b])
    wait(1m)
    expect verdicts(crew, "elm") == ["awaiting_elevation", "accepted"]
  })
}

test "a call that hangs for the whole of its try is still split"
    with Peers = Terrain { gap: :far_north, failure: :stalls, stall_ms: 70_000 } {
  expect_only_refused_to_wait([true, false])
}

test "a segment waits for the ground only if the service won't give its own" (
  are_refused: FewRows,
  failure: Failure,
  max_points: MaxPoints,
) with Peers = Terrain { gap: :far_north, failure, max_points } {
  set_time_limit(5m)
  expect_only_refused_to_wait(are_refused)
}

test "refused points are found among full batches"
    with Peers = Terrain { gap: :far_north, failure: :status(400) } {
  expect_only_refused_to_wait(List.filled_by(150, index => index is 0 | 37 | 38 | 149))
}

test "a full file's sound segments are accepted within a minute, though 1% of its manholes fail"
    with Peers = Terrain { gap: :manholes(Set.of(List.filled_by(100, i => 100 * i + 50))) } {
  set_time_limit(5m)
  along_a_trunk(10_000, admin => {
    wait(1m)
    summary = admin.get("/uploads/elm")
    expect summary.int_at("counts.accepted") == 9_800
    expect summary.int_at("counts.awaiting_elevation") == 200
  })
}

test "whichever manholes fail, the other segments are accepted within a minute" (
  stretches: [Stretch; 3],
) with Peers = Terrain { gap: :manholes(manholes_in(stretches)) } {
  set_time_limit(5m)
  failing = manholes_in(stretches)
  sound = List.filled_by(600, i => i).count(i => not (failing.has(i) or failing.has(i + 1)))
  along_a_trunk(600, admin => {
    expect becomes_true(1m, () => admin.get("/uploads/elm").int_at("counts.accepted") == sound)
  })
}

test "a service that fails every call isn't flooded"
    with Peers = Terrain { gap: :manholes(Set.of(List.filled_by(10_001, i => i))) } {
  set_time_limit(5m)
  along_a_trunk(10_000, admin => {
    wait(5m)
    expect admin.get("/uploads/elm").int_at("counts.awaiting_elevation") == 10_000
    expect Peers.call_count <= 10_000
  })
}

test "a service that goes from failing some calls to failing all isn't flooded"
    with Peers = Terrain { gap: :manholes(Set.of(List.filled_by(50, i => 200 * i + 50))) } {
  set_time_limit(5m)
  along_a_trunk(10_000, admin => {
    set_peer("elevation", :slow(100ms))
    expect becomes_true(1m, () => admin.get("/uploads/elm").int_at("counts.accepted") > 0)
    Peers.set_gap(:manholes(Set.of(List.filled_by(10_001, i => i))))
    set_peer("elevation", :ok)

    wait(5m)
    expect admin.get("/uploads/elm").int_at("counts.awaiting_elevation") >= 5_000
    expect Peers.call_count <= 10_000
  })
}

test "whatever fails, a segment goes on once the service answers for its manhole"
    with Peers = Terrain { gap: :manholes(Set.of([2])) } {
  set_time_limit(5m)
  on_the_street((crew, _) => {
    rows: [Str] = [a_to_b, b_to_c]
    simulate(() => {
      _ = upload(crew, "elm", rows)
      wait(1s)
    })

    _ = upload(crew, "elm", rows)
    expect becomes_true(15m, () => verdicts(crew, "elm") == ["accepted", "awaiting_elevation"])
    Peers.set_gap(:nowhere)
    expect becomes_true(15m, () => verdicts(crew, "elm") == ["accepted", "accepted"])
  })
}
