// What becomes of an upload's rows before any review.
import server/scenarios { Peers, kill, set_peer, start, wait }
import ./helpers/api { register, segment, upload, verdicts }
import ./helpers/city { a_to_b, a_to_north, a_to_tie, beside_b, far_north, on_the_street }
import ./helpers/terrain { Terrain, sloping }

with scenarios, Peers = Terrain { height_at: sloping }

test "each row is snapped, held, left for a new manhole or rejected" {
  on_the_street((crew, reviewer) => {
    register(reviewer, [beside_b])
    sent = upload(crew, "elm", [
      a_to_b,
      a_to_tie,
      "S3,100,0,98,150,0,97,200",
      "S4,300,0,97,350,0,97.001,200",
      "S5,300,0,98,350,0,97,8",
      "S6,300,0,deep,350,0,97,200",
    ])

    expect sent.int_at("counts.awaiting_elevation") == 1 and sent.int_at("counts.rejected") == 3
    expect segment(crew, "elm", 2).text_at("upstream.manhole.id") == "A"
    expect segment(crew, "elm", 2).text_at("downstream.manhole.id") == "B"
    expect segment(crew, "elm", 3).int_at("downstream.tied.size") == 2
    expect segment(crew, "elm", 4).text_at("status") == "awaiting_manhole"
    expect segment(crew, "elm", 5).text_at("reason") == "uphill"
    expect segment(crew, "elm", 6).text_at("reason") == "unknown_diameter"
    expect segment(crew, "elm", 7).text_at("detail").starts_with("upstream_invert must be")

    expect reviewer.get("/segments?status=held").text_at("segments.0.id") == "S2"
    expect crew.get("/uploads/elm/segments").int_at("segments.size") == 6
    expect crew.get("/manholes?status=proposed").int_at("manholes.size") == 1
  })
}

test "ends that meet share a proposal, but an existing manhole comes first" {
  on_the_street((crew, _) => {
    _ = upload(crew, "elm", [
      "S1,0,0,98,50.501,0,97,200",
      "S2,50.9,0.1,97,100,0,96,200",
      "S3,50.5,0,97,100,0,96,200",
    ])

    proposal = segment(crew, "elm", 2).text_at("downstream.proposed.0.id")
    expect segment(crew, "elm", 3).text_at("upstream.proposed.0.id") == proposal
    expect segment(crew, "elm", 4).text_at("upstream.manhole.id") == "B"
  })
}

test "a snapped segment is checked against the ground at its own manholes" {
  on_the_street((crew, reviewer) => {
    register(reviewer, [far_north])
    _ = upload(crew, "elm", [
      "S1,0.3,0.4,99,50,0,98.8,200",
      "S2,0,0,99.001,50,0,98.8,200",
      "S3,0,0,99,50,0,98.801,200",
      "S4,0,0,99,50,0,98.801,250",
      "S5,0,0,99,50,0,98.951,900",
      "S6,0,0,99,50,0,98.95,900",
      "S7,0,0,99,0.2,0,98,200",
      a_to_north,
    ])

    expect verdicts(crew, "elm") == [
      "accepted", "too_shallow", "too_flat", "conflicting", "too_shallow", "conflicting",
      "zero_length", "no_ground",
    ]
    expect segment(crew, "elm", 2).json_at("downstream.ground") == "99.950"
    expect segment(crew, "elm", 6).contains("downstream invert must be 1.000 m or more below")
    expect crew.get("/segments?status=accepted").int_at("segments.size") == 1
  })
}

test "a file that's mended and sent again doesn't double its pipes" {
  on_the_street((crew, _) => {
    _ = upload(crew, "elm", [a_to_b, a_to_b])
    expect verdicts(crew, "elm") == ["accepted", "duplicate"]

    _ = upload(crew, "elm-2", [a_to_b, a_to_b.replace("S1", "its twin")])
    expect verdicts(crew, "elm-2") == ["duplicate", "conflicting"]
  })
}

test "a manhole that's added while the ground is being fetched still counts" {
  on_the_street((crew, reviewer) => {
    set_peer("elevation", :slow(500ms))
    _ = upload(crew, "elm", [a_to_tie, "S3,0,0,98.5,50,0.4,98.2,200"])
    wait(100ms)
    register(reviewer, [beside_b])
    expect verdicts(crew, "elm") == ["held", "accepted"]
    expect segment(crew, "elm", 3).text_at("downstream.manhole.id") == "B2"
  })
}

test "the standards come from settings, as they were at the upload" {
  on_the_street((crew, _) => {
    rows: [Str] = ["S1,0.6,0,98,50,0,97,200", "S2,0,0,99.5,50,0,99,200", "S3,0,0,98,50,0,97.9,200"]
    set_peer("elevation", :down)
    _ = upload(crew, "elm", rows)
    kill()
    set_peer("elevation", :ok)
    start(["SNAP_TOLERANCE=0.6", "REQUIRED_COVER=0.5", "MIN_SLOPES=200:0.2"])
    _ = upload(crew, "oak", rows)
    wait(10s)
    expect verdicts(crew, "elm") == ["awaiting_manhole", "too_shallow", "too_flat"]
    expect verdicts(crew, "oak") == ["accepted", "conflicting", "conflicting"]
  })
}
