// Compares what the server shows with what the model holds.
import csv
import json
import server/scenarios { TestClient }
import ../geometry { Meters, Point }
import ../scenes/helpers/api { statuses }
import ./model { Entry, Hole, Model }

pub data SeenSite is json.Json { id: Text, x: Meters, y: Meters, proposed_at: Point? = none }
data SeenManholes is json.Json { manholes: List<SeenSite> }

pub data SeenEnd is json.Json {
  x: Meters,
  y: Meters,
  invert: Meters,
  manhole: SeenSite? = none,
  ground: Meters? = none,
  tied: Set<SeenSite> = Set(),
  proposed: Set<SeenSite> = Set(),
}

pub data SeenConflict is json.Json {
  upload: Text,
  row: Int,
  id: Text,
  diameter_mm: Int,
  upstream_invert: Meters,
  downstream_invert: Meters,
}

pub data SeenLink is json.Json { upload: Text, row: Int }

fn SeenLink.key(self) -> (Text, Int) { (@upload, @row) }

pub data SeenSegment is json.Json {
  upload: Text,
  row: Int,
  status: Text,
  diameter_mm: Int?,
  upstream: SeenEnd?,
  downstream: SeenEnd?,
  conflicts: List<SeenConflict>?,
  replaces: SeenLink?,
  replaced_by: SeenLink?,
  reason: Text?,
  detail: Text = "",
}

data SeenSegments is json.Json { segments: List<SeenSegment> }

pub fn seen_manholes(client: TestClient, status: Str) -> List<SeenSite> {
  reply = client.get("/manholes?status={status}&limit=1000")
  (json.try_decode<SeenManholes>(reply.body) else panic("that isn't a list of manholes")).manholes
}

pub fn seen_segments(client: TestClient, status: Str) -> List<SeenSegment> {
  reply = client.get("/segments?status={status}&limit=1000")
  (json.try_decode<SeenSegments>(reply.body) else panic("that isn't a list of segments")).segments
}

pub fn SeenSegment.shows(self, entry: Entry) -> Bool {
  @upload == entry.upload and @row == entry.row
}

fn in_meters(steps: Int) -> Meters { Meters.units(steps * 250) }

fn site_of(hole: Hole) -> SeenSite {
  SeenSite { id: hole.id, x: in_meters(hole.spot.x), y: in_meters(hole.spot.y) }
}

fn record_of(hole: Hole) -> SeenSite {
  proposed_at = hole.proposed_at.map(spot => Point { x: in_meters(spot.x), y: in_meters(spot.y) })
  SeenSite { ..site_of(hole), proposed_at }
}

fn end_of(entry: Entry, side: Int) -> SeenEnd {
  (end, invert) = (entry.ends[side], entry.sketch.top - side * entry.sketch.fall)
  surveyed = SeenEnd {
    x: in_meters(end.spot.x),
    y: in_meters(end.spot.y),
    invert: in_meters(invert),
  }

  if end.is_proposed {
    return SeenEnd { ..surveyed, proposed: Set.of(end.holes.map(site_of)) }
  }

  if end.is_tied() {
    return SeenEnd { ..surveyed, tied: Set.of(end.holes.map(site_of)) }
  }

  level = if entry.verdict is :waiting { none } else { model.ground(end.holes[0].spot) }
  SeenEnd { ..surveyed, manhole: site_of(end.holes[0]), ground: level.map(in_meters) }
}

fn conflict_of(entry: Entry) -> SeenConflict {
  sketch = entry.sketch
  SeenConflict {
    upload: entry.upload,
    row: entry.row,
    id: sketch.id(),
    diameter_mm: sketch.bore.cell.to_int() else panic("a pipe has a diameter"),
    upstream_invert: in_meters(sketch.top),
    downstream_invert: in_meters(sketch.top - sketch.fall),
  }
}

pub fn expect_agreement(client: TestClient, plain: Model) {
  for status in ["existing", "proposed", "rejected"] {
    wanted = plain.holes.filter(hole => hole.status == status).map(record_of)
    expect seen_manholes(client, status) == wanted.sorted_by(site => site.id[..])
  }

  segments =
    statuses.flat_map(status => seen_segments(client, status)) + seen_segments(client, "rejected")
  expect segments.size == plain.entries.size
  for entry in plain.entries {
    seen = segments.first_where(seen => seen.shows(entry)) else panic("a row was lost")
    expect (seen.reason else seen.status) == entry.status()
    if entry.verdict is :rejected(_, mention) {
      expect seen.detail.contains(mention)
    } else {
      expect seen.diameter_mm == entry.sketch.bore.cell.to_int()
      expect seen.upstream == end_of(entry, 0) and seen.downstream == end_of(entry, 1)
    }

    successor = if entry.verdict is :superseded(key) { some(key) } else { none }
    expect seen.replaces?.key() == entry.replaces and seen.replaced_by?.key() == successor
    if entry.verdict is :conflicting {
      conflicts = plain.conflicts_of(entry).map(conflict_of)
      expect seen.conflicts == conflicts.sorted_by(it => (it.upload[..], it.row))
    } else {
      expect seen.conflicts is none
    }
  }
}

// `entries` are all of one upload's.
pub fn expect_downloads(client: TestClient, plain: Model, entries: [Entry]) {
  path = "/uploads/{entries[0].upload}"
  expect plain.files.get(entries[0].upload) == client.get("{path}/file").body

  rejected = entries.filter(entry => entry.verdict is :rejected(_, _))
  sheet = csv.rows(client.get("{path}/rejected.csv").body, ',') catch _ { panic("that isn't CSV") }
  expect sheet[1..].map(cells => cells[..cells.size - 1].join(","))
    == rejected.map(entry => "{entry.row},{entry.sketch.line()},{entry.status()}")

  summary = client.get(path)
  expect summary.int_at("counts.rejected") == rejected.size
  for status in statuses {
    expect summary.int_at("counts.{status}") == entries.count(entry => entry.status() == status)
  }
}
