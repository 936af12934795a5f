// The background job that takes pending segments further. It's saved with the change that calls
// for it, so a crash or an outage of the elevation service only delays a segment.
import json { Json }
import settings
import server/http
import server/jobs
import server/saved_state { Tx }
import ./elevation { Grounds }
import ./geometry { Point }
import ./network
import ./segment { SegmentKey }
import ./state { State, database }

const batch_size = 100

data Batch { segments: List<SegmentKey> }
Batch is Json { is_saved = true }

data Checks {}

Checks is jobs.Queue {
  name = "checks"
  Value = Batch
}

pub fn add_job(edit router: http.Router<Text>) {
  options = jobs.Options { give_up: :not_ever }
  router.background(() => Checks {}.run(database, :one_peer, fetch_grounds, save, options))
}

// Uploads take turns, so a large one doesn't hold up the others.
pub fn schedule(edit tx: Tx, keys: [SegmentKey]) {
  for in_upload in keys.chunks_by(key => key.0[..]) {
    for batch in in_upload.chunks(batch_size) {
      Checks {}.add(edit tx, batch[0].0, Batch { segments: copy batch })
    }
  }
}

// The ground is asked for afresh for each batch, since streets get regraded.
fn fetch_grounds(job: jobs.Job<Batch>) -> Grounds {
  points = points_to_measure(database.state(), job.value.segments)
  if points.is_empty() { return Grounds.empty() }
  settings.Given<elevation.Service>.get().ground_at(points)
}

fn points_to_measure(state: State, keys: [SegmentKey]) -> List<Point> {
  // A segment whose manhole was left out would be queued again for ever.
  claim every key in keys { are_manholes_among(state, key, result) }

  var points = List<Point>()
  for done, key in keys {
    invariant every earlier in keys[..done] { are_manholes_among(state, earlier, points) }

    saved = state.segments.get(key) else panic("a segment is never removed")
    :pending(pending) = saved.outcome else continue
    (from, to) = pending.manholes() else continue
    points.push_unique(from.at)
    points.push_unique(to.at)
  }

  points
}

spec fn are_manholes_among(state: State, key: SegmentKey, points: [Point]) -> Bool {
  some(:pending(pending)) = state.segments.row(key)?.outcome else return true
  (from, to) = pending.manholes() else return true
  points.has(from.at) and points.has(to.at)
}

// A segment may have reached other manholes since the call, and then it needs another.
fn save(edit state: State, edit tx: Tx, batch: Batch, grounds: Grounds) {
  var unmeasured = List<SegmentKey>()
  for key in batch.segments {
    if network.advance(edit state, key, grounds) is :awaiting_elevation { unmeasured.push(key) }
  }

  schedule(edit tx, unmeasured)
}
