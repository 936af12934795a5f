// The background job that takes pending segments further. It's saved with the change that calls
// for it, so a crash or an outage of the elevation service only delays a segment.
import json { Json }
import settings
import server/http
import server/jobs
import server/saved_state { Tx }
import ./elevation
import ./network { Grounds }
import ./segment { SegmentKey }
import ./snapping { Site }
import ./state { State, database }

const batch_size = 100

data Batch { segments: List<SegmentKey> }
Batch is Json { is_saved = true }

data Checks {}

Checks is jobs.Queue {
  name = "checks"
  Value = Batch
}

pub fn add_job(edit router: http.Router<Text>) {
  options = jobs.Options { give_up: :not_ever }
  router.background(() => Checks {}.run(database, :one_peer, fetch_grounds, save, options))
}

// Uploads take turns, so a large one doesn't hold up the others.
pub fn schedule(edit tx: Tx, keys: [SegmentKey]) {
  for in_upload in keys.chunks_by(key => key.0[..]) {
    for batch in in_upload.chunks(batch_size) {
      Checks {}.add(edit tx, batch[0].0, Batch { segments: copy batch })
    }
  }
}

// The ground is asked for afresh for each batch, since streets get regraded.
fn fetch_grounds(job: jobs.Job<Batch>) -> Grounds {
  sites = sites_to_measure(database.state(), job.value.segments)
  if sites.is_empty() { return Map() }

  grounds = settings.Given<elevation.Service>.get().ground_at(sites.map(site => site.at))
  var by_manhole: Grounds = Map()
  for index, site in sites { by_manhole[site.id] = grounds[index] }
  by_manhole
}

fn sites_to_measure(state: State, keys: [SegmentKey]) -> List<Site> {
  var sites = List<Site>()
  for key in keys {
    saved = state.segments.get(key) else panic("a segment is never removed")
    :pending(pending) = saved.outcome else continue
    (from, to) = pending.manholes() else continue
    sites.push_unique(from)
    sites.push_unique(to)
  }

  sites
}

// A segment may have reached other manholes since the call, and then it needs another.
fn save(edit state: State, edit tx: Tx, batch: Batch, grounds: Grounds) {
  var unmeasured = List<SegmentKey>()
  for key in batch.segments {
    if network.advance(edit state, key, grounds) is :awaiting_elevation { unmeasured.push(key) }
  }

  schedule(edit tx, unmeasured)
}
