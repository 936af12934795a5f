// The background jobs that take waiting segments further.
import tasks
import server/http
import server/jobs { Queue }
import server/rules
import server/saved_state { Tx }
import ./deciding { is_stranded }
import ./elevation { Grounds }
import ./geometry { Point }
import ./network
import ./probes
import ./queues { Batch, Checks, Resnaps, Retries, Work, batch_size, end_job, schedule }
import ./segment { SegmentKey, Status }
import ./state { State, database }

const tries_before_split = 3

pub fn add_jobs(edit router: http.Router<Text>) {
  options = jobs.Options { give_up: :not_ever }
  router.background(() => Checks {}.run(database, :one_peer, fetch_grounds, save, options))
  router.background(() => Retries {}.run(database, :one_peer, fetch_again, save, options))
  router.background(() => Resnaps {}.run(database, :exact, should_split, resnap, options))
  router.background(() => resnap_stale_ties())
}

// A tie may be out of date with no job, if it was saved by a release that didn't snap ties again.
fn resnap_stale_ties() {
  held = database.state().segments.all_with_key(it => it.status, Status.held.name).keys()
  for keys in held.chunks(batch_size) {
    stale = keys.filter(key => network.may_be_stale(database.state(), key))
    if not stale.is_empty() {
      database.change(rules.no_caller(), (state, tx) => {
        schedule(edit state.queued, edit tx, stale, :resnap)
      })
    }

    if not tasks.yield_now() { return }
  }
}

// The ground is asked for afresh for each batch, since streets get regraded. Returns none if the
// batch should be split, or moved to `Retries` if it can't be, so that a point that makes the call
// fail holds up only its own segments.
fn fetch_grounds(job: jobs.Job<Batch>) -> Grounds? {
  (upload, points) = (job.value.upload(), points_to_measure(database.state(), job.value.segments))
  grounds = probes.ground_at(upload, points) catch e {
    if elevation.is_outage(e) { fail e }

    // Splitting at once would flood a service that fails every call.
    keeps_failing = job.earlier_tries + 1 >= tries_before_split
    if not keeps_failing { probes.require_an_answer(upload, points) }
    return none
  }

  grounds
}

fn fetch_again(job: jobs.Job<Batch>) -> Grounds? {
  probes.ground_at(job.value.upload(), points_to_measure(database.state(), job.value.segments))
}

fn points_to_measure(state: State, keys: [SegmentKey]) -> List<Point> {
  // A segment whose manhole was left out would be queued again for ever.
  claim every key in keys { are_manholes_among(state, key, result) }

  var points = List<Point>()
  for key in keys {
    saved = state.segments.get(key) else panic("a segment is never removed")
    :pending(pending) = saved.outcome else continue
    (from, to) = pending.manholes() else continue
    points.push_unique(from.at)
    points.push_unique(to.at)
  }

  points
}

spec fn are_manholes_among(state: State, key: SegmentKey, points: [Point]) -> Bool {
  some(:pending(pending)) = state.segments.row(key)?.outcome else return true
  (from, to) = pending.manholes() else return true
  points.has(from.at) and points.has(to.at)
}

// A segment may have reached other manholes since the call, and then it needs another.
fn save(edit state: State, edit tx: Tx, batch: Batch, answer: Grounds?) {
  claim every key: SegmentKey { not is_stranded(state, key) or is_stranded(old state, key) }
  claim network.only_advances(old state, state)
  claim network.admits_alone(old state, state)

  end_job(edit state.queued, batch)

  grounds = answer else Grounds.empty()
  var unmeasured = List<SegmentKey>()
  for done, key in batch.segments {
    invariant every other: SegmentKey {
      not is_stranded(state, other)
        or is_stranded(old state, other)
        or unmeasured.has(other)
        or batch.segments[done..].has(other)
    }

    // However often a segment is advanced, it's as if that had happened once.
    invariant network.only_advances(old state, state)

    spec before = state
    if network.advance(edit state, key, grounds) is :awaiting_elevation { unmeasured.push(key) }
    proof network.advances_add_up(old state, before, state)
  }

  split_at = if answer is none { unmeasured.size / 2 } else { 0 }
  work: Work = if answer is none and batch.segments.size == 1 { :retry } else { :check }
  schedule(edit state.queued, edit tx, unmeasured[..split_at], work)
  schedule(edit state.queued, edit tx, unmeasured[split_at..], work)
}

// A tie can list any number of manholes, so a batch that has failed may be too much for one change.
fn should_split(job: jobs.Job<Batch>) -> Bool {
  job.earlier_tries > 0 and job.value.segments.size > 1
}

fn resnap(edit state: State, edit tx: Tx, batch: Batch, splits: Bool) {
  if not splits { return save(edit state, edit tx, batch, Grounds.empty()) }

  end_job(edit state.queued, batch)
  half = batch.segments.size / 2
  schedule(edit state.queued, edit tx, batch.segments[..half], :resnap)
  schedule(edit state.queued, edit tx, batch.segments[half..], :resnap)
}
