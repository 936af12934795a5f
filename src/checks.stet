// The background jobs that take waiting segments further. Each job first makes a `Plan` for its
// batch, and one change then carries that out. If either fails, the job is tried again later.
import error
import settings
import tasks
import server/http
import server/jobs { Job, Queue }
import server/rules
import server/saved_state { Tx }
import ./deciding { is_due, is_stranded }
import ./elevation { Grounds }
import ./geometry { Point }
import ./last_answers { Answered }
import ./network
import ./queues {
  Batch, Checks, Resnaps, Retries, Work, batch_size, end_job, schedule, schedule_halves,
}
import ./segment { SegmentKey, Status }
import ./state { State, database }

const tries_before_split = 3

pub fn add_jobs(edit router: http.Router<Text>) {
  options = jobs.Options { give_up: :not_ever }
  router.background(() => Checks {}.run(database, :one_peer, plan_check, carry_out, options))
  router.background(() => Retries {}.run(database, :one_peer, plan_retry, carry_out, options))
  router.background(() => Resnaps {}.run(database, :exact, plan_resnap, carry_out, options))
  router.background(() => resnap_stale_ties())
}

type Plan =
  | advance(Grounds)  // Take each segment as far as these answers allow.
  | split(Work)       // Queue the batch's two halves for this work.
  | set_aside         // Move its one segment to `Retries`.

// The ground is asked for afresh for each batch, since streets get regraded.
fn plan_check(job: Job<Batch>) -> Plan {
  points = points_to_measure(database.state(), job.value.segments)
  grounds = ground_at(job.value.upload(), points) catch failure {
    return plan_after_failure(job, points, failure)
  }

  :advance(grounds)
}

// Says what follows a failed call. If one of its points may be to blame, the batch is narrowed
// down, so that the point holds up only its own segments. Otherwise this fails, and the batch
// waits whole.
fn plan_after_failure(job: Job<Batch>, points: [Point], failure: error.Error) -> Plan {
  if elevation.is_outage(failure) { fail failure }

  // Splitting at once would flood a service that fails every call.
  keeps_failing = job.earlier_tries + 1 >= tries_before_split
  if not keeps_failing { require_an_answer(job.value.upload(), points) }

  if job.value.segments.size == 1 { :set_aside } else { :split(:check) }
}

// There's nothing left to narrow down, so after a failed call the segment just waits.
fn plan_retry(job: Job<Batch>) -> Plan {
  :advance(ground_at(job.value.upload(), points_to_measure(database.state(), job.value.segments)))
}

// This makes no call. But a tie can list any number of manholes, so a batch that has failed may be
// too much for one change.
fn plan_resnap(job: Job<Batch>) -> Plan {
  may_be_too_large = job.earlier_tries > 0 and job.value.segments.size > 1
  if may_be_too_large { :split(:resnap) } else { :advance(Grounds.empty()) }
}

fn ground_at(upload: Str, points: [Point]) -> Grounds {
  first = points.first() else return Grounds.empty()
  grounds = settings.Given<elevation.Service>.get().ground_at(points)
  Answered.remember(upload, first)
  grounds
}

// Asks about the one point that's likeliest to be answered, and fails if it isn't. That tells a
// service that fails some points from one that fails every call.
fn require_an_answer(upload: Str, points: [Point]) {
  require not points.is_empty()

  likeliest = Answered.recall(upload) else points[Random.below(points.size)]
  _ = ground_at(upload, [likeliest]) catch e {
    Answered.forget(upload)
    fail e
  }
}

fn points_to_measure(state: State, keys: [SegmentKey]) -> List<Point> {
  // A segment whose manhole was left out would be queued again for ever.
  claim every key in keys { are_manholes_among(state, key, result) }

  var points = List<Point>()
  for key in keys {
    saved = state.segments.get(key) else panic("a segment is never removed")
    :pending(pending) = saved.outcome else continue
    (from, to) = pending.manholes() else continue
    points.push_unique(from.at)
    points.push_unique(to.at)
  }

  points
}

spec fn are_manholes_among(state: State, key: SegmentKey, points: [Point]) -> Bool {
  some(:pending(pending)) = state.segments.row(key)?.outcome else return true
  (from, to) = pending.manholes() else return true
  points.has(from.at) and points.has(to.at)
}

fn carry_out(edit state: State, edit tx: Tx, batch: Batch, plan: Plan) {
  claim every key: SegmentKey { not is_stranded(state, key) or is_stranded(old state, key) }
  claim network.only_advances(old state, state)
  claim network.admits_alone(old state, state)

  end_job(edit state.queued, batch)

  // A segment may have reached other manholes since the call, so even answers can leave some.
  left = match plan {
    :advance(grounds) => advance_all(edit state, batch.segments, grounds)
    :split(:resnap) => copy batch.segments  // It was advancing them that failed.
    :split(_) | :set_aside => advance_all(edit state, batch.segments, Grounds.empty())
  }

  match plan {
    :advance(_) => schedule(edit state.queued, edit tx, left, :check)
    :split(work) => schedule_halves(edit state.queued, edit tx, left, work)
    :set_aside => schedule(edit state.queued, edit tx, left, :retry)
  }
}

// Returns the segments that still need the ground.
fn advance_all(edit state: State, keys: [SegmentKey], grounds: Grounds) -> List<SegmentKey> {
  claim every key: SegmentKey {
    if is_due(state, key) {
      result.has(key) or (is_due(old state, key) and not keys.has(key))
    }
  }

  claim network.only_advances(old state, state)
  claim network.admits_alone(old state, state)

  var unmeasured = List<SegmentKey>()
  for done, key in keys {
    invariant every other: SegmentKey {
      if is_due(state, other) {
        unmeasured.has(other) or (is_due(old state, other) and not keys[..done].has(other))
      }
    }

    // However often a segment is advanced, it's as if that had happened once.
    invariant network.only_advances(old state, state)

    spec before = state
    if network.advance(edit state, key, grounds) is :awaiting_elevation { unmeasured.push(key) }
    proof network.advances_add_up(old state, before, state)
  }

  unmeasured
}

// A tie may be out of date with no job, if it was saved by a release that didn't snap ties again.
fn resnap_stale_ties() {
  held = database.state().segments.all_with_key(it => it.status, Status.held.name).keys()
  for keys in held.chunks(batch_size) {
    stale = keys.filter(key => network.may_be_stale(database.state(), key))
    if not stale.is_empty() {
      database.change(rules.no_caller(), (state, tx) => {
        schedule(edit state.queued, edit tx, stale, :resnap)
      })
    }

    if not tasks.yield_now() { return }
  }
}
