// The steps that take a segment from a crew's file into the network. Each is part of a change.
import server/saved_state { Tx }
import ./elevation { Grounds }
import ./geometry { Distance, Point, distance_squared, lies_within }
import ./pipes { Junction }
import ./placement { Placement, place }
import ./segment { Outcome, Pending, Segment, SegmentKey, Status }
import ./snapping { Site }
import ./standards { Standards }
import ./state { Fingerprint, Manhole, State }
import ./survey_file { Reading, Row }

// Rows are placed in the file's order, so the first to mention a new manhole sets its position.
pub fn add_segments(edit state: State, edit tx: Tx, upload: Str, rows: [Row], city: Standards) {
  for row in rows {
    key: SegmentKey = (upload, row.number)
    outcome = first_outcome(edit state, edit tx, key, row.reading, city)
    state.segments.insert(key, Segment { cells: row.cells, outcome })
  }
}

// A row that's wrong wherever it lies is rejected first, so that it proposes no manholes.
fn first_outcome(
  edit state: State,
  edit tx: Tx,
  key: SegmentKey,
  reading: Reading,
  city: Standards,
) -> Outcome {
  survey = match reading {
    :survey(measured) => measured
    :misfit(misfit) => return :rejected(:misfit(misfit))
  }

  if survey.flows_uphill() { return :rejected(:defect(:uphill)) }
  criteria = city.criteria_for(survey.diameter) else return :rejected(:unknown_diameter)

  upstream = place_or_propose(edit state, edit tx, key, survey.upstream.at, criteria.tolerance)
  downstream = place_or_propose(edit state, edit tx, key, survey.downstream.at, criteria.tolerance)
  :pending(Pending { survey, criteria, upstream, downstream })
}

fn place_or_propose(
  edit state: State,
  edit tx: Tx,
  key: SegmentKey,
  point: Point,
  tolerance: Distance,
) -> Placement {
  existing = state.sites_near(point, tolerance, :existing)
  if place(point, tolerance, existing, none) is some(placement) { return placement }

  // The pipes that meet at one new manhole share its proposal.
  proposals = state.sites_near(point, tolerance, :proposed)
  if not proposals.is_empty() { return :proposed(proposals) }

  id = tx.new_id()
  state.manholes.insert(id, Manhole { at: point, status: :proposed, proposed_by: key })
  :proposed([Site { id, at: point }])
}

// Takes a segment as far as it can go now, and returns its status.
pub fn advance(edit state: State, key: SegmentKey, grounds: Grounds) -> Status {
  var saved = state.segments.get(key) else panic("a segment is never removed")
  :pending(pending) = saved.outcome else return saved.outcome.status()

  saved.outcome = next_outcome(state, pending, grounds)
  if Fingerprint.of(saved) is some(fingerprint)
      and state.segments.find(it => it.fingerprint, fingerprint) is some((original, _)) {
    saved.outcome = :rejected(:duplicate(original))
  }

  status = saved.outcome.status()
  state.segments.put(key, saved)
  status
}

// Whether `site` is an existing manhole within the tolerance, and every other one is farther away.
// Another may be as close only if a reviewer chose this one.
spec fn may_snap(
  state: State,
  point: Point,
  tolerance: Distance,
  was: Placement,
  site: Site,
) -> Bool {
  state.has_site(site, :existing) and lies_within(point, site.at, tolerance) and every other: Site {
    if state.has_site(other, :existing) and other != site {
      lead = distance_squared(point, other.at) - distance_squared(point, site.at)
      lead > 0 or (lead == 0 and was == :chosen(site))
    }
  }
}

// Both ends are snapped again, since manholes may have been added while the segment waited.
fn next_outcome(state: State, was: Pending, grounds: Grounds) -> Outcome {
  claim if result is :accepted(pipe) {
    pipe.survey == was.survey
      and pipe.criteria == was.criteria
      and may_snap(
        state, was.survey.upstream.at, was.criteria.tolerance, was.upstream, pipe.upstream.manhole,
      )
      and may_snap(
        state, was.survey.downstream.at, was.criteria.tolerance, was.downstream,
        pipe.downstream.manhole,
      )
      and grounds.at(pipe.upstream.manhole.at) == some(some(pipe.upstream.ground))
      and grounds.at(pipe.downstream.manhole.at) == some(some(pipe.downstream.ground))
  }

  (survey, criteria) = (was.survey, was.criteria)
  upstream = place_again(state, survey.upstream.at, criteria.tolerance, was.upstream)
    else return :rejected(:manhole_rejected(:upstream))
  downstream = place_again(state, survey.downstream.at, criteria.tolerance, was.downstream)
    else return :rejected(:manhole_rejected(:downstream))
  pending = Pending { survey, criteria, upstream, downstream }

  (from, to) = pending.manholes() else return :pending(pending)
  from_answer = grounds.at(from.at) else return :pending(pending)
  to_answer = grounds.at(to.at) else return :pending(pending)
  top = Junction { manhole: from, ground: from_answer else return :rejected(:no_ground(from)) }
  bottom = Junction { manhole: to, ground: to_answer else return :rejected(:no_ground(to)) }
  :accepted(pipes.check(survey, criteria, top, bottom) catch defect {
    return :rejected(:defect(defect))
  })
}

// Returns none if the end's proposals were all rejected, and there's still no manhole near it.
fn place_again(state: State, point: Point, tolerance: Distance, was: Placement) -> Placement? {
  claim if result?.manhole() is some(site) { may_snap(state, point, tolerance, was, site) }

  // It waits for every one, so that the order of the reviewers' decisions can't break a tie.
  undecided = was.proposals().filter(site => state.manholes.get(site.id)?.status == :proposed)
  if not undecided.is_empty() { return :proposed(undecided) }

  place(point, tolerance, state.sites_near(point, tolerance, :existing), was.choice())
}
