// The steps that take a segment from a crew's file into the network. Each is part of a change.
import server/saved_state { Tx }
import ./deciding {
  End, end_of, has_stale_proposals, is_due, is_fit, is_right_outcome, is_right_start, is_right_step,
  only_proposes, starts_at,
}
import ./elevation { Grounds }
import ./geometry { Distance, Point, lies_within }
import ./manhole_search { sites_near }
import ./pipes { Junction, Pipe, Side }
import ./placement { Placement, place }
import ./segment { Contender, Outcome, Pending, Rejection, Segment, SegmentKey, Status }
import ./snapping { Site }
import ./standards { Standards }
import ./state { Manhole, State }
import ./survey_file { Reading, Row }

// Rows are placed in the file's order, so the first to mention a new manhole sets its position.
// Returns the segments that now wait only for the ground.
pub fn add_segments(
  edit state: State,
  edit tx: Tx,
  upload: Str,
  rows: [Row],
  city: Standards,
) -> List<SegmentKey> {
  claim every row in rows { is_saved(state, upload, row, city) }
  claim only_adds(old state, state)
  claim has_new_due(old state, state, result)
  claim if deciding.is_valid(old state) { deciding.is_valid(state) }

  var snapped = List<SegmentKey>()
  for done, row in rows {
    invariant every earlier in rows[..done] { is_saved(state, upload, earlier, city) }
    invariant only_adds(old state, state)
    invariant has_new_due(old state, state, snapped)  // Just these will need a job.

    key: SegmentKey = (upload, row.number)
    spec before = state
    outcome = first_outcome(edit state, edit tx, key, row.reading, city)
    spec proposed = state
    if outcome.status() is :awaiting_elevation { snapped.push(key) }
    state.segments.insert(key, Segment { cells: row.cells, outcome })

    // The earlier rows stand as they did, and this one starts as they did.
    proof proposals_keep_new(before, state)
    proof starts_are_new(proposed)
    proof proposals_keep_new(proposed, state)
    proof only_new_segments_fall_due(before, state)
  }

  proof additions_stay_valid(old state, state)
  snapped
}

spec fn is_saved(state: State, upload: Str, row: Row, city: Standards) -> Bool {
  state.segments.row((upload, row.number)) is some(saved)
    and saved.cells == row.cells
    and is_right_start(row.reading, city, saved.outcome)
}

// Whether all that has happened is that there are new segments, and they've made proposals.
spec fn only_adds(before: State, after: State) -> Bool {
  only_proposes(before, after) and every key: SegmentKey {
    (was, now) = (before.segments.row(key), after.segments.row(key))
    now == was or (was is none and now is some(saved) and is_new(after, saved))
  }
}

spec fn has_new_due(before: State, after: State, keys: [SegmentKey]) -> Bool {
  every key: SegmentKey {
    if is_due(after, key) and not is_due(before, key) { keys.has(key) }
  }
}

spec fn is_new(state: State, saved: Segment) -> Bool {
  saved.replaces is none and match saved.outcome {
    :pending(new) => saved.cells.say(new.survey)
      and deciding.has_ends_in_reach(state, saved.outcome)
      and is_new_end(state, end_of(new, :upstream))
      and is_new_end(state, end_of(new, :downstream))
    :conflicting(_) | :accepted(_) | :superseded(_, _) | :retired(_, _) => false
    :rejected(why) => why is not :by_reviewer(_)
  }
}

spec fn is_new_end(state: State, end: End) -> Bool {
  end.was is not :chosen(_)
    and not has_stale_proposals(state, end.was)
    and not end.has_stale_tie(state)
}

proof fn proposals_keep_new(before: State, after: State) {
  require only_proposes(before, after)
  claim every saved: Segment {
    if is_new(before, saved) { is_new(after, saved) }
  }

  deciding.proposals_keep_ends_in_reach(before, after)
}

proof fn starts_are_new(state: State) {
  claim every end: End {
    if starts_at(state, end.at, end.tolerance, end.was) {
      end.is_in_reach(state) and is_new_end(state, end)
    }
  }
}

proof fn only_new_segments_fall_due(before: State, after: State) {
  require only_adds(before, after)
  claim every key: SegmentKey {
    if is_due(after, key) and not is_due(before, key) {
      before.segments.row(key) is none
        and after.segments.row(key)?.outcome.status() == :awaiting_elevation
    }
  }
}

proof fn additions_stay_valid(before: State, after: State) {
  require only_adds(before, after)
  claim if deciding.is_valid(before) { deciding.is_valid(after) }

  deciding.proposals_keep_ends_in_reach(before, after)
}

// A row that's wrong wherever it lies is rejected first, so that it proposes no manholes.
fn first_outcome(
  edit state: State,
  edit tx: Tx,
  key: SegmentKey,
  reading: Reading,
  city: Standards,
) -> Outcome {
  claim is_right_start(reading, city, result)
  claim only_proposes(old state, state)
  claim if result is :pending(new) {
    starts_at(state, new.survey.upstream.at, new.criteria.tolerance, new.upstream)
      and starts_at(state, new.survey.downstream.at, new.criteria.tolerance, new.downstream)
  } else {
    identical(state, old state)
  }

  survey = match reading {
    :survey(measured) => measured
    :misfit(misfit) => return :rejected(:misfit(misfit))
  }

  if survey.flows_uphill() { return :rejected(:defect(:uphill)) }
  criteria = city.criteria_for(survey.diameter) else return :rejected(:unknown_diameter)

  upstream = place_or_propose(edit state, edit tx, key, survey.upstream.at, criteria.tolerance)
  downstream = place_or_propose(edit state, edit tx, key, survey.downstream.at, criteria.tolerance)
  :pending(Pending { survey, criteria, upstream, downstream })
}

fn place_or_propose(
  edit state: State,
  edit tx: Tx,
  key: SegmentKey,
  point: Point,
  tolerance: Distance,
) -> Placement {
  claim starts_at(state, point, tolerance, result)
  claim only_proposes(old state, state)

  // Reviewers are never asked about a new manhole where there's one already, or a proposal for one.
  claim identical(state, old state) or every site: Site {
    if (old state).has_site(site, :existing) or (old state).has_site(site, :proposed) {
      not lies_within(point, site.at, tolerance)
    }
  }

  existing = sites_near(state, point, tolerance, :existing)
  if place(point, tolerance, existing, none) is some(placement) { return placement }

  // The pipes that meet at one new manhole share its proposal.
  proposals = sites_near(state, point, tolerance, :proposed)
  if not proposals.is_empty() { return :proposed(proposals) }

  id = tx.new_id()
  state.manholes.insert(id, Manhole { at: point, status: :proposed, proposed_by: key })
  :proposed([Site { id, at: point }])
}

// Whether all that has happened to the segments is some calls of `advance`.
pub spec fn only_advances(before: State, after: State) -> Bool {
  every key: SegmentKey {
    (was, now) = (before.segments.row(key), after.segments.row(key))
    now == was
      or (was?.outcome.waiting() is some(pending)
        and now is some(saved)
        and was?.cells == saved.cells
        and was?.replaces == saved.replaces
        and can_become(before, pending, saved.outcome))
  }
}

pub proof fn advances_add_up(first: State, second: State, third: State) {
  require only_advances(first, second) and identical(first.manholes, second.manholes)
  require only_advances(second, third)
  claim only_advances(first, third)

  prove every outcome: Outcome? {
    deciding.has_ends_in_reach(first, outcome) == deciding.has_ends_in_reach(second, outcome)
  }
}

// Whether each pipe that has been accepted is the only one between its manholes.
pub spec fn admits_alone(before: State, after: State) -> Bool {
  every key: SegmentKey, other: SegmentKey {
    if after.segments.row(key)?.outcome is some(:accepted(pipe))
        and after.segments.row(key) != before.segments.row(key)
        and after.segments.row(other) is some(rival)
        and rival.outcome.joins(pipe.span()) {
      other == key
    }
  }
}

spec fn can_become(state: State, was: Pending, now: Outcome) -> Bool {
  match now {
    :pending(_) | :conflicting(_) => now.waiting() is some(later)
      and now.terms() == (was.survey, was.criteria)
      and (deciding.has_ends_in_reach(state, now)
        or not deciding.has_ends_in_reach(state, :pending(was)))
      and (later.upstream is not :chosen(_) or later.upstream == was.upstream)
      and (later.downstream is not :chosen(_) or later.downstream == was.downstream)
    :accepted(pipe) => state.is_snapped_right(pipe, was)
    :superseded(_, _) | :retired(_, _) => false
    :rejected(why) => why is not :by_reviewer(_)
  }
}

// Takes a segment as far as it can go now, and returns its status.
pub fn advance(edit state: State, key: SegmentKey, grounds: Grounds) -> Status {
  claim (old state).segments.row(key) is some(was)
    and state.segments.row(key) is some(now)
    and is_right_step(old state, was, grounds, now.outcome)
    and now.cells == was.cells
    and result == now.outcome.status()

  claim only_advances(old state, state)
  claim admits_alone(old state, state)
  claim is_due(state, key) == (result is :awaiting_elevation)
  claim identical(state, old state) or state.segments.differs_only_at((old state).segments, key)

  var saved = state.segments.get(key) else panic("a segment is never removed")
  pending = saved.outcome.waiting() else return saved.outcome.status()

  // A conflicting segment keeps its ground, unless an end has to move.
  saved.outcome = match saved.outcome {
    :conflicting(contender) if is_up_to_date(state, contender) => :accepted(contender.pipe)
    else => next_outcome(state, pending, grounds)
  }

  if saved.outcome is :accepted(pipe) {
    saved.outcome = admit(state, saved.cells.get(:id), pending, pipe)
  }

  status = saved.outcome.status()
  state.segments.put(key, saved)
  status
}

// Whether snapping it again would leave both ends on their manholes.
pub fn is_up_to_date(state: State, contender: Contender) -> Bool {
  claim result == deciding.still_lands(state, contender)
  claim if result { state.is_snapped_right(contender.pipe, contender.pending()) }

  Pending { survey, criteria, upstream, downstream } = contender.pending()
  stays_put(state, survey.upstream.at, criteria.tolerance, upstream)
    and stays_put(state, survey.downstream.at, criteria.tolerance, downstream)
}

fn stays_put(state: State, point: Point, tolerance: Distance, was: Placement) -> Bool {
  claim if was.manhole() is some(site) {
    result == End { at: point, tolerance, was }.lands_on(state, site)
  }

  place_again(state, point, tolerance, was)?.manhole() == was.manhole()
}

// What becomes of a sound pipe, given those that are in the network.
fn admit(state: State, id: Str, was: Pending, pipe: Pipe) -> Outcome {
  claim deciding.is_right_admission(state, id, was, pipe, result)

  if state.original_of(id, pipe) is some(original) { return :rejected(:duplicate(original)) }
  if state.is_joined(pipe.span()) { :conflicting(Contender.of(pipe, was)) } else { :accepted(pipe) }
}

// Both ends are snapped again, since manholes may have been added while the segment waited.
fn next_outcome(state: State, was: Pending, grounds: Grounds) -> Outcome {
  claim is_right_outcome(state, was, grounds, result)
  claim can_become(state, was, result)

  // A crew is never sent back to a pipe that's sound, and no pipe is let in that isn't.
  claim (result is :accepted(_)) == is_fit(state, was, grounds) by {
    deciding.fit_is_accepted(state, was, grounds, result)
  }

  // A tie is always left to a reviewer, unless the other end has nowhere to go.
  claim if end_of(was, :upstream).is_tied(state) or end_of(was, :downstream).is_tied(state) {
    result.status() is :held or result is :rejected(:manhole_rejected(_) | :manhole_moved(_, _))
  }

  (survey, criteria) = (was.survey, was.criteria)
  upstream = place_again(state, survey.upstream.at, criteria.tolerance, was.upstream)
    else return :rejected(why_no_manhole(state, :upstream, was.upstream))
  downstream = place_again(state, survey.downstream.at, criteria.tolerance, was.downstream)
    else return :rejected(why_no_manhole(state, :downstream, was.downstream))
  pending = Pending { survey, criteria, upstream, downstream }

  (from, to) = pending.manholes() else return :pending(pending)
  from_answer = grounds.at(from.at) else return :pending(pending)
  to_answer = grounds.at(to.at) else return :pending(pending)
  top = Junction { manhole: from, ground: from_answer else return :rejected(:no_ground(from)) }
  bottom = Junction { manhole: to, ground: to_answer else return :rejected(:no_ground(to)) }
  :accepted(pipes.check(survey, criteria, top, bottom) catch defect {
    return :rejected(:defect(defect))
  })
}

// The end has no manhole in its reach, so any proposal of its that exists was confirmed elsewhere.
fn why_no_manhole(state: State, side: Side, was: Placement) -> Rejection {
  claim match result {
    :manhole_moved(end, corrected) => end == side
      and state.has_site(corrected, :existing)
      and was.proposals().any(site => site.id == corrected.id)
    else => result == :manhole_rejected(side)
      and every site in was.proposals() { state.manholes.row(site.id)?.status != :existing }
  }

  for Site { id, .. } in was.proposals() {
    if state.manholes.get(id) is some(Manhole { at, status: :existing, .. }) {
      return :manhole_moved(side, Site { id, at })
    }
  }

  :manhole_rejected(side)
}

// Returns none if the end's proposals have all been decided, and there's still no manhole near it.
fn place_again(state: State, point: Point, tolerance: Distance, was: Placement) -> Placement? {
  claim match result {
    some(now) => End { at: point, tolerance, was }.belongs_at(state, now)
    none => End { at: point, tolerance, was }.has_no_manhole(state)
  }

  // It waits for every proposal in reach, even a later one, so that neither the order of the rows
  // nor that of the reviewers' decisions can break a tie.
  if was is :proposed(_) {
    undecided = sites_near(state, point, tolerance, :proposed)
    if not undecided.is_empty() { return :proposed(undecided) }
  }

  place(point, tolerance, sites_near(state, point, tolerance, :existing), was.choice())
}

// Whether snapping a tied end again would give it another list, if only in its order.
pub fn may_be_stale(state: State, key: SegmentKey) -> Bool {
  claim if deciding.has_stale_tie(state, key) { result }

  saved = state.segments.get(key) else panic("a segment is never removed")
  :pending(Pending { survey, criteria, upstream, downstream }) = saved.outcome else return false
  tie_would_change(state, survey.upstream.at, criteria.tolerance, upstream)
    or tie_would_change(state, survey.downstream.at, criteria.tolerance, downstream)
}

fn tie_would_change(state: State, point: Point, tolerance: Distance, was: Placement) -> Bool {
  was is :tied(_) and place_again(state, point, tolerance, was) != was
}
