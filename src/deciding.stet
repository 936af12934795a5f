// What SPEC.md and NOTES.md say should become of a segment, in terms for claims. None of this runs.
// It looks at every manhole, and doesn't call the code that it judges.
import ./elevation { Grounds }
import ./geometry { Distance, Point, distance_squared, lies_within }
import ./pipes { Junction, Pipe, Side, Span, Survey, has_defect, is_sound }
import ./placement { Placement }
import ./segment { Contender, Outcome, Pending, Rejection, Segment, SegmentKey }
import ./snapping { Site }
import ./standards { Standards }
import ./state { State }
import ./survey_file { Reading }
import ./tie_search { is_tied_near }

// One end of a pending segment, and where it stood before this step.
pub data End { at: Point, tolerance: Distance, was: Placement }

pub spec fn end_of(pending: Pending, side: Side) -> End {
  tolerance = pending.criteria.tolerance
  match side {
    :upstream => End { at: pending.survey.upstream.at, tolerance, was: pending.upstream }
    :downstream => End { at: pending.survey.downstream.at, tolerance, was: pending.downstream }
  }
}

// An end that had no manhole waits for every open proposal in its reach, whenever that was made.
pub spec fn End.awaits(self, state: State, site: Site) -> Bool {
  @was is :proposed(_) and state.has_site(site, :proposed) and lies_within(@at, site.at, @tolerance)
}

pub spec fn End.is_waiting(self, state: State) -> Bool {
  any site: Site { @awaits(state, site) }
}

pub spec fn End.reaches(self, state: State, site: Site) -> Bool {
  state.has_site(site, :existing) and lies_within(@at, site.at, @tolerance)
}

// Whether `site` is an existing manhole within the tolerance, and none is closer.
pub spec fn End.is_nearest(self, state: State, site: Site) -> Bool {
  @reaches(state, site) and every other: Site {
    if state.has_site(other, :existing) {
      distance_squared(@at, site.at) <= distance_squared(@at, other.at)
    }
  }
}

// Whether the end belongs on `site`. Another manhole may be as close only if this one was chosen.
pub spec fn End.lands_on(self, state: State, site: Site) -> Bool {
  not @is_waiting(state)
    and @is_nearest(state, site)
    and (@was == :chosen(site)
      or every other: Site { other == site or not @is_nearest(state, other) })
}

pub spec fn End.has_no_manhole(self, state: State) -> Bool {
  not @is_waiting(state) and every site: Site { not @reaches(state, site) }
}

// Whether it has no manhole, and none of its proposals was confirmed.
pub spec fn End.has_only_rejections(self, state: State) -> Bool {
  @has_no_manhole(state)
    and every site in @was.proposals() { state.manholes.row(site.id)?.status != :existing }
}

// Whether it has no manhole, though one of its proposals was confirmed as `corrected`.
pub spec fn End.has_lost(self, state: State, corrected: Site) -> Bool {
  @has_no_manhole(state)
    and state.has_site(corrected, :existing)
    and @was.proposals().any(site => site.id == corrected.id)
}

// Whether `now` is where the end should stand.
pub spec fn End.belongs_at(self, state: State, now: Placement) -> Bool {
  match now {
    :snapped(site) => @lands_on(state, site)
    :chosen(site) => @lands_on(state, site) and @was == now
    :tied(sites) => not @is_waiting(state)
      and sites.size >= 2
      and sites[0] != sites[1]
      and not (@was is :chosen(choice) and sites.has(choice))
      and every site: Site { sites.has(site) == @is_nearest(state, site) }
    :proposed(sites) => not sites.is_empty()
      and every site: Site { sites.has(site) == @awaits(state, site) }
  }
}

// Whether `now` is what should become of the segment, other pipes aside.
pub spec fn is_right_outcome(state: State, was: Pending, grounds: Grounds, now: Outcome) -> Bool {
  match now {
    :pending(pending) => has_to_wait(state, was, grounds, pending)
    :conflicting(_) | :superseded(_, _) | :retired(_, _) => false
    :accepted(pipe) => is_right_pipe(state, was, grounds, pipe)
    :rejected(rejection) => is_true_reason(state, was, grounds, rejection)
  }
}

spec fn has_to_wait(state: State, was: Pending, grounds: Grounds, now: Pending) -> Bool {
  now.survey == was.survey
    and now.criteria == was.criteria
    and end_of(was, :upstream).belongs_at(state, now.upstream)
    and end_of(was, :downstream).belongs_at(state, now.downstream)
    and if now.manholes() is some((from, to)) {
      grounds.at(from.at) is none or grounds.at(to.at) is none
    }
}

spec fn is_right_pipe(state: State, was: Pending, grounds: Grounds, pipe: Pipe) -> Bool {
  pipe.survey == was.survey
    and pipe.criteria == was.criteria
    and are_own_junctions(state, was, grounds, pipe.upstream, pipe.downstream)
}

// Whether these are the segment's own manholes, with the service's answers for them.
pub spec fn are_own_junctions(
  state: State,
  was: Pending,
  grounds: Grounds,
  top: Junction,
  bottom: Junction,
) -> Bool {
  end_of(was, :upstream).lands_on(state, top.manhole)
    and end_of(was, :downstream).lands_on(state, bottom.manhole)
    and grounds.at(top.manhole.at) == some(some(top.ground))
    and grounds.at(bottom.manhole.at) == some(some(bottom.ground))
}

spec fn is_true_reason(state: State, was: Pending, grounds: Grounds, why: Rejection) -> Bool {
  match why {
    :manhole_rejected(side) => end_of(was, side).has_only_rejections(state)
    :manhole_moved(side, corrected) => end_of(was, side).has_lost(state, corrected)
    :no_ground(site) => grounds.at(site.at) is some(none) and any from: Site, to: Site {
      end_of(was, :upstream).lands_on(state, from)
        and end_of(was, :downstream).lands_on(state, to)
        and (site == from or site == to)
    }
    :defect(defect) => any top: Junction, bottom: Junction {
      are_own_junctions(state, was, grounds, top, bottom)
        and has_defect(was.survey, was.criteria, top, bottom, defect)
    }
    :misfit(_) | :unknown_diameter | :by_reviewer(_) | :duplicate(_) => false
  }
}

// Whether the segment has a manhole at each end, and meets every standard between them.
pub spec fn is_fit(state: State, was: Pending, grounds: Grounds) -> Bool {
  any top: Junction, bottom: Junction {
    are_own_junctions(state, was, grounds, top, bottom)
      and is_sound(was.survey, was.criteria, top, bottom)
  }
}

// Whether two manholes are the nearest to the end, and no reviewer has chosen one of the nearest.
pub spec fn End.is_tied(self, state: State) -> Bool {
  not @is_waiting(state)
    and not (@was is :chosen(choice) and @is_nearest(state, choice))
    and any one: Site, other: Site {
      one != other and @is_nearest(state, one) and @is_nearest(state, other)
    }
}

// The rules leave no choice: a segment that's fit can only be accepted.
pub proof fn fit_is_accepted(state: State, was: Pending, grounds: Grounds, now: Outcome) {
  require is_right_outcome(state, was, grounds, now)
  claim (now is :accepted(_)) == is_fit(state, was, grounds)

  (upstream, downstream) = (end_of(was, :upstream), end_of(was, :downstream))
  prove every top: Junction, bottom: Junction {
    if are_own_junctions(state, was, grounds, top, bottom)
        and is_sound(was.survey, was.criteria, top, bottom) {
      now is :accepted(_)
    }
  } by {
    lands_nowhere_else(state, upstream, top.manhole)
    lands_nowhere_else(state, downstream, bottom.manhole)
  }
}

pub proof fn lands_nowhere_else(state: State, end: End, site: Site) {
  require end.lands_on(state, site)
  claim every other: Site {
    if end.lands_on(state, other) { other == site }
  }

  claim every now: Placement {
    if end.belongs_at(state, now) { now.manhole() == site }
  }
}

// Whether `other` is an accepted pipe with this id, manholes, diameter and inverts.
spec fn is_same_pipe(other: Segment?, id: Str, survey: Survey, from: Site, to: Site) -> Bool {
  other is some(Segment { cells, outcome: :accepted(pipe), .. })
    and cells.get(:id) == id
    and pipe.upstream.manhole.id == from.id
    and pipe.downstream.manhole.id == to.id
    and pipe.survey.diameter == survey.diameter
    and pipe.survey.upstream.invert == survey.upstream.invert
    and pipe.survey.downstream.invert == survey.downstream.invert
}

pub spec fn is_copy(other: Segment?, id: Str, pipe: Pipe) -> Bool {
  is_same_pipe(other, id, pipe.survey, pipe.upstream.manhole, pipe.downstream.manhole)
}

pub spec fn repeats_a_pipe(state: State, id: Str, pipe: Pipe) -> Bool {
  any key: SegmentKey { is_copy(state.segments.row(key), id, pipe) }
}

// Whether two pipes join the same two manholes, in either direction.
pub spec fn are_parallel(one: Pipe, other: Pipe) -> Bool {
  (from, to) = (one.upstream.manhole.id, one.downstream.manhole.id)
  (from == other.upstream.manhole.id and to == other.downstream.manhole.id)
    or (to == other.upstream.manhole.id and from == other.downstream.manhole.id)
}

pub proof fn spans_are_parallel() {
  claim every one: Pipe, other: Pipe { (one.span() == other.span()) == are_parallel(one, other) }
}

// Whether `other` is an accepted pipe between this one's manholes.
pub spec fn is_conflict(other: Segment?, pipe: Pipe) -> Bool {
  other?.outcome is some(:accepted(rival)) and are_parallel(rival, pipe)
}

pub spec fn has_conflict(state: State, pipe: Pipe) -> Bool {
  any key: SegmentKey { is_conflict(state.segments.row(key), pipe) }
}

// Whether `now` is what should become of a sound pipe, given those that are in the network.
pub spec fn is_right_admission(
  state: State,
  id: Str,
  was: Pending,
  pipe: Pipe,
  now: Outcome,
) -> Bool {
  match now {
    :rejected(:duplicate(original)) => is_copy(state.segments.row(original), id, pipe)
    :conflicting(contender) => contender.pipe == pipe
      and contender.is_upstream_chosen == (was.upstream == :chosen(pipe.upstream.manhole))
      and contender.is_downstream_chosen == (was.downstream == :chosen(pipe.downstream.manhole))
      and has_conflict(state, pipe)
      and not repeats_a_pipe(state, id, pipe)
    else => now == :accepted(pipe) and not has_conflict(state, pipe)
  }
}

// Whether no manhole that was added since it was checked would take or tie one of its ends.
pub spec fn still_lands(state: State, contender: Contender) -> Bool {
  end_of(contender.pending(), :upstream).lands_on(state, contender.pipe.upstream.manhole)
    and end_of(contender.pending(), :downstream).lands_on(state, contender.pipe.downstream.manhole)
}

// Whether `now` is what should become of a stored segment when it's checked.
pub spec fn is_right_step(state: State, was: Segment, grounds: Grounds, now: Outcome) -> Bool {
  pending = was.outcome.waiting() else return now == was.outcome
  (id, survey) = (was.cells.get(:id), pending.survey)
  if was.outcome is :conflicting(contender) and still_lands(state, contender) {
    return is_right_admission(state, id, pending, contender.pipe, now)
  }

  match now {
    :rejected(:duplicate(original)) => any top: Junction, bottom: Junction {
      are_own_junctions(state, pending, grounds, top, bottom)
        and is_sound(survey, pending.criteria, top, bottom)
        and is_same_pipe(state.segments.row(original), id, survey, top.manhole, bottom.manhole)
    }
    :conflicting(Contender { pipe, .. }) | :accepted(pipe) => is_right_pipe(
      state, pending, grounds, pipe,
    ) and is_right_admission(state, id, pending, pipe, now)
    else => is_right_outcome(state, pending, grounds, now)
  }
}

// Whether a row is rejected at once for a true reason, or else is to be judged by its own
// measurements and the city's standards for its diameter.
pub spec fn is_right_start(reading: Reading, city: Standards, now: Outcome) -> Bool {
  match reading {
    :misfit(misfit) => now == :rejected(:misfit(misfit))
    :survey(survey) if survey.downstream.invert > survey.upstream.invert =>
      now == :rejected(:defect(:uphill))
    :survey(survey) => match city.criteria_for(survey.diameter) {
      none => now == :rejected(:unknown_diameter)
      some(criteria) => now is :pending(new) and new.survey == survey and new.criteria == criteria
    }
  }
}

// Whether a new end stands where it should, which is on proposals only if no manhole is near.
pub spec fn starts_at(state: State, at: Point, tolerance: Distance, now: Placement) -> Bool {
  end = End { at, tolerance, was: :tied([]) }  // It has no choice to keep, and nothing to wait for.
  :proposed(sites) = now else return end.belongs_at(state, now)
  end.has_no_manhole(state) and not sites.is_empty() and every site in sites {
    state.has_site(site, :proposed) and lies_within(at, site.at, tolerance)
  }
}

// Whether the only change to the manholes is that some may have been proposed.
pub spec fn only_proposes(before: State, after: State) -> Bool {
  every id: Text {
    (was, now) = (before.manholes.row(id), after.manholes.row(id))
    now == was or (was is none and now?.status == :proposed)
  }
}

// Whether the end is listed with just stored manholes that are within the tolerance.
pub spec fn End.is_in_reach(self, state: State) -> Bool {
  match @was {
    :snapped(site) | :chosen(site) => @reaches(state, site)
    :tied(sites) => not sites.is_empty() and every site in sites { @reaches(state, site) }
    :proposed(sites) => not sites.is_empty() and every site in sites {
      was_proposed_at(state, site) and lies_within(@at, site.at, @tolerance)
    }
  }
}

// Whether the manhole is at this site, or was until it was confirmed somewhere else.
spec fn was_proposed_at(state: State, site: Site) -> Bool {
  manhole = state.manholes.row(site.id)
  manhole?.at == site.at or (manhole?.status == :existing and manhole?.proposed_at == site.at)
}

pub spec fn has_ends_in_reach(state: State, outcome: Outcome?) -> Bool {
  pending = outcome?.waiting() else return true
  end_of(pending, :upstream).is_in_reach(state) and end_of(pending, :downstream).is_in_reach(state)
}

pub proof fn proposals_keep_ends_in_reach(before: State, after: State) {
  require only_proposes(before, after)
  claim every outcome: Outcome? {
    if has_ends_in_reach(before, outcome) { has_ends_in_reach(after, outcome) }
  }
}

// No end of a waiting segment is on a manhole that isn't there, or is beyond the tolerance.
// `State.rules` proves that every change keeps this true.
pub spec fn is_valid(state: State) -> Bool {
  every key: SegmentKey { has_ends_in_reach(state, state.segments.row(key)?.outcome) }
}

pub proof fn new_state_is_valid() {
  claim is_valid(State {}) and every key: SegmentKey { not is_stranded(State {}, key) }
}

// So a crew that's told that a reviewer rejected its manhole is told the truth.
pub proof fn no_manhole_means_rejected(state: State, end: End) {
  require end.is_in_reach(state) and end.has_only_rejections(state)
  claim end.was is :proposed(sites) and every site in sites { state.has_site(site, :rejected) }
}

// And one that's told that its manhole was moved had it in reach, until a correction took it away.
pub proof fn lost_means_moved(state: State, end: End, corrected: Site) {
  require end.is_in_reach(state) and end.has_lost(state, corrected)
  claim state.manholes.row(corrected.id)?.proposed_at is some(at)
    and lies_within(end.at, at, end.tolerance)
    and not lies_within(end.at, corrected.at, end.tolerance)
}

// Whether a segment needs a job, because there's a step for it that no reviewer has to take.
pub spec fn is_due(state: State, key: SegmentKey) -> Bool {
  saved = state.segments.row(key) else return false
  if saved.outcome is :conflicting(Contender { pipe, .. }) {
    return not has_conflict(state, pipe) or repeats_a_pipe(state, saved.cells.get(:id), pipe)
  }

  :pending(pending) = saved.outcome else return false
  pending.manholes() is not none
    or has_stale_proposals(state, pending.upstream)
    or has_stale_proposals(state, pending.downstream)
    or has_stale_tie(state, key)
}

pub proof fn other_tables_dont_matter(one: State, other: State) {
  require identical(one.manholes, other.manholes) and identical(one.segments, other.segments)
  claim is_valid(one) == is_valid(other)
  claim every key: SegmentKey { is_due(one, key) == is_due(other, key) }

  prove every outcome: Outcome? {
    has_ends_in_reach(one, outcome) == has_ends_in_reach(other, outcome)
  }
}

pub spec fn has_stale_tie(state: State, key: SegmentKey) -> Bool {
  some(:pending(pending)) = state.segments.row(key)?.outcome else return false
  end_of(pending, :upstream).has_stale_tie(state)
    or end_of(pending, :downstream).has_stale_tie(state)
}

// Whether the end is listed as tied, with any list but the existing manholes that are nearest.
pub spec fn End.has_stale_tie(self, state: State) -> Bool {
  @was is :tied(sites) and any site: Site { sites.has(site) != @is_nearest(state, site) }
}

// Whether an end is waiting for nothing, or for a proposal that's no longer open.
pub spec fn has_stale_proposals(state: State, end: Placement) -> Bool {
  :proposed(sites) = end else return false
  sites.is_empty() or sites.any(site => state.manholes.row(site.id)?.status != :proposed)
}

// Whether every manhole that existed still does, and any other that does is at one of these points.
pub spec fn only_adds_at(before: State, after: State, points: [Point]) -> Bool {
  every site: Site {
    (was, now) = (before.has_site(site, :existing), after.has_site(site, :existing))
    now == was or (now and points.has(site.at))
  }
}

// A new manhole can't change a tie from beyond its tolerance.
pub proof fn only_near_ties_go_stale(before: State, after: State, points: [Point]) {
  require only_adds_at(before, after, points) and identical(before.segments, after.segments)
  claim every key: SegmentKey {
    if has_stale_tie(after, key) and not has_stale_tie(before, key) {
      any point in points { is_tied_near(after, key, point) }
    }
  }

  prove every end: End, site: Site {
    if end.is_nearest(before, site) != end.is_nearest(after, site) {
      any point in points { lies_within(end.at, point, end.tolerance) }
    }
  }
}

// Whether all that has happened is that pipes between these manholes have joined the network or
// left it.
pub spec fn only_settles_at(before: State, after: State, spans: [Span]) -> Bool {
  identical(before.manholes, after.manholes) and every key: SegmentKey {
    (was, now) = (before.segments.row(key), after.segments.row(key))
    now == was or match (was?.outcome, now?.outcome) {
      (some(:conflicting(_)), some(:accepted(pipe))) => spans.has(pipe.span())
      (some(:accepted(pipe)), some(:superseded(_, _) | :retired(_, _))) => spans.has(pipe.span())
      else => false
    }
  }
}

// That gives no segment anything to do, but those that conflict there.
pub proof fn only_contenders_fall_due(before: State, after: State, spans: [Span]) {
  require only_settles_at(before, after, spans)
  claim every key: SegmentKey {
    if is_due(after, key) and not is_due(before, key) { is_contender(after, key, spans) }
  }

  claim if is_valid(before) { is_valid(after) }

  spans_are_parallel()
}

pub spec fn is_contender(state: State, key: SegmentKey, spans: [Span]) -> Bool {
  state.segments.row(key)?.outcome is some(:conflicting(contender))
    and spans.has(contender.pipe.span())
}

// `State.rules` proves that no change makes this true.
pub spec fn is_stranded(state: State, key: SegmentKey) -> Bool {
  is_due(state, key) and not state.queued.keys().has(key)
}

// What that means to a crew: a waiting segment has a job, or else a reviewer has something to do.
pub proof fn someone_has_the_next_step(state: State, key: SegmentKey, waiting: Outcome) {
  require state.segments.row(key)?.outcome == waiting and not is_stranded(state, key)
  claim state.queued.keys().has(key) or match waiting.status() {
    :awaiting_elevation => false
    :awaiting_manhole => any id: Text { waiting.awaits(id) } and every id: Text {
      if waiting.awaits(id) { state.manholes.row(id)?.status == :proposed }
    }
    :held => not has_stale_tie(state, key)
    :conflicting => waiting is :conflicting(contender) and has_conflict(state, contender.pipe)
    :accepted | :superseded | :retired | :rejected => true
  }

  if waiting is :pending(pending) {
    if pending.upstream.proposals().first() is some(site) { prove waiting.awaits(site.id) }
    if pending.downstream.proposals().first() is some(site) { prove waiting.awaits(site.id) }
  }
}
