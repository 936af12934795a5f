// What every change to the segments has to pass.
part of state

fn segment_comes_with_its_upload(before: State, after: State, edit tx: Tx) {
  in_an_upload = after.segments.all_changes(before.segments, (key, was, _) => {
    was is not none or (after.uploads.has(key.0) and not before.uploads.has(key.0))
  })

  tx.guard_rule("a segment is only added along with its upload", in_an_upload)
}

fn segment_is_decided_once(before: State, after: State, edit tx: Tx) {
  settled_once = after.segments.all_changes(before.segments, (_, was, now) => {
    is_open = is_waiting(was?.outcome) or was?.outcome is some(:accepted(_))
    was is none or (is_open and was?.cells == now?.cells)
  })

  kept = tx.keeps_rule("a segment is never removed, and a decision on it is final", settled_once)
  proved require kept
}

fn is_waiting(outcome: Outcome?) -> Bool { outcome is some(:pending(_) | :conflicting(_)) }

fn segment_leaves_only_by_review(before: State, after: State, edit tx: Tx) {
  by_reviewer = access.is_reviewer(tx.role)
  left_by_review = after.segments.all_changes(before.segments, (_, was, now) => {
    some(Segment { outcome: :accepted(pipe), .. }) = was else return former_pipe(now) is none
    by_reviewer and former_pipe(now) == pipe and now?.reviewed_by == tx.user_id
  })

  kept = tx.keeps_rule("only a reviewer takes a pipe out, and its record is kept", left_by_review)
  proved require kept
}

// The record of a pipe that has left the network.
fn former_pipe(saved: Segment?) -> Pipe? {
  if saved?.outcome is some(:superseded(pipe, _) | :retired(pipe, _)) { pipe } else { none }
}

fn segment_stays_as_surveyed(before: State, after: State, edit tx: Tx) {
  as_surveyed = after.segments.all_changes(before.segments, (_, was, now) => keeps_terms(was, now))
  kept =
    tx.keeps_rule("a segment keeps its row's measurements, and its first criteria", as_surveyed)
  proved require kept
}

fn keeps_terms(was: Segment?, now: Segment?) -> Bool {
  saved = now else return true
  (survey, criteria) = saved.outcome.terms() else return true
  earlier = was else return saved.cells.say(survey)
  earlier.outcome.terms() == (survey, criteria)
}

fn segment_joins_the_nearest_manholes(before: State, after: State, edit tx: Tx) {
  snapped_right = after.segments.all_changes(before.segments, (_, was, now) => {
    some(:accepted(pipe)) = now?.outcome else return true
    pending = was?.outcome.waiting() else return false
    after.is_snapped_right(pipe, pending)
  })

  kept = tx.keeps_rule(
    "a pipe joins the nearest existing manholes, or ones chosen from a tie",
    snapped_right,
  )
  proved require kept
}

pub fn State.is_snapped_right(self, pipe: Pipe, was: Pending) -> Bool {
  (survey, tolerance) = (was.survey, was.criteria.tolerance)
  pipe.survey == survey
    and pipe.criteria == was.criteria
    and @is_best_site(pipe.upstream.manhole, survey.upstream.at, tolerance, was.upstream)
    and @is_best_site(pipe.downstream.manhole, survey.downstream.at, tolerance, was.downstream)
}

// This checks the result of snapping, so it mustn't call that code.
fn State.is_best_site(self, site: Site, point: Point, tolerance: Distance, was: Placement) -> Bool {
  near = sites_near(self, point, tolerance, :existing)
  near.has(site) and near.all(other => {
    lead = squared_distance(point, other.at) - squared_distance(point, site.at)
    other == site or lead > 0 or (lead == 0 and was.choice() == site)
  })
}

fn segment_is_settled_by_a_reviewer(before: State, after: State, edit tx: Tx) {
  by_reviewer = access.is_reviewer(tx.role)
  chosen_in_review = after.segments.all_changes(before.segments, (_, was, now) => {
    is_reviewed_right(was?.outcome, now?.outcome, by_reviewer)
  })

  kept = tx.keeps_rule("only a reviewer settles a tie, or rejects by hand", chosen_in_review)
  proved require kept
}

// Whether any new choice is a reviewer's, from a tie, and any rejection by hand is a reviewer's, of
// a waiting segment.
fn is_reviewed_right(was: Outcome?, now: Outcome?, by_reviewer: Bool) -> Bool {
  if now is some(:rejected(:by_reviewer(_))) { return by_reviewer and is_waiting(was) }

  (before, after) = (ends_of(was), ends_of(now))
  is_chosen_right(before?.0, after?.0, by_reviewer)
    and is_chosen_right(before?.1, after?.1, by_reviewer)
}

fn ends_of(outcome: Outcome?) -> (Placement, Placement)? {
  pending = try outcome?.waiting()
  (pending.upstream, pending.downstream)
}

fn is_chosen_right(was: Placement?, now: Placement?, by_reviewer: Bool) -> Bool {
  some(:chosen(site)) = now else return true
  was == now or (by_reviewer and was is some(:tied(sites)) and sites.has(site))
}

fn segment_is_doubled_only_by_review(before: State, after: State, edit tx: Tx) {
  by_reviewer = access.is_reviewer(tx.role)
  joins_alone = after.segments.all_changes(before.segments, (key, was, now) => {
    some(:accepted(pipe)) = now?.outcome else return true
    (by_reviewer and was?.outcome is some(:conflicting(_)))
      or after.segments.all_with_key(it => it.joins, pipe.span()).keys().all(other => other == key)
  })

  kept = tx.keeps_rule("only a reviewer lets a pipe in beside another", joins_alone)
  proved require kept
}

fn segment_is_replaced_in_one_step(before: State, after: State, edit tx: Tx) {
  swapped_whole = after.segments.all_changes(before.segments, (key, was, now) => {
    saved = now else return true
    if saved.outcome is :superseded(_, successor) and not is_swap(before, after, key, successor) {
      return false
    }

    saved.replaces == was?.replaces
      or (saved.replaces is some(rival) and is_swap(before, after, rival, key))
  })

  kept = tx.keeps_rule("a replacement takes one pipe out and lets the other in", swapped_whole)
  proved require kept
}

// Whether a change put one segment in the place of a pipe between the same manholes, and linked
// them.
fn is_swap(before: State, after: State, outgoing: SegmentKey, incoming: SegmentKey) -> Bool {
  some(:accepted(former)) = before.segments.get(outgoing)?.outcome else return false
  some(:conflicting(contender)) = before.segments.get(incoming)?.outcome else return false
  former.span() == contender.pipe.span()
    and after.segments.get(outgoing)?.outcome == :superseded(former, incoming)
    and after.segments.get(incoming) is some(saved)
    and saved.outcome == :accepted(contender.pipe)
    and saved.replaces == outgoing
}
