// A reviewer's decisions on one segment. Each is part of a change.
import server/saved_state { Tx }
import ./deciding { is_contender }
import ./network
import ./pipes { Pipe, Span }
import ./placement { Placement }
import ./queues
import ./segment { Outcome, Pending, Segment, SegmentKey, Status }
import ./state { State }

pub type Decision =
  | resolve(upstream: Text?, downstream: Text?)  // a manhole's id for each tie that's settled
  | reject(note: Text)
  | replace(rival: SegmentKey)
  | keep_both
  | retire(note: Text)

// Why a decision can't be made.
pub type Obstacle = not_held | not_tied | decided(Status) | not_accepted | no_conflict | outdated

// Fails with an `Obstacle`.
pub fn apply(edit state: State, edit tx: Tx, key: SegmentKey, decision: Decision) {
  match decision {
    :resolve(upstream, downstream) => resolve(edit state, edit tx, key, upstream, downstream)
    :reject(note) => reject(edit state, key, note, tx.user_id)
    :replace(rival) => replace_pipe(edit state, edit tx, key, rival)
    :keep_both => keep_both(edit state, edit tx, key)
    :retire(note) => retire(edit state, edit tx, key, note)
  }
}

fn resolve(edit state: State, edit tx: Tx, key: SegmentKey, upstream: Text?, downstream: Text?) {
  saved = state.segments.get(key) else panic("the route has found the segment")
  :pending(held) = saved.outcome else fail Obstacle.not_held
  if saved.outcome.status() is not :held { fail Obstacle.not_held }

  outcome = Outcome.pending(Pending {
    ..held,
    upstream: with_choice(held.upstream, upstream),
    downstream: with_choice(held.downstream, downstream),
  })

  state.segments.put(key, Segment { ..saved, outcome, reviewed_by: tx.user_id })
  if outcome.status() is :awaiting_elevation { queues.schedule(edit state.queued, edit tx, [key]) }
}

fn with_choice(placement: Placement, id: Text?) -> Placement {
  placement.choose(id else return placement) else fail Obstacle.not_tied
}

fn reject(edit state: State, key: SegmentKey, note: Str, reviewer: Str) {
  saved = state.segments.get(key) else panic("the route has found the segment")
  if saved.outcome is not (:pending(_) | :conflicting(_)) {
    fail Obstacle.decided(saved.outcome.status())
  }

  rejected = Segment { ..saved, outcome: :rejected(:by_reviewer(note)), reviewed_by: reviewer }
  state.segments.put(key, rejected)
}

fn replace_pipe(edit state: State, edit tx: Tx, key: SegmentKey, rival: SegmentKey) {
  spec before = state
  span = swap_pipes(edit state, key, rival, tx.user_id)
  proof deciding.only_contenders_fall_due(before, state, [span])
  judge_again(edit state, edit tx, [span])
}

fn keep_both(edit state: State, edit tx: Tx, key: SegmentKey) {
  saved = state.segments.get(key) else panic("the route has found the segment")
  pipe = pipe_to_accept(state, saved)
  spec before = state
  state.segments.put(key, Segment { ..saved, outcome: :accepted(pipe), reviewed_by: tx.user_id })
  proof deciding.only_contenders_fall_due(before, state, [pipe.span()])
  judge_again(edit state, edit tx, [pipe.span()])
}

fn retire(edit state: State, edit tx: Tx, key: SegmentKey, note: Str) {
  saved = state.segments.get(key) else panic("the route has found the segment")
  :accepted(pipe) = saved.outcome else fail Obstacle.not_accepted
  retired = Segment { ..saved, outcome: :retired(pipe, note), reviewed_by: tx.user_id }
  spec before = state
  state.segments.put(key, retired)
  proof deciding.only_contenders_fall_due(before, state, [pipe.span()])
  judge_again(edit state, edit tx, [pipe.span()])
}

// Puts a conflicting segment in the place of its rival, and returns their manholes.
pub fn swap_pipes(edit state: State, key: SegmentKey, rival: SegmentKey, reviewer: Str) -> Span {
  claim if fails { identical(state, old state) }
  claim if succeeds {
    has_swapped(old state, state, key, rival, reviewer)
      and state.segments.row(key) is some(new)
      and new.outcome.joins(result)
      and every other: SegmentKey {
        other == key
          or other == rival
          or state.segments.row(other) == (old state).segments.row(other)
      }
  }

  saved = state.segments.get(key) else panic("the route has found the segment")
  former = state.segments.get(rival) else fail Obstacle.no_conflict
  (:conflicting(contender), :accepted(outgoing)) =
    (saved.outcome, former.outcome) else fail Obstacle.no_conflict
  if outgoing.span() != contender.pipe.span() { fail Obstacle.no_conflict }

  pipe = pipe_to_accept(state, saved)
  state.segments.put(rival, Segment {
    ..former,
    outcome: :superseded(outgoing, key),
    reviewed_by: reviewer,
  })

  state.segments.put(key, Segment {
    ..saved,
    outcome: :accepted(pipe),
    reviewed_by: reviewer,
    replaces: rival,
  })

  pipe.span()
}

pub spec fn has_swapped(
  before: State,
  after: State,
  key: SegmentKey,
  rival: SegmentKey,
  reviewer: Str,
) -> Bool {
  before.segments.row(key) is some(saved)
    and saved.outcome is :conflicting(contender)
    and before.segments.row(rival) is some(former)
    and former.outcome is :accepted(outgoing)
    and outgoing.span() == contender.pipe.span()
    and before.is_snapped_right(contender.pipe, contender.pending())
    and after.segments.row(key) is some(new)
    and new.cells == saved.cells
    and new.outcome == :accepted(contender.pipe)
    and new.replaces == rival
    and after.segments.row(rival) is some(record)
    and record.cells == former.cells
    and record.outcome == :superseded(outgoing, key)
    and record.replaces == former.replaces
    and record.reviewed_by == reviewer
}

// The pipe of a conflicting segment, if a reviewer may let it in as it stands.
fn pipe_to_accept(state: State, saved: Segment) -> Pipe {
  claim succeeds
    == (saved.outcome is :conflicting(contender)
      and not deciding.repeats_a_pipe(state, saved.cells.get(:id), contender.pipe)
      and deciding.still_lands(state, contender))

  claim if succeeds {
    saved.outcome is :conflicting(contender)
      and result == contender.pipe
      and state.is_snapped_right(result, contender.pending())
  }

  :conflicting(contender) = saved.outcome else fail Obstacle.no_conflict
  if state.original_of(saved.cells.get(:id), contender.pipe) is not none {
    fail Obstacle.no_conflict
  }

  if not network.is_up_to_date(state, contender) { fail Obstacle.outdated }
  contender.pipe
}

// Any number of segments may conflict between two manholes, so they're taken further by jobs.
pub fn judge_again(edit state: State, edit tx: Tx, spans: [Span]) {
  claim every key: SegmentKey {
    if (old state).queued.keys().has(key) or is_contender(state, key, spans) {
      state.queued.keys().has(key)
    }
  }

  var keys = List<SegmentKey>(), seen = Set<Span>()
  for done, span in spans {
    invariant every earlier in spans[..done] { seen.has(earlier) }
    invariant every key: SegmentKey {
      if state.segments.row(key)?.outcome is some(:conflicting(contender))
          and seen.has(contender.pipe.span()) {
        keys.has(key)
      }
    }

    if not seen.has(span) { keys.append(state.contenders_at(span)) }
    seen.add(span)
  }

  keys.sort()  // so that an upload's segments share their jobs
  queues.schedule(edit state.queued, edit tx, keys, :resnap)
}
