// A reviewer's decisions on which pipes are in the network. Each is part of a change.
import server/saved_state { Tx }
import ./checks
import ./network
import ./pipes { Pipe, Span }
import ./segment { Segment, SegmentKey }
import ./state { State }

// Why a decision can't be made.
pub type Obstacle = not_accepted | no_conflict | outdated

pub fn retire(edit state: State, edit tx: Tx, key: SegmentKey, note: Str) {
  saved = state.segments.get(key) else panic("the route has found the segment")
  :accepted(pipe) = saved.outcome else fail Obstacle.not_accepted
  retired = Segment { ..saved, outcome: :retired(pipe, note), reviewed_by: tx.user_id }
  state.segments.put(key, retired)
  judge_again(edit state, edit tx, pipe.span())
}

pub fn keep_both(edit state: State, edit tx: Tx, key: SegmentKey) {
  saved = state.segments.get(key) else panic("the route has found the segment")
  pipe = pipe_to_accept(state, saved)
  state.segments.put(key, Segment { ..saved, outcome: :accepted(pipe), reviewed_by: tx.user_id })
  judge_again(edit state, edit tx, pipe.span())
}

pub fn replace_pipe(edit state: State, edit tx: Tx, key: SegmentKey, rival: SegmentKey) {
  span = swap_pipes(edit state, key, rival, tx.user_id)
  judge_again(edit state, edit tx, span)
}

// Puts a conflicting segment in the place of its rival, and returns their manholes.
fn swap_pipes(edit state: State, key: SegmentKey, rival: SegmentKey, reviewer: Str) -> Span {
  saved = state.segments.get(key) else panic("the route has found the segment")
  former = state.segments.get(rival) else fail Obstacle.no_conflict
  (:conflicting(contender), :accepted(outgoing)) =
    (saved.outcome, former.outcome) else fail Obstacle.no_conflict
  if outgoing.span() != contender.pipe.span() { fail Obstacle.no_conflict }

  pipe = pipe_to_accept(state, saved)
  state.segments.put(rival, Segment {
    ..former,
    outcome: :superseded(outgoing, key),
    reviewed_by: reviewer,
  })

  state.segments.put(key, Segment {
    ..saved,
    outcome: :accepted(pipe),
    reviewed_by: reviewer,
    replaces: rival,
  })

  pipe.span()
}

// The pipe of a conflicting segment, if a reviewer may let it in as it stands.
fn pipe_to_accept(state: State, saved: Segment) -> Pipe {
  :conflicting(contender) = saved.outcome else fail Obstacle.no_conflict
  if state.original_of(saved.cells.get(:id), contender.pipe) is not none {
    fail Obstacle.no_conflict
  }

  if not network.is_up_to_date(state, contender) { fail Obstacle.outdated }
  contender.pipe
}

// Any number of segments may conflict between two manholes, so they're taken further by jobs.
fn judge_again(edit state: State, edit tx: Tx, span: Span) {
  checks.schedule(edit state.queued, edit tx, state.contenders_at(span), :resnap)
}
