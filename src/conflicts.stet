// A reviewer's decisions on which pipes are in the network. Each is part of a change.
import server/saved_state { Tx }
import ./checks
import ./pipes { Span }
import ./segment { Segment, SegmentKey }
import ./state { State }

// Why a decision can't be made.
pub type Obstacle = not_accepted

pub fn retire(edit state: State, edit tx: Tx, key: SegmentKey, note: Str) {
  saved = state.segments.get(key) else panic("the route has found the segment")
  :accepted(pipe) = saved.outcome else fail Obstacle.not_accepted
  retired = Segment { ..saved, outcome: :retired(pipe, note), reviewed_by: tx.user_id }
  state.segments.put(key, retired)
  judge_again(edit state, edit tx, pipe.span())
}

// Any number of segments may conflict between two manholes, so they're taken further by jobs.
fn judge_again(edit state: State, edit tx: Tx, span: Span) {
  checks.schedule(edit state.queued, edit tx, state.contenders_at(span), :resnap)
}
