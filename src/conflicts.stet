// A reviewer's decisions on which pipes are in the network. Each is part of a change.
import json { Json }
import server/saved_state { Tx }
import ./checks
import ./network
import ./pipes { Pipe, Span }
import ./segment { Segment, SegmentKey, Status }
import ./state { State }

// Why a decision can't be made.
pub type Obstacle = not_accepted | no_conflict | outdated

pub fn retire(edit state: State, edit tx: Tx, key: SegmentKey, note: Str) {
  saved = state.segments.get(key) else panic("the route has found the segment")
  :accepted(pipe) = saved.outcome else fail Obstacle.not_accepted
  retired = Segment { ..saved, outcome: :retired(pipe, note), reviewed_by: tx.user_id }
  state.segments.put(key, retired)
  judge_again(edit state, edit tx, [pipe.span()])
}

pub fn keep_both(edit state: State, edit tx: Tx, key: SegmentKey) {
  saved = state.segments.get(key) else panic("the route has found the segment")
  pipe = pipe_to_accept(state, saved)
  state.segments.put(key, Segment { ..saved, outcome: :accepted(pipe), reviewed_by: tx.user_id })
  judge_again(edit state, edit tx, [pipe.span()])
}

pub fn replace_pipe(edit state: State, edit tx: Tx, key: SegmentKey, rival: SegmentKey) {
  span = swap_pipes(edit state, key, rival, tx.user_id)
  judge_again(edit state, edit tx, [span])
}

// How many of an upload's conflicting segments replaced a pipe, and how many didn't.
pub data Tally is Json { replaced: Int, left: Int }

pub fn replace_upload(edit state: State, edit tx: Tx, upload: Str) -> Tally {
  keys = state.segments.all_with_key(it => it.status, Status.conflicting.name).under(upload).keys()
  namesakes = sole_namesakes(state, keys)
  var spans = List<Span>()
  for key in keys {
    rival = namesakes.get(key) else continue
    if not is_earlier(state, rival.0, upload) { continue }
    spans.push(swap_pipes(edit state, key, rival, tx.user_id) catch _ { continue })
  }

  outdated = keys.filter(key => is_outdated(state, key))
  checks.schedule(edit state.queued, edit tx, outdated, :resnap)
  judge_again(edit state, edit tx, spans)
  Tally { replaced: spans.size, left: keys.size - spans.size }
}

// Pairs each of these conflicting segments with the pipe that has its id and manholes, if there's
// just one, and no other of the segments has them. It reads each pair of manholes' pipes only once.
fn sole_namesakes(state: State, keys: [SegmentKey]) -> Map<SegmentKey, SegmentKey> {
  var namesakes = Map<SegmentKey, SegmentKey>()
  for span, contenders in state.segments.get_all(keys).group_by(((_, saved)) => span_of(saved)) {
    rivals = by_id(state.pipes_at(span))
    for id, named in by_id(contenders) {
      if named is [(key, _)] and rivals.get(id) is some([(rival, _)]) { namesakes[key] = rival }
    }
  }

  namesakes
}

fn span_of(saved: Segment) -> Span {
  :conflicting(contender) = saved.outcome else panic("it's listed as conflicting")
  contender.pipe.span()
}

fn by_id(rows: [(SegmentKey, Segment)]) -> Map<Text, List<(SegmentKey, Segment)>> {
  rows.group_by(((_, saved)) => Text(saved.cells.get(:id)))
}

fn is_earlier(state: State, upload: Str, other: Str) -> Bool {
  (some(one), some(later)) =
    (state.uploads.get(upload), state.uploads.get(other)) else panic("a segment has an upload")
  one.is_before(later)
}

fn is_outdated(state: State, key: SegmentKey) -> Bool {
  state.segments.get(key)?.outcome is some(:conflicting(contender))
    and not network.is_up_to_date(state, contender)
}

// Puts a conflicting segment in the place of its rival, and returns their manholes.
fn swap_pipes(edit state: State, key: SegmentKey, rival: SegmentKey, reviewer: Str) -> Span {
  saved = state.segments.get(key) else panic("the route has found the segment")
  former = state.segments.get(rival) else fail Obstacle.no_conflict
  (:conflicting(contender), :accepted(outgoing)) =
    (saved.outcome, former.outcome) else fail Obstacle.no_conflict
  if outgoing.span() != contender.pipe.span() { fail Obstacle.no_conflict }

  pipe = pipe_to_accept(state, saved)
  state.segments.put(rival, Segment {
    ..former,
    outcome: :superseded(outgoing, key),
    reviewed_by: reviewer,
  })

  state.segments.put(key, Segment {
    ..saved,
    outcome: :accepted(pipe),
    reviewed_by: reviewer,
    replaces: rival,
  })

  pipe.span()
}

// The pipe of a conflicting segment, if a reviewer may let it in as it stands.
fn pipe_to_accept(state: State, saved: Segment) -> Pipe {
  :conflicting(contender) = saved.outcome else fail Obstacle.no_conflict
  if state.original_of(saved.cells.get(:id), contender.pipe) is not none {
    fail Obstacle.no_conflict
  }

  if not network.is_up_to_date(state, contender) { fail Obstacle.outdated }
  contender.pipe
}

// Any number of segments may conflict between two manholes, so they're taken further by jobs.
fn judge_again(edit state: State, edit tx: Tx, spans: [Span]) {
  var keys = Set.of(spans).keys().flat_map(span => state.contenders_at(span))
  keys.sort()  // so that an upload's segments share their jobs
  checks.schedule(edit state.queued, edit tx, keys, :resnap)
}
