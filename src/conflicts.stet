// A reviewer's decisions on which pipes are in the network. Each is part of a change.
import json { Json }
import server/saved_state { Tx }
import ./deciding { is_contender, is_stranded, only_settles_at }
import ./network
import ./pipes { Pipe, Span }
import ./queues
import ./rules/segment_rules { is_snapped_right }
import ./segment { Segment, SegmentKey }
import ./state { State }

// Why a decision can't be made.
pub type Obstacle = not_accepted | no_conflict | outdated

pub fn retire(edit state: State, edit tx: Tx, key: SegmentKey, note: Str) {
  saved = state.segments.get(key) else panic("the route has found the segment")
  :accepted(pipe) = saved.outcome else fail Obstacle.not_accepted
  retired = Segment { ..saved, outcome: :retired(pipe, note), reviewed_by: tx.user_id }
  spec before = state
  state.segments.put(key, retired)
  proof deciding.only_contenders_fall_due(before, state, [pipe.span()])
  judge_again(edit state, edit tx, [pipe.span()])
}

pub fn keep_both(edit state: State, edit tx: Tx, key: SegmentKey) {
  saved = state.segments.get(key) else panic("the route has found the segment")
  pipe = pipe_to_accept(state, saved)
  spec before = state
  state.segments.put(key, Segment { ..saved, outcome: :accepted(pipe), reviewed_by: tx.user_id })
  proof deciding.only_contenders_fall_due(before, state, [pipe.span()])
  judge_again(edit state, edit tx, [pipe.span()])
}

pub fn replace_pipe(edit state: State, edit tx: Tx, key: SegmentKey, rival: SegmentKey) {
  spec before = state
  span = swap_pipes(edit state, key, rival, tx.user_id)
  proof deciding.only_contenders_fall_due(before, state, [span])
  judge_again(edit state, edit tx, [span])
}

// How many of an upload's conflicting segments replaced a pipe, and how many didn't.
pub data Tally is Json { replaced: Int, left: Int }

pub fn replace_upload(edit state: State, edit tx: Tx, upload: Str) -> Tally {
  claim only_swaps(old state, state, upload, tx.user_id)
  claim every key: SegmentKey { not is_stranded(state, key) or is_stranded(old state, key) }
  claim if deciding.is_valid(old state) { deciding.is_valid(state) }

  // A pipe that this survey found again stays in the network.
  claim every row: Int {
    if (old state).segments.row((upload, row))?.outcome is some(:rejected(:duplicate(pipe)))
        and (old state).segments.row(pipe)?.outcome is some(:accepted(_)) {
      state.segments.row(pipe) == (old state).segments.row(pipe)
    }
  }

  rows = state.segments.all().under(upload).keys()
  keys = rows.filter(key => state.segments.get(key)?.outcome is some(:conflicting(_)))
  spec before = state
  spans = swap_with_namesakes(edit state, upload, keys, originals_of(state, rows), tx.user_id)
  proof deciding.only_contenders_fall_due(before, state, spans)

  outdated = keys.filter(key => is_outdated(state, key))
  queues.schedule(edit state.queued, edit tx, outdated, :resnap)
  judge_again(edit state, edit tx, spans)
  Tally { replaced: spans.size, left: keys.size - spans.size }
}

// The pipes that these rows were rejected for duplicating.
fn originals_of(state: State, rows: [SegmentKey]) -> Set<SegmentKey> {
  claim every key in rows {
    if state.segments.row(key)?.outcome is some(:rejected(:duplicate(original))) {
      result.has(original)
    }
  }

  var originals = Set<SegmentKey>()
  for key in rows {
    some(:rejected(:duplicate(original))) = state.segments.get(key)?.outcome else continue
    originals.add(original)
  }

  originals
}

// Returns the manholes of each replacement that it made. It leaves the pipes in `spared` alone.
fn swap_with_namesakes(
  edit state: State,
  upload: Str,
  keys: [SegmentKey],
  spared: Set<SegmentKey>,
  reviewer: Str,
) -> List<Span> {
  proved require every key in keys { key.0 == upload }
  claim only_swaps(old state, state, upload, reviewer)
  claim only_settles_at(old state, state, result)
  claim keeps_pipes(old state, state, spared)

  namesakes = sole_namesakes(state, keys)
  var spans = List<Span>()
  for key in keys {
    invariant only_swaps(old state, state, upload, reviewer)
    invariant only_settles_at(old state, state, spans)
    invariant keeps_pipes(old state, state, spared)

    rival = namesakes.get(key) else continue
    if spared.has(rival) or not is_earlier(state, rival.0, upload) { continue }
    spans.push(swap_pipes(edit state, key, rival, reviewer) catch _ { continue })
  }

  spans
}

spec fn keeps_pipes(before: State, after: State, keys: Set<SegmentKey>) -> Bool {
  every key: SegmentKey {
    if keys.has(key) and before.segments.row(key)?.outcome is some(:accepted(_)) {
      after.segments.row(key) == before.segments.row(key)
    }
  }
}

// Whether all that has happened is that this upload's segments have replaced other uploads' pipes.
spec fn only_swaps(before: State, after: State, upload: Str, reviewer: Str) -> Bool {
  every key: SegmentKey {
    now = after.segments.row(key)
    now == before.segments.row(key)
      or if key.0 == upload {
        now?.replaces is some(rival)
          and rival.0 != upload
          and has_swapped(before, after, key, rival, reviewer)
      } else {
        now?.outcome is some(:superseded(_, successor))
          and successor.0 == upload
          and has_swapped(before, after, successor, key, reviewer)
      }
  }
}

spec fn has_swapped(
  before: State,
  after: State,
  key: SegmentKey,
  rival: SegmentKey,
  reviewer: Str,
) -> Bool {
  before.segments.row(key) is some(saved)
    and saved.outcome is :conflicting(contender)
    and before.segments.row(rival) is some(former)
    and former.outcome is :accepted(outgoing)
    and outgoing.span() == contender.pipe.span()
    and is_snapped_right(before, contender.pipe, contender.pending())
    and after.segments.row(key) is some(new)
    and new.cells == saved.cells
    and new.outcome == :accepted(contender.pipe)
    and new.replaces == rival
    and after.segments.row(rival) is some(record)
    and record.cells == former.cells
    and record.outcome == :superseded(outgoing, key)
    and record.replaces == former.replaces
    and record.reviewed_by == reviewer
}

// Pairs each of these conflicting segments with the pipe that has its id and manholes, if there's
// just one, and no other of the segments has them. It reads each pair of manholes' pipes only once.
fn sole_namesakes(state: State, keys: [SegmentKey]) -> Map<SegmentKey, SegmentKey> {
  var namesakes = Map<SegmentKey, SegmentKey>()
  for span, contenders in state.segments.get_all(keys).group_by(((_, saved)) => span_of(saved)) {
    rivals = by_id(state.pipes_at(span))
    for id, named in by_id(contenders) {
      if named is [(key, _)] and rivals.get(id) is some([(rival, _)]) { namesakes[key] = rival }
    }
  }

  namesakes
}

fn span_of(saved: Segment) -> Span {
  :conflicting(contender) = saved.outcome else panic("it's listed as conflicting")
  contender.pipe.span()
}

fn by_id(rows: [(SegmentKey, Segment)]) -> Map<Text, List<(SegmentKey, Segment)>> {
  rows.group_by(((_, saved)) => Text(saved.cells.get(:id)))
}

fn is_earlier(state: State, upload: Str, other: Str) -> Bool {
  claim if result { upload != other }

  (some(one), some(later)) =
    (state.uploads.get(upload), state.uploads.get(other)) else panic("a segment has an upload")
  one.is_before(later)
}

fn is_outdated(state: State, key: SegmentKey) -> Bool {
  state.segments.get(key)?.outcome is some(:conflicting(contender))
    and not network.is_up_to_date(state, contender)
}

// Puts a conflicting segment in the place of its rival, and returns their manholes.
fn swap_pipes(edit state: State, key: SegmentKey, rival: SegmentKey, reviewer: Str) -> Span {
  claim if fails { identical(state, old state) }
  claim if succeeds {
    has_swapped(old state, state, key, rival, reviewer)
      and state.segments.row(key) is some(new)
      and new.outcome.joins(result)
      and every other: SegmentKey {
        other == key
          or other == rival
          or state.segments.row(other) == (old state).segments.row(other)
      }
  }

  saved = state.segments.get(key) else panic("the route has found the segment")
  former = state.segments.get(rival) else fail Obstacle.no_conflict
  (:conflicting(contender), :accepted(outgoing)) =
    (saved.outcome, former.outcome) else fail Obstacle.no_conflict
  if outgoing.span() != contender.pipe.span() { fail Obstacle.no_conflict }

  pipe = pipe_to_accept(state, saved)
  state.segments.put(rival, Segment {
    ..former,
    outcome: :superseded(outgoing, key),
    reviewed_by: reviewer,
  })

  state.segments.put(key, Segment {
    ..saved,
    outcome: :accepted(pipe),
    reviewed_by: reviewer,
    replaces: rival,
  })

  pipe.span()
}

// The pipe of a conflicting segment, if a reviewer may let it in as it stands.
fn pipe_to_accept(state: State, saved: Segment) -> Pipe {
  claim succeeds
    == (saved.outcome is :conflicting(contender)
      and not deciding.repeats_a_pipe(state, saved.cells.get(:id), contender.pipe)
      and deciding.still_lands(state, contender))

  claim if succeeds {
    saved.outcome is :conflicting(contender)
      and result == contender.pipe
      and is_snapped_right(state, result, contender.pending())
  }

  :conflicting(contender) = saved.outcome else fail Obstacle.no_conflict
  if state.original_of(saved.cells.get(:id), contender.pipe) is not none {
    fail Obstacle.no_conflict
  }

  if not network.is_up_to_date(state, contender) { fail Obstacle.outdated }
  contender.pipe
}

// Any number of segments may conflict between two manholes, so they're taken further by jobs.
fn judge_again(edit state: State, edit tx: Tx, spans: [Span]) {
  claim every key: SegmentKey {
    if (old state).queued.keys().has(key) or is_contender(state, key, spans) {
      state.queued.keys().has(key)
    }
  }

  var keys = List<SegmentKey>(), seen = Set<Span>()
  for done, span in spans {
    invariant every earlier in spans[..done] { seen.has(earlier) }
    invariant every key: SegmentKey {
      if state.segments.row(key)?.outcome is some(:conflicting(contender))
          and seen.has(contender.pipe.span()) {
        keys.has(key)
      }
    }

    if not seen.has(span) { keys.append(state.contenders_at(span)) }
    seen.add(span)
  }

  keys.sort()  // so that an upload's segments share their jobs
  queues.schedule(edit state.queued, edit tx, keys, :resnap)
}
