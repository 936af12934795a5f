// Replaces pipes with a whole upload's conflicting segments, as part of one change.
import json { Json }
import server/saved_state { Tx }
import ./deciding { is_stranded, only_settles_at }
import ./network
import ./pipes { Span }
import ./queues
import ./reviews { has_swapped, judge_again, swap_pipes }
import ./segment { Segment, SegmentKey }
import ./state { State }

// How many of an upload's conflicting segments replaced a pipe, and how many didn't.
pub data Tally is Json { replaced: Int, left: Int }

pub fn replace_upload(edit state: State, edit tx: Tx, upload: Str) -> Tally {
  claim only_swaps(old state, state, upload, tx.user_id)
  claim every key: SegmentKey { not is_stranded(state, key) or is_stranded(old state, key) }
  claim if deciding.is_valid(old state) { deciding.is_valid(state) }

  // A pipe that this survey found again stays in the network.
  claim every row: Int {
    if (old state).segments.row((upload, row))?.outcome is some(:rejected(:duplicate(pipe)))
        and (old state).segments.row(pipe)?.outcome is some(:accepted(_)) {
      state.segments.row(pipe) == (old state).segments.row(pipe)
    }
  }

  rows = state.segments.all().under(upload).keys()
  keys = rows.filter(key => state.segments.get(key)?.outcome is some(:conflicting(_)))
  spec before = state
  spans = swap_with_namesakes(edit state, upload, keys, originals_of(state, rows), tx.user_id)
  proof deciding.only_contenders_fall_due(before, state, spans)

  outdated = keys.filter(key => is_outdated(state, key))
  queues.schedule(edit state.queued, edit tx, outdated, :resnap)
  judge_again(edit state, edit tx, spans)
  Tally { replaced: spans.size, left: keys.size - spans.size }
}

// The pipes that these rows were rejected for duplicating.
fn originals_of(state: State, rows: [SegmentKey]) -> Set<SegmentKey> {
  claim every key in rows {
    if state.segments.row(key)?.outcome is some(:rejected(:duplicate(original))) {
      result.has(original)
    }
  }

  var originals = Set<SegmentKey>()
  for key in rows {
    some(:rejected(:duplicate(original))) = state.segments.get(key)?.outcome else continue
    originals.add(original)
  }

  originals
}

// Returns the manholes of each replacement that it made. It leaves the pipes in `spared` alone.
fn swap_with_namesakes(
  edit state: State,
  upload: Str,
  keys: [SegmentKey],
  spared: Set<SegmentKey>,
  reviewer: Str,
) -> List<Span> {
  proved require every key in keys { key.0 == upload }
  claim only_swaps(old state, state, upload, reviewer)
  claim only_settles_at(old state, state, result)
  claim keeps_pipes(old state, state, spared)

  namesakes = sole_namesakes(state, keys)
  var spans = List<Span>()
  for key in keys {
    invariant only_swaps(old state, state, upload, reviewer)
    invariant only_settles_at(old state, state, spans)
    invariant keeps_pipes(old state, state, spared)

    rival = namesakes.get(key) else continue
    if spared.has(rival) or not is_earlier(state, rival.0, upload) { continue }
    spans.push(swap_pipes(edit state, key, rival, reviewer) catch _ { continue })
  }

  spans
}

spec fn keeps_pipes(before: State, after: State, keys: Set<SegmentKey>) -> Bool {
  every key: SegmentKey {
    if keys.has(key) and before.segments.row(key)?.outcome is some(:accepted(_)) {
      after.segments.row(key) == before.segments.row(key)
    }
  }
}

// Whether all that has happened is that this upload's segments have replaced other uploads' pipes.
spec fn only_swaps(before: State, after: State, upload: Str, reviewer: Str) -> Bool {
  every key: SegmentKey {
    now = after.segments.row(key)
    now == before.segments.row(key)
      or if key.0 == upload {
        now?.replaces is some(rival)
          and rival.0 != upload
          and has_swapped(before, after, key, rival, reviewer)
      } else {
        now?.outcome is some(:superseded(_, successor))
          and successor.0 == upload
          and has_swapped(before, after, successor, key, reviewer)
      }
  }
}

// Pairs each of these conflicting segments with the pipe that has its id and manholes, if there's
// just one, and no other of the segments has them. It reads each pair of manholes' pipes only once.
fn sole_namesakes(state: State, keys: [SegmentKey]) -> Map<SegmentKey, SegmentKey> {
  var namesakes = Map<SegmentKey, SegmentKey>()
  for span, contenders in state.segments.get_all(keys).group_by(((_, saved)) => span_of(saved)) {
    rivals = by_id(state.pipes_at(span))
    for id, named in by_id(contenders) {
      if named is [(key, _)] and rivals.get(id) is some([(rival, _)]) { namesakes[key] = rival }
    }
  }

  namesakes
}

fn span_of(saved: Segment) -> Span {
  :conflicting(contender) = saved.outcome else panic("it's listed as conflicting")
  contender.pipe.span()
}

fn by_id(rows: [(SegmentKey, Segment)]) -> Map<Text, List<(SegmentKey, Segment)>> {
  rows.group_by(((_, saved)) => Text(saved.cells.get(:id)))
}

fn is_earlier(state: State, upload: Str, other: Str) -> Bool {
  claim if result { upload != other }

  (some(one), some(later)) =
    (state.uploads.get(upload), state.uploads.get(other)) else panic("a segment has an upload")
  one.is_before(later)
}

fn is_outdated(state: State, key: SegmentKey) -> Bool {
  state.segments.get(key)?.outcome is some(:conflicting(contender))
    and not network.is_up_to_date(state, contender)
}
