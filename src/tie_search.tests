import ./geometry { Meters }
import ./manhole_search { Offset, Reach, Step, in_steps }
import ./state { pending_to, row_with, site_at }

// Each tie has a tolerance of its own, and is at the end that its Bool says.
test "a search finds the ties that looking at every segment does, once each" (
  tied: List<(Offset, Offset, Reach, Bool)>,
  added: List<(Offset, Offset)>,
  step: Step,
) {
  var state = State {}, wanted = List<SegmentKey>()
  for row, (x, y, reach, is_upstream) in tied {
    var pending = pending_to(0, :snapped(site_at("A", 0)))
    pending.criteria.tolerance = Meters.units(reach * step)
    if is_upstream {
      pending.survey.upstream.at = in_steps(step, x, y)
      pending.upstream = :tied([])
    } else {
      pending.survey.downstream.at = in_steps(step, x, y)
      pending.downstream = :tied([])
    }

    state.segments.put(("elm", row), row_with(:pending(pending)))
    if added.any(((east, north)) => (x - east).pow(2) + (y - north).pow(2) <= reach * reach) {
      wanted.push(("elm", row))
    }
  }

  expect segments_tied_near(state, added.map(((x, y)) => in_steps(step, x, y))) == wanted
}
