import ./geometry { Meters }

pub type Offset = Int where -11 <= it <= 11
pub type Reach = Int where 0 <= it <= 11

// Steps of these many millimeters land on the edges of each grid's squares, and of the tolerance.
pub type Step = Int where it is 1 | 25 | 500 | 5_000

pub fn in_steps(step: Step, x: Offset, y: Offset) -> Point {
  Point { x: Meters.units(x * step), y: Meters.units(y * step) }
}

test "a search finds what looking at every manhole does, once each" (
  manholes: List<(Offset, Offset, ManholeStatus)>,
  center: (Offset, Offset),
  reach: Reach,
  step: Step,
) {
  var state = State {}, wanted = List<Text>()
  for index, (x, y, status) in manholes {
    state.manholes.put("{index}", Manhole { at: in_steps(step, x, y), status })
    is_near = (x - center.0).pow(2) + (y - center.1).pow(2) <= reach * reach
    if is_near and status is :existing { wanted.push("{index}") }
  }

  point = in_steps(step, center.0, center.1)
  found = sites_near(state, point, Meters.units(reach * step), :existing)
  expect found.map(site => site.id).sorted() == wanted.sorted()
}
