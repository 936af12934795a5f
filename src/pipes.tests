const criteria = Criteria { tolerance: 0.5, cover: 1, min_slope: 0.4 }

// Two manholes 50 m apart, so a pipe between them has to fall 0.2 m.
const top = Junction { manhole: Site { id: "A", at: Point { x: 0, y: 0 } }, ground: 100 }
const bottom = Junction { manhole: Site { id: "B", at: Point { x: 30, y: 40 } }, ground: 99 }

fn between(from: Point, upstream: Elevation, to: Point, downstream: Elevation) -> Survey {
  Survey {
    upstream: SurveyedEnd { at: from, invert: upstream },
    downstream: SurveyedEnd { at: to, invert: downstream },
    diameter: 200,
  }
}

fn check_inverts(upstream: Elevation, downstream: Elevation) -> Pipe {
  check(between(top.manhole.at, upstream, bottom.manhole.at, downstream), criteria, top, bottom)
}

test "exactly the minimum slope is enough" {
  expect check_inverts(97.2, 97).downstream == bottom
  expect check_inverts(97.199, 97) fails :too_flat(_, _, _)
  expect check_inverts(97, 97) fails :too_flat(_, _, _)
  expect check_inverts(97, 97.001) fails :uphill
  expect check_inverts(90, 97) fails :uphill
}

test "exactly the required cover is enough, at each end" {
  expect check_inverts(99, 98).upstream == top
  expect check_inverts(99.001, 98) fails :too_shallow(:upstream, _, _)
  expect check_inverts(99, 98.001) fails :too_shallow(:downstream, _, _)
}

test "the slope is taken between the manholes, and not between the surveyed points" {
  short = between(Point { x: 0.3, y: 0.4 }, 97.199, bottom.manhole.at, 97)
  expect check(short, criteria, top, bottom) fails :too_flat(_, _, _)
}

test "a pipe can't end where it starts" {
  stub = between(top.manhole.at, 98, Point { x: 0.1, y: 0 }, 97)
  expect check(stub, criteria, top, top) fails :zero_length
}

test "the slope agrees with plain division" (survey: Survey, min_slope: Slope) {
  (from, to) = (survey.upstream.at, survey.downstream.at)
  length = (F64(from.x - to.x).powi(2) + F64(from.y - to.y).powi(2)).sqrt()
  spare = F64(survey.upstream.invert - survey.downstream.invert) - length * F64(min_slope) / 100.0
  if spare.abs() > 1e-6 {
    expect meets_slope(survey, from, to, min_slope) == (spare > 0.0)
  }
}
