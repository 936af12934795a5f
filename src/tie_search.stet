// Finds the ties that a new manhole may change. A tied end reaches as far as its own upload's
// tolerance, whatever is set now.
import ./geometry { Distance, Point, is_within, lies_within }
import ./segment { Outcome, SegmentKey }
import ./state { State }

// Whether either end is tied, and is within its tolerance of the point.
fn is_near(outcome: Outcome, point: Point) -> Bool {
  :pending(pending) = outcome else return false
  (survey, tolerance) = (pending.survey, pending.criteria.tolerance)
  (pending.upstream is :tied(_) and is_within(survey.upstream.at, point, tolerance))
    or (pending.downstream is :tied(_) and is_within(survey.downstream.at, point, tolerance))
}

// A square's width in millimeters, its column and its row.
pub type Square = (Int, Int, Int)

// This works the other way round from `ManholeGrid`, since here the tolerance belongs to what's
// filed, and not to the search. A tied end is filed in just the grid that suits it, and a search
// reads every grid. The widths differ too: a square is at least twice the end's tolerance, so that
// the end is in four at most.
table TieGrid | width: Int {
  fine        | 100
  usual       | 5_000
  coarse      | 200_000
}

table grid_for(reach: Int) -> TieGrid {
  0..=50     => :fine
  51..=2_500 => :usual
  else       => :coarse
}

fn TieGrid.line(self, millimeters: Int) -> Int { millimeters.floor_div(@width) }

fn TieGrid.square_of(self, point: Point) -> Square {
  (@width, @line(point.x.units), @line(point.y.units))
}

// The squares that the tied ends reach into, some of them more than once.
pub fn squares_of(outcome: Outcome) -> List<Square> {
  claim every point: Point {
    if is_near(outcome, point) {
      any grid: TieGrid { result.has(grid.square_of(point)) }
    }
  }

  :pending(pending) = outcome else return []
  (survey, tolerance) = (pending.survey, pending.criteria.tolerance)
  var squares = List<Square>()
  if pending.upstream is :tied(_) {
    squares.append(squares_around(survey.upstream.at, tolerance))
  }

  if pending.downstream is :tied(_) {
    squares.append(squares_around(survey.downstream.at, tolerance))
  }

  squares
}

fn squares_around(at: Point, tolerance: Distance) -> List<Square> {
  claim every point: Point {
    if lies_within(at, point, tolerance) { result.has(grid_for(tolerance.units).square_of(point)) }
  }

  (x, y, reach) = (at.x.units, at.y.units, tolerance.units)
  grid = grid_for(reach)
  (west, east) = (grid.line(x - reach), grid.line(x + reach))
  (south, north) = (grid.line(y - reach), grid.line(y + reach))
  prove every point: Point {
    if lies_within(at, point, tolerance) {
      x - reach <= point.x.units <= x + reach and y - reach <= point.y.units <= y + reach
    }
  }

  width = grid.width
  [(width, west, south), (width, west, north), (width, east, south), (width, east, north)]
}

// The segments that have a tied end within its tolerance of any of these points, in order.
pub fn segments_tied_near(state: State, points: [Point]) -> List<SegmentKey> {
  claim every key: SegmentKey {
    result.has(key) == any point in points { is_tied_near(state, key, point) }
  }

  var keys = ties_in_grid(state, :fine, points)
    + ties_in_grid(state, :usual, points)
    + ties_in_grid(state, :coarse, points)
  keys.sort()
  keys.dedup()
  keys
}

pub spec fn is_tied_near(state: State, key: SegmentKey, point: Point) -> Bool {
  state.segments.row(key) is some(saved) and is_near(saved.outcome, point)
}

spec fn is_filed_in(state: State, key: SegmentKey, square: Square) -> Bool {
  state.segments.row(key) is some(saved) and squares_of(saved.outcome).has(square)
}

// Each square is read once, however many of the points are in it.
fn ties_in_grid(state: State, grid: TieGrid, points: [Point]) -> List<SegmentKey> {
  claim every key in result {
    any point in points { is_tied_near(state, key, point) }
  }

  claim every key: SegmentKey, point: Point {
    if points.has(point)
        and is_tied_near(state, key, point)
        and is_filed_in(state, key, grid.square_of(point)) {
      result.has(key)
    }
  }

  groups = points.group_by(point => grid.square_of(point))
  var keys = List<SegmentKey>()
  for square, inside in groups {
    invariant every key in keys {
      any point in points { is_tied_near(state, key, point) }
    }

    invariant every key: SegmentKey, point: Point {
      if points.has(point)
          and is_tied_near(state, key, point)
          and is_filed_in(state, key, grid.square_of(point)) {
        keys.has(key) or _rest.has(grid.square_of(point))
      }
    }

    prove every point: Point {
      inside.has(point) == (points.has(point) and grid.square_of(point) == square)
    }

    keys.append(ties_in_square(state, square, inside))
  }

  keys
}

fn ties_in_square(state: State, square: Square, points: [Point]) -> List<SegmentKey> {
  claim every key: SegmentKey {
    result.has(key)
      == (is_filed_in(state, key, square)
        and any point in points { is_tied_near(state, key, point) })
  }

  state.segments.all_with_key(it => it.tie, square).keys().filter(key => {
    saved = state.segments.get(key) else panic("an index has only stored rows")
    points.any(point => is_near(saved.outcome, point))
  })
}
