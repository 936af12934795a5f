// Where on the map a segment's tied ends reach, so that a new manhole can find the ties that it may
// change. An end reaches as far as its own upload's tolerance, whatever is set now.
import ./geometry { Distance, Point, is_within, lies_within }
import ./segment { Outcome }

// Whether either end is tied, and is within its tolerance of the point.
pub fn is_near(outcome: Outcome, point: Point) -> Bool {
  :pending(pending) = outcome else return false
  (survey, tolerance) = (pending.survey, pending.criteria.tolerance)
  (pending.upstream is :tied(_) and is_within(survey.upstream.at, point, tolerance))
    or (pending.downstream is :tied(_) and is_within(survey.downstream.at, point, tolerance))
}

// A square's width in millimeters, its column and its row.
pub type Square = (Int, Int, Int)

// A tied end is filed in squares that are at least twice its tolerance, so it's in four at most.
pub table Scale | width: Int {
  fine          | 100
  usual         | 5_000
  coarse        | 200_000
}

table scale_for(reach: Int) -> Scale {
  0..=50     => :fine
  51..=2_500 => :usual
  else       => :coarse
}

fn Scale.line(self, millimeters: Int) -> Int { millimeters.floor_div(@width) }

pub fn Scale.square_of(self, point: Point) -> Square {
  (@width, @line(point.x.units), @line(point.y.units))
}

// The squares that the tied ends reach into, some of them more than once.
pub fn squares_of(outcome: Outcome) -> List<Square> {
  claim every point: Point {
    if is_near(outcome, point) {
      any scale: Scale { result.has(scale.square_of(point)) }
    }
  }

  :pending(pending) = outcome else return []
  (survey, tolerance) = (pending.survey, pending.criteria.tolerance)
  var squares = List<Square>()
  if pending.upstream is :tied(_) {
    squares.append(squares_around(survey.upstream.at, tolerance))
  }

  if pending.downstream is :tied(_) {
    squares.append(squares_around(survey.downstream.at, tolerance))
  }

  squares
}

fn squares_around(at: Point, tolerance: Distance) -> List<Square> {
  claim every point: Point {
    if lies_within(at, point, tolerance) { result.has(scale_for(tolerance.units).square_of(point)) }
  }

  (x, y, reach) = (at.x.units, at.y.units, tolerance.units)
  scale = scale_for(reach)
  (west, east) = (scale.line(x - reach), scale.line(x + reach))
  (south, north) = (scale.line(y - reach), scale.line(y + reach))
  prove every point: Point {
    if lies_within(at, point, tolerance) {
      x - reach <= point.x.units <= x + reach and y - reach <= point.y.units <= y + reach
    }
  }

  width = scale.width
  [(width, west, south), (width, west, north), (width, east, south), (width, east, north)]
}
