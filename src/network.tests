// Compares the steps with a plain model, on a small map where ties and near misses are common.
import ./elevation { fake_grounds }
import ./geometry { Elevation, Meters }
import ./standards { SlopeRow }
import ./survey_file { Column }

// Everything is counted in steps of 0.25 m.
type Step = Int where 0 <= it <= 5
data Spot { x: Step, y: Step }
data Sketch { from: Spot, to: Spot, top: Step, bottom: Step }

const city = Standards {
  tolerance: 0.5,
  cover: 0.25,
  slopes: [SlopeRow { diameter: 200, slope: 50 }],
}

fn meters(steps: Step) -> Elevation { Meters.units(steps * 250) }
fn point(spot: Spot) -> Point { Point { x: meters(spot.x), y: meters(spot.y) } }
fn ground(spot: Spot) -> Step { 5 - spot.x / 2 }
fn squared(a: Spot, b: Spot) -> Int { (a.x - b.x).pow(2) + (a.y - b.y).pow(2) }

fn closest(spot: Spot, manholes: [Spot]) -> List<Spot> {
  manholes.filter(manhole => {
    squared(spot, manhole) <= 4
      and manholes.all(other => squared(spot, manhole) <= squared(spot, other))
  })
}

// `joined` has the pairs of manholes that have a pipe so far.
fn expected(sketch: Sketch, manholes: [Spot], edit joined: Set<(Spot, Spot)>) -> Status {
  if sketch.bottom > sketch.top { return :rejected }
  (from, to) = (closest(sketch.from, manholes), closest(sketch.to, manholes))
  if from.size > 1 or to.size > 1 { return :held }
  if from.is_empty() or to.is_empty() { return :awaiting_manhole }

  length = F64(squared(from[0], to[0])).sqrt()
  is_steep = length > 0.0 and F64(sketch.top - sketch.bottom) / length >= 0.5
  is_deep = sketch.top <= ground(from[0]) - 1 and sketch.bottom <= ground(to[0]) - 1
  if not (is_steep and is_deep) { return :rejected }
  if joined.has((from[0], to[0])) { return :conflicting }
  joined.extend([(from[0], to[0]), (to[0], from[0])])
  :accepted
}

// Each has its own id, so that none is a duplicate.
fn rows_of(sketches: [Sketch]) -> List<Row> {
  if sketches.is_empty() { return [] }
  var file = Text("{Column.all.map(column => column.name).join(",")}\n")
  for index, Sketch { from, to, top, bottom } in sketches {
    numbers = [from.x, from.y, top, to.x, to.y, bottom].map(steps => "{meters(steps)}")
    file.add("{index},{numbers.join(",")},200\n")
  }

  survey_file.read(file)
}

test "every segment gets the status that the spec gives it" (
  spots: Set<Spot>,
  sketches: List<Sketch>,
) {
  manholes = spots.keys()
  var state = State {}, tx = saved_state.fake_tx("cy", Moment.epoch())
  for index, spot in manholes {
    state.manholes.insert("M{index}", Manhole { at: point(spot), status: :existing })
  }

  grounds = fake_grounds(manholes.map(spot => (point(spot), meters(ground(spot)))))
  rows = rows_of(sketches)
  _ = add_segments(edit state, edit tx, "elm", rows, city)
  var joined = Set<(Spot, Spot)>()
  for index, sketch in sketches {
    wanted = expected(sketch, manholes, edit joined)
    expect advance(edit state, ("elm", rows[index].number), grounds) == wanted
  }
}
