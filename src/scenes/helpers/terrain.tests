// A fake of the city's elevation service.
import json { Json }
import server/scenarios { FakeResponse, PeerRequest, Peers }
import ../../geometry { Point }

// It fails the whole of a call that has too many points, or any that's in its gap.
pub shared type Terrain {
  pub height_at: fn(Point) -> Text = flat,  // as JSON
  pub gap: Gap = :nowhere,
  pub max_points: MaxPoints = 200,
  pub failure: Failure = :status(500),
  pub stall_ms: Int = 20_000,
  pub call_count: Int = 0,
}

// A service takes at least one pipe's two ends in a call.
pub type MaxPoints = Int where 2 <= it <= 200

pub type ErrorStatus = Int where it is 400 | 404 | 413 | 422 | 500 | 502 | 504
pub type Failure = status(ErrorStatus) | hangs_up | stalls | answers_short

pub type Gap =
  | nowhere
  | far_north           // beyond y = 1000
  | manholes(Set<Int>)  // where number i is at (50i, 0)

fn Gap.has(self, point: Point) -> Bool {
  match self {
    :nowhere => false
    :far_north => point.y > 1000
    :manholes(numbers) => numbers.has(point.x.units / 50_000)
  }
}

fn flat(_point: Point) -> Text { "100" }

// The ground is at 100 m where x is 0, and falls 1 mm for each meter east. There's no data north
// of y = 1000.
pub fn sloping(point: Point) -> Text {
  if point.y > 1000 { "null" } else { (100.0 - F64(point.x) / 1000.0).to_fixed(6) }
}

data Question is Json { points: List<Point> }

pub Terrain is Peers {
  fn respond(edit self, request: PeerRequest) -> FakeResponse {
    expect request.route == ["POST", "elevations"]
    @call_count += 1
    question = json.try_decode<Question>(request.body) else panic("that isn't a list of points")
    if question.points.size > @max_points or question.points.any(point => @gap.has(point)) {
      return @failed_response()
    }

    heights = question.points.map(point => @height_at(point))
    FakeResponse { body: "\{\"elevations\":[{heights.join(",")}]}" }
  }
}

fn Terrain.failed_response(self) -> FakeResponse {
  match @failure {
    :status(status) => FakeResponse { status }
    :hangs_up => FakeResponse { status: 0 }
    :stalls => FakeResponse { delay_ms: @stall_ms }
    :answers_short => FakeResponse { body: `{"elevations":[100]}` }
  }
}

pub fn Terrain.set_gap(edit self, take gap: Gap) { @gap = gap }
