// The client for the city's elevation service.
import error
import json { Json }
import settings
import web
import ./geometry { Elevation, Meters, Point }

pub type Service { api: web.Client }

pub fn from_settings() -> Service {
  url = settings.url("ELEVATION_URL") else fail settings.invalid("ELEVATION_URL", "it isn't set")
  Service { api: web.Client { site: web.site(url) } }
}

data Question is Json { points: List<Point> }
data Answer is Json { elevations: List<F64?> }

// The service's answers, by position. Only `ground_at` can put one in, so no other code can make
// up an elevation, or take one manhole's for another's.
pub type Grounds { answers: Map<Point, Elevation?> }

pub fn Grounds.empty() -> Grounds { Grounds { answers: Map() } }

// Returns none if the service wasn't asked about that point, and `some(none)` if it has no data.
pub fn Grounds.at(self, point: Point) -> Elevation?? { @answers.get(point) }

// Asks for the ground's elevation at each point. Fails if the service doesn't give a whole answer,
// since that says nothing about the ground.
pub fn Service.ground_at(self, points: [Point]) -> Grounds {
  claim before web.Client.post_json(_, _, body, _) {
    body == json.encode(Question { points: copy points })
  }

  claim if succeeds {
    last web.Client.post_json<Answer>(_, _, _, _) returned answer
      and result.is_from(points, answer.elevations)
  }

  question = json.encode(Question { points: copy points })
  answer = @api.post_json<Answer>("/elevations", question, effect: :reads)
  if answer.elevations.size != points.size {
    fail error.other("the elevation service didn't give one elevation for each point")
  }

  pair_up(points, answer.elevations)
}

// Whether a call failed because the service is off or busy. Any other failure may be down to the
// points that it was asked about.
pub fn is_outage(failure: error.Error) -> Bool { failure.code is "refused" | "429" | "503" }

// Whether it has just these points, each with the height that's at the same place in `heights`.
spec fn Grounds.is_from(self, points: [Point], heights: [F64?]) -> Bool {
  heights.size == points.size and every point: Point {
    match @at(point) {
      none => not points.has(point)
      some(ground) => any index in 0..points.size {
        points[index] == point and ground == to_elevation(heights[index])
      }
    }
  }
}

fn pair_up(points: [Point], heights: [F64?]) -> Grounds {
  require heights.size == points.size
  claim result.is_from(points, heights)

  var answers = Map<Point, Elevation?>()
  for index, point in points {
    invariant Grounds { answers }.is_from(points[..index], heights[..index])

    answers[point] = to_elevation(heights[index])
  }

  Grounds { answers }
}

// Inverts and cover are whole millimeters, so rounding down never changes which pipes have enough
// cover. A height that no ground has, such as -9999, is how many services say "no data".
fn to_elevation(meters: F64?) -> Elevation? {
  // No cover is ever measured from a height that's farther from the sea than Everest's.
  claim if result is some(ground) { -9_000 <= ground <= 9_000 }

  height = try Meters.from_float(try meters, :floor)
  if -9_000 <= height <= 9_000 { height } else { none }
}
