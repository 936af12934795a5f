// The client for the city's elevation service.
import error
import json { Json }
import settings
import web
import ./geometry { Elevation, Meters, Point }

pub type Service { api: web.Client }

pub fn from_settings() -> Service {
  url = settings.url("ELEVATION_URL") else fail settings.invalid("ELEVATION_URL", "it isn't set")
  Service { api: web.Client { site: web.site(url) } }
}

data Question is Json { points: List<Point> }
data Answer is Json { elevations: List<F64?> }

// Returns the ground's elevation at each point, or none where the service has no data. Fails if it
// doesn't give a whole answer, since that says nothing about the ground.
pub fn Service.ground_at(self, points: [Point]) -> List<Elevation?> {
  claim if succeeds { result.size == points.size }

  question = json.encode(Question { points: copy points })
  answer = @api.post_json<Answer>("/elevations", question, effect: :reads)
  if answer.elevations.size != points.size {
    fail error.other("the elevation service didn't give one elevation for each point")
  }

  answer.elevations.map(meters => to_elevation(try meters))
}

// Inverts and cover are whole millimeters, so rounding down never changes which pipes have enough
// cover. A height that no ground has, such as -32768, is how many services say "no data".
fn to_elevation(meters: F64) -> Elevation? { Elevation.of(try Meters.from_float(meters, :floor)) }
