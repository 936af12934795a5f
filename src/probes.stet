// Tells an elevation service that fails some points from one that fails every call.
import settings
import ./elevation { Grounds }
import ./geometry { Point }

pub locked port Answered = LastAnswers { recall, remember, forget }

// For each upload, a point from its last call that was answered. A restart only loses a hint.
pub type LastAnswers { points: Map<Text, Point> }

pub fn LastAnswers.new() -> LastAnswers { LastAnswers { points: Map() } }

fn LastAnswers.recall(self, upload: Str) -> Point? { @points.get(upload) }
fn LastAnswers.remember(edit self, upload: Str, point: Point) { @points[upload] = point }
fn LastAnswers.forget(edit self, upload: Str) { _ = @points.swap_remove(upload) }

pub fn ground_at(upload: Str, points: [Point]) -> Grounds {
  first = points.first() else return Grounds.empty()
  grounds = settings.Given<elevation.Service>.get().ground_at(points)
  Answered.remember(upload, first)
  grounds
}

// After a call for `points` has failed, asks about the one point that's likeliest to be answered,
// and fails if it isn't.
pub fn require_an_answer(upload: Str, points: [Point]) {
  require not points.is_empty()

  likeliest = Answered.recall(upload) else points[Random.below(points.size)]
  _ = ground_at(upload, [likeliest]) catch e {
    Answered.forget(upload)
    fail e
  }
}
