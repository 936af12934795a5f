// For each upload, a point from its last call that the elevation service answered. A restart only
// loses a hint.
import ./geometry { Point }

pub locked port Answered = LastAnswers { recall, remember, forget }

pub type LastAnswers { points: Map<Text, Point> }

pub fn LastAnswers.new() -> LastAnswers { LastAnswers { points: Map() } }

fn LastAnswers.recall(self, upload: Str) -> Point? { @points.get(upload) }
fn LastAnswers.remember(edit self, upload: Str, point: Point) { @points[upload] = point }
fn LastAnswers.forget(edit self, upload: Str) { _ = @points.swap_remove(upload) }
