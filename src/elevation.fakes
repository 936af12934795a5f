// Answers for a test that has no elevation service.
pub fn fake_grounds(heights: [(Point, Elevation)]) -> Grounds {
  Grounds { answers: Map.of(heights, ((point, height)) => (point, some(height))) }
}
