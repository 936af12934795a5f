import ./geometry { Coordinate }

const origin = Point { x: 0, y: 0 }

fn site(id: Str, x: Coordinate, y: Coordinate) -> Site { Site { id, at: Point { x, y } } }

test "the tolerance is a circle that includes its edge" {
  expect snap(origin, [site("A", 0.3, -0.4)], 0.5) == :nearest(site("A", 0.3, -0.4))
  expect snap(origin, [site("A", 0.3, -0.401)], 0.5) == :nothing_near
  expect snap(origin, [site("A", 0.5, 0.001)], 0.5) == :nothing_near
  expect snap(origin, [], 0.5) == :nothing_near
}

test "the nearest manhole wins, even if two farther ones are tied" {
  sites = [site("A", 0.2, 0), site("B", -0.2, 0), site("C", 0, 0.199)]
  expect snap(origin, sites, 0.5) == :nearest(sites[2])
}

test "equally close manholes are a tie, whatever their directions" {
  sites = [site("A", 0.3, 0.4), site("B", 0.5, 0.001), site("C", -0.5, 0)]
  expect snap(origin, sites, 1) == :tie([sites[0], sites[2]])
  expect snap(origin, sites, 0.499) == :nothing_near
  expect snap(origin, [site("A", 0, 0), site("B", 0, 0)], 0) is :tie(_)
}

test "opposite corners of the map don't overflow" {
  corner = Point { x: -100_000_000, y: -100_000_000 }
  expect snap(corner, [site("A", 100_000_000, 100_000_000)], 100) == :nothing_near
}
