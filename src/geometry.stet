// Lengths and positions. They're exact, so that "equally close" and "within the tolerance" never
// depend on rounding.

import json

pub type Meters = Decimal(3)

// An easting or a northing on the city's map grid. The range is wider than any projection's.
pub type Coordinate = Meters where -100_000_000 <= it <= 100_000_000

pub data Point { x: Coordinate, y: Coordinate }
pub Point is json.Json

// A height above the city's datum.
pub type Elevation = Meters where -10_000 <= it <= 10_000

// A tolerance, or a depth of cover.
pub type Distance = Meters where 0 <= it <= 100

// The square of the horizontal distance, in square millimeters. Comparing squares avoids a root,
// which would have to be rounded.
pub fn squared_distance(a: Point, b: Point) -> i128 {
  claim result == distance_squared(a, b)

  east = i128(a.x.units) - b.x.units
  north = i128(a.y.units) - b.y.units
  east * east + north * north
}

pub fn is_within(a: Point, b: Point, limit: Distance) -> Bool {
  claim result == lies_within(a, b, limit)

  squared_distance(a, b) <= limit.units * limit.units
}

// The same two terms for claims, whose arithmetic can't overflow.
pub spec fn distance_squared(a: Point, b: Point) -> Int {
  (a.x.units - b.x.units) * (a.x.units - b.x.units)
    + (a.y.units - b.y.units) * (a.y.units - b.y.units)
}

pub spec fn lies_within(a: Point, b: Point, limit: Distance) -> Bool {
  distance_squared(a, b) <= limit.units * limit.units
}
