// Lengths and positions. They're exact, so that "equally close" and "within the tolerance" never
// depend on rounding.

pub type Meters = Decimal(3)

// An easting or a northing on the city's map grid. The range is wider than any projection's.
pub type Coordinate = Meters where -100_000_000 <= it <= 100_000_000

pub data Point { x: Coordinate, y: Coordinate }
