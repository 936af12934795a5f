// The city's engineering standards, which come from settings.
import settings
import ./geometry { Distance, Meters }

// In millimeters.
pub type Diameter = Int where 1 <= it <= 100_000

// A percentage, so its units are millionths of the pipe's length.
pub type Percent = Decimal(4)
pub type Slope = Percent where 0 <= it <= 100

// The minimum slope for pipes of this diameter, and for wider ones up to the next row's.
pub data SlopeRow { diameter: Diameter, slope: Slope }

pub data Standards {
  tolerance: Distance = 0.5,
  cover: Distance = 1,
  slopes: List<SlopeRow> = usual_slopes,
}

// What one segment has to meet.
pub data Criteria { tolerance: Distance, cover: Distance, min_slope: Slope }

// From 200 mm up, these are the Ten States Standards' slopes.
const usual_slopes = parse_slopes(
  "100:2,150:1,200:0.4,250:0.28,300:0.22,350:0.17,375:0.15,400:0.14,450:0.12,525:0.1,600:0.08,"
    + "675:0.067,750:0.058,825:0.052,900:0.046"
) else panic("that's a table of slopes")

// Returns none if the diameter is below every row's.
pub fn Standards.criteria_for(self, diameter: Diameter) -> Criteria? {
  claim (result is none) == @slopes.all(row => diameter < row.diameter)
  claim if result is some(criteria) {
    criteria.tolerance == @tolerance and criteria.cover == @cover and any row in @slopes {
      row.slope == criteria.min_slope
        and row.diameter <= diameter
        and every other in @slopes { not (row.diameter < other.diameter <= diameter) }
    }
  }

  covering = @slopes.filter(row => row.diameter <= diameter)
  widest = try covering.max_by(row => row.diameter)
  Criteria { tolerance: @tolerance, cover: @cover, min_slope: widest.slope }
}

pub fn from_settings() -> Standards {
  usual = Standards {}
  meters: Literal = "meters from 0 to 100, with up to three decimals"
  slopes: Literal = "a different diameter in mm for each slope in percent, as in 200:0.4,250:0.28"
  Standards {
    tolerance: settings.parsed("SNAP_TOLERANCE", parse_distance, meters) else usual.tolerance,
    cover: settings.parsed("REQUIRED_COVER", parse_distance, meters) else usual.cover,
    slopes: settings.parsed("MIN_SLOPES", parse_slopes, slopes) else usual.slopes,
  }
}

fn parse_distance(text: Str) -> Distance? { Distance.of(try Meters.read(text)) }

pub fn parse_diameter(text: Str) -> Diameter? { Diameter.of(try text.to_int()) }

fn parse_slopes(text: Str) -> List<SlopeRow>? {
  var rows = List<SlopeRow>()
  for entry in text.split(',') {
    (before, after) = entry.trim().cut(':')
    diameter = try parse_diameter(before)
    if rows.any(row => row.diameter == diameter) { return none }
    rows.push(SlopeRow { diameter, slope: try Slope.of(try Percent.read(try after)) })
  }

  rows
}
