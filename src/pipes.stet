// The checks that a pipe has to pass. Only this module can make a `Pipe`, and its claims hold for
// every one, so the network can't contain a pipe that breaks them.
import server/store
import ./geometry {
  Distance, Elevation, Point, distance_squared, is_within, lies_within, squared_distance,
}
import ./snapping { Site }
import ./standards { Criteria, Diameter, Slope }

pub type Side = upstream | downstream

// What a crew measured.
pub data SurveyedEnd { at: Point, invert: Elevation }
pub data Survey { upstream: SurveyedEnd, downstream: SurveyedEnd, diameter: Diameter }

// The manhole that an end is snapped to, and the ground's elevation there.
pub data Junction { manhole: Site, ground: Elevation }

pub type Pipe {
  pub readonly survey: Survey,
  pub readonly criteria: Criteria,
  pub readonly upstream: Junction,
  pub readonly downstream: Junction,
}
  claim is_within(@survey.upstream.at, @upstream.manhole.at, @criteria.tolerance)
  claim is_within(@survey.downstream.at, @downstream.manhole.at, @criteria.tolerance)
  claim @survey.downstream.invert <= @survey.upstream.invert
  claim @upstream.manhole.at != @downstream.manhole.at
  claim meets_slope(@survey, @upstream.manhole.at, @downstream.manhole.at, @criteria.min_slope)
  claim @survey.upstream.invert <= @upstream.ground - @criteria.cover
  claim @survey.downstream.invert <= @downstream.ground - @criteria.cover

pub Pipe is store.Row

// The ids of the two manholes that a pipe joins, in an order that ignores which way it flows.
pub type Span = (Text, Text)

pub fn Pipe.span(self) -> Span {
  (from, to) = (@upstream.manhole.id, @downstream.manhole.id)
  if from <= to { (from, to) } else { (to, from) }
}

pub type Defect =
  | uphill
  | zero_length
  | too_flat(from: Site, to: Site, min_slope: Slope)
  | too_shallow(side: Side, junction: Junction, cover: Distance)

pub fn Survey.flows_uphill(self) -> Bool { @downstream.invert > @upstream.invert }

// Whether fall / length >= min_slope. Both sides are squared and multiplied out, to be exact.
spec fn is_steep_enough(survey: Survey, from: Point, to: Point, min_slope: Slope) -> Bool {
  fall = (survey.upstream.invert.units - survey.downstream.invert.units) * 1_000_000
  fall >= 0 and fall * fall >= min_slope.units * min_slope.units * distance_squared(from, to)
}

fn meets_slope(survey: Survey, from: Point, to: Point, min_slope: Slope) -> Bool {
  claim result == is_steep_enough(survey, from, to, min_slope)

  if survey.flows_uphill() { return false }
  fall = i128((survey.upstream.invert - survey.downstream.invert).units) * 1_000_000
  fall * fall >= i128(min_slope.units * min_slope.units) * squared_distance(from, to)
}

fn has_cover(end: SurveyedEnd, junction: Junction, cover: Distance) -> Bool {
  end.invert <= junction.ground - cover
}

spec fn is_deep_enough(end: SurveyedEnd, junction: Junction, cover: Distance) -> Bool {
  junction.ground.units - end.invert.units >= cover.units
}

pub spec fn is_sound(survey: Survey, criteria: Criteria, top: Junction, bottom: Junction) -> Bool {
  top.manhole.at != bottom.manhole.at
    and is_steep_enough(survey, top.manhole.at, bottom.manhole.at, criteria.min_slope)
    and is_deep_enough(survey.upstream, top, criteria.cover)
    and is_deep_enough(survey.downstream, bottom, criteria.cover)
}

// Whether all that `defect` says is true of the pipe.
pub spec fn has_defect(
  survey: Survey,
  criteria: Criteria,
  top: Junction,
  bottom: Junction,
  defect: Defect,
) -> Bool {
  match defect {
    :uphill => survey.downstream.invert > survey.upstream.invert
    :zero_length => top.manhole.at == bottom.manhole.at
    :too_flat(from, to, min_slope) => from == top.manhole
      and to == bottom.manhole
      and min_slope == criteria.min_slope
      and not is_steep_enough(survey, from.at, to.at, min_slope)
    :too_shallow(side, junction, cover) => cover == criteria.cover and match side {
      :upstream => junction == top and not is_deep_enough(survey.upstream, top, cover)
      :downstream => junction == bottom and not is_deep_enough(survey.downstream, bottom, cover)
    }
  }
}

// Fails with the first defect that it finds.
pub fn check(survey: Survey, criteria: Criteria, upstream: Junction, downstream: Junction) -> Pipe {
  proved require lies_within(survey.upstream.at, upstream.manhole.at, criteria.tolerance)
  proved require lies_within(survey.downstream.at, downstream.manhole.at, criteria.tolerance)

  // No sound pipe is turned away.
  claim succeeds == is_sound(survey, criteria, upstream, downstream)
  claim if fails defect { has_defect(survey, criteria, upstream, downstream, defect) }
  claim if succeeds {
    result.survey == survey
      and result.criteria == criteria
      and result.upstream == upstream
      and result.downstream == downstream
  }

  // Sewage never stands in a level pipe, unless the city's own table allows one.
  claim if succeeds and criteria.min_slope > 0 { survey.downstream.invert < survey.upstream.invert }

  (from, to) = (upstream.manhole, downstream.manhole)
  if survey.flows_uphill() { fail Defect.uphill }
  if from.at == to.at { fail Defect.zero_length }
  if not meets_slope(survey, from.at, to.at, criteria.min_slope) {
    fail Defect.too_flat(from, to, criteria.min_slope)
  }

  if not has_cover(survey.upstream, upstream, criteria.cover) {
    fail Defect.too_shallow(:upstream, upstream, criteria.cover)
  }

  if not has_cover(survey.downstream, downstream, criteria.cover) {
    fail Defect.too_shallow(:downstream, downstream, criteria.cover)
  }

  Pipe { survey, criteria, upstream, downstream }
}
