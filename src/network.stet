// The steps that take a segment from a crew's file into the network. Each is part of a change.
import server/saved_state { Tx }
import ./geometry { Distance, Point }
import ./placement { Placement, place }
import ./segment { Outcome, Pending, Segment }
import ./snapping { Site }
import ./standards { Standards }
import ./state { Manhole, State }
import ./survey_file { Reading, Row }

// Rows are placed in the file's order, so the first to mention a new manhole sets its position.
pub fn add_segments(edit state: State, edit tx: Tx, upload: Str, rows: [Row], city: Standards) {
  for row in rows {
    outcome = first_outcome(edit state, edit tx, row.reading, city)
    state.segments.insert((upload, row.number), Segment { cells: row.cells, outcome })
  }
}

// A row that's wrong wherever it lies is rejected first, so that it proposes no manholes.
fn first_outcome(edit state: State, edit tx: Tx, reading: Reading, city: Standards) -> Outcome {
  survey = match reading {
    :survey(measured) => measured
    :misfit(misfit) => return :rejected(:misfit(misfit))
  }

  if survey.flows_uphill() { return :rejected(:defect(:uphill)) }
  criteria = city.criteria_for(survey.diameter) else return :rejected(:unknown_diameter)

  upstream = place_or_propose(edit state, edit tx, survey.upstream.at, criteria.tolerance)
  downstream = place_or_propose(edit state, edit tx, survey.downstream.at, criteria.tolerance)
  :pending(Pending { survey, criteria, upstream, downstream })
}

fn place_or_propose(
  edit state: State,
  edit tx: Tx,
  point: Point,
  tolerance: Distance,
) -> Placement {
  existing = state.sites_near(point, tolerance, :existing)
  if place(point, tolerance, existing) is some(placement) { return placement }

  // The pipes that meet at one new manhole share its proposal.
  proposals = state.sites_near(point, tolerance, :proposed)
  if not proposals.is_empty() { return :proposed(proposals) }

  id = tx.new_id()
  state.manholes.insert(id, Manhole { at: point, status: :proposed })
  :proposed([Site { id, at: point }])
}
