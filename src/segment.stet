// A row of an upload, and what has become of it.
import ./pipes { Defect, Pipe, Side, Span, Survey }
import ./placement { Placement }
import ./snapping { Site }
import ./standards { Criteria }
import ./survey_file { Cells, Column, Misfit }

// An upload's id, and a row's number in its file.
pub type SegmentKey = (Text, Int)

// `reviewed_by` is the last member who made a decision on it, and `replaces` is the pipe whose
// place it took.
pub data Segment {
  cells: Cells,
  outcome: Outcome,
  reviewed_by: Text? = none,
  replaces: SegmentKey? = none,
}

pub type Outcome =
  | pending(Pending)
  | conflicting(Contender)
  | accepted(Pipe)
  | superseded(pipe: Pipe, replaced_by: SegmentKey)
  | retired(pipe: Pipe, note: Text)
  | rejected(Rejection)

// It keeps the criteria from its upload, so a change of settings doesn't affect it halfway.
pub data Pending { survey: Survey, criteria: Criteria, upstream: Placement, downstream: Placement }

// The upstream and downstream manholes, once both are settled.
pub fn Pending.manholes(self) -> (Site, Site)? {
  (try @upstream.manhole(), try @downstream.manhole())
}

// A sound pipe that's kept out because another joins its manholes. It remembers which ends a
// reviewer chose from a tie, since it may be snapped again.
pub data Contender { pipe: Pipe, is_upstream_chosen: Bool, is_downstream_chosen: Bool }

pub fn Contender.of(pipe: Pipe, was: Pending) -> Contender {
  Contender {
    pipe,
    is_upstream_chosen: was.upstream.choice() == pipe.upstream.manhole,
    is_downstream_chosen: was.downstream.choice() == pipe.downstream.manhole,
  }
}

// Where its ends stood when it was checked.
pub fn Contender.pending(self) -> Pending {
  (from, to) = (@pipe.upstream.manhole, @pipe.downstream.manhole)
  Pending {
    survey: @pipe.survey,
    criteria: @pipe.criteria,
    upstream: if @is_upstream_chosen { :chosen(from) } else { :snapped(from) },
    downstream: if @is_downstream_chosen { :chosen(to) } else { :snapped(to) },
  }
}

// Returns none once the segment has been decided.
pub fn Outcome.waiting(self) -> Pending? {
  match self {
    :pending(pending) => pending
    :conflicting(contender) => contender.pending()
    :accepted(_) | :superseded(_, _) | :retired(_, _) | :rejected(_) => none
  }
}

// What was measured, and what that has to meet. A rejection keeps neither.
pub fn Outcome.terms(self) -> (Survey, Criteria)? {
  match self {
    :pending(pending) => (pending.survey, pending.criteria)
    :conflicting(Contender { pipe, .. })
      | :accepted(pipe)
      | :superseded(pipe, _)
      | :retired(pipe, _) => (pipe.survey, pipe.criteria)
    :rejected(_) => none
  }
}

// Whether either end is listed as waiting for this proposal.
pub spec fn Outcome.awaits(self, id: Str) -> Bool {
  self is :pending(pending)
    and (pending.upstream.proposals().any(site => site.id == id)
      or pending.downstream.proposals().any(site => site.id == id))
}

// Whether it's in the network, between these manholes.
pub spec fn Outcome.joins(self, span: Span) -> Bool {
  self is :accepted(pipe) and pipe.span() == span
}

// Whether it's conflicting, between these manholes.
pub spec fn Outcome.contests(self, span: Span) -> Bool {
  self is :conflicting(contender) and contender.pipe.span() == span
}

// An outcome as clients see it.
pub type Status =
  | held
  | awaiting_manhole
  | awaiting_elevation
  | conflicting
  | accepted
  | superseded
  | retired
  | rejected

pub fn Outcome.status(self) -> Status {
  match self {
    :pending(pending) => match (pending.upstream, pending.downstream) {
      (:tied(_), _) | (_, :tied(_)) => :held
      (:proposed(_), _) | (_, :proposed(_)) => :awaiting_manhole
      else => :awaiting_elevation
    }
    :conflicting(_) => :conflicting
    :accepted(_) => :accepted
    :superseded(_, _) => :superseded
    :retired(_, _) => :retired
    :rejected(_) => :rejected
  }
}

pub type Rejection =
  | misfit(Misfit)
  | unknown_diameter
  | defect(Defect)
  | manhole_rejected(Side)
  | by_reviewer(note: Text)
  | no_ground(Site)
  | duplicate(SegmentKey)
  | manhole_moved(side: Side, corrected: Site)

// A rejection as clients see it. rejected_sheet.stet writes these names, and reads some back.
pub type Reason =
  | bad_row
  | resent
  | unknown_diameter
  | uphill
  | zero_length
  | too_flat
  | too_shallow
  | no_ground
  | duplicate
  | manhole_rejected
  | manhole_moved
  | by_reviewer

// A code for programs, and a sentence for the crew.
pub data Explanation { reason: Reason, detail: Text }

fn because(reason: Reason, detail: Str) -> Explanation { Explanation { reason, detail } }

pub fn Rejection.explain(self) -> Explanation {
  match self {
    :misfit(:wrong_cell_count) => because(
      :bad_row,
      "The row doesn't have one cell for each column, so check its numbers in the original file.",
    )
    :misfit(:bad_cell(column)) => because(:bad_row, "{column.name} must be {requirement(column)}.")
    :misfit(:resent) => because(
      :resent,
      "This row was rejected before, by a reviewer or as a duplicate. "
        + "Clear its reason cell to have it judged afresh.",
    )
    :unknown_diameter => because(:unknown_diameter, "No minimum slope is set for so narrow a pipe.")
    :defect(defect) => explain_defect(defect)
    :manhole_rejected(side) => because(
      :manhole_rejected,
      "A reviewer rejected the manhole that was proposed for the {side.name} end.",
    )
    :manhole_moved(side, Site { id, at }) => because(
      :manhole_moved,
      "A reviewer confirmed the manhole {id} at ({at.x}, {at.y}), "
        + "which is beyond the tolerance of the {side.name} end.",
    )
    :by_reviewer(note) => because(:by_reviewer, note)
    :no_ground(site) => because(:no_ground, "The elevation service has no data at {site.id}.")
    :duplicate((upload, row)) => because(:duplicate, "It repeats row {row} of the upload {upload}.")
  }
}

fn requirement(column: Column) -> Str {
  match column {
    :id => "at most 100 bytes of UTF-8"
    :upstream_x | :upstream_y | :downstream_x | :downstream_y =>
      "meters within 100000000 of zero, with up to three decimals"
    :upstream_invert | :downstream_invert =>
      "meters within 10000 of zero, with up to three decimals"
    :diameter_mm => "a whole number from 1 to 100000"
  }
}

fn explain_defect(defect: Defect) -> Explanation {
  match defect {
    :uphill => because(:uphill, "The downstream invert is above the upstream invert.")
    :zero_length => because(:zero_length, "Both ends snap to the same place.")
    :too_flat(from, to, min_slope) => because(
      :too_flat,
      "The slope from {from.id} to {to.id} is less than {min_slope.text().without_trailing_zeros()}%.",
    )
    :too_shallow(side, junction, cover) => because(
      :too_shallow,
      "The {side.name} invert must be {cover} m or more below the ground, "
        + "which is at {junction.ground} m at {junction.manhole.id}.",
    )
  }
}
