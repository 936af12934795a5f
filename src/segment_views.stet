// Segments as clients see them.
import json { Json }
import ./geometry { Coordinate, Elevation }
import ./pipes { Junction, Pipe, SurveyedEnd }
import ./placement { Placement }
import ./segment { Reason, Segment, SegmentKey, Status }
import ./snapping { Site }
import ./standards { Diameter }
import ./state { State }

// How a request or a reply refers to a segment.
pub data RowLink is Json { upload: Text, row: Int }

pub fn RowLink.to(key: SegmentKey) -> RowLink { RowLink { upload: key.0, row: key.1 } }
pub fn RowLink.key(self) -> SegmentKey { (@upload, @row) }

data SiteView is Json { id: Text, x: Coordinate, y: Coordinate }

// The point that was surveyed, and one of `manhole`, `tied` and `proposed`.
data EndView is Json {
  x: Coordinate,
  y: Coordinate,
  invert: Elevation,
  manhole: SiteView? = none,
  ground: Elevation? = none,  // at the manhole, once the segment has passed its checks
  tied: List<SiteView>? = none,
  proposed: List<SiteView>? = none,
}

data ConflictView is Json {
  upload: Text,
  row: Int,
  id: Text,
  diameter_mm: Diameter,
  upstream_invert: Elevation,
  downstream_invert: Elevation,
}

pub data SegmentView is Json {
  upload: Text,
  row: Int,
  id: Text,
  status: Status,
  diameter_mm: Diameter? = none,
  upstream: EndView? = none,
  downstream: EndView? = none,
  conflicts: List<ConflictView>? = none,
  replaces: RowLink?,
  replaced_by: RowLink? = none,
  reason: Reason? = none,
  detail: Text? = none,
  reviewed_by: Text?,
}

fn site_view(site: Site) -> SiteView { SiteView { id: site.id, x: site.at.x, y: site.at.y } }

fn end_view(end: SurveyedEnd, placement: Placement) -> EndView {
  var shown = EndView { x: end.at.x, y: end.at.y, invert: end.invert }
  match placement {
    :snapped(site) | :chosen(site) => shown.manhole = site_view(site)
    :tied(sites) => shown.tied = sites.map(site_view)
    :proposed(sites) => shown.proposed = sites.map(site_view)
  }

  shown
}

fn junction_view(end: SurveyedEnd, junction: Junction) -> EndView {
  EndView { ..end_view(end, :snapped(junction.manhole)), ground: junction.ground }
}

fn conflict_view(key: SegmentKey, saved: Segment) -> ConflictView {
  :accepted(pipe) = saved.outcome else panic("a conflict is an accepted pipe")
  ConflictView {
    upload: key.0,
    row: key.1,
    id: saved.cells.get(:id),
    diameter_mm: pipe.survey.diameter,
    upstream_invert: pipe.survey.upstream.invert,
    downstream_invert: pipe.survey.downstream.invert,
  }
}

fn SegmentView.add_pipe(edit self, pipe: Pipe) {
  @diameter_mm = pipe.survey.diameter
  @upstream = junction_view(pipe.survey.upstream, pipe.upstream)
  @downstream = junction_view(pipe.survey.downstream, pipe.downstream)
}

pub fn view(state: State, key: SegmentKey, saved: Segment) -> SegmentView {
  var shown = SegmentView {
    upload: key.0,
    row: key.1,
    id: saved.cells.get(:id),
    status: saved.outcome.status(),
    replaces: saved.replaces.map(RowLink.to),
    reviewed_by: saved.reviewed_by,
  }

  match saved.outcome {
    :pending(pending) => {
      shown.diameter_mm = pending.survey.diameter
      shown.upstream = end_view(pending.survey.upstream, pending.upstream)
      shown.downstream = end_view(pending.survey.downstream, pending.downstream)
    }
    :conflicting(contender) => {
      shown.add_pipe(contender.pipe)
      rivals = state.pipes_at(contender.pipe.span())
      shown.conflicts = rivals.map(((other, rival)) => conflict_view(other, rival))
    }
    :accepted(pipe) => shown.add_pipe(pipe)
    :superseded(pipe, successor) => {
      shown.add_pipe(pipe)
      shown.replaced_by = RowLink.to(successor)
    }
    :retired(pipe, note) => {
      shown.add_pipe(pipe)
      shown.detail = note
    }
    :rejected(rejection) => {
      explanation = rejection.explain()
      shown.reason = explanation.reason
      shown.detail = explanation.detail
    }
  }

  shown
}
