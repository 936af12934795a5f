// Where each end of a segment stands, until the segment is accepted or rejected.
import ./geometry { Distance, Point }
import ./snapping { Site, has_no_rival, is_closest, snap }

pub type Placement =
  | snapped(Site)
  | tied(List<Site>)      // These manholes are equally close, so a reviewer has to choose.
  | proposed(List<Site>)  // No manhole is near, but these proposals for one are.

// The manhole that the end is on, if that's settled.
pub fn Placement.manhole(self) -> Site? {
  match self {
    :snapped(site) => site
    :tied(_) | :proposed(_) => none
  }
}

pub fn Placement.proposals(self) -> [Site] {
  if self is :proposed(sites) { sites } else { [] }
}

// Places an end among the existing manholes. Returns none if there's none within the tolerance.
pub fn place(point: Point, tolerance: Distance, existing: [Site]) -> Placement? {
  claim if result?.manhole() is some(site) {
    is_closest(site, point, existing, tolerance) and has_no_rival(site, point, existing)
  }

  match snap(point, existing, tolerance) {
    :nothing_near => none
    :nearest(site) => :snapped(site)
    :tie(sites) => :tied(sites)
  }
}
