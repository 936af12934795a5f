// Where each end of a segment stands, until the segment is accepted or rejected.
import ./geometry { Distance, Point, lies_within }
import ./snapping { Site, has_no_repeats, has_no_rival, is_closest, snap }

pub type Placement =
  | snapped(Site)
  | tied(List<Site>)      // These manholes are equally close, so a reviewer has to choose.
  | chosen(Site)          // A reviewer chose it from a tie.
  | proposed(List<Site>)  // No manhole is near, but these proposals for one are.

// The manhole that the end is on, if that's settled.
pub fn Placement.manhole(self) -> Site? {
  match self {
    :snapped(site) | :chosen(site) => site
    :tied(_) | :proposed(_) => none
  }
}

pub fn Placement.proposals(self) -> [Site] {
  if self is :proposed(sites) { sites } else { [] }
}

pub fn Placement.choice(self) -> Site? {
  if self is :chosen(site) { site } else { none }
}

// Settles a tie. Returns none unless the end is tied, and that manhole is in the tie.
pub fn Placement.choose(self, id: Str) -> Placement? {
  :tied(sites) = self else return none
  :chosen(try sites.first_where(site => site.id == id))
}

// Places an end among the existing manholes. Returns none if there's none within the tolerance.
// A reviewer's choice stands for as long as no manhole is closer.
pub fn place(point: Point, tolerance: Distance, existing: [Site], choice: Site?) -> Placement? {
  claim if result?.manhole() is some(site) {
    is_closest(site, point, existing, tolerance)
      and (has_no_rival(site, point, existing) or choice == site)
  }

  claim (result is none) == every site in existing { not lies_within(point, site.at, tolerance) }
  claim if result?.choice() is some(site) { choice == site }
  claim result is not some(:proposed(_))
  claim if result is some(:tied(tied)) {
    tied.size >= 2
      and (if has_no_repeats(existing) { tied[0] != tied[1] })
      and not (choice is some(chosen) and tied.has(chosen))
      and every site: Site {
        tied.has(site) == is_closest(site, point, existing, tolerance)
      }
  }

  match snap(point, existing, tolerance) {
    :nothing_near => none
    :nearest(site) => :snapped(site)
    :tie(sites) => if choice is some(site) and sites.has(site) {
      :chosen(site)
    } else {
      :tied(sites)
    }
  }
}
