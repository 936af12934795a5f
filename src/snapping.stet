// Which manhole an endpoint snaps to.
import ./geometry { Distance, Point, distance_squared, is_within, lies_within, squared_distance }

// A manhole's id and position.
pub data Site { id: Text, at: Point }

pub type Snap =
  | nothing_near
  | nearest(Site)
  | tie(List<Site>)  // the manholes that are equally close

// Whether `site` is one of `sites`, is within the tolerance, and has none closer than it.
pub spec fn is_closest(site: Site, point: Point, sites: [Site], tolerance: Distance) -> Bool {
  sites.has(site) and lies_within(point, site.at, tolerance) and every other in sites {
    distance_squared(point, site.at) <= distance_squared(point, other.at)
  }
}

// Whether every other one of `sites` is farther away than `site`.
pub spec fn has_no_rival(site: Site, point: Point, sites: [Site]) -> Bool {
  every other in sites {
    other == site or distance_squared(point, site.at) < distance_squared(point, other.at)
  }
}

pub spec fn has_no_repeats(sites: [Site]) -> Bool {
  every site: Site { sites.count_of(site) <= 1 }
}

pub fn snap(point: Point, sites: [Site], tolerance: Distance) -> Snap {
  claim match result {
    :nothing_near => every site in sites { not lies_within(point, site.at, tolerance) }
    :nearest(site) => is_closest(site, point, sites, tolerance) and has_no_rival(site, point, sites)
    :tie(tied) => tied.size >= 2
      and every site in tied { is_closest(site, point, sites, tolerance) }
  }

  // No manhole ties with itself.
  claim if result is :tie(tied) and has_no_repeats(sites) { tied[0] != tied[1] }

  // A reviewer is shown every manhole that's in a tie.
  claim if result is :tie(tied) {
    every site in sites {
      if is_closest(site, point, sites, tolerance) { tied.has(site) }
    }
  }

  best = sites.min_by(site => squared_distance(point, site.at)) else return :nothing_near
  if not is_within(point, best.at, tolerance) { return :nothing_near }

  least = squared_distance(point, best.at)
  closest = sites.filter(site => squared_distance(point, site.at) == least)
  prove if closest.size >= 2 and closest[0] == closest[1] { closest.count_of(closest[0]) >= 2 }

  if closest.size == 1 { :nearest(best) } else { :tie(closest) }
}
