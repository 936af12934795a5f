// Finds the manholes that are near a point.
import ./geometry { Distance, Point, is_within, lies_within }
import ./snapping { Site, has_no_repeats }
import ./state { Manhole, ManholeStatus, State }

// The map is cut into squares of several widths, in millimeters. A manhole is filed in every grid,
// and a search reads just the one that suits its tolerance, so that it visits few squares, and none
// of them can hold many proposals.
pub table ManholeGrid | width: Int {
  finest              | 10
  fine                | 250
  usual               | 5_000
  coarse              | 100_000
}

table grid_for(reach: Int) -> ManholeGrid {
  0..=24      => :finest
  25..=499    => :fine
  500..=9_999 => :usual
  else        => :coarse
}

// The column that an easting is in, or the row that a northing is in.
fn ManholeGrid.line(self, millimeters: Int) -> Int { millimeters.floor_div(@width) }

pub fn ManholeGrid.key_of(self, manhole: Manhole) -> (Text, Int, Int, Int) {
  (manhole.status.name, @width, @line(manhole.at.x.units), @line(manhole.at.y.units))
}

// The manholes with this status that are within the tolerance of a point.
pub fn sites_near(
  state: State,
  point: Point,
  tolerance: Distance,
  status: ManholeStatus,
) -> List<Site> {
  claim every site: Site {
    result.has(site) == (state.has_site(site, status) and lies_within(point, site.at, tolerance))
  }

  claim has_no_repeats(result)

  (x, y, reach) = (point.x.units, point.y.units, tolerance.units)
  grid = grid_for(reach)
  (west, east) = (grid.line(x - reach), grid.line(x + reach))
  (south, north) = (grid.line(y - reach), grid.line(y + reach))
  var sites = List<Site>()
  for column in west..east + 1 {
    // So far, it has just the manholes in the columns west of this one.
    invariant every site: Site {
      sites.has(site)
        == (state.has_site(site, status)
          and grid.has_in_block(site, west, column - 1, south, north))
    }

    invariant has_no_repeats(sites)

    for row in south..north + 1 {
      invariant every site: Site {
        sites.has(site)
          == (state.has_site(site, status)
            and (grid.has_in_block(site, west, column - 1, south, north)
              or grid.has_in_block(site, column, column, south, row - 1)))
      }

      sites.append(sites_in_square(state, status, grid, column, row))
    }
  }

  // The circle is inside the block that was searched.
  prove every site: Site {
    if lies_within(point, site.at, tolerance) {
      x - reach <= site.at.x.units <= x + reach and y - reach <= site.at.y.units <= y + reach
    }
  }

  sites.filter(site => is_within(point, site.at, tolerance))
}

// Whether a site is in this block of the grid's squares.
spec fn ManholeGrid.has_in_block(
  self,
  site: Site,
  west: Int,
  east: Int,
  south: Int,
  north: Int,
) -> Bool {
  west <= @line(site.at.x.units) <= east and south <= @line(site.at.y.units) <= north
}

fn sites_in_square(
  state: State,
  status: ManholeStatus,
  grid: ManholeGrid,
  column: Int,
  row: Int,
) -> List<Site> {
  claim every site: Site {
    result.has(site)
      == (state.has_site(site, status) and grid.has_in_block(site, column, column, row, row))
  }

  claim has_no_repeats(result)

  found =
    state.manholes.all_with_key(it => it.square, (status.name, grid.width, column, row)).to_list()
  found.map(((id, manhole)) => Site { id, at: manhole.at })
}
