// Maps a scan as seen from above, and finds what's solid on that map.

import ./boxes { ticks_per_mm }
import ./fringes { Fringe, fringe_of }
import ./grids { Grid, Run }
import ./scans { Belt, Scan }

pub type View {
  // The height of the highest spot in each cell.
  pub readonly heights: Grid,
  // The number of points that showed the belt or a rail in each cell. Nothing is excused here.
  pub readonly belt_seen: Grid,
  pub readonly fringe: Fringe,
  // The height of the body's top in each cell, and the runs of the cells that have any.
  pub readonly solid: Grid,
  pub readonly runs: List<Run>,
}

// Says that these are the scan's maps, and that nothing is solid where it has no spots.
pub spec fn View.is_of(self, scan: Scan) -> Bool {
  @heights.layout == scan.layout
    and @heights.is_map_of(scan.spots)
    and @belt_seen.layout == scan.layout
    and @belt_seen.is_whole()
    and (every cell, count in @belt_seen.cells { count == scan.belt.count_seen(scan.rays, cell) })
    and @fringe.is_of(scan)
    and @solid.layout == scan.layout
    and @solid.is_whole()
    and @solid.keeps_holes_of(@heights)
}

// How to take what lies flat on the belt, with something higher in view. In one bag it's a strap or
// a flap, which is thin however wide it is. In a stream it may be a parcel, which is solid.
pub type FlatParts = thin | solid

pub fn view_of(scan: Scan, flat_parts: FlatParts = :thin) -> View {
  claim result.is_of(scan)
  claim scan.belt_seen() returns _ and result.belt_seen == scan.belt_seen()

  (heights, belt_seen) = (scan.heights(), scan.belt_seen())
  fringe = fringe_of(heights, scan.belt)
  solid = solid_of(heights, belt_seen, fringe, scan.belt, flat_parts)
  runs = solid.runs()
  View { heights, belt_seen, fringe, solid, runs }
}

pub proof fn view_ignores_order(a: Scan, b: Scan, flat_parts: FlatParts) {
  require a.belt == b.belt, is_permutation(a.rays, b.rays)
  claim if view_of(a, flat_parts) returns one and view_of(b, flat_parts) returns other {
    one == other
  }

  scans.scan_ignores_order(a, b)
}

// Sensors only see surfaces, and to them a lid is as thin as a strap. So whatever is under the
// highest point of a cell counts as filled, and the body is the part of that which is wide.
fn solid_of(
  heights: Grid,
  take belt_seen: Grid,
  fringe: Fringe,
  belt: Belt,
  flat_parts: FlatParts,
) -> Grid {
  claim result.layout == heights.layout and result.cells.size == heights.cells.size
  claim if heights.is_whole() { result.keeps_holes_of(heights) }

  var solid = without_gaps(heights, belt_seen)
  solid.remove_thin_parts()

  // The gaps between spots of noise were filled too, which could widen a strap until it's solid.
  solid.clear_up_to(i16(fringe.belt_top))

  // A bag that's nearly as flat all over is still solid.
  if flat_parts is :thin {
    solid.clear_up_to(i16(min((belt.clearance + flat_mm) * ticks_per_mm, solid.highest() / 2)))
  }

  solid
}

// The thickness of a strap or a flap. Its noise may add as much as the clearance.
const flat_mm = 20

// Fills the gaps between rays. There are none where the rays met the belt in a cell and in all
// eight around it. Filling a dip there would only join a strap to the bag's side, or to dust.
simd fn without_gaps(heights: Grid, take belt_seen: Grid) -> Grid {
  require belt_seen.cells.size == heights.cells.size
  claim result.layout == heights.layout and result.cells.size == heights.cells.size
  claim if heights.is_whole() { result.keeps_holes_of(heights) }

  var filled = copy heights, in_full_view = belt_seen
  filled.fill_gaps()
  in_full_view.shrink()
  for cell, edit height in filled.cells {
    height = if in_full_view.cells[cell] == 0 { height } else { heights.cells[cell] }
  }

  filled
}
