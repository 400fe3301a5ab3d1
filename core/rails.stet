// Finds the rails on a map. They may be black, and then nothing is seen there on an empty belt.

import ./boxes { Span, ticks_per_mm }
import ./grids { Grid, Layout, cell_ticks }
import ./scans { Belt }

// The rows that have none of a rail in them.
pub fn rows_between_rails(layout: Layout, belt: Belt) -> Span {
  face = belt.width * ticks_per_mm / 2
  Span {
    low: (-face - layout.first_y).ceil_div(cell_ticks),
    high: (face - layout.first_y).floor_div(cell_ticks),
  }
}

// A gap between rays may be this many cells wide, and isn't filled in beside a black rail.
const gap_cells = 2

// The rows where unseen cells can't be a black rail's doing. They take in a rail that's lit, since
// there it may be a bag's black side that hides it.
pub fn rows_clear_of_black_rails(belt_seen: Grid, belt: Belt) -> Span {
  between = rows_between_rails(belt_seen.layout, belt)
  middle = (belt.width + belt.rail_width) * ticks_per_mm / 2
  Span {
    low: if is_black(-middle, belt_seen) { between.low + gap_cells } else { 0 },
    high: if is_black(middle, belt_seen) {
      between.high - gap_cells
    } else {
      belt_seen.layout.rows
    },
  }
}

// Noise may put a few of the belt's points on a black rail.
const stray_cells = 10

fn is_black(y: Int, belt_seen: Grid) -> Bool {
  layout = belt_seen.layout
  start = (y - layout.first_y) / cell_ticks * layout.columns
  belt_seen.cells[start..start + layout.columns].count(count => count > 0) < stray_cells
}
