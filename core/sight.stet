// Finds where more of a bag could be than the sensors saw.
//
// A black or shiny part may return no points, and what's left then looks like a smaller bag. The
// only sign of that is that the belt under it wasn't seen either.

import ./blindness {
  are_runs_of, blind_cells_around, can_survey, has_trails, is_bag_map, is_blind_trail, is_trail,
  with_stragglers,
}
import ./boxes { Bounds, Span, Spot }
import ./contacts { places_reached }
import ./excuses {
  excused_for_bag, is_covered, is_unexcused, keeps_unexcused_trails, with_rails_excused,
}
import ./grids { Grid, Layout, Run, cell_ticks }
import ./patches { patches_of }
import ./percents { Percent }
import ./rails { rows_clear_of_black_rails }
import ./scans { Belt, Scan }
import ./sides { Side }
import ./views { View }

part proofs/sight

pub data Sight {
  // Where more of the bag could be: the corners of each cell where nothing was seen, in the patches
  // that touch the bag or are near it, and the places in a rail's mask or a fixture's box that it
  // may reach.
  unseen: List<Spot>,
  seen_percent: Percent,
  // Whether the bag or one of those patches comes to the edge of the scanned area.
  reaches_edge: Bool,
}

// Says that this cell is on the side and beneath no box that comes down to the belt, and that no
// point in it was kept, or showed the belt or a rail.
spec fn is_blank(scan: Scan, side: Side, cell: Int) -> Bool {
  side.has_cell(scan.layout, cell)
    and not is_covered(scan.belt, scan.layout, cell)
    and not (any spot in scan.spots { scan.layout.cell_of(spot) == cell })
    and not scan.belt.is_seen_by(scan.rays, cell)
}

// Says that a cell is in a blank square of 30 mm, which is 30 mm or more inside the scanned area.
spec fn is_dark(scan: Scan, side: Side, cell: Int) -> Bool {
  any middle: Int {
    scan.layout.is_inward(middle, 4)
      and scan.layout.touches(middle, cell)
      and (every other: Int {
        if scan.layout.touches(middle, other) { is_blank(scan, side, other) }
      })
  }
}

// Says that these cells are dark, and lead away from a spot a step at a time.
pub spec fn is_dark_trail(scan: Scan, side: Side, from: Spot, trail: [Size]) -> Bool {
  is_trail(scan.layout, scan.layout.cell_of(from), trail)
    and (every cell in trail { is_dark(scan, side, cell) })
}

// Says that all four corners of a cell are under a box.
pub spec fn is_under(box: Bounds, layout: Layout, cell: Size) -> Bool {
  (x, y) = first_corner(layout, cell)
  box.is_over(x, y)
    and box.is_over(x, y + cell_ticks)
    and box.is_over(x + cell_ticks, y)
    and box.is_over(x + cell_ticks, y + cell_ticks)
}

spec fn first_corner(layout: Layout, cell: Size) -> (Int, Int) {
  (
    layout.first_x + cell % layout.columns * cell_ticks,
    layout.first_y + cell / layout.columns * cell_ticks,
  )
}

// Says that a spot is in one of the outermost cells of the scanned area.
pub spec fn is_at_edge(layout: Layout, spot: Spot) -> Bool {
  layout.is_inward(layout.cell_of(spot), 0) and not layout.is_inward(layout.cell_of(spot), 1)
}

// Something in the view must be solid. With `has_dark_bag`, each patch that's large enough to be a
// bag counts, however far off it is.
pub fn survey(
  view: View,
  stragglers: [Spot],
  scan: Scan,
  side: Side = Side {},
  has_dark_bag: Bool = false,
) -> Sight {
  claim if are_from(scan, view, stragglers) {
    result.has_looked_around(scan, side, view.solid, stragglers)
  }

  bag = with_stragglers(view.solid, stragglers)
  near_rows = rows_clear_of_black_rails(view.belt_seen, scan.belt)
  excused = excused_for_bag(view.belt_seen, bag, scan.belt, side)
  dark_bags: List<Size> = if has_dark_bag { dark_bags_on(bag, excused, scan.belt) } else { [] }
  spec surveyed = excused
  sight = survey_map(bag, excused, scan.belt, near_rows, dark_bags)
  proof if are_from(scan, view, stragglers) {
    map_shows_scan(sight, scan, side, view, stragglers, bag, surveyed)
  }

  sight
}

// One cell of each patch between the rails that's large enough to be a bag.
fn dark_bags_on(bag: Grid, excused: Grid, belt: Belt) -> List<Size> {
  patches = patches_of(bag, with_rails_excused(excused, belt))
  patches.filter(patch => patch.is_large).map(patch => patch.cell)
}

// A bag that's within this many cells of a rail's mask or a fixture's box may go on inside it.
const touching_cells = 1

// A patch that doesn't touch the bag is only near it in `near_rows`.
simd fn survey_map(
  bag: Grid,
  take excused: Grid,
  belt: Belt,
  near_rows: Span,
  dark_bags: [Size],
) -> Sight {
  claim if can_survey(bag, old excused) { result.has_surveyed(bag, old excused) }

  (layout, runs) = (bag.layout, bag.runs())
  cells = blind_cells_around(bag, runs, excused, near_rows, dark_bags)

  var unseen = places_reached(bag, runs, belt, near: touching_cells)
  for cell in cells { add_corners(layout, cell, edit unseen) }

  // The cells between a run's ends are no nearer to an edge.
  reaches_edge = cells.any(cell => layout.cells_from_edge(cell) == 0)
    or runs.any(
      run => layout.cells_from_edge(run.start) == 0 or layout.cells_from_edge(run.end - 1) == 0
    )

  area = grids.area(runs)
  sight = Sight { unseen, seen_percent: 100 * area / (area + cells.size), reaches_edge }
  proof if can_survey(bag, old excused) { survey_is_complete(sight, bag, old excused, runs, cells) }

  sight
}

inline fn add_corners(layout: Layout, cell: Size, edit spots: List<Spot>) {
  claim (old spots).is_prefix_of(spots) and has_corners(spots, layout, cell)

  middle = layout.middle_of(cell)
  (back, front) = (middle.x - cell_ticks / 2, middle.x + cell_ticks / 2)
  (right, left) = (middle.y - cell_ticks / 2, middle.y + cell_ticks / 2)
  spots.extend([
    Spot { x: back, y: right, z: 0 },
    Spot { x: back, y: left, z: 0 },
    Spot { x: front, y: right, z: 0 },
    Spot { x: front, y: left, z: 0 },
  ])
}
