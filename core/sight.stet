// Finds where more of a bag could be than the sensors saw.
//
// A black or shiny part may return no points, and what's left then looks like a smaller bag. The
// only sign of that is that the belt under it wasn't seen either.

import ./blindness {
  are_runs_of, blind_cells, blind_cells_around, can_survey, has_trails, is_bag_map, is_beside,
  is_blind, is_blind_trail, is_trail, rim_cells, with_stragglers,
}
import ./boxes { Bounds, Span, Spot }
import ./contacts { places_reached }
import ./grids { Grid, Layout, Run, cell_ticks }
import ./rails { excuse_rails, rows_clear_of_black_rails }
import ./scans { Belt, Scan }
import ./shapes { Percent }
import ./sides { Side }

part proofs/sight

pub data Sight {
  // Where more of the bag could be: the corners of each cell where nothing was seen, in the patches
  // that touch the bag or are near it, and the places in a rail's mask or a fixture's box that it
  // may reach.
  unseen: List<Spot>,
  seen_percent: Percent,
  // Whether the bag or one of those patches comes to the edge of the scanned area.
  reaches_edge: Bool,
}

// Says that this cell is on the side and beneath no box that comes down to the belt, and that no
// point in it was kept, or showed the belt or a rail.
spec fn is_blank(scan: Scan, side: Side, cell: Int) -> Bool {
  side.has_cell(scan.layout, cell)
    and not is_covered(scan.belt, scan.layout, cell)
    and not (any spot in scan.spots { scan.layout.cell_of(spot) == cell })
    and not scan.belt.is_seen_by(scan.rays, cell)
}

spec fn is_covered(belt: Belt, layout: Layout, cell: Int) -> Bool {
  any fixture in belt.fixtures {
    fixture.z.low <= belt.clearance and fixture.is_over(layout, cell)
  }
}

// Says that a cell is in a blank square of 30 mm, which is 30 mm or more inside the scanned area.
spec fn is_dark(scan: Scan, side: Side, cell: Int) -> Bool {
  any middle: Int {
    scan.layout.is_inward(middle, 4)
      and scan.layout.touches(middle, cell)
      and (every other: Int {
        if scan.layout.touches(middle, other) { is_blank(scan, side, other) }
      })
  }
}

// Says that these cells are dark, and lead away from a spot a step at a time.
pub spec fn is_dark_trail(scan: Scan, side: Side, from: Spot, trail: [Size]) -> Bool {
  is_trail(scan.layout, scan.layout.cell_of(from), trail)
    and (every cell in trail { is_dark(scan, side, cell) })
}

// Says that all four corners of a cell are under a box.
pub spec fn is_under(box: Bounds, layout: Layout, cell: Size) -> Bool {
  (x, y) = first_corner(layout, cell)
  box.is_over(x, y)
    and box.is_over(x, y + cell_ticks)
    and box.is_over(x + cell_ticks, y)
    and box.is_over(x + cell_ticks, y + cell_ticks)
}

spec fn first_corner(layout: Layout, cell: Size) -> (Int, Int) {
  (
    layout.first_x + cell % layout.columns * cell_ticks,
    layout.first_y + cell / layout.columns * cell_ticks,
  )
}

// Says that a spot is in one of the outermost cells of the scanned area.
pub spec fn is_at_edge(layout: Layout, spot: Spot) -> Bool {
  layout.is_inward(layout.cell_of(spot), 0) and not layout.is_inward(layout.cell_of(spot), 1)
}

// `solid` must have a cell that isn't 0. With `has_dark_bag`, each patch that's large enough to be
// a bag counts, however far off it is.
pub fn survey(
  solid: Grid,
  stragglers: [Spot],
  scan: Scan,
  side: Side = Side {},
  has_dark_bag: Bool = false,
) -> Sight {
  claim if are_from(scan, solid, stragglers) {
    result.has_looked_around(scan, side, solid, stragglers)
  }

  bag = with_stragglers(solid, stragglers)
  var belt_seen = scan.belt_seen()
  near_rows = rows_clear_of_black_rails(belt_seen, scan.belt)

  // Whatever is past a cut goes with another bag, so for this one the belt is bare there.
  side.fill_beyond(edit belt_seen, 1)
  excuse_low_boxes(scan.belt, edit belt_seen)
  spec seen = belt_seen
  excuse_overhead_boxes(scan.belt, bag, edit belt_seen)
  sight = survey_map(bag, belt_seen, scan.belt, near_rows, has_dark_bag)
  proof if are_from(scan, solid, stragglers) {
    map_shows_scan(sight, scan, side, solid, stragglers, bag, seen)
  }

  sight
}

// Takes the belt as seen beneath the boxes that come down to it.
fn excuse_low_boxes(belt: Belt, edit belt_seen: Grid) {
  claim only_excuses_covered(belt, old belt_seen, belt_seen)

  for fixture in belt.fixtures {
    if not fixture.is_overhead(belt.clearance) { fixture.fill_beneath(edit belt_seen, 1) }
  }
}

// The same for the others, apart from where it may be a bag that hides the belt.
fn excuse_overhead_boxes(belt: Belt, bag: Grid, edit belt_seen: Grid) {
  claim if can_survey(bag, old belt_seen) { keeps_trails(bag, old belt_seen, belt_seen) }

  if not belt.fixtures.any(fixture => fixture.is_overhead(belt.clearance)) { return }

  before = copy belt_seen
  for fixture in belt.fixtures { fixture.fill_beneath(edit belt_seen, 1) }
  cells = suspect_cells(bag, before, belt_seen, belt)
  for i, cell in cells {
    invariant every done in cells[..i] { belt_seen.at(done) == before.at(done) }

    belt_seen.cells[cell] = before.cells[cell]
  }

  proof if can_survey(bag, before) { trails_are_kept(bag, before, belt_seen, cells) }
}

// The cells of the unseen patches that touch the bag, or aren't wholly excused.
fn suspect_cells(bag: Grid, belt_seen: Grid, excused: Grid, belt: Belt) -> List<Size> {
  claim if can_survey(bag, belt_seen) { has_trails(result, bag, belt_seen) }

  outside = patches_of(bag, excused, belt).map(patch => patch.cell)
  blind_cells_around(bag, bag.runs(), belt_seen, near_rows: none, others: outside)
}

// A patch that doesn't touch the bag is only near it in `near_rows`.
simd fn survey_map(
  bag: Grid,
  take belt_seen: Grid,
  belt: Belt,
  near_rows: Span,
  has_dark_bag: Bool,
) -> Sight {
  claim if can_survey(bag, old belt_seen) { result.has_surveyed(bag, old belt_seen) }

  (layout, runs) = (bag.layout, bag.runs())
  patches: List<Patch> = if has_dark_bag { patches_of(bag, belt_seen, belt) } else { [] }
  dark_bags = patches.filter(patch => patch.is_large).map(patch => patch.cell)
  cells = blind_cells_around(bag, runs, belt_seen, near_rows, dark_bags)

  var unseen = places_reached(bag, runs, belt, near: 1)
  for i, cell in cells {
    invariant every done in cells[..i] { has_corners(unseen, layout, done) }

    add_corners(layout, cell, edit unseen)
  }

  // The cells between a run's ends are no nearer to an edge.
  reaches_edge = cells.any(cell => layout.cells_from_edge(cell) == 0)
    or runs.any(
      run => layout.cells_from_edge(run.start) == 0 or layout.cells_from_edge(run.end - 1) == 0
    )

  area = grids.area(runs)
  sight = Sight { unseen, seen_percent: 100 * area / (area + cells.size), reaches_edge }
  proof if can_survey(bag, old belt_seen) {
    survey_is_complete(sight, bag, old belt_seen, runs, cells)
  }

  sight
}

// One of a dark patch's cells, the columns that it covers, and whether it could be a bag.
pub data Patch { cell: Size, first_column: Int, last_column: Int, is_large: Bool }

// Each dark patch in a scan, whatever it's near. `bag` is from `with_stragglers`.
pub fn dark_patches(bag: Grid, take belt_seen: Grid, belt: Belt) -> List<Patch> {
  // This comes first, or a black rail would join the shadows beneath two boxes.
  excuse_rails(belt, edit belt_seen)
  excuse_low_boxes(belt, edit belt_seen)
  excuse_overhead_boxes(belt, bag, edit belt_seen)
  patches_of(bag, belt_seen, belt)
}

// The dark patches between the rails.
fn patches_of(bag: Grid, take belt_seen: Grid, belt: Belt) -> List<Patch> {
  excuse_rails(belt, edit belt_seen)
  var blind = blind_cells(bag, belt_seen)
  layout = bag.layout
  (columns, rows) = (layout.columns, layout.rows)

  // A tiny scan would be all rim.
  rim = min(rim_cells, layout.cells_from_edge(rows / 2 * columns + columns / 2))

  // Otherwise a gap between rays could run along a side, and join every bag's patches.
  blind.cells[..(grids.border + rim) * columns].fill(0)
  blind.cells[(rows - grids.border - rim) * columns..].fill(0)

  var patches = List<List<Size>>()
  for run in blind.runs() {
    if blind.cells[run.start] != 0 { patches.push(blind.take_patch(run.start)) }
  }

  patches.retain(
    patch => patch.any(cell => layout.cells_from_edge(cell) >= rim or is_beside(bag, cell))
  )
  patches.map(cells => patch_of(cells, layout))
}

// A patch that's 150 mm across covers this many whole cells, wherever it lies.
const large_cells = 14

fn patch_of(cells: [Size], layout: Layout) -> Patch {
  (first_column, last_column) = range_of(cells.map(cell => cell % layout.columns))
  (right, left) = range_of(cells.map(cell => cell / layout.columns))
  is_large = min(last_column - first_column, left - right) + 1 >= large_cells
  Patch { cell: cells[0], first_column, last_column, is_large }
}

fn range_of(numbers: [Int]) -> (Int, Int) {
  (numbers.min() else panic("a patch has cells"), numbers.max() else panic("a patch has cells"))
}

inline fn add_corners(layout: Layout, cell: Size, edit spots: List<Spot>) {
  claim (old spots).is_prefix_of(spots) and has_corners(spots, layout, cell)

  middle = layout.middle_of(cell)
  (back, front) = (middle.x - cell_ticks / 2, middle.x + cell_ticks / 2)
  (right, left) = (middle.y - cell_ticks / 2, middle.y + cell_ticks / 2)
  spots.extend([
    Spot { x: back, y: right, z: 0 },
    Spot { x: back, y: left, z: 0 },
    Spot { x: front, y: right, z: 0 },
    Spot { x: front, y: left, z: 0 },
  ])
}
