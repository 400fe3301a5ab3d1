// Finds where more of a bag could be than the sensors saw.
//
// A black or shiny part may return no points, and what's left then looks like a smaller bag. The
// only sign of that is that the belt under it wasn't seen either.

import cpu/simd512
import ./boxes { Spot, ticks_per_mm }
import ./grids { Grid, cell_ticks }
import ./scans { Belt, Scan }
import ./shapes { Percent }

pub data Sight {
  // Where more of the bag could be: the corners of each cell where nothing was seen, in the patches
  // that touch the bag, and the ends of each stretch of a rail's face where the bag comes up to its
  // mask.
  unseen: List<Spot>,
  seen_percent: Percent,
  // Whether the bag or one of those patches comes to the edge of the scanned area.
  reaches_edge: Bool,
}

// `solid` must have a cell that isn't 0.
pub fn survey(solid: Grid, stragglers: [Spot], scan: Scan) -> Sight {
  survey_map(with_stragglers(solid, stragglers), scan.belt_seen(), scan.belt)
}

// Has something in each cell that's solid or has a straggler.
pub fn with_stragglers(solid: Grid, stragglers: [Spot]) -> Grid {
  claim result.layout == solid.layout and result.cells.size == solid.cells.size
  claim every cell, value in result.cells {
    value
      == if (any spot in stragglers { solid.layout.cell_of(spot) == cell }) {
        1
      } else {
        solid.cells[cell]
      }
  }

  var bag = copy solid
  for spot in stragglers { bag.cells[solid.layout.cell_of(spot)] = 1 }
  bag
}

pub simd fn survey_map(bag: Grid, take belt_seen: Grid, belt: Belt) -> Sight {
  layout = bag.layout
  runs = bag.runs()
  var blind = blind_cells(bag, belt_seen), cells = List<Size>(), unseen = List<Spot>()
  var reaches_edge = false
  for run in runs {
    for row in [-layout.columns, 0, layout.columns] {
      (from, to) = (run.start + row - 1, run.end + row + 1)
      if not has_any(blind.cells[from..to]) { continue }
      for cell in from..to {
        if blind.cells[cell] != 0 { cells.append(blind.take_patch(cell)) }
      }
    }

    // The cells between a run's ends are no nearer to an edge, and reach no farther along a rail.
    for cell in [run.start, run.end - 1] {
      if layout.cells_from_edge(cell) == 0 { reaches_edge = true }
      if rail_beside(layout.middle_of(cell), belt) is some(spot) { unseen.push(spot) }
    }
  }

  for cell in cells {
    if layout.cells_from_edge(cell) == 0 { reaches_edge = true }
    unseen.extend(corners(layout.middle_of(cell)))
  }

  area = grids.area(runs)
  Sight { unseen, seen_percent: 100 * area / (area + cells.size), reaches_edge }
}

inline fn has_any(cells: [i16]) -> Bool {
  var any: i16 = 0
  for value in cells { any |= value }
  any != 0
}

// Has a 1 where neither the bag nor the belt was seen, apart from the gaps between rays.
simd fn blind_cells(bag: Grid, take belt_seen: Grid) -> Grid {
  require bag.cells.size == belt_seen.cells.size

  simd512.enable()
  var grid = belt_seen
  for cell, edit value in grid.cells { value = max(value, bag.cells[cell]) }
  grid.fill_gaps()
  for edit value in grid.cells {
    value = if value == 0 { 1 } else { 0 }
  }

  grid.clear_border()
  grid
}

// The mask takes a slice off a bag that lies against a rail. If this cell is next to the mask, this
// returns the nearest spot on the rail.
fn rail_beside(middle: Spot, belt: Belt) -> Spot? {
  if Int(middle.y).abs() + cell_ticks < belt.zone().belt_half_width { return none }
  Spot { ..middle, y: i16(Int(middle.y).sign() * belt.width * ticks_per_mm / 2) }
}

fn corners(middle: Spot) -> [Spot; 4] {
  (back, front) = (middle.x - cell_ticks / 2, middle.x + cell_ticks / 2)
  (right, left) = (middle.y - cell_ticks / 2, middle.y + cell_ticks / 2)
  [
    Spot { x: back, y: right, z: 0 },
    Spot { x: back, y: left, z: 0 },
    Spot { x: front, y: right, z: 0 },
    Spot { x: front, y: left, z: 0 },
  ]
}

pub proof fn survey_ignores_order(
  solid: Grid,
  some_spots: List<Spot>,
  reordered: List<Spot>,
  a: Scan,
  b: Scan,
) {
  require is_permutation(some_spots, reordered), a.belt == b.belt, is_permutation(a.rays, b.rays)
  claim if survey(solid, some_spots, a) returns one and survey(solid, reordered, b) returns other {
    one == other
  }

  scans.scan_ignores_order(a, b)
  permutation_has_same_items(some_spots, reordered)
  prove if with_stragglers(solid, some_spots) returns one
      and with_stragglers(solid, reordered) returns other {
    one == other
  }
}
