// Finds where more of a bag could be than the sensors saw.
//
// A black or shiny part may return no points, and what's left then looks like a smaller bag. The
// only sign of that is that the belt under it wasn't seen either.

import ./boxes { Spot, ticks_per_mm }
import ./grids { Grid, cell_ticks }
import ./scans { Belt, Scan }
import ./shapes { Percent }

pub data Sight {
  // Where more of the bag could be: the corners of each cell where nothing was seen, in the patches
  // that touch the bag, and the face of a rail wherever the bag comes up to its mask.
  unseen: List<Spot>,
  seen_percent: Percent,
  // Whether the bag or one of those patches comes to the edge of the scanned area.
  reaches_edge: Bool,
}

pub fn survey(solid: Grid, stragglers: [Spot], scan: Scan) -> Sight {
  require solid.cells.any(top => top > 0)

  layout = scan.layout
  var bag = copy solid
  for spot in stragglers { bag.cells[layout.cell_of(spot)] = 1 }

  var blind = blind_cells(bag, scan.belt_seen()), unseen = List<Size>(), at_rails = List<Spot>()
  var bag_area = 0, reaches_edge = false
  for cell, value in bag.cells {
    if value == 0 { continue }
    bag_area += 1
    if layout.cells_from_edge(cell) == 0 { reaches_edge = true }
    unseen.append(blind.take_patch(cell))
    if rail_beside(layout.middle_of(cell), scan.belt) is some(spot) { at_rails.push(spot) }
  }

  Sight {
    unseen: unseen.flat_map(cell => corners(layout.middle_of(cell))) + at_rails,
    seen_percent: 100 * bag_area / (bag_area + unseen.size),
    reaches_edge: reaches_edge or unseen.any(cell => layout.cells_from_edge(cell) == 0),
  }
}

// Has a 1 where neither the bag nor the belt was seen, apart from the gaps between rays.
fn blind_cells(bag: Grid, take belt_seen: Grid) -> Grid {
  var grid = belt_seen
  for cell, value in bag.cells { grid.cells[cell] = max(grid.cells[cell], value) }
  grid.fill_gaps()
  for cell, edit value in grid.cells {
    value = if value == 0 and bag.layout.cells_from_edge(cell) >= 0 { 1 } else { 0 }
  }

  grid
}

// The mask takes a slice off a bag that lies against a rail. If this cell is next to the mask, this
// returns the nearest spot on the rail.
fn rail_beside(middle: Spot, belt: Belt) -> Spot? {
  if Int(middle.y).abs() + cell_ticks < belt.zone().belt_half_width { return none }
  Spot { ..middle, y: i16(Int(middle.y).sign() * belt.width * ticks_per_mm / 2) }
}

fn corners(middle: Spot) -> List<Spot> {
  (back, front) = (middle.x - cell_ticks / 2, middle.x + cell_ticks / 2)
  (right, left) = (middle.y - cell_ticks / 2, middle.y + cell_ticks / 2)
  [(back, right), (back, left), (front, right), (front, left)].map(((x, y)) => Spot { x, y, z: 0 })
}
