// Finds the blind cells, where neither a bag nor the belt was seen, and gathers those around a bag.

import cpu/simd512
import ./boxes { Span, Spot }
import ./grids { Grid, Layout, Run }

part proofs/blindness

// Has something in each cell that's solid or has a straggler.
pub fn with_stragglers(solid: Grid, stragglers: [Spot]) -> Grid {
  claim is_bag_map(result, solid, stragglers)

  var bag = copy solid
  for spot in stragglers { bag.cells[solid.layout.cell_of(spot)] = 1 }

  // This keeps each run within one row.
  bag.clear_border()
  bag
}

// Has a 1 where neither the bag nor the belt was seen, apart from the gaps between rays.
pub simd fn blind_cells(bag: Grid, take belt_seen: Grid) -> Grid {
  require bag.cells.size == belt_seen.cells.size
  claim if can_survey(bag, old belt_seen) { is_blind_map(result, bag, old belt_seen) }

  simd512.enable()
  var grid = belt_seen
  for cell, edit value in grid.cells { value = max(value, bag.cells[cell]) }
  spec either = grid

  grid.fill_gaps()
  spec closed = grid
  for edit value in grid.cells {
    value = if value == 0 { 1 } else { 0 }
  }

  grid.clear_border()
  proof if can_survey(bag, old belt_seen) {
    holes_are_blind(bag, old belt_seen, either, closed, grid)
  }

  grid
}

// The cells of the blind patches that touch the bag, that come near it in `near_rows`, or that have
// one of `others` in them. `runs` has to come from `bag`.
pub simd fn blind_cells_around(
  bag: Grid,
  runs: [Run],
  take belt_seen: Grid,
  near_rows: Span?,
  others: [Size],
) -> List<Size> {
  claim if can_survey(bag, old belt_seen) and are_runs_of(runs, bag) {
    has_trails(result, bag, old belt_seen)
  }

  var blind = blind_cells(bag, belt_seen), cells = List<Size>()
  spec at_first = blind
  for run in runs {
    if near_rows is some(rows) { take_patches_near(run, rows, edit blind, edit cells) }
    take_patches_beside(run, edit blind, edit cells)
  }

  take_patches_at(others, edit blind, edit cells)
  proof if can_survey(bag, old belt_seen) and are_runs_of(runs, bag) {
    trails_are_listed(bag, old belt_seen, runs, at_first, blind, cells)
  }

  cells
}

// Clears the patches of blind cells that touch a run, and appends their cells.
inline fn take_patches_beside(run: Run, edit blind: Grid, edit cells: List<Size>) {
  claim has_flooded(old blind, blind, old cells, cells) and is_bare_beside(blind, run)

  row = blind.layout.columns
  take_patches_in(run.start - row - 1, run.end - row + 1, edit blind, edit cells)
  take_patches_in(run.start - 1, run.end + 1, edit blind, edit cells)
  take_patches_in(run.start + row - 1, run.end + row + 1, edit blind, edit cells)
}

// Tilted sensors see the belt under the side of a round part, so its patch may be this many cells
// from the bag.
const near_cells = 10

// A gap between rays isn't filled in the outermost cells, so it can look like a patch there.
pub const rim_cells = 3

// The same for the patches that come near a run in these rows, other than in the scanned area's
// rim.
inline fn take_patches_near(run: Run, within: Span, edit blind: Grid, edit cells: List<Size>) {
  claim has_flooded(old blind, blind, old cells, cells)

  (columns, rows) = (blind.layout.columns, blind.layout.rows)
  (row, column, margin) = (run.start / columns, run.start % columns, grids.border + rim_cells)
  from = max(column - near_cells, margin)
  to = min(column + run.end - run.start + near_cells, columns - margin)
  if from >= to { return }
  (low, high) = (max(within.low, margin), min(within.high, rows - margin))
  for other in max(row - near_cells, low)..min(row + near_cells + 1, high) {
    take_patches_in(other * columns + from, other * columns + to, edit blind, edit cells)
  }
}

// The same for the patches that have these cells.
fn take_patches_at(starts: [Size], edit blind: Grid, edit cells: List<Size>) {
  claim has_flooded(old blind, blind, old cells, cells)

  for start in starts { cells.append(blind.take_patch(start)) }
}

inline fn take_patches_in(from: Int, to: Int, edit blind: Grid, edit cells: List<Size>) {
  claim has_flooded(old blind, blind, old cells, cells)
  claim every cell in from..to { blind.at(cell) == 0 }

  if not has_any(blind.cells[from..to]) { return }
  for cell in from..to {
    if blind.cells[cell] != 0 { cells.append(blind.take_patch(cell)) }
  }
}

pub fn is_beside(bag: Grid, cell: Size) -> Bool {
  row = bag.layout.columns
  [cell - row, cell, cell + row].any(middle => has_any(bag.cells[middle - 1..middle + 2]))
}

inline fn has_any(cells: [i16]) -> Bool {
  claim result or (every value in cells { value == 0 })

  var bits: u16 = 0
  for value in cells { bits |= u16.wrap(value) }

  bits != 0
}
