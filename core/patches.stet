// Lists all of the dark patches on a map, whatever they're near.

import ./blindness { blind_cells, is_beside, rim_cells }
import ./grids { Grid, Layout }

// One of a dark patch's cells, the columns that it covers, and whether it could be a bag.
pub data Patch { cell: Size, first_column: Int, last_column: Int, is_large: Bool }

// `bag` is from `with_stragglers`. This excuses nothing, so a black rail is a patch unless
// `belt_seen` takes it as seen.
pub fn patches_of(bag: Grid, take belt_seen: Grid) -> List<Patch> {
  var blind = blind_cells(bag, belt_seen)
  layout = bag.layout
  (columns, rows) = (layout.columns, layout.rows)

  // A tiny scan would be all rim.
  rim = min(rim_cells, layout.cells_from_edge(rows / 2 * columns + columns / 2))

  // Otherwise a gap between rays could run along a side, and join every bag's patches.
  blind.cells[..(grids.border + rim) * columns].fill(0)
  blind.cells[(rows - grids.border - rim) * columns..].fill(0)

  var patches = List<List<Size>>()
  for run in blind.runs() {
    if blind.cells[run.start] != 0 { patches.push(blind.take_patch(run.start)) }
  }

  patches.retain(
    patch => patch.any(cell => layout.cells_from_edge(cell) >= rim or is_beside(bag, cell))
  )
  patches.map(cells => patch_of(cells, layout))
}

// A patch that's 150 mm across covers this many whole cells, wherever it lies.
const large_cells = 14

fn patch_of(cells: [Size], layout: Layout) -> Patch {
  (first_column, last_column) = range_of(cells.map(cell => cell % layout.columns))
  (right, left) = range_of(cells.map(cell => cell / layout.columns))
  is_large = min(last_column - first_column, left - right) + 1 >= large_cells
  Patch { cell: cells[0], first_column, last_column, is_large }
}

fn range_of(numbers: [Int]) -> (Int, Int) {
  (numbers.min() else panic("a patch has cells"), numbers.max() else panic("a patch has cells"))
}
