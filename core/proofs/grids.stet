part of grids

pub proof fn top_of_both(layout: Layout, a: [Spot], b: [Spot]) {
  claim every cell: Int {
    layout.top_at(a + b, cell) == max(layout.top_at(a, cell), layout.top_at(b, cell))
  }
}

pub proof fn has_neighbors(layout: Layout, spot: Spot) {
  require layout.has_inside(spot)
  claim layout.columns + 1
    <= layout.cell_of(spot)
    < layout.columns * layout.rows - layout.columns - 1
}

pub proof fn diagonal_is_beyond(layout: Layout, spot: Spot, other: Spot, along: Int, across: Int) {
  require layout.has_inside(spot), layout.has_inside(other), along.abs() == 1, across.abs() == 1
  require layout.cell_of(other) == layout.cell_of(spot) + across * layout.columns + along
  claim if along > 0 { other.x > spot.x } else { other.x < spot.x }
  claim if across > 0 { other.y > spot.y } else { other.y < spot.y }
}

// The border.

proof fn place_of(cell: Int, columns: Int, column: Int, row: Int) {
  require 0 <= column < columns, row >= 0, cell == row * columns + column
  claim cell % columns == column and cell / columns == row
}

pub proof fn neighbor_is_inward(layout: Layout, cell: Int, other: Int, depth: Int) {
  require layout.is_inward(cell, depth + 1), layout.touches(cell, other), depth >= 0
  claim layout.is_inward(other, depth)

  columns = layout.columns
  across = if other - cell > 1 { 1 } else if other - cell < -1 { -1 } else { 0 }
  place_of(
    other,
    columns,
    cell % columns + other - cell - across * columns,
    cell / columns + across,
  )
}

pub proof fn inward_has_room(layout: Layout, cell: Int, depth: Int) {
  require layout.is_inward(cell, depth), 0 <= depth <= 4

  spec room = (border + depth) * (layout.columns + 1)
  claim room <= cell < layout.columns * layout.rows - room
}

// A run stays in one row, so if any of its cells is at the edge, one of its ends is.
pub proof fn run_ends_at_edge(layout: Layout, run: Run, cell: Int) {
  require run.start <= cell < run.end,
    every other in run.start..run.end { layout.is_inward(other, 0) }
  require not layout.is_inward(cell, 1)
  claim not layout.is_inward(run.start, 1) or not layout.is_inward(run.end - 1, 1)

  (columns, row) = (layout.columns, cell / layout.columns)
  prove not layout.is_inward(row * columns, 0) and not layout.is_inward((row + 1) * columns, 0)
}

// The filters.

spec fn Pick.of(self, a: Int, b: Int, c: Int) -> Int {
  if self is :least { min(b, min(a, c)) } else { max(b, max(a, c)) }
}

spec fn swept(cells: [i16], steps: [Int], pick: Pick, cell: Int) -> Int {
  step = steps.last() else return cells.get(cell) else 0
  earlier = steps[..steps.size - 1]
  here = swept(cells, earlier, pick, cell)
  if not (step <= cell < cells.size - step) { return here }
  pick.of(swept(cells, earlier, pick, cell - step), here, swept(cells, earlier, pick, cell + step))
}

spec fn is_swept(before: [i16], steps: [Int], pick: Pick, after: [i16]) -> Bool {
  after.size == before.size
    and (every cell, value in after { value == swept(before, steps, pick, cell) })
}

pub spec fn Grid.has_no_negatives(self) -> Bool {
  every value in @cells { value >= 0 }
}

// Says that each bare square of nine cells is still bare, unless it's near the edge.
pub spec fn Grid.keeps_holes_of(self, before: Grid) -> Bool {
  not before.has_no_negatives()
    or (@has_no_negatives()
      and (every middle: Int {
        if before.layout.is_inward(middle, 4) and before.is_bare_around(middle) {
          @is_bare_around(middle)
        }
      }))
}

spec fn Grid.adds_nothing_to(self, before: Grid) -> Bool {
  not before.has_no_negatives()
    or (@has_no_negatives()
      and (every cell: Int {
        if before.layout.is_inward(cell, 3) { @at(cell) <= before.at(cell) }
      }))
}

proof fn no_negatives(cells: [i16], steps: [Int], pick: Pick, cell: Int) {
  require every value in cells { value >= 0 }
  claim swept(cells, steps, pick, cell) >= 0
  decreases steps.size

  if steps.last() is some(step) {
    no_negatives(cells, steps[..steps.size - 1], pick, cell - step)
    no_negatives(cells, steps[..steps.size - 1], pick, cell)
    no_negatives(cells, steps[..steps.size - 1], pick, cell + step)
  }
}

proof fn sweep_has_no_negatives(before: [i16], steps: [Int], pick: Pick, after: [i16]) {
  require is_swept(before, steps, pick, after), every value in before { value >= 0 }
  claim every value in after { value >= 0 }

  prove every cell, value in after { value >= 0 } by { no_negatives(before, steps, pick, cell) }
}

proof fn closing_keeps_holes(before: Grid, widened: [i16], after: Grid) {
  spec (layout, row) = (before.layout, before.layout.columns)

  require before.is_whole(), after.layout == layout
  require is_swept(before.cells, [1, row], :greatest, widened),
    is_swept(widened, [1, row], :least, after.cells)

  claim after.keeps_holes_of(before)

  if before.has_no_negatives() {
    sweep_has_no_negatives(before.cells, [1, row], :greatest, widened)
  }
}

// Says that `offset` is a sum of some of the steps, each taken forward or back.
spec fn is_offset(steps: [Int], offset: Int) -> Bool {
  step = steps.last() else return offset == 0
  earlier = steps[..steps.size - 1]
  is_offset(earlier, offset - step)
    or is_offset(earlier, offset)
    or is_offset(earlier, offset + step)
}

// Where the greatest value that a sweep finds for this cell came from.
spec fn source_of(cells: [i16], steps: [Int], cell: Int) -> Int {
  claim is_offset(steps, result - cell)
    and (cells.get(result) else 0) == swept(cells, steps, :greatest, cell)

  step = steps.last() else return cell
  (earlier, value) = (steps[..steps.size - 1], swept(cells, steps, :greatest, cell))
  if swept(cells, earlier, :greatest, cell) == value { return source_of(cells, earlier, cell) }
  if swept(cells, earlier, :greatest, cell - step) == value {
    return source_of(cells, earlier, cell - step)
  }

  source_of(cells, earlier, cell + step)
}

proof fn least_is_no_more(cells: [i16], steps: [Int], cell: Int, offset: Int, longest: Int) {
  require is_offset(steps, offset), every step in steps { 0 <= step <= longest }
  require steps.sum() + longest <= cell < cells.size - steps.sum() - longest, longest >= 0
  claim swept(cells, steps, :least, cell + offset) <= (cells.get(cell) else 0)
  claim -steps.sum() <= offset <= steps.sum()
  decreases steps.size

  if steps.last() is some(step) {
    earlier = steps[..steps.size - 1]
    rest = if is_offset(earlier, offset) {
      offset
    } else if is_offset(earlier, offset - step) {
      offset - step
    } else {
      offset + step
    }

    least_is_no_more(cells, earlier, cell, rest, longest)
  }
}

proof fn opening_adds_nothing(before: Grid, narrowed: [i16], after: Grid) {
  spec row = before.layout.columns
  spec octagon = [1, 1, row, row, row - 1, row + 1]

  require before.is_whole(),
    is_swept(before.cells, octagon, :least, narrowed),
    is_swept(narrowed, octagon, :greatest, after.cells)

  claim after.adds_nothing_to(before)

  if before.has_no_negatives() {
    sweep_has_no_negatives(before.cells, octagon, :least, narrowed)
    prove every cell: Int {
      if before.layout.is_inward(cell, 3) { after.at(cell) <= before.at(cell) }
    } by {
      inward_has_room(before.layout, cell, 3)
      least_is_no_more(
        before.cells,
        octagon,
        cell,
        source_of(narrowed, octagon, cell) - cell,
        row + 1,
      )
    }
  }
}

// Runs and patches.

spec fn Grid.changes_at(self, cell: Int) -> Bool { (@at(cell) != 0) != (@at(cell - 1) != 0) }

// Says that the runs have just the cells before `end` that aren't 0.
pub spec fn Grid.has_runs(self, runs: [Run], end: Int) -> Bool {
  (every run in runs {
    run.start < run.end and (every cell in run.start..run.end { @at(cell) != 0 })
  })
    and (every cell in 0..end {
      @at(cell) == 0 or (any run in runs { run.start <= cell < run.end })
    })
}

spec fn Grid.is_read_to(self, end: Int, runs: [Run], start: Int, is_in_run: Bool) -> Bool {
  is_in_run == (@at(end - 1) != 0)
    and if is_in_run {
      0 <= start < end and @has_runs(runs, start) and (every cell in start..end { @at(cell) != 0 })
    } else {
      @has_runs(runs, end)
    }
}

proof fn reads_on(grid: Grid, from: Int, to: Int, runs: [Run], start: Int, is_in_run: Bool) {
  require 0 <= from <= to, grid.is_read_to(from, runs, start, is_in_run)
  require every cell in from..to { not grid.changes_at(cell) }
  claim grid.is_read_to(to, runs, start, is_in_run)

  prove every cell in from..to { (grid.at(cell) != 0) == is_in_run }
}

// Says that these cells were cleared, and no others changed.
pub spec fn Grid.has_lost(self, taken: [Size], before: Grid) -> Bool {
  @layout == before.layout
    and (every cell: Int {
      @at(cell) == before.at(cell) or (@at(cell) == 0 and (any each in taken { each == cell }))
    })
}
