import random

// A grid of 24 by 20 cells, inside its border.
fn small_grid() -> Grid { Grid(Layout(12 * cell_ticks, 10 * cell_ticks)) }

type Column = Int where 0 <= it < 24
type Row = Int where 0 <= it < 20
data Block { x: Column, y: Row, length: Column, width: Row, height: u8 }

fn Grid.cell(self, x: Int, y: Int) -> Size { (y + border) * @layout.columns + x + border }

fn grid_of(blocks: [Block]) -> Grid {
  var grid = small_grid()
  for block in blocks {
    for x in block.x..min(block.x + block.length, 24) {
      for y in block.y..min(block.y + block.width, 20) {
        grid.cells[grid.cell(x, y)] = block.height
      }
    }
  }

  grid
}

// For each cell, takes the least or greatest under a shape that's centered there.
fn plain_filter(grid: Grid, reach: Int, diagonal_reach: Int, pick: Pick) -> Grid {
  var out = small_grid()
  for x in -1..25 {
    for y in -1..21 {
      var value = grid.cells[grid.cell(x, y)]
      for dx in -reach..=reach {
        for dy in -reach..=reach {
          if dx.abs() + dy.abs() > diagonal_reach { continue }
          is_inside = -1 <= x + dx < 25 and -1 <= y + dy < 21
          other = if is_inside { grid.cells[grid.cell(x + dx, y + dy)] } else { 0 }
          value = if pick is :least { min(value, other) } else { max(value, other) }
        }
      }

      out.cells[out.cell(x, y)] = value
    }
  }

  out
}

test "filling gaps agrees with a plain filter" (blocks: List<Block>) {
  var grid = grid_of(blocks)
  expected = plain_filter(plain_filter(grid, 1, 2, :greatest), 1, 2, :least)
  grid.fill_gaps()
  expect grid.cells == expected.cells
}

test "removing thin parts agrees with a plain filter" (blocks: List<Block>) {
  var grid = grid_of(blocks)
  expected = plain_filter(plain_filter(grid, 4, 6, :least), 4, 6, :greatest)
  grid.remove_thin_parts()
  expect grid.cells == expected.cells
}

test "removing narrow parts agrees with a plain filter" (blocks: List<Block>) {
  (radius, diagonal_reach) = each((7, 10), (8, 12), (9, 14))
  var grid = grid_of([Block { x: 0, y: 0, length: 23, width: 19, height: 100 }] + blocks)
  narrowed = plain_filter(grid, radius, diagonal_reach, :least)
  expected = plain_filter(narrowed, radius, diagonal_reach, :greatest)
  grid.remove_narrow_parts(radius)
  expect grid.cells == expected.cells
}

test "a part nine cells wide stays, and one of eight goes" {
  width = each(8, 9)
  var grid = grid_of([Block { x: 0, y: 0, length: 20, width, height: 7 }])
  grid.remove_thin_parts()
  expect grid.cells[grid.cell(10, 0)] == if width == 9 { 7 } else { 0 }
}

test "a spot is within half a cell of its cell's middle" (spot: Spot) {
  layout = Layout(32_000, 31_996)
  if Int(spot.x).abs() >= 32_000 or Int(spot.y).abs() >= 31_996 { return }
  middle = layout.middle_of(layout.cell_of(spot))
  expect -40 <= spot.x - middle.x < 40 and -40 <= spot.y - middle.y < 40
}

test "a patch is joined by corners, but not across a gap or around an edge" {
  var grid = grid_of([
    Block { x: 0, y: 0, length: 2, width: 2, height: 1 },
    Block { x: 2, y: 2, length: 3, width: 1, height: 1 },
    Block { x: 6, y: 0, length: 18, width: 2, height: 1 },
  ])

  expect grid.take_patch(grid.cell(0, 0)).size == 7
  expect grid.take_patch(grid.cell(0, 0)).is_empty()
  expect grid.take_patch(grid.cell(5, 0)).size == 36
}

test "runs cover the cells that aren't 0, and make the patches that a flood finds" (seed: u32) {
  var rng = random.new(seed), grid = small_grid()
  density = rng.float()
  for edit value in grid.cells {
    value = if rng.chance(density) { 1 } else { 0 }
  }

  grid.clear_border()
  for cell, value in grid.cells { expect value == 0 or grid.layout.cells_from_edge(cell) >= 0 }

  runs = grid.runs()
  expect area(runs) == grid.cells.count(value => value != 0)
  expect runs.all(run => grid.cells[run.start..run.end].all(value => value != 0))

  var patch_count = 0
  while grid.cells.find(1) is some(cell) {
    _ = grid.take_patch(cell)
    patch_count += 1
  }

  expect grid.layout.count_patches(runs) == patch_count
}
