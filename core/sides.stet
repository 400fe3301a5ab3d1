// The part of the belt that goes with one bag of a stream.

import ./boxes { Spot }
import ./grids { Grid, Layout, cell_ticks }

// This is past both ends of every scan.
const no_cut = 1 << 20

// An x where the belt is cut right across, in ticks.
pub type Cut = Int where -no_cut <= it <= no_cut

// What's between two cuts. By default it's the whole belt.
pub data Side { rear: Cut = -no_cut, front: Cut = no_cut } where rear <= front

// The cuts and the sides are both in order from the front.
pub fn between(cuts: [Cut]) -> List<Side> {
  claim result.size == cuts.size + 1 and cover_belt(result)

  List.filled_by(cuts.size + 1, i => Side {
    rear: if i < cuts.size { cuts[i] } else { -no_cut },
    front: if i > 0 { cuts[i - 1] } else { no_cut },
  })
}

// Says that each side starts where the one before it ends, and that together they're the whole
// belt.
pub spec fn cover_belt(sides: [Side]) -> Bool {
  sides.size > 0
    and sides[0].front == no_cut
    and sides[sides.size - 1].rear == -no_cut
    and (every i in 1..sides.size { sides[i].front == sides[i - 1].rear })
}

pub proof fn each_spot_has_one_side(sides: [Side], spot: Spot, count: Int) {
  require cover_belt(sides), 1 <= count <= sides.size
  claim sides[..count].count(side => side.has(spot)) == Int(spot.x >= sides[count - 1].rear)
  decreases count

  if count > 1 { each_spot_has_one_side(sides, spot, count - 1) }
}

pub inline fn Side.has(self, spot: Spot) -> Bool { @rear <= spot.x < @front }

// Says that the middle of a cell is on this side.
internal spec fn Side.has_cell(self, layout: Layout, cell: Int) -> Bool {
  @rear <= layout.first_x + cell % layout.columns * cell_ticks + cell_ticks / 2 < @front
}

// Gives this value to each cell that isn't on the side.
internal fn Side.fill_beyond(self, edit grid: Grid, value: i16) {
  require grid.cells.size == grid.layout.columns * grid.layout.rows
  claim grid.layout == old grid.layout and grid.is_whole()
  claim every cell, now in grid.cells {
    now == if @has_cell(grid.layout, cell) { (old grid.cells)[cell] } else { value }
  }

  layout = grid.layout
  (from, to) = (columns_before(@rear, layout), columns_before(@front, layout))
  for row in 0..layout.rows {
    start = row * layout.columns
    grid.cells[start..start + from].fill(value)
    grid.cells[start + to..start + layout.columns].fill(value)
  }
}

fn columns_before(cut: Cut, layout: Layout) -> Size {
  (cut - layout.first_x - cell_ticks / 2).ceil_div(cell_ticks).clamp(0, layout.columns)
}
