// The things that are always in the sensors' view, such as a bracket, a side guide or a bar.

import ./boxes { Span, Spot, ticks_per_mm }
import ./grids { Grid, Layout, border, cell_ticks }

pub const most_fixtures = 8

// A box around one of them, in the belt's frame and in millimeters. It may stick out of the scanned
// space.
pub data Fixture { x: Span, y: Span, z: Span }
  where x.low < x.high and y.low < y.high and z.low < z.high

pub spec fn Fixture.holds(self, spot: Spot) -> Bool {
  8 * @x.low <= spot.x <= 8 * @x.high
    and 8 * @y.low <= spot.y <= 8 * @y.high
    and 8 * @z.low <= spot.z <= 8 * @z.high
}

// The same test, with no branches.
internal inline fn Fixture.has(self, spot: Spot) -> Bool {
  claim result == @holds(spot)

  is_within(@x, spot.x) & is_within(@y, spot.y) & is_within(@z, spot.z)
}

inline fn is_within(span: Span, ticks: i16) -> Bool {
  (ticks_of(span.low) <= ticks) & (ticks <= ticks_of(span.high))
}

// This is far past every scan, so a face that's farther off acts as one that's there.
const far_mm = 1 << 20

inline fn ticks_of(mm: Int) -> i32 { i32(mm.clamp(-far_mm, far_mm) * ticks_per_mm) }

// Says that some of a cell is straight beneath the box.
internal spec fn Fixture.is_over(self, layout: Layout, cell: Int) -> Bool {
  x = layout.first_x + cell % layout.columns * cell_ticks
  y = layout.first_y + cell / layout.columns * cell_ticks
  @z.high >= 0
    and 8 * @x.low - cell_ticks < x < 8 * @x.high
    and 8 * @y.low - cell_ticks < y < 8 * @y.high
}

// Whether part of a bag could get beneath the box. Even a tall bag may have a low side or a strap.
internal fn Fixture.is_overhead(self, clearance: Int) -> Bool { @z.low > clearance }

// Says that the two maps only differ beneath the boxes, where the second may show the belt.
pub spec fn only_excuse(fixtures: [Fixture], before: Grid, after: Grid) -> Bool {
  after.layout == before.layout
    and after.cells.size == before.cells.size
    and (every cell, count in after.cells {
      count == before.cells[cell]
        or (count == 1 and (any fixture in fixtures { fixture.is_over(after.layout, cell) }))
    })
}

// Gives this value to each cell that's beneath the box.
internal fn Fixture.fill_beneath(self, edit grid: Grid, value: i16) {
  require grid.cells.size == grid.layout.columns * grid.layout.rows
  claim if value == 1 { only_excuse([self], old grid, grid) }

  layout = grid.layout
  (columns, rows) = @cells_beneath(layout) else return
  for row in rows.low..rows.high {
    start = row * layout.columns
    grid.cells[start + columns.low..start + columns.high].fill(value)
  }
}

// For each cell of the bag that's beneath the box or within `near` cells of it, this appends the
// nearest place where the fixture is sure to be. A bag that's wholly lower than the box can't lie
// against it.
internal fn Fixture.add_places_reached(self, bag: Grid, near: Size, edit spots: List<Spot>) {
  if ticks_of(@z.low) > bag.highest() { return }

  layout = bag.layout
  (columns, rows) = @cells_beneath(layout) else return
  for row in rows.low - near..rows.high + near {
    start = row * layout.columns
    for cell in start + columns.low - near..start + columns.high + near {
      if bag.cells[cell] == 0 { continue }
      middle = layout.middle_of(cell)
      spots.push(Spot { x: well_inside(@x, middle.x), y: well_inside(@y, middle.y), z: 0 })
    }
  }
}

// A box may be this much larger than its fixture, on each side.
const margin_mm = 20

fn well_inside(span: Span, ticks: i16) -> i16 {
  (low, high) = (ticks_of(span.low), ticks_of(span.high))
  margin = min(margin_mm * ticks_per_mm, (high - low) / 2)
  i16(i32(ticks).clamp(low + margin, high - margin))
}

// The columns and the rows that the box is over some of, apart from the border's.
fn Fixture.cells_beneath(self, layout: Layout) -> (Span, Span)? {
  columns = cells_along(@x, layout.first_x, layout.columns)
  rows = cells_along(@y, layout.first_y, layout.rows)
  if @z.high < 0 or columns.size() == 0 or rows.size() == 0 { return none }
  (columns, rows)
}

fn cells_along(span: Span, first: Int, count: Int) -> Span {
  Span {
    low: (ticks_of(span.low) - first).floor_div(cell_ticks).clamp(border, count - border),
    high: (ticks_of(span.high) - first).ceil_div(cell_ticks).clamp(border, count - border),
  }
}
