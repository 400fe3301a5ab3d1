part of grids

pub proof fn top_of_both(layout: Layout, a: [Spot], b: [Spot]) {
  claim every cell: Int {
    layout.top_at(a + b, cell) == max(layout.top_at(a, cell), layout.top_at(b, cell))
  }
}

pub proof fn has_neighbors(layout: Layout, spot: Spot) {
  require layout.has_inside(spot)
  claim layout.columns + 1
    <= layout.cell_of(spot)
    < layout.columns * layout.rows - layout.columns - 1

  row = (spot.y - layout.first_y) / cell_ticks
  prove layout.columns <= row * layout.columns <= (layout.rows - 2) * layout.columns
}

pub proof fn diagonal_is_beyond(layout: Layout, spot: Spot, other: Spot, along: Int, across: Int) {
  require layout.has_inside(spot), layout.has_inside(other), along.abs() == 1, across.abs() == 1
  require layout.cell_of(other) == layout.cell_of(spot) + across * layout.columns + along
  claim if along > 0 { other.x > spot.x } else { other.x < spot.x }
  claim if across > 0 { other.y > spot.y } else { other.y < spot.y }

  (row, other_row) =
    ((spot.y - layout.first_y) / cell_ticks, (other.y - layout.first_y) / cell_ticks)
  prove -layout.columns < (other_row - row - across) * layout.columns < layout.columns
  prove other_row == row + across
}
