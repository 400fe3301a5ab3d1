part of fringes

pub spec fn Fringe.is_of(self, scan: Scan) -> Bool {
  every spot in scan.spots { @has(spot) == could_be_noise(scan, spot) }
}

// The low tops among the first few cells.
spec fn low_tops_of(layout: Layout, spots: [Spot], limit: Int, cell_count: Int) -> [Spot] {
  if cell_count <= 0 { return [] }
  cell = cell_count - 1
  (earlier, z) = (low_tops_of(layout, spots, limit, cell), layout.top_at(spots, cell))
  if z == 0 or z > limit { return earlier }

  x = layout.first_x + cell % layout.columns * cell_ticks + cell_ticks / 2
  y = layout.first_y + cell / layout.columns * cell_ticks + cell_ticks / 2
  earlier + [Spot { x: i16.wrap(x), y: i16.wrap(y), z: i16.wrap(z) }]
}

spec fn are_low_tops(tops: [Spot], heights: Grid, limit: Int, cell_count: Int) -> Bool {
  every spots: List<Spot> {
    if heights.is_map_of(spots) {
      tops == low_tops_of(heights.layout, spots, limit, cell_count)
    }
  }
}

// Which spots are kept.

pub spec fn Fringe.above(self, spots: [Spot]) -> [Spot] { spots.filter(spot => not @has(spot)) }

pub spec fn Fringe.within(self, spots: [Spot]) -> [Spot] { spots.filter(spot => @has(spot)) }

pub spec fn Fringe.keeps(self, spot: Spot, spots: [Spot], body_like: Int) -> Bool {
  if @has(spot) {
    company_of(spot, @within(spots)) >= @more_than_noise
  } else {
    company_of(spot, @above(spots)) >= needed_company(@above(spots), body_like)
  }
}

pub proof fn kept_one_by_one(fringe: Fringe, spots: [Spot], body_like: Int) {
  claim is_permutation(
    fringe.kept_among(spots, body_like),
    spots.filter(spot => fringe.keeps(spot, spots, body_like)),
  )
}

pub proof fn kept_spots_ignore_order(fringe: Fringe, a: [Spot], b: [Spot], body_like: Int) {
  require is_permutation(a, b)
  claim is_permutation(fringe.kept_among(a, body_like), fringe.kept_among(b, body_like))

  specks.specks_ignore_order(fringe.above(a), fringe.above(b), body_like)
  specks.company_ignores_order(fringe.within(a), fringe.within(b), fringe.more_than_noise)
}
