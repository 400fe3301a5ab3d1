part of parts

// The top of all that was seen in each cell, and of the body there.
spec data HeightMaps { heights: Grid, solid: Grid }

spec fn has_body_on_top(heights: Grid, solid: Grid, cell: Int) -> Bool {
  0 < heights.at(cell) <= limit_at(solid, cell)
}

// Says that the body's hull could have a corner in this cell.
spec fn is_on_rim(heights: Grid, solid: Grid, cell: Int) -> Bool {
  row = solid.layout.columns
  row + 1 <= cell < solid.cells.size - row - 1
    and not (has_body_on_top(heights, solid, cell - row - 1)
      and has_body_on_top(heights, solid, cell - row + 1)
      and has_body_on_top(heights, solid, cell + row - 1)
      and has_body_on_top(heights, solid, cell + row + 1))
}

spec fn is_outer(heights: Grid, solid: Grid, spot: Spot) -> Bool {
  is_body(solid, spot) and is_on_rim(heights, solid, solid.layout.cell_of(spot))
}

spec fn outer_of(heights: Grid, solid: Grid, spots: [Spot]) -> [Spot] {
  spots.filter(spot => is_outer(heights, solid, spot))
}

spec fn places_of(spots: [Spot]) -> [u32] { spots.map(spot => rows.place(spot.x, spot.y)) }

spec fn signed_limit(maps: HeightMaps, cell: Int) -> Int {
  if is_on_rim(maps.heights, maps.solid, cell) {
    -limit_at(maps.solid, cell)
  } else {
    limit_at(maps.solid, cell)
  }
}

spec fn are_limits(limits: Grid, maps: HeightMaps) -> Bool {
  limits.layout == maps.solid.layout
    and (every cell: Int { limits.at(cell) == signed_limit(maps, cell) })
}

// The indexes of the loose spots in a range.
spec fn loose_between(solid: Grid, spots: [Spot], from: Int, to: Int) -> [Int] {
  claim every index in result { from <= index < to and 0 <= index < spots.size }
  decreases to - from

  if to <= from { return [] }
  earlier = loose_between(solid, spots, from, to - 1)
  if spots.get(to - 1) is some(spot) and not is_body(solid, spot) {
    earlier + [to - 1]
  } else {
    earlier
  }
}

// The spots before `to`, without those at these indexes.
spec fn all_but(spots: [Spot], indexes: [Int], to: Int) -> [Spot] {
  if not (0 <= to <= spots.size) { return [] }
  last = indexes.last() else return spots[..to]
  if not (0 <= last < to) { return [] }
  all_but(spots, indexes[..indexes.size - 1], last) + spots[last + 1..to]
}

spec fn is_top_of(top: Int, spots: [Spot]) -> Bool {
  top >= 0
    and (every spot in spots { spot.z <= top })
    and (top == 0 or (any spot in spots { spot.z == top }))
}

spec fn have_risen(before: [i32; lanes], after: [i32; lanes], spots: [Spot]) -> Bool {
  (every spot in spots {
    any k in 0..lanes { spot.z <= after[k] }
  })
    and (every k in 0..lanes {
      after[k] == before[k] or (after[k] > before[k] and (any spot in spots { spot.z == after[k] }))
    })
}

spec fn are_tops_of(tops: [i32; lanes], spots: [Spot]) -> Bool {
  have_risen([0; lanes], tops, spots)
}

spec fn Parts.has_sorted(self, maps: HeightMaps, spots: [Spot], from: Int, to: Int) -> Bool {
  0 <= from <= to <= spots.size
    and @loose == loose_between(maps.solid, spots, from, to)
    and @outline.is_of(outer_of(maps.heights, maps.solid, spots[from..to]))
    and is_top_of(@top, body_of(maps.solid, spots[from..to]))
}

spec fn can_sort(empty: Parts, spots: [Spot], limits: Grid, maps: HeightMaps) -> Bool {
  opaque
  empty.loose.is_empty()
    and empty.outline.is_of([])
    and empty.top == 0
    and are_limits(limits, maps)
    and (every spot in spots { limits.layout.has_inside(spot) })
}

spec fn Parts.is_share(self, index: Int, empty: Parts, spots: [Spot], maps: HeightMaps) -> Bool {
  opaque
  0 <= index < share_count
    and spots.size <= 1 << 48
    and @has_sorted(maps, spots, start_of(index, spots.size), start_of(index + 1, spots.size))
    and @outline.has_range_of(empty.outline)
}

spec fn Parts.is_join_of(self, a: Parts, b: Parts) -> Bool {
  @loose == a.loose + b.loose
    and @top == max(a.top, b.top)
    and (every ours: List<Spot>, theirs: List<Spot> {
      if a.outline.is_of(ours) and b.outline.is_of(theirs) { @outline.is_of(ours + theirs) }
    })
}

proof fn stretches_join(maps: HeightMaps, spots: [Spot], from: Int, middle: Int, to: Int) {
  require 0 <= from <= middle <= to <= spots.size

  spec heights = maps.heights
  spec solid = maps.solid
  claim loose_between(solid, spots, from, to)
    == loose_between(solid, spots, from, middle) + loose_between(solid, spots, middle, to)
  claim body_of(solid, spots[from..to])
    == body_of(solid, spots[from..middle]) + body_of(solid, spots[middle..to])
  claim outer_of(heights, solid, spots[from..to])
    == outer_of(heights, solid, spots[from..middle]) + outer_of(heights, solid, spots[middle..to])
}

proof fn shares_join(
  maps: HeightMaps,
  spots: [Spot],
  middle: Int,
  to: Int,
  a: Parts,
  b: Parts,
  both: Parts,
) {
  require a.has_sorted(maps, spots, 0, middle),
    b.has_sorted(maps, spots, middle, to),
    both.is_join_of(a, b)
  require spots.size <= 1 << 48
  claim both.has_sorted(maps, spots, 0, to)

  stretches_join(maps, spots, 0, middle, to)
}

// One row of a block.

spec fn Loaded.is_of(self, maps: HeightMaps, spots: [Spot]) -> Bool {
  spots.size <= block_size
    and (every at, spot in spots {
      @places[at] == rows.place(spot.x, spot.y)
        and @heights[at] == spot.z
        and @limits[at] == signed_limit(maps, maps.solid.layout.cell_of(spot))
    })
    and (every at in spots.size..spots.size.round_up(lanes) {
      @heights[at] == 0 and @limits[at] == 1
    })
}

spec fn Loaded.is_sorted_row(
  self,
  at: Int,
  outer: u16,
  loose: u16,
  before: [i32; lanes],
  after: [i32; lanes],
) -> Bool {
  0 <= at <= block_size - lanes
    and (every k in 0..lanes {
      (z, limit) = (@heights[at + k], Int(@limits[at + k]))
      has_bit(u64(outer), k) == (z <= -limit)
        and has_bit(u64(loose), k) == (z > max(limit, -limit))
        and after[k] == if z <= max(limit, -limit) { max(before[k], z) } else { before[k] }
    })
}

spec fn lanes_before(mask: u16, first: Int, count: Int) -> [Int] {
  require 0 <= count <= lanes

  if count == 0 { return [] }
  earlier = lanes_before(mask, first, count - 1)
  if has_bit(u64(mask), count - 1) { earlier + [first + count - 1] } else { earlier }
}

proof fn no_lanes_between(mask: u16, first: Int, from: Int, to: Int) {
  require 0 <= from <= to <= lanes, every k in from..to { not has_bit(u64(mask), k) }
  claim lanes_before(mask, first, to) == lanes_before(mask, first, from)
  decreases to

  if from < to { no_lanes_between(mask, first, from, to - 1) }
}

proof fn row_is_sorted(
  maps: HeightMaps,
  spots: [Spot],
  start: Int,
  end: Int,
  at: Int,
  loaded: Loaded,
  places: Row,
  outer: u16,
  loose: u16,
  before: [i32; lanes],
  after: [i32; lanes],
) {
  require 0 <= start <= start + at < end <= spots.size,
    at % lanes == 0,
    loaded.is_of(maps, spots[start..end])
  require loaded.is_sorted_row(at, outer, loose, before, after), every top in before { top >= 0 }
  require every k in 0..lanes { places[k] == loaded.places[at + k] }
  require every spot in spots { spot.z > 0 }

  spec from = start + at
  spec to = min(from + lanes, end)
  claim lanes_before(loose, from, lanes) == loose_between(maps.solid, spots, from, to)
  claim rows.selected(outer).map(k => places[k])
    == places_of(outer_of(maps.heights, maps.solid, spots[from..to]))
  claim have_risen(before, after, body_of(maps.solid, spots[from..to]))

  loose_lanes(maps.solid, spots, from, to, loose, lanes)
  outer_lanes(maps, spots, from, to, places, outer, lanes)
  prove every k, spot in spots[from..to] { not is_body(maps.solid, spot) or spot.z <= after[k] }
}

proof fn loose_lanes(solid: Grid, spots: [Spot], from: Int, to: Int, mask: u16, count: Int) {
  require 0 <= from <= to <= spots.size, 0 <= count <= lanes
  require every k in 0..lanes {
    has_bit(u64(mask), k) == (from + k < to and not is_body(solid, spots[from + k]))
  }

  claim lanes_before(mask, from, count) == loose_between(solid, spots, from, min(from + count, to))
  decreases count

  if count > 0 { loose_lanes(solid, spots, from, to, mask, count - 1) }
}

proof fn outer_lanes(
  maps: HeightMaps,
  spots: [Spot],
  from: Int,
  to: Int,
  places: Row,
  mask: u16,
  count: Int,
) {
  require 0 <= from <= to <= spots.size, to - from <= lanes, 0 <= count <= lanes
  require every k in 0..lanes {
    has_bit(u64(mask), k) == (from + k < to and is_outer(maps.heights, maps.solid, spots[from + k]))
  }

  require every k in 0..to - from {
    places[k] == rows.place(spots[from + k].x, spots[from + k].y)
  }

  claim range_list(0, count).filter(k => has_bit(u64(mask), k)).map(k => places[k])
    == places_of(outer_of(maps.heights, maps.solid, spots[from..min(from + count, to)]))
  decreases count

  if count > 0 {
    outer_lanes(maps, spots, from, to, places, mask, count - 1)
    prove range_list(0, count) == range_list(0, count - 1) + [count - 1]
    if from + count <= to {
      prove spots[from..from + count] == spots[from..from + count - 1] + [spots[from + count - 1]]
    }
  }
}

// The body and the loose spots.

pub proof fn indexes_split_spots(solid: Grid, spots: [Spot], to: Int) {
  require 0 <= to <= spots.size

  spec loose = loose_between(solid, spots, 0, to)
  claim all_but(spots, loose, to) == body_of(solid, spots[..to])
  claim loose.map(index => spots[index]) == loose_of(solid, spots[..to])

  decreases to

  if to > 0 { indexes_split_spots(solid, spots, to - 1) }
}

// A body spot that isn't outer has another beyond it along both axes, whichever way a wall faces.
// So walking toward the wall always ends at an outer spot.
proof fn outer_hides_body(heights: Grid, solid: Grid, spots: [Spot], wall: Wall, spot: Spot) {
  require heights.is_map_of(spots),
    solid.layout == heights.layout,
    solid.cells.size == heights.cells.size
  require wall.hides_all(outer_of(heights, solid, spots)), spots.has(spot), is_body(solid, spot)
  claim wall.hides(spot.x, spot.y)
  decreases if wall.a >= 0 { 32_767 - spot.x } else { spot.x + 32_768 }

  if not is_outer(heights, solid, spot) {
    layout = solid.layout
    (along, across) = (if wall.a >= 0 { 1 } else { -1 }, if wall.b >= 0 { 1 } else { -1 })
    cell = layout.cell_of(spot) + across * layout.columns + along
    grids.has_neighbors(layout, spot)
    prove has_body_on_top(heights, solid, cell)
    if spots.first_where(other => layout.cell_of(other) == cell and is_body(solid, other))
        is some(beyond) {
      grids.diagonal_is_beyond(layout, spot, beyond, along, across)
      outer_hides_body(heights, solid, spots, wall, beyond)
    }
  }
}

pub proof fn parts_enclose_body(parts: Parts, spots: [Spot], heights: Grid, solid: Grid) {
  require heights.is_map_of(spots),
    solid.layout == heights.layout,
    solid.cells.size == heights.cells.size
  require parts.is_of(spots, heights, solid)
  claim parts.outline.encloses(body_of(solid, spots), parts.top)

  prove every wall: Wall {
    if parts.outline.is_hidden_by(wall) { wall.hides_all(body_of(solid, spots)) }
  } by {
    prove every spot in body_of(solid, spots) { wall.hides(spot.x, spot.y) } by {
      outer_hides_body(heights, solid, spots, wall, spot)
    }
  }
}

// The order of the spots.

pub proof fn parts_ignore_order(
  one: Parts,
  other: Parts,
  a: [Spot],
  b: [Spot],
  heights: Grid,
  solid: Grid,
  area: Int,
  fringe: Fringe,
) {
  require is_permutation(a, b), one.is_of(a, heights, solid), other.is_of(b, heights, solid)
  require one.outline.has_range_of(other.outline)
  claim one.outline == other.outline and one.top == other.top and one.loose.size == other.loose.size
  claim is_permutation(
    stragglers_among(loose_of(solid, a), a.size, area, fringe),
    stragglers_among(loose_of(solid, b), b.size, area, fringe),
  )

  outlines.outline_ignores_order(
    one.outline,
    other.outline,
    outer_of(heights, solid, a),
    outer_of(heights, solid, b),
  )
  permutation_has_same_items(body_of(solid, a), body_of(solid, b))
  indexes_split_spots(solid, a, a.size)
  indexes_split_spots(solid, b, b.size)
  fringes.kept_spots_ignore_order(
    fringe,
    loose_of(solid, a),
    loose_of(solid, b),
    half_cell_of(a.size - loose_of(solid, a).size, area),
  )
}
