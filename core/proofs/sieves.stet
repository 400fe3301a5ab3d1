part of sieves

internal proof fn kept_spots_are_inside(sieve: Sieve, points: [Point]) {
  claim every spot in sieve.spots_of(points) { sieve.layout.has_inside(spot) }

  prove every point in points {
    if sieve.keeps(point) { sieve.layout.has_inside(sieve.pose.place(point)) }
  } by {
    (x, y, z) = sieve.pose.unrounded(point)
    kept_means(sieve, x, y, z)
    rounds_inside(x, -sieve.layout.first_x)
    rounds_up(z)
  }
}

proof fn kept_means(sieve: Sieve, x: F32, y: F32, z: F32) {
  require sieve.fate_at(x, y, z) == kept
  claim x.abs() < F32(-sieve.layout.first_x) - 150.0
    and y.abs() < F32(-sieve.layout.first_y) - 150.0
  claim z > 0.5 and z < sieve.ceiling
}

proof fn rounds_inside(ticks: F32, limit: Int) {
  require 0 <= limit <= 33_000, ticks.abs() < F32(limit) - 150.0
  claim 100 - limit < nearest_tick(ticks) < limit - 100
}

proof fn rounds_up(ticks: F32) {
  require ticks > 0.5
  claim nearest_tick(ticks) > 0
}

internal proof fn marks_add_up(
  sieve: Sieve,
  points: [Point],
  from: Int,
  to: Int,
  first: Maps,
  middle: Maps,
  last: Maps,
) {
  require 0 <= from <= to <= points.size
  require sieve.has_marked(points[..from], first, middle),
    sieve.has_marked(points[from..to], middle, last)
  claim sieve.has_marked(points[..to], first, last)
  claim sieve.spots_of(points[..to])
    == sieve.spots_of(points[..from]) + sieve.spots_of(points[from..to])

  prove sieve.spots_of(points[..to])
    == sieve.spots_of(points[..from]) + sieve.spots_of(points[from..to])
}

// Judging a block.

spec fn is_moved(pose: Pose, point: Point, x: F32, y: F32, z: F32) -> Bool {
  opaque
  identical((x, y, z), pose.unrounded(point))
}

spec fn spot_at(moved: Moved, at: Int) -> Spot {
  require 0 <= at < block_size

  Spot { x: nearest_tick(moved.x[at]), y: nearest_tick(moved.y[at]), z: nearest_tick(moved.z[at]) }
}

spec fn are_around(fixtures: [Fixture], spot: Spot) -> Bool {
  any fixture in fixtures { fixture.holds(spot) }
}

// Says that the first few points are out of the zone if they're in a box, and otherwise as they
// were.
spec fn has_dropped(fixtures: [Fixture], before: Moved, after: Moved, size: Int) -> Bool {
  size <= block_size
    and identical(after.x, before.x)
    and identical(after.y, before.y)
    and (every at in 0..size {
      identical(
        after.z[at],
        if are_around(fixtures, spot_at(before, at)) { F32.infinity() } else { before.z[at] },
      )
    })
}

spec fn Sieve.fates_of(self, moved: Moved) -> [u32] {
  claim result.size == block_size
  claim every at in 0..block_size {
    result[at] == @fate_at(moved.x[at], moved.y[at], moved.z[at])
  }

  range_list(0, block_size).map(at => @fate_at(moved.x[at], moved.y[at], moved.z[at]))
}

spec fn Sieve.has_fates(self, moved: Moved, size: Int) -> Bool {
  size <= block_size
    and moved.fates.size == block_size
    and (every at in 0..size {
      moved.fates[at] == @fate_at(moved.x[at], moved.y[at], moved.z[at])
    })
}

spec fn Sieve.has_judged(self, points: [Point], moved: Moved) -> Bool {
  @has_fates(moved, points.size)
    and (every at, point in points {
      moved.fates[at] == @fate_of(point)
        and (moved.fates[at] != kept or spot_at(moved, at) == @pose.place(point))
    })
}

proof fn lost_rays_are_high(sieve: Sieve, point: Point) {
  require not has_returned(point), not sieve.is_sensor_low()
  claim not (sieve.pose.unrounded(point).2 < sieve.ceiling)
}

proof fn fate_in_block(sieve: Sieve, point: Point, x: F32, y: F32, z: F32) {
  spec moved = sieve.pose.unrounded(point)
  spec is_lost = sieve.is_sensor_low() and not has_returned(point)

  require identical(x, moved.0), identical(y, moved.1)
  require identical(
    z,
    if is_lost or are_around(sieve.fixtures, sieve.pose.place(point)) {
      F32.infinity()
    } else {
      moved.2
    },
  )

  claim sieve.fate_at(x, y, z) == sieve.fate_of(point)
  claim if sieve.fate_of(point) == kept { identical(z, moved.2) }

  if not has_returned(point) and not sieve.is_sensor_low() { lost_rays_are_high(sieve, point) }
}

// Marking the belt.

spec fn count_at(seen: [u8], cell: Int) -> Int { min(seen.get(cell) else 0, full_count) }

spec fn count_in(fates: [u32], cell: Int) -> Int {
  fates.count(fate => cell < dropped and fate == cell)
}

spec fn are_belt_lanes(fates: [u32], row: Int, mask: u16) -> Bool {
  0 <= row
    and (row + 1) * lanes <= fates.size
    and (every k in 0..lanes { has_bit(u64(mask), k) == (fates[row * lanes + k] < dropped) })
}

spec fn belt_cells(fates: [u32]) -> [u32] {
  claim every fate in result { fate < dropped }
  claim every cell: Int { count_in(result, cell) == count_in(fates, cell) }

  fates.filter(fate => fate < dropped)
}

proof fn cells_by_mask(fates: [u32], row: Int, mask: u16, count: Int) {
  require are_belt_lanes(fates, row, mask), 0 <= count <= lanes
  claim belt_cells(fates[..row * lanes + count])
    == belt_cells(fates[..row * lanes])
      + range_list(0, count).filter(k => has_bit(u64(mask), k)).map(k => fates[row * lanes + k])
  decreases count

  if count > 0 { cells_by_mask(fates, row, mask, count - 1) }
}

spec fn last_end(ends: [u32]) -> u32 { ends.last() else 0 }

// Where the runs end, up to this index.
spec fn ends_in(cells: [u32; list_size], to: Int) -> [u32] {
  claim last_end(result) <= max(to, 0)

  if not (0 < to < list_size) { return [] }
  earlier = ends_in(cells, to - 1)
  if cells[to - 1] != cells[to] { earlier + [u32(to)] } else { earlier }
}

proof fn ends_by_mask(cells: [u32; list_size], at: Int, mask: u16, after: Row, count: Int) {
  require 0 <= at < list_size - lanes, 0 <= count <= lanes
  require every k in 0..lanes {
    after[k] == at + k + 1 and has_bit(u64(mask), k) == (cells[at + k] != cells[at + k + 1])
  }

  claim ends_in(cells, at + count)
    == ends_in(cells, at)
      + range_list(0, count).filter(k => has_bit(u64(mask), k)).map(k => after[k])
  decreases count

  if count > 0 { ends_by_mask(cells, at, mask, after, count - 1) }
}

// The length of the runs that are in this cell.
spec fn total_in(cells: [u32; list_size], ends: [u32], cell: Int) -> Int {
  claim result >= 0

  end = ends.last() else return 0
  earlier = ends[..ends.size - 1]
  total_in(cells, earlier, cell)
    + if cells.get(end - 1) is some(at) and at == cell { Int(end -% last_end(earlier)) } else { 0 }
}

// Each of the first few cells is counted at the end of its run, unless that's still to come.
proof fn runs_add_up(cells: [u32; list_size], to: Int, cell: Int) {
  require 0 <= to < list_size, cell < dropped

  spec ends = ends_in(cells, to)
  claim total_in(cells, ends, cell) + (if cells[to] == cell { to - last_end(ends) } else { 0 })
    == count_in(cells[..to], cell)

  decreases to

  if to > 0 { runs_add_up(cells, to - 1, cell) }
}

proof fn no_run_is_dropped(cells: [u32; list_size], size: Int, to: Int, cell: Int) {
  require 0 <= size <= list_size - lanes, 0 <= to < size + lanes, cell >= dropped
  require every fate in cells[..size] { fate < dropped }
  require every at in size..size + lanes { cells[at] == dropped }
  claim total_in(cells, ends_in(cells, to), cell) == 0
  decreases to

  if to > 0 { no_run_is_dropped(cells, size, to - 1, cell) }
}

proof fn runs_cover_cells(cells: [u32; list_size], size: Int) {
  require 0 <= size <= list_size - lanes, every fate in cells[..size] { fate < dropped }
  require every at in size..size + lanes { cells[at] == dropped }

  spec to = size.round_up(lanes)
  claim every cell: Int {
    total_in(cells, ends_in(cells, to), cell) == count_in(cells[..size], cell)
  }

  prove every cell: Int {
    total_in(cells, ends_in(cells, to), cell) == count_in(cells[..size], cell)
  } by {
    if cell < dropped {
      runs_add_up(cells, to, cell)
    } else {
      no_run_is_dropped(cells, size, to, cell)
    }
  }
}

// Packing the spots.

spec fn are_kept_lanes(fates: [u32], row: Int, mask: u16) -> Bool {
  0 <= row
    and (row + 1) * lanes <= fates.size
    and (every k in 0..lanes { has_bit(u64(mask), k) == (fates[row * lanes + k] == kept) })
}

// Says that these rows are in order, and that no other one before `end` has a point to keep.
spec fn are_kept_rows(fates: [u32], listed: [RowIndex], end: Int) -> Bool {
  claim if result {
    every row in listed { row < end }
  }

  from = if listed.last() is some(last) { (Int(last) + 1) * lanes } else { 0 }
  from <= end * lanes <= fates.size
    and (every at in from..end * lanes { fates[at] != kept })
    and (listed.is_empty()
      or are_kept_rows(fates, listed[..listed.size - 1], listed[listed.size - 1]))
}

spec fn spots_between(moved: Moved, from: Int, to: Int) -> [Spot] {
  decreases to - from

  if to <= from { return [] }
  earlier = spots_between(moved, from, to - 1)
  if to <= block_size and moved.fates.get(to - 1) == kept {
    earlier + [spot_at(moved, to - 1)]
  } else {
    earlier
  }
}

spec fn spots_in_rows(moved: Moved, listed: [RowIndex]) -> [Spot] {
  last = listed.last() else return []
  spots_in_rows(moved, listed[..listed.size - 1])
    + spots_between(moved, last * lanes, (last + 1) * lanes)
}

proof fn judged_spots(sieve: Sieve, points: [Point], moved: Moved, to: Int) {
  require sieve.has_judged(points, moved), 0 <= to <= points.size
  claim spots_between(moved, 0, to) == sieve.spots_of(points[..to])
  decreases to

  if to > 0 { judged_spots(sieve, points, moved, to - 1) }
}

proof fn spots_split(moved: Moved, middle: Int, to: Int) {
  require 0 <= middle <= to <= moved.fates.size
  claim spots_between(moved, 0, to)
    == spots_between(moved, 0, middle) + spots_between(moved, middle, to)
  claim if (every at in middle..to { moved.fates[at] != kept }) {
    spots_between(moved, middle, to).is_empty()
  }

  decreases to

  if to > middle { spots_split(moved, middle, to - 1) }
}

proof fn kept_rows_suffice(moved: Moved, listed: [RowIndex], end: Int) {
  require are_kept_rows(moved.fates, listed, end)
  claim spots_in_rows(moved, listed) == spots_between(moved, 0, end * lanes)
  decreases listed.size

  if listed.last() is some(last) {
    kept_rows_suffice(moved, listed[..listed.size - 1], last)
    spots_split(moved, last * lanes, (last + 1) * lanes)
    spots_split(moved, (last + 1) * lanes, end * lanes)
  }
}

proof fn spots_by_mask(moved: Moved, row: Int, mask: u16, count: Int) {
  require are_kept_lanes(moved.fates, row, mask), row < block_rows, 0 <= count <= lanes
  claim spots_between(moved, row * lanes, row * lanes + count)
    == range_list(0, count)
      .filter(k => has_bit(u64(mask), k))
      .map(k => spot_at(moved, row * lanes + k))
  decreases count

  if count > 0 {
    spots_by_mask(moved, row, mask, count - 1)
    prove range_list(0, count) == range_list(0, count - 1) + [count - 1]
  }
}

spec fn is_packed(place: u32, height: u32, spot: Spot) -> Bool {
  rows.x_of(place) == spot.x and rows.y_of(place) == spot.y and height == u32.wrap(spot.z)
}

// Says that two lists begin with these spots.
spec fn lists(places: [u32], heights: [u32], spots: [Spot]) -> Bool {
  spots.size <= min(places.size, heights.size)
    and (every i, spot in spots { is_packed(places[i], heights[i], spot) })
}

// Raising the heights.

spec fn has_peak(cells: [u32], peaks: [u32], cell: Int, height: Int) -> Bool {
  any i in 0..min(cells.size, peaks.size) { cells[i] == cell and peaks[i] >= height }
}

// The last lane of the run that this one is in.
spec fn end_of_run(cells: Row, k: Int) -> Int {
  require 0 <= k < lanes
  claim k <= result < lanes and cells[result] == cells[k]
  claim result == lanes - 1 or cells[result] != cells[result + 1]
  decreases lanes - k

  if k < lanes - 1 and cells[k] == cells[k + 1] { end_of_run(cells, k + 1) } else { k }
}

spec fn has_looked_back(cells: Row, before: Row, after: Row, distance: Size) -> Bool {
  every k in 0..lanes {
    after[k]
      == if k >= distance and cells[k] == cells[k - distance] {
        max(before[k], before[k - distance])
      } else {
        before[k]
      }
  }
}

// Says that each lane has the greatest height of the last `reach` lanes in its run, or a greater
// one from the same cell.
spec fn are_running_peaks(cells: Row, heights: Row, peaks: Row, reach: Int) -> Bool {
  (every k in 0..lanes { has_peak(cells, heights, cells[k], peaks[k]) })
    and (every j in 0..lanes {
      every k in j..min(j + reach, end_of_run(cells, j) + 1) { peaks[k] >= heights[j] }
    })
}

proof fn run_has_one_cell(cells: Row, j: Int, k: Int) {
  require 0 <= j < lanes, j <= k <= end_of_run(cells, j)
  claim cells[k] == cells[j]
  decreases k - j

  if j < k { run_has_one_cell(cells, j + 1, k) }
}

proof fn peaks_double(cells: Row, heights: Row, before: Row, after: Row, reach: Size) {
  require are_running_peaks(cells, heights, before, reach),
    has_looked_back(cells, before, after, reach)
  claim are_running_peaks(cells, heights, after, 2 * reach)

  prove every j in 0..lanes {
    every k in j..min(j + 2 * reach, end_of_run(cells, j) + 1) { after[k] >= heights[j] }
  } by {
    if k >= j + reach { run_has_one_cell(cells, j, k) }
  }
}

// Keeping a bag's points.

internal proof fn clear_point_is_kept(pose: Pose, zone: Zone, point: Point) {
  spec spot = pose.place(point)
  spec y = max(spot.y, -spot.y) + 4

  require 0 <= zone.ceiling <= 32_000, -32_000 <= zone.belt_half_width <= 32_000
  require point != Point { x: 0.0, y: 0.0, z: 0.0 }
  require max(spot.x, -spot.x) + 4 <= zone.half_length,
    y <= zone.half_width,
    spot.z + 4 <= zone.ceiling
  require spot.z - 4 >= if y > zone.belt_half_width { zone.rail_top } else { zone.clearance }
  require zone.rail_top >= zone.clearance
  require not (any fixture in zone.fixtures { fixture.holds(spot) })

  claim Sieve(pose, zone).keeps(point)

  moved = pose.unrounded(point)
  is_near_its_tick(moved.0)
  is_near_its_tick(moved.1)
  is_near_its_tick(moved.2)
  prove not point.x.is_nan() and not point.y.is_nan() and not point.z.is_nan()
  prove has_returned(point)
  sieve = Sieve(pose, zone)
  prove moved.0.abs() < sieve.half_length
  prove moved.1.abs() < sieve.half_width
  prove sieve.floor <= moved.2 < sieve.ceiling
  prove moved.2 > sieve.belt_top
  if y > zone.belt_half_width {
    is_above(moved.2, zone.rail_top)
  } else {
    is_below(moved.1, zone.belt_half_width)
  }

  prove moved.1.abs() < sieve.belt_half_width or moved.2 > sieve.rail_top
}

proof fn is_near_its_tick(ticks: F32) {
  require -32_000 <= nearest_tick(ticks) <= 32_000
  claim F32(nearest_tick(ticks)) - 2.0 <= ticks <= F32(nearest_tick(ticks)) + 2.0
}

proof fn is_below(ticks: F32, limit: i32) {
  require -32_000 <= nearest_tick(ticks) <= 32_000, limit <= 32_000
  require max(nearest_tick(ticks), -nearest_tick(ticks)) + 4 <= limit
  claim ticks.abs() < F32(limit) - 0.5
}

proof fn is_above(ticks: F32, limit: i32) {
  require 0 <= limit <= nearest_tick(ticks) - 4 <= 31_996
  claim ticks > F32(limit) + 0.5
}
