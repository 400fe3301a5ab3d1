// Moves a sensor's points into the belt's frame, and masks out the belt, rails and fixtures.
//
// Each block of points goes through several short vector loops. One long loop would be slower,
// since the processor can't overlap as many of its passes.

import masks
import cpu/simd512
import ./boxes { Spot }
import ./fixtures { Fixture, most_fixtures }
import ./grids { Layout, cell_ticks }
import ./poses { Point, Pose, nearest_tick }
import ./rows { Row, lanes }
import ./sides { Side }

part proofs/sieves

// A Belt's surfaces and limits, in ticks.
internal data Zone {
  half_length: i32 where 1 <= it <= 32_000,
  half_width: i32 where 1 <= it <= 32_000,
  ceiling: i32,
  belt_half_width: i32,
  rail_top: i32 where 0 <= it <= 40_000,
  clearance: i32 where 0 <= it <= 800,
  fixtures: [Fixture],
}

internal fn Zone.layout(self) -> Layout { Layout(@half_length, @half_width) }

// A cell has this many points if they're 5 mm apart. Any more of the belt's aren't counted.
internal const full_count = 4

// For each cell, the height of its highest spot, and how many points showed the belt or a rail
// there. They're empty until they're first marked.
internal data Maps { heights: List<i16> = [], belt_seen: List<u8> = [] }

internal spec fn Maps.height(self, cell: Int) -> Int { max(@heights.get(cell) else 0, 0) }

internal spec fn Maps.belt_count(self, cell: Int) -> Int { count_at(@belt_seen, cell) }

// Allocates them, without touching their memory.
internal fn Maps.reserve(edit self, layout: Layout) {
  claim self == old self

  @heights.reserve_exact(layout.columns * layout.rows - @heights.size)
  @belt_seen.reserve_exact(layout.columns * layout.rows - @belt_seen.size)
}

// A Zone as one sensor sees it. Its limits are for coordinates that haven't been rounded yet.
internal type Sieve {
  internal readonly pose: Pose,
  internal readonly layout: Layout,
  half_length: F32,
  half_width: F32,
  floor: F32,
  ceiling: F32,
  belt_half_width: F32,
  belt_top: F32,
  rail_top: F32,
  fixtures: [Fixture],
}
  claim @half_length <= F32(-@layout.first_x) - 150.0
    and @half_width <= F32(-@layout.first_y) - 150.0
  claim @belt_top >= 0.5 and @rail_top >= 0.5

internal fn Sieve.new(pose: Pose, zone: Zone) -> Sieve {
  // All of a Zone's numbers are even, so whatever is exactly half a tick from one is rounded to it.
  Sieve {
    pose,
    layout: zone.layout(),
    half_length: F32(zone.half_length) - 0.5,
    half_width: F32(zone.half_width) - 0.5,
    // A point below the belt is a reflection, which doesn't show that the belt is clear.
    floor: -F32(zone.clearance) - 0.5,
    ceiling: F32(zone.ceiling) - 0.5,
    belt_half_width: F32(zone.belt_half_width) - 0.5,
    belt_top: F32(zone.clearance) + 0.5,
    rail_top: F32(zone.rail_top) + 0.5,
    fixtures: zone.fixtures,
  }
}

// A block of this many points stays in the processor's nearest cache.
const block_size = 512
const block_rows = block_size / lanes

type RowCount = Int where 0 <= it <= block_rows
type RowIndex = u8 where it < block_rows

// A point's fate is the cell where it shows the belt or a rail, or else one of these, which are
// past any cell.
const dropped: u32 = 1 << 22
const kept: u32 = dropped + 1

// A list that's filled by whole rows needs room for one past its end, and weaving takes two.
const list_size = block_size + 2 * lanes

// A block's points in the belt's frame, before they're rounded.
data Moved {
  x: [F32; block_size] = [0.0; block_size],
  y: [F32; block_size] = [0.0; block_size],
  z: [F32; block_size] = [0.0; block_size],
  // The code only works out as much of each one as it needs.
  fates: ProofOnly<List<u32>> = proof_only([]),
}

data Block {
  moved: Moved = Moved {},
  // Which lanes of each row show the belt or a rail.
  belt_lanes: [u16; block_rows] = [0; block_rows],
  // Cells to mark on a map. For the belt's map, where each run of one cell ends, and for the map of
  // heights, how high to raise each cell.
  cells: [u32; list_size] = [0; list_size],
  run_ends: [u32; list_size] = [0; list_size],
  peaks: [u32; list_size] = [0; list_size],
  // The spots that were kept.
  places: [u32; list_size] = [0; list_size],
  heights: [u32; list_size] = [0; list_size],
  // The rows that have such spots, and which of their lanes do.
  kept_rows: [RowIndex; block_rows] = [0; block_rows],
  kept_lanes: [u16; block_rows] = [0; block_rows],
}

internal spec fn Sieve.keeps(self, point: Point) -> Bool { @fate_of(point) == kept }

// The spots that these points become.
internal spec fn Sieve.spots_of(self, points: [Point]) -> [Spot] {
  points.filter(point => @keeps(point)).map(point => @pose.place(point))
}

// Says that the point shows the belt or a rail in this cell.
internal spec fn Sieve.shows_belt(self, point: Point, cell: Int) -> Bool {
  cell < dropped and @fate_of(point) == cell
}

internal spec fn Sieve.is_on(self, side: Side, point: Point) -> Bool {
  if @keeps(point) { side.has(@pose.place(point)) } else { side.has_cell(@layout, @fate_of(point)) }
}

internal spec fn Sieve.belt_count(self, points: [Point], cell: Int) -> Int {
  points.count(point => @shows_belt(point, cell))
}

// Says that the maps changed by just what these points show.
internal spec fn Sieve.has_marked(self, points: [Point], before: Maps, after: Maps) -> Bool {
  (every cell: Int {
    after.height(cell) == max(before.height(cell), @layout.top_at(@spots_of(points), cell))
  })
    and (every cell: Int {
      after.belt_count(cell) == min(before.belt_count(cell) + @belt_count(points, cell), full_count)
    })
}

// Appends the points that are neither belt, rail nor fixture to `spots`, and marks the maps.
internal simd fn Sieve.sift(self, points: [Point], edit spots: List<Spot>, edit maps: Maps) {
  claim spots == old spots + @spots_of(points)
  claim @has_marked(points, old maps, maps)

  maps.heights.grow_to(@layout.columns * @layout.rows, 0)
  maps.belt_seen.grow_to(@layout.columns * @layout.rows, 0)

  whole = points.size - points.size % lanes
  if whole > 0 {
    if @fixtures.is_empty() {
      @sift_rows<0>(points[..whole], edit spots, edit maps)
    } else {
      @sift_rows<most_fixtures>(points[..whole], edit spots, edit maps)
    }
  }

  for at in whole..points.size {
    invariant spots == old spots + @spots_of(points[..at])

    spec before = maps
    @sift_one(points[at], edit spots, edit maps)
    proof marks_add_up(self, points, at, at + 1, old maps, before, maps)
  }
}

inline fn Sieve.sift_one(self, point: Point, edit spots: List<Spot>, edit maps: Maps) {
  claim spots == old spots + @spots_of([point])
  claim @has_marked([point], old maps, maps)

  fate = @fate_of(point)
  if fate == kept {
    spot = @pose.place(point)
    spots.push(spot)
    edit height = maps.heights[@layout.cell_of(spot)]
    height = max(height, spot.z)
  } else if fate != dropped {
    count_up(edit maps.belt_seen[fate], 1)
  }
}

// A belt with no fixtures gets its own version, since even a skipped step would slow the others.
simd fn Sieve.sift_rows<most>(self, points: [Point], edit spots: List<Spot>, edit maps: Maps) {
  require points.size % lanes == 0
  proved require most > 0 or @fixtures.is_empty()
  claim spots == old spots + @spots_of(points)
  claim @has_marked(points, old maps, maps)

  simd512.enable()

  is_sensor_low = @is_sensor_low()

  var block = Block {}, woven = [Spot { x: 0, y: 0, z: 0 }; list_size], start = 0
  while start < points.size {
    count: RowCount = min(points.size - start, block_size) / lanes
    end = start + count * lanes
    spec before = maps
    @judge(points[start..], count, is_sensor_low, most > 0, edit block.moved)
    @gather(points[start..end], count, edit block, edit woven, edit spots, edit maps)
    proof marks_add_up(self, points, start, end, old maps, before, maps)
    start = end
  }
}

// A ray that didn't return looks like a point at the sensor, which is usually too high to count.
inline fn Sieve.is_sensor_low(self) -> Bool {
  @pose.unrounded(Point { x: 0.0, y: 0.0, z: 0.0 }).2 < @ceiling
}

// Moves the first `count` rows of the points, which settles their fates.
inline fn Sieve.judge(
  self,
  points: [Point],
  count: RowCount,
  is_sensor_low: Bool,
  has_fixtures: Bool,
  edit moved: Moved,
) {
  require points.size >= count * lanes
  proved require is_sensor_low == @is_sensor_low()
  proved require has_fixtures or @fixtures.is_empty()
  claim @has_judged(points[..count * lanes], moved)

  move_to_belt(points, count, @pose, edit moved)
  if is_sensor_low { drop_lost_rays(points[..count * lanes], edit moved) }
  if has_fixtures { @drop_fixtures(count, edit moved) }
  moved.fates = proof_only(@fates_of(moved))
  prove every at in 0..count * lanes {
    moved.fates[at] == @fate_of(points[at])
      and (moved.fates[at] != kept or spot_at(moved, at) == @pose.place(points[at]))
  } by {
    fate_in_block(self, points[at], moved.x[at], moved.y[at], moved.z[at])
  }
}

// Appends a block's spots, and marks its points on the maps.
inline fn Sieve.gather(
  self,
  points: [Point],
  count: RowCount,
  edit block: Block,
  edit woven: [Spot; list_size],
  edit spots: List<Spot>,
  edit maps: Maps,
) {
  proved require points.size == count * lanes and @has_judged(points, block.moved)
  claim spots == old spots + @spots_of(points)
  claim @has_marked(points, old maps, maps)

  spec found = @spots_of(points)
  proof judged_spots(self, points, block.moved, points.size)
  @sort_lanes(points, count, edit block)
  @mark_belt(count, edit block, edit maps.belt_seen)
  kept_row_count = list_kept_rows(count, edit block)
  proof kept_rows_suffice(block.moved, block.kept_rows[..kept_row_count], count)
  if kept_row_count == 0 { return }

  size = pack(kept_row_count, edit block)
  padded = size.round_up(2 * lanes)
  weave(block.places[..padded], block.heights[..padded], edit woven[..padded])
  spots.extend(woven[..size])
  proof kept_spots_are_inside(self, points)
  raise_heights(size, @layout, proof_only(found), edit block, edit maps.heights)
}

// A row of points is three cache lines long. Two of a block's loops ask for the lines of the next
// block between them, so that memory is kept busy while they work.
inline fn prefetch_line(points: [Point], row: Int, line: Int) {
  points.prefetch(block_size + row * lanes + (line * lanes).ceil_div(3))
}

// Moves the first `count` rows of the points.
inline fn move_to_belt(points: [Point], count: RowCount, pose: Pose, edit moved: Moved) {
  require points.size >= count * lanes
  claim every at in 0..count * lanes {
    is_moved(pose, points[at], moved.x[at], moved.y[at], moved.z[at])
  }

  for row in 0..count {
    prefetch_line(points, row, 0)
    for k in 0..lanes {
      at = row * lanes + k
      (moved.x[at], moved.y[at], moved.z[at]) = pose.unrounded(points[at])
    }
  }
}

inline fn drop_lost_rays(points: [Point], edit moved: Moved) {
  require points.size <= block_size
  claim every at, point in points {
    identical(moved.z[at], if has_returned(point) { (old moved.z)[at] } else { F32.infinity() })
  }

  for at, point in points {
    moved.z[at] = if has_returned(point) { moved.z[at] } else { F32.infinity() }
  }
}

inline fn Sieve.drop_fixtures(self, count: RowCount, edit moved: Moved) {
  claim has_dropped(@fixtures, old moved, moved, count * lanes)

  for fixture in @fixtures { drop_inside(fixture, count, edit moved) }
}

inline fn drop_inside(fixture: Fixture, count: RowCount, edit moved: Moved) {
  claim every at in 0..count * lanes {
    identical(
      moved.z[at],
      if fixture.holds(spot_at(old moved, at)) { F32.infinity() } else { (old moved.z)[at] },
    )
  }

  for at in 0..count * lanes {
    (x, y, z) = (moved.x[at], moved.y[at], moved.z[at])
    moved.z[at] = if fixture.has(rounded(x, y, z)) { F32.infinity() } else { z }
  }
}

fn is_fixture(fixtures: [Fixture], x: F32, y: F32, z: F32) -> Bool {
  claim result == are_around(fixtures, rounded(x, y, z))

  fixtures.any(fixture => fixture.has(rounded(x, y, z)))
}

inline fn rounded(x: F32, y: F32, z: F32) -> Spot {
  Spot { x: nearest_tick(x), y: nearest_tick(y), z: nearest_tick(z) }
}

inline fn has_returned(point: Point) -> Bool { point.x.abs() + point.y.abs() + point.z.abs() > 0.0 }

inline fn Sieve.fate_of(self, point: Point) -> u32 {
  (x, y, z) = @pose.unrounded(point)
  if not @fixtures.is_empty() and is_fixture(@fixtures, x, y, z) { return dropped }
  if has_returned(point) { @fate_at(x, y, z) } else { dropped }
}

inline fn Sieve.fate_at(self, x: F32, y: F32, z: F32) -> u32 {
  if not @is_in_zone(x, y, z) { dropped } else if @is_masked(y, z) { @cell_at(x, y) } else { kept }
}

inline fn Sieve.is_in_zone(self, x: F32, y: F32, z: F32) -> Bool {
  (x.abs() < @half_length) & (y.abs() < @half_width) & (z >= @floor) & (z < @ceiling)
}

inline fn Sieve.is_masked(self, y: F32, z: F32) -> Bool {
  z <= if y.abs() >= @belt_half_width { @rail_top } else { @belt_top }
}

inline fn Sieve.cell_at(self, x: F32, y: F32) -> u32 {
  claim result < dropped

  (column, row) = (whole_cells(x, F32(@layout.first_x)), whole_cells(y, F32(@layout.first_y)))
  low_bits(row * F32(@layout.columns) + column)
}

// Floats near this one are 1 apart, so a sum with it is rounded to the nearest integer.
const rounder: F32 = 12_582_912.0

// Rounds a small number, and returns its low 22 bits in two's complement.
inline fn low_bits(x: F32) -> u32 { (x + rounder).bits() & 0x3f_ffff }

// As an F32, an eightieth is slightly too large, so this never falls short at a cell's edge.
inline fn whole_cells(ticks: F32, first: F32) -> F32 {
  ((ticks + rounder - (rounder + first)) * (1.0 / F32(cell_ticks))).floor()
}

// Finds which lanes of each row show the belt, and which are kept.
inline fn Sieve.sort_lanes(self, points: [Point], count: RowCount, edit block: Block) {
  proved require @has_fates(block.moved, count * lanes)
  claim every row in 0..count {
    are_belt_lanes(block.moved.fates, row, block.belt_lanes[row])
      and are_kept_lanes(block.moved.fates, row, block.kept_lanes[row])
  }

  for row in 0..count {
    prefetch_line(points, row, 1)
    prefetch_line(points, row, 2)
    (block.belt_lanes[row], block.kept_lanes[row]) = @lanes_of(block.moved, row)
  }
}

inline fn Sieve.lanes_of(self, moved: Moved, row: Int) -> (u16, u16) {
  require 0 <= row < block_rows
  proved require @has_fates(moved, (row + 1) * lanes)
  claim are_belt_lanes(moved.fates, row, result.0) and are_kept_lanes(moved.fates, row, result.1)

  var x = [F32(0); lanes], y = [F32(0); lanes], z = [F32(0); lanes]
  for k in 0..lanes {
    at = row * lanes + k
    (x[k], y[k], z[k]) = (moved.x[at], moved.y[at], moved.z[at])
  }

  in_zone = masks.bitmask_x16(k => @is_in_zone(x[k], y[k], z[k]))
  masked = masks.bitmask_x16(k => @is_masked(y[k], z[k]))
  (in_zone & masked, in_zone & ~masked)
}

inline fn Sieve.mark_belt(self, count: RowCount, edit block: Block, edit seen: [u8]) {
  proved require @has_fates(block.moved, count * lanes)
  proved require every row in 0..count {
    are_belt_lanes(block.moved.fates, row, block.belt_lanes[row])
  }

  claim every cell: Int {
    count_at(seen, cell) == min(
      count_at(old seen, cell) + count_in(block.moved.fates[..count * lanes], cell),
      full_count,
    )
  }

  size = @list_belt_cells(count, edit block)
  run_count = list_runs(block.cells, size, edit block.run_ends)
  mark(block.cells, block.run_ends[..run_count], edit seen)
  proof runs_cover_cells(block.cells, size)
}

// Lists the cell of each point that shows the belt, and returns how many there are.
inline fn Sieve.list_belt_cells(self, count: RowCount, edit block: Block) -> Int {
  proved require @has_fates(block.moved, count * lanes)
  proved require every row in 0..count {
    are_belt_lanes(block.moved.fates, row, block.belt_lanes[row])
  }

  claim 0 <= result <= list_size - lanes
  claim block.cells[..result] == belt_cells(block.moved.fates[..count * lanes])
  claim every at in result..result + lanes { block.cells[at] == dropped }

  var size = 0
  for row in 0..count {
    invariant 0 <= size <= list_size
      and block.cells[..size] == belt_cells(block.moved.fates[..row * lanes])

    mask = block.belt_lanes[row]
    proof cells_by_mask(block.moved.fates, row, mask, lanes)
    if mask == 0 { continue }

    var cells: Row = [0; lanes]
    for k in 0..lanes {
      cells[k] = @cell_at(block.moved.x[row * lanes + k], block.moved.y[row * lanes + k])
    }

    prove rows.selected(mask).map(k => cells[k])
      == rows.selected(mask).map(k => block.moved.fates[row * lanes + k])
    size = rows.append(cells, mask, edit block.cells, size)
  }

  // This ends the last run, and makes its row safe to use whole.
  rows.store([dropped; lanes], edit block.cells, size)
  size
}

// Neighboring rays often land in one cell. This lists where each run of them ends, and returns how
// many there are.
inline fn list_runs(cells: [u32; list_size], size: Int, edit ends: [u32; list_size]) -> Int {
  proved require 0 <= size <= list_size - lanes
  claim 0 <= result <= list_size and ends[..result] == ends_in(cells, size.round_up(lanes))

  var run_count = 0
  for row in 0..size.ceil_div(lanes) {
    invariant 0 <= run_count <= list_size and ends[..run_count] == ends_in(cells, row * lanes)

    at = row * lanes
    (here, next) = (rows.load(cells, at), rows.load(cells, at + 1))
    var after: Row = [0; lanes]
    for k in 0..lanes { after[k] = u32.wrap(at + k + 1) }

    mask = masks.bitmask_x16(k => here[k] != next[k])
    proof ends_by_mask(cells, at, mask, after, lanes)
    run_count = rows.append(after, mask, edit ends, run_count)
  }

  run_count
}

inline fn mark(cells: [u32; list_size], ends: [u32], edit seen: [u8]) {
  claim every cell: Int {
    count_at(seen, cell) == min(count_at(old seen, cell) + total_in(cells, ends, cell), full_count)
  }

  var start: u32 = 0
  for end in ends {
    // The counts are proved right without a guard here, which would slow `add` by 5%.
    count_up(edit seen[cells[Int(end) - 1]], end -% start)
    start = end
  }
}

inline fn count_up(edit count: u8, more: u32) { count = u8(min(Int(count) + more, full_count)) }

// Lists the rows that have points to keep, and returns how many there are.
inline fn list_kept_rows(count: RowCount, edit block: Block) -> Int {
  proved require every row in 0..count {
    are_kept_lanes(block.moved.fates, row, block.kept_lanes[row])
  }

  claim 0 <= result <= count and are_kept_rows(block.moved.fates, block.kept_rows[..result], count)

  var size = 0
  for row in 0..count {
    block.kept_rows[size] = u8(row)
    size += Int(block.kept_lanes[row] != 0)
  }

  size
}

// Rounds the points that are kept, and lists them. It returns how many there are.
inline fn pack(kept_row_count: Int, edit block: Block) -> Int {
  proved require 0 <= kept_row_count <= block_rows
  proved require every row in block.kept_rows[..kept_row_count] {
    are_kept_lanes(block.moved.fates, row, block.kept_lanes[row])
  }

  spec found = spots_in_rows((old block).moved, (old block).kept_rows[..kept_row_count])
  claim result == found.size and lists(block.places, block.heights, found)
  claim result + lanes <= list_size
    and (every at in result..result + lanes { block.heights[at] == 0 })

  var size = 0
  for i in 0..kept_row_count {
    spec done = spots_in_rows(block.moved, block.kept_rows[..i])

    invariant size == done.size and lists(block.places, block.heights, done)

    row = Int(block.kept_rows[i])
    (places, heights) = round_row(row, block.moved)
    mask = block.kept_lanes[row]
    _ = rows.append(places, mask, edit block.places, size)
    size = rows.append(heights, mask, edit block.heights, size)
    proof spots_by_mask(block.moved, row, mask, lanes)
    spec added = spots_between(block.moved, row * lanes, (row + 1) * lanes)
    prove lists(
      rows.selected(mask).map(k => places[k]),
      rows.selected(mask).map(k => heights[k]),
      added,
    )
  }

  // A height of 0 raises nothing, so this makes the last row safe to use whole.
  rows.store([0; lanes], edit block.places, size)
  rows.store([0; lanes], edit block.heights, size)
  size
}

inline fn round_row(row: Int, moved: Moved) -> (Row, Row) {
  require 0 <= row < block_rows
  claim every k in 0..lanes {
    is_packed(result.0[k], result.1[k], spot_at(moved, row * lanes + k))
  }

  var places: Row = [0; lanes], heights: Row = [0; lanes]
  for k in 0..lanes {
    at = row * lanes + k
    places[k] = rows.place(nearest_tick(moved.x[at]), nearest_tick(moved.y[at]))
    heights[k] = u32.wrap(nearest_tick(moved.z[at]))
  }

  (places, heights)
}

simd fn weave(places: [u32], heights: [u32], edit spots: [Spot]) {
  require places.size == spots.size, heights.size == spots.size
  claim every i, spot in spots {
    spot == Spot { x: rows.x_of(places[i]), y: rows.y_of(places[i]), z: i16.wrap(heights[i]) }
  }

  simd512.enable()
  for i in 0..spots.size {
    spots[i] = Spot { x: rows.x_of(places[i]), y: rows.y_of(places[i]), z: i16.wrap(heights[i]) }
  }
}

// Vectors find the highest of each run of spots in one cell, so the map is updated once for a run.
inline fn raise_heights(
  size: Int,
  layout: Layout,
  spots: ProofOnly<[Spot]>,
  edit block: Block,
  edit map: [i16],
) {
  proved require size == spots.size and lists(block.places, block.heights, spots)
  proved require size + lanes <= list_size
    and (every at in size..size + lanes { block.heights[at] == 0 })
  proved require every spot in spots { layout.has_inside(spot) }
  claim every cell: Int {
    max(map.get(cell) else 0, 0) == max((old map).get(cell) else 0, layout.top_at(spots, cell))
  }

  var run_count = 0
  for row in 0..size.ceil_div(lanes) {
    invariant every i in 0..run_count { block.peaks[i] <= layout.top_at(spots, block.cells[i]) }
    invariant every j in 0..min(row * lanes, size) {
      has_peak(
        block.cells[..run_count],
        block.peaks[..run_count],
        u32.wrap(layout.cell_of(spots[j])),
        spots[j].z,
      )
    }

    at = row * lanes
    cells = cells_of(rows.load(block.places, at), layout)
    heights = rows.load(block.heights, at)
    prove every k in 0..lanes {
      if at + k < size {
        cells[k] == u32.wrap(layout.cell_of(spots[at + k])) and heights[k] == spots[at + k].z
      } else {
        heights[k] == 0
      }
    }

    run_count = list_peaks(cells, heights, edit block.cells, edit block.peaks, run_count)
  }

  raise(block.cells[..run_count], block.peaks[..run_count], edit map)
}

inline fn cells_of(places: Row, layout: Layout) -> Row {
  claim every k in 0..lanes {
    result[k] == u32.wrap(layout.cell_at(rows.x_of(places[k]), rows.y_of(places[k])))
  }

  var cells: Row = [0; lanes]
  for k in 0..lanes {
    cells[k] = u32.wrap(layout.cell_at(rows.x_of(places[k]), rows.y_of(places[k])))
  }

  cells
}

// Appends the cell and the greatest height of each run of lanes that are in one cell.
inline fn list_peaks(
  cells: Row,
  heights: Row,
  edit run_cells: [u32],
  edit peaks: [u32],
  size: Int,
) -> Int {
  claim 0 <= size <= result <= min(run_cells.size, peaks.size)
  claim run_cells[..size] == (old run_cells)[..size] and peaks[..size] == (old peaks)[..size]
  claim every k in 0..lanes {
    has_peak(run_cells[..result], peaks[..result], cells[k], heights[k])
  }

  claim every i in size..result { has_peak(cells, heights, run_cells[i], peaks[i]) }

  var highest = heights
  for doubling in 0..4 {
    spec before = highest
    highest = look_back(cells, highest, 1 << doubling)
    proof peaks_double(cells, heights, before, highest, 1 << doubling)
  }

  ends = run_ends(cells)
  _ = rows.append(cells, ends, edit run_cells, size)
  end = rows.append(highest, ends, edit peaks, size)
  prove every i, k in rows.selected(ends) {
    run_cells[size + i] == cells[k] and peaks[size + i] == highest[k]
  }

  prove every k in 0..lanes {
    has_peak(run_cells[..end], peaks[..end], cells[k], heights[k])
  } by {
    last = end_of_run(cells, k)
    prove rows.selected(ends).has(last) and cells[last] == cells[k] and highest[last] >= heights[k]
  }

  end
}

// Raises each lane to the one this far before it, if they're in the same cell.
inline fn look_back(cells: Row, heights: Row, distance: Size) -> Row {
  claim has_looked_back(cells, heights, result, distance)

  (other_cells, other_heights) = (rows.shifted(cells, distance), rows.shifted(heights, distance))
  var raised = heights
  for k in 0..lanes {
    higher = max(heights[k], other_heights[k])
    raised[k] = if cells[k] == other_cells[k] { higher } else { heights[k] }
  }

  raised
}

inline fn run_ends(cells: Row) -> u16 {
  claim every k in 0..lanes {
    has_bit(u64(result), k) == (k == lanes - 1 or cells[k] != cells[k + 1])
  }

  before = rows.shifted(cells, 1)
  (masks.bitmask_x16(k => cells[k] != before[k]) >> 1) | 0x8000
}

inline fn raise(cells: [u32], peaks: [u32], edit map: [i16]) {
  require cells.size == peaks.size
  claim every i, cell in cells { cell < map.size and peaks[i] <= map[cell] }
  claim every cell, height in map {
    height == (old map)[cell] or (height > (old map)[cell] and has_peak(cells, peaks, cell, height))
  }

  for i, cell in cells { map[cell] = max(map[cell], i16(peaks[i])) }
}
