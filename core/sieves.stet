// Moves a sensor's points into the belt's frame, and masks out the belt and the rails.
//
// Each block of points goes through several short vector loops. One long loop would be slower,
// since the processor can't overlap as many of its passes.

import masks
import cpu/filters
import cpu/simd512
import ./boxes { Spot }
import ./grids { Layout, cell_ticks }
import ./poses { Point, Pose }
import ./rows { Row, lanes }

// A Belt's surfaces and limits, in ticks.
internal data Zone {
  half_length: i32,
  half_width: i32,
  ceiling: i32,
  belt_half_width: i32,
  rail_top: i32,
  clearance: i32,
}

// For each cell, the height of its highest spot, and a 1 if the belt or a rail was seen there.
// They're empty until they're first marked.
internal data Maps { heights: List<i16> = [], belt_seen: List<u8> = [] }

// Allocates them, without touching their memory.
internal fn Maps.reserve(edit self, layout: Layout) {
  @heights.reserve_exact(layout.columns * layout.rows - @heights.size)
  @belt_seen.reserve_exact(layout.columns * layout.rows - @belt_seen.size)
}

// A Zone as one sensor sees it. Its limits are for coordinates that haven't been rounded yet.
internal type Sieve {
  pose: Pose,
  layout: Layout,
  half_length: F32,
  half_width: F32,
  floor: F32,
  ceiling: F32,
  belt_half_width: F32,
  belt_top: F32,
  rail_top: F32,
}

internal fn Sieve.new(pose: Pose, zone: Zone, layout: Layout) -> Sieve {
  // All of a Zone's numbers are even, so whatever is exactly half a tick from one is rounded to it.
  Sieve {
    pose,
    layout,
    half_length: F32(zone.half_length) - 0.5,
    half_width: F32(zone.half_width) - 0.5,
    // A point below the belt is a reflection, which doesn't show that the belt is clear.
    floor: -F32(zone.clearance) - 0.5,
    ceiling: F32(zone.ceiling) - 0.5,
    belt_half_width: F32(zone.belt_half_width) - 0.5,
    belt_top: F32(zone.clearance) + 0.5,
    rail_top: F32(zone.rail_top) + 0.5,
  }
}

// A block of this many points stays in the processor's nearest cache.
const block_size = 512
const block_rows = block_size / lanes

type RowCount = Int where 0 <= it <= block_rows
type RowIndex = u8 where it < block_rows

// A point's fate is one of these, or else the cell where it shows the belt or a rail. The first two
// cells are in the border, so they can't be mistaken.
const dropped: u32 = 0
const kept: u32 = 1

// A list that's filled by whole rows needs room for one past its end, and weaving takes two.
const list_size = block_size + 2 * lanes

data Block {
  x: [F32; block_size] = [0.0; block_size],
  y: [F32; block_size] = [0.0; block_size],
  z: [F32; block_size] = [0.0; block_size],
  fates: [u32; block_size] = [0; block_size],
  // Cells to mark on a map, and for the map of heights, how high to raise each one.
  cells: [u32; list_size] = [0; list_size],
  peaks: [u32; list_size] = [0; list_size],
  // The spots that were kept.
  places: [u32; list_size] = [0; list_size],
  heights: [u32; list_size] = [0; list_size],
  // The rows that have such spots, and which of their lanes do.
  kept_rows: [RowIndex; block_rows] = [0; block_rows],
  kept_lanes: [u16; block_rows] = [0; block_rows],
}

// Appends the points that are neither belt nor rail to `spots`, and marks all of them on the maps.
internal fn Sieve.sift(self, points: [Point], edit spots: List<Spot>, edit maps: Maps) {
  maps.heights.grow_to(@layout.columns * @layout.rows, 0)
  maps.belt_seen.grow_to(@layout.columns * @layout.rows, 0)

  whole = points.size - points.size % lanes
  if whole > 0 { @sift_rows(points[..whole], edit spots, edit maps) }
  for point in points[whole..] {
    (x, y, z) = @pose.unrounded(point)
    fate = if has_returned(point) { @fate_at(x, y, z) } else { dropped }
    if fate == kept {
      spot = @pose.place(point)
      spots.push(spot)
      edit height = maps.heights[@layout.cell_of(spot)]
      height = max(height, spot.z)
    } else if fate != dropped {
      maps.belt_seen[fate] = 1
    }
  }
}

simd fn Sieve.sift_rows(self, points: [Point], edit spots: List<Spot>, edit maps: Maps) {
  require points.size % lanes == 0

  simd512.enable()

  // A ray that didn't return looks like a point at the sensor, which is usually too high to count.
  is_sensor_low = @pose.unrounded(Point { x: 0.0, y: 0.0, z: 0.0 }).2 < @ceiling

  var block = Block {}, woven = [Spot { x: 0, y: 0, z: 0 }; list_size]
  for start in 0..points.size by block_size {
    count: RowCount = min(points.size - start, block_size) / lanes
    move_to_belt(points[start..], count, @pose, edit block)
    if is_sensor_low {
      drop_lost_rays(points[start..start + count * lanes], edit block)
    }

    @find_fates(count, edit block)
    kept_row_count = mark_belt(count, edit block, edit maps.belt_seen)
    if kept_row_count == 0 { continue }

    size = pack(kept_row_count, edit block)
    padded = size.round_up(2 * lanes)
    weave(block.places[..padded], block.heights[..padded], edit woven[..padded])
    spots.extend(woven[..size])
    raise_heights(size, @layout, edit block, edit maps.heights)
  }
}

// How many points ahead memory is asked for.
const lead = 256

// Moves the first `count` rows of the points.
inline fn move_to_belt(points: [Point], count: RowCount, pose: Pose, edit block: Block) {
  require points.size >= count * lanes

  for row in 0..count {
    // A row of points is three cache lines long.
    for k in [0, 5, 11] { points.prefetch(row * lanes + k + lead) }
    for k in 0..lanes {
      at = row * lanes + k
      (block.x[at], block.y[at], block.z[at]) = pose.unrounded(points[at])
    }
  }
}

inline fn drop_lost_rays(points: [Point], edit block: Block) {
  require points.size <= block_size

  for at, point in points {
    block.z[at] = if has_returned(point) { block.z[at] } else { F32.infinity() }
  }
}

inline fn has_returned(point: Point) -> Bool { point.x.abs() + point.y.abs() + point.z.abs() > 0.0 }

inline fn Sieve.find_fates(self, count: RowCount, edit block: Block) {
  for row in 0..count {
    for k in 0..lanes {
      at = row * lanes + k
      block.fates[at] = @fate_at(block.x[at], block.y[at], block.z[at])
    }
  }
}

inline fn Sieve.fate_at(self, x: F32, y: F32, z: F32) -> u32 {
  is_over_zone = (x.abs() < @half_length) & (y.abs() < @half_width)
  is_in_zone = is_over_zone & (z >= @floor) & (z < @ceiling)
  is_masked = z <= if y.abs() >= @belt_half_width { @rail_top } else { @belt_top }
  (column, row) = (whole_cells(x, F32(@layout.first_x)), whole_cells(y, F32(@layout.first_y)))
  cell = low_bits(row * F32(@layout.columns) + column)
  if not is_in_zone { dropped } else if is_masked { cell } else { kept }
}

// Floats near this one are 1 apart, so a sum with it is rounded to the nearest integer.
const rounder: F32 = 12_582_912.0

// Rounds a small number, and returns its low 22 bits in two's complement.
inline fn low_bits(x: F32) -> u32 { (x + rounder).bits() & 0x3f_ffff }

// As an F32, an eightieth is slightly too large, so this never falls short at a cell's edge.
inline fn whole_cells(ticks: F32, first: F32) -> F32 {
  ((ticks + rounder - (rounder + first)) * (1.0 / F32(cell_ticks))).floor()
}

// Also lists the rows that have points to keep, and returns how many there are.
inline fn mark_belt(count: RowCount, edit block: Block, edit seen: [u8]) -> Int {
  var size = 0, kept_row_count = 0
  for row in 0..count {
    // Neighboring rays often land in one cell, which only has to be marked once.
    fates = rows.load(block.fates, row * lanes)
    before = rows.shifted(fates, 1)
    fresh = masks.bitmask_x16(k => (fates[k] != before[k]) & (fates[k] > kept))
    size = filters.append_selected_u32(fates, fresh, edit block.cells, size)

    block.kept_lanes[row] = masks.bitmask_x16(k => fates[k] == kept)
    block.kept_rows[kept_row_count] = u8(row)
    kept_row_count += Int(block.kept_lanes[row] != 0)
  }

  for cell in block.cells[..size] { seen[cell] = 1 }
  kept_row_count
}

// Rounds the points that are kept, and lists them. It returns how many there are.
inline fn pack(kept_row_count: Int, edit block: Block) -> Int {
  var size = 0
  for i in 0..kept_row_count {
    row = Int(block.kept_rows[i])
    var places: Row = [0; lanes], heights: Row = [0; lanes]
    for k in 0..lanes {
      at = row * lanes + k
      places[k] = rows.place(low_bits(block.x[at]), low_bits(block.y[at]))
      heights[k] = low_bits(block.z[at])
    }

    _ = filters.append_selected_u32(places, block.kept_lanes[row], edit block.places, size)
    size = filters.append_selected_u32(heights, block.kept_lanes[row], edit block.heights, size)
  }

  // A height of 0 raises nothing, so this makes the last row safe to use whole.
  rows.store([0; lanes], edit block.places, size)
  rows.store([0; lanes], edit block.heights, size)
  size
}

simd fn weave(places: [u32], heights: [u32], edit spots: [Spot]) {
  require places.size == spots.size, heights.size == spots.size

  simd512.enable()
  for i in 0..spots.size {
    spots[i] = Spot { x: rows.x_of(places[i]), y: rows.y_of(places[i]), z: i16.wrap(heights[i]) }
  }
}

// Vectors find the highest of each run of spots in one cell, so the map is updated once for a run.
inline fn raise_heights(size: Int, layout: Layout, edit block: Block, edit map: [i16]) {
  var run_count = 0
  for at in 0..size by lanes {
    places = rows.load(block.places, at)
    var cells: Row = [0; lanes], heights = rows.load(block.heights, at)
    for k in 0..lanes {
      cells[k] = u32.wrap(layout.cell_at(rows.x_of(places[k]), rows.y_of(places[k])))
    }

    for doubling in 0..4 {
      other_cells = rows.shifted(cells, 1 << doubling)
      other_heights = rows.shifted(heights, 1 << doubling)
      for k in 0..lanes {
        higher = max(heights[k], other_heights[k])
        heights[k] = if cells[k] == other_cells[k] { higher } else { heights[k] }
      }
    }

    before = rows.shifted(cells, 1)
    ends = (masks.bitmask_x16(k => cells[k] != before[k]) >> 1) | 0x8000
    _ = filters.append_selected_u32(cells, ends, edit block.cells, run_count)
    run_count = filters.append_selected_u32(heights, ends, edit block.peaks, run_count)
  }

  for i in 0..run_count {
    map[block.cells[i]] = max(map[block.cells[i]], i16(block.peaks[i]))
  }
}
