// Gathers what the sensors saw, and masks out the belt and the rails.

import ./boxes { Spot, Ticks, ticks_per_mm }
import ./grids { Grid, Layout }
import ./poses { Point, Pose }

// The part of a conveyor that's scanned, in millimeters. The belt's frame has its origin in the
// middle of it, on the belt's surface. The ranges keep all of it within what a Spot can hold.
pub data Belt {
  length: Int where 1 <= it <= 8000 = 1600,
  // Between the rails.
  width: Int where 1 <= it <= 7000 = 1000,
  rail_height: Int where 0 <= it <= 4000 = 100,
  // What's beyond the rails is ignored.
  rail_width: Int where 0 <= it <= 500 = 30,
  // What's at least this high is ignored. It has to be below the sensors and their gantry.
  ceiling: Int where 1 <= it <= 4000 = 1000,
  // A point this close to the belt or a rail is part of it. This has to cover the sensors' noise.
  clearance: Int where 0 <= it <= 100 = 6,
}

// A Belt's surfaces and limits, in ticks.
internal data Zone {
  half_length: i32,
  half_width: i32,
  ceiling: i32,
  belt_half_width: i32,
  rail_top: i32,
  clearance: i32,
}

internal fn Belt.zone(self) -> Zone {
  Zone {
    half_length: i32(@length * ticks_per_mm / 2),
    half_width: i32(@width * ticks_per_mm / 2 + @rail_width * ticks_per_mm),
    ceiling: i32(@ceiling * ticks_per_mm),
    belt_half_width: i32(@width * ticks_per_mm / 2 - @clearance * ticks_per_mm),
    rail_top: i32((@rail_height + @clearance) * ticks_per_mm),
    clearance: i32(@clearance * ticks_per_mm),
  }
}

// The points of one bag, from any number of sensors.
pub type Scan {
  pub readonly belt: Belt,
  // Whatever is neither belt nor rail.
  pub readonly spots: List<Spot>,
  // 1 where the belt or a rail was seen. The first cell, which is in the border, means nothing.
  internal readonly belt_seen: Grid,
}

pub fn Scan.new(belt: Belt = Belt {}) -> Scan {
  zone = belt.zone()
  Scan { belt, spots: [], belt_seen: Grid(Layout(zone.half_length, zone.half_width)) }
}

// Adds one sensor's points, or some of them. Pass all that it saw, including the belt. A point
// that's all zeros or isn't finite is a ray that didn't return, and is skipped.
pub fn Scan.add(edit self, pose: Pose, points: [Point]) {
  zone = @belt.zone()
  var block = Block {}, kept = [Spot { x: 0, y: 0, z: 0 }; block_size]
  for start in 0..points.size by block_size {
    chunk = points[start..min(start + block_size, points.size)]
    move_to_belt(chunk, pose, edit block)
    mask(chunk.size, zone, @belt_seen.layout, edit block)

    // Vectors can't do this part. It has no branches, since points may come in any order.
    var count = 0
    for k in 0..chunk.size {
      points.prefetch(start + block_size + k)
      @belt_seen.cells[block.belt_cell[k]] = 1
      kept[count] = Spot { x: i16(block.x[k]), y: i16(block.y[k]), z: i16(block.z[k]) }

      count += block.is_kept[k]
    }

    @spots.extend(kept[..count])
  }
}

// A block of this many points stays in the processor's nearest cache.
const block_size = 512

type Bit = i32 where 0 <= it <= 1

data Block {
  x: [Ticks; block_size] = [0; block_size],
  y: [Ticks; block_size] = [0; block_size],
  z: [Ticks; block_size] = [0; block_size],
  is_kept: [Bit; block_size] = [0; block_size],
  // This is 0 for a point that isn't on the belt or a rail.
  belt_cell: [i32; block_size] = [0; block_size],
}

simd fn move_to_belt(points: [Point], pose: Pose, edit block: Block) {
  require points.size <= block_size

  for k, point in points {
    (x, y, z) = pose.coordinates(point)
    has_returned = point.x.abs() + point.y.abs() + point.z.abs() > 0.0
    block.x[k] = x
    block.y[k] = y

    // This is below every zone.
    block.z[k] = if has_returned { z } else { -32_768 }
  }
}

simd fn mask(count: Size, zone: Zone, layout: Layout, edit block: Block) {
  require count <= block_size

  // A point below the belt is a reflection, which doesn't show that the belt is clear.
  floor = -zone.clearance
  for k in 0..count {
    (x, y, z) = (block.x[k], block.y[k], block.z[k])

    // `abs` would widen these to 64 bits.
    (from_middle_x, from_middle_y) = (max(x, -x), max(y, -y))
    is_over_zone = (from_middle_x < zone.half_length) & (from_middle_y < zone.half_width)
    is_in_zone = is_over_zone & (z >= floor) & (z < zone.ceiling)
    is_over_rail = from_middle_y >= zone.belt_half_width
    is_masked = z <= if is_over_rail { zone.rail_top } else { zone.clearance }
    cell = layout.cell_at(x, y)
    block.is_kept[k] = if is_in_zone & (not is_masked) { 1 } else { 0 }
    block.belt_cell[k] = if is_in_zone & is_masked { cell } else { 0 }
  }
}
