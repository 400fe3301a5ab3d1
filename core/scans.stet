// Gathers what the sensors saw, and masks out the belt and the rails.

import ./boxes { Spot, ticks_per_mm }
import ./grids { Grid, Layout }
import ./poses { Point, Pose }

// The part of a conveyor that's scanned, in millimeters. The belt's frame has its origin in the
// middle of it, on the belt's surface. The ranges keep all of it within what a Spot can hold.
pub data Belt {
  length: Int where 1 <= it <= 8000 = 1600,
  // Between the rails.
  width: Int where 1 <= it <= 7000 = 1000,
  rail_height: Int where 0 <= it <= 4000 = 100,
  // What's beyond the rails is ignored.
  rail_width: Int where 0 <= it <= 500 = 30,
  // What's at least this high is ignored. It has to be below the sensors and their gantry.
  ceiling: Int where 1 <= it <= 4000 = 1000,
  // A point this close to the belt or a rail is part of it. This has to cover the sensors' noise.
  clearance: Int where 0 <= it <= 100 = 6,
}

// A Belt's surfaces and limits, in ticks.
internal data Zone {
  half_length: i32,
  half_width: i32,
  ceiling: i32,
  belt_half_width: i32,
  rail_top: i32,
  clearance: i32,
}

internal fn Belt.zone(self) -> Zone {
  Zone {
    half_length: i32(@length * ticks_per_mm / 2),
    half_width: i32(@width * ticks_per_mm / 2 + @rail_width * ticks_per_mm),
    ceiling: i32(@ceiling * ticks_per_mm),
    belt_half_width: i32(@width * ticks_per_mm / 2 - @clearance * ticks_per_mm),
    rail_top: i32((@rail_height + @clearance) * ticks_per_mm),
    clearance: i32(@clearance * ticks_per_mm),
  }
}

// The points of one bag, from any number of sensors.
pub type Scan {
  pub readonly belt: Belt,
  // Whatever is neither belt nor rail.
  pub readonly spots: List<Spot>,
  // 1 where the belt or a rail was seen. The first cell, which is in the border, means nothing.
  internal readonly belt_seen: Grid,
}

pub fn Scan.new(belt: Belt = Belt {}) -> Scan {
  zone = belt.zone()
  Scan { belt, spots: [], belt_seen: Grid(Layout(zone.half_length, zone.half_width)) }
}

// Adds one sensor's points, or some of them. Pass all that it saw, including the belt. A point
// that's all zeros or isn't finite is a ray that didn't return, and is skipped.
pub fn Scan.add(edit self, pose: Pose, points: [Point]) {
  zone = @belt.zone()
  var block = Block {}, kept = [Spot { x: 0, y: 0, z: 0 }; block_size]
  for chunk in points.chunks(block_size) {
    sort_out(chunk, pose, zone, @belt_seen.layout, edit block)

    // Vectors can't do this part. It has no branches, since points may come in any order.
    var count = 0
    for k in 0..chunk.size {
      @belt_seen.cells[block.belt_cell[k]] = 1
      kept[count] = Spot { x: block.x[k], y: block.y[k], z: block.z[k] }
      count += Int(block.is_kept[k] != 0)
    }

    @spots.extend(kept[..count])
  }
}

// A block of this many points stays in the processor's nearest cache.
const block_size = 512

data Block {
  x: [i16; block_size] = [0; block_size],
  y: [i16; block_size] = [0; block_size],
  z: [i16; block_size] = [0; block_size],
  is_kept: [i16; block_size] = [0; block_size],
  // This is 0 for a point that isn't on the belt or a rail.
  belt_cell: [i32; block_size] = [0; block_size],
}

simd fn sort_out(points: [Point], pose: Pose, zone: Zone, layout: Layout, edit block: Block) {
  require points.size <= block_size

  for k, point in points {
    spot = pose.place(point)
    (x, y, z) = (i32(spot.x), i32(spot.y), i32(spot.z))
    has_returned = (point.x != 0.0) | (point.y != 0.0) | (point.z != 0.0)

    // A point below the belt is a reflection, which doesn't show that the belt is clear.
    is_in_zone = has_returned
      & (x.abs() < zone.half_length)
      & (y.abs() < zone.half_width)
      & (z < zone.ceiling)
      & (z + zone.clearance >= 0)

    is_rail = (y.abs() >= zone.belt_half_width) & (z <= zone.rail_top)
    is_masked = is_rail | (z <= zone.clearance)
    block.x[k] = spot.x
    block.y[k] = spot.y
    block.z[k] = spot.z
    block.is_kept[k] = if is_in_zone & (not is_masked) { 1 } else { 0 }
    block.belt_cell[k] = if is_in_zone & is_masked { layout.cell_of(spot) } else { 0 }
  }
}
