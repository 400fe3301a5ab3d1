// Gathers what the sensors saw.

import ./boxes { Spot, ticks_per_mm }
import ./grids { Grid, Layout }
import ./poses { Point, Pose }
import ./sieves { Maps, Sieve, Zone }

// The part of a conveyor that's scanned, in millimeters. The belt's frame has its origin in the
// middle of it, on the belt's surface. The ranges keep all of it within what a Spot can hold.
pub data Belt {
  length: Int where 1 <= it <= 8000 = 1600,
  // Between the rails.
  width: Int where 1 <= it <= 7000 = 1000,
  rail_height: Int where 0 <= it <= 4000 = 100,
  // What's beyond the rails is ignored.
  rail_width: Int where 0 <= it <= 500 = 30,
  // What's at least this high is ignored. It has to be below the sensors and their gantry.
  ceiling: Int where 1 <= it <= 4000 = 1000,
  // A point this close to the belt or a rail is part of it. This has to cover the sensors' noise.
  clearance: Int where 0 <= it <= 100 = 6,
}

internal fn Belt.zone(self) -> Zone {
  Zone {
    half_length: i32(@length * ticks_per_mm / 2),
    half_width: i32(@width * ticks_per_mm / 2 + @rail_width * ticks_per_mm),
    ceiling: i32(@ceiling * ticks_per_mm),
    belt_half_width: i32(@width * ticks_per_mm / 2 - @clearance * ticks_per_mm),
    rail_top: i32((@rail_height + @clearance) * ticks_per_mm),
    clearance: i32(@clearance * ticks_per_mm),
  }
}

// The points of one bag, from any number of sensors.
pub type Scan {
  pub readonly belt: Belt,
  // Whatever is neither belt nor rail.
  pub readonly spots: List<Spot>,
  internal readonly layout: Layout,
  maps: Maps,
}

pub fn Scan.new(belt: Belt = Belt {}) -> Scan {
  zone = belt.zone()
  layout = Layout(zone.half_length, zone.half_width)
  Scan { belt, spots: [], layout, maps: Maps(layout) }
}

// Adds one sensor's points, or some of them. Pass all that it saw, including the belt. A point
// that's all zeros or isn't finite is a ray that didn't return, and is skipped.
pub fn Scan.add(edit self, pose: Pose, points: [Point]) {
  Sieve(pose, @belt.zone(), @layout).sift(points, edit @spots, edit @maps)
}

// The height of the highest spot in each cell.
internal fn Scan.heights(self) -> Grid { Grid { layout: @layout, cells: @maps.heights } }

// Has a 1 where the belt or a rail was seen.
internal fn Scan.belt_seen(self) -> Grid {
  Grid { layout: @layout, cells: @maps.belt_seen.map(seen => i16(seen)) }
}
