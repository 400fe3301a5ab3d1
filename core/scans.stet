// Gathers what the sensors saw.

import ./boxes { Spot, ticks_per_mm }
import ./grids { Grid, Layout }
import ./poses { Point, Pose }
import ./rows { lanes }
import ./sharing { share_count }
import ./sieves { Maps, Sieve, Zone }

// The part of a conveyor that's scanned, in millimeters. The belt's frame has its origin in the
// middle of it, on the belt's surface. The ranges keep all of it within what a Spot can hold.
pub data Belt {
  length: Int where 1 <= it <= 8000 = 1600,
  // Between the rails.
  width: Int where 1 <= it <= 7000 = 1000,
  rail_height: Int where 0 <= it <= 4000 = 100,
  // What's beyond the rails is ignored.
  rail_width: Int where 0 <= it <= 500 = 30,
  // What's at least this high is ignored. It has to be below the sensors and their gantry.
  ceiling: Int where 1 <= it <= 4000 = 1000,
  // A point this close to the belt or a rail is part of it. This has to cover the sensors' noise.
  clearance: Int where 0 <= it <= 100 = 6,
}

internal fn Belt.zone(self) -> Zone {
  Zone {
    half_length: i32(@length * ticks_per_mm / 2),
    half_width: i32(@width * ticks_per_mm / 2 + @rail_width * ticks_per_mm),
    ceiling: i32(@ceiling * ticks_per_mm),
    belt_half_width: i32(@width * ticks_per_mm / 2 - @clearance * ticks_per_mm),
    rail_top: i32((@rail_height + @clearance) * ticks_per_mm),
    clearance: i32(@clearance * ticks_per_mm),
  }
}

// The points of one bag, from any number of sensors.
pub type Scan {
  pub readonly belt: Belt,
  // Whatever is neither belt nor rail.
  pub readonly spots: List<Spot>,
  internal readonly layout: Layout,
  // Each core marks maps of its own, which are only combined when they're read.
  shares: List<Share>,
}

// One core's share of the work.
data Share {
  maps: Maps = Maps {},
  // The spots from its strips of the points that are being added, and where each strip's spots end.
  spots: List<Spot> = [],
  ends: [Size; strips_each + 1] = [0; strips_each + 1],
}

// A bag is in the middle of a sensor's view, and costs more than the belt does. So each share gets
// strips from all over.
const strips_each = 4

// Fewer points than this are done sooner on one core.
const least_shared = 32_768

pub fn Scan.new(belt: Belt = Belt {}) -> Scan {
  zone = belt.zone()
  Scan { belt, spots: [], layout: Layout(zone.half_length, zone.half_width), shares: [] }
}

// Adds one sensor's points, or some of them. Pass all that it saw, including the belt. A point
// that's all zeros or isn't finite is a ray that didn't return, and is skipped.
pub fn Scan.add(edit self, pose: Pose, points: [Point]) {
  sieve = Sieve(pose, @belt.zone(), @layout)
  if points.size < least_shared {
    @shares.grow_to(1, Share {})
    sieve.sift(points, edit @spots, edit @shares[0].maps)
    return
  }

  @shares.grow_to(share_count, Share {})
  for edit share in @shares {
    share.maps.reserve(@layout)
    share.spots.clear()
    share.spots.reserve_exact(points.size / (4 * share_count))
  }

  @shares = sharing.each(@shares.take(), (i, edit share) => share.sift_strips(i, sieve, points))

  size = @spots.size + @shares.sum(share => share.spots.size)
  @spots.reserve(sharing.room_for(size) - @spots.size)
  for strip in 0..strips_each {
    for share in @shares {
      @spots.extend(share.spots[share.ends[strip]..share.ends[strip + 1]])
    }
  }
}

fn Share.sift_strips(edit self, share_index: Int, sieve: Sieve, points: [Point]) {
  strip_size = points.size.ceil_div(share_count * strips_each).round_up(lanes)
  for strip in 0..strips_each {
    start = min((strip * share_count + share_index) * strip_size, points.size)
    sieve.sift(points[start..min(start + strip_size, points.size)], edit @spots, edit @maps)
    @ends[strip + 1] = @spots.size
  }
}

// The height of the highest spot in each cell.
internal simd fn Scan.heights(self) -> Grid {
  var grid = Grid(@layout)
  for share in @shares { raise(edit grid.cells, share.maps.heights, height => height) }
  grid
}

// Has a 1 where the belt or a rail was seen.
internal simd fn Scan.belt_seen(self) -> Grid {
  var grid = Grid(@layout)
  for share in @shares {
    raise(edit grid.cells, share.maps.belt_seen, seen => i16(seen))
  }

  grid
}

inline fn raise<T: Plain>(edit cells: [i16], map: [T], value_of: fn(T) -> i16) {
  require map.size <= cells.size

  for cell, item in map { cells[cell] = max(cells[cell], value_of(item)) }
}
