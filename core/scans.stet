// Gathers what the sensors saw.

import ./boxes { Spot, ticks_per_mm }
import ./fixtures { Fixture, most_fixtures }
import ./grids { Grid, Layout }
import ./poses { Point, Pose }
import ./rows { lanes }
import ./sharing { share_count }
import ./sides { Side }
import ./sieves { Maps, Sieve, Zone, full_count }

part proofs/scans

// The part of a conveyor that's scanned, in millimeters. The belt's frame has its origin in the
// middle of it, on the belt's surface. The ranges keep all of it within what a Spot can hold.
pub data Belt {
  length: Int where 1 <= it <= 8000 = 1600,
  // Between the rails.
  width: Int where 1 <= it <= 7000 = 1000,
  rail_height: Int where 0 <= it <= 4000 = 100,
  // What's beyond the rails is ignored.
  rail_width: Int where 0 <= it <= 500 = 30,
  // What's at least this high is ignored. It has to be below the sensors and their gantry.
  ceiling: Int where 1 <= it <= 4000 = 1000,
  // A point this close to the belt or a rail is part of it. This has to be at least three times the
  // standard deviation of the sensors' noise.
  clearance: Int where 0 <= it <= 100 = 6,
  // What's seen inside these boxes is ignored, and so is unseen belt beneath one that comes within
  // the clearance of the belt. Beneath any other, unseen belt still counts if it touches a bag, or
  // is part of a dark patch that goes on outside the boxes.
  fixtures: List<Fixture> where it.size <= most_fixtures = [],
}

internal fn Belt.zone(self) -> Zone {
  Zone {
    half_length: i32(@length * ticks_per_mm / 2),
    half_width: i32(@width * ticks_per_mm / 2 + @rail_width * ticks_per_mm),
    ceiling: i32(@ceiling * ticks_per_mm),
    belt_half_width: i32(@width * ticks_per_mm / 2 - @clearance * ticks_per_mm),
    rail_top: i32((@rail_height + @clearance) * ticks_per_mm),
    clearance: i32(@clearance * ticks_per_mm),
    fixtures: @fixtures,
  }
}

// The points of one look at the belt, from any number of sensors.
pub type Scan {
  pub readonly belt: Belt,
  // Whatever is neither belt, rail nor fixture.
  pub readonly spots: List<Spot>,
  internal readonly layout: Layout,
  // Each core marks maps of its own, which are only combined when they're read.
  shares: List<Share>,
  // Every point that was added, in order. Only claims can read it.
  pub readonly rays: ProofOnly<List<Ray>>,
}
  claim @layout == @belt.zone().layout() and @shares.size <= share_count
  claim @spots == @belt.spots_of(@rays)
  claim every spot in @spots { @layout.has_inside(spot) }
  claim every cell: Int { height_in(@shares, cell) == @layout.top_at(@spots, cell) }
  claim every cell: Int {
    belt_count_in(@shares, cell) == @belt.count_seen(@rays, cell)
  }

// A point, and the pose of the sensor that saw it.
pub data Ray { pose: Pose, point: Point }

pub spec fn rays_of(pose: Pose, points: [Point]) -> [Ray] {
  points.map(point => Ray { pose, point })
}

// The spots of the points that are neither belt, rail nor fixture, and are in the scanned space.
pub spec fn Belt.spots_of(self, rays: [Ray]) -> [Spot] {
  rays
    .filter(ray => Sieve(ray.pose, @zone()).keeps(ray.point))
    .map(ray => ray.pose.place(ray.point))
}

// Says that a spot is in the scanned space and off the belt and the rails, by half a millimeter,
// and is in no fixture's box.
pub spec fn Belt.is_clearly_bag(self, spot: Spot) -> Bool {
  (x, y) = (max(spot.x, -spot.x) + 4, max(spot.y, -spot.y) + 4)
  is_over_rail = y > 4 * @width - 8 * @clearance
  x <= 4 * @length
    and y <= 4 * @width + 8 * @rail_width
    and spot.z + 4 <= 8 * @ceiling
    and spot.z - 4 >= 8 * (@clearance + if is_over_rail { @rail_height } else { 0 })
    and not (any fixture in @fixtures { fixture.holds(spot) })
}

// A point that's clear of the belt, the rails and the fixtures is kept, however it was added.
pub proof fn bag_points_are_kept(scan: Scan, ray: Ray) {
  require any given in scan.rays { identical(given, ray) }
  require ray.point != Point { x: 0.0, y: 0.0, z: 0.0 }
  require scan.belt.is_clearly_bag(ray.pose.place(ray.point))
  claim scan.spots.has(ray.pose.place(ray.point))

  sieves.clear_point_is_kept(ray.pose, scan.belt.zone(), ray.point)
}

// What's seen inside a fixture's box is no spot, so it's not body, a straggler or a speck.
pub proof fn fixtures_are_left_out(scan: Scan) {
  claim every spot in scan.spots {
    every fixture in scan.belt.fixtures { not fixture.holds(spot) }
  }
}

// Says that one of the points shows the belt or a rail in this cell.
pub spec fn Belt.is_seen_by(self, rays: [Ray], cell: Int) -> Bool {
  any ray in rays { Sieve(ray.pose, @zone()).shows_belt(ray.point, cell) }
}

// The number of points that do, up to `full_count`.
pub spec fn Belt.count_seen(self, rays: [Ray], cell: Int) -> Int {
  claim 0 <= result <= full_count and (result > 0) == @is_seen_by(rays, cell)

  min(rays.count(ray => Sieve(ray.pose, @zone()).shows_belt(ray.point, cell)), full_count)
}

// The points whose spots are on a side, and those that show the belt or a rail in its cells.
internal spec fn Belt.rays_within(self, rays: [Ray], side: Side) -> [Ray] {
  rays.filter(ray => Sieve(ray.pose, @zone()).is_on(side, ray.point))
}

// One core's share of the work.
data Share {
  maps: Maps = Maps {},
  // The spots from its strips of the points that are being added, and where each strip's spots end.
  spots: List<Spot> = [],
  ends: [Size; strips_each + 1] = [0; strips_each + 1],
}

// A bag is in the middle of a sensor's view, and costs more than the belt does. So each share gets
// strips from all over.
const strips_each = 4
const strip_count = strips_each * share_count

// Fewer points than this are done sooner on one core.
const least_points_to_share = 32_768

pub fn Scan.new(belt: Belt = Belt {}) -> Scan {
  claim result.belt == belt and result.rays.is_empty()

  Scan { belt, spots: [], layout: belt.zone().layout(), shares: [], rays: proof_only([]) }
}

// Adds one sensor's points, or some of them. Pass all that it saw, including the belt. A point
// that's all zeros or isn't finite is a ray that didn't return, and is skipped.
pub fn Scan.add(edit self, pose: Pose, points: [Point]) {
  claim @belt == old @belt and identical(@rays, old @rays + rays_of(pose, points))

  sieve = Sieve(pose, @belt.zone())
  if points.size < least_points_to_share {
    sift_alone(sieve, points, edit @spots, edit @shares)
  } else {
    sift_together(sieve, points, edit @spots, edit @shares)
  }

  proof one_more_batch(@belt, @rays, pose, points)
  proof sieves.kept_spots_are_inside(sieve, points)
  proof grids.top_of_both(@layout, old @spots, sieve.spots_of(points))
  @rays = proof_only(@rays + rays_of(pose, points))
}

inline fn sift_alone(
  sieve: Sieve,
  points: [Point],
  edit spots: List<Spot>,
  edit shares: List<Share>,
) {
  proved require shares.size <= share_count
  claim spots == old spots + sieve.spots_of(points)
  claim have_marked(sieve, points, old shares, shares) and shares.size == max(old shares.size, 1)

  if shares.is_empty() { shares.push(Share {}) }
  sieve.sift(points, edit spots, edit shares[0].maps)
  proof counts_of_shares(old shares)
  proof counts_of_shares(shares)
}

fn sift_together(sieve: Sieve, points: [Point], edit spots: List<Spot>, edit shares: List<Share>) {
  proved require shares.size <= share_count
  claim spots == old spots + sieve.spots_of(points)
  claim have_marked(sieve, points, old shares, shares) and shares.size == share_count

  shares.grow_to(share_count, Share {})
  for edit share in shares {
    share.maps.reserve(sieve.layout)
    share.spots.clear()
    share.spots.reserve_exact(points.size / (4 * share_count))
  }

  spec before = shares
  proof same_maps(old shares, before)
  shares = sharing.each(shares.take(), (i, edit share) => share.sift_strips(i, sieve, points))
  proof all_shares_marked(sieve, points, before, shares)
  join_strips(shares, edit spots)
  proof strips_in_order(sieve, points, before, shares, strip_count)
}

// Appends the shares' spots, in the order that their points had.
inline fn join_strips(shares: [Share], edit spots: List<Spot>) {
  proved require shares.size == share_count
  claim spots == old spots + joined(shares, strip_count)

  size = spots.size + shares.sum(share => share.spots.size)
  spots.reserve(sharing.room_for(size) - spots.size)
  for strip in 0..strip_count {
    (share, turn) = (shares[strip % share_count], strip / share_count)
    spots.extend(share.spots[share.ends[turn]..share.ends[turn + 1]])
  }
}

// Where one of a batch's strips starts. The shares take turns at them.
inline fn start_of(strip: Int, point_count: Size) -> Size {
  require 0 <= strip <= strip_count
  claim result == strip_start(strip, point_count)

  min(strip * point_count.ceil_div(strip_count).round_up(lanes), point_count)
}

fn Share.sift_strips(edit self, share_index: Int, sieve: Sieve, points: [Point]) {
  require 0 <= share_index < share_count
  claim @has_sifted(share_index, strips_each, sieve, points, old @maps)

  @ends[0] = @spots.size
  for turn in 0..strips_each {
    strip = turn * share_count + share_index
    spec before = self
    sieve.sift(
      points[start_of(strip, points.size)..start_of(strip + 1, points.size)],
      edit @spots,
      edit @maps,
    )
    @ends[turn + 1] = @spots.size
    proof one_more_strip(before, self, share_index, turn, sieve, points, old @maps)
  }
}

// What was seen on one side of the cuts.
pub fn within(scan: Scan, side: Side) -> Scan {
  claim result.belt == scan.belt and result.spots == scan.spots.filter(spot => side.has(spot))
  claim identical(result.rays, scan.belt.rays_within(scan.rays, side))
  claim if side == Side {} { identical(result, scan) }

  if side == Side {} { return scan }

  spots = scan.spots.filter(spot => side.has(spot))
  var heights = Grid(scan.layout), belt_seen = scan.belt_seen()
  for i, spot in spots {
    invariant every cell, height in heights.cells { height == scan.layout.top_at(spots[..i], cell) }

    edit height = heights.cells[scan.layout.cell_of(spot)]
    height = max(height, spot.z)
  }

  side.fill_beyond(edit belt_seen, 0)
  maps = Maps { heights: heights.cells, belt_seen: belt_seen.cells.map(count => u8(count)) }
  spec rays = scan.belt.rays_within(scan.rays, side)
  proof side_has_its_points(scan.belt, scan.rays, side)
  prove every cell: Int { maps.belt_count(cell) == scan.belt.count_seen(rays, cell) }
  Scan {
    belt: scan.belt,
    spots,
    layout: scan.layout,
    shares: [Share { maps }],
    rays: proof_only(rays),
  }
}

// The height of the highest spot in each cell.
internal simd fn Scan.heights(self) -> Grid {
  claim result.is_map_of(@spots) and result.layout == @layout

  var grid = Grid(@layout)
  for i, share in @shares {
    invariant every cell, height in grid.cells { height == height_in(@shares[..i], cell) }

    merge(edit grid.cells, share.maps.heights, (top, height) => max(top, height))
  }

  grid
}

// The number of points that showed the belt or a rail in each cell, up to `full_count`.
internal simd fn Scan.belt_seen(self) -> Grid {
  claim result.layout == @layout and result.cells.size == @layout.columns * @layout.rows
  claim every cell, count in result.cells { count == @belt.count_seen(@rays, cell) }
  claim every cell: Int {
    0 <= cell < result.cells.size or @belt.count_seen(@rays, cell) == 0
  }

  var grid = Grid(@layout)
  for i, share in @shares {
    invariant every cell, count in grid.cells { count == belt_count_in(@shares[..i], cell) }
    invariant every cell: Int {
      0 <= cell < grid.cells.size or belt_count_in(@shares[..i], cell) == 0
    }

    merge(
      edit grid.cells,
      share.maps.belt_seen,
      (count, more) => min(count + i16(more), full_count),
    )
  }

  grid
}

inline fn merge<T: Plain>(edit cells: [i16], map: [T], combine: fn(i16, T) -> i16) {
  require map.size <= cells.size
  claim every cell, value in cells {
    value == if cell < map.size { combine((old cells)[cell], map[cell]) } else { (old cells)[cell] }
  }

  for cell, item in map { cells[cell] = combine(cells[cell], item) }
}
