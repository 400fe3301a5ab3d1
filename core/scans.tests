import random
import ../tests/helpers/scenes { identity_pose }
import ./boxes { Span }
import ./plain

// A sensor whose frame is the belt's, but for being 2 m higher.
fn overhead() -> Pose {
  Pose([[1.0, 0.0, 0.0], [0.0, 1.0, 0.0], [0.0, 0.0, 1.0]], [0.0, 0.0, 2000.0])
}

type Fate = kept | belt | dropped

fn fate(x: F32, y: F32, z: F32) -> Fate {
  // One point is sifted by itself, and a whole row of them in vectors.
  count = each(1, lanes)
  var scan = Scan()
  scan.add(overhead(), List.filled(count, Point { x, y, z: z - 2000.0 }))
  if scan.spots.size == count {
    :kept
  } else if scan.belt_seen().cells.has(i16(min(count, full_count))) {
    :belt
  } else {
    :dropped
  }
}

expect fate(0.0, 0.0, 6.0) == :belt and fate(0.0, 0.0, -6.0) == :belt
expect fate(0.0, 0.0, 6.2) == :kept and fate(0.0, 0.0, -6.2) == :dropped
expect fate(0.0, 493.8, 50.0) == :kept and fate(0.0, -494.0, 50.0) == :belt
expect fate(0.0, 520.0, 106.0) == :belt and fate(0.0, 520.0, 106.2) == :kept
expect fate(0.0, -529.8, 200.0) == :kept and fate(0.0, 530.0, 200.0) == :dropped
expect fate(799.8, 0.0, 200.0) == :kept and fate(-800.0, 0.0, 200.0) == :dropped
expect fate(0.0, 0.0, 999.8) == :kept and fate(0.0, 0.0, 1000.0) == :dropped
expect fate(F32.nan(), 0.0, 50.0) == :dropped and fate(0.0, 0.0, F32.infinity()) == :dropped

test "a point is a fixture's just if it's inside the box, or on a face" {
  span = Span { low: 100, high: 200 }
  var scan = Scan(Belt { fixtures: [Fixture { x: span, y: span, z: span }] }), at = [F32(150); 3]
  (mm, is_inside) = each((99.8, false), (100.0, true), (200.0, true), (200.2, false))
  at[each(0..3)] = F32(mm)
  point = Point { x: at[0], y: at[1], z: at[2] - 2000.0 }
  scan.add(overhead(), List.filled(each(1, lanes, least_points_to_share), point))
  expect scan.spots.is_empty() == is_inside
}

test "a ray that didn't return isn't a point at the sensor" {
  var scan = Scan(Belt { ceiling: 3000 })
  scan.add(overhead(), List.filled(each(1, lanes), Point { x: 0.0, y: 0.0, z: 0.0 }))
  expect scan.spots.is_empty()
}

test "blocks of points are sifted as a plain loop sifts them" (
  belt: Belt,
  odd: List<Point>,
  seed: u32,
) {
  var rng = random.new(seed), points = copy odd
  for _ in 0..rng.below(1536) {
    points.push(Point {
      x: F32((rng.float() - 0.5) * 1.2 * F64(belt.length)),
      y: F32((rng.float() - 0.5) * 1.2 * F64(belt.width + 2 * belt.rail_width)),
      z: F32((rng.float() - 0.2).powi(3) * 3.0 * F64(belt.ceiling) - 2000.0),
    })
  }

  var scan = Scan(belt)
  cut = rng.below(points.size + 1)
  scan.add(overhead(), points[..cut])
  scan.add(overhead(), points[cut..])
  expect_plain_scan(scan, overhead(), points)
}

test "points among fixtures' boxes are sifted as a plain loop sifts them" (seed: u32) {
  var rng = random.new(seed)
  spans = List.filled_by(24, _ => Span { low: rng.below(60) - 20, high: 40 + rng.below(60) })
  fixtures =
    List.filled_by(rng.below(9), k => Fixture { x: spans[k], y: spans[k + 8], z: spans[k + 16] })
  points = List.filled_by(rng.below(1536), _ => Point {
    x: F32(rng.below(2000)) / 16.0 - 20.0,
    y: F32(rng.below(2000)) / 16.0 - 20.0,
    z: F32(rng.below(2000)) / 16.0 - 2020.0,
  })

  var scan = Scan(Belt { fixtures, ceiling: if rng.chance(0.5) { 1000 } else { 3000 } })
  scan.add(overhead(), points)
  expect_plain_scan(scan, overhead(), points)
}

fn expect_plain_scan(scan: Scan, pose: Pose, points: [Point]) {
  var plain_scan = plain.Scan(scan.belt)
  plain_scan.add(pose, points)
  expect scan.spots == plain_scan.spots
  expect scan.belt_seen().cells == plain_scan.belt_seen
  expect scan.heights().cells == plain_scan.heights()
}

test "points at and beside half a tick are rounded alike, at each limit and each cell's edge" {
  belt = each(
    Belt { length: 8000, width: 7000, rail_width: 500, ceiling: 4000 },
    Belt { length: 333, width: 171, rail_width: 7, rail_height: 33, ceiling: 51, clearance: 0 },
    Belt { length: 1, width: 1, clearance: 100 },
  )

  (zone, layout) = (belt.zone(), Scan(belt).layout)
  levels = List.filled_by(layout.columns, k => layout.first_x + 80 * k)
    + List.filled_by(layout.rows, k => layout.first_y + 80 * k)
    + [zone.half_length, zone.half_width, zone.belt_half_width, -zone.belt_half_width].map(
      n => Int(n)
    )
    + [zone.ceiling, zone.rail_top, zone.clearance, -zone.clearance].map(n => Int(n))

  pose = identity_pose()
  for (half, toward) in [
    (-0.5, -1e9),
    (-0.5, 0.0),
    (0.5, 0.0),
    (0.5, 1e9),
    (-0.5, 1e9),
    (0.5, -1e9),
  ] {
    var points = List<Point>()
    for level in levels {
      tie = (F32(level) + F32(half)) / 8.0
      at = if toward == 0.0 { tie } else { tie.nextafter(F32(toward)) }
      for z in [F32(0), F32(20)] {
        points.extend([Point { x: at, y: 0.01, z }, Point { x: 0.01, y: at, z }])
      }

      for y in [F32(0), F32(belt.width) / 2.0] { points.push(Point { x: 0.01, y, z: at }) }
    }

    var scan = Scan(belt)
    scan.add(pose, points)
    expect_plain_scan(scan, pose, points)
  }
}

test "the belt's points are counted alike, however they run together" (seed: u32) {
  var rng = random.new(seed), points = List<Point>()
  for _ in 0..rng.below(300) {
    point = Point { x: F32(10 * rng.below(20)), y: F32(10 * rng.below(20)), z: -2000.0 }
    lost = Point { x: 0.0, y: 0.0, z: 0.0 }
    points.grow_by(1 + rng.below(6), if rng.chance(0.1) { lost } else { point })
  }

  var scan = Scan()
  scan.add(overhead(), points)
  expect_plain_scan(scan, overhead(), points)
}

test "points that cores share are kept in order, between batches that they don't" {
  var rng = random.new(1), scan = Scan(), points = List<Point>()
  for size in [
    5,
    least_points_to_share,
    least_points_to_share - 1,
    0,
    each(least_points_to_share + 1, 50_021),
    700,
  ] {
    batch = List.filled_by(size, _ => Point {
      x: F32((rng.float() - 0.5) * 1700.0),
      y: F32((rng.float() - 0.5) * 1100.0),
      z: F32(rng.float().powi(9) * 1100.0 - 2000.0),
    })

    scan.add(overhead(), batch)
    points.extend(batch)
  }

  expect_plain_scan(scan, overhead(), points)
}
