import random
import ./plain

// A sensor whose frame is the belt's, but for being 2 m higher.
fn overhead() -> Pose {
  Pose([[1.0, 0.0, 0.0], [0.0, 1.0, 0.0], [0.0, 0.0, 1.0]], [0.0, 0.0, 2000.0])
}

type Fate = kept | belt | dropped

fn fate(x: F32, y: F32, z: F32) -> Fate {
  var scan = Scan()
  scan.add(overhead(), [Point { x, y, z: z - 2000.0 }])
  if scan.spots.size == 1 {
    :kept
  } else if scan.belt_seen.cells[1..].has(1) {
    :belt
  } else {
    :dropped
  }
}

expect fate(0.0, 0.0, 6.0) == :belt and fate(0.0, 0.0, -6.0) == :belt
expect fate(0.0, 0.0, 6.2) == :kept and fate(0.0, 0.0, -6.2) == :dropped
expect fate(0.0, 493.8, 50.0) == :kept and fate(0.0, -494.0, 50.0) == :belt
expect fate(0.0, 520.0, 106.0) == :belt and fate(0.0, 520.0, 106.2) == :kept
expect fate(0.0, -529.8, 200.0) == :kept and fate(0.0, 530.0, 200.0) == :dropped
expect fate(799.8, 0.0, 200.0) == :kept and fate(-800.0, 0.0, 200.0) == :dropped
expect fate(0.0, 0.0, 999.8) == :kept and fate(0.0, 0.0, 1000.0) == :dropped
expect fate(F32.nan(), 0.0, 50.0) == :dropped and fate(0.0, 0.0, F32.infinity()) == :dropped

test "a ray that didn't return isn't a point at the sensor" {
  var scan = Scan(Belt { ceiling: 3000 })
  scan.add(overhead(), [Point { x: 0.0, y: 0.0, z: 0.0 }])
  expect scan.spots.is_empty()
}

test "blocks agree with a plain loop" (belt: Belt, odd: List<Point>, seed: u32) {
  var rng = random.new(seed), points = copy odd
  for _ in 0..rng.below(3 * block_size) {
    points.push(Point {
      x: F32((rng.float() - 0.5) * 1.2 * F64(belt.length)),
      y: F32((rng.float() - 0.5) * 1.2 * F64(belt.width + 2 * belt.rail_width)),
      z: F32((rng.float() - 0.2).powi(3) * 3.0 * F64(belt.ceiling) - 2000.0),
    })
  }

  var scan = Scan(belt)
  cut = rng.below(points.size + 1)
  scan.add(overhead(), points[..cut])
  scan.add(overhead(), points[cut..])
  var plain_scan = plain.Scan(belt)
  plain_scan.add(overhead(), points)
  expect scan.spots == plain_scan.spots
  expect scan.belt_seen.cells[1..] == plain_scan.belt_seen[1..]
}
