// Tries generated points on generated belts.

import bagride { Belt, Point, Scan, inspect, inspect_each }
import random
import ./helpers/draws { between }
import ./helpers/scenes { identity_pose }

test "any points on any belt get a report" (belt: Belt, points: List<Point>, seed: u32) {
  var rng = random.new(seed), scan = Scan(belt)
  pose = identity_pose()
  scan.add(pose, points)

  // A lump in a corner of the scanned space.
  (x, y) = (F64(belt.length) / 2.0, F64(belt.width) / 2.0 + F64(belt.rail_width))
  side = if rng.chance(0.5) { 1.0 } else { -1.0 }
  scan.add(pose, List.filled_by(1000, _ => Point {
    x: F32(side * between(edit rng, x - 120.0, x + 5.0)),
    y: F32(side * between(edit rng, y - 120.0, y + 5.0)),
    z: F32(between(edit rng, F64(belt.ceiling) - 50.0, F64(belt.ceiling))),
  }))

  expect inspect(scan).decision.handling == :by_hand
}

test "any points on any belt get reports that are apart" (belt: Belt, odd: List<Point>, seed: u32) {
  var rng = random.new(seed), scan = Scan(belt)
  pose = identity_pose()
  scan.add(pose, odd)

  // The belt is seen right across, in a few bands.
  for _ in 0..rng.below(4) {
    (x, rows) = (rng.below(belt.length) - belt.length / 2, belt.width / 20 + 55)
    scan.add(pose, List.filled_by(8 * rows, k => Point {
      x: F32(x + k % 8 * 20),
      y: F32((k / 8 - rows / 2) * 20),
      z: 0.0,
    }))
  }

  reports = inspect_each(scan)
  expect reports.all(bag => bag.start < bag.end and bag.decision.handling != :belt)
  expect reports.filter_map(bag => bag.gap).all(gap => gap >= 100)
}
