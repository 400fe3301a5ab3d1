import random
import ../made_up { Rig, Solid, placed }
import ./measurements { measure }
import ./scans { Scan }

// The bag may be against a rail or at an end of the scan, and may hide the belt from some sensors.
fn is_fine(seed: u32, spacing: F64, sensor_count: Size) -> Bool {
  var rng = random.new(seed), scan = Scan()
  carton = Solid { length: 500.0, width: 400.0, height: 20.0 + 480.0 * rng.float() }
  (x, y) = (1100.0 * (rng.float() - 0.5), 600.0 * (rng.float() - 0.5))
  bag = placed([carton], if rng.chance(0.5) { 0.0 } else { 360.0 * rng.float() }, x, y)
  rig = Rig { seed, spacing, noise: 2.0 * rng.float() }
  for frame in rig.frames(bag)[..sensor_count] { scan.add(frame.pose, frame.points) }

  is_fine_around(measure(scan)?.overall_box else panic("a carton is solid"), scan.belt_seen())
}

test "rays 5 mm apart are fine, from one sensor or more, wherever the bag is" (seed: u32) {
  set_time_limit(120s)
  expect is_fine(seed, 5.0, 1 + seed % 4)
}

test "rays 5 mm apart are fine, even if one side of the bag has only a cell or two in view" {
  expect is_fine(each(92, 448, 2964), 5.0, 1)
}

test "rays 12 mm apart are coarse, even from four sensors" (seed: u32) {
  expect not is_fine(seed, 12.0, 4)
}

test "a box with no belt in view beside it isn't finely seen" {
  side = Span { low: -200, high: 200 }
  box = Bounds { heading: Heading(0), along: side, across: side, up: side }
  expect not is_fine_around(box, Scan().belt_seen())
}
