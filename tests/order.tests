// Tries the same points in other orders and batches.

import bagride { Point, Pose, Scan, inspect, inspect_each }
import random { Rng }
import ../made_up { Rig, Solid }
import ./helpers/draws { any_block, between, odd_bag }

test "the order of points and sensors changes nothing" (seed: u32) {
  var rng = random.new(seed)
  rig = Rig { seed, dust: 0.004 * rng.float(), spacing: between(edit rng, 12.0, 30.0) }
  frames = rig.frames(odd_bag(edit rng))
  var in_order = Scan(), batches = List<(Pose, List<Point>)>()
  for frame in frames {
    in_order.add(frame.pose, frame.points)
    var points = copy frame.points
    rng.shuffle(edit points)
    for batch in points.chunks(1 + rng.below(2000)) { batches.push((frame.pose, copy batch)) }
  }

  var shuffled = Scan()
  rng.shuffle(edit batches)
  for (pose, points) in batches { shuffled.add(pose, points) }

  (a, b) = (inspect(in_order), inspect(shuffled))
  expect a.decision == b.decision
  expect a.measurement?.box == b.measurement?.box
  expect a.measurement?.overall_box == b.measurement?.overall_box
  expect a.measurement?.findings == b.measurement?.findings
}

// A batch is sifted a point at a time, in rows of 16 or on four cores, by its size.
test "the size of the batches changes nothing, and nor does where in one a point is" {
  (spacing, seed) = each((12.0, 1), (5.0, 2), (5.0, 3))
  var rng = random.new(seed)
  frames = Rig { seed, spacing, dust: 0.001 }.frames(odd_bag(edit rng))
  var whole = Scan()
  for frame in frames { whole.add(frame.pose, frame.points) }

  expected = inspect(whole)
  expect expected.measurement is not none
  for size in [15, 17, 513, 32_767, 32_768, 32_769] {
    var scan = Scan()
    for frame in frames.reversed() {
      var points = copy frame.points
      rng.shuffle(edit points)
      for batch in points.chunks(size) { scan.add(frame.pose, batch) }
    }

    report = inspect(scan)
    expect report.decision == expected.decision
    expect report.measurement?.findings == expected.measurement?.findings
    expect report.measurement?.overall_box == expected.measurement?.overall_box
  }
}

// Up to four things of any kind, which may be at an end or overlap.
fn odd_stream(edit rng: Rng) -> List<Solid> {
  List.filled_by(rng.below(5), _ => Solid {
    ..any_block(edit rng, [20.0, 20.0, 10.0], [400.0, 400.0, 300.0]),
    x: between(edit rng, -900.0, 900.0),
    y: between(edit rng, -300.0, 300.0),
    degrees: between(edit rng, 0.0, 180.0),
    is_dark: rng.chance(0.3),
  })
}

test "the order of points and sensors changes no bag's decision or place" (seed: u32) {
  var rng = random.new(seed), in_order = Scan(), shuffled = Scan()
  rig = Rig { seed, dust: 0.004 * rng.float(), spacing: between(edit rng, 12.0, 30.0) }
  frames = rig.frames(odd_stream(edit rng))
  for frame in frames { in_order.add(frame.pose, frame.points) }
  for frame in frames.reversed() {
    var points = copy frame.points
    rng.shuffle(edit points)
    for batch in points.chunks(1 + rng.below(2000)) { shuffled.add(frame.pose, batch) }
  }

  expect inspect_each(in_order).map(bag => (bag.decision, bag.start, bag.end, bag.gap))
    == inspect_each(shuffled).map(bag => (bag.decision, bag.start, bag.end, bag.gap))
}
