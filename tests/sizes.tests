// Tries how closely bags are measured, and that oversized ones don't ride.

import bagride { Point, Pose, Scan, inspect }
import random { Rng }
import ../made_up { Rig, Solid }
import ./helpers/draws { any_block, between, dropped, report_on_dropped }
import ./helpers/scenes { pose_of }

test "the box holds the body's points as they were before rounding" (seed: u32) {
  var rng = random.new(seed)
  (cosine, sine) = (F64(seed).cos(), F64(seed).sin())
  pose = Pose([[cosine, -sine, 0.0], [sine, cosine, 0.0], [0.0, 0.0, 1.0]], [0.3, 0.7, 2000.1])
  points = List.filled_by(3000, _ => Point {
    x: F32(between(edit rng, -150.0, 150.0)),
    y: F32(between(edit rng, -100.0, 100.0)),
    z: F32(between(edit rng, -1805.0, -1800.0)),
  })

  var scan = Scan()
  scan.add(pose, points)
  bag = inspect(scan).measurement else panic("there's a slab")
  expect bag.body.size > 2800

  body = Set.of(bag.body)
  angle = bag.box.heading.degrees().to_radians()
  for point in points.filter(point => body.has(pose.place(point))) {
    x = F64(point.x) * cosine - F64(point.y) * sine + 0.3
    y = F64(point.x) * sine + F64(point.y) * cosine + 0.7
    expect F64(bag.box.along.low) < x * angle.cos() + y * angle.sin() < F64(bag.box.along.high)
    expect F64(bag.box.across.low) < y * angle.cos() - x * angle.sin() < F64(bag.box.across.high)
    expect F64(bag.box.up.low) < F64(point.z) + 2000.1 < F64(bag.box.up.high)
  }
}

// Returns how much longer, wider and taller than the truth a suitcase that rides is measured.
fn suitcase_errors(seed: u32, dust: F64) -> [F64; 3] {
  var rng = random.new(seed)
  suitcase = any_block(edit rng, [450.0, 300.0, 150.0], [750.0, 500.0, 350.0])
  report = inspect(Rig { seed: rng.below(1 << 32), dust }.scan(dropped(edit rng, [suitcase])))
  expect report.decision.reason == :fits

  size = report.measurement?.findings.body else panic("it rides")
  [
    F64(size.length) - max(suitcase.length, suitcase.width),
    F64(size.width) - min(suitcase.length, suitcase.width),
    F64(size.height) - suitcase.height,
  ]
}

test "an ordinary suitcase rides, and in clean air is measured to within 8 mm" (seed: u32) {
  expect suitcase_errors(seed, 0.0).all(error => 0.0 <= error <= 8.0)
}

test "an ordinary suitcase rides in dust, where a speck within three cells may count as body" (
  seed: u32,
) {
  expect suitcase_errors(seed, 0.0002).all(error => 0.0 <= error <= 38.0)
}

test "a speck just above the lid is taken for body" {
  expect suitcase_errors(161, 0.0)[2] < 8.0
  expect 8.0 < suitcase_errors(161, 0.0002)[2] < 13.0
}

test "a block that's a millimeter or more oversized doesn't ride" (seed: u32) {
  var rng = random.new(seed)
  base = any_block(edit rng, [720.0, 150.0, 80.0], [890.0, 450.0, 490.0])
  extra = 1.0 + 300.0 * rng.float().powi(3)
  bag = match rng.below(3) {
    0 => Solid { ..base, length: 900.0 + extra }
    1 => Solid { ..base, width: 700.0 + extra }
    else => Solid { ..base, height: 500.0 + extra }
  }

  expect report_on_dropped(edit rng, [bag]).decision.handling == :by_hand
}

// A bag whose wheel brings it to about the longest that may ride.
fn wheeled_bag(edit rng: Rng) -> List<Solid> {
  base = Solid {
    ..any_block(edit rng, [870.0, 300.0, 200.0], [905.0, 450.0, 350.0]),
    radius: between(edit rng, 0.0, 100.0),
  }

  wheel = Solid { length: 50.0, width: 20.0, height: 50.0, lift: base.radius }
  [base, Solid { ..wheel, x: base.length / 2.0 + between(edit rng, -25.0, 0.0) }]
}

fn expect_all_fits_if_it_rides(scan: Scan) {
  report = inspect(scan)
  if report.decision.handling is :belt {
    box = report.measurement?.box else panic("it rides")
    expect box.grown(scan.spots).dimensions().length <= 900
  }
}

test "in clean air, no bag rides that coarse sensors saw to be oversized" (seed: u32) {
  var rng = random.new(seed)
  bag = wheeled_bag(edit rng)
  rig = Rig { seed, spacing: between(edit rng, 12.0, 30.0), dust: 0.0 }
  expect_all_fits_if_it_rides(rig.scan(dropped(edit rng, bag)))
}

test "no close-up of its lid lets a bag ride that coarse sensors saw to be oversized" (seed: u32) {
  set_time_limit(120s)
  var rng = random.new(seed)
  bag = dropped(edit rng, wheeled_bag(edit rng))
  spacing = 12.0 + 18.0 * rng.float().powi(3)
  var scan = Rig { seed, spacing, dust: 0.0 }.scan(bag)

  // It's as long as the flat of the lid, and may be much wider.
  (base, overhang) = (bag[0], between(edit rng, -100.0, 200.0))
  (half_length, half_width) = (base.length / 2.0 - base.radius, base.width / 2.0)
  var points = List<Point>()
  for k in 0..300 * 200 {
    x = half_length * (F64(k % 300) / 150.0 - 1.0)
    y = (half_width + overhang) * (F64(k / 300) / 100.0 - 1.0)
    if half_width - base.radius < y.abs() <= half_width { continue }
    z = if y.abs() > half_width { 0.0 } else { base.height }
    points.push(Point { x: F32(x), y: F32(y), z: F32(z) })
  }

  scan.add(pose_of(base), points)
  expect_all_fits_if_it_rides(scan)
}

test "a bag that's too long by a thin or a dark end doesn't ride" (seed: u32) {
  var rng = random.new(seed)
  seen = any_block(edit rng, [400.0, 250.0, 100.0], [890.0, 400.0, 300.0])

  // A dark end has to be wider than the gaps between rays that are filled in.
  length = 950.0 - seen.length + 300.0 * rng.float().powi(3)
  dark = Solid {
    ..seen,
    length: length + 50.0,
    x: (seen.length + length - 50.0) / 2.0,
    is_dark: true,
  }

  thin = Solid { ..dark, width: 15.0, height: 15.0, radius: 7.0, lift: 50.0, is_dark: false }
  expect report_on_dropped(edit rng, [
    seen,
    if rng.chance(0.5) { dark } else { thin },
  ]).decision.handling != :belt
}

test "no close-up of its lid lets a bag ride that's too long by a thin end" (seed: u32) {
  var rng = random.new(seed)
  seen = any_block(edit rng, [400.0, 250.0, 100.0], [890.0, 400.0, 300.0])
  length = 950.0 - seen.length + 300.0 * rng.float().powi(3)
  x = (seen.length + length - 50.0) / 2.0
  rod = Solid { length: length + 50.0, width: 15.0, height: 15.0, radius: 7.0, x, lift: 50.0 }
  bag = dropped(edit rng, [seen, rod])
  var scan = Rig { seed }.scan(bag)

  pose =
    Pose([[1.0, 0.0, 0.0], [0.0, 1.0, 0.0], [0.0, 0.0, 1.0]], [bag[0].x, bag[0].y, seen.height])
  scan.add(pose, List.filled_by(200_000, k => Point {
    x: F32(k % 99 - 49),
    y: F32(k % 97 - 48),
    z: -0.1,
  }))

  expect inspect(scan).decision.handling != :belt
}
