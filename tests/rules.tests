// Tries the rules in NOTES.md on random bags, whose true shapes are known.

import bagride { BagReport, Belt, Limits, Point, Pose, Reason, Report, Scan, inspect, inspect_each }
import random { Rng }
import ../core/things { things_in }
import ../made_up { Rig, Solid, placed }
import ./helpers/draws { between, clean_rig }
import ./helpers/scenes { cabin, identity_pose }

fn block(edit rng: Rng, least: [F64; 3], most: [F64; 3]) -> Solid {
  Solid {
    length: between(edit rng, least[0], most[0]),
    width: between(edit rng, least[1], most[1]),
    height: between(edit rng, least[2], most[2]),
    radius: between(edit rng, 0.0, min(least[2] / 2.0, 40.0)),
  }
}

// Puts a bag near the middle of the belt, at any heading.
fn dropped(edit rng: Rng, bag: [Solid]) -> List<Solid> {
  (x, y) = (between(edit rng, -150.0, 150.0), between(edit rng, -30.0, 30.0))
  placed(bag, between(edit rng, 0.0, 360.0), x, y)
}

fn report_on(edit rng: Rng, bag: [Solid]) -> Report {
  inspect(Rig { seed: rng.below(1 << 32) }.scan(dropped(edit rng, bag)))
}

// A block, with up to three other things that may be thin, dark or apart from it.
fn odd_bag(edit rng: Rng) -> List<Solid> {
  var bag: List<Solid> = [block(edit rng, [150.0, 120.0, 60.0], [950.0, 600.0, 520.0])]
  for _ in 0..rng.below(4) {
    bag.push(Solid {
      ..block(edit rng, [20.0, 10.0, 10.0], [500.0, 120.0, 120.0]),
      x: between(edit rng, -400.0, 400.0),
      y: between(edit rng, -250.0, 250.0),
      lift: between(edit rng, 0.0, 200.0),
      degrees: between(edit rng, 0.0, 180.0),
      is_dark: rng.chance(0.3),
    })
  }

  dropped(edit rng, bag)
}

test "the order of points and sensors changes nothing" (seed: u32) {
  var rng = random.new(seed)
  rig = Rig { seed, dust: 0.004 * rng.float(), spacing: between(edit rng, 12.0, 30.0) }
  frames = rig.frames(odd_bag(edit rng))
  var in_order = Scan(), batches = List<(Pose, List<Point>)>()
  for frame in frames {
    in_order.add(frame.pose, frame.points)
    var points = copy frame.points
    rng.shuffle(edit points)
    for batch in points.chunks(1 + rng.below(2000)) { batches.push((frame.pose, copy batch)) }
  }

  var shuffled = Scan()
  rng.shuffle(edit batches)
  for (pose, points) in batches { shuffled.add(pose, points) }

  (a, b) = (inspect(in_order), inspect(shuffled))
  expect a.decision == b.decision
  expect a.measurement?.box == b.measurement?.box
  expect a.measurement?.overall_box == b.measurement?.overall_box
  expect a.measurement?.findings == b.measurement?.findings
}

// A batch is sifted a point at a time, in rows of 16 or on four cores, by its size.
test "nor does the size of the batches, or where in one a point is" {
  (spacing, seed) = each((12.0, 1), (5.0, 2), (5.0, 3))
  var rng = random.new(seed)
  frames = Rig { seed, spacing, dust: 0.001 }.frames(odd_bag(edit rng))
  var whole = Scan()
  for frame in frames { whole.add(frame.pose, frame.points) }

  expected = inspect(whole)
  expect expected.measurement is not none
  for size in [15, 17, 513, 32_767, 32_768, 32_769] {
    var scan = Scan()
    for frame in frames.reversed() {
      var points = copy frame.points
      rng.shuffle(edit points)
      for batch in points.chunks(size) { scan.add(frame.pose, batch) }
    }

    report = inspect(scan)
    expect report.decision == expected.decision
    expect report.measurement?.findings == expected.measurement?.findings
    expect report.measurement?.overall_box == expected.measurement?.overall_box
  }
}

test "the box holds the body's points as they were before rounding" (seed: u32) {
  var rng = random.new(seed)
  (cosine, sine) = (F64(seed).cos(), F64(seed).sin())
  pose = Pose([[cosine, -sine, 0.0], [sine, cosine, 0.0], [0.0, 0.0, 1.0]], [0.3, 0.7, 2000.1])
  points = List.filled_by(3000, _ => Point {
    x: F32(between(edit rng, -150.0, 150.0)),
    y: F32(between(edit rng, -100.0, 100.0)),
    z: F32(between(edit rng, -1805.0, -1800.0)),
  })

  var scan = Scan()
  scan.add(pose, points)
  bag = inspect(scan).measurement else panic("there's a slab")
  expect bag.body.size > 2800

  body = Set.of(bag.body)
  angle = bag.box.heading.degrees().to_radians()
  for point in points.filter(point => body.has(pose.place(point))) {
    x = F64(point.x) * cosine - F64(point.y) * sine + 0.3
    y = F64(point.x) * sine + F64(point.y) * cosine + 0.7
    expect F64(bag.box.along.low) < x * angle.cos() + y * angle.sin() < F64(bag.box.along.high)
    expect F64(bag.box.across.low) < y * angle.cos() - x * angle.sin() < F64(bag.box.across.high)
    expect F64(bag.box.up.low) < F64(point.z) + 2000.1 < F64(bag.box.up.high)
  }
}

// Returns how much longer, wider and taller than the truth a suitcase that rides is measured.
fn suitcase_errors(seed: u32, dust: F64) -> [F64; 3] {
  var rng = random.new(seed)
  suitcase = block(edit rng, [450.0, 300.0, 150.0], [750.0, 500.0, 350.0])
  report = inspect(Rig { seed: rng.below(1 << 32), dust }.scan(dropped(edit rng, [suitcase])))
  expect report.decision.reason == :fits

  size = report.measurement?.findings.body else panic("it rides")
  [
    F64(size.length) - max(suitcase.length, suitcase.width),
    F64(size.width) - min(suitcase.length, suitcase.width),
    F64(size.height) - suitcase.height,
  ]
}

test "an ordinary suitcase rides, and in clean air is measured to within 8 mm" (seed: u32) {
  expect suitcase_errors(seed, 0.0).all(error => 0.0 <= error <= 8.0)
}

test "it rides in dusty air too, where a speck within three cells may count as body" (seed: u32) {
  expect suitcase_errors(seed, 0.0002).all(error => 0.0 <= error <= 38.0)
}

// Has as much noise as its belt's clearance covers.
fn noisy_rig(edit rng: Rng, finest: F64, coarsest: F64) -> Rig {
  belt = Belt {
    length: 1300 + rng.below(600),
    width: 1000 + rng.below(200),
    rail_height: rng.below(200),
    clearance: 1 + rng.below(30),
  }

  Rig {
    belt,
    spacing: between(edit rng, finest, coarsest),
    noise: F64(belt.clearance) / 3.0,
    dust: if rng.chance(0.5) { 0.0 } else { 0.0002 },
    seed: rng.below(1 << 32),
  }
}

test "99 ordinary suitcases in 100 ride, under any noise that the clearance covers" {
  set_time_limit(120s)
  (finest, coarsest) = each((2.7, 5.0), (5.0, 10.0), (10.0, 20.0))
  var rng = random.new(0), riding = 0
  for _ in 0..100 {
    suitcase = block(edit rng, [450.0, 300.0, 150.0], [750.0, 500.0, 350.0])
    scan = noisy_rig(edit rng, finest, coarsest).scan(dropped(edit rng, [suitcase]))
    if inspect(scan).decision.handling is :belt { riding += 1 }
  }

  expect riding >= 99
}

// Noise is still body in a cell that the suitcase partly covers. In the tenth scan, one of the few
// points that pass 1.5 times the clearance may be within three cells.
test "noise makes nothing solid, so 9 suitcases in 10 are measured to a cell and their own noise" {
  set_time_limit(120s)
  var rng = random.new(0), snug_count = 0
  for _ in 0..30 {
    suitcase = block(edit rng, [500.0, 300.0, 150.0], [750.0, 500.0, 350.0])
    rig = Rig { ..noisy_rig(edit rng, 2.7, 3.0), dust: 0.0 }
    bag = inspect(rig.scan(dropped(edit rng, [suitcase]))).measurement else panic("it's solid")
    size = bag.findings.body
    error = max(F64(size.length) - suitcase.length, F64(size.width) - suitcase.width)
    if error <= 10.0 + 2.0 * rig.noise { snug_count += 1 }
  }

  expect snug_count >= 27
}

test "a speck just above the lid is taken for body" {
  expect suitcase_errors(161, 0.0)[2] < 8.0
  expect 8.0 < suitcase_errors(161, 0.0002)[2] < 13.0
}

test "a block that's a millimeter or more oversized doesn't ride" (seed: u32) {
  var rng = random.new(seed)
  base = block(edit rng, [720.0, 150.0, 80.0], [890.0, 450.0, 490.0])
  extra = 1.0 + 300.0 * rng.float().powi(3)
  bag = match rng.below(3) {
    0 => Solid { ..base, length: 900.0 + extra }
    1 => Solid { ..base, width: 700.0 + extra }
    else => Solid { ..base, height: 500.0 + extra }
  }

  expect report_on(edit rng, [bag]).decision.handling == :by_hand
}

// A bag whose wheel brings it to about the longest that may ride.
fn wheeled_bag(edit rng: Rng) -> List<Solid> {
  base = Solid {
    ..block(edit rng, [870.0, 300.0, 200.0], [905.0, 450.0, 350.0]),
    radius: between(edit rng, 0.0, 100.0),
  }

  wheel = Solid { length: 50.0, width: 20.0, height: 50.0, lift: base.radius }
  [base, Solid { ..wheel, x: base.length / 2.0 + between(edit rng, -25.0, 0.0) }]
}

fn expect_all_fits_if_it_rides(scan: Scan) {
  report = inspect(scan)
  if report.decision.handling is :belt {
    box = report.measurement?.box else panic("it rides")
    expect box.grown(scan.spots).dimensions().length <= 900
  }
}

test "in clean air, no bag rides that coarse sensors saw to be oversized" (seed: u32) {
  var rng = random.new(seed)
  bag = wheeled_bag(edit rng)
  rig = Rig { seed, spacing: between(edit rng, 12.0, 30.0), dust: 0.0 }
  expect_all_fits_if_it_rides(rig.scan(dropped(edit rng, bag)))
}

test "nor does it with a close-up of its lid, even one that shows the belt beside it" (seed: u32) {
  set_time_limit(120s)
  var rng = random.new(seed)
  bag = dropped(edit rng, wheeled_bag(edit rng))
  spacing = 12.0 + 18.0 * rng.float().powi(3)
  var scan = Rig { seed, spacing, dust: 0.0 }.scan(bag)

  // It's as long as the flat of the lid, and may be much wider.
  (base, overhang) = (bag[0], between(edit rng, -100.0, 200.0))
  (half_length, half_width) = (base.length / 2.0 - base.radius, base.width / 2.0)
  var points = List<Point>()
  for k in 0..300 * 200 {
    x = half_length * (F64(k % 300) / 150.0 - 1.0)
    y = (half_width + overhang) * (F64(k / 300) / 100.0 - 1.0)
    if half_width - base.radius < y.abs() <= half_width { continue }
    z = if y.abs() > half_width { 0.0 } else { base.height }
    points.push(Point { x: F32(x), y: F32(y), z: F32(z) })
  }

  scan.add(pose_of(base), points)
  expect_all_fits_if_it_rides(scan)
}

// A frame that's turned with a solid, and whose origin is on the belt under its middle.
fn pose_of(solid: Solid) -> Pose {
  (cosine, sine) = (solid.degrees.to_radians().cos(), solid.degrees.to_radians().sin())
  Pose([[cosine, -sine, 0.0], [sine, cosine, 0.0], [0.0, 0.0, 1.0]], [solid.x, solid.y, 0.0])
}

test "under fine sensors, no speck makes a bag look any less seen, wherever it is" (seed: u32) {
  set_time_limit(120s)
  var rng = random.new(seed)
  bag = dropped(edit rng, [block(edit rng, [300.0, 200.0, 60.0], [700.0, 450.0, 495.0])])
  spacing = 5.0 - 2.3 * rng.float().powi(3)
  var scan = Rig { seed, spacing, noise: between(edit rng, 0.0, 2.0), dust: 0.0 }.scan(bag)

  base = bag[0]
  scan.add(
    pose_of(base),
    List.filled_by(1 + rng.below(30), _ => Point {
      x: F32(between(edit rng, -1.0, 1.0) * (base.length / 2.0 + 40.0)),
      y: F32(between(edit rng, -1.0, 1.0) * (base.width / 2.0 + 40.0)),
      z: F32(between(edit rng, 20.0, base.height + 40.0)),
    }),
  )

  report = inspect(scan, Limits { max_reach: rng.below(61) })
  expect report.decision.reason != :partly_unseen
  expect report.measurement is some(found) and found.possible_box == found.overall_box
}

test "a bag that's too long by a thin or a dark end doesn't ride" (seed: u32) {
  var rng = random.new(seed)
  seen = block(edit rng, [400.0, 250.0, 100.0], [890.0, 400.0, 300.0])

  // A dark end has to be wider than the gaps between rays that are filled in.
  length = 950.0 - seen.length + 300.0 * rng.float().powi(3)
  dark = Solid {
    ..seen,
    length: length + 50.0,
    x: (seen.length + length - 50.0) / 2.0,
    is_dark: true,
  }

  thin = Solid { ..dark, width: 15.0, height: 15.0, radius: 7.0, lift: 50.0, is_dark: false }
  expect report_on(edit rng, [seen, if rng.chance(0.5) { dark } else { thin }]).decision.handling
    != :belt
}

test "nor does one with a dark part that only just touches it, however round that is" (seed: u32) {
  var rng = random.new(seed)
  seen = block(edit rng, [400.0, 250.0, 150.0], [650.0, 400.0, 350.0])
  diameter = between(edit rng, 150.0, min(2.0 * seen.height, 450.0))
  dark = Solid {
    length: diameter,
    width: max(diameter, between(edit rng, 0.0, 450.0)),
    height: diameter,
    radius: diameter / 2.0 * (1.0 - rng.float().powi(3)),
    x: (seen.length + diameter) / 2.0,
    is_dark: true,
  }

  expect report_on(edit rng, placed([seen, dark], 0.0, x: -diameter / 2.0)).decision.handling
    == :by_hand
}

test "nor does one with a thin end, when a fine sensor adds a close-up of its lid" (seed: u32) {
  var rng = random.new(seed)
  seen = block(edit rng, [400.0, 250.0, 100.0], [890.0, 400.0, 300.0])
  length = 950.0 - seen.length + 300.0 * rng.float().powi(3)
  x = (seen.length + length - 50.0) / 2.0
  rod = Solid { length: length + 50.0, width: 15.0, height: 15.0, radius: 7.0, x, lift: 50.0 }
  bag = dropped(edit rng, [seen, rod])
  var scan = Rig { seed }.scan(bag)

  pose =
    Pose([[1.0, 0.0, 0.0], [0.0, 1.0, 0.0], [0.0, 0.0, 1.0]], [bag[0].x, bag[0].y, seen.height])
  scan.add(pose, List.filled_by(200_000, k => Point {
    x: F32(k % 99 - 49),
    y: F32(k % 97 - 48),
    z: -0.1,
  }))

  expect inspect(scan).decision.handling != :belt
}

test "a ball or a roll doesn't ride" (seed: u32) {
  var rng = random.new(seed)
  diameter = between(edit rng, 150.0, 490.0)
  length = max(diameter, between(edit rng, 0.0, 850.0))
  roll = Solid { length, width: diameter, height: diameter, radius: diameter / 2.0 }
  expect report_on(edit rng, [roll]).decision.handling != :belt
}

test "a bag that trails 10 cm of strap or more doesn't ride" (seed: u32) {
  var rng = random.new(seed)
  suitcase = block(edit rng, [450.0, 300.0, 150.0], [700.0, 450.0, 350.0])
  trailing = between(edit rng, 100.0, 400.0)
  strap = Solid {
    length: trailing + 50.0,
    width: between(edit rng, 15.0, 50.0),
    height: 10.0,
    x: (suitcase.length + trailing - 50.0) / 2.0,
    y: between(edit rng, -100.0, 100.0),
  }

  expect report_on(edit rng, [suitcase, strap]).decision.handling != :belt
}

// A suitcase, or a roll whose side faces along x.
fn suitcase_or_roll(edit rng: Rng) -> Solid {
  if rng.chance(0.7) {
    return block(edit rng, [450.0, 300.0, 150.0], [650.0, 450.0, 350.0])
  }

  diameter = between(edit rng, 150.0, 300.0)
  Solid { length: diameter, width: 500.0, height: diameter, radius: diameter / 2.0 }
}

test "nor does one that trails 10 cm of anything flat, however wide it is" (seed: u32) {
  set_time_limit(120s)
  var rng = random.new(seed)
  rig = Rig { seed, spacing: between(edit rng, 4.0, 12.0), noise: between(edit rng, 0.0, 2.0) }
  body = suitcase_or_roll(edit rng)
  length = body.length / 2.0 + 100.0 + 200.0 * rng.float().powi(3)
  flat = Solid {
    length,
    width: 15.0 + 285.0 * rng.float().powi(2),
    height: between(edit rng, 8.0, 20.0),
    x: length / 2.0,
  }

  expect inspect(rig.scan(dropped(edit rng, [body, flat]))).decision.handling != :belt
}

test "under fine sensors, 10 cm of strap doesn't ride at any height above the belt" (seed: u32) {
  set_time_limit(120s)
  var rng = random.new(seed)
  rig = Rig { seed, spacing: between(edit rng, 2.7, 5.0), noise: between(edit rng, 0.0, 2.0) }
  suitcase = block(edit rng, [450.0, 300.0, 150.0], [700.0, 450.0, 350.0])
  trailing = 100.0 + 300.0 * rng.float().powi(3)
  strap = Solid {
    length: trailing + 50.0,
    width: 50.0 - 35.0 * rng.float().powi(2),
    height: 12.0,
    x: (suitcase.length + trailing - 50.0) / 2.0,
    y: between(edit rng, -100.0, 100.0),
    lift: between(edit rng, 0.0, suitcase.height - 12.0),
  }

  expect inspect(rig.scan(dropped(edit rng, [suitcase, strap]))).decision.handling != :belt
}

// A part that sticks out this far from a block, at any height. It's on an end or a side, or
// with some chance points out of a corner.
fn part_on(edit rng: Rng, base: Solid, width: F64, trailing: F64, at_corner: F64 = 0.2) -> Solid {
  height = 12.0 + (base.height - 12.0) * rng.float().powi(3)
  lift = between(edit rng, 0.0, base.height - height)
  part = Solid { length: trailing + 120.0, width, height, lift, x: (trailing - 120.0) / 2.0 }
  (x, y, side) = (base.length / 2.0, base.width / 2.0, between(edit rng, -1.0, 1.0))
  cut = 0.293 * base.radius
  if rng.chance(at_corner) { return placed([part], 45.0, x - cut, y - cut)[0] }
  if rng.chance(0.5) { return placed([part], 0.0, x, side * (y - width / 2.0))[0] }
  placed([part], 90.0, side * (x - width / 2.0), y)[0]
}

// It's at least 300 mm wide, and would still be small enough with 200 mm more on any side.
fn wide_bag(edit rng: Rng) -> Solid {
  Solid {
    length: between(edit rng, 300.0, 600.0),
    width: 300.0 + 150.0 * rng.float().powi(3),
    height: between(edit rng, 160.0, 350.0),
    radius: between(edit rng, 0.0, 80.0),
  }
}

// Splits a part into several that run side by side, and span as much as it did. The gaps between
// them add up to `gaps`.
fn split(part: Solid, gaps: F64, count: Size = 2) -> List<Solid> {
  width = (part.width - gaps) / F64(count)
  strips = List.filled_by(count, k => Solid {
    ..part,
    width,
    x: 0.0,
    y: (F64(k) / F64(count - 1) - 0.5) * (part.width - width),
    degrees: 0.0,
  })

  placed(strips, part.degrees, part.x, part.y)
}

test "a wide bag that trails 20 cm of one strap or two, up to 120 mm wide in all, doesn't ride" (
  seed: u32,
) {
  set_time_limit(120s)
  var rng = random.new(seed)
  base = wide_bag(edit rng)
  width = 120.0 - 90.0 * rng.float().powi(2)
  strap = part_on(edit rng, base, width, 200.0 + 100.0 * rng.float().powi(3))
  straps = split(strap, if rng.chance(0.3) { 0.5 * width * rng.float() } else { 0.0 })
  spacing = 2.7 + 17.3 * rng.float().powi(2)
  rig = if rng.chance(0.3) {
    noisy_rig(edit rng, spacing, spacing)
  } else {
    Rig { seed, spacing, noise: between(edit rng, 0.0, 2.0), dust: 0.002 * rng.float().powi(2) }
  }

  // A strap that's lower than the clearance is past what README.md says can be seen.
  lift = max(strap.lift, F64(rig.belt.clearance))
  bag = [base] + straps.map(each_strap => Solid { ..each_strap, lift })
  expect inspect(rig.scan(dropped(edit rng, bag))).decision.handling != :belt
}

test "nor does one with two to four that add up to that, and span up to 200 mm" (seed: u32) {
  set_time_limit(120s)
  var rng = random.new(seed)
  base = wide_bag(edit rng)
  (span, total) = (200.0 - 80.0 * rng.float().powi(2), 120.0 - 70.0 * rng.float().powi(2))
  part = part_on(edit rng, base, span, 200.0 + 100.0 * rng.float().powi(3))
  straps = split(Solid { ..part, lift: max(part.lift, 6.0) }, span - total, 2 + rng.below(3))
  spacing = 4.0 + 16.0 * rng.float().powi(2)
  rig = Rig { seed, spacing, noise: between(edit rng, 0.0, 2.0), dust: 0.002 * rng.float().powi(2) }
  expect inspect(rig.scan(dropped(edit rng, [base] + straps))).decision.handling != :belt
}

test "a black label or handle on a lid doesn't make the rest of the bag a strap" (seed: u32) {
  set_time_limit(120s)
  var rng = random.new(seed)
  base = block(edit rng, [500.0, 380.0, 150.0], [750.0, 480.0, 300.0])
  label = Solid {
    length: between(edit rng, 30.0, 120.0),
    width: between(edit rng, 30.0, 60.0),
    height: 2.0,
    x: between(edit rng, -0.35, 0.35) * base.length,
    y: between(edit rng, -0.4, 0.4) * base.width,
    lift: base.height,
    is_dark: true,
  }

  rig = Rig { seed, spacing: between(edit rng, 5.0, 12.0), dust: 0.0 }
  expect inspect(rig.scan(dropped(edit rng, [base, label]))).decision.reason == :fits
}

test "a pocket that sticks out 50 mm isn't a strap, and nor is a longer part that's 260 mm wide" (
  seed: u32,
) {
  set_time_limit(120s)
  var rng = random.new(seed)
  base = Solid { ..wide_bag(edit rng), radius: between(edit rng, 0.0, 40.0) }
  part = if rng.chance(0.6) {
    // Across a corner, its own corners would stick out farther.
    trailing = 50.0 - 30.0 * rng.float().powi(3)
    part_on(edit rng, base, between(edit rng, 60.0, 200.0), trailing, at_corner: 0.0)
  } else {
    part_on(edit rng, base, 260.0 + 40.0 * rng.float().powi(3), between(edit rng, 50.0, 200.0))
  }

  // What lies flat on the belt is a straggler at any width.
  bag = [base, Solid { ..part, lift: max(part.lift, 30.0) }]
  rig = Rig { seed, spacing: between(edit rng, 4.0, 12.0), dust: 0.0 }
  expect inspect(rig.scan(dropped(edit rng, bag))).decision.reason != :straggler
}

test "nor is a narrow part of a bag that's itself narrow" (seed: u32) {
  set_time_limit(120s)
  var rng = random.new(seed)
  base = Solid { ..wide_bag(edit rng), width: 220.0 - 60.0 * rng.float().powi(2), radius: 20.0 }
  part = part_on(edit rng, base, between(edit rng, 100.0, 120.0), between(edit rng, 50.0, 200.0))
  bag = [base, Solid { ..part, lift: max(part.lift, 30.0) }]
  rig = Rig { seed, spacing: between(edit rng, 4.0, 8.0), dust: 0.0 }
  expect inspect(rig.scan(dropped(edit rng, bag))).decision.reason != :straggler
}

test "no noise lets a strap or an oversized bag ride, even if the clearance is too small" (
  seed: u32,
) {
  set_time_limit(120s)
  var rng = random.new(seed)
  covered = noisy_rig(edit rng, 2.7, 12.0)
  rig = Rig { ..covered, noise: covered.noise * between(edit rng, 0.5, 2.0) }
  suitcase = block(edit rng, [450.0, 300.0, 150.0], [700.0, 450.0, 350.0])

  // The wider a strap is, the more of its root counts as body. One that's no higher than the noise
  // is past what README.md says can be seen.
  width = between(edit rng, 15.0, 50.0)
  trailing = 80.0 + width + 300.0 * rng.float().powi(3)
  strap = Solid {
    length: trailing + 50.0,
    width,
    height: max(F64(rig.belt.clearance), 3.0 * rig.noise) * between(edit rng, 1.2, 2.0),
    x: (suitcase.length + trailing - 50.0) / 2.0,
    y: between(edit rng, -100.0, 100.0),
  }

  bag: List<Solid> = if rng.chance(0.8) {
    [suitcase, strap]
  } else {
    [Solid { ..suitcase, length: 901.0 }]
  }

  expect inspect(rig.scan(dropped(edit rng, bag))).decision.handling != :belt
}

test "any points on any belt get a report" (belt: Belt, points: List<Point>, seed: u32) {
  var rng = random.new(seed), scan = Scan(belt)
  pose = identity_pose()
  scan.add(pose, points)

  // A lump in a corner of the scanned space.
  (x, y) = (F64(belt.length) / 2.0, F64(belt.width) / 2.0 + F64(belt.rail_width))
  side = if rng.chance(0.5) { 1.0 } else { -1.0 }
  scan.add(pose, List.filled_by(1000, _ => Point {
    x: F32(side * between(edit rng, x - 120.0, x + 5.0)),
    y: F32(side * between(edit rng, y - 120.0, y + 5.0)),
    z: F32(between(edit rng, F64(belt.ceiling) - 50.0, F64(belt.ceiling))),
  }))

  expect inspect(scan).decision.handling == :by_hand
}

fn dusty_roll_is_round(seed: u32) -> Bool {
  var rng = random.new(seed)
  diameter = between(edit rng, 150.0, 300.0)
  roll = Solid { length: 800.0, width: diameter, height: diameter, radius: diameter / 2.0 }
  scan = Rig { seed, dust: 0.005 }.scan(dropped(edit rng, [roll]))
  inspect(scan).measurement?.findings.roundness is some(roundness) and roundness > 65
}

test "dust doesn't make a roll look square" (seed: u32) { expect dusty_roll_is_round(seed) }

expect dusty_roll_is_round(133)  // This has a speck on its shoulder.

test "a ball or a roll doesn't ride, whatever the sensors, their noise and the dust" (seed: u32) {
  set_time_limit(120s)
  var rng = random.new(seed)
  diameter = 150.0 + 300.0 * rng.float().powi(3)
  length = max(diameter, between(edit rng, 0.0, 800.0))
  roll = Solid { length, width: diameter, height: diameter, radius: diameter / 2.0 }
  rig = Rig {
    seed,
    spacing: 2.7 + 17.3 * rng.float().powi(4),
    noise: between(edit rng, 0.0, 2.0),
    dust: between(edit rng, 0.0, 0.004),
  }

  // The limit on specks would hide what the thickest dust does to the shape.
  limits = Limits { max_speck_percent: 100 }
  expect inspect(rig.scan(dropped(edit rng, [roll])), limits).decision.handling != :belt
}

// Bag by bag.

// Up to four things of any kind, which may be at an end or overlap.
fn odd_stream(edit rng: Rng) -> List<Solid> {
  List.filled_by(rng.below(5), _ => Solid {
    ..block(edit rng, [20.0, 20.0, 10.0], [400.0, 400.0, 300.0]),
    x: between(edit rng, -900.0, 900.0),
    y: between(edit rng, -300.0, 300.0),
    degrees: between(edit rng, 0.0, 180.0),
    is_dark: rng.chance(0.3),
  })
}

test "the order of points and sensors changes no bag's decision or place" (seed: u32) {
  var rng = random.new(seed), in_order = Scan(), shuffled = Scan()
  rig = Rig { seed, dust: 0.004 * rng.float(), spacing: between(edit rng, 12.0, 30.0) }
  frames = rig.frames(odd_stream(edit rng))
  for frame in frames { in_order.add(frame.pose, frame.points) }
  for frame in frames.reversed() {
    var points = copy frame.points
    rng.shuffle(edit points)
    for batch in points.chunks(1 + rng.below(2000)) { shuffled.add(frame.pose, batch) }
  }

  expect inspect_each(in_order).map(bag => (bag.decision, bag.start, bag.end, bag.gap))
    == inspect_each(shuffled).map(bag => (bag.decision, bag.start, bag.end, bag.gap))
}

fn expect_same_report_either_way(seed: u32) {
  var rng = random.new(seed)
  rig = Rig { seed, dust: 0.002 * rng.float().powi(2), spacing: between(edit rng, 8.0, 20.0) }
  scan = rig.scan(odd_bag(edit rng))
  if inspect_each(scan) is [bag] and -780 <= bag.start and bag.end <= 780 {
    (own, whole) = (Report { decision: bag.decision, measurement: bag.measurement }, inspect(scan))
    expect own == whole or things_in(scan).any(thing => thing.kind is :large_patch)

    // A black case only makes a difference by being unseen.
    expect own.measurement?.body == whole.measurement?.body
    expect own.measurement?.overall_box == whole.measurement?.overall_box
    expect own.measurement?.findings.seen_percent is some(percent)
      and whole.measurement?.findings.seen_percent is some(more)
      and percent <= more
    expect own.decision == whole.decision or own.decision.reason is :partly_unseen | :cut_off
  }
}

test "one bag that's clear of both ends gets the same report either way" (seed: u32) {
  expect_same_report_either_way(seed)
}

test "unless there's a black case far to its side" { expect_same_report_either_way(88_473_901) }

// A block with sharp edges that's lit or dark, with one end at this x. `way` is 1 if it's ahead.
fn block_from(edit rng: Rng, x: F64, way: F64) -> Solid {
  solid = block(edit rng, [260.0, 200.0, 60.0], [350.0, 450.0, 250.0])
  y = between(edit rng, -200.0, 200.0)
  Solid { ..solid, radius: 0.0, x: x + way * solid.length / 2.0, y, is_dark: rng.chance(0.4) }
}

fn pair_apart(edit rng: Rng, gap: F64) -> List<Solid> {
  x = between(edit rng, -30.0, 30.0)
  [block_from(edit rng, x + gap / 2.0, 1.0), block_from(edit rng, x - gap / 2.0, -1.0)]
}

fn short_belt(edit rng: Rng) -> Belt { Belt { length: 1300 + rng.below(100) } }

test "a black case doesn't ride along with a bag, however far to the side it is" (seed: u32) {
  set_time_limit(120s)
  var rng = random.new(seed)
  (way, x) = (if rng.chance(0.5) { 1.0 } else { -1.0 }, between(edit rng, -200.0, 200.0))
  lit = Solid { ..block(edit rng, [450.0, 300.0, 150.0], [600.0, 400.0, 300.0]), y: way * -280.0 }
  black = block(edit rng, [200.0, 200.0, 80.0], [400.0, 300.0, 300.0])
  y = way * between(edit rng, 80.0, 340.0)
  scan =
    clean_rig(edit rng, short_belt(edit rng)).scan([lit, Solid { ..black, x, y, is_dark: true }])
  expect inspect_each(scan).map(bag => bag.decision.handling) == [:by_hand]
}

test "a strip of 130 mm divides two bags, lit or dark" (seed: u32) {
  set_time_limit(120s)
  var rng = random.new(seed), pair = pair_apart(edit rng, 130.0)
  rig = clean_rig(edit rng, short_belt(edit rng))

  // If rays can miss a whole cell, a dark block's patch may reach past it by their spacing.
  if rig.spacing > 12.0 {
    for edit solid in pair {
      if solid.is_dark { solid.length -= 2.0 * rig.spacing }
    }
  }

  expect inspect_each(rig.scan(pair)).size == 2
}

test "one under 100 mm doesn't" (seed: u32) {
  set_time_limit(120s)
  var rng = random.new(seed), pair = pair_apart(edit rng, 99.9)

  // A dark block's patch is in whole cells, so it may fall short by one, and by the belt's noise.
  for edit solid in pair {
    if solid.is_dark { solid.length += 2.0 * 12.0 }
  }

  expect inspect_each(clean_rig(edit rng, short_belt(edit rng)).scan(pair)).size == 1
}

test "no bag rides that's really under 295 mm behind another, lit or dark" (seed: u32) {
  set_time_limit(120s)
  var rng = random.new(seed)
  pair = pair_apart(edit rng, 295.0 - 165.0 * rng.float().powi(3))
  reports = inspect_each(clean_rig(edit rng, short_belt(edit rng), coarsest: 12.0).scan(pair))
  expect reports.size == 2 and reports[1].decision.handling != :belt
}

test "as a good bag passes, it's arriving, then rides, and then is leaving" {
  set_time_limit(120s)
  rig = each(Rig {}, Rig { spacing: 20.0, belt: Belt { length: 1601, width: 1001 } })
  var reasons = List<Reason>()
  for x in -1040..=1040 by 4 {
    case = Solid { ..cabin, height: 300.0, x: F64(x) }
    reports = inspect_each(Rig { ..rig, seed: x }.scan([case]))
    expect reports.size == 1
    reasons.push(reports[0].decision.reason)
  }

  expect Set.of(reasons).keys() == [:arriving, :fits, :leaving] and reasons.last() == :leaving
}

// Puts a bag in the middle of a long belt, between two suitcases, and returns the three reports.
fn reports_between_others(edit rng: Rng, bag: [Solid], rig: Rig) -> List<BagReport> {
  others = [1.0, -1.0].map(way => Solid {
    ..block(edit rng, [450.0, 300.0, 150.0], [600.0, 450.0, 350.0]),
    x: way * 1150.0,
  })

  long_rig = Rig { ..rig, belt: Belt { ..rig.belt, length: 3200 } }
  inspect_each(long_rig.scan(others + placed(bag, between(edit rng, 0.0, 360.0))))
}

test "99 ordinary suitcases in 100 ride in a stream too, under any noise that's covered" {
  set_time_limit(120s)
  (finest, coarsest) = each((2.7, 5.0), (5.0, 10.0), (10.0, 20.0))
  var rng = random.new(0), riding = 0
  for _ in 0..34 {
    suitcase = block(edit rng, [450.0, 300.0, 150.0], [750.0, 500.0, 350.0])
    reports = reports_between_others(edit rng, [suitcase], noisy_rig(edit rng, finest, coarsest))
    riding += reports.count(report => report.decision.handling is :belt)
  }

  expect riding >= 101
}

test "an oversized, round, trailing or partly dark bag doesn't ride in a stream" (seed: u32) {
  set_time_limit(120s)
  var rng = random.new(seed)
  base = block(edit rng, [400.0, 300.0, 150.0], [500.0, 450.0, 350.0])
  end = Solid { ..base, length: 300.0, x: base.length / 2.0, radius: 0.0 }
  bag: List<Solid> = match rng.below(4) {
    0 => [Solid { ..base, length: 913.0 }]  // That is too long by more than the rays are apart.
    1 => [Solid { ..base, width: base.height, radius: base.height / 2.0 }]
    2 => [base, Solid { ..end, width: between(edit rng, 15.0, 200.0), height: 12.0 }]
    else => [base, Solid { ..end, is_dark: true }]
  }

  reports = reports_between_others(edit rng, bag, Rig { seed })
  expect reports.size == 3 and reports[1].decision.handling != :belt
}

test "any points on any belt get reports that are apart" (belt: Belt, odd: List<Point>, seed: u32) {
  var rng = random.new(seed), scan = Scan(belt)
  pose = identity_pose()
  scan.add(pose, odd)

  // The belt is seen right across, in a few bands.
  for _ in 0..rng.below(4) {
    (x, rows) = (rng.below(belt.length) - belt.length / 2, belt.width / 20 + 55)
    scan.add(pose, List.filled_by(8 * rows, k => Point {
      x: F32(x + k % 8 * 20),
      y: F32((k / 8 - rows / 2) * 20),
      z: 0.0,
    }))
  }

  reports = inspect_each(scan)
  expect reports.all(bag => bag.start < bag.end and bag.decision.handling != :belt)
  expect reports.filter_map(bag => bag.gap).all(gap => gap >= 100)
}
