// Tries the rules in NOTES.md on random bags, whose true shapes are known.

import bagride { BagReport, Belt, Limits, Point, Pose, Reason, Report, Scan, inspect, inspect_each }
import random { Rng }
import ../core/things { things_in }
import ../made_up { Rig, Solid, placed }
import ./helpers/draws {
  any_block, between, clean_rig, dropped, noisy_rig, odd_bag, report_on_dropped,
}
import ./helpers/scenes { cabin, identity_pose }

test "the order of points and sensors changes nothing" (seed: u32) {
  var rng = random.new(seed)
  rig = Rig { seed, dust: 0.004 * rng.float(), spacing: between(edit rng, 12.0, 30.0) }
  frames = rig.frames(odd_bag(edit rng))
  var in_order = Scan(), batches = List<(Pose, List<Point>)>()
  for frame in frames {
    in_order.add(frame.pose, frame.points)
    var points = copy frame.points
    rng.shuffle(edit points)
    for batch in points.chunks(1 + rng.below(2000)) { batches.push((frame.pose, copy batch)) }
  }

  var shuffled = Scan()
  rng.shuffle(edit batches)
  for (pose, points) in batches { shuffled.add(pose, points) }

  (a, b) = (inspect(in_order), inspect(shuffled))
  expect a.decision == b.decision
  expect a.measurement?.box == b.measurement?.box
  expect a.measurement?.overall_box == b.measurement?.overall_box
  expect a.measurement?.findings == b.measurement?.findings
}

// A batch is sifted a point at a time, in rows of 16 or on four cores, by its size.
test "nor does the size of the batches, or where in one a point is" {
  (spacing, seed) = each((12.0, 1), (5.0, 2), (5.0, 3))
  var rng = random.new(seed)
  frames = Rig { seed, spacing, dust: 0.001 }.frames(odd_bag(edit rng))
  var whole = Scan()
  for frame in frames { whole.add(frame.pose, frame.points) }

  expected = inspect(whole)
  expect expected.measurement is not none
  for size in [15, 17, 513, 32_767, 32_768, 32_769] {
    var scan = Scan()
    for frame in frames.reversed() {
      var points = copy frame.points
      rng.shuffle(edit points)
      for batch in points.chunks(size) { scan.add(frame.pose, batch) }
    }

    report = inspect(scan)
    expect report.decision == expected.decision
    expect report.measurement?.findings == expected.measurement?.findings
    expect report.measurement?.overall_box == expected.measurement?.overall_box
  }
}

test "the box holds the body's points as they were before rounding" (seed: u32) {
  var rng = random.new(seed)
  (cosine, sine) = (F64(seed).cos(), F64(seed).sin())
  pose = Pose([[cosine, -sine, 0.0], [sine, cosine, 0.0], [0.0, 0.0, 1.0]], [0.3, 0.7, 2000.1])
  points = List.filled_by(3000, _ => Point {
    x: F32(between(edit rng, -150.0, 150.0)),
    y: F32(between(edit rng, -100.0, 100.0)),
    z: F32(between(edit rng, -1805.0, -1800.0)),
  })

  var scan = Scan()
  scan.add(pose, points)
  bag = inspect(scan).measurement else panic("there's a slab")
  expect bag.body.size > 2800

  body = Set.of(bag.body)
  angle = bag.box.heading.degrees().to_radians()
  for point in points.filter(point => body.has(pose.place(point))) {
    x = F64(point.x) * cosine - F64(point.y) * sine + 0.3
    y = F64(point.x) * sine + F64(point.y) * cosine + 0.7
    expect F64(bag.box.along.low) < x * angle.cos() + y * angle.sin() < F64(bag.box.along.high)
    expect F64(bag.box.across.low) < y * angle.cos() - x * angle.sin() < F64(bag.box.across.high)
    expect F64(bag.box.up.low) < F64(point.z) + 2000.1 < F64(bag.box.up.high)
  }
}

// Returns how much longer, wider and taller than the truth a suitcase that rides is measured.
fn suitcase_errors(seed: u32, dust: F64) -> [F64; 3] {
  var rng = random.new(seed)
  suitcase = any_block(edit rng, [450.0, 300.0, 150.0], [750.0, 500.0, 350.0])
  report = inspect(Rig { seed: rng.below(1 << 32), dust }.scan(dropped(edit rng, [suitcase])))
  expect report.decision.reason == :fits

  size = report.measurement?.findings.body else panic("it rides")
  [
    F64(size.length) - max(suitcase.length, suitcase.width),
    F64(size.width) - min(suitcase.length, suitcase.width),
    F64(size.height) - suitcase.height,
  ]
}

test "an ordinary suitcase rides, and in clean air is measured to within 8 mm" (seed: u32) {
  expect suitcase_errors(seed, 0.0).all(error => 0.0 <= error <= 8.0)
}

test "it rides in dusty air too, where a speck within three cells may count as body" (seed: u32) {
  expect suitcase_errors(seed, 0.0002).all(error => 0.0 <= error <= 38.0)
}

test "a speck just above the lid is taken for body" {
  expect suitcase_errors(161, 0.0)[2] < 8.0
  expect 8.0 < suitcase_errors(161, 0.0002)[2] < 13.0
}

test "a block that's a millimeter or more oversized doesn't ride" (seed: u32) {
  var rng = random.new(seed)
  base = any_block(edit rng, [720.0, 150.0, 80.0], [890.0, 450.0, 490.0])
  extra = 1.0 + 300.0 * rng.float().powi(3)
  bag = match rng.below(3) {
    0 => Solid { ..base, length: 900.0 + extra }
    1 => Solid { ..base, width: 700.0 + extra }
    else => Solid { ..base, height: 500.0 + extra }
  }

  expect report_on_dropped(edit rng, [bag]).decision.handling == :by_hand
}

// A bag whose wheel brings it to about the longest that may ride.
fn wheeled_bag(edit rng: Rng) -> List<Solid> {
  base = Solid {
    ..any_block(edit rng, [870.0, 300.0, 200.0], [905.0, 450.0, 350.0]),
    radius: between(edit rng, 0.0, 100.0),
  }

  wheel = Solid { length: 50.0, width: 20.0, height: 50.0, lift: base.radius }
  [base, Solid { ..wheel, x: base.length / 2.0 + between(edit rng, -25.0, 0.0) }]
}

fn expect_all_fits_if_it_rides(scan: Scan) {
  report = inspect(scan)
  if report.decision.handling is :belt {
    box = report.measurement?.box else panic("it rides")
    expect box.grown(scan.spots).dimensions().length <= 900
  }
}

test "in clean air, no bag rides that coarse sensors saw to be oversized" (seed: u32) {
  var rng = random.new(seed)
  bag = wheeled_bag(edit rng)
  rig = Rig { seed, spacing: between(edit rng, 12.0, 30.0), dust: 0.0 }
  expect_all_fits_if_it_rides(rig.scan(dropped(edit rng, bag)))
}

test "nor does it with a close-up of its lid, even one that shows the belt beside it" (seed: u32) {
  set_time_limit(120s)
  var rng = random.new(seed)
  bag = dropped(edit rng, wheeled_bag(edit rng))
  spacing = 12.0 + 18.0 * rng.float().powi(3)
  var scan = Rig { seed, spacing, dust: 0.0 }.scan(bag)

  // It's as long as the flat of the lid, and may be much wider.
  (base, overhang) = (bag[0], between(edit rng, -100.0, 200.0))
  (half_length, half_width) = (base.length / 2.0 - base.radius, base.width / 2.0)
  var points = List<Point>()
  for k in 0..300 * 200 {
    x = half_length * (F64(k % 300) / 150.0 - 1.0)
    y = (half_width + overhang) * (F64(k / 300) / 100.0 - 1.0)
    if half_width - base.radius < y.abs() <= half_width { continue }
    z = if y.abs() > half_width { 0.0 } else { base.height }
    points.push(Point { x: F32(x), y: F32(y), z: F32(z) })
  }

  scan.add(pose_of(base), points)
  expect_all_fits_if_it_rides(scan)
}

// A frame that's turned with a solid, and whose origin is on the belt under its middle.
fn pose_of(solid: Solid) -> Pose {
  (cosine, sine) = (solid.degrees.to_radians().cos(), solid.degrees.to_radians().sin())
  Pose([[cosine, -sine, 0.0], [sine, cosine, 0.0], [0.0, 0.0, 1.0]], [solid.x, solid.y, 0.0])
}

test "under fine sensors, no speck makes a bag look any less seen, wherever it is" (seed: u32) {
  set_time_limit(120s)
  var rng = random.new(seed)
  bag = dropped(edit rng, [any_block(edit rng, [300.0, 200.0, 60.0], [700.0, 450.0, 495.0])])
  spacing = 5.0 - 2.3 * rng.float().powi(3)
  var scan = Rig { seed, spacing, noise: between(edit rng, 0.0, 2.0), dust: 0.0 }.scan(bag)

  base = bag[0]
  scan.add(
    pose_of(base),
    List.filled_by(1 + rng.below(30), _ => Point {
      x: F32(between(edit rng, -1.0, 1.0) * (base.length / 2.0 + 40.0)),
      y: F32(between(edit rng, -1.0, 1.0) * (base.width / 2.0 + 40.0)),
      z: F32(between(edit rng, 20.0, base.height + 40.0)),
    }),
  )

  report = inspect(scan, Limits { max_reach: rng.below(61) })
  expect report.decision.reason != :partly_unseen
  expect report.measurement is some(found) and found.possible_box == found.overall_box
}

test "a bag that's too long by a thin or a dark end doesn't ride" (seed: u32) {
  var rng = random.new(seed)
  seen = any_block(edit rng, [400.0, 250.0, 100.0], [890.0, 400.0, 300.0])

  // A dark end has to be wider than the gaps between rays that are filled in.
  length = 950.0 - seen.length + 300.0 * rng.float().powi(3)
  dark = Solid {
    ..seen,
    length: length + 50.0,
    x: (seen.length + length - 50.0) / 2.0,
    is_dark: true,
  }

  thin = Solid { ..dark, width: 15.0, height: 15.0, radius: 7.0, lift: 50.0, is_dark: false }
  expect report_on_dropped(edit rng, [
    seen,
    if rng.chance(0.5) { dark } else { thin },
  ]).decision.handling != :belt
}

test "nor does one with a dark part that only just touches it, however round that is" (seed: u32) {
  var rng = random.new(seed)
  seen = any_block(edit rng, [400.0, 250.0, 150.0], [650.0, 400.0, 350.0])
  diameter = between(edit rng, 150.0, min(2.0 * seen.height, 450.0))
  dark = Solid {
    length: diameter,
    width: max(diameter, between(edit rng, 0.0, 450.0)),
    height: diameter,
    radius: diameter / 2.0 * (1.0 - rng.float().powi(3)),
    x: (seen.length + diameter) / 2.0,
    is_dark: true,
  }

  expect report_on_dropped(
    edit rng,
    placed([seen, dark], 0.0, x: -diameter / 2.0),
  ).decision.handling == :by_hand
}

test "nor does one with a thin end, when a fine sensor adds a close-up of its lid" (seed: u32) {
  var rng = random.new(seed)
  seen = any_block(edit rng, [400.0, 250.0, 100.0], [890.0, 400.0, 300.0])
  length = 950.0 - seen.length + 300.0 * rng.float().powi(3)
  x = (seen.length + length - 50.0) / 2.0
  rod = Solid { length: length + 50.0, width: 15.0, height: 15.0, radius: 7.0, x, lift: 50.0 }
  bag = dropped(edit rng, [seen, rod])
  var scan = Rig { seed }.scan(bag)

  pose =
    Pose([[1.0, 0.0, 0.0], [0.0, 1.0, 0.0], [0.0, 0.0, 1.0]], [bag[0].x, bag[0].y, seen.height])
  scan.add(pose, List.filled_by(200_000, k => Point {
    x: F32(k % 99 - 49),
    y: F32(k % 97 - 48),
    z: -0.1,
  }))

  expect inspect(scan).decision.handling != :belt
}

test "any points on any belt get a report" (belt: Belt, points: List<Point>, seed: u32) {
  var rng = random.new(seed), scan = Scan(belt)
  pose = identity_pose()
  scan.add(pose, points)

  // A lump in a corner of the scanned space.
  (x, y) = (F64(belt.length) / 2.0, F64(belt.width) / 2.0 + F64(belt.rail_width))
  side = if rng.chance(0.5) { 1.0 } else { -1.0 }
  scan.add(pose, List.filled_by(1000, _ => Point {
    x: F32(side * between(edit rng, x - 120.0, x + 5.0)),
    y: F32(side * between(edit rng, y - 120.0, y + 5.0)),
    z: F32(between(edit rng, F64(belt.ceiling) - 50.0, F64(belt.ceiling))),
  }))

  expect inspect(scan).decision.handling == :by_hand
}

// Bag by bag.

// Up to four things of any kind, which may be at an end or overlap.
fn odd_stream(edit rng: Rng) -> List<Solid> {
  List.filled_by(rng.below(5), _ => Solid {
    ..any_block(edit rng, [20.0, 20.0, 10.0], [400.0, 400.0, 300.0]),
    x: between(edit rng, -900.0, 900.0),
    y: between(edit rng, -300.0, 300.0),
    degrees: between(edit rng, 0.0, 180.0),
    is_dark: rng.chance(0.3),
  })
}

test "the order of points and sensors changes no bag's decision or place" (seed: u32) {
  var rng = random.new(seed), in_order = Scan(), shuffled = Scan()
  rig = Rig { seed, dust: 0.004 * rng.float(), spacing: between(edit rng, 12.0, 30.0) }
  frames = rig.frames(odd_stream(edit rng))
  for frame in frames { in_order.add(frame.pose, frame.points) }
  for frame in frames.reversed() {
    var points = copy frame.points
    rng.shuffle(edit points)
    for batch in points.chunks(1 + rng.below(2000)) { shuffled.add(frame.pose, batch) }
  }

  expect inspect_each(in_order).map(bag => (bag.decision, bag.start, bag.end, bag.gap))
    == inspect_each(shuffled).map(bag => (bag.decision, bag.start, bag.end, bag.gap))
}

fn expect_same_report_either_way(seed: u32) {
  var rng = random.new(seed)
  rig = Rig { seed, dust: 0.002 * rng.float().powi(2), spacing: between(edit rng, 8.0, 20.0) }
  scan = rig.scan(odd_bag(edit rng))
  if inspect_each(scan) is [bag] and -780 <= bag.start and bag.end <= 780 {
    (own, whole) = (Report { decision: bag.decision, measurement: bag.measurement }, inspect(scan))
    expect own == whole or things_in(scan).any(thing => thing.kind is :large_patch)

    // A black case only makes a difference by being unseen.
    expect own.measurement?.body == whole.measurement?.body
    expect own.measurement?.overall_box == whole.measurement?.overall_box
    expect own.measurement?.findings.seen_percent is some(percent)
      and whole.measurement?.findings.seen_percent is some(more)
      and percent <= more
    expect own.decision == whole.decision or own.decision.reason is :partly_unseen | :cut_off
  }
}

test "one bag that's clear of both ends gets the same report either way" (seed: u32) {
  expect_same_report_either_way(seed)
}

test "unless there's a black case far to its side" { expect_same_report_either_way(88_473_901) }

// A block with sharp edges that's lit or dark, with one end at this x. `way` is 1 if it's ahead.
fn block_from(edit rng: Rng, x: F64, way: F64) -> Solid {
  solid = any_block(edit rng, [260.0, 200.0, 60.0], [350.0, 450.0, 250.0])
  y = between(edit rng, -200.0, 200.0)
  Solid { ..solid, radius: 0.0, x: x + way * solid.length / 2.0, y, is_dark: rng.chance(0.4) }
}

fn pair_apart(edit rng: Rng, gap: F64) -> List<Solid> {
  x = between(edit rng, -30.0, 30.0)
  [block_from(edit rng, x + gap / 2.0, 1.0), block_from(edit rng, x - gap / 2.0, -1.0)]
}

fn short_belt(edit rng: Rng) -> Belt { Belt { length: 1300 + rng.below(100) } }

test "a black case doesn't ride along with a bag, however far to the side it is" (seed: u32) {
  set_time_limit(120s)
  var rng = random.new(seed)
  (way, x) = (if rng.chance(0.5) { 1.0 } else { -1.0 }, between(edit rng, -200.0, 200.0))
  lit = Solid {
    ..any_block(edit rng, [450.0, 300.0, 150.0], [600.0, 400.0, 300.0]),
    y: way * -280.0,
  }

  black = any_block(edit rng, [200.0, 200.0, 80.0], [400.0, 300.0, 300.0])
  y = way * between(edit rng, 80.0, 340.0)
  scan =
    clean_rig(edit rng, short_belt(edit rng)).scan([lit, Solid { ..black, x, y, is_dark: true }])
  expect inspect_each(scan).map(bag => bag.decision.handling) == [:by_hand]
}

test "a strip of 130 mm divides two bags, lit or dark" (seed: u32) {
  set_time_limit(120s)
  var rng = random.new(seed), pair = pair_apart(edit rng, 130.0)
  rig = clean_rig(edit rng, short_belt(edit rng))

  // If rays can miss a whole cell, a dark block's patch may reach past it by their spacing.
  if rig.spacing > 12.0 {
    for edit solid in pair {
      if solid.is_dark { solid.length -= 2.0 * rig.spacing }
    }
  }

  expect inspect_each(rig.scan(pair)).size == 2
}

test "one under 100 mm doesn't" (seed: u32) {
  set_time_limit(120s)
  var rng = random.new(seed), pair = pair_apart(edit rng, 99.9)

  // A dark block's patch is in whole cells, so it may fall short by one, and by the belt's noise.
  for edit solid in pair {
    if solid.is_dark { solid.length += 2.0 * 12.0 }
  }

  expect inspect_each(clean_rig(edit rng, short_belt(edit rng)).scan(pair)).size == 1
}

test "no bag rides that's really under 295 mm behind another, lit or dark" (seed: u32) {
  set_time_limit(120s)
  var rng = random.new(seed)
  pair = pair_apart(edit rng, 295.0 - 165.0 * rng.float().powi(3))
  reports = inspect_each(clean_rig(edit rng, short_belt(edit rng), coarsest: 12.0).scan(pair))
  expect reports.size == 2 and reports[1].decision.handling != :belt
}

test "as a good bag passes, it's arriving, then rides, and then is leaving" {
  set_time_limit(120s)
  rig = each(Rig {}, Rig { spacing: 20.0, belt: Belt { length: 1601, width: 1001 } })
  var reasons = List<Reason>()
  for x in -1040..=1040 by 4 {
    case = Solid { ..cabin, height: 300.0, x: F64(x) }
    reports = inspect_each(Rig { ..rig, seed: x }.scan([case]))
    expect reports.size == 1
    reasons.push(reports[0].decision.reason)
  }

  expect Set.of(reasons).keys() == [:arriving, :fits, :leaving] and reasons.last() == :leaving
}

// Puts a bag in the middle of a long belt, between two suitcases, and returns the three reports.
fn reports_between_others(edit rng: Rng, bag: [Solid], rig: Rig) -> List<BagReport> {
  others = [1.0, -1.0].map(way => Solid {
    ..any_block(edit rng, [450.0, 300.0, 150.0], [600.0, 450.0, 350.0]),
    x: way * 1150.0,
  })

  long_rig = Rig { ..rig, belt: Belt { ..rig.belt, length: 3200 } }
  inspect_each(long_rig.scan(others + placed(bag, between(edit rng, 0.0, 360.0))))
}

test "99 ordinary suitcases in 100 ride in a stream too, under any noise that's covered" {
  set_time_limit(120s)
  (finest, coarsest) = each((2.7, 5.0), (5.0, 10.0), (10.0, 20.0))
  var rng = random.new(0), riding = 0
  for _ in 0..34 {
    suitcase = any_block(edit rng, [450.0, 300.0, 150.0], [750.0, 500.0, 350.0])
    reports = reports_between_others(edit rng, [suitcase], noisy_rig(edit rng, finest, coarsest))
    riding += reports.count(report => report.decision.handling is :belt)
  }

  expect riding >= 101
}

test "an oversized, round, trailing or partly dark bag doesn't ride in a stream" (seed: u32) {
  set_time_limit(120s)
  var rng = random.new(seed)
  base = any_block(edit rng, [400.0, 300.0, 150.0], [500.0, 450.0, 350.0])
  end = Solid { ..base, length: 300.0, x: base.length / 2.0, radius: 0.0 }
  bag: List<Solid> = match rng.below(4) {
    0 => [Solid { ..base, length: 913.0 }]  // That is too long by more than the rays are apart.
    1 => [Solid { ..base, width: base.height, radius: base.height / 2.0 }]
    2 => [base, Solid { ..end, width: between(edit rng, 15.0, 200.0), height: 12.0 }]
    else => [base, Solid { ..end, is_dark: true }]
  }

  reports = reports_between_others(edit rng, bag, Rig { seed })
  expect reports.size == 3 and reports[1].decision.handling != :belt
}

test "any points on any belt get reports that are apart" (belt: Belt, odd: List<Point>, seed: u32) {
  var rng = random.new(seed), scan = Scan(belt)
  pose = identity_pose()
  scan.add(pose, odd)

  // The belt is seen right across, in a few bands.
  for _ in 0..rng.below(4) {
    (x, rows) = (rng.below(belt.length) - belt.length / 2, belt.width / 20 + 55)
    scan.add(pose, List.filled_by(8 * rows, k => Point {
      x: F32(x + k % 8 * 20),
      y: F32((k / 8 - rows / 2) * 20),
      z: 0.0,
    }))
  }

  reports = inspect_each(scan)
  expect reports.all(bag => bag.start < bag.end and bag.decision.handling != :belt)
  expect reports.filter_map(bag => bag.gap).all(gap => gap >= 100)
}
