// Tries bags that trail straps of any width, and bags whose parts aren't straps.

import bagride { Decision, Dimensions, Limits, Report, inspect }
import random { Rng }
import ../made_up { Rig, Solid, placed }
import ./helpers/draws { any_block, between, dropped, noisy_rig, report_on_dropped }
import ./helpers/scenes { backpack, each_rig, suitcase }
import ./helpers/verdicts { expect_either_way }

const soft_backpack = Solid { ..backpack, radius: 60.0 }
const hip_belt = Solid { length: 260.0, width: 120.0, height: 12.0, x: 330.0, lift: 100.0 }
const tub_for_strap = Decision { handling: :tub, reason: :straggler }

// The report on each of 100 scans, between which the bag is turned by `step` degrees.
fn each_report(bag: [Solid], step: F64 = 3.6) -> Report {
  seed = each(0..100)
  inspect(Rig { spacing: 5.0, seed }.scan(placed(bag, step * F64(seed))))
}

fn body_size(report: Report) -> Dimensions {
  report.measurement?.findings.body else panic("it's solid")
}

test "a backpack whose hip belt trails gets a tub, and the belt is still body" {
  report = each_report([soft_backpack, Solid { ..hip_belt, width: each(120.0, 90.0) }])
  expect report.decision == tub_for_strap
  expect 710 <= body_size(report).length <= 730
}

test "a hip belt is judged by the site's limits, and counts toward what a tub has to fit" {
  scan = Rig { spacing: 5.0 }.scan(placed([soft_backpack, hip_belt], each(0.0, 30.0, 45.0)))
  expect inspect(scan, Limits { max_reach: 120 }).decision == tub_for_strap
  expect inspect(scan, Limits { max_reach: 210 }).decision.handling == :belt
  expect inspect(scan, Limits { max_tucked_reach: 120 }).decision.reason == :long_straggler

  short_tub = Dimensions { length: 700, width: 550, height: 450 }
  expect inspect(scan, Limits { tub: short_tub }).decision
    == Decision { handling: :by_hand, reason: :straggler }
}

test "a backpack with two straps side by side doesn't ride" {
  straps = [-27.5, 27.5].map(y => Solid { ..hip_belt, width: 30.0, y })
  expect each_report(straps + [soft_backpack]).decision.handling != :belt
}

test "a backpack with up to four straps gets a tub, though they span more than 120 mm" {
  (count, width, pitch) = each((4, 25.0, 45.0), (3, 40.0, 60.0), (2, 60.0, 90.0))
  straps = List.filled_by(count, k => Solid {
    length: 300.0,
    width,
    height: 6.0,
    x: 360.0,
    y: (F64(k) - F64(count - 1) / 2.0) * pitch,
    lift: 100.0,
  })

  rig = each_rig()
  bag = placed(straps + [backpack], each(0.0, 3.6) * F64(rig.seed))
  expect_either_way(rig.scan(bag), :tub, :straggler)
}

test "a backpack gets a tub with a solid flap that's 200 mm wide, whichever way it's turned" {
  flap = Solid { length: 300.0, width: 200.0, height: 6.0, x: 360.0, lift: 100.0 }
  rig = each_rig()
  bag = placed([backpack, flap], each(0.0, 3.6) * F64(rig.seed))
  expect_either_way(rig.scan(bag), :tub, :straggler)
}

test "a guitar case's neck makes it too long" {
  wide_end = Solid { length: 500.0, width: 380.0, height: 130.0, radius: 30.0, x: -275.0 }
  neck = Solid { length: 610.0, width: 110.0, height: 110.0, radius: 10.0, x: 220.0 }
  report = each_report([wide_end, neck], step: 0.0)
  expect report.decision == Decision { handling: :by_hand, reason: :too_long }
  expect 1047 <= body_size(report).length <= 1057
}

test "a backpack with no strap rides" {
  expect each_report([soft_backpack]).decision.handling == :belt
}

test "a suitcase with a pocket rides" {
  pocket = Solid { length: 80.0, width: 120.0, height: 120.0, x: 350.0, lift: 80.0 }
  expect each_report([suitcase, pocket]).decision.handling == :belt
}

test "a parcel that's narrow all over is a small body, and not a strap" {
  report = each_report([Solid { length: 600.0, width: 110.0, height: 110.0 }])
  expect report.decision == Decision { handling: :tub, reason: :too_small }
  expect 600 <= body_size(report).length <= 607 and 110 <= body_size(report).width <= 117
}

// Random bags.

test "a bag that trails 10 cm of strap or more doesn't ride" (seed: u32) {
  var rng = random.new(seed)
  case = any_block(edit rng, [450.0, 300.0, 150.0], [700.0, 450.0, 350.0])
  trailing = between(edit rng, 100.0, 400.0)
  strap = Solid {
    length: trailing + 50.0,
    width: between(edit rng, 15.0, 50.0),
    height: 10.0,
    x: (case.length + trailing - 50.0) / 2.0,
    y: between(edit rng, -100.0, 100.0),
  }

  expect report_on_dropped(edit rng, [case, strap]).decision.handling != :belt
}

// A suitcase, or a roll whose side faces along x.
fn suitcase_or_roll(edit rng: Rng) -> Solid {
  if rng.chance(0.7) {
    return any_block(edit rng, [450.0, 300.0, 150.0], [650.0, 450.0, 350.0])
  }

  diameter = between(edit rng, 150.0, 300.0)
  Solid { length: diameter, width: 500.0, height: diameter, radius: diameter / 2.0 }
}

test "a bag that trails 10 cm of anything flat doesn't ride, however wide that is" (seed: u32) {
  set_time_limit(120s)
  var rng = random.new(seed)
  rig = Rig { seed, spacing: between(edit rng, 4.0, 12.0), noise: between(edit rng, 0.0, 2.0) }
  body = suitcase_or_roll(edit rng)
  length = body.length / 2.0 + 100.0 + 200.0 * rng.float().powi(3)
  flat = Solid {
    length,
    width: 15.0 + 285.0 * rng.float().powi(2),
    height: between(edit rng, 8.0, 20.0),
    x: length / 2.0,
  }

  expect inspect(rig.scan(dropped(edit rng, [body, flat]))).decision.handling != :belt
}

test "under fine sensors, 10 cm of strap doesn't ride at any height above the belt" (seed: u32) {
  set_time_limit(120s)
  var rng = random.new(seed)
  rig = Rig { seed, spacing: between(edit rng, 2.7, 5.0), noise: between(edit rng, 0.0, 2.0) }
  case = any_block(edit rng, [450.0, 300.0, 150.0], [700.0, 450.0, 350.0])
  trailing = 100.0 + 300.0 * rng.float().powi(3)
  strap = Solid {
    length: trailing + 50.0,
    width: 50.0 - 35.0 * rng.float().powi(2),
    height: 12.0,
    x: (case.length + trailing - 50.0) / 2.0,
    y: between(edit rng, -100.0, 100.0),
    lift: between(edit rng, 0.0, case.height - 12.0),
  }

  expect inspect(rig.scan(dropped(edit rng, [case, strap]))).decision.handling != :belt
}

// A part that sticks out this far from a block, at any height. It's on an end or a side, or
// with some chance points out of a corner.
fn part_on(edit rng: Rng, base: Solid, width: F64, trailing: F64, at_corner: F64 = 0.2) -> Solid {
  height = 12.0 + (base.height - 12.0) * rng.float().powi(3)
  lift = between(edit rng, 0.0, base.height - height)
  part = Solid { length: trailing + 120.0, width, height, lift, x: (trailing - 120.0) / 2.0 }
  (x, y, side) = (base.length / 2.0, base.width / 2.0, between(edit rng, -1.0, 1.0))
  cut = 0.293 * base.radius
  if rng.chance(at_corner) { return placed([part], 45.0, x - cut, y - cut)[0] }
  if rng.chance(0.5) { return placed([part], 0.0, x, side * (y - width / 2.0))[0] }
  placed([part], 90.0, side * (x - width / 2.0), y)[0]
}

// It's at least 300 mm wide, and would still be small enough with 200 mm more on any side.
fn wide_bag(edit rng: Rng) -> Solid {
  Solid {
    length: between(edit rng, 300.0, 600.0),
    width: 300.0 + 150.0 * rng.float().powi(3),
    height: between(edit rng, 160.0, 350.0),
    radius: between(edit rng, 0.0, 80.0),
  }
}

// Splits a part into several that run side by side, and span as much as it did. The gaps between
// them add up to `gaps`.
fn split(part: Solid, gaps: F64, count: Size = 2) -> List<Solid> {
  width = (part.width - gaps) / F64(count)
  strips = List.filled_by(count, k => Solid {
    ..part,
    width,
    x: 0.0,
    y: (F64(k) / F64(count - 1) - 0.5) * (part.width - width),
    degrees: 0.0,
  })

  placed(strips, part.degrees, part.x, part.y)
}

test "a wide bag that trails 20 cm of one strap or two, up to 120 mm wide in all, doesn't ride" (
  seed: u32,
) {
  set_time_limit(120s)
  var rng = random.new(seed)
  base = wide_bag(edit rng)
  width = 120.0 - 90.0 * rng.float().powi(2)
  strap = part_on(edit rng, base, width, 200.0 + 100.0 * rng.float().powi(3))
  straps = split(strap, if rng.chance(0.3) { 0.5 * width * rng.float() } else { 0.0 })
  spacing = 2.7 + 17.3 * rng.float().powi(2)
  rig = if rng.chance(0.3) {
    noisy_rig(edit rng, spacing, spacing)
  } else {
    Rig { seed, spacing, noise: between(edit rng, 0.0, 2.0), dust: 0.002 * rng.float().powi(2) }
  }

  // A strap that's lower than the clearance is past what README.md says can be seen.
  lift = max(strap.lift, F64(rig.belt.clearance))
  bag = [base] + straps.map(each_strap => Solid { ..each_strap, lift })
  expect inspect(rig.scan(dropped(edit rng, bag))).decision.handling != :belt
}

test "a wide bag doesn't ride with two to four straps that add up to 120 mm and span 200" (
  seed: u32,
) {
  set_time_limit(120s)
  var rng = random.new(seed)
  base = wide_bag(edit rng)
  (span, total) = (200.0 - 80.0 * rng.float().powi(2), 120.0 - 70.0 * rng.float().powi(2))
  part = part_on(edit rng, base, span, 200.0 + 100.0 * rng.float().powi(3))
  straps = split(Solid { ..part, lift: max(part.lift, 6.0) }, span - total, 2 + rng.below(3))
  spacing = 4.0 + 16.0 * rng.float().powi(2)
  rig = Rig { seed, spacing, noise: between(edit rng, 0.0, 2.0), dust: 0.002 * rng.float().powi(2) }
  expect inspect(rig.scan(dropped(edit rng, [base] + straps))).decision.handling != :belt
}

test "a black label or handle on a lid doesn't make the rest of the bag a strap" (seed: u32) {
  set_time_limit(120s)
  var rng = random.new(seed)
  base = any_block(edit rng, [500.0, 380.0, 150.0], [750.0, 480.0, 300.0])
  label = Solid {
    length: between(edit rng, 30.0, 120.0),
    width: between(edit rng, 30.0, 60.0),
    height: 2.0,
    x: between(edit rng, -0.35, 0.35) * base.length,
    y: between(edit rng, -0.4, 0.4) * base.width,
    lift: base.height,
    is_dark: true,
  }

  rig = Rig { seed, spacing: between(edit rng, 5.0, 12.0), dust: 0.0 }
  expect inspect(rig.scan(dropped(edit rng, [base, label]))).decision.reason == :fits
}

test "a pocket that sticks out 50 mm isn't a strap, and nor is a longer part that's 260 mm wide" (
  seed: u32,
) {
  set_time_limit(120s)
  var rng = random.new(seed)
  base = Solid { ..wide_bag(edit rng), radius: between(edit rng, 0.0, 40.0) }
  part = if rng.chance(0.6) {
    // Across a corner, its own corners would stick out farther.
    trailing = 50.0 - 30.0 * rng.float().powi(3)
    part_on(edit rng, base, between(edit rng, 60.0, 200.0), trailing, at_corner: 0.0)
  } else {
    part_on(edit rng, base, 260.0 + 40.0 * rng.float().powi(3), between(edit rng, 50.0, 200.0))
  }

  // What lies flat on the belt is a straggler at any width.
  bag = [base, Solid { ..part, lift: max(part.lift, 30.0) }]
  rig = Rig { seed, spacing: between(edit rng, 4.0, 12.0), dust: 0.0 }
  expect inspect(rig.scan(dropped(edit rng, bag))).decision.reason != :straggler
}

test "a narrow part of a bag that's itself narrow isn't a strap" (seed: u32) {
  set_time_limit(120s)
  var rng = random.new(seed)
  base = Solid { ..wide_bag(edit rng), width: 220.0 - 60.0 * rng.float().powi(2), radius: 20.0 }
  part = part_on(edit rng, base, between(edit rng, 100.0, 120.0), between(edit rng, 50.0, 200.0))
  bag = [base, Solid { ..part, lift: max(part.lift, 30.0) }]
  rig = Rig { seed, spacing: between(edit rng, 4.0, 8.0), dust: 0.0 }
  expect inspect(rig.scan(dropped(edit rng, bag))).decision.reason != :straggler
}
