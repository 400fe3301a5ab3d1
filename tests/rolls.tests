// Tries rolls, even those that don't look round from the end, and soft bags that aren't rolls.

import bagride { Belt, Limits, Report, Scan, inspect }
import random { Rng }
import ../made_up { Rig, Solid, placed }
import ./helpers/draws { between, clean_rig, dropped, report_on_dropped }
import ./helpers/scenes { box_around, each_rig, guide, roll_of, suitcase }
import ./helpers/verdicts { expect_either_way, verdicts }

test "a ball or a roll doesn't ride" (seed: u32) {
  var rng = random.new(seed)
  diameter = between(edit rng, 150.0, 490.0)
  length = max(diameter, between(edit rng, 0.0, 850.0))
  roll = roll_of(length, diameter)
  expect report_on_dropped(edit rng, [roll]).decision.handling != :belt
}

test "a ball or a roll doesn't ride, whatever the sensors, their noise and the dust" (seed: u32) {
  set_time_limit(120s)
  var rng = random.new(seed)
  diameter = 150.0 + 300.0 * rng.float().powi(3)
  length = max(diameter, between(edit rng, 0.0, 800.0))
  roll = roll_of(length, diameter)
  rig = Rig {
    seed,
    spacing: 2.7 + 17.3 * rng.float().powi(4),
    noise: between(edit rng, 0.0, 2.0),
    dust: between(edit rng, 0.0, 0.004),
  }

  // The limit on specks would hide what the thickest dust does to the shape.
  limits = Limits { max_speck_percent: 100 }
  expect inspect(rig.scan(dropped(edit rng, [roll])), limits).decision.handling != :belt
}

fn dusty_roll_is_round(seed: u32) -> Bool {
  var rng = random.new(seed)
  diameter = between(edit rng, 150.0, 300.0)
  roll = roll_of(800.0, diameter)
  scan = Rig { seed, dust: 0.005 }.scan(dropped(edit rng, [roll]))
  inspect(scan).measurement?.findings.roundness is some(roundness) and roundness > 65
}

test "dust doesn't make a roll look square" (seed: u32) { expect dusty_roll_is_round(seed) }

expect dusty_roll_is_round(133)  // This has a speck on its shoulder.

// With tags and grips.

fn each_turn_of(bag: [Solid]) -> Scan {
  rig = each_rig()
  rig.scan(placed(bag, 3.6 * F64(rig.seed)))
}

test "a roll with a grip on its shoulder gets a tub" {
  grip = Solid { length: 150.0, width: 25.0, height: 60.0, y: 115.0, lift: 230.0 }
  expect_either_way(each_turn_of([roll_of(500.0, 300.0), grip]), :tub, :round)
}

test "a roll with a luggage tag on its shoulder gets a tub" {
  tag = Solid { length: 100.0, width: 50.0, height: 3.0, y: 100.0, lift: 222.0 }
  expect_either_way(each_turn_of([roll_of(500.0, 250.0), tag]), :tub, :round)
}

test "a soft duffel or a backpack rides" {
  bag = each(
    Solid { length: 700.0, width: 380.0, height: 300.0, radius: 110.0 },
    Solid { length: 520.0, width: 340.0, height: 230.0, radius: 80.0 },
  )

  expect_either_way(each_turn_of([bag]), :belt, :fits)
}

test "a suitcase with a grip or a pocket rides" {
  part = each(
    Solid { length: 150.0, width: 25.0, height: 30.0, lift: 280.0 },
    Solid { length: 80.0, width: 120.0, height: 120.0, x: 350.0, lift: 80.0 },
  )

  expect_either_way(each_turn_of([suitcase, part]), :belt, :fits)
}

// One or two tags or grips, which together run along up to a third of the roll. Each may have a
// twin on the other side, as handles do.
fn grips_on(edit rng: Rng, roll: Solid) -> List<Solid> {
  count = 1 + rng.below(2)
  length = roll.length / 3.0 * (1.0 - 0.8 * rng.float().powi(3)) / F64(count)
  var grips = List<Solid>()
  for _ in 0..count {
    (width, height) = if rng.chance(0.5) {
      (between(edit rng, 15.0, 50.0), between(edit rng, 20.0, 60.0))
    } else {
      (between(edit rng, 30.0, 70.0), 3.0)
    }

    // Half are on a shoulder, and the rest are anywhere in view.
    degrees = if rng.chance(0.5) { between(edit rng, 30.0, 60.0) } else { 180.0 * rng.float() }
    out = roll.radius + 0.5 * rng.float() * min(width, height + 20.0)
    x = between(edit rng, -0.5, 0.5) * (roll.length - length)
    y = out * degrees.to_radians().cos()
    lift = roll.radius + out * degrees.to_radians().sin() - height / 2.0
    grips.push(Solid { length, width, height, x, y, lift })
    if rng.chance(0.4) { grips.push(Solid { length, width, height, x, y: -y, lift }) }
  }

  grips
}

fn any_roll(edit rng: Rng) -> Solid {
  diameter = 160.0 + 240.0 * rng.float().powi(2)
  roll_of(between(edit rng, max(diameter, 300.0), 700.0), diameter)
}

fn any_turn_of(edit rng: Rng, bag: [Solid]) -> Scan {
  degrees = if rng.chance(0.3) { 0.0 } else { 360.0 * rng.float() }
  clean_rig(edit rng, Belt {}, skew: 2)
    .scan(placed(bag, degrees, 10.0 * rng.float(), 10.0 * rng.float()))
}

// A strap comes first as the reason. A part that stands well out from the roll's side may be one,
// or may make the bag so wide that the roll's own ends are.
fn expect_round(report: Report, roll: Solid, grips: [Solid]) {
  stands_out = grips.any(grip => grip.y.abs() + grip.width / 2.0 > roll.radius + 25.0)
  expect report.measurement?.findings.roundness is some(roundness) and roundness > 65
  expect report.decision.handling == :tub
  expect report.decision.reason == :round or (stands_out and report.decision.reason == :straggler)
}

fn expect_round_with_grips(seed: u32) {
  var rng = random.new(seed)
  roll = any_roll(edit rng)
  grips = grips_on(edit rng, roll)
  scan = any_turn_of(edit rng, [roll] + grips)
  report = inspect(scan)
  expect_round(report, roll, grips)
  expect verdicts(scan) == [(:tub, report.decision.reason)]
}

test "a roll is round whatever is along a third of it, and wherever that sits" (seed: u32) {
  set_time_limit(120s)
  expect_round_with_grips(seed)
}

test "a roll gets a tub with tags that stand out on both sides" {
  expect_round_with_grips(each(1671, 3000))
}

// Its edges are up to a little over half as round as a roll's.
fn any_soft_bag(edit rng: Rng) -> Solid {
  (width, height) = (between(edit rng, 300.0, 480.0), between(edit rng, 150.0, 300.0))
  radius = min(height / 2.0, 0.27 * width) * (1.0 - rng.float().powi(3))
  Solid { length: between(edit rng, 500.0, 750.0), width, height, radius }
}

test "a flat bag with soft edges rides, with a tag on its shoulder or without" (seed: u32) {
  set_time_limit(120s)
  var rng = random.new(seed)
  bag = any_soft_bag(edit rng)
  x = between(edit rng, -100.0, 100.0)
  tag = Solid { length: 100.0, width: 50.0, height: 3.0, x, y: bag.width / 2.0 - 25.0 }
  tags: List<Solid> = if rng.chance(0.5) { [] } else { [Solid { ..tag, lift: bag.height - 20.0 }] }
  expect_either_way(any_turn_of(edit rng, [bag] + tags), :belt, :fits)
}

// Against a guide or a rail.

// Returns one of 50 scans of the bag against the guide.
fn each_scan_beside_guide(bag: Solid, spacing: F64, clearance: Int, margin: Int) -> Scan {
  belt = Belt { clearance, fixtures: [box_around(guide, margin)] }
  Rig { ..each_rig(), belt, spacing }.scan([guide, Solid { ..bag, y: bag.width / 2.0 - 450.0 }])
}

test "a thin roll that lies against a guide gets a tub" {
  (diameter, spacing, clearance, margin) = each((175.0, 12.0, 6, 10), (180.0, 5.0, 20, 20))
  scan = each_scan_beside_guide(roll_of(400.0, diameter), spacing, clearance, margin)
  expect_either_way(scan, :tub, :round)
}

test "a thin roll that lies against a rail gets a tub" {
  rig = Rig { ..each_rig(), belt: Belt { clearance: 15 }, spacing: 12.0 }
  expect_either_way(rig.scan([Solid { ..roll_of(400.0, 165.0), y: -417.5 }]), :tub, :round)
}

test "a suitcase that slides along a guide rides" {
  (spacing, clearance, margin) = each((12.0, 6, 10), (5.0, 20, 20))
  expect_either_way(each_scan_beside_guide(suitcase, spacing, clearance, margin), :belt, :fits)
}

// Scans a bag whose first solid touches a guide or a rail, or is up to 50 mm from it.
fn any_scan_at_side(edit rng: Rng, bag: [Solid]) -> Scan {
  var rig = clean_rig(edit rng, Belt {}, skew: 2), scene = List<Solid>()
  rig.belt = Belt {
    width: 990 + rng.below(20),
    rail_height: 50 + rng.below(200),
    clearance: if rng.chance(0.5) { 20 } else { 6 + rng.below(15) },
  }

  way = if rng.chance(0.5) { 1.0 } else { -1.0 }
  var face = F64(rig.belt.width) / 2.0
  if rng.chance(0.6) {
    face = F64(420 + rng.below(20))
    (length, height) = (between(edit rng, 200.0, 1400.0), between(edit rng, 60.0, 300.0))
    scene.push(Solid { ..guide, length, height, y: way * (face + 25.0) })
    rig.belt.fixtures = [box_around(scene[0], max(rig.belt.clearance, 10 + rng.below(11)))]
  }

  degrees = if rng.chance(0.6) { 0.0 } else { 90.0 * between(edit rng, -1.0, 1.0).powi(3) }
  (body, angle) = (bag[0], degrees.to_radians())
  reach = (body.length / 2.0 - body.radius) * angle.sin().abs()
    + (body.width / 2.0 - body.radius) * angle.cos()
    + body.radius
  rig.scan(scene + placed(bag, degrees, y: way * (face - reach - 50.0 * rng.float().powi(3))))
}

test "a roll is round wherever it lies along a side" (seed: u32) {
  set_time_limit(120s)
  var rng = random.new(seed)
  expect_either_way(any_scan_at_side(edit rng, [any_roll(edit rng)]), :tub, :round)
}

// A grip that hangs right over a rail is cut off.
fn expect_no_ride_with_grips(seed: u32) {
  var rng = random.new(seed)
  roll = any_roll(edit rng)
  grips = grips_on(edit rng, roll)
  report = inspect(any_scan_at_side(edit rng, [roll] + grips))
  if report.decision.reason is not :cut_off { expect_round(report, roll, grips) }
}

test "a roll with tags or grips doesn't ride, wherever it lies along a side" (seed: u32) {
  set_time_limit(120s)
  expect_no_ride_with_grips(seed)
}

test "a roll with grips doesn't ride when coarse rays miss the side that faces the rail" {
  expect_no_ride_with_grips(4280)
}

test "a flat bag with soft edges rides wherever it lies along a side" (seed: u32) {
  set_time_limit(120s)
  var rng = random.new(seed)
  expect_either_way(any_scan_at_side(edit rng, [any_soft_bag(edit rng)]), :belt, :fits)
}
