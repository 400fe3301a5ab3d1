// Tries belts that have fixtures in view.

import bagride { Belt, Fixture, Handling, Point, Reason, Scan, Span, inspect, inspect_each }
import random
import sim
import tasks
import ../made_up { Rig, Solid, placed }
import ./helpers/draws { between }
import ./helpers/scenes {
  box_around, bracket, cabin, each_rig, fine_rig, guide, identity_pose, pair_side_by_side, roll_of,
  span_around, suitcase,
}
import ./helpers/verdicts { expect_either_way, is_about, verdicts }

const bar = Solid { length: 40.0, width: 1060.0, height: 40.0, lift: 750.0 }

const roll = roll_of(500.0, 300.0)

fn rig_with(fixtures: [Fixture]) -> Rig {
  Rig { ..fine_rig, belt: Belt { fixtures: copy fixtures } }
}

// Each of the fixtures is listed.
fn scan_of(fixtures: [Solid], bags: [Solid]) -> Scan {
  rig_with(fixtures.map(block => box_around(block))).scan(fixtures + bags)
}

fn expect_suitcase_rides(scan: Scan) {
  expect_either_way(scan, :belt, :fits)
  for found in [inspect(scan).measurement, inspect_each(scan)[0].measurement] {
    size = found?.findings.body else panic("it rides")
    expect is_about(size.length, 700) and is_about(size.width, 460) and is_about(size.height, 280)
  }
}

test "a suitcase rides past a bracket, whichever way it's turned" {
  expect_suitcase_rides(scan_of([bracket], placed([suitcase], 15.0 * F64(each(0..24)))))
}

test "a suitcase doesn't ride past a bracket that isn't listed" {
  scan = rig_with([]).scan([bracket, suitcase])
  expect inspect(scan).decision.handling != :belt
  expect inspect_each(scan).map(report => report.decision) == [inspect(scan).decision]
}

test "a bar doesn't make a suitcase taller" { expect_suitcase_rides(scan_of([bar], [suitcase])) }

test "beside a bracket, a roll is still round and a black case is still unseen" {
  expect_either_way(scan_of([bracket], [roll]), :tub, :round)
  expect_either_way(scan_of([bracket], [Solid { ..cabin, is_dark: true }]), :by_hand, :no_body)
}

test "there may be eight boxes, which may overlap or be out of the scanned space" {
  far = each(
    Span { low: 2000, high: 2100 },
    Span { low: Int.max_value() - 1, high: Int.max_value() },
    Span { low: Int.min_value(), high: Int.min_value() + 1 },
  )

  boxes = List.filled(7, box_around(bracket)) + [Fixture { x: far, y: far, z: far }]
  expect_suitcase_rides(rig_with(boxes).scan([bracket, suitcase]))
}

test "a ninth box is refused" {
  sim.allow_panics(1)
  boxes = List.filled(9, box_around(bracket))
  expect tasks.isolated(() => Belt { fixtures: boxes }) fails tasks.StopReport { .. }
}

test "a box is refused if its least isn't below its greatest" {
  sim.allow_panics(1)
  var spans = [Span { low: 600, high: 601 }; 3]
  expect tasks.isolated(() => Fixture { x: spans[0], y: spans[1], z: spans[2] }) succeeds

  spans[each(0..3)].high = each(600, 599)
  expect tasks.isolated(() => Fixture {
    x: spans[0],
    y: spans[1],
    z: spans[2],
  }) fails tasks.StopReport { .. }
}

test "an empty belt has no reports, even if its fixtures are black" {
  is_dark = each(false, true)
  scan = scan_of([bracket, guide, bar].map(block => Solid { ..block, is_dark }), [])
  expect verdicts(scan) == [] and inspect(scan).decision.reason == :no_body
}

// The smallest box around a block and every sensor's shadow of it, as seen from above.
fn box_with_shadows(block: Solid) -> Fixture {
  var box = box_around(block)
  scale = 2000.0 / (2000.0 - block.lift - block.height)
  for way in [-1.0, 1.0] {
    x = span_around(way * 640.0 + (block.x - way * 640.0) * scale, block.length * scale)
    y = span_around(way * 450.0 + (block.y - way * 450.0) * scale, block.width * scale)
    box = Fixture {
      x: Span { low: min(box.x.low, x.low + 10), high: max(box.x.high, x.high - 10) },
      y: Span { low: min(box.y.low, y.low + 10), high: max(box.y.high, y.high - 10) },
      z: box.z,
    }
  }

  box
}

test "an empty belt has no reports with any fixtures whose shadows are beneath their boxes" (
  seed: u32,
) {
  set_time_limit(120s)
  var rng = random.new(seed)
  blocks = List.filled_by(1 + rng.below(8), _ => Solid {
    length: between(edit rng, 10.0, 500.0),
    width: between(edit rng, 10.0, 500.0),
    height: between(edit rng, 10.0, 200.0),
    x: between(edit rng, -850.0, 850.0),
    y: between(edit rng, -550.0, 550.0),
    lift: 600.0 * rng.float().powi(3),
    is_dark: rng.chance(0.3),
  })

  rig = Rig {
    ..rig_with(blocks.map(box_with_shadows)),
    seed,
    spacing: between(edit rng, 8.0, 20.0),
  }

  expect verdicts(rig.scan(blocks)) == []
}

test "a guide neither joins two bags nor shortens their gap" {
  (x, gap, second) = each(
    (450.0, 350, (Handling.belt, Reason.fits)),
    (375.0, 200, (Handling.wait, Reason.too_close)),
  )
  scan = scan_of([guide], [Solid { ..cabin, x }, Solid { ..cabin, x: -x }])
  expect verdicts(scan) == [(:belt, :fits), second]
  expect is_about(inspect_each(scan)[1].gap, gap)
}

test "a suitcase rides near a guide, or right against it" {
  expect_suitcase_rides(scan_of([guide], [Solid { ..suitcase, y: each(-130.0, -190.0, -210.0) }]))
  expect_either_way(scan_of([guide], [Solid { ..suitcase, y: -220.0 }]), :belt, :fits)
}

test "a shadow that isn't beneath a box counts" {
  black = Solid { length: 200.0, width: 60.0, height: 20.0, y: -420.0, is_dark: true }
  expect verdicts(scan_of([guide], [black])) == [(:by_hand, :no_body)]

  bag = Solid { ..suitcase, y: -100.0 }
  expect_either_way(scan_of([guide], [bag, black]), :by_hand, :partly_unseen)
}

test "a box that's below the belt excuses nothing" {
  box = Fixture { ..box_around(cabin), z: Span { low: -100, high: -1 } }
  expect verdicts(rig_with([box]).scan([Solid { ..cabin, is_dark: true }]))
    == [(:by_hand, :no_body)]
}

test "a suitcase rides near the belt that an overhead shelf hides" {
  shelf = Solid { length: 600.0, width: 230.0, height: 20.0, y: 415.0, lift: 300.0 }
  expect_suitcase_rides(scan_of([shelf], [suitcase]))
}

const hood = Solid { length: 400.0, width: 1060.0, height: 20.0, x: 500.0, lift: 320.0 }

test "a suitcase goes by hand if the unseen belt beneath a hood comes right up to it" {
  expect_either_way(scan_of([hood], [Solid { ..suitcase, x: -80.0 }]), :by_hand, :partly_unseen)
}

test "a bag that's too long doesn't ride, though a hood hides its end" {
  scan = scan_of([hood], [Solid { ..suitcase, length: 1000.0, x: each(0.0, 100.0) }])
  expect inspect(scan).decision.handling == :by_hand
  expect verdicts(scan).all(((handling, _)) => handling == :by_hand)
}

test "a bag doesn't ride if it's too long by a black end that's just beneath a bar" {
  ahead = Solid { ..bar, x: 200.0 }
  lit = Solid { length: 880.0, width: 400.0, height: 250.0, x: -270.0 }
  expect_either_way(scan_of([ahead], [lit]), :belt, :fits)

  black = Solid { ..lit, length: 60.0, x: 200.0, is_dark: true }
  expect_either_way(scan_of([ahead], [lit, black]), :by_hand, :partly_unseen)
}

test "a bar doesn't cut a black case into scraps" {
  black = Solid { length: 250.0, width: 250.0, height: 200.0, y: 250.0, is_dark: true }
  expect verdicts(scan_of([bar], [Solid { ..cabin, y: -260.0 }, black]))
    == [(:by_hand, :partly_unseen)]
}

test "a bar doesn't lengthen the gap behind a black case" {
  bags = [
    Solid { ..cabin, x: 245.0, radius: 0.0, is_dark: true },
    Solid { ..cabin, length: 400.0, x: -510.0 },
  ]
  expect verdicts(scan_of([bar], bags)) == [(:by_hand, :no_body), (:wait, :too_close)]
}

test "a bag isn't narrowed by what a guide's box takes off it" {
  wide = Solid { length: 800.0, width: 705.0, height: 250.0, y: -97.5 }
  long_guide = Solid { ..guide, length: 1400.0, height: 300.0 }
  expect_either_way(scan_of([long_guide], [wide]), :by_hand, :partly_unseen)
  expect_either_way(
    scan_of([long_guide], [Solid { ..wide, width: 680.0, y: -110.0 }]),
    :belt,
    :fits,
  )
}

// Moves a block sideways until it's this far from the guide's face.
fn beside_guide(block: Solid, mm: F64) -> Solid {
  (angle, radius) = (block.degrees.to_radians(), block.radius)
  reach = (block.length / 2.0 - radius) * angle.sin().abs()
    + (block.width / 2.0 - radius) * angle.cos().abs()
  Solid { ..block, y: -450.0 + mm + reach + radius }
}

test "an ordinary suitcase rides against a guide, and one that's too long doesn't" (seed: u32) {
  set_time_limit(120s)
  var rng = random.new(seed)
  fixtures = [Solid { ..guide, length: between(edit rng, 300.0, 1700.0) }, bar]
  rig = Rig {
    ..rig_with(fixtures.map(block => box_around(block))),
    seed,
    spacing: between(edit rng, 6.0, 12.0),
  }

  bag = Solid {
    ..suitcase,
    height: between(edit rng, 100.0, 300.0),
    x: between(edit rng, -100.0, 100.0),
    degrees: between(edit rng, 0.0, 180.0),
  }

  gap = 15.0 * rng.float().powi(2)
  expect_either_way(rig.scan(fixtures + [beside_guide(bag, gap)]), :belt, :fits)

  too_long = Solid { ..bag, length: 903.0, degrees: 90.0 }
  scan = rig.scan(fixtures + [beside_guide(too_long, gap)])
  expect inspect(scan).decision.handling == :by_hand
  expect verdicts(scan).map(((handling, _)) => handling) == [:by_hand]
}

test "a flat box excuses a shadow beside a low fixture, and a suitcase rides over it" {
  shadow = Solid { length: 300.0, width: 100.0, height: 0.5, y: -400.0, is_dark: true }
  rig = rig_with([
    box_around(guide),
    Fixture { ..box_around(shadow), z: Span { low: -1, high: 1 } },
  ])
  expect verdicts(rig.scan([guide, shadow])) == []
  expect_suitcase_rides(rig.scan([guide, shadow, Solid { ..suitcase, y: -150.0 }]))
}

test "a thin guide's box doesn't make fine rays look coarse, so a speck is still only dust" {
  y = -285 - each(0..10)
  box = Fixture {
    x: Span { low: -800, high: 800 },
    y: Span { low: y, high: y + 30 },
    z: Span { low: -10, high: 160 },
  }

  var points: List<Point> = [Point { x: 475.0, y: 0.0, z: 50.0 }]
  for across in -528..530 by 5 {
    for along in -798..800 by 5 {
      is_lid = along.abs() <= 440 and across.abs() <= 200
      points.push(Point { x: F32(along), y: F32(across), z: if is_lid { 250.0 } else { 0.0 } })
    }
  }

  var scan = Scan(Belt { fixtures: [box] })
  scan.add(identity_pose(), points)
  expect_either_way(scan, :belt, :fits)
}

// Raised fixtures that are lower than something in view.

// Each of 50 scans, with the fixture listed.
fn each_scan_of(fixture: Solid, bags: [Solid], length: Int = 1600) -> Scan {
  Rig { ..each_rig(), belt: Belt { length, fixtures: [box_around(fixture)] } }.scan(
    [fixture] + bags
  )
}

fn expect_no_ride(scan: Scan) {
  expect inspect(scan).decision.handling != :belt
  expect verdicts(scan) is [(handling, _)] and handling != :belt
}

const low_shelf = Solid { length: 900.0, width: 150.0, height: 20.0, y: 425.0, lift: 200.0 }

test "a bag goes by hand with its low black side beneath a shelf" {
  lit = Solid { length: 800.0, width: 660.0, height: 280.0, y: 10.0 }
  black = Solid { length: 800.0, width: 140.0, height: 150.0, y: 410.0, is_dark: true }
  expect_either_way(each_scan_of(low_shelf, [lit, black]), :by_hand, :partly_unseen)
}

test "a suitcase that's clear of a low shelf rides" {
  expect_either_way(each_scan_of(low_shelf, [Solid { ..suitcase, y: -150.0 }]), :belt, :fits)
}

test "unseen belt beneath a box counts just if its underside is more than the clearance up" {
  (underside, handling, reason) = each(
    (190, Handling.by_hand, Reason.partly_unseen),
    (7, Handling.by_hand, Reason.partly_unseen),
    (6, Handling.belt, Reason.fits),
    (0, Handling.belt, Reason.fits),
  )

  box = Fixture {
    x: Span { low: -460, high: 460 },
    y: Span { low: 340, high: 510 },
    z: Span { low: underside, high: 230 },
  }

  rig = Rig { ..each_rig(), belt: Belt { fixtures: [box] } }
  expect_either_way(rig.scan([low_shelf, Solid { ..suitcase, y: 110.0 }]), handling, reason)
}

test "a low shelf alone gives no reports" { expect verdicts(each_scan_of(low_shelf, [])) == [] }

test "a suitcase doesn't ride with its strap hidden beneath a shelf" {
  shelf = Solid { ..low_shelf, width: 200.0, y: 410.0, lift: 150.0 }
  strap = Solid { length: 30.0, width: 215.0, height: 12.0, y: 377.0 }
  expect_no_ride(each_scan_of(shelf, [Solid { ..suitcase, y: 60.0 }, strap]))
}

const high_hood = Solid { length: 200.0, width: 1060.0, height: 20.0, lift: 520.0 }
const too_tall = Solid { length: 300.0, width: 300.0, height: 560.0, radius: 30.0, x: 1200.0 }

test "a tall bag far ahead doesn't let a case ride close behind a black one that's under a hood" {
  cases = [Solid { ..cabin, x: 200.0, is_dark: true }, Solid { ..cabin, x: -600.0 }]
  expect verdicts(each_scan_of(high_hood, [too_tall] + cases, length: 3000))
    == [(:by_hand, :too_tall), (:by_hand, :no_body), (:wait, :too_close)]
}

test "a tall bag far ahead doesn't let a case ride beside a black one that's under a hood" {
  expect verdicts(each_scan_of(high_hood, [too_tall] + pair_side_by_side, length: 3000))
    == [(:by_hand, :too_tall), (:by_hand, :partly_unseen)]
}

test "no bag rides that's too wide by a part beneath a shelf, whatever their heights" (seed: u32) {
  set_time_limit(120s)
  var rng = random.new(seed)
  lift = 40.0 + 500.0 * rng.float().powi(2)
  shelf = Solid { ..low_shelf, width: 250.0, y: 375.0, lift }
  lit = Solid { length: 800.0, width: 600.0, height: between(edit rng, 100.0, 490.0), y: -50.0 }
  part = Solid {
    length: between(edit rng, 100.0, 500.0),
    width: 300.0,
    height: between(edit rng, 15.0, min(lift, lit.height)),
    y: between(edit rng, 250.0, 340.0),
    is_dark: rng.chance(0.5),
  }

  rig = Rig { ..rig_with([box_around(shelf)]), seed, spacing: between(edit rng, 6.0, 12.0) }
  expect_no_ride(rig.scan([shelf, lit, part]))
}

test "a bag far ahead changes nothing for those at a hood, however tall it is" (seed: u32) {
  set_time_limit(120s)
  var rng = random.new(seed)
  roof = Solid { ..high_hood, lift: between(edit rng, 250.0, 600.0) }
  black = Solid { ..cabin, x: between(edit rng, -100.0, 250.0), is_dark: true }
  lit = Solid { ..cabin, x: black.x - 550.0 - between(edit rng, 130.0, 400.0) }
  rig = Rig { belt: Belt { length: 3000, fixtures: [box_around(roof)] }, noise: 0.0, dust: 0.0 }
  (low, tall) = (Solid { ..too_tall, height: 100.0 }, Solid { ..too_tall, height: 650.0 })
  expect verdicts(rig.scan([roof, tall, black, lit]))[1..]
    == verdicts(rig.scan([roof, low, black, lit]))[1..]
}
