// Tries belts that have fixtures in view.

import bagride { Belt, Fixture, Handling, Reason, Scan, Span, inspect, inspect_each }
import sim
import tasks
import ../made_up { Rig, Solid, placed }

const bracket = Solid { length: 60.0, width: 80.0, height: 60.0, x: 600.0, y: 480.0, lift: 100.0 }
const bar = Solid { length: 40.0, width: 1060.0, height: 40.0, lift: 750.0 }

const cabin = Solid { length: 550.0, width: 380.0, height: 220.0, radius: 30.0 }
const suitcase = Solid { length: 700.0, width: 460.0, height: 280.0, radius: 35.0 }
const roll = Solid { length: 500.0, width: 300.0, height: 300.0, radius: 150.0 }

// It's 10 mm larger than the block on every side.
fn box_around(block: Solid) -> Fixture {
  Fixture {
    x: span_around(block.x, block.length),
    y: span_around(block.y, block.width),
    z: span_around(block.lift + block.height / 2.0, block.height),
  }
}

fn span_around(middle: F64, size: F64) -> Span {
  Span {
    low: ((middle - size / 2.0).floor().to_int() else panic("it's finite")) - 10,
    high: ((middle + size / 2.0).ceil().to_int() else panic("it's finite")) + 10,
  }
}

fn rig_with(fixtures: [Fixture]) -> Rig {
  Rig { belt: Belt { fixtures: copy fixtures }, spacing: 5.0, dust: 0.0 }
}

// Each of the fixtures is listed.
fn scan_of(fixtures: [Solid], bags: [Solid]) -> Scan {
  rig_with(fixtures.map(box_around)).scan(fixtures + bags)
}

fn verdicts(scan: Scan) -> List<(Handling, Reason)> {
  inspect_each(scan).map(report => (report.decision.handling, report.decision.reason))
}

fn expect_either_way(scan: Scan, handling: Handling, reason: Reason) {
  decision = inspect(scan).decision
  expect (decision.handling, decision.reason) == (handling, reason)
  expect verdicts(scan) == [(handling, reason)]
}

fn is_about(measured: Int?, mm: Int) -> Bool { measured is some(n) and (n - mm).abs() <= 10 }

fn expect_suitcase_rides(scan: Scan) {
  expect_either_way(scan, :belt, :fits)
  for found in [inspect(scan).measurement, inspect_each(scan)[0].measurement] {
    size = found?.findings.body else panic("it rides")
    expect is_about(size.length, 700) and is_about(size.width, 460) and is_about(size.height, 280)
  }
}

test "a suitcase rides past a bracket, whichever way it's turned" {
  expect_suitcase_rides(scan_of([bracket], placed([suitcase], 15.0 * F64(each(0..24)))))
}

test "it doesn't if the bracket isn't listed" {
  scan = rig_with([]).scan([bracket, suitcase])
  expect inspect(scan).decision.handling != :belt
  expect inspect_each(scan).map(report => report.decision) == [inspect(scan).decision]
}

test "a bar doesn't make a suitcase taller" { expect_suitcase_rides(scan_of([bar], [suitcase])) }

test "beside a bracket, a roll is still round and a black case is still unseen" {
  expect_either_way(scan_of([bracket], [roll]), :tub, :round)
  expect_either_way(scan_of([bracket], [Solid { ..cabin, is_dark: true }]), :by_hand, :no_body)
}

test "there may be eight boxes, which may overlap or be out of the scanned space" {
  far = each(
    Span { low: 2000, high: 2100 },
    Span { low: Int.max_value() - 1, high: Int.max_value() },
    Span { low: Int.min_value(), high: Int.min_value() + 1 },
  )

  boxes = List.filled(7, box_around(bracket)) + [Fixture { x: far, y: far, z: far }]
  expect_suitcase_rides(rig_with(boxes).scan([bracket, suitcase]))
}

test "a ninth is refused" {
  sim.allow_panics(1)
  boxes = List.filled(9, box_around(bracket))
  expect tasks.isolated(() => Belt { fixtures: boxes }) fails tasks.StopReport { .. }
}

test "so is a box whose least isn't below its greatest" {
  sim.allow_panics(1)
  var spans = [Span { low: 600, high: 601 }; 3]
  expect tasks.isolated(() => Fixture { x: spans[0], y: spans[1], z: spans[2] }) succeeds

  spans[each(0..3)].high = each(600, 599)
  expect tasks.isolated(() => Fixture {
    x: spans[0],
    y: spans[1],
    z: spans[2],
  }) fails tasks.StopReport { .. }
}
