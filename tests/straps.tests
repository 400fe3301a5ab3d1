// Tries bags with parts that are narrow, but wide enough to be body.

import bagride { Decision, Dimensions, Limits, Report, inspect }
import ../made_up { Rig, Solid, placed }
import ./helpers/scenes { each_rig, suitcase }
import ./helpers/verdicts { expect_either_way }

const backpack = Solid { length: 520.0, width: 340.0, height: 230.0, radius: 60.0 }
const hip_belt = Solid { length: 260.0, width: 120.0, height: 12.0, x: 330.0, lift: 100.0 }
const tub_for_strap = Decision { handling: :tub, reason: :straggler }

// The report on each of 100 scans, between which the bag is turned by `step` degrees.
fn each_report(bag: [Solid], step: F64 = 3.6) -> Report {
  seed = each(0..100)
  inspect(Rig { spacing: 5.0, seed }.scan(placed(bag, step * F64(seed))))
}

fn body_size(report: Report) -> Dimensions {
  report.measurement?.findings.body else panic("it's solid")
}

test "a backpack whose hip belt trails gets a tub, and the belt is still body" {
  report = each_report([backpack, Solid { ..hip_belt, width: each(120.0, 90.0) }])
  expect report.decision == tub_for_strap
  expect 710 <= body_size(report).length <= 730
}

test "a hip belt is judged by the site's limits, and counts toward what a tub has to fit" {
  scan = Rig { spacing: 5.0 }.scan(placed([backpack, hip_belt], each(0.0, 30.0, 45.0)))
  expect inspect(scan, Limits { max_reach: 120 }).decision == tub_for_strap
  expect inspect(scan, Limits { max_reach: 210 }).decision.handling == :belt
  expect inspect(scan, Limits { max_tucked_reach: 120 }).decision.reason == :long_straggler

  short_tub = Dimensions { length: 700, width: 550, height: 450 }
  expect inspect(scan, Limits { tub: short_tub }).decision
    == Decision { handling: :by_hand, reason: :straggler }
}

test "one with two straps side by side doesn't ride" {
  straps = [-27.5, 27.5].map(y => Solid { ..hip_belt, width: 30.0, y })
  expect each_report(straps + [backpack]).decision.handling != :belt
}

test "one with up to four gets a tub, though they span more than 120 mm" {
  (count, width, pitch) = each((4, 25.0, 45.0), (3, 40.0, 60.0), (2, 60.0, 90.0))
  straps = List.filled_by(count, k => Solid {
    length: 300.0,
    width,
    height: 6.0,
    x: 360.0,
    y: (F64(k) - F64(count - 1) / 2.0) * pitch,
    lift: 100.0,
  })

  rig = each_rig()
  bag = placed(straps + [Solid { ..backpack, radius: 40.0 }], each(0.0, 3.6) * F64(rig.seed))
  expect_either_way(rig.scan(bag), :tub, :straggler)
}

test "a guitar case's neck still makes it too long" {
  wide_end = Solid { length: 500.0, width: 380.0, height: 130.0, radius: 30.0, x: -275.0 }
  neck = Solid { length: 610.0, width: 110.0, height: 110.0, radius: 10.0, x: 220.0 }
  report = each_report([wide_end, neck], step: 0.0)
  expect report.decision == Decision { handling: :by_hand, reason: :too_long }
  expect 1047 <= body_size(report).length <= 1057
}

test "a backpack with no strap rides" { expect each_report([backpack]).decision.handling == :belt }

test "so does a suitcase with a pocket" {
  pocket = Solid { length: 80.0, width: 120.0, height: 120.0, x: 350.0, lift: 80.0 }
  expect each_report([suitcase, pocket]).decision.handling == :belt
}

test "a parcel that's narrow all over is a small body, and not a strap" {
  report = each_report([Solid { length: 600.0, width: 110.0, height: 110.0 }])
  expect report.decision == Decision { handling: :tub, reason: :too_small }
  expect 600 <= body_size(report).length <= 607 and 110 <= body_size(report).width <= 117
}
