// Tries bags that follow one another.

import bagride {
  BagReport, Belt, Handling, Limits, Point, Reason, Report, Scan, inspect, inspect_each,
}
import random { Rng }
import ../core/things { things_in }
import ../made_up { Rig, Solid, placed }
import ./helpers/draws { any_block, between, clean_rig, noisy_rig, odd_bag, short_belt }
import ./helpers/scenes {
  backpack, black_rails, box_around, bracket, cabin, each_rig, fine_rig, identity_pose, roll_of,
  suitcase,
}
import ./helpers/verdicts { expect_either_way, is_about, verdict_of, verdicts }

const long_rig = Rig { ..fine_rig, belt: Belt { length: 3000 } }

fn cabin_at(x: F64) -> Solid { Solid { ..cabin, x } }

fn suitcase_at(x: F64) -> Solid { Solid { ..suitcase, x } }

fn roll_at(x: F64) -> Solid { Solid { ..roll_of(500.0, 300.0), x } }

fn strap(length: F64, x: F64) -> Solid { Solid { length, width: 30.0, height: 12.0, x } }

fn buckle(x: F64) -> Solid { Solid { length: 40.0, width: 30.0, height: 20.0, x } }

fn verdicts_on(things: [Solid]) -> List<(Handling, Reason)> { verdicts(fine_rig.scan(things)) }

test "three bags are each judged, and have their places and gaps" {
  scan = long_rig.scan([cabin_at(950.0), roll_at(50.0), cabin_at(-900.0)])
  reports = inspect_each(scan)
  expect verdicts(scan) == [(:belt, :fits), (:tub, :round), (:belt, :fits)]
  for i, (start, end) in [(675, 1225), (-200, 300), (-1175, -625)] {
    expect is_about(reports[i].start, start) and is_about(reports[i].end, end)
  }

  expect reports[0].gap is none and is_about(reports[1].gap, 375) and is_about(reports[2].gap, 425)
  expect inspect(scan).decision.reason == :too_long
}

test "an all-dark case between two others is a bag of its own" {
  dark = Solid { ..cabin_at(25.0), is_dark: true }
  scan = long_rig.scan([cabin_at(950.0), dark, cabin_at(-900.0)])
  reports = inspect_each(scan)
  expect verdicts(scan) == [(:belt, :fits), (:by_hand, :no_body), (:belt, :fits)]
  expect reports[1].measurement is none
  expect is_about(reports[1].start, -250) and is_about(reports[1].end, 300)
}

test "a flat parcel between two cases is a bag of its own" {
  parcel = Solid { length: 300.0, width: 200.0, height: 20.0, x: 50.0 }
  expect verdicts(long_rig.scan([cabin_at(950.0), parcel, cabin_at(-900.0)]))
    == [(:belt, :fits), (:tub, :too_small), (:belt, :fits)]
}

test "the next bag's nose waits, and isn't measured with the suitcase" {
  scan = fine_rig.scan([suitcase_at(200.0), cabin_at(each(-900.0, -1035.0))])
  reports = inspect_each(scan)
  expect verdicts(scan) == [(:belt, :fits), (:wait, :arriving)]
  expect is_about(reports[0].measurement?.findings.body.length, 702)
  expect reports[0].measurement?.box
    == inspect(fine_rig.scan([suitcase_at(200.0)])).measurement?.box
}

test "a bag that's leaving still counts for the next one's gap" {
  scan = fine_rig.scan([cabin_at(950.0), suitcase_at(-50.0)])
  reports = inspect_each(scan)
  expect verdicts(scan) == [(:by_hand, :leaving), (:belt, :fits)]
  expect is_about(reports[1].gap, 375)
}

test "a good bag waits if it's too close, and exactly the limit passes" {
  scan = fine_rig.scan([cabin_at(375.0), cabin_at(-375.0)])
  reports = inspect_each(scan)
  expect verdicts(scan) == [(:belt, :fits), (:wait, :too_close)]
  expect is_about(reports[1].gap, 200)

  gap = reports[1].gap else panic("it's the second")
  expect verdicts(scan, Limits { min_gap: each(150, gap) }) == [(:belt, :fits), (:belt, :fits)]
  expect inspect_each(scan, Limits { min_gap: gap + 1 })[1].decision.reason == :too_close
}

expect verdicts_on([cabin_at(375.0), roll_at(-350.0)]) == [(:belt, :fits), (:tub, :round)]

test "a gap is measured from the strap of the bag ahead" {
  scan = fine_rig.scan([cabin_at(450.0), strap(200.0, 125.0), cabin_at(-475.0)])
  reports = inspect_each(scan)
  expect verdicts(scan) == [(:tub, :straggler), (:wait, :too_close)]
  expect is_about(reports[1].gap, 225)
}

test "bags that are close, or joined by a strap or a dark part, are one" {
  dark = Solid { length: 450.0, width: 300.0, height: 200.0, is_dark: true }
  expect verdicts_on([cabin_at(305.0), cabin_at(-305.0)]) == [(:by_hand, :too_long)]
  expect verdicts_on([cabin_at(450.0), cabin_at(-450.0), each(strap(450.0, 0.0), dark)])
    == [(:by_hand, :too_long)]
}

expect verdicts_on([suitcase_at(200.0), buckle(-370.0)]) == [(:tub, :straggler)]

test "a bag that's already too long goes by hand while it's arriving" {
  skis = Solid { length: 1450.0, width: 220.0, height: 150.0, radius: 30.0, x: -500.0 }
  expect verdicts_on([skis]) == [(:by_hand, :too_long)]
}

test "with no bag, only a clear belt has no report" {
  expect verdicts_on([]) == []
  expect verdicts(Scan()) == [(:by_hand, :no_body)]

  dark_nose = Solid { ..cabin_at(-1000.0), is_dark: true }
  expect verdicts_on([each(buckle(0.0), dark_nose)]) == [(:by_hand, :no_body)]
}

test "two cases ride in light dust" {
  set_time_limit(120s)
  var riding = 0
  for seed in 0..100 {
    scan = Rig { spacing: 5.0, seed }.scan([cabin_at(450.0), cabin_at(-450.0)])
    if verdicts(scan) == [(:belt, :fits), (:belt, :fits)] { riding += 1 }
  }

  expect riding >= 97
}

// Adds points that are at these places in the belt's frame.
fn with_points(take scan: Scan, places: [(Int, Int, Int)]) -> Scan {
  scan.add(identity_pose(), places.map(((x, y, z)) => Point { x: F32(x), y: F32(y), z: F32(z) }))
  scan
}

// Up to 1,200 lonely specks, over 500 mm of the belt from this x.
fn specks(count: Size, x: Int) -> List<(Int, Int, Int)> {
  List.filled_by(count, k => (x + k % 10 * 50, k / 10 % 15 * 60 - 420, 400 + k / 150 * 60))
}

test "a cord joins two bags, even if it's as faint as the whole scan's dust" {
  cord = List.filled_by(17, k => (20 * k - 160, 0, 100))

  // With those at the cases' edges, 20 more make under 50 specks on each side, and over 50 in all.
  count = each(0, 20)
  dust = specks(count, 250) + specks(count, -700)
  scan = with_points(fine_rig.scan([cabin_at(450.0), cabin_at(-450.0)]), cord + dust)
  expect verdicts(scan) == [(:by_hand, :too_long)]
}

test "a neighbor's specks neither count against a bag, nor hide its cord" {
  scan = with_points(fine_rig.scan([cabin_at(450.0), cabin_at(-450.0)]), specks(1000, 250))
  expect verdicts(scan, Limits { max_speck_percent: 1 }) == [(:by_hand, :too_noisy), (:belt, :fits)]

  corded = with_points(scan, List.filled_by(7, k => (20 * k - 160, 0, 100)))
  expect verdicts(corded) == [(:belt, :fits), (:tub, :straggler)]
}

test "as a good bag passes, it's arriving, then rides, and then is leaving" {
  set_time_limit(120s)
  rig = each(Rig {}, Rig { spacing: 20.0, belt: Belt { length: 1601, width: 1001 } })
  var reasons = List<Reason>()
  for x in -1040..=1040 by 4 {
    case = Solid { ..cabin, height: 300.0, x: F64(x) }
    reports = inspect_each(Rig { ..rig, seed: x }.scan([case]))
    expect reports.size == 1
    reasons.push(reports[0].decision.reason)
  }

  expect Set.of(reasons).keys() == [:arriving, :fits, :leaving] and reasons.last() == :leaving
}

test "an all-dark case at one end is arriving or leaving, though `inspect` sees no body" {
  (x, handling, reason) =
    each((-700.0, Handling.wait, Reason.arriving), (700.0, Handling.by_hand, Reason.leaving))
  scan = each_rig().scan([Solid { ..cabin, x, is_dark: true }])
  expect verdicts(scan) == [(handling, reason)]
  expect verdict_of(inspect(scan).decision) == (:by_hand, :no_body)
}

test "a suitcase that reaches both ends is one report, and goes by hand, lit or dark" {
  (is_dark, reason) = each((false, Reason.cut_off), (true, Reason.no_body))
  rig = Rig { ..each_rig(), belt: Belt { length: 600 } }
  expect_either_way(rig.scan([Solid { ..suitcase, is_dark }]), :by_hand, reason)
}

test "two cases side by side are one report, in several pieces" {
  case = Solid { length: 500.0, width: 250.0, height: 150.0, radius: 30.0 }
  scan = each_rig().scan([-175.0, 175.0].map(y => Solid { ..case, y }))
  expect_either_way(scan, :by_hand, :several_pieces)
}

test "a case, a tagged roll and a strapped backpack are told apart by black rails and a bracket" {
  fixture = Solid { ..bracket, x: 650.0 }
  belt = Belt { length: 3000, rail_width: 40, fixtures: [box_around(fixture)] }
  tag = Solid { length: 100.0, width: 50.0, height: 3.0, x: 200.0, y: 100.0, lift: 222.0 }
  trailing = Solid { length: 300.0, width: 40.0, height: 6.0, x: -640.0, lift: 100.0 }
  scene = black_rails(belt)
    + [fixture, cabin_at(1100.0)]
    + [Solid { ..roll_of(500.0, 250.0), x: 200.0 }, tag]
    + [Solid { ..backpack, x: -1000.0 }]
    + [-60.0, 0.0, 60.0].map(y => Solid { ..trailing, y })

  reports = inspect_each(Rig { ..each_rig(), belt }.scan(scene))
  expect reports.map(report => verdict_of(report.decision))
    == [(:belt, :fits), (:tub, :round), (:tub, :straggler)]
  expect is_about(reports[1].gap, 375) and is_about(reports[2].gap, 440)
}

// Random streams.

fn expect_same_report_either_way(seed: u32) {
  var rng = random.new(seed)
  rig = Rig { seed, dust: 0.002 * rng.float().powi(2), spacing: between(edit rng, 8.0, 20.0) }
  scan = rig.scan(odd_bag(edit rng))
  if inspect_each(scan) is [bag] and -780 <= bag.start and bag.end <= 780 {
    (own, whole) = (Report { decision: bag.decision, measurement: bag.measurement }, inspect(scan))
    expect own == whole or things_in(scan).any(thing => thing.kind is :large_patch)

    // A black case only makes a difference by being unseen.
    expect own.measurement?.body == whole.measurement?.body
    expect own.measurement?.overall_box == whole.measurement?.overall_box
    expect own.measurement?.findings.seen_percent is some(percent)
      and whole.measurement?.findings.seen_percent is some(more)
      and percent <= more
    expect own.decision == whole.decision or own.decision.reason is :partly_unseen | :cut_off
  }
}

test "one bag that's clear of both ends gets the same report either way" (seed: u32) {
  expect_same_report_either_way(seed)
}

test "a black case far to a bag's side only changes what's unseen in its report" {
  expect_same_report_either_way(88_473_901)
}

// A block with sharp edges that's lit or dark, with one end at this x. `way` is 1 if it's ahead.
fn block_from(edit rng: Rng, x: F64, way: F64) -> Solid {
  solid = any_block(edit rng, [260.0, 200.0, 60.0], [350.0, 450.0, 250.0])
  y = between(edit rng, -200.0, 200.0)
  Solid { ..solid, radius: 0.0, x: x + way * solid.length / 2.0, y, is_dark: rng.chance(0.4) }
}

fn pair_apart(edit rng: Rng, gap: F64) -> List<Solid> {
  x = between(edit rng, -30.0, 30.0)
  [block_from(edit rng, x + gap / 2.0, 1.0), block_from(edit rng, x - gap / 2.0, -1.0)]
}

test "a strip of 130 mm divides two bags, lit or dark" (seed: u32) {
  set_time_limit(120s)
  var rng = random.new(seed), pair = pair_apart(edit rng, 130.0)
  rig = clean_rig(edit rng, short_belt(edit rng))

  // If rays can miss a whole cell, a dark block's patch may reach past it by their spacing.
  if rig.spacing > 12.0 {
    for edit solid in pair {
      if solid.is_dark { solid.length -= 2.0 * rig.spacing }
    }
  }

  expect inspect_each(rig.scan(pair)).size == 2
}

test "a strip under 100 mm doesn't divide two bags, lit or dark" (seed: u32) {
  set_time_limit(120s)
  var rng = random.new(seed), pair = pair_apart(edit rng, 99.9)

  // A dark block's patch is in whole cells, so it may fall short by one, and by the belt's noise.
  for edit solid in pair {
    if solid.is_dark { solid.length += 2.0 * 12.0 }
  }

  expect inspect_each(clean_rig(edit rng, short_belt(edit rng)).scan(pair)).size == 1
}

test "no bag rides that's really under 295 mm behind another, lit or dark" (seed: u32) {
  set_time_limit(120s)
  var rng = random.new(seed)
  pair = pair_apart(edit rng, 295.0 - 165.0 * rng.float().powi(3))
  reports = inspect_each(clean_rig(edit rng, short_belt(edit rng), coarsest: 12.0).scan(pair))
  expect reports.size == 2 and reports[1].decision.handling != :belt
}

// Puts a bag in the middle of a long belt, between two suitcases, and returns the three reports.
fn reports_between_others(edit rng: Rng, bag: [Solid], rig: Rig) -> List<BagReport> {
  others = [1.0, -1.0].map(way => Solid {
    ..any_block(edit rng, [450.0, 300.0, 150.0], [600.0, 450.0, 350.0]),
    x: way * 1150.0,
  })

  longer = Rig { ..rig, belt: Belt { ..rig.belt, length: 3200 } }
  inspect_each(longer.scan(others + placed(bag, between(edit rng, 0.0, 360.0))))
}

test "99 ordinary suitcases in 100 ride in a stream, under any noise that's covered" {
  set_time_limit(120s)
  (finest, coarsest) = each((2.7, 5.0), (5.0, 10.0), (10.0, 20.0))
  var rng = random.new(0), riding = 0
  for _ in 0..34 {
    case = any_block(edit rng, [450.0, 300.0, 150.0], [750.0, 500.0, 350.0])
    reports = reports_between_others(edit rng, [case], noisy_rig(edit rng, finest, coarsest))
    riding += reports.count(report => report.decision.handling is :belt)
  }

  expect riding >= 101
}

test "an oversized, round, trailing or partly dark bag doesn't ride in a stream" (seed: u32) {
  set_time_limit(120s)
  var rng = random.new(seed)
  base = any_block(edit rng, [400.0, 300.0, 150.0], [500.0, 450.0, 350.0])
  end = Solid { ..base, length: 300.0, x: base.length / 2.0, radius: 0.0 }
  bag: List<Solid> = match rng.below(4) {
    0 => [Solid { ..base, length: 913.0 }]  // That is too long by more than the rays are apart.
    1 => [Solid { ..base, width: base.height, radius: base.height / 2.0 }]
    2 => [base, Solid { ..end, width: between(edit rng, 15.0, 200.0), height: 12.0 }]
    else => [base, Solid { ..end, is_dark: true }]
  }

  reports = reports_between_others(edit rng, bag, Rig { seed })
  expect reports.size == 3 and reports[1].decision.handling != :belt
}
