// Tries bags that follow one another.

import bagride { Belt, Handling, Limits, Point, Reason, Scan, inspect, inspect_each }
import ../made_up { Rig, Solid }
import ./helpers/scenes { cabin, fine_rig, identity_pose, pair_side_by_side, roll_of, suitcase }
import ./helpers/verdicts { is_about, verdicts }

const long_rig = Rig { ..fine_rig, belt: Belt { length: 3000 } }

fn cabin_at(x: F64) -> Solid { Solid { ..cabin, x } }

fn suitcase_at(x: F64) -> Solid { Solid { ..suitcase, x } }

fn roll_at(x: F64) -> Solid { Solid { ..roll_of(500.0, 300.0), x } }

fn strap(length: F64, x: F64) -> Solid { Solid { length, width: 30.0, height: 12.0, x } }

fn buckle(x: F64) -> Solid { Solid { length: 40.0, width: 30.0, height: 20.0, x } }

fn verdicts_on(things: [Solid]) -> List<(Handling, Reason)> { verdicts(fine_rig.scan(things)) }

test "three bags are each judged, and have their places and gaps" {
  scan = long_rig.scan([cabin_at(950.0), roll_at(50.0), cabin_at(-900.0)])
  reports = inspect_each(scan)
  expect verdicts(scan) == [(:belt, :fits), (:tub, :round), (:belt, :fits)]
  for i, (start, end) in [(675, 1225), (-200, 300), (-1175, -625)] {
    expect is_about(reports[i].start, start) and is_about(reports[i].end, end)
  }

  expect reports[0].gap is none and is_about(reports[1].gap, 375) and is_about(reports[2].gap, 425)
  expect inspect(scan).decision.reason == :too_long
}

test "an all-dark case between two others is a bag of its own" {
  dark = Solid { ..cabin_at(25.0), is_dark: true }
  scan = long_rig.scan([cabin_at(950.0), dark, cabin_at(-900.0)])
  reports = inspect_each(scan)
  expect verdicts(scan) == [(:belt, :fits), (:by_hand, :no_body), (:belt, :fits)]
  expect reports[1].measurement is none
  expect is_about(reports[1].start, -250) and is_about(reports[1].end, 300)
}

test "so is a flat parcel" {
  parcel = Solid { length: 300.0, width: 200.0, height: 20.0, x: 50.0 }
  expect verdicts(long_rig.scan([cabin_at(950.0), parcel, cabin_at(-900.0)]))
    == [(:belt, :fits), (:tub, :too_small), (:belt, :fits)]
}

test "the next bag's nose waits, and isn't measured with the suitcase" {
  scan = fine_rig.scan([suitcase_at(200.0), cabin_at(each(-900.0, -1035.0))])
  reports = inspect_each(scan)
  expect verdicts(scan) == [(:belt, :fits), (:wait, :arriving)]
  expect is_about(reports[0].measurement?.findings.body.length, 702)
  expect reports[0].measurement?.box
    == inspect(fine_rig.scan([suitcase_at(200.0)])).measurement?.box
}

test "a bag that's leaving still counts for the next one's gap" {
  scan = fine_rig.scan([cabin_at(950.0), suitcase_at(-50.0)])
  reports = inspect_each(scan)
  expect verdicts(scan) == [(:by_hand, :leaving), (:belt, :fits)]
  expect is_about(reports[1].gap, 375)
}

test "a good bag waits if it's too close, and exactly the limit passes" {
  scan = fine_rig.scan([cabin_at(375.0), cabin_at(-375.0)])
  reports = inspect_each(scan)
  expect verdicts(scan) == [(:belt, :fits), (:wait, :too_close)]
  expect is_about(reports[1].gap, 200)

  gap = reports[1].gap else panic("it's the second")
  expect verdicts(scan, Limits { min_gap: each(150, gap) }) == [(:belt, :fits), (:belt, :fits)]
  expect inspect_each(scan, Limits { min_gap: gap + 1 })[1].decision.reason == :too_close
}

expect verdicts_on([cabin_at(375.0), roll_at(-350.0)]) == [(:belt, :fits), (:tub, :round)]

test "a gap is measured from the strap of the bag ahead" {
  scan = fine_rig.scan([cabin_at(450.0), strap(200.0, 125.0), cabin_at(-475.0)])
  reports = inspect_each(scan)
  expect verdicts(scan) == [(:tub, :straggler), (:wait, :too_close)]
  expect is_about(reports[1].gap, 225)
}

test "bags that are close, or joined by a strap or a dark part, are one" {
  dark = Solid { length: 450.0, width: 300.0, height: 200.0, is_dark: true }
  expect verdicts_on([cabin_at(305.0), cabin_at(-305.0)]) == [(:by_hand, :too_long)]
  expect verdicts_on([cabin_at(450.0), cabin_at(-450.0), each(strap(450.0, 0.0), dark)])
    == [(:by_hand, :too_long)]
}

expect verdicts_on([suitcase_at(200.0), buckle(-370.0)]) == [(:tub, :straggler)]

test "a bag that's already too long goes by hand while it's arriving" {
  skis = Solid { length: 1450.0, width: 220.0, height: 150.0, radius: 30.0, x: -500.0 }
  expect verdicts_on([skis]) == [(:by_hand, :too_long)]
}

test "with no bag, only a clear belt has no report" {
  expect verdicts_on([]) == []
  expect verdicts(Scan()) == [(:by_hand, :no_body)]

  dark_nose = Solid { ..cabin_at(-1000.0), is_dark: true }
  expect verdicts_on([each(buckle(0.0), dark_nose)]) == [(:by_hand, :no_body)]
}

test "two cases ride in light dust" {
  set_time_limit(120s)
  var riding = 0
  for seed in 0..100 {
    scan = Rig { spacing: 5.0, seed }.scan([cabin_at(450.0), cabin_at(-450.0)])
    if verdicts(scan) == [(:belt, :fits), (:belt, :fits)] { riding += 1 }
  }

  expect riding >= 97
}

// Adds points that are at these places in the belt's frame.
fn with_points(take scan: Scan, places: [(Int, Int, Int)]) -> Scan {
  scan.add(identity_pose(), places.map(((x, y, z)) => Point { x: F32(x), y: F32(y), z: F32(z) }))
  scan
}

// Up to 1,200 lonely specks, over 500 mm of the belt from this x.
fn specks(count: Size, x: Int) -> List<(Int, Int, Int)> {
  List.filled_by(count, k => (x + k % 10 * 50, k / 10 % 15 * 60 - 420, 400 + k / 150 * 60))
}

test "a cord joins two bags, even if it's as faint as the whole scan's dust" {
  cord = List.filled_by(17, k => (20 * k - 160, 0, 100))

  // With those at the cases' edges, 20 more make under 50 specks on each side, and over 50 in all.
  count = each(0, 20)
  dust = specks(count, 250) + specks(count, -700)
  scan = with_points(fine_rig.scan([cabin_at(450.0), cabin_at(-450.0)]), cord + dust)
  expect verdicts(scan) == [(:by_hand, :too_long)]
}

test "a neighbor's specks neither count against a bag, nor hide its cord" {
  scan = with_points(fine_rig.scan([cabin_at(450.0), cabin_at(-450.0)]), specks(1000, 250))
  expect verdicts(scan, Limits { max_speck_percent: 1 }) == [(:by_hand, :too_noisy), (:belt, :fits)]

  corded = with_points(scan, List.filled_by(7, k => (20 * k - 160, 0, 100)))
  expect verdicts(corded) == [(:belt, :fits), (:tub, :straggler)]
}

test "a black case never rides along with the bag that's in line with it, however near it is" {
  set_time_limit(120s)
  (gap, way) = (F64(each(70..135)), each(1.0, -1.0))
  black = Solid {
    ..cabin_at(way * (227.0 + gap)),
    length: 400.0,
    radius: each(0.0, 30.0),
    is_dark: true,
  }

  scan = fine_rig.scan([cabin_at(way * -248.0), black])
  reports = inspect_each(scan)
  expect reports.size == 2 or verdicts(scan) == [(:by_hand, :partly_unseen)]
  expect reports.last()?.decision.handling != :belt
}

test "nor does one that lies beside it, though the whole scan's inspection lets that ride" {
  scan = fine_rig.scan(pair_side_by_side)
  expect verdicts(scan) == [(:by_hand, :partly_unseen)]
  expect inspect(scan).decision.reason == :fits
}

test "a dark scrap that far to the side doesn't count either way" {
  scrap = Solid { length: 100.0, width: 100.0, height: 50.0, y: 250.0, is_dark: true }
  scan = fine_rig.scan([Solid { ..cabin, y: -260.0 }, scrap])
  expect verdicts(scan) == [(:belt, :fits)]
  expect inspect(scan).decision.reason == :fits
}

test "a black case only counts against the bag in its own stretch" {
  black = Solid { length: 150.0, width: 150.0, height: 100.0, x: 450.0, y: 400.0, is_dark: true }
  cases = [450.0, -450.0].map(x => Solid { ..cabin_at(x), y: -260.0 })
  expect verdicts_on(cases + [black]) == [(:by_hand, :partly_unseen), (:belt, :fits)]
  expect verdicts_on(cases + [Solid { ..black, x: -450.0 }])
    == [(:belt, :fits), (:by_hand, :partly_unseen)]
}
