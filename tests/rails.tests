// Tries belts whose rails are black.

import bagride { Belt, Fixture, Scan, Span, inspect }
import random { Rng }
import ../made_up { Rig, Solid }
import ./helpers/draws { between, clean_rig }
import ./helpers/scenes { black_rails, cabin, each_rig, fine_rig, pair_side_by_side, suitcase }
import ./helpers/verdicts { expect_either_way, verdicts }

fn each_scan_of(bags: [Solid]) -> Scan {
  belt = each(Belt { rail_width: 40 }, Belt { width: 991 })
  Rig { ..each_rig(), belt }.scan(black_rails(belt) + bags)
}

test "black rails don't join two bags" {
  expect verdicts(each_scan_of([450.0, -450.0].map(x => Solid { ..cabin, x })))
    == [(:belt, :fits), (:belt, :fits)]
}

test "black rails don't cut off a lone suitcase" {
  expect verdicts(each_scan_of([suitcase])) == [(:belt, :fits)]
}

test "black rails are no bag" { expect verdicts(each_scan_of([])) == [] }

test "a black case between black rails still counts" {
  expect verdicts(each_scan_of(pair_side_by_side)) == [(:by_hand, :partly_unseen)]
}

test "a suitcase goes by hand near a rail that's partly black, and rides near a black one" {
  rig = Rig { ..each_rig(), belt: Belt { rail_width: 60 } }
  stretch = Solid { length: 600.0, width: 61.0, height: 101.0, y: 530.0, is_dark: true }
  near = Solid { ..suitcase, y: 210.0 }
  expect_either_way(rig.scan([stretch, near]), :by_hand, :cut_off)
  expect_either_way(rig.scan([stretch, suitcase]), :belt, :fits)
  expect_either_way(rig.scan(black_rails(rig.belt) + [near]), :belt, :fits)
}

fn rig_with_any_rails(edit rng: Rng) -> Rig {
  belt = Belt {
    length: 1500 + rng.below(20),
    width: 700 + rng.below(400),
    rail_width: 1 + rng.below(if rng.chance(0.7) { 60 } else { 500 }),
    rail_height: rng.below(150),
  }

  clean_rig(edit rng, belt, finest: 8.0)
}

test "an empty belt gives no reports, whichever stretches of its rails are black" (seed: u32) {
  set_time_limit(120s)
  var rng = random.new(seed), rig = rig_with_any_rails(edit rng), scene = black_rails(rig.belt)
  for edit rail in scene {
    if rng.chance(0.3) {
      (rail.length, rail.x) = (between(edit rng, 50.0, 1500.0), 200.0)
    }
  }

  // Half of the belts have a hood, whose shadow comes up to the rails.
  if rng.chance(0.5) {
    scene.push(Solid { length: 300.0, width: 2000.0, height: 20.0, lift: 300.0 })
    (x, y) = (Span { low: -320, high: 320 }, Span { low: -1010, high: 1010 })
    rig.belt.fixtures = [Fixture { x, y, z: Span { low: 290, high: 330 } }]
  }

  expect verdicts(rig.scan(scene)) == []
}

// Puts a block on either side of the belt, this far from the rail.
fn near_rail(edit rng: Rng, block: Solid, belt: Belt, mm: F64) -> Solid {
  way = if rng.chance(0.5) { 1.0 } else { -1.0 }
  Solid { ..block, y: way * ((F64(belt.width) - block.width) / 2.0 - mm) }
}

test "bags that are 40 mm or more from the rails get the same answers if those are black" (
  seed: u32,
) {
  set_time_limit(120s)
  var rng = random.new(seed)
  rig = rig_with_any_rails(edit rng)
  bags = [400.0, -400.0].map(
    x => near_rail(
      edit rng,
      Solid { ..cabin, length: 400.0, x, is_dark: rng.chance(0.3) },
      rig.belt,
      40.0 + 200.0 * rng.float().powi(2),
    )
  )

  (lit, black) = (rig.scan(bags), rig.scan(black_rails(rig.belt) + bags))
  expect verdicts(black) == verdicts(lit)
  expect verdicts(black).map(((handling, _)) => handling is :belt)
    == bags.map(bag => not bag.is_dark)
  expect inspect(black).decision == inspect(lit).decision
}

test "a black case that lies against a black rail is still a bag" (seed: u32) {
  set_time_limit(120s)
  var rng = random.new(seed)
  rig = rig_with_any_rails(edit rng)

  // What's in the outermost 30 mm doesn't count, however narrow the rail is.
  width = F64(150 + max(30 - rig.belt.rail_width, 0))
  black = Solid { length: 160.0, width, height: 100.0, x: 200.0, is_dark: true }
  bags = [near_rail(edit rng, black, rig.belt, 0.0), Solid { ..cabin, x: -380.0 }]
  expect verdicts(rig.scan(black_rails(rig.belt) + bags))
    == [(:by_hand, :no_body), (:wait, :too_close)]
}

test "a black side that overhangs a wide, lit rail still counts, though the belt is seen under it" {
  side = Solid { length: 600.0, width: 250.0, height: 100.0, y: 570.0, lift: 180.0, is_dark: true }
  rig = Rig { ..fine_rig, belt: Belt { rail_width: 250 } }
  expect_either_way(rig.scan([Solid { ..suitcase, y: 220.0 }, side]), :by_hand, :partly_unseen)
}
