// Tries bags and parts that return no light, beside ones that do.

import bagride { inspect, inspect_each }
import random
import ../made_up { Solid, placed }
import ./helpers/draws { any_block, between, clean_rig, report_on_dropped, short_belt }
import ./helpers/scenes { cabin, fine_rig, pair_side_by_side }
import ./helpers/verdicts { verdicts }

test "a bag goes by hand with a dark part that only just touches it, however round that is" (
  seed: u32,
) {
  var rng = random.new(seed)
  seen = any_block(edit rng, [400.0, 250.0, 150.0], [650.0, 400.0, 350.0])
  diameter = between(edit rng, 150.0, min(2.0 * seen.height, 450.0))
  dark = Solid {
    length: diameter,
    width: max(diameter, between(edit rng, 0.0, 450.0)),
    height: diameter,
    radius: diameter / 2.0 * (1.0 - rng.float().powi(3)),
    x: (seen.length + diameter) / 2.0,
    is_dark: true,
  }

  expect report_on_dropped(
    edit rng,
    placed([seen, dark], 0.0, x: -diameter / 2.0),
  ).decision.handling == :by_hand
}

test "a black case never rides along with the bag that's in line with it, however near it is" {
  set_time_limit(120s)
  (gap, way) = (F64(each(70..135)), each(1.0, -1.0))
  black = Solid {
    ..cabin,
    length: 400.0,
    radius: each(0.0, 30.0),
    x: way * (227.0 + gap),
    is_dark: true,
  }

  scan = fine_rig.scan([Solid { ..cabin, x: way * -248.0 }, black])
  reports = inspect_each(scan)
  expect reports.size == 2 or verdicts(scan) == [(:by_hand, :partly_unseen)]
  expect reports.last()?.decision.handling != :belt
}

test "a black case beside a bag sends it by hand, though `inspect` lets that bag ride" {
  scan = fine_rig.scan(pair_side_by_side)
  expect verdicts(scan) == [(:by_hand, :partly_unseen)]
  expect inspect(scan).decision.reason == :fits
}

test "a dark scrap that's far to a bag's side counts in neither inspection" {
  scrap = Solid { length: 100.0, width: 100.0, height: 50.0, y: 250.0, is_dark: true }
  scan = fine_rig.scan([Solid { ..cabin, y: -260.0 }, scrap])
  expect verdicts(scan) == [(:belt, :fits)]
  expect inspect(scan).decision.reason == :fits
}

test "a black case only counts against the bag in its own stretch" {
  black = Solid { length: 150.0, width: 150.0, height: 100.0, x: 450.0, y: 400.0, is_dark: true }
  cases = [450.0, -450.0].map(x => Solid { ..cabin, x, y: -260.0 })
  expect verdicts(fine_rig.scan(cases + [black])) == [(:by_hand, :partly_unseen), (:belt, :fits)]
  expect verdicts(fine_rig.scan(cases + [Solid { ..black, x: -450.0 }]))
    == [(:belt, :fits), (:by_hand, :partly_unseen)]
}

test "a black case doesn't ride along with a bag, however far to the side it is" (seed: u32) {
  set_time_limit(120s)
  var rng = random.new(seed)
  (way, x) = (if rng.chance(0.5) { 1.0 } else { -1.0 }, between(edit rng, -200.0, 200.0))
  lit = Solid {
    ..any_block(edit rng, [450.0, 300.0, 150.0], [600.0, 400.0, 300.0]),
    y: way * -280.0,
  }

  black = any_block(edit rng, [200.0, 200.0, 80.0], [400.0, 300.0, 300.0])
  y = way * between(edit rng, 80.0, 340.0)
  scan =
    clean_rig(edit rng, short_belt(edit rng)).scan([lit, Solid { ..black, x, y, is_dark: true }])
  expect inspect_each(scan).map(bag => bag.decision.handling) == [:by_hand]
}
