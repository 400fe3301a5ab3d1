// Tries rolls that don't look round from the end, and soft bags that aren't rolls.

import bagride { Scan }
import ../made_up { Solid, placed }
import ./either_way { each_rig, expect_either_way }

fn roll_of(length: F64, diameter: F64) -> Solid {
  Solid { length, width: diameter, height: diameter, radius: diameter / 2.0 }
}

fn each_turn_of(bag: [Solid]) -> Scan {
  rig = each_rig()
  rig.scan(placed(bag, 3.6 * F64(rig.seed)))
}

test "a roll with a grip on its shoulder gets a tub" {
  grip = Solid { length: 150.0, width: 25.0, height: 60.0, y: 115.0, lift: 230.0 }
  expect_either_way(each_turn_of([roll_of(500.0, 300.0), grip]), :tub, :round)
}

test "so does one with a luggage tag there" {
  tag = Solid { length: 100.0, width: 50.0, height: 3.0, y: 100.0, lift: 222.0 }
  expect_either_way(each_turn_of([roll_of(500.0, 250.0), tag]), :tub, :round)
}

test "a soft duffel or a backpack rides" {
  bag = each(
    Solid { length: 700.0, width: 380.0, height: 300.0, radius: 110.0 },
    Solid { length: 520.0, width: 340.0, height: 230.0, radius: 80.0 },
  )

  expect_either_way(each_turn_of([bag]), :belt, :fits)
}

test "so does a suitcase with a grip or a pocket" {
  suitcase = Solid { length: 700.0, width: 460.0, height: 280.0, radius: 35.0 }
  part = each(
    Solid { length: 150.0, width: 25.0, height: 30.0, lift: 280.0 },
    Solid { length: 80.0, width: 120.0, height: 120.0, x: 350.0, lift: 80.0 },
  )

  expect_either_way(each_turn_of([suitcase, part]), :belt, :fits)
}
