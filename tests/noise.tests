// Tries bags under sensors whose noise is as much as the belt's clearance covers.

import bagride { Belt, Decision, inspect }
import ../made_up { Rig, Solid, placed }
import ./helpers/scenes { suitcase }

const noisy = Rig { spacing: 2.7, noise: 2.0, dust: 0.0 }

test "a plain suitcase rides under fine sensors with 2 mm of noise" {
  expect inspect(noisy.scan([suitcase])).decision == Decision { handling: :belt, reason: :fits }
}

test "so it does at any heading, in dust, under coarser sensors and with more noise" {
  rig = each(
    Rig { ..noisy, dust: 0.0002 },
    Rig { ..noisy, spacing: 5.0 },
    Rig { ..noisy, noise: 3.0, belt: Belt { clearance: 9 } },
  )

  seed = each(0..30)
  scan = Rig { ..rig, seed }.scan(placed([suitcase], 12.0 * F64(seed)))
  expect inspect(scan).decision.handling == :belt
}

test "its strap is still found, and the overall box is around just the two" {
  strap = Solid { length: 250.0, width: 30.0, height: 12.0, x: 475.0 }
  report = inspect(noisy.scan([suitcase, strap]))
  expect report.decision == Decision { handling: :tub, reason: :straggler }

  size = report.measurement?.findings.overall else panic("it gets a tub")
  expect 940 <= size.length <= 1010 and size.width <= 582
}

test "noise around a short strap doesn't make it body" {
  strap = Solid { length: 100.0, width: 30.0, height: 12.0, x: 400.0 }
  scan = Rig { ..noisy, noise: each(0.0, 2.0), seed: 41 }.scan(placed([suitcase, strap], 132.0))
  expect inspect(scan).decision == Decision { handling: :tub, reason: :straggler }
}

test "coarse sensors see less noise, so a low strap needs fewer points under them" {
  strap = Solid { length: 200.0, width: 10.0, height: 8.0, x: 450.0 }
  seed = each(0..100)
  scan = Rig { ..noisy, spacing: 12.0, seed }.scan(placed([suitcase, strap], 3.6 * F64(seed)))
  expect inspect(scan).decision.handling != :belt
}

test "a carton that's 20 mm too long still goes by hand" {
  carton = Solid { length: 920.0, width: 400.0, height: 300.0 }
  expect inspect(noisy.scan([carton])).decision
    == Decision { handling: :by_hand, reason: :too_long }
}
