// Tries bags under sensors whose noise is as much as the belt's clearance covers.

import bagride { Belt, Decision, inspect }
import random
import ../made_up { Rig, Solid, placed }
import ./helpers/draws { any_block, between, dropped, noisy_rig }
import ./helpers/scenes { suitcase }

const noisy = Rig { spacing: 2.7, noise: 2.0, dust: 0.0 }

test "a plain suitcase rides under fine sensors with 2 mm of noise" {
  expect inspect(noisy.scan([suitcase])).decision == Decision { handling: :belt, reason: :fits }
}

test "a suitcase rides in noise at any heading, in dust and under coarser sensors" {
  rig = each(
    Rig { ..noisy, dust: 0.0002 },
    Rig { ..noisy, spacing: 5.0 },
    Rig { ..noisy, noise: 3.0, belt: Belt { clearance: 9 } },
  )

  seed = each(0..30)
  scan = Rig { ..rig, seed }.scan(placed([suitcase], 12.0 * F64(seed)))
  expect inspect(scan).decision.handling == :belt
}

test "a suitcase's strap is found in noise, and the overall box is around just the two" {
  strap = Solid { length: 250.0, width: 30.0, height: 12.0, x: 475.0 }
  report = inspect(noisy.scan([suitcase, strap]))
  expect report.decision == Decision { handling: :tub, reason: :straggler }

  size = report.measurement?.findings.overall else panic("it gets a tub")
  expect 940 <= size.length <= 1010 and size.width <= 582
}

test "noise around a short strap doesn't make it body" {
  strap = Solid { length: 100.0, width: 30.0, height: 12.0, x: 400.0 }
  scan = Rig { ..noisy, noise: each(0.0, 2.0), seed: 41 }.scan(placed([suitcase, strap], 132.0))
  expect inspect(scan).decision == Decision { handling: :tub, reason: :straggler }
}

test "coarse sensors see less noise, so a low strap needs fewer points under them" {
  strap = Solid { length: 200.0, width: 10.0, height: 8.0, x: 450.0 }
  seed = each(0..100)
  scan = Rig { ..noisy, spacing: 12.0, seed }.scan(placed([suitcase, strap], 3.6 * F64(seed)))
  expect inspect(scan).decision.handling != :belt
}

test "a carton that's 20 mm too long goes by hand in noise" {
  carton = Solid { length: 920.0, width: 400.0, height: 300.0 }
  expect inspect(noisy.scan([carton])).decision
    == Decision { handling: :by_hand, reason: :too_long }
}

// Random bags.

test "99 ordinary suitcases in 100 ride, under any noise that the clearance covers" {
  set_time_limit(120s)
  (finest, coarsest) = each((2.7, 5.0), (5.0, 10.0), (10.0, 20.0))
  var rng = random.new(0), riding = 0
  for _ in 0..100 {
    case = any_block(edit rng, [450.0, 300.0, 150.0], [750.0, 500.0, 350.0])
    scan = noisy_rig(edit rng, finest, coarsest).scan(dropped(edit rng, [case]))
    if inspect(scan).decision.handling is :belt { riding += 1 }
  }

  expect riding >= 99
}

// Noise is still body in a cell that the suitcase partly covers. In the tenth scan, one of the few
// points that pass 1.5 times the clearance may be within three cells.
test "noise makes nothing solid, so 9 suitcases in 10 are measured to a cell and their own noise" {
  set_time_limit(120s)
  var rng = random.new(0), snug_count = 0
  for _ in 0..30 {
    case = any_block(edit rng, [500.0, 300.0, 150.0], [750.0, 500.0, 350.0])
    rig = Rig { ..noisy_rig(edit rng, 2.7, 3.0), dust: 0.0 }
    bag = inspect(rig.scan(dropped(edit rng, [case]))).measurement else panic("it's solid")
    size = bag.findings.body
    error = max(F64(size.length) - case.length, F64(size.width) - case.width)
    if error <= 10.0 + 2.0 * rig.noise { snug_count += 1 }
  }

  expect snug_count >= 27
}

test "no noise lets a strap or an oversized bag ride, even if the clearance is too small" (
  seed: u32,
) {
  set_time_limit(120s)
  var rng = random.new(seed)
  covered = noisy_rig(edit rng, 2.7, 12.0)
  rig = Rig { ..covered, noise: covered.noise * between(edit rng, 0.5, 2.0) }
  case = any_block(edit rng, [450.0, 300.0, 150.0], [700.0, 450.0, 350.0])

  // The wider a strap is, the more of its root counts as body. One that's no higher than the noise
  // is past what README.md says can be seen.
  width = between(edit rng, 15.0, 50.0)
  trailing = 80.0 + width + 300.0 * rng.float().powi(3)
  strap = Solid {
    length: trailing + 50.0,
    width,
    height: max(F64(rig.belt.clearance), 3.0 * rig.noise) * between(edit rng, 1.2, 2.0),
    x: (case.length + trailing - 50.0) / 2.0,
    y: between(edit rng, -100.0, 100.0),
  }

  bag: List<Solid> = if rng.chance(0.8) { [case, strap] } else { [Solid { ..case, length: 901.0 }] }

  expect inspect(rig.scan(dropped(edit rng, bag))).decision.handling != :belt
}
