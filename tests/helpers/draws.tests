// Draws random bags and sensors, whose true shapes and settings are known.

import bagride { Belt, Report, inspect }
import random { Rng }
import ../../made_up { Rig, Solid, placed }

pub fn between(edit rng: Rng, low: F64, high: F64) -> F64 { low + rng.float() * (high - low) }

pub fn any_block(edit rng: Rng, least: [F64; 3], most: [F64; 3]) -> Solid {
  Solid {
    length: between(edit rng, least[0], most[0]),
    width: between(edit rng, least[1], most[1]),
    height: between(edit rng, least[2], most[2]),
    radius: between(edit rng, 0.0, min(least[2] / 2.0, 40.0)),
  }
}

// Puts a bag near the middle of the belt, at any heading.
pub fn dropped(edit rng: Rng, bag: [Solid]) -> List<Solid> {
  (x, y) = (between(edit rng, -150.0, 150.0), between(edit rng, -30.0, 30.0))
  placed(bag, between(edit rng, 0.0, 360.0), x, y)
}

// A block, with up to three other things that may be thin, dark or apart from it.
pub fn odd_bag(edit rng: Rng) -> List<Solid> {
  var bag: List<Solid> = [any_block(edit rng, [150.0, 120.0, 60.0], [950.0, 600.0, 520.0])]
  for _ in 0..rng.below(4) {
    bag.push(Solid {
      ..any_block(edit rng, [20.0, 10.0, 10.0], [500.0, 120.0, 120.0]),
      x: between(edit rng, -400.0, 400.0),
      y: between(edit rng, -250.0, 250.0),
      lift: between(edit rng, 0.0, 200.0),
      degrees: between(edit rng, 0.0, 180.0),
      is_dark: rng.chance(0.3),
    })
  }

  dropped(edit rng, bag)
}

pub fn report_on_dropped(edit rng: Rng, bag: [Solid]) -> Report {
  inspect(Rig { seed: rng.below(1 << 32) }.scan(dropped(edit rng, bag)))
}

// Has as much noise as its belt's clearance covers.
pub fn noisy_rig(edit rng: Rng, finest: F64, coarsest: F64) -> Rig {
  belt = Belt {
    length: 1300 + rng.below(600),
    width: 1000 + rng.below(200),
    rail_height: rng.below(200),
    clearance: 1 + rng.below(30),
  }

  Rig {
    belt,
    spacing: between(edit rng, finest, coarsest),
    noise: F64(belt.clearance) / 3.0,
    dust: if rng.chance(0.5) { 0.0 } else { 0.0002 },
    seed: rng.below(1 << 32),
  }
}

// Has no dust, and little noise, since with more the belt's points would now and then make a
// straggler. Its rays are from `finest` to `coarsest` apart, and a larger `skew` favors fine ones.
pub fn clean_rig(
  edit rng: Rng,
  belt: Belt,
  finest: F64 = 5.0,
  coarsest: F64 = 20.0,
  skew: u8 = 1,
) -> Rig {
  Rig {
    belt,
    seed: rng.below(1 << 32),
    spacing: finest + (coarsest - finest) * rng.float().powi(skew),
    noise: between(edit rng, 0.0, 1.2),
    dust: 0.0,
  }
}

// Has room for two small bags, and may end partway through a cell.
pub fn short_belt(edit rng: Rng) -> Belt { Belt { length: 1300 + rng.below(100) } }
