// Draws random bags and sensors, whose true shapes and settings are known.

import bagride { Belt }
import random { Rng }
import ../../made_up { Rig }

pub fn between(edit rng: Rng, low: F64, high: F64) -> F64 { low + rng.float() * (high - low) }

// Has no dust, and little noise, since with more the belt's points would now and then make a
// straggler. Its rays are from `finest` to `coarsest` apart, and a larger `skew` favors fine ones.
pub fn clean_rig(
  edit rng: Rng,
  belt: Belt,
  finest: F64 = 5.0,
  coarsest: F64 = 20.0,
  skew: u8 = 1,
) -> Rig {
  Rig {
    belt,
    seed: rng.below(1 << 32),
    spacing: finest + (coarsest - finest) * rng.float().powi(skew),
    noise: between(edit rng, 0.0, 1.2),
    dust: 0.0,
  }
}
