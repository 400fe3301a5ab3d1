import random

test "the nearly greatest value is the one that sorting finds" (seed: u32) {
  var rng = random.new(seed)
  spread = 1 << rng.below(20)
  values = List.filled_by(1 + rng.below(1 << rng.below(14)), _ => rng.below(spread) - spread / 2)
  expect nearly_greatest(values) == values.sorted()[values.size - 1 - values.size / 100]
}
