// Finds how round a body's shoulders are, as all of it is seen from one direction.

import cpu/simd512
import sorted/numbers
import ./boxes { Bounds, Span, Spot, ticks_per_mm }
import ./percents { Percent }

// The roundness from the front or from the side, whichever is greater.
pub fn roundness_of_whole(tops: [Spot], box: Bounds) -> Percent {
  (cosine, sine) = (i32(box.heading.cosine), i32(box.heading.sine))
  max(
    roundness_of_view(tops, box, box.along, cosine, sine),
    roundness_of_view(tops, box, box.across, -sine, cosine),
  )
}

// A heading's cosine or sine, or the negative of one.
type SignedFraction = i32 where -(1 << 21) <= it <= 1 << 21

// (x, y) is the direction of `span`, times the heading's scale.
fn roundness_of_view(
  tops: [Spot],
  box: Bounds,
  span: Span,
  x: SignedFraction,
  y: SignedFraction,
) -> Percent {
  // A gap is the distance from one of the box's upper edges to the body, going level and then down.
  scale = box.heading.scale
  toward_low = nearly_greatest(positions(tops, -x, -y, i32(scale)))
  toward_high = nearly_greatest(positions(tops, x, y, i32(scale)))
  millimeter = ticks_per_mm * scale
  gap = box.up.high + min(-span.low - toward_low / millimeter, span.high - toward_high / millimeter)
  share_of_circle(gap, max(span.size(), box.up.size()))
}

// A circle's gap is 1 - sqrt(1/2) of its diameter. A ridge has an even larger one.
pub fn share_of_circle(gap: Int, diameter: Int) -> Percent {
  (gap * 100_000 / (293 * diameter)).clamp(0, 100)
}

// How far each spot is in a direction.
simd fn positions(
  spots: [Spot],
  x: SignedFraction,
  y: SignedFraction,
  z: SignedFraction,
) -> List<Int> {
  simd512.enable()
  spots.map(spot => Int(spot.x) * Int(x) + Int(spot.y) * Int(y) + Int(spot.z) * Int(z))
}

// Leaves out the greatest hundredth, or else one speck could square off a shoulder.
simd fn nearly_greatest(values: [Int]) -> Int {
  require not values.is_empty()

  simd512.enable()
  skipped = values.size / 100

  // The values are dealt into piles, and more than `skipped` of those reach `floor`. So the answer
  // does too, and only the few values above it have to be sorted.
  pile_count = min((skipped + 1).round_up(32), values.size)
  var greatest = copy values[..pile_count]
  for at in pile_count..values.size by pile_count {
    for pile, value in values[at..min(at + pile_count, values.size)] {
      greatest[pile] = max(greatest[pile], value)
    }
  }

  numbers.sort_ints(edit greatest)
  floor = greatest[pile_count - 1 - skipped]
  var above = values.filter(value => value > floor)
  if above.size <= skipped { return floor }
  numbers.sort_ints(edit above)
  above[above.size - 1 - skipped]
}
