// Tells a bag that would roll from one that would sit still.

import ./boxes { Bounds, Span, Spot, ticks_per_mm }

pub type Percent = Int where 0 <= it <= 100

// Returns 100 for a body that's a circle when it's seen from the front or the side, and 0 for one
// with a sharp upper edge in both views. It's the radius of the shoulders, as a share of the radius
// that a circle of the body's size would have. So a flat bag with soft edges scores low.
pub fn roundness(body: [Spot], box: Bounds) -> Percent {
  require not body.is_empty()

  (along, across) = shoulder_gaps(body, box)
  max(
    roundness_of_view(along, max(box.along.size(), box.up.size())),
    roundness_of_view(across, max(box.across.size(), box.up.size())),
  )
}

fn roundness_of_view(gap_mm: Int, diameter_mm: Int) -> Percent {
  // A circle's gap is 1 - sqrt(1/2) of its diameter. A ridge has an even larger one.
  (gap_mm * 100_000 / (293 * diameter_mm)).clamp(0, 100)
}

// A gap is the least distance from one of the box's upper edges to the body, going level and then
// down. Returns the smaller gap in millimeters of the two edges at the ends of `along`, and the
// same for `across`.
simd fn shoulder_gaps(body: [Spot], box: Bounds) -> (Int, Int) {
  heading = box.heading
  var back = Int.min_value(), front = Int.min_value()
  var right = Int.min_value(), left = Int.min_value()
  for spot in body {
    up = Int(spot.z) * heading.scale
    back = max(back, up - heading.along(spot))
    front = max(front, up + heading.along(spot))
    right = max(right, up - heading.across(spot))
    left = max(left, up + heading.across(spot))
  }

  (smaller_gap(box, box.along, back, front), smaller_gap(box, box.across, right, left))
}

fn smaller_gap(box: Bounds, span: Span, toward_low: Int, toward_high: Int) -> Int {
  millimeter = ticks_per_mm * box.heading.scale
  box.up.high + min(-span.low - toward_low / millimeter, span.high - toward_high / millimeter)
}
