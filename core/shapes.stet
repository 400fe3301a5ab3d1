// Tells a bag that would roll from one that would sit still.

import sorted/numbers
import ./boxes { Bounds, Span, Spot, ticks_per_mm }
import ./grids { Grid }

pub type Percent = Int where 0 <= it <= 100

// Returns 100 for a body that's a circle when it's seen from the front or the side, and 0 for one
// with a sharp upper edge in both views. It's the radius of the shoulders, as a share of the radius
// that a circle of the body's size would have. So a flat bag with soft edges scores low.
pub fn roundness(solid: Grid, box: Bounds) -> Percent {
  require solid.cells.any(top => top > 0)

  var tops = List<Spot>()
  for cell, top in solid.cells {
    if top > 0 { tops.push(Spot { ..solid.layout.middle_of(cell), z: top }) }
  }

  max(
    roundness_of_view(tops, box, box.along, spot => box.heading.along(spot)),
    roundness_of_view(tops, box, box.across, spot => box.heading.across(spot)),
  )
}

// `position` says where a spot is in the direction of `span`, in ticks times the heading's scale.
fn roundness_of_view(tops: [Spot], box: Bounds, span: Span, position: fn(Spot) -> Int) -> Percent {
  // A gap is the distance from one of the box's upper edges to the body, going level and then down.
  scale = box.heading.scale
  toward_low = nearly_greatest(tops.map(spot => spot.z * scale - position(spot)))
  toward_high = nearly_greatest(tops.map(spot => spot.z * scale + position(spot)))
  millimeter = ticks_per_mm * scale
  gap = box.up.high + min(-span.low - toward_low / millimeter, span.high - toward_high / millimeter)

  // A circle's gap is 1 - sqrt(1/2) of its diameter. A ridge has an even larger one.
  (gap * 100_000 / (293 * max(span.size(), box.up.size()))).clamp(0, 100)
}

// Leaves out the greatest hundredth, or else one speck could square off a shoulder.
fn nearly_greatest(take values: List<Int>) -> Int {
  numbers.sort_ints(edit values)
  values[values.size - 1 - values.size / 100]
}
