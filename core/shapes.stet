// Tells a bag that would roll from one that would sit still.

import cpu/simd512
import sorted/numbers
import ./boxes { Bounds, Span, Spot, ticks_per_mm }
import ./contacts { places_reached }
import ./grids { cell_ticks }
import ./parts { skin_ticks }
import ./scans { Belt }
import ./slices { roundness_of_slices }
import ./views { View }

pub type Percent = Int where 0 <= it <= 100

// Returns 100 for a body that's a circle when it's seen from the front or the side, and 0 for one
// with a sharp upper edge in both views. It's the radius of the shoulders, as a share of the radius
// that a circle of the body's size would have. So a flat bag with soft edges scores low. If its
// slices are rounder than that, it's their roundness.
pub fn roundness(view: View, box: Bounds, belt: Belt) -> Percent {
  require not view.runs.is_empty()

  // Smoothing takes the crown off a thin roll, and a slice has no box to say how high that was.
  (tops, crowned) = (tops_of(view, 0), tops_of(view, skin_ticks))
  as_seen = max(roundness_of_whole(tops, box), roundness_of_slices(crowned, box))

  // A roll looks square on a side that a mask or a box has cut off, so it's also judged as if it
  // went on there. Coarse rays may miss its last cell.
  reached = places_reached(view.solid, view.runs, belt, near: 2)
  if reached.is_empty() { return as_seen }
  max(
    as_seen,
    max(roundness_of_whole(tops, box.grown(reached)), roundness_of_slices(crowned + reached, box)),
  )
}

fn roundness_of_whole(tops: [Spot], box: Bounds) -> Percent {
  (cosine, sine) = (i32(box.heading.cosine), i32(box.heading.sine))
  max(
    roundness_of_view(tops, box, box.along, cosine, sine),
    roundness_of_view(tops, box, box.across, -sine, cosine),
  )
}

// The middle of the body's top in each cell, as high as it was seen there, up to `rise` above
// `solid`. Filling the gaps between specks raises `solid` too, so a cell whose highest spot isn't
// body shows nothing, and gets 0.
simd fn tops_of(view: View, rise: u8) -> List<Spot> {
  simd512.enable()
  var tops = List.filled(grids.area(view.runs), Spot { x: 0, y: 0, z: 0 }), at = 0
  for run in view.runs {
    first = view.solid.layout.middle_of(run.start)
    seen = view.heights.cells[run.start..run.end]
    for i, top in view.solid.cells[run.start..run.end] {
      z = if seen[i] <= Int(top) + skin_ticks { min(seen[i], top + i16(rise)) } else { i16(0) }
      tops[at + i] = Spot { x: i16(first.x + i * cell_ticks), y: first.y, z }
    }

    at += run.end - run.start
  }

  tops
}

// A heading's cosine or sine.
type Fraction = i32 where -(1 << 21) <= it <= 1 << 21

// (x, y) is the direction of `span`, times the heading's scale.
fn roundness_of_view(tops: [Spot], box: Bounds, span: Span, x: Fraction, y: Fraction) -> Percent {
  // A gap is the distance from one of the box's upper edges to the body, going level and then down.
  scale = box.heading.scale
  toward_low = nearly_greatest(positions(tops, -x, -y, i32(scale)))
  toward_high = nearly_greatest(positions(tops, x, y, i32(scale)))
  millimeter = ticks_per_mm * scale
  gap = box.up.high + min(-span.low - toward_low / millimeter, span.high - toward_high / millimeter)
  share_of_circle(gap, max(span.size(), box.up.size()))
}

// A circle's gap is 1 - sqrt(1/2) of its diameter. A ridge has an even larger one.
pub fn share_of_circle(gap: Int, diameter: Int) -> Percent {
  (gap * 100_000 / (293 * diameter)).clamp(0, 100)
}

// How far each spot is in a direction.
simd fn positions(spots: [Spot], x: Fraction, y: Fraction, z: Fraction) -> List<Int> {
  simd512.enable()
  spots.map(spot => Int(spot.x) * Int(x) + Int(spot.y) * Int(y) + Int(spot.z) * Int(z))
}

// Leaves out the greatest hundredth, or else one speck could square off a shoulder.
simd fn nearly_greatest(values: [Int]) -> Int {
  require not values.is_empty()

  simd512.enable()
  skipped = values.size / 100

  // The values are dealt into piles, and more than `skipped` of those reach `floor`. So the answer
  // does too, and only the few values above it have to be sorted.
  pile_count = min((skipped + 1).round_up(32), values.size)
  var greatest = copy values[..pile_count]
  for at in pile_count..values.size by pile_count {
    for pile, value in values[at..min(at + pile_count, values.size)] {
      greatest[pile] = max(greatest[pile], value)
    }
  }

  numbers.sort_ints(edit greatest)
  floor = greatest[pile_count - 1 - skipped]
  var above = values.filter(value => value > floor)
  if above.size <= skipped { return floor }
  numbers.sort_ints(edit above)
  above[above.size - 1 - skipped]
}
