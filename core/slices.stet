// Finds how round a body is along most of its length, whatever is on the rest of it.
//
// Seen from the end, a tag or a grip squares off a roll's whole shoulder. Cut into slices, the roll
// is still round in each one that has none of it.

import cpu/simd512
import ./boxes { Bounds, Span, Spot }
import ./grids { cell_ticks }
import ./percents { Percent }
import ./shoulders { share_of_circle }

// Cuts the body into slices that are a cell thick, both along its box and across it. This returns
// the roundness that a third of the slices reach, one way or the other, or else 0 if that's low.
pub fn roundness_of_slices(tops: [Spot], box: Bounds) -> Percent {
  (cosine, sine, scale) = (box.heading.cosine, box.heading.sine, box.heading.scale)
  along = ticks_toward(tops, cosine, sine, scale)
  across = ticks_toward(tops, -sine, cosine, scale)
  percent = max(
    if is_flat(box.across, box.up) { 0 } else { roundest_third(slices_of(tops, along, across)) },
    if is_flat(box.along, box.up) { 0 } else { roundest_third(slices_of(tops, across, along)) },
  )

  // A slice is measured roughly, and would only blunt a sharp bag's edges.
  if percent > 50 { percent } else { 0 }
}

// No grip makes a roll look this flat, and slicing takes time.
fn is_flat(level: Span, up: Span) -> Bool { level.size() > 2 * up.size() }

const fraction_bits = 14

// How far each spot is in the direction (x, y), whose length is `scale`. It's right to half a
// millimeter.
simd fn ticks_toward(spots: [Spot], x: Int, y: Int, scale: Int) -> List<i32> {
  simd512.enable()
  (ahead, left) = (i16((x << fraction_bits) / scale), i16((y << fraction_bits) / scale))
  spots.map(spot => (i32(spot.x) * i32(ahead) + i32(spot.y) * i32(left)) >> fraction_bits)
}

// How far a slice goes to each side, up, and toward each of its upper corners, in ticks.
data Slice {
  low: i32 = i32.max_value(),
  high: i32 = i32.min_value(),
  top: i32 = 0,
  toward_low: i32 = i32.min_value(),
  toward_high: i32 = i32.min_value(),
}

// Each spot's depth says which slice it's in, and `sideways` says where in that.
simd fn slices_of(tops: [Spot], depths: [i32], sideways: [i32]) -> List<Slice> {
  var first = depths[0], last = first
  for depth in depths { (first, last) = (min(first, depth), max(last, depth)) }

  var slices = List.filled((last - first) / cell_ticks + 1, Slice {})
  for i, spot in tops {
    (at, z) = (sideways[i], i32(spot.z))
    edit slice = slices[(depths[i] - first) / cell_ticks]
    slice = Slice {
      low: min(slice.low, at),
      high: max(slice.high, at),
      top: max(slice.top, z),
      toward_low: max(slice.toward_low, z - at),
      toward_high: max(slice.toward_high, z + at),
    }
  }

  slices
}

// A third of a roll may be squared off. The other third allows for its ends, and for the slices
// that a grip is only partly in.
fn roundest_third(slices: [Slice]) -> Percent {
  in_order = slices.filter(slice => slice.top > 0).map(slice => slice.roundness()).sorted()
  if in_order.is_empty() { 0 } else { in_order[2 * in_order.size / 3] }
}

// A shoulder looks squarer at the middles of its cells, since each one's highest spot is on its
// inner side. This makes up for most of that. Any more would make a soft bag rounder than it is.
const margin_ticks = cell_ticks / 3

fn Slice.roundness(self) -> Percent {
  (low, high) = (@low - margin_ticks, @high + margin_ticks)
  gap = @top + min(-low - @toward_low, high - @toward_high)
  share_of_circle(gap, max(high - low, @top))
}
