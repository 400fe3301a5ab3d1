// Finds the convex hull of some spots, as seen from above.

import cpu/simd512
import ./boxes { Spot }

// Only the outermost two spots at each x can be corners of the hull, so only they are kept.
pub type Outline {
  first_x: i16,
  // The greatest y at each x.
  left: List<i16>,
  // The greatest ~y. That mirrors the right side, so that the same code can trace it.
  right: List<i16>,
} where left.size == right.size

// It has room for spots whose x is in this range.
pub fn Outline.new(first_x: i16, last_x: i16) -> Outline {
  require first_x <= last_x

  nothing = List.filled(Int(last_x) - first_x + 1, i16.min_value())
  Outline { first_x, left: nothing, right: nothing }
}

pub inline fn Outline.add(edit self, x: i16, y: i16) {
  at = Int(x) - @first_x
  @left[at] = max(@left[at], y)
  @right[at] = max(@right[at], ~y)
}

// Adds the spots of an outline that has the same range.
pub simd fn Outline.join(edit self, other: Outline) {
  require @first_x == other.first_x, @left.size == other.left.size

  simd512.enable()
  for at in 0..@left.size { @left[at] = max(@left[at], other.left[at]) }
  for at in 0..@right.size { @right[at] = max(@right[at], other.right[at]) }
}

// Each side has its corners in order of x, from the least x to the greatest.
pub data Hull { left: List<Spot>, right: List<Spot> }

// Gives each corner this z. The outline must have a spot.
pub fn Outline.hull(self, z: i16) -> Hull {
  var first = 0, last = @left.size - 1
  while @left[first] < ~@right[first] { first += 1 }
  while @left[last] < ~@right[last] { last -= 1 }

  Hull {
    left: corners(@left, first, last).map(at => Spot { x: i16(@first_x + at), y: @left[at], z }),
    right: corners(@right, first, last)
      .map(at => Spot { x: i16(@first_x + at), y: ~@right[at], z }),
  }
}

// This is quickhull. Whatever is farthest above the line between two corners is a corner too.
fn corners(side: [i16], first: Size, last: Size) -> List<Size> {
  var found: List<Size> = [first], ahead: List<Size> = [last]
  while ahead.last() is some(to) {
    from = found[found.size - 1]
    farthest = farthest_above(side[from..to + 1])
    if farthest > 0 {
      ahead.push(from + farthest)
    } else {
      found.push(to)
      _ = ahead.pop()
    }
  }

  found
}

// Returns the index of the y that's farthest above the line from the first to the last, or 0 if
// none is above it.
simd fn farthest_above(ys: [i16]) -> Size {
  require 1 <= ys.size <= 1 << 16

  simd512.enable()
  (run, rise) = (ys.size - 1, Int(ys[ys.size - 1]) - ys[0])

  // A score has its index in its low bits, so that one maximum finds both. The first wins a tie.
  var best = Int.min_value()
  for at, y in ys {
    best = max(best, (Int(y) * run - at * rise) * 65_536 + (65_535 - at))
  }

  65_535 - (best & 65_535)
}
