// Finds the convex hull of some spots, as seen from above.

import cpu/simd512
import ./boxes { Spot }
import ./walls { Wall }

part proofs/outlines

// Only the outermost two spots at each x can be corners of the hull, so only they are kept.
pub type Outline {
  first_x: i16,
  // The greatest y at each x.
  left: List<i16>,
  // The greatest ~y. That mirrors the right side, so that the same code can trace it.
  right: List<i16>,
} where left.size == right.size

// It has room for spots whose x is in this range.
pub fn Outline.new(first_x: i16, last_x: i16) -> Outline {
  require first_x <= last_x
  claim result.is_of([])

  nothing = List.filled(Int(last_x) - first_x + 1, i16.min_value())
  Outline { first_x, left: nothing, right: nothing }
}

// Says that this place is between the outermost two at its x.
pub spec fn Outline.spans(self, x: i16, y: i16) -> Bool {
  at = x - @first_x
  0 <= at < @left.size and -1 - @right[at] <= y <= @left[at]
}

pub spec fn Outline.is_hidden_by(self, wall: Wall) -> Bool {
  every x: i16, y: i16 {
    if @spans(x, y) { wall.hides(x, y) }
  }
}

// Says that the spots are inside its convex hull, between the belt and `top`.
pub spec fn Outline.encloses(self, spots: [Spot], top: i16) -> Bool {
  (every spot in spots { 0 < spot.z <= top })
    and (every wall: Wall {
      if @is_hidden_by(wall) { wall.hides_all(spots) }
    })
}

// Says that it has the outermost of these spots, and nothing else.
pub spec fn Outline.is_of(self, spots: [Spot]) -> Bool {
  (every spot in spots { @spans(spot.x, spot.y) })
    and (every at, y in @left {
      y == -32_768 or (any spot in spots { spot.x == @first_x + at and spot.y == y })
    })
    and (every at, y in @right {
      y == -32_768 or (any spot in spots { spot.x == @first_x + at and spot.y == -1 - y })
    })
}

pub spec fn Outline.has_range_of(self, other: Outline) -> Bool {
  @first_x == other.first_x and @left.size == other.left.size
}

pub inline fn Outline.add(edit self, x: i16, y: i16) {
  claim @has_range_of(old self)
  claim every spots: List<Spot>, z: i16 {
    if (old self).is_of(spots) { @is_of(spots + [Spot { x, y, z }]) }
  }

  at = Int(x) - @first_x
  @left[at] = max(@left[at], y)
  @right[at] = max(@right[at], ~y)
}

// Adds the spots of an outline that has the same range.
pub simd fn Outline.join(edit self, other: Outline) {
  require @first_x == other.first_x, @left.size == other.left.size
  claim @has_range_of(old self)
  claim every ours: List<Spot>, theirs: List<Spot> {
    if (old self).is_of(ours) and other.is_of(theirs) { @is_of(ours + theirs) }
  }

  simd512.enable()
  for at in 0..@left.size { @left[at] = max(@left[at], other.left[at]) }
  for at in 0..@right.size { @right[at] = max(@right[at], other.right[at]) }
}

// Each side has its corners in order of x, from the least x to the greatest.
pub data Hull { left: List<Spot>, right: List<Spot> }

// Gives each corner this z. The outline must have a spot.
pub fn Outline.hull(self, z: i16) -> Hull {
  claim every corner in result.left { corner.z == z }
  claim every wall: Wall {
    if wall.hides_all(result.left + result.right) { @is_hidden_by(wall) }
  }

  var first = 0, last = @left.size - 1
  while @left[first] < ~@right[first] { first += 1 }
  while @left[last] < ~@right[last] { last -= 1 }

  (left, right) = (corners(@left, first, last), corners(@right, first, last))
  hull = Hull {
    left: left.map(at => Spot { x: i16(@first_x + at), y: @left[at], z }),
    right: right.map(at => Spot { x: i16(@first_x + at), y: ~@right[at], z }),
  }

  prove every wall: Wall, x: i16, y: i16 {
    if wall.hides_all(hull.left) and wall.hides_all(hull.right) and @spans(x, y) {
      wall.hides(x, y)
    }
  } by {
    sides_hide_place(self, left, right, wall, x, y)
  }

  hull
}

// This is quickhull. Whatever is farthest above the line between two corners is a corner too.
fn corners(side: [i16], first: Size, last: Size) -> List<Size> {
  require first < side.size
  claim is_path(side, result) and result[0] == first and result[result.size - 1] == last

  var found: List<Size> = [first], ahead: List<Size> = [last]
  while ahead.last() is some(to) {
    invariant if ahead.is_empty() { found[found.size - 1] == last } else { ahead[0] == last }

    from = found[found.size - 1]
    farthest = farthest_above(side[from..to + 1])
    if farthest > 0 {
      ahead.push(from + farthest)
    } else {
      found.push(to)
      _ = ahead.pop()
    }
  }

  found
}

// Returns the index of the y that's farthest above the line from the first to the last, or 0 if
// none is above it.
simd fn farthest_above(ys: [i16]) -> Size {
  require 1 <= ys.size <= 1 << 16
  claim if result == 0 { is_edge(ys, 0, ys.size - 1) }

  simd512.enable()
  (run, rise) = (ys.size - 1, Int(ys[ys.size - 1]) - ys[0])

  // A score has its index in its low bits, so that one maximum finds both. The first wins a tie.
  var best = Int.min_value()
  for at, y in ys {
    invariant every i in 0..at { (ys[i] * run - i * rise) * 65_536 + (65_535 - i) <= best }
    invariant at > 0 or best == Int.min_value()
    invariant if at > 0 and best & 65_535 == 65_535 { best == ys[0] * run * 65_536 + 65_535 }

    best = max(best, (Int(y) * run - at * rise) * 65_536 + (65_535 - at))
  }

  65_535 - (best & 65_535)
}
