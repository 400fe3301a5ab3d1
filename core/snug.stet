// Finds the heading at which a box fits a hull best.

import cpu/simd512
import ./boxes { Bounds, Heading, Spot, heading_count }
import ./outlines { Hull }

// Returns the box with the least floor area, of those at every heading.
pub fn snug_box(hull: Hull) -> Bounds {
  require not hull.left.is_empty(), not hull.right.is_empty()
  claim every corner in hull.left + hull.right { result.holds(corner) }
  claim result.up.low <= 0

  boxes.enclose(hull.left + hull.right, best_heading(hull))
}

// A number for each heading.
type PerHeading = [Int; heading_count]

// A heading's cosine or sine.
type Fraction = i32 where 0 <= it <= 1 << 21

// Every heading's numbers, in arrays that a vector loop can read.
data Headings {
  cosines: [Fraction; heading_count] = [0; heading_count],
  sines: [Fraction; heading_count] = [0; heading_count],
  scales: [F64; heading_count] = [0.0; heading_count],
}

const headings = all_headings()

fn all_headings() -> Headings {
  var all = Headings {}
  for i in 0..heading_count {
    heading = Heading(i)
    (all.cosines[i], all.sines[i]) = (i32(heading.cosine), i32(heading.sine))
    all.scales[i] = F64(heading.scale)
  }

  all
}

// A tie goes to the smallest turn.
simd fn best_heading(hull: Hull) -> Heading {
  simd512.enable()

  // The headings cover a quarter turn, so each side of the box only meets a quarter of the hull.
  leftmost = hull.left.find_max_by(corner => corner.y) else panic("a hull has corners")
  rightmost = hull.right.find_min_by(corner => corner.y) else panic("a hull has corners")
  front = reach(hull.left[leftmost..], corner => (i32(corner.x), i32(corner.y)))
  left = reach(hull.left[..leftmost + 1], corner => (i32(corner.y), -i32(corner.x)))
  back = reach(hull.right[..rightmost + 1], corner => (-i32(corner.x), -i32(corner.y)))
  right = reach(hull.right[rightmost..], corner => (-i32(corner.y), i32(corner.x)))

  var areas = [0.0; heading_count]
  for i in 0..heading_count {
    scale = headings.scales[i]
    areas[i] = F64(front[i] + back[i]) / scale * (F64(left[i] + right[i]) / scale)
  }

  var best = 0, least_area = F64.infinity()
  for i, area in areas {
    if area < least_area { (best, least_area) = (i, area) }
  }

  Heading(best)
}

// How far the farthest corner is along each heading, once `turn` has turned it by quarters.
inline fn reach(corners: [Spot], turn: fn(Spot) -> (i32, i32)) -> PerHeading {
  var farthest = [Int.min_value(); heading_count]
  for corner in corners {
    (x, y) = turn(corner)
    for i in 0..heading_count {
      along = Int(x) * Int(headings.cosines[i]) + Int(y) * Int(headings.sines[i])
      farthest[i] = max(farthest[i], along)
    }
  }

  farthest
}
