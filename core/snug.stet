// Finds the heading at which a box fits some points best.

import ./boxes { Bounds, Heading, Spot, heading_count }

// Returns the box with the least floor area, of those at every heading.
pub fn snug_box(spots: [Spot]) -> Bounds {
  require not spots.is_empty()
  claim every spot in spots { result.holds(spot) }

  // Only the outline can touch a box's sides, so only it has to be turned a thousand times. The
  // box itself comes from all of the spots, so a poor heading could never leave one out.
  boxes.enclose(spots, best_heading(outline(spots)))
}

// A tie goes to the smallest turn.
fn best_heading(spots: [Spot]) -> Heading {
  var best = Heading(0), least_area = F64.infinity()
  for index in 0..heading_count {
    heading = Heading(index)
    extent = boxes.extent(spots, heading)
    scale = F64(heading.scale)
    area = F64(extent.along.size()) / scale * (F64(extent.across.size()) / scale)
    if area < least_area { (best, least_area) = (heading, area) }
  }

  best
}

// Returns the corners of the convex hull, as seen from above, with a z of 0.
fn outline(spots: [Spot]) -> List<Spot> {
  require not spots.is_empty()

  // Keeping just the outermost two spots for each x also sorts them, in one pass.
  (first_x, last_x) = x_range(spots)
  var sides = List.filled(last_x - first_x + 1, Sides {})
  for spot in spots {
    edit at_x = sides[spot.x - first_x]
    at_x.right = min(at_x.right, spot.y)
    at_x.left = max(at_x.left, spot.y)
  }

  var right_side = List<Spot>(), left_side = List<Spot>()
  for offset, at_x in sides {
    if at_x.right > at_x.left { continue }
    x = i16(first_x + offset)
    extend_side(edit right_side, Spot { x, y: at_x.right, z: 0 }, 1)
    extend_side(edit left_side, Spot { x, y: at_x.left, z: 0 }, -1)
  }

  right_side + left_side
}

// The least and greatest y at one x. They're crossed until a spot is found there.
data Sides { right: i16 = i16.max_value(), left: i16 = i16.min_value() }

simd fn x_range(spots: [Spot]) -> (Int, Int) {
  var low = i16.max_value(), high = i16.min_value()
  for spot in spots {
    low = min(low, spot.x)
    high = max(high, spot.x)
  }

  (Int(low), Int(high))
}

// Adds a corner, and drops those that it hides. `bend` is 1 if the side only turns to the left,
// and -1 if it only turns to the right.
fn extend_side(edit side: List<Spot>, corner: Spot, bend: Int) {
  while side.size >= 2 and bend * left_turn(side[side.size - 2], side[side.size - 1], corner) <= 0 {
    decreases side.size

    side.truncate(side.size - 1)
  }

  side.push(corner)
}

// This is positive if the path through the three spots turns left.
fn left_turn(a: Spot, b: Spot, c: Spot) -> Int {
  (Int(b.x) - a.x) * (Int(c.y) - a.y) - (Int(b.y) - a.y) * (Int(c.x) - a.x)
}
