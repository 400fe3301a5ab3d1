part of outlines

// Says that nothing between two indexes is above the line that joins them.
spec fn is_edge(side: [i16], from: Int, to: Int) -> Bool {
  opaque
  0 <= from <= to < side.size
    and (every at in from..to + 1 {
      (side[at] - side[from]) * (to - from) <= (side[to] - side[from]) * (at - from)
    })
}

spec fn is_path(side: [i16], corners: [Size]) -> Bool {
  corners.size > 0
    and (every corner in corners { corner < side.size })
    and (every i in 1..corners.size { is_edge(side, corners[i - 1], corners[i]) })
}

// A wall on the left that hides a side's corners hides all of that side.
proof fn corners_hide_side(wall: Wall, side: [i16], corners: [Size], at: Int) {
  require wall.b >= 0, is_path(side, corners)
  require every corner in corners { wall.hides(corner, side[corner]) }
  require corners[0] <= at <= corners[corners.size - 1]
  claim wall.hides(at, side[at])
  decreases corners.size

  if corners.size > 1 {
    (from, to) = (corners[corners.size - 2], corners[corners.size - 1])
    if at <= from {
      corners_hide_side(wall, side, corners[..corners.size - 1], at)
    } else {
      walls.hides_beside(wall, at, side[at], (from, side[from]), (to, side[to]))
    }
  }
}

proof fn sides_hide_place(
  outline: Outline,
  left: [Size],
  right: [Size],
  wall: Wall,
  x: i16,
  y: i16,
) {
  require is_path(outline.left, left), is_path(outline.right, right), outline.spans(x, y)
  require left[0] <= x - outline.first_x <= left[left.size - 1]
  require right[0] <= x - outline.first_x <= right[right.size - 1]
  require every at in left { wall.hides(outline.first_x + at, outline.left[at]) }
  require every at in right { wall.hides(outline.first_x + at, -1 - outline.right[at]) }
  claim wall.hides(x, y)

  (at, limit) = (x - outline.first_x, wall.limit - wall.a * outline.first_x)
  if wall.b >= 0 {
    moved = Wall { ..wall, limit }
    corners_hide_side(moved, outline.left, left, at)
  } else {
    mirrored = Wall { a: wall.a, b: -wall.b, limit: limit + wall.b }
    corners_hide_side(mirrored, outline.right, right, at)
  }
}

pub proof fn outline_ignores_order(one: Outline, other: Outline, a: [Spot], b: [Spot]) {
  require one.is_of(a), other.is_of(b), one.has_range_of(other), is_permutation(a, b)
  claim one == other
}
