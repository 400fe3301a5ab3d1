// Upright walls, which only proofs use. A box's sides are four of them.

import ./boxes { Bounds, Spot }

// A place is behind it if `a * x + b * y <= limit`.
pub spec data Wall { a: Int, b: Int, limit: Int }

pub spec fn Wall.hides(self, x: Int, y: Int) -> Bool {
  opaque
  @a * x + @b * y <= @limit
}

pub spec fn Wall.hides_all(self, spots: [Spot]) -> Bool {
  every spot in spots { @hides(spot.x, spot.y) }
}

// Says that the spots are in the convex hull of the corners, as seen from above.
pub spec fn surrounds(corners: [Spot], spots: [Spot]) -> Bool {
  every wall: Wall {
    if wall.hides_all(corners) { wall.hides_all(spots) }
  }
}

// The sides of a box that holds some corners also hold whatever they surround.
pub proof fn box_holds_the_rest(box: Bounds, corners: [Spot], spots: [Spot], top: i16) {
  require surrounds(corners, spots), box.up.low <= 0
  require every corner in corners { box.holds(corner) }
  require corners.size > 0 and corners[0].z == top
  require every spot in spots { 0 < spot.z <= top }
  claim every spot in spots { box.holds(spot) }

  (cosine, sine, scale) = (box.heading.cosine, box.heading.sine, box.heading.scale)
  front = Wall { a: cosine, b: sine, limit: box.along.high * 8 * scale - scale }
  back = Wall { a: -cosine, b: -sine, limit: -(box.along.low * 8 * scale + scale) }
  left = Wall { a: -sine, b: cosine, limit: box.across.high * 8 * scale - scale }
  right = Wall { a: sine, b: -cosine, limit: -(box.across.low * 8 * scale + scale) }
  prove front.hides_all(corners)
  prove back.hides_all(corners)
  prove left.hides_all(corners)
  prove right.hides_all(corners)
}

// A wall on the left that hides both ends of a line hides whatever is to the right of it.
pub proof fn hides_beside(wall: Wall, x: Int, y: Int, from: (Int, Int), to: (Int, Int)) {
  require wall.b >= 0, wall.hides(from.0, from.1), wall.hides(to.0, to.1)
  require from.0 <= x <= to.0, from.0 < to.0
  require (y - from.1) * (to.0 - from.0) <= (to.1 - from.1) * (x - from.0)
  claim wall.hides(x, y)

  (before, after) = (x - from.0, to.0 - x)
  prove after * (wall.a * from.0 + wall.b * from.1) <= after * wall.limit
  prove wall.b * (y * (before + after)) <= wall.b * (after * from.1 + before * to.1)
}
