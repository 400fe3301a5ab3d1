// Upright boxes around points. All of the arithmetic here is exact.

// A tick is the unit of a Spot.
pub const ticks_per_mm = 8

// One of a Spot's coordinates, in 32 bits.
pub type Ticks = i32 where -32_768 <= it <= 32_767

// A point in the belt's frame, in ticks. x runs along the belt, y across it, and z up from it.
pub data Spot { x: i16, y: i16, z: i16 }

// The number of headings in a quarter turn. Neighbors are at most 0.12 degrees apart.
pub const heading_count = 1024

pub type HeadingIndex = Int where 0 <= it < heading_count

// A turn about the vertical, whose cosine and sine are fractions of `scale`. The three numbers are
// a Pythagorean triple, so turning a point stretches nothing and rounds nothing.
pub type Heading {
  pub readonly cosine: Int where 0 <= it <= 1 << 21,
  pub readonly sine: Int where 0 <= it <= 1 << 21,
  pub readonly scale: Int where 1 <= it <= 1 << 21,
}
  claim @cosine * @cosine + @sine * @sine == @scale * @scale

Heading is Equal

// The tangent of half the angle is index / heading_count.
pub fn Heading.new(index: HeadingIndex) -> Heading {
  square = heading_count * heading_count
  Heading {
    cosine: square - index * index,
    sine: 2 * heading_count * index,
    scale: square + index * index,
  }
}

// Counterclockwise from the belt's x axis, as seen from above. It's from 0 up to 90.
pub fn Heading.degrees(self) -> F64 { F64(@sine).atan2(F64(@cosine)).to_degrees() }

// How far a spot is in this direction, in ticks times `scale`.
pub inline fn Heading.along(self, spot: Spot) -> Int { Int(spot.x) * @cosine + Int(spot.y) * @sine }

// How far a spot is to the left of this direction, in ticks times `scale`.
pub inline fn Heading.across(self, spot: Spot) -> Int {
  Int(spot.y) * @cosine - Int(spot.x) * @sine
}

pub data Span { low: Int, high: Int }

pub fn Span.size(self) -> Int { @high - @low }

// In whole millimeters.
pub data Dimensions { length: Int, width: Int, height: Int }

Dimensions is Shown {
  fn text(self) -> Text { "{@length} x {@width} x {@height} mm" }
}

// A box that's turned about the belt's origin. Its faces are at whole millimeters.
pub data Bounds { heading: Heading, along: Span, across: Span, up: Span }

// The length is the longer of the two level sides.
pub fn Bounds.dimensions(self) -> Dimensions {
  Dimensions {
    length: max(@along.size(), @across.size()),
    width: min(@along.size(), @across.size()),
    height: @up.size(),
  }
}

// Says that a spot is inside with a tick to spare on every side. That's more than a point moves
// when it's rounded to a Spot, so the point that was scanned is inside too.
pub spec fn Bounds.holds(self, spot: Spot) -> Bool {
  heading = @heading
  has_room(@along, spot.x * heading.cosine + spot.y * heading.sine, heading.scale)
    and has_room(@across, spot.y * heading.cosine - spot.x * heading.sine, heading.scale)
    and has_room(@up, spot.z, 1)
}

// The same for a place on the belt, as seen from above.
pub spec fn Bounds.is_over(self, x: Int, y: Int) -> Bool {
  heading = @heading
  has_room(@along, x * heading.cosine + y * heading.sine, heading.scale)
    and has_room(@across, y * heading.cosine - x * heading.sine, heading.scale)
}

spec fn has_room(span: Span, position: Int, scale: Int) -> Bool {
  span.low * 8 * scale + scale <= position <= span.high * 8 * scale - scale
}

// The least and greatest positions of some spots: `along` and `across` in the units of the
// Heading's methods, and `up` in ticks.
pub data Extent { along: Span, across: Span, up: Span }

pub simd fn extent(spots: [Spot], heading: Heading) -> Extent {
  require not spots.is_empty()
  claim every spot in spots {
    result.along.low <= heading.along(spot) <= result.along.high
      and result.across.low <= heading.across(spot) <= result.across.high
      and result.up.low <= spot.z <= result.up.high
  }

  claim any spot in spots { heading.along(spot) == result.along.low }
  claim any spot in spots { heading.along(spot) == result.along.high }
  claim any spot in spots { heading.across(spot) == result.across.low }
  claim any spot in spots { heading.across(spot) == result.across.high }
  claim any spot in spots { spot.z == result.up.low }
  claim any spot in spots { spot.z == result.up.high }

  var back = heading.along(spots[0]), front = back
  var right = heading.across(spots[0]), left = right
  var bottom = spots[0].z, top = bottom
  for spot in spots {
    back = min(back, heading.along(spot))
    front = max(front, heading.along(spot))
    right = min(right, heading.across(spot))
    left = max(left, heading.across(spot))
    bottom = min(bottom, spot.z)
    top = max(top, spot.z)
  }

  Extent {
    along: Span { low: back, high: front },
    across: Span { low: right, high: left },
    up: Span { low: bottom, high: top },
  }
}

// Returns the smallest box at this heading that holds the spots. It reaches down to the belt,
// since sensors overhead can't see what a bag stands on.
pub fn enclose(spots: [Spot], heading: Heading) -> Bounds {
  require not spots.is_empty()
  claim result.heading == heading and result.up.low <= 0
  claim every spot in spots { result.holds(spot) }

  exact = extent(spots, heading)
  up = round_outward(exact.up, 1)
  Bounds {
    heading,
    along: round_outward(exact.along, heading.scale),
    across: round_outward(exact.across, heading.scale),
    up: Span { low: min(up.low, 0), high: up.high },
  }
}

// Converts from ticks times `scale` to millimeters.
fn round_outward(exact: Span, scale: Int) -> Span {
  require 1 <= scale <= 1 << 21
  claim result.low * 8 * scale + scale <= exact.low < (result.low + 1) * 8 * scale + scale
  claim (result.high - 1) * 8 * scale - scale < exact.high <= result.high * 8 * scale - scale

  millimeter = ticks_per_mm * scale
  Span {
    low: (exact.low - scale).floor_div(millimeter),
    high: (exact.high + scale).ceil_div(millimeter),
  }
}

// Returns a box at the same heading that also holds these spots.
pub fn Bounds.grown(self, spots: [Spot]) -> Bounds {
  claim result.heading == @heading
  claim result.along.covers(@along) and result.across.covers(@across) and result.up.covers(@up)
  claim every spot in spots { result.holds(spot) }

  if spots.is_empty() { return self }
  other = enclose(spots, @heading)
  Bounds {
    heading: @heading,
    along: @along.joined(other.along),
    across: @across.joined(other.across),
    up: @up.joined(other.up),
  }
}

pub spec fn Span.covers(self, other: Span) -> Bool { @low <= other.low and other.high <= @high }

pub spec fn Bounds.is_around(self, inner: Bounds) -> Bool {
  @heading == inner.heading
    and @along.covers(inner.along)
    and @across.covers(inner.across)
    and @up.covers(inner.up)
}

internal fn Span.joined(self, other: Span) -> Span {
  Span { low: min(@low, other.low), high: max(@high, other.high) }
}

// Says that this box is around another, and its sides and top are at most this far past that one's.
pub spec fn Bounds.is_near(self, inner: Bounds, reach: Int) -> Bool {
  @heading == inner.heading
    and 0 <= inner.along.low - @along.low <= reach
    and 0 <= @along.high - inner.along.high <= reach
    and 0 <= inner.across.low - @across.low <= reach
    and 0 <= @across.high - inner.across.high <= reach
    and 0 <= @up.high - inner.up.high <= reach
}

// Whether a spot is at most this many millimeters past the box's sides and top.
pub inline fn Bounds.comes_within(self, mm: u8, spot: Spot) -> Bool {
  claim every wider: Bounds {
    if wider.is_near(self, mm) and wider.holds(spot) { result }
  }

  claim if @holds(spot) { result }

  (reach, millimeter) = (i128(mm), i128(ticks_per_mm * @heading.scale))
  (along, across) = (@heading.along(spot), @heading.across(spot))
  (@along.low - reach) * millimeter <= along <= (@along.high + reach) * millimeter
    and (@across.low - reach) * millimeter <= across <= (@across.high + reach) * millimeter
    and spot.z <= (@up.high + reach) * ticks_per_mm
}

// How far this box's sides or top reach past those of a box inside it, at most.
pub fn Bounds.reach_past(self, inner: Bounds) -> Int {
  require @heading == inner.heading

  along = max(inner.along.low - @along.low, @along.high - inner.along.high)
  across = max(inner.across.low - @across.low, @across.high - inner.across.high)
  max(max(along, across), @up.high - inner.up.high)
}

pub proof fn larger_box_holds(box: Bounds, larger: Bounds, spots: [Spot]) {
  require larger.heading == box.heading, every spot in spots { box.holds(spot) }
  require larger.along.covers(box.along), larger.across.covers(box.across), larger.up.covers(box.up)
  claim every spot in spots { larger.holds(spot) }
}

pub proof fn growth_ignores_order(box: Bounds, a: [Spot], b: [Spot]) {
  require is_permutation(a, b)
  claim if box.grown(a) returns one and box.grown(b) returns other { one == other }

  permutation_has_same_items(a, b)
  permutation_size(a, b)
}
