// The things that are always in the sensors' view, such as a bracket, a side guide or a bar.

import ./boxes { Span, Spot, ticks_per_mm }

pub const most_fixtures = 8

// A box around one of them, in the belt's frame and in millimeters. It may stick out of the scanned
// space.
pub data Fixture { x: Span, y: Span, z: Span }
  where x.low < x.high and y.low < y.high and z.low < z.high

pub spec fn Fixture.holds(self, spot: Spot) -> Bool {
  8 * @x.low <= spot.x <= 8 * @x.high
    and 8 * @y.low <= spot.y <= 8 * @y.high
    and 8 * @z.low <= spot.z <= 8 * @z.high
}

// The same test, with no branches.
internal inline fn Fixture.has(self, spot: Spot) -> Bool {
  claim result == @holds(spot)

  is_within(@x, spot.x) & is_within(@y, spot.y) & is_within(@z, spot.z)
}

inline fn is_within(span: Span, ticks: i16) -> Bool {
  (ticks_of(span.low) <= ticks) & (ticks <= ticks_of(span.high))
}

// This is far past every scan, so a face that's farther off acts as one that's there.
const far_mm = 1 << 20

inline fn ticks_of(mm: Int) -> i32 { i32(mm.clamp(-far_mm, far_mm) * ticks_per_mm) }
