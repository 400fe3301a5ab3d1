// Where a sensor is, and how to move its points into the belt's frame.

import ./boxes { Spot, ticks_per_mm }

// A point in a sensor's own frame, in millimeters.
pub data Point { x: F32, y: F32, z: F32 }

pub type BadPose = not_finite | not_rigid

BadPose is Shown {
  fn text(self) -> Text {
    match self {
      :not_finite => "the pose has a number that isn't finite"
      :not_rigid => "the pose's rotation would stretch or skew the points"
    }
  }
}

// A sensor's calibration. Each row gives one of the belt's coordinates, in ticks.
pub type Pose { rows: [[F32; 4]; 3] }

// This lets through a rotation that was written out to four decimal places.
const rigid_tolerance = 3e-4

// A point p is at `rotation * p + position` in the belt's frame, in millimeters. The rotation is
// given by rows. One that isn't rigid is refused, since it could make a large bag look small.
pub fn Pose.new(rotation: [[F64; 3]; 3], position: [F64; 3]) -> Pose fails BadPose {
  var rows = [[F32(0); 4]; 3]
  for i, row in rotation {
    for j, number in [row[0], row[1], row[2], position[i]] {
      rows[i][j] = F32(number * F64(ticks_per_mm))
      if not rows[i][j].is_finite() { fail :not_finite }
    }
  }

  for i, a in rotation {
    for j, b in rotation {
      dot = a[0] * b[0] + a[1] * b[1] + a[2] * b[2]
      if (dot - if i == j { 1.0 } else { 0.0 }).abs() > rigid_tolerance { fail :not_rigid }
    }
  }

  Pose { rows }
}

// Moves a point into the belt's frame, to the nearest tick. A point that's too far away for a Spot,
// or isn't a number, ends up at the edge of a Spot's range, which is outside every Belt.
pub fn Pose.place(self, point: Point) -> Spot {
  (x, y, z) = @unrounded(point)
  Spot { x: nearest_tick(x), y: nearest_tick(y), z: nearest_tick(z) }
}

// The same in ticks, before it's rounded.
internal inline fn Pose.unrounded(self, point: Point) -> (F32, F32, F32) {
  (coordinate(@rows[0], point), coordinate(@rows[1], point), coordinate(@rows[2], point))
}

inline fn coordinate(row: [F32; 4], point: Point) -> F32 {
  point.x * row[0] + point.y * row[1] + point.z * row[2] + row[3]
}

internal inline fn nearest_tick(ticks: F32) -> i16 {
  i16(ticks.round_half_even().to_int_clamped(-32_768, 32_767))
}
