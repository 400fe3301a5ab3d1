// The bags, fixtures and sensors that many tests scan.

import bagride { Belt, Fixture, Pose, Span }
import ../../made_up { Rig, Solid }

pub const suitcase = Solid { length: 700.0, width: 460.0, height: 280.0, radius: 35.0 }
pub const cabin = Solid { length: 550.0, width: 380.0, height: 220.0, radius: 30.0 }
pub const backpack = Solid { length: 520.0, width: 340.0, height: 230.0, radius: 40.0 }

// A cabin case, with a black case beside it.
pub const pair_side_by_side = [
  Solid { ..cabin, y: -260.0 },
  Solid { length: 400.0, width: 250.0, height: 200.0, radius: 30.0, y: 250.0, is_dark: true },
]

pub fn roll_of(length: F64, diameter: F64) -> Solid {
  Solid { length, width: diameter, height: diameter, radius: diameter / 2.0 }
}

pub const bracket = Solid {
  length: 60.0,
  width: 80.0,
  height: 60.0,
  x: 600.0,
  y: 480.0,
  lift: 100.0,
}

// Its face is at y = -450.
pub const guide = Solid { length: 500.0, width: 50.0, height: 150.0, y: -475.0 }

// A dark block over each rail.
pub fn black_rails(belt: Belt) -> List<Solid> {
  [1.0, -1.0].map(way => Solid {
    length: 4000.0,
    width: F64(belt.rail_width + 1),
    height: F64(belt.rail_height + 1),
    y: way * F64(belt.width + belt.rail_width) / 2.0,
    is_dark: true,
  })
}

// It's this much larger than the block on every side.
pub fn box_around(block: Solid, margin: Int = 10) -> Fixture {
  Fixture {
    x: span_around(block.x, block.length, margin),
    y: span_around(block.y, block.width, margin),
    z: span_around(block.lift + block.height / 2.0, block.height, margin),
  }
}

pub fn span_around(middle: F64, size: F64, margin: Int = 10) -> Span {
  Span {
    low: ((middle - size / 2.0).floor().to_int() else panic("it's finite")) - margin,
    high: ((middle + size / 2.0).ceil().to_int() else panic("it's finite")) + margin,
  }
}

// Fine rays in clean air.
pub const fine_rig = Rig { spacing: 5.0, dust: 0.0 }

// That rig for each of 50 scans.
pub fn each_rig() -> Rig { Rig { ..fine_rig, seed: each(0..50) } }

// The pose of a sensor whose frame is the belt's, so its points are exactly where they're put.
pub fn identity_pose() -> Pose {
  Pose([[1.0, 0.0, 0.0], [0.0, 1.0, 0.0], [0.0, 0.0, 1.0]], [0.0, 0.0, 0.0])
}

// A frame that's turned with a solid, and whose origin is on the belt under its middle.
pub fn pose_of(solid: Solid) -> Pose {
  (cosine, sine) = (solid.degrees.to_radians().cos(), solid.degrees.to_radians().sin())
  Pose([[cosine, -sine, 0.0], [sine, cosine, 0.0], [0.0, 0.0, 1.0]], [solid.x, solid.y, 0.0])
}
