// Made-up bags, and made-up sensors to scan them, for demos and tests. Lengths are in millimeters.

pub module

import random
import ./bagride { Belt, Point, Pose, Scan }

pub data Vector { x: F64, y: F64, z: F64 }

// A block with rounded edges. A large enough radius makes it a ball or a roll. A bag is a list of
// them.
pub data Solid {
  length: F64,
  width: F64,
  height: F64,
  radius: F64 = 0.0,
  // Where its middle is, as seen from above, and how far above the belt its underside is.
  x: F64 = 0.0,
  y: F64 = 0.0,
  lift: F64 = 0.0,
  // How far it's turned counterclockwise.
  degrees: F64 = 0.0,
  // A dark solid stops a ray, and returns nothing.
  is_dark: Bool = false,
}

// Turns a bag about the belt's origin, and then moves it.
pub fn placed(bag: [Solid], degrees: F64, x: F64 = 0.0, y: F64 = 0.0) -> List<Solid> {
  (cosine, sine) = (degrees.to_radians().cos(), degrees.to_radians().sin())
  bag.map(solid => Solid {
    ..solid,
    x: solid.x * cosine - solid.y * sine + x,
    y: solid.x * sine + solid.y * cosine + y,
    degrees: solid.degrees + degrees,
  })
}

// Four tilted sensors, 2 m above the belt.
pub data Rig {
  belt: Belt = Belt {},
  // The distance between one sensor's rays, where they reach the belt.
  spacing: F64 where it > 0.0 = 12.0,
  // The standard deviation of the error in a ray's depth.
  noise: F64 = 1.0,
  // The chance that a ray returns from somewhere in the air.
  dust: F64 = 0.0002,
  seed: Int = 0,
}

// What one sensor saw.
pub data Frame { pose: Pose, points: List<Point> }

// Each sensor's rays meet the belt in a square pattern.
pub fn Rig.frames(self, bag: [Solid]) -> List<Frame> {
  scene = @scene(bag)
  var rng = random.new(@seed)
  @sensors().map(sensor => @frame(scene, sensor, edit rng))
}

// A depth camera, whose rays pass through the pixels of a flat picture.
pub data Camera {
  columns: Size = 640,
  rows: Size = 480,
  // How wide its view is, along a row.
  degrees: F64 = 48.0,
  // The chance that a ray doesn't return.
  lost: F64 = 0.01,
}

// Each sensor is a camera that's aimed at the middle of the belt. This ignores `spacing`.
pub fn Rig.pictures(self, bag: [Solid], camera: Camera = Camera {}) -> List<Frame> {
  scene = @scene(bag)
  var rng = random.new(@seed)
  @sensors().map(sensor => @picture(scene, sensor, camera, edit rng))
}

pub fn Rig.scan(self, bag: [Solid]) -> Scan {
  var scan = Scan(@belt)
  for frame in @frames(bag) { scan.add(frame.pose, frame.points) }
  scan
}

fn Rig.scene(self, bag: [Solid]) -> List<Obstacle> {
  rail = Solid {
    length: 2.0 * F64(@belt.length),
    width: F64(@belt.rail_width),
    height: F64(@belt.rail_height),
  }

  rail_y = (F64(@belt.width) + rail.width) / 2.0
  (bag + [Solid { ..rail, y: rail_y }, Solid { ..rail, y: -rail_y }]).map(Obstacle.new)
}

fn Rig.sensors(self) -> List<Vector> {
  (x, y) = (0.4 * F64(@belt.length), 0.45 * F64(@belt.width))
  [(-x, -y), (-x, y), (x, -y), (x, y)].map(at => Vector { x: at.0, y: at.1, z: 2000.0 })
}

fn Rig.frame(self, scene: [Obstacle], sensor: Vector, edit rng: random.Rng) -> Frame {
  // The sensor's z axis points down, and is tilted toward the middle of the belt.
  tilt = sensor.x.atan2(sensor.z)
  (cosine, sine) = (tilt.cos(), tilt.sin())
  rotation = [[cosine, 0.0, -sine], [0.0, -1.0, 0.0], [-sine, 0.0, -cosine]]
  pose = Pose(rotation, [sensor.x, sensor.y, sensor.z]) catch _ { panic("a rotation is rigid") }

  half_length = F64(@belt.length) / 2.0 + 100.0
  half_width = F64(@belt.width) / 2.0 + F64(@belt.rail_width) + 100.0
  var points = List<Point>(), y = rng.float() * @spacing - half_width
  while y < half_width {
    var x = rng.float() * @spacing - half_length
    while x < half_length {
      ray = Vector { x: x - sensor.x, y: y - sensor.y, z: -sensor.z }
      depth = @depth(scene, sensor, ray, edit rng)
      points.push(Point {
        x: F32(depth * (ray.x * cosine - ray.z * sine)),
        y: F32(depth * -ray.y),
        z: F32(depth * (-ray.x * sine - ray.z * cosine)),
      })

      x += @spacing
    }

    y += @spacing
  }

  Frame { pose, points }
}

fn Rig.picture(
  self,
  scene: [Obstacle],
  sensor: Vector,
  camera: Camera,
  edit rng: random.Rng,
) -> Frame {
  ahead = sensor.times(-1.0 / sensor.length())
  level = Vector { x: -ahead.z, y: 0.0, z: ahead.x }
  right = level.times(1.0 / level.length())
  down = Vector {
    x: ahead.y * right.z,
    y: ahead.z * right.x - ahead.x * right.z,
    z: -ahead.y * right.x,
  }

  rotation = [[right.x, down.x, ahead.x], [right.y, down.y, ahead.y], [right.z, down.z, ahead.z]]
  pose = Pose(rotation, [sensor.x, sensor.y, sensor.z]) catch _ { panic("a rotation is rigid") }

  pixel = 2.0 * (camera.degrees / 2.0).to_radians().tan() / F64(camera.columns)
  var points = List<Point>()
  points.reserve_exact(camera.rows * camera.columns)
  for row in 0..camera.rows {
    for column in 0..camera.columns {
      u = (F64(column) - F64(camera.columns - 1) / 2.0) * pixel
      v = (F64(row) - F64(camera.rows - 1) / 2.0) * pixel
      x = right.x * u + down.x * v + ahead.x
      y = right.y * u + down.y * v + ahead.y
      z = right.z * u + down.z * v + ahead.z
      if z >= 0.0 or rng.chance(camera.lost) {
        points.push(Point { x: 0.0, y: 0.0, z: 0.0 })
        continue
      }

      to_belt = sensor.z / -z
      depth = to_belt * @depth(scene, sensor, Vector { x, y, z }.times(to_belt), edit rng)
      points.push(Point { x: F32(depth * u), y: F32(depth * v), z: F32(depth) })
    }
  }

  Frame { pose, points }
}

// Returns the multiple of `ray` that the sensor reports. A depth of 1 reaches the belt.
fn Rig.depth(self, scene: [Obstacle], sensor: Vector, ray: Vector, edit rng: random.Rng) -> F64 {
  var depth = 1.0, is_dark = false
  for obstacle in scene {
    if obstacle.hit(sensor, ray) is some(nearer) and nearer < depth {
      (depth, is_dark) = (nearer, obstacle.solid.is_dark)
    }
  }

  depth = if is_dark { 0.0 } else { depth + rng.normal() * @noise / ray.length() }
  if rng.float() < @dust { depth *= rng.float() }
  depth
}

fn Vector.length(self) -> F64 { (@x * @x + @y * @y + @z * @z).sqrt() }

fn Vector.times(self, n: F64) -> Vector { Vector { x: @x * n, y: @y * n, z: @z * n } }

type Obstacle { solid: Solid, cosine: F64, sine: F64 }

fn Obstacle.new(solid: Solid) -> Obstacle {
  angle = solid.degrees.to_radians()
  Obstacle { solid, cosine: angle.cos(), sine: angle.sin() }
}

// Returns the multiple of `ray` at which it meets the solid.
fn Obstacle.hit(self, sensor: Vector, ray: Vector) -> F64? {
  solid = @solid
  half = [solid.length / 2.0, solid.width / 2.0, solid.height / 2.0]
  from = @unturned(sensor.x - solid.x, sensor.y - solid.y, sensor.z - solid.lift - half[2])
  step = @unturned(ray.x, ray.y, ray.z)

  // This finds the stretch of the ray that's inside the block, as if its edges were sharp.
  var depth = 0.0, exit = 1.0
  for axis in 0..3 {
    (a, b) = ((-half[axis] - from[axis]) / step[axis], (half[axis] - from[axis]) / step[axis])
    (depth, exit) = (max(depth, min(a, b)), min(exit, max(a, b)))
  }

  // It's always safe to advance by the distance to the rounded surface.
  while depth <= exit {
    var squares = 0.0
    for axis in 0..3 {
      outside = max((from[axis] + depth * step[axis]).abs() - half[axis] + solid.radius, 0.0)
      squares += outside * outside
    }

    distance = squares.sqrt() - solid.radius
    if distance < 0.1 { return depth }
    depth += distance / ray.length()
  }

  none
}

fn Obstacle.unturned(self, x: F64, y: F64, z: F64) -> [F64; 3] {
  [x * @cosine + y * @sine, y * @cosine - x * @sine, z]
}
