const looking_down = [[1.0, 0.0, 0.0], [0.0, -1.0, 0.0], [0.0, 0.0, -1.0]]

test "a point is turned, moved and rounded to the nearest tick" {
  pose = Pose([[0.0, 1.0, 0.0], [1.0, 0.0, 0.0], [0.0, 0.0, -1.0]], [100.0, -50.0, 2000.0])
  expect pose.place(Point { x: 10.07, y: 20.05, z: 1700.0 }) == Spot { x: 960, y: -319, z: 2400 }
}

test "a point that's far away or isn't a number lands at the edge of the range" {
  pose = Pose(looking_down, [0.0, 0.0, 2000.0])
  x = each(F32.nan(), F32.infinity(), -F32.infinity(), F32.max_value(), F32(5000), F32(-5000))
  expect pose.place(Point { x, y: 0.0, z: 1900.0 }).x is -32_768 | 32_767
}

test "a calibration that would distort a bag is refused" {
  origin = [0.0, 0.0, 0.0]
  expect Pose([[0.999, 0.0, 0.0], looking_down[1], looking_down[2]], origin) fails :not_rigid
  expect Pose([[0.8, 0.6, 0.0], looking_down[1], looking_down[2]], origin) fails :not_rigid
  expect Pose([[F64.nan(), 0.0, 0.0], looking_down[1], looking_down[2]], origin) fails :not_finite
  expect Pose(looking_down, [0.0, 1e300, 0.0]) fails :not_finite
}

test "a rotation with four decimal places is accepted" {
  _ = Pose([[0.7071, -0.7071, 0.0], [0.5, 0.5, -0.7071], [0.5, 0.5, 0.7071]], [0.0, 0.0, 0.0])
}

test "a mirrored pose is accepted" {
  pose = Pose([[1.0, 0.0, 0.0], [0.0, 1.0, 0.0], [0.0, 0.0, -1.0]], [0.0, 0.0, 2000.0])
  expect pose.place(Point { x: 1.0, y: 2.0, z: 1990.0 }) == Spot { x: 8, y: 16, z: 80 }
}
