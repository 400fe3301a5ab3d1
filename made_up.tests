import ./core/plain

const exact = Rig { noise: 0.0, dust: 0.0 }

test "an empty belt leaves no points, once it and its rails are masked" {
  scan = Rig { dust: 0.0 }.scan([])
  expect scan.spots.is_empty()
}

test "all four sensors put a block where it is" {
  bag = placed([Solid { length: 600.0, width: 400.0, height: 250.0, x: 100.0 }], 30.0)
  box = plain.snug_box(exact.scan(bag).spots)
  expect box.heading.degrees().is_near(30.0, 0.06)
  expect box.along.low == -201 and box.along.high == 401
  expect box.across.low == -201 and box.across.high == 201 and box.up.high == 251
}

test "a ball's points are on its surface" {
  scan = exact.scan([Solid { length: 300.0, width: 300.0, height: 300.0, radius: 150.0 }])
  expect scan.spots.size > 1000
  for spot in scan.spots {
    from_middle = Vector { x: F64(spot.x), y: F64(spot.y), z: F64(spot.z) - 1200.0 }
    expect from_middle.length().is_near(1200.0, 2.0)
  }
}

test "a dark block returns nothing" {
  bag = [Solid { length: 600.0, width: 400.0, height: 250.0, is_dark: true }]
  expect exact.scan(bag).spots.is_empty()
  for frame in exact.frames(bag) {
    expect frame.points.count(point => point.z == 0.0) > 600 * 400 / (12 * 12)
  }
}

test "cameras put a block where it is, and lose some of their rays" {
  bag = placed([Solid { length: 600.0, width: 400.0, height: 250.0, x: 100.0 }], 30.0)
  var scan = Scan()
  for frame in exact.pictures(bag, Camera { columns: 160, rows: 120 }) {
    expect frame.points.size == 160 * 120
    expect 130 <= frame.points.count(point => point.z == 0.0) <= 260
    scan.add(frame.pose, frame.points)
  }

  box = plain.snug_box(scan.spots)
  expect box.heading.degrees().is_near(30.0, 0.06)
  expect box.along.low == -201 and box.along.high == 401
  expect box.across.low == -201 and box.across.high == 201 and box.up.high == 251
}
