import random { Rng }
import ../made_up { Frame, Rig, Solid }
import ../tests/helpers/draws { between }
import ../tests/helpers/scenes { black_rails, identity_pose }
import ./fixtures { Fixture }
import ./plain
import ./plain_streams
import ./poses { Point }

fn expect_plain_bags(belt: Belt, frames: [Frame]) {
  var scan = Scan(belt), plain_scan = plain.Scan(belt)
  for frame in frames {
    scan.add(frame.pose, frame.points)
    plain_scan.add(frame.pose, frame.points)
  }

  (bags, plain_bags) = (bags_in(scan), plain_streams.bags_in(plain_scan))
  expect bags.map(bag => (bag.span.low, bag.span.high))
    == plain_bags.map(bag => (bag.start, bag.end))
  for i, bag in bags {
    (found, expected) = (bag.measurement, plain_bags[i].measurement)
    expect (bag.ends is :rear | :both) == plain_bags[i].is_at_rear
    expect (bag.ends is :front | :both) == plain_bags[i].is_at_front
    expect found?.findings == expected?.findings and found?.possible_box == expected?.possible_box
    expect found?.body == expected?.body and found?.stragglers == expected?.stragglers
    expect found?.speck_count == expected?.speck_count
  }
}

fn odd_block(edit rng: Rng, belt_length: Int) -> Solid {
  Solid {
    length: between(edit rng, 20.0, 250.0),
    width: between(edit rng, 20.0, 300.0),
    height: 10.0 + 300.0 * rng.float().powi(2),
    x: between(edit rng, -0.55, 0.55) * F64(belt_length),
    y: between(edit rng, -150.0, 150.0),
    degrees: if rng.chance(0.5) { 0.0 } else { between(edit rng, 0.0, 180.0) },
    is_dark: rng.chance(0.3),
  }
}

test "made-up streams get the plain version's answers" (seed: u32) {
  set_time_limit(120s)
  var rng = random.new(seed)
  belt = Belt { length: 1000 + rng.below(600), width: 300 + rng.below(200) }
  stream = List.filled_by(rng.below(6), _ => odd_block(edit rng, belt.length))
  spacing = between(edit rng, 8.0, 25.0)
  rig = Rig { belt, seed, spacing, dust: 0.02 * rng.float().powi(4), noise: F64(rng.below(4)) }
  expect_plain_bags(belt, rig.frames(stream))
}

fn expect_plain_bags_among_fixtures(seed: u32) {
  var rng = random.new(seed), fixtures = List<Fixture>(), scene = List<Solid>()
  for _ in 0..1 + rng.below(4) {
    (x, y, z) = (rng.below(1100) - 600, rng.below(600) - 400, rng.below(3) * rng.below(200))
    (length, width, height) = (1 + rng.below(300), 1 + rng.below(400), 1 + rng.below(100))
    (margin, drop) = (rng.below(30), if rng.chance(0.1) { 100 } else { 0 })
    fixtures.push(Fixture {
      x: Span { low: x - margin, high: x + length + rng.below(30) },
      y: Span { low: y - margin, high: y + width + margin },
      z: Span { low: z - margin - drop, high: z + height + margin - drop },
    })

    scene.push(Solid {
      length: F64(length),
      width: F64(width),
      height: F64(height),
      x: F64(x) + F64(length) / 2.0,
      y: F64(y) + F64(width) / 2.0,
      lift: F64(z),
      is_dark: rng.chance(0.3),
    })
  }

  for _ in 0..rng.below(4) { scene.push(odd_block(edit rng, 1000)) }
  belt = Belt { length: 1000 + rng.below(10), width: 400 + rng.below(200), fixtures }
  rig = Rig { belt, seed, spacing: between(edit rng, 8.0, 25.0), dust: 0.0 }
  expect_plain_bags(belt, rig.frames(scene))
}

test "streams among fixtures with badly drawn boxes get the plain version's answers" (seed: u32) {
  set_time_limit(120s)
  expect_plain_bags_among_fixtures(seed)
}

test "a large patch and a small one, both 106 mm behind a bag, get the plain version's answer" {
  expect_plain_bags_among_fixtures(2_874_345_967)
}

test "streams between partly black rails of any width get the plain version's answers" (seed: u32) {
  set_time_limit(120s)
  var rng = random.new(seed)
  belt = Belt { length: 1000, width: 400 + rng.below(200), rail_width: rng.below(80) }
  var scene = List.filled_by(rng.below(4), _ => odd_block(edit rng, belt.length))
  for rail in black_rails(belt) {
    scene.push(Solid { ..rail, length: between(edit rng, 200.0, 3000.0) })
  }

  rig = Rig { belt, seed, spacing: between(edit rng, 8.0, 25.0), dust: 0.0 }
  expect_plain_bags(belt, rig.frames(scene))
}

// Lattices make ties, and put points on the cuts and on the edges of cells.
test "slabs, cords and holes on a lattice get the plain version's answers" (seed: u32) {
  set_time_limit(120s)
  var rng = random.new(seed)
  belt = Belt { length: 1000 + rng.below(3) * rng.below(10), width: 200 }
  var points = List.filled_by(103 * 27, k => Point {
    x: F32(k % 103 * 10 - 505),
    y: F32(k / 103 * 10 - 130),
    z: 0.0,
  })

  for _ in 0..rng.below(8) {
    (x, step) = (10 * rng.below(110) - 600, 10 + 10 * rng.below(2))
    (columns, rows, z) = (1 + rng.below(16), rng.below(4) * 5 + 1, 20 + rng.below(3) * 100)
    if rng.chance(0.3) {
      length = F32(10 * (columns + rng.below(8)))
      points.retain(
        point => not (0.0 <= point.x - F32(x) < length and point.y.abs() < F32(5 * rows))
      )
    } else {
      points.append(List.filled_by(columns * rows, k => Point {
        x: F32(x + k % columns * step),
        y: F32(k / columns * 10 - 80),
        z: F32(z),
      }))
    }
  }

  for _ in 0..rng.below(120) {
    points.push(Point { x: F32(5 * rng.below(200) - 500), y: 0.0, z: F32(300 + rng.below(700)) })
  }

  expect_plain_bags(belt, [Frame { pose: identity_pose(), points }])
}
