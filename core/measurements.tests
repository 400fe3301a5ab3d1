import random
import ../made_up { Camera, Frame, Rig, Solid, placed }
import ../tests/helpers/draws { between }
import ../tests/helpers/scenes { identity_pose }
import ./plain
import ./poses { Point }
import ./scans { Belt }

fn expect_plain_answer(belt: Belt, frames: [Frame]) {
  var scan = Scan(belt), plain_scan = plain.Scan(belt)
  for frame in frames {
    scan.add(frame.pose, frame.points)
    plain_scan.add(frame.pose, frame.points)
  }

  expect scan.spots == plain_scan.spots
  (bag, plain_bag) = (measure(scan), plain.measure(plain_scan))
  expect bag?.findings == plain_bag?.findings
  expect bag?.box == plain_bag?.box and bag?.overall_box == plain_bag?.overall_box
  expect bag?.body == plain_bag?.body and bag?.stragglers == plain_bag?.stragglers
  expect bag?.possible_box == plain_bag?.possible_box
  expect bag?.speck_count == plain_bag?.speck_count
}

test "a bag under four VGA cameras gets the plain version's answer" {
  set_time_limit(120s)
  suitcase = Solid { length: 700.0, width: 450.0, height: 280.0, radius: 35.0 }
  strap = Solid { length: 300.0, width: 30.0, height: 12.0, x: 450.0 }
  expect_plain_answer(
    Belt {},
    Rig { noise: each(1.0, 2.0) }.pictures(placed([suitcase, strap], 37.0)),
  )
}

test "made-up bags get the plain version's answers" (seed: u32) {
  var rng = random.new(seed)
  bag = List.filled_by(1 + rng.below(4), _ => Solid {
    length: between(edit rng, 60.0, 600.0),
    width: between(edit rng, 60.0, 400.0),
    height: between(edit rng, 60.0, 400.0),
    radius: between(edit rng, 0.0, 30.0),
    x: between(edit rng, -300.0, 300.0),
    y: between(edit rng, -200.0, 200.0),
    degrees: if rng.chance(0.3) { 0.0 } else { between(edit rng, 0.0, 180.0) },
    is_dark: rng.chance(0.2),
  })

  belt = Belt { length: 700 + rng.below(500), width: 500 + rng.below(400) }
  rig = Rig { belt, seed, dust: 0.05 * rng.float().powi(4), noise: F64(rng.below(5)) }
  camera = Camera { columns: 60 + rng.below(40), rows: 50 + rng.below(30), degrees: 35.0 }
  expect_plain_answer(belt, rig.pictures(bag, camera))
}

test "bags under rays on the line between fine and coarse get the plain version's answers" (
  seed: u32,
) {
  var rng = random.new(seed)
  belt = Belt { length: 500 + rng.below(300), width: 400 + rng.below(200) }
  bag = Solid { length: 300.0, width: 200.0, height: between(edit rng, 30.0, 300.0) }
  rig = Rig { belt, seed, spacing: between(edit rng, 7.0, 12.0), dust: 0.003 }
  (x, y) = (between(edit rng, -150.0, 150.0), between(edit rng, -100.0, 100.0))
  expect_plain_answer(belt, rig.frames(placed([bag], between(edit rng, 0.0, 180.0), x, y)))
}

test "bags with a part that may or may not be a strap get the plain version's answers" (seed: u32) {
  var rng = random.new(seed)
  bag = Solid { length: 350.0, width: between(edit rng, 220.0, 340.0), height: 150.0 }
  part = Solid {
    length: between(edit rng, 180.0, 400.0),
    width: between(edit rng, 70.0, 250.0),
    height: 60.0,
    x: 120.0,
    degrees: between(edit rng, 0.0, 180.0),
  }

  (x, y) = (between(edit rng, -150.0, 150.0), between(edit rng, -100.0, 100.0))
  label = Solid { length: 90.0, width: 60.0, height: 2.0, x, y, lift: 150.0, is_dark: true }
  parts: List<Solid> = if rng.chance(0.3) { [bag, part, label] } else { [bag, part] }
  rig = Rig { belt: Belt { length: 900, width: 800, clearance: rng.below(40) }, seed }
  expect_plain_answer(rig.belt, rig.frames(placed(parts, between(edit rng, 0.0, 360.0))))
}

// Lattices make ties, and put points on the edges of cells, of the mask and of the scanned space.
test "slabs on any small belt get the plain version's answers" (seed: u32) {
  var rng = random.new(seed), points = List<Point>()
  belt = Belt {
    length: 1 + rng.below(700),
    width: 1 + rng.below(500),
    rail_height: rng.below(200),
    rail_width: rng.below(40),
    ceiling: 1 + rng.below(4000),
    clearance: rng.below(30),
  }

  for _ in 0..1 + rng.below(6) {
    (x, y) = (rng.below(belt.length + 200) - belt.length / 2 - 200, rng.below(belt.width) - 300)
    z = if rng.chance(0.3) { 0 } else { rng.below(belt.ceiling) }
    (step, roughness, holes) = (5 + rng.below(20), rng.below(6).pow(3), rng.float().powi(3))
    (columns, rows) = (rng.below(45), rng.below(45))
    for k in 0..columns * rows {
      if rng.chance(holes) { continue }
      points.push(Point {
        x: F32(x + k % columns * step),
        y: F32(y + k / columns * step),
        z: F32(z + rng.below(roughness + 1)),
      })
    }
  }

  if rng.chance(0.3) { rng.shuffle(edit points) }
  expect_plain_answer(belt, [Frame { pose: identity_pose(), points }])
}
