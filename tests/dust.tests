// Tries good bags in light dust, under sensors that are fine enough to tell dust from a part.

import bagride { Limits, Point, Scan, inspect }
import random
import ../made_up { Rig, Solid }
import ./helpers/draws { any_block, between, dropped }
import ./helpers/scenes { pose_of, suitcase }

const fine = Rig { spacing: 5.0 }
const carton = Solid { length: 600.0, width: 500.0, height: 480.0 }

test "a carton that's nearly too tall rides in light dust" {
  expect inspect(Rig { ..fine, seed: each(0..100) }.scan([carton])).decision.reason == :fits
}

test "a carton that's nearly too tall rides in light dust under four VGA cameras" {
  var scan = Scan()
  for frame in Rig { dust: 0.00005, seed: each(0..100) }.pictures([carton]) {
    scan.add(frame.pose, frame.points)
  }

  expect inspect(scan).decision.reason == :fits
}

test "a suitcase rides in light dust, at a site that allows a reach of only 30 mm" {
  scan = Rig { ..fine, seed: each(0..100) }.scan([suitcase])
  expect inspect(scan, Limits { max_reach: 30 }).decision.reason == :fits
}

test "under fine sensors, no speck makes a bag look any less seen, wherever it is" (seed: u32) {
  set_time_limit(120s)
  var rng = random.new(seed)
  bag = dropped(edit rng, [any_block(edit rng, [300.0, 200.0, 60.0], [700.0, 450.0, 495.0])])
  spacing = 5.0 - 2.3 * rng.float().powi(3)
  var scan = Rig { seed, spacing, noise: between(edit rng, 0.0, 2.0), dust: 0.0 }.scan(bag)

  base = bag[0]
  scan.add(
    pose_of(base),
    List.filled_by(1 + rng.below(30), _ => Point {
      x: F32(between(edit rng, -1.0, 1.0) * (base.length / 2.0 + 40.0)),
      y: F32(between(edit rng, -1.0, 1.0) * (base.width / 2.0 + 40.0)),
      z: F32(between(edit rng, 20.0, base.height + 40.0)),
    }),
  )

  report = inspect(scan, Limits { max_reach: rng.below(61) })
  expect report.decision.reason != :partly_unseen
  expect report.measurement is some(found) and found.possible_box == found.overall_box
}
