// Tries good bags in light dust, under sensors that are fine enough to tell dust from a part.

import bagride { Limits, Scan, inspect }
import ../made_up { Rig, Solid }
import ./helpers/scenes { suitcase }

const fine = Rig { spacing: 5.0 }
const carton = Solid { length: 600.0, width: 500.0, height: 480.0 }

test "a carton that's nearly too tall rides in light dust" {
  expect inspect(Rig { ..fine, seed: each(0..100) }.scan([carton])).decision.reason == :fits
}

test "so it does under four VGA cameras" {
  var scan = Scan()
  for frame in Rig { dust: 0.00005, seed: each(0..100) }.pictures([carton]) {
    scan.add(frame.pose, frame.points)
  }

  expect inspect(scan).decision.reason == :fits
}

test "a suitcase rides in light dust, at a site that allows a reach of only 30 mm" {
  scan = Rig { ..fine, seed: each(0..100) }.scan([suitcase])
  expect inspect(scan, Limits { max_reach: 30 }).decision.reason == :fits
}
