// Scans some made-up bags, and prints what becomes of each.

import bagride
import ../made_up { Rig, Solid, placed }

const suitcase = Solid { length: 650.0, width: 430.0, height: 260.0, radius: 35.0 }
const strap = Solid { length: 350.0, width: 30.0, height: 12.0, x: 480.0 }
const handle = Solid { length: 25.0, width: 150.0, height: 180.0, lift: 260.0 }
const ball = Solid { length: 350.0, width: 350.0, height: 350.0, radius: 175.0 }
const black_end = Solid { ..suitcase, length: 400.0, x: 450.0, is_dark: true }

fn main() {
  show("suitcase", [suitcase])
  show("suitcase, askew", placed([suitcase], 33.0))
  show("trailing strap", placed([suitcase, strap], 15.0))
  show("raised handle", [suitcase, handle])
  show("ball", [ball])
  show("duffel", placed([Solid { ..ball, length: 700.0 }], -20.0))
  show("purse", [Solid { length: 220.0, width: 140.0, height: 70.0, radius: 10.0 }])
  show("ski bag", placed([Solid { length: 1450.0, width: 220.0, height: 150.0 }], 10.0))
  show("long, with a black end", [suitcase, black_end])
  show("half out of view", placed([suitcase], 0.0, x: 700.0))
  show("all black", [Solid { ..suitcase, is_dark: true }])
}

fn show(name: Str, bag: [Solid]) {
  // A real program gets each pose from its calibration, and the points from a sensor.
  var scan = bagride.Scan.new()
  for frame in Rig {}.frames(bag) { scan.add(frame.pose, frame.points) }

  report = bagride.inspect(scan)
  size = match report.measurement {
    some(measurement) => "{measurement.box.dimensions()}"
    none => "-"
  }

  Console.print("{name.pad_end(24)}{size.pad_end(21)}{report.decision}")
}
