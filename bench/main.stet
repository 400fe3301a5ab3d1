// Times scans of several sizes, from the sensors' points to the decision.

import bagride { Belt, Scan }
import ../made_up { Rig, Solid, placed }

const suitcase = Solid { length: 750.0, width: 500.0, height: 280.0, radius: 35.0 }
const strap = Solid { length: 350.0, width: 30.0, height: 12.0, x: 520.0 }

fn main() {
  time("coarse sensors", Rig {})
  time("four VGA sensors", Rig { spacing: 2.7 })
  time("four HD sensors", Rig { spacing: 1.05 })
  time("VGA, in thick dust", Rig { spacing: 2.7, dust: 0.05 })

  largest = Belt { length: 8000, width: 7000, rail_width: 500, ceiling: 1900 }
  time("the largest belt", Rig { belt: largest })
}

fn time(name: Str, rig: Rig) {
  frames = rig.frames(placed([suitcase, strap], 20.0))
  var adding = 1h, inspecting = 1h, verdict = ""
  for _ in 0..10 {
    start = Clock.monotonic()
    var scan = Scan.new(rig.belt)
    for frame in frames { scan.add(frame.pose, frame.points) }
    added = Clock.monotonic()
    decision = bagride.inspect(scan).decision
    inspecting = min(inspecting, Clock.monotonic() - added)
    adding = min(adding, added - start)
    verdict = "{decision}"
  }

  count = frames.sum(frame => frame.points.size).with_commas()
  Console.print("{name}: {count} points, add {adding}, inspect {inspecting} ({verdict})")
}
