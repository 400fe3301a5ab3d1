// Times scans of several sizes, from the sensors' points to the decision.

import bagride { Belt, Fixture, Scan, Span }
import random
import ../made_up { Frame, Rig, Solid, placed }

const suitcase = Solid { length: 750.0, width: 500.0, height: 280.0, radius: 35.0 }
const strap = Solid { length: 350.0, width: 30.0, height: 12.0, x: 520.0 }

fn main() {
  time("coarse sensors", Rig {})
  time("four VGA sensors", Rig { spacing: 2.7 })
  time("four HD sensors", Rig { spacing: 1.05 })
  time("VGA, with 2 mm of noise", Rig { spacing: 2.7, noise: 2.0 })
  time("VGA, in thick dust", Rig { spacing: 2.7, dust: 0.05 })

  largest = Belt { length: 8000, width: 7000, rail_width: 500, ceiling: 1900 }
  time("the largest belt", Rig { belt: largest })
  time("a few rays", Rig { spacing: 100.0 })
  time("VGA, with a fixture", Rig { spacing: 2.7, belt: Belt { fixtures: bars(1) } })
  time("VGA, with eight", Rig { spacing: 2.7, belt: Belt { fixtures: bars(8) } })

  var rng = random.new(0), frames = Rig { spacing: 2.7 }.frames(placed([suitcase, strap], 20.0))
  time_frames("VGA, a row at a time", Belt {}, frames, batch_size: 640)
  time_frames("VGA, a point at a time", Belt {}, frames, batch_size: 1)
  for edit frame in frames { rng.shuffle(edit frame.points) }
  time_frames("VGA, shuffled", Belt {}, frames)

  time_stream("two bags under VGA", Rig { spacing: 2.7 }, 2)
  time_stream("a full belt, the largest", Rig { belt: largest }, 32)
  time_stream("that in thick dust", Rig { belt: largest, dust: 0.05 }, 32)
  time_stream("that under rays 45 mm apart", Rig { belt: largest, spacing: 45.0 }, 32)
}

// Boxes for overhead bars, right across any belt.
fn bars(count: Size) -> List<Fixture> {
  List.filled_by(count, i => Fixture {
    x: Span { low: 100 * i - 400, high: 100 * i - 340 },
    y: Span { low: -4000, high: 4000 },
    z: Span { low: 740, high: 800 },
  })
}

// The bags are evenly spaced, and take up half of the belt's length.
fn time_stream(name: Str, rig: Rig, bag_count: Size) {
  pitch = F64(rig.belt.length) / F64(bag_count)
  scan = rig.scan(List.filled_by(bag_count, i => Solid {
    length: pitch / 2.0,
    width: 400.0,
    height: pitch / 4.0,
    x: (F64(i) - F64(bag_count - 1) / 2.0) * pitch,
  }))

  var inspecting = 1h, report_count = 0
  for _ in 0..10 {
    start = Clock.monotonic()
    report_count = bagride.inspect_each(scan).size
    inspecting = min(inspecting, Clock.monotonic() - start)
  }

  Console.print("{name}: inspect_each {inspecting} ({report_count.with_noun("report", "reports")})")
}

fn time(name: Str, rig: Rig) {
  time_frames(name, rig.belt, rig.frames(placed([suitcase, strap], 20.0)))
}

fn time_frames(name: Str, belt: Belt, frames: [Frame], batch_size: Size = 1 << 30) {
  var adding = 1h, inspecting = 1h, verdict = ""
  for _ in 0..10 {
    start = Clock.monotonic()
    var scan = Scan.new(belt)
    for frame in frames {
      for batch in frame.points.chunks(batch_size) { scan.add(frame.pose, batch) }
    }

    added = Clock.monotonic()
    decision = bagride.inspect(scan).decision
    inspecting = min(inspecting, Clock.monotonic() - added)
    adding = min(adding, added - start)
    verdict = "{decision}"
  }

  count = frames.sum(frame => frame.points.size).with_commas()
  Console.print("{name}: {count} points, add {adding}, inspect {inspecting} ({verdict})")
}
