// Times a busy check-in belt's run of 1,000 bags, from the cameras' points to the decisions.

import bagride { Report, Scan }
import parallel
import random { Rng }
import ../made_up { Frame, Rig, Solid, placed }

const bag_count = 1000
const scan_count = 40

fn main() {
  scans = parallel.filled_by(scan_count, seed => Rig { seed }.pictures(bag_for(seed)))

  var rng = random.new(0), adding = List<Duration>(), inspecting = List<Duration>(), riding = 0
  run_start = Clock.monotonic()
  for _ in 0..bag_count {
    frames = scans[rng.below(scan_count)]
    start = Clock.monotonic()
    scan = scan_of(frames)
    added = Clock.monotonic()
    if bagride.inspect(scan).decision.handling is :belt { riding += 1 }
    inspecting.push(Clock.monotonic() - added)
    adding.push(added - start)
  }

  Console.print("{bag_count} bags in {Clock.monotonic() - run_start}")
  Console.print("the median bag: add {median(adding)}, inspect {median(inspecting)}")

  // Two builds that give the same answers print the same number.
  answers = scans.sum(frames => Int(checksum(bagride.inspect(scan_of(frames)))))
  Console.print("{riding} ride, and the reports' checksum is {answers}")
}

fn median(times: [Duration]) -> Duration { times.sorted()[times.size / 2] }

fn scan_of(frames: [Frame]) -> Scan {
  var scan = Scan.new()
  for frame in frames { scan.add(frame.pose, frame.points) }
  scan
}

// Four bags in five are suitcases.
fn bag_for(seed: Int) -> List<Solid> {
  var rng = random.new(seed)
  length = between(edit rng, 450.0, 850.0)
  height = between(edit rng, 200.0, 320.0)
  suitcase = Solid { length, width: 0.65 * length, height, radius: between(edit rng, 20.0, 50.0) }
  bag: List<Solid> = match seed % 20 {
    4 => [
      Solid { length, width: height + 60.0, height: height + 60.0, radius: height / 2.0 + 30.0 },
    ]
    9 => [Solid { length: 0.8 * length, width: 400.0, height: height + 80.0 }]
    14 => [suitcase, Solid { length: 300.0, width: 30.0, height: 12.0, x: length / 2.0 + 100.0 }]
    19 => [Solid { ..suitcase, length: length + 500.0, width: 400.0 }]
    else => [suitcase]
  }

  (x, y) = (between(edit rng, -100.0, 100.0), between(edit rng, -20.0, 20.0))
  placed(bag, between(edit rng, 0.0, 360.0), x, y)
}

fn between(edit rng: Rng, low: F64, high: F64) -> F64 { low + rng.float() * (high - low) }

fn checksum(report: Report) -> u32 {
  var words = "{report.decision}", sum: u32 = 0
  if report.measurement is some(bag) {
    for box in [bag.box, bag.overall_box] {
      words.add("{box.heading.sine} {box.along} {box.across} {box.up}")
    }

    words.add("{bag.findings}")
    for spot in bag.body + bag.stragglers {
      for ticks in [spot.x, spot.y, spot.z] { sum = sum *% 31 +% u32.wrap(ticks) }
    }
  }

  for byte in words.bytes { sum = sum *% 31 +% u32(byte) }
  sum
}
