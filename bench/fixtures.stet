// Times the largest belt with the most fixtures, and a full stream of bags.

import bagride { Belt, Fixture, Scan, Span }
import ../made_up { Rig, Solid }

fn main() {
  // Four are bars right across the belt, and four are guides beside the bags.
  var fixtures = List<Fixture>(), scene = List<Solid>()
  for x in [-3000, -1000, 1000, 3000] {
    scene.push(Solid { length: 40.0, width: 8000.0, height: 40.0, x: F64(x), lift: 750.0 })
    fixtures.push(Fixture {
      x: Span { low: x - 30, high: x + 30 },
      y: Span { low: -4010, high: 4010 },
      z: Span { low: 740, high: 800 },
    })

    scene.push(Solid { length: 1000.0, width: 50.0, height: 150.0, x: F64(x), y: -975.0 })
    fixtures.push(Fixture {
      x: Span { low: x - 510, high: x + 510 },
      y: Span { low: -1010, high: -940 },
      z: Span { low: -10, high: 160 },
    })
  }

  for x in -3500..=3500 by 1000 {
    scene.push(Solid { length: 400.0, width: 300.0, height: 100.0, radius: 20.0, x: F64(x) })
  }

  belt = Belt { length: 8000, width: 7000, rail_width: 500, rail_height: 0, fixtures }
  frames = Rig { belt, spacing: 8.0, dust: 0.0 }.frames(scene)

  start = Clock.monotonic()
  var scan = Scan.new(belt)
  for frame in frames { scan.add(frame.pose, frame.points) }
  added = Clock.monotonic()
  whole = bagride.inspect(scan)
  inspected = Clock.monotonic()
  reports = bagride.inspect_each(scan)
  Console.print(
    "add {added - start}, inspect {inspected - added}, inspect_each {Clock.monotonic() - inspected}"
  )

  riding = reports.count(report => report.decision.handling is :belt)
  highest = scan.spots.map(spot => spot.z / 8).max() else 0
  Console.print("{riding} of {reports.size} ride, up to {highest} mm high, or {whole.decision}")
}
