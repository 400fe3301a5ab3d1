import ../made_up { Rig, Solid, placed }
import ./plain
import ./views { view_of }

const suitcase = Solid { length: 600.0, width: 400.0, height: 250.0, radius: 30.0 }

data Sorted { body: List<Spot>, stragglers: List<Spot>, speck_count: Int }

fn parts_of(bag: [Solid], rig: Rig = Rig { dust: 0.0 }) -> Sorted {
  scan = rig.scan(bag)
  view = view_of(scan)
  parts = separate(scan.spots, view)
  stragglers = parts.stragglers(scan.spots, view)
  speck_count = parts.loose.size - stragglers.size
  var body = List<Spot>()
  parts.list_body(scan.spots, edit body)
  Sorted { body, stragglers, speck_count }
}

test "a plain suitcase is nearly all body" {
  // The rest are points at its edges, in cells that it only grazes.
  parts = parts_of(placed([suitcase], each(0.0, 17.0, 45.0)))
  expect parts.stragglers.size + parts.speck_count < parts.body.size / 50
}

test "a strap is left out of the body, on the belt or in the air" {
  strap = Solid { length: 400.0, width: 30.0, height: 12.0, x: 480.0, lift: each(0.0, 150.0) }
  parts = parts_of(placed([suitcase, strap], each(0.0, 17.0, 45.0), x: -100.0, y: -50.0))

  // Filling gaps also fills the corners at the strap's root, so up to three cells of it are body.
  size = plain.snug_box(parts.body).dimensions()
  expect 600 <= size.length <= 632 and 400 <= size.width <= 408
  expect parts.stragglers.size > 250
}

test "a raised handle is left out of the body" {
  handle = Solid { length: 20.0, width: 150.0, height: 200.0, lift: 250.0 }
  parts = parts_of([suitcase, handle])
  expect 250 <= plain.snug_box(parts.body).dimensions().height <= 268
  expect parts.stragglers.any(spot => spot.z > 445 * ticks_per_mm)
}

test "dust isn't body, and isn't a straggler" {
  parts = parts_of([suitcase], Rig { dust: 0.002 })
  size = plain.snug_box(parts.body + parts.stragglers).dimensions()
  expect size.length <= 640 and size.width <= 440 and size.height <= 270
  expect parts.speck_count > 30
}

test "a pole has no body" {
  parts = parts_of([Solid { length: 1200.0, width: 40.0, height: 40.0, degrees: each(0.0, 30.0) }])
  expect parts.body.is_empty() and parts.speck_count == 0
}
