import ../made_up { Rig, Solid, placed }
import ./parts { separate }
import ./snug
import ./views { view_of }

fn roundness_of(bag: [Solid]) -> Percent {
  scan = Rig { dust: 0.0 }.scan(placed(bag, each(0.0, 25.0, 100.0), x: 50.0, y: -30.0))
  view = view_of(scan)
  parts = separate(scan.spots, view)
  box = snug.snug_box(parts.outline.hull(parts.top))
  roundness(view, box, scan.belt)
}

test "a ball is round" {
  expect roundness_of([Solid { length: 350.0, width: 350.0, height: 350.0, radius: 175.0 }]) >= 95
}

test "a roll is round from one side, which is enough" {
  expect roundness_of([Solid { length: 700.0, width: 300.0, height: 300.0, radius: 150.0 }]) >= 95
}

test "a carton isn't round" {
  expect roundness_of([Solid { length: 400.0, width: 400.0, height: 400.0 }]) <= 10
}

test "a flat cushion is half as round as its edges" {
  cushion = Solid { length: 600.0, width: 400.0, height: 200.0, radius: 100.0 }
  expect 47 <= roundness_of([cushion]) <= 55
}

test "one sharp shoulder is enough to stop a bag rolling" {
  low = Solid { length: 400.0, width: 400.0, height: 100.0 }
  high = Solid { length: 200.0, width: 200.0, height: 400.0, x: 100.0, y: -100.0 }
  expect roundness_of([low, high]) <= 20
}
