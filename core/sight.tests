import ../made_up { Rig, Solid, placed }
import ./parts { separate }
import ./views { view_of }

const carton = Solid { length: 600.0, width: 400.0, height: 250.0 }
const dark = Solid { ..carton, length: 200.0, is_dark: true }

fn sight_of(bag: [Solid]) -> Sight {
  scan = Rig {}.scan(bag)
  view = view_of(scan)
  survey(view, separate(scan.spots, view).stragglers(scan.spots, view), scan)
}

test "a carton in the open is seen all around" {
  sight = sight_of(placed([carton], each(0.0, 35.0)))
  expect sight.seen_percent >= 99 and not sight.reaches_edge
}

test "a dark end is found, and so is how far it goes" {
  sight = sight_of([carton, Solid { ..dark, x: 400.0 }])
  expect 72 <= sight.seen_percent <= 78 and not sight.reaches_edge
  expect sight.unseen.map(spot => spot.x).max() is some(x) and 490 * 8 <= x <= 510 * 8
}

test "a dark thing that's within 100 mm of the bag may be part of it" {
  expect sight_of([carton, Solid { ..dark, x: 450.0, height: 50.0 }]).seen_percent <= 80
}

test "a dark thing that's well clear of the bag isn't part of it" {
  expect sight_of([carton, Solid { ..dark, x: 600.0 }]).seen_percent >= 99
}

test "a bag against a rail is in view" {
  expect not sight_of([Solid { ..carton, y: each(300.0, -300.0) }]).reaches_edge
}

test "a bag that runs past an end or over a rail reaches the edge" {
  (x, y) = each((520.0, 0.0), (-520.0, 0.0), (0.0, 350.0), (0.0, -350.0))
  expect sight_of([Solid { ..carton, x, y }]).reaches_edge
}

test "a bag whose dark part hides an end or a rail reaches the edge" {
  expect sight_of([Solid { ..carton, x: 460.0 }, Solid { ..dark, x: 860.0 }]).reaches_edge
  expect sight_of([Solid { ..carton, y: 300.0 }, Solid { ..dark, y: 700.0 }]).reaches_edge
}
