// Tries belts whose rails are black.

import bagride { Belt, Scan }
import ../made_up { Rig, Solid }
import ./either_way { each_rig, pair_side_by_side, verdicts }

const cabin = Solid { length: 550.0, width: 380.0, height: 220.0, radius: 30.0 }
const suitcase = Solid { length: 700.0, width: 460.0, height: 280.0, radius: 35.0 }

// A dark block over each rail.
fn black_rails(belt: Belt) -> List<Solid> {
  [1.0, -1.0].map(way => Solid {
    length: 4000.0,
    width: F64(belt.rail_width + 1),
    height: F64(belt.rail_height + 1),
    y: way * F64(belt.width + belt.rail_width) / 2.0,
    is_dark: true,
  })
}

fn each_scan_of(bags: [Solid]) -> Scan {
  belt = each(Belt { rail_width: 40 }, Belt { width: 991 })
  Rig { ..each_rig(), belt }.scan(black_rails(belt) + bags)
}

test "black rails don't join two bags" {
  expect verdicts(each_scan_of([450.0, -450.0].map(x => Solid { ..cabin, x })))
    == [(:belt, :fits), (:belt, :fits)]
}

test "nor do they cut off a lone suitcase" {
  expect verdicts(each_scan_of([suitcase])) == [(:belt, :fits)]
}

test "nor are they a bag" { expect verdicts(each_scan_of([])) == [] }

test "a black case between them still counts" {
  expect verdicts(each_scan_of(pair_side_by_side)) == [(:by_hand, :partly_unseen)]
}
