import ../made_up { Solid }
import ../tests/helpers/scenes { fine_rig }
import ./measurements { measure }
import ./scans

test "a cell is on the side that has its middle" (a: i16, b: i16) {
  side = Side { rear: min(a, b) / 16, front: max(a, b) / 16 }
  var grid = Grid(Layout(1601, 200))
  side.fill_beyond(edit grid, 7)
  for cell, value in grid.cells {
    expect value == if side.has(grid.layout.middle_of(cell)) { 0 } else { 7 }
  }
}

const parcel = Solid { length: 300.0, width: 200.0, height: 20.0, x: 200.0 }

test "a neighbor's height and shadow don't count on the other side of a cut, which isn't an end" {
  neighbor = Solid { length: 500.0, width: 400.0, height: 300.0, x: -280.0 }
  scan = fine_rig.scan([parcel, Solid { ..neighbor, is_dark: each(false, true) }])
  side = Side { rear: 80 }
  found = measure(scans.within(scan, side), side)?.findings else panic("it's solid by itself")
  expect 300 <= found.body.length <= found.overall.length <= 305 and found.overall.height <= 25
  expect found.possible == found.overall and found.seen_percent == 100 and not found.is_cut_off
}

test "a bag's own dark part counts on its side of a cut" {
  scan = fine_rig.scan([parcel, Solid { ..parcel, x: 500.0, is_dark: true }])
  side = Side { rear: 0 }
  expect measure(scans.within(scan, side), side)?.findings.unseen_reach is some(reach)
    and reach >= 290
}
