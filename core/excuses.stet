// Takes the belt as seen wherever something other than a bag may be why it wasn't.
//
// The two maps differ in the rails. A scan's dark patches leave those out, since they may be black.
// Around one bag they count, since its own black side may be what hides one.

import ./blindness {
  blind_cells_around, can_survey, has_trails, is_blind, is_blind_trail, is_trail,
}
import ./fixtures { Fixture, only_excuse }
import ./grids { Grid, Layout, border }
import ./patches { patches_of }
import ./rails { rows_between_rails }
import ./scans { Belt }
import ./sides { Side }

part proofs/excuses

// The map for listing a scan's dark patches. It excuses the rails and the fixtures' boxes.
pub fn excused_for_scan(take belt_seen: Grid, bag: Grid, belt: Belt) -> Grid {
  // The rails come first, or a black one would join the shadows beneath two boxes.
  var map = with_rails_excused(belt_seen, belt)
  excuse_low_boxes(belt, edit map)
  excuse_overhead_boxes(belt, bag, edit map)
  map
}

// The map for surveying around one bag. It excuses the fixtures' boxes, and whatever is past a cut,
// which goes with another bag.
pub fn excused_for_bag(take belt_seen: Grid, bag: Grid, belt: Belt, side: Side) -> Grid {
  claim if can_survey(bag, old belt_seen) {
    keeps_unexcused_trails(bag, old belt_seen, belt, side, result)
  }

  var map = belt_seen
  side.fill_beyond(edit map, 1)
  excuse_low_boxes(belt, edit map)
  spec before = map
  excuse_overhead_boxes(belt, bag, edit map)
  proof if can_survey(bag, old belt_seen) {
    unexcused_trails_are_kept(bag, old belt_seen, belt, side, before, map)
  }

  map
}

// Excuses each row that has any of a rail in it. A gap between rays beside one is then filled in,
// like any other.
pub fn with_rails_excused(take map: Grid, belt: Belt) -> Grid {
  if belt.rail_width == 0 { return map }

  (rows, columns) = (rows_between_rails(map.layout, belt), map.layout.columns)
  map.cells[border * columns..rows.low * columns].fill(1)
  map.cells[rows.high * columns..map.cells.size - border * columns].fill(1)
  map
}

// Excuses all that's beneath the boxes that come down to the belt.
fn excuse_low_boxes(belt: Belt, edit map: Grid) {
  claim only_excuse(low_boxes(belt), old map, map)

  for fixture in belt.fixtures {
    if not fixture.is_overhead(belt.clearance) { fixture.fill_beneath(edit map, 1) }
  }
}

// Excuses what's beneath the other boxes, apart from where it may be a bag that hides the belt.
// That's in each patch that touches the bag, or goes on outside the boxes and between the rails.
fn excuse_overhead_boxes(belt: Belt, bag: Grid, edit map: Grid) {
  claim if can_survey(bag, old map) { keeps_trails(bag, old map, map) }

  if not belt.fixtures.any(fixture => fixture.is_overhead(belt.clearance)) { return }

  before = copy map
  for fixture in belt.fixtures { fixture.fill_beneath(edit map, 1) }
  outside = patches_of(bag, with_rails_excused(map, belt)).map(patch => patch.cell)
  suspects = blind_cells_around(bag, bag.runs(), before, near_rows: none, others: outside)
  for cell in suspects { map.cells[cell] = before.cells[cell] }

  proof if can_survey(bag, before) { trails_are_kept(bag, before, map, suspects) }
}
