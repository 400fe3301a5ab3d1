// Finds the straps that are wide enough to be body, such as a backpack's hip belt.
//
// A bag's trunk is its body without those.

import ./boxes { Bounds, Spot }
import ./grids { Grid, Layout, Run, cell_mm }
import ./parts
import ./scans { Belt }
import ./snug

// A part is a strap if it's at most this wide, and the bag is at least that wide.
const strap_mm = 120
const bag_mm = 300

// The trunk rounds off the body's corners and pockets, so only what reaches farther is a strap.
const stub_mm = 40

// Returns a box around the trunk, which is the body's own `box` if no strap sticks out sideways.
// `runs` has to come from `solid`.
pub fn trunk_box(solid: Grid, runs: [Run], box: Bounds, belt: Belt) -> Bounds {
  claim result.heading == box.heading
  claim if box.dimensions().width < 300 { result == box }

  if box.dimensions().width < bag_mm { return box }

  // A strap looks wider by the cells that it only partly covers, and by its noise.
  trunk = wide_runs(solid, (strap_mm + cell_mm + belt.clearance).ceil_div(2 * cell_mm))
  if trunk.is_empty() { return box }

  inner = boxes.enclose(ends_of(trunk, solid.layout), box.heading)
  outer = boxes.enclose(ends_of(runs, solid.layout), box.heading)
  if outer.reach_past(inner) <= stub_mm or not is_wide(solid) { return box }
  Bounds { ..inner, up: box.up }
}

// An octagon that goes this many cells out from its middle takes in little of a strap's root.
const core_radius = 10

// A strap may turn the body's box, and its root widens the trunk's. So this finds a box of its own,
// around what that larger octagon can cover.
fn is_wide(solid: Grid) -> Bool {
  runs = wide_runs(solid, core_radius)
  if runs.is_empty() { return false }

  var outline = parts.empty_outline(solid.layout, runs)
  for end in ends_of(runs, solid.layout) { outline.add(end.x, end.y) }

  // A cell's middle may be up to a cell inside the bag, on each side.
  snug.snug_box(outline.hull(0)).dimensions().width >= bag_mm - 2 * cell_mm
}

fn wide_runs(take solid: Grid, radius: Size) -> List<Run> {
  solid.remove_narrow_parts(radius)
  solid.runs()
}

// The middles of the first and last cells of each run.
fn ends_of(runs: [Run], layout: Layout) -> List<Spot> {
  runs.map(run => layout.middle_of(run.start)) + runs.map(run => layout.middle_of(run.end - 1))
}
