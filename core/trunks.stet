// Finds the straps that are wide enough to be body, such as a backpack's hip belt.
//
// A bag's trunk is its body without those.

import ./boxes { Bounds, Heading, Span, Spot }
import ./grids { Grid, Layout, Run, cell_mm }
import ./parts
import ./scans { Belt }
import ./snug
import ./views { View }

// A part is a strap if it's at most this wide, and the bag is at least that wide.
const strap_mm = 120
const bag_mm = 300

// Straps that are side by side may be solid right across, and span this much.
const bundle_mm = 200

// The trunk rounds off the body's corners and pockets, so only what reaches farther is a strap.
const stub_mm = 40

// Returns a box around the trunk, which is the body's own `box` if no strap sticks out sideways.
pub fn trunk_box(view: View, box: Bounds, belt: Belt) -> Bounds {
  claim result.heading == box.heading
  claim if box.dimensions().width < 300 { result == box }

  if box.dimensions().width < bag_mm { return box }

  // This only saves time. The trunk is never smaller than `least`, and most bags are no larger.
  outer = boxes.enclose(ends_of(view.runs, view.solid.layout), box.heading)
  if box_without(bundle_mm, view.solid, box.heading, belt) is some(least)
      and outer.reach_past(least) <= stub_mm {
    return box
  }

  // The unseen belt between two straps looks like a dark patch, so those are found unfilled.
  var inner = box_without(strap_mm, view.solid, box.heading, belt) else return box
  filled = with_dark_patches(view)
  if box_without(bundle_mm, filled, box.heading, belt) is some(other) {
    inner.along = overlap(inner.along, other.along)
    inner.across = overlap(inner.across, other.across)
  }

  if outer.reach_past(inner) <= stub_mm or not is_wide(view.solid) { return box }
  Bounds { ..inner, up: box.up }
}

// A box around all of the body but the parts that are at most this wide.
fn box_without(mm: Int, solid: Grid, heading: Heading, belt: Belt) -> Bounds? {
  // A strap looks wider by the cells that it only partly covers, and by its noise.
  runs = wide_runs(solid, (mm + cell_mm + belt.clearance).ceil_div(2 * cell_mm))
  if runs.is_empty() { none } else { boxes.enclose(ends_of(runs, solid.layout), heading) }
}

fn overlap(a: Span, b: Span) -> Span { Span { low: max(a.low, b.low), high: min(a.high, b.high) } }

// A dark patch on the lid leaves a hole or a notch, and the body beside that may be as narrow as a
// bundle. So this fills each line between two of the body's cells along which no belt was seen.
fn with_dark_patches(view: View) -> Grid {
  row = view.solid.layout.columns
  var filled = copy view.solid
  for step in [1, row - 1, row, row + 1] {
    for run in view.runs {
      for from in run.start..run.end {
        var to = from + step
        while is_unseen(to, view) { to += step }
        if view.solid.cells[to] == 0 { continue }
        for k in 1..(to - from) / step { filled.cells[from + k * step] = 1 }
      }
    }
  }

  filled
}

fn is_unseen(cell: Size, view: View) -> Bool {
  view.solid.cells[cell] == 0
    and view.belt_seen.cells[cell] == 0
    and view.solid.layout.cells_from_edge(cell) >= 0
}

// An octagon that goes this many cells out from its middle takes in little of a strap's root.
const core_radius = 10

// A strap may turn the body's box, and its root widens the trunk's. So this finds a box of its own,
// around what that larger octagon can cover.
fn is_wide(solid: Grid) -> Bool {
  runs = wide_runs(solid, core_radius)
  if runs.is_empty() { return false }

  var outline = parts.empty_outline(solid.layout, runs)
  for end in ends_of(runs, solid.layout) { outline.add(end.x, end.y) }

  // A cell's middle may be up to a cell inside the bag, on each side.
  snug.snug_box(outline.hull(0)).dimensions().width >= bag_mm - 2 * cell_mm
}

fn wide_runs(take solid: Grid, radius: Size) -> List<Run> {
  solid.remove_narrow_parts(radius)
  solid.runs()
}

// The middles of the first and last cells of each run.
fn ends_of(runs: [Run], layout: Layout) -> List<Spot> {
  runs.map(run => layout.middle_of(run.start)) + runs.map(run => layout.middle_of(run.end - 1))
}
