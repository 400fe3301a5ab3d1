// Finds the straps that are wide enough to be body, such as a backpack's hip belt.
//
// A bag's trunk is its body without those. An octagon that has to stay on the body can't get into a
// part that's narrower than itself, and three of them each answer one question:
// - The strap octagon says where the trunk ends. It crosses the dark patches on the lid.
// - The narrow octagon crosses none, and holds the trunk back where the first has taken the unseen
//   belt between two straps for such a patch. It decides alone if the first fits nowhere.
// - The core octagon says whether the bag is wide enough to have straps at all.

import ./boxes { Bounds, Heading, Span, Spot }
import ./grids { Grid, Layout, Run, cell_mm }
import ./parts
import ./scans { Belt }
import ./snug
import ./views { View }

// Whatever spans at most this much is a strap, even if it's several side by side. The strap octagon
// is just too wide for it.
const widest_strap_mm = 200

// The narrow octagon is just too wide for this.
const narrow_strap_mm = 120

// The core octagon goes this many cells out from its middle, and takes in little of a strap's root.
const core_radius = 10

// A bag that's narrower than this has no such straps.
const least_bag_mm = 300

// The trunk rounds off the body's corners and pockets, so only what reaches farther is a strap.
const stub_mm = 40

// Returns a box around the trunk, which is the body's own `box` if no strap sticks out sideways.
pub fn trunk_box(view: View, box: Bounds, belt: Belt) -> Bounds {
  claim result.heading == box.heading
  claim if box.dimensions().width < 300 { result == box }

  if box.dimensions().width < least_bag_mm { return box }

  body = box_around(view.runs, view.solid.layout, box.heading)
  if is_plainly_all_trunk(body, view, belt) { return box }

  trunk = find_trunk(view, box.heading, belt) else return box
  if sticks_out(body, trunk) and has_wide_core(view.solid) {
    Bounds { ..trunk, up: box.up }
  } else {
    box
  }
}

fn sticks_out(body: Bounds, trunk: Bounds) -> Bool { body.reach_past(trunk) > stub_mm }

// This only saves time. The trunk has all that the strap octagon covers without crossing a dark
// patch, and for most bags that's enough.
fn is_plainly_all_trunk(body: Bounds, view: View, belt: Belt) -> Bool {
  box_without(widest_strap_mm, view.solid, body.heading, belt) is some(covered)
    and not sticks_out(body, covered)
}

// The part of the strap octagon's box that the narrow one's has too.
fn find_trunk(view: View, heading: Heading, belt: Belt) -> Bounds? {
  by_narrow = try box_without(narrow_strap_mm, view.solid, heading, belt)
  by_strap =
    box_without(widest_strap_mm, with_dark_patches(view), heading, belt) else return by_narrow

  Bounds {
    ..by_narrow,
    along: overlap(by_narrow.along, by_strap.along),
    across: overlap(by_narrow.across, by_strap.across),
  }
}

// A box around all of the body but the parts that are at most this wide.
fn box_without(mm: Int, solid: Grid, heading: Heading, belt: Belt) -> Bounds? {
  // A strap looks wider by the cells that it only partly covers, and by its noise.
  runs = wide_runs(solid, (mm + cell_mm + belt.clearance).ceil_div(2 * cell_mm))
  if runs.is_empty() { none } else { box_around(runs, solid.layout, heading) }
}

fn overlap(a: Span, b: Span) -> Span { Span { low: max(a.low, b.low), high: min(a.high, b.high) } }

// A dark patch on the lid leaves a hole or a notch, and the body beside that may be as narrow as a
// strap. So this fills each line between two of the body's cells along which no belt was seen.
fn with_dark_patches(view: View) -> Grid {
  row = view.solid.layout.columns
  var filled = copy view.solid
  for step in [1, row - 1, row, row + 1] {
    for run in view.runs {
      for from in run.start..run.end {
        var to = from + step
        while is_unseen(to, view) { to += step }
        if view.solid.cells[to] == 0 { continue }
        for k in 1..(to - from) / step { filled.cells[from + k * step] = 1 }
      }
    }
  }

  filled
}

fn is_unseen(cell: Size, view: View) -> Bool {
  view.solid.cells[cell] == 0
    and view.belt_seen.cells[cell] == 0
    and view.solid.layout.cells_from_edge(cell) >= 0
}

// A strap may turn the body's box, and its root widens the trunk's. So this finds a box of its own,
// around what the core octagon can cover.
fn has_wide_core(solid: Grid) -> Bool {
  runs = wide_runs(solid, core_radius)
  if runs.is_empty() { return false }

  var outline = parts.empty_outline(solid.layout, runs)
  for end in ends_of(runs, solid.layout) { outline.add(end.x, end.y) }

  // A cell's middle may be up to a cell inside the bag, on each side.
  snug.snug_box(outline.hull(0)).dimensions().width >= least_bag_mm - 2 * cell_mm
}

// What an octagon can cover, if it goes this many cells out from its middle.
fn wide_runs(take solid: Grid, radius: Size) -> List<Run> {
  solid.remove_narrow_parts(radius)
  solid.runs()
}

fn box_around(runs: [Run], layout: Layout, heading: Heading) -> Bounds {
  boxes.enclose(ends_of(runs, layout), heading)
}

// The middles of the first and last cells of each run.
fn ends_of(runs: [Run], layout: Layout) -> List<Spot> {
  runs.map(run => layout.middle_of(run.start)) + runs.map(run => layout.middle_of(run.end - 1))
}
