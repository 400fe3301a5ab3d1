// Tells a bag that would roll from one that would sit still.

import cpu/simd512
import ./boxes { Bounds, Spot }
import ./contacts { places_reached }
import ./grids { cell_ticks }
import ./parts { skin_ticks }
import ./percents { Percent }
import ./scans { Belt }
import ./shoulders { roundness_of_whole }
import ./slices { roundness_of_slices }
import ./views { View }

// A body that's within this many cells of a rail's mask or a fixture's box may lie against it.
// Coarse rays may miss its last cell.
const against_cells = 2

// Returns 100 for a body that's a circle when it's seen from the front or the side, and 0 for one
// with a sharp upper edge in both views. It's the radius of the shoulders, as a share of the radius
// that a circle of the body's size would have. So a flat bag with soft edges scores low. If its
// slices are rounder than that, it's their roundness.
pub fn roundness(view: View, box: Bounds, belt: Belt) -> Percent {
  require not view.runs.is_empty()

  var surface = Surface(view, box)
  as_seen = surface.roundness()

  // A roll looks square on a side that a mask or a box has cut off, so it's also judged as if it
  // went on there.
  reached = places_reached(view.solid, view.runs, belt, near: against_cells)
  if reached.is_empty() { return as_seen }
  surface.extend_to(reached)
  max(as_seen, surface.roundness())
}

// The body's top, as each of the two measures takes it.
data Surface {
  // The whole is measured by its smoothed top, against the edges of its box.
  smoothed: List<Spot>,
  whole_box: Bounds,
  // Smoothing takes the crown off a thin roll, and a slice has no box to say how high that was. The
  // box as it was seen only says which ways to slice.
  crowned: List<Spot>,
  seen_box: Bounds,
}

fn Surface.new(view: View, box: Bounds) -> Surface {
  Surface {
    smoothed: tops_of(view, rise: 0),
    whole_box: box,
    crowned: tops_of(view, rise: skin_ticks),
    seen_box: box,
  }
}

fn Surface.roundness(self) -> Percent {
  max(roundness_of_whole(@smoothed, @whole_box), roundness_of_slices(@crowned, @seen_box))
}

// Takes the body to go on to these places on the belt.
fn Surface.extend_to(edit self, places: [Spot]) {
  @whole_box = @whole_box.grown(places)
  @crowned.extend(places)
}

// The middle of the body's top in each cell, as high as it was seen there, up to `rise` above
// `solid`. Filling the gaps between specks raises `solid` too, so a cell whose highest spot isn't
// body shows nothing, and gets 0.
simd fn tops_of(view: View, rise: u8) -> List<Spot> {
  simd512.enable()
  var tops = List.filled(grids.area(view.runs), Spot { x: 0, y: 0, z: 0 }), at = 0
  for run in view.runs {
    first = view.solid.layout.middle_of(run.start)
    seen = view.heights.cells[run.start..run.end]
    for i, top in view.solid.cells[run.start..run.end] {
      z = if seen[i] <= Int(top) + skin_ticks { min(seen[i], top + i16(rise)) } else { i16(0) }
      tops[at + i] = Spot { x: i16(first.x + i * cell_ticks), y: first.y, z }
    }

    at += run.end - run.start
  }

  tops
}
