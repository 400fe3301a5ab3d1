// Tells whether the sensors' rays around a bag are fine or coarse.
//
// It goes by the belt's points, since a close-up of the lid adds none of those.

import ./boxes { Bounds, Heading, Span, ticks_per_mm }
import ./grids { Grid, cell_mm }
import ./scans { Belt }

// The belt is looked at this far out from each side of a box.
const band_mm = 100

// One sensor with rays 5 mm apart puts 4 points in a cell, and four with rays 12 mm apart put 2.8.
const coarse_count = 3

// A side with fewer cells in view than this isn't judged, since their average is mostly chance.
const least_cells = 20

// Whether the belt beside the box averages more than `coarse_count` points in a cell. Each side is
// judged by itself, since a close-up may show the belt on some of them.
pub fn is_fine_around(box: Bounds, belt_seen: Grid, belt: Belt = Belt {}) -> Bool {
  // This leaves out the shadows and the cells at their edges, but not the gaps between rays.
  var in_view = copy belt_seen
  in_view.fill_gaps()

  // However thin a box is, the belt's points that it took make no gap between rays.
  for fixture in belt.fixtures {
    if not fixture.is_overhead(belt.clearance) { fixture.fill_beneath(edit in_view, 0) }
  }

  in_view.shrink()

  sides = [
    cells_under(box.heading, before(box.along), box.across, in_view),
    cells_under(box.heading, after(box.along), box.across, in_view),
    cells_under(box.heading, box.along, before(box.across), in_view),
    cells_under(box.heading, box.along, after(box.across), in_view),
  ].filter(cells => cells.size >= least_cells)

  not sides.is_empty()
    and sides.all(
      cells => cells.sum(cell => Int(belt_seen.cells[cell])) > coarse_count * cells.size
    )
}

fn before(span: Span) -> Span { Span { low: span.low - band_mm, high: span.low } }

fn after(span: Span) -> Span { Span { low: span.high, high: span.high + band_mm } }

// Steps over a rectangle a cell's width at a time, and lists the cells there that aren't 0.
fn cells_under(heading: Heading, along: Span, across: Span, grid: Grid) -> List<Size> {
  var cells = List<Size>()
  for ahead in along.low + cell_mm / 2..along.high by cell_mm {
    for left in across.low + cell_mm / 2..across.high by cell_mm {
      x = ticks_per_mm * (ahead * heading.cosine - left * heading.sine) / heading.scale
      y = ticks_per_mm * (ahead * heading.sine + left * heading.cosine) / heading.scale
      if x.abs() >= -grid.layout.first_x or y.abs() >= -grid.layout.first_y { continue }

      cell = grid.layout.cell_at(i32(x), i32(y))
      if grid.cells[cell] != 0 { cells.push(cell) }
    }
  }

  cells
}
