// Finds where along the belt a scan shows anything but specks.

import ./blindness { with_stragglers }
import ./boxes { Span, Spot, ticks_per_mm }
import ./excuses { excused_for_scan }
import ./fringes
import ./grids { Grid, Layout, cell_mm, cell_ticks }
import ./measurements { shows_only_dust }
import ./parts { body_of, indexes_split_spots, loose_of, stragglers_among, separate }
import ./patches { patches_of }
import ./scans { Belt, Scan }
import ./specks { more_than_any_dust }
import ./views { View, view_of }

part proofs/things

// A `bag_at_end` is the first or last column of cells, if it has anything solid or a straggler.
pub type Kind = solid | straggler | bag_at_end | small_patch | large_patch

// Its span is along the belt, in millimeters. It goes up to an end of the scan just if the thing is
// in the outermost cell there.
pub data Thing { kind: Kind, span: Span }

// The ends of the scan, rounded outward.
pub fn span_of(belt: Belt) -> Span {
  Span { low: -belt.length.ceil_div(2), high: belt.length.ceil_div(2) }
}

pub fn things_in(scan: Scan) -> List<Thing> {
  claim if result.is_empty() { shows_only_dust(scan) }
  claim are_things_in(scan, result)

  view = view_of(scan, flat_parts: :solid)
  (body, stragglers) = body_and_stragglers(scan.spots, view)
  proof if body.is_empty() and stragglers.is_empty() { nothing_is_only_dust(scan, view) }

  things_of(body, stragglers, view, scan.belt)
}

fn things_of(body: [Spot], stragglers: [Spot], view: View, belt: Belt) -> List<Thing> {
  claim if result.is_empty() { body.is_empty() and stragglers.is_empty() }

  things_on(marks_of(body), :solid)
    + things_on(marks_of(stragglers), :straggler)
    + things_in_cells(with_stragglers(view.solid, stragglers), view.belt_seen, belt)
}

fn body_and_stragglers(spots: [Spot], view: View) -> (List<Spot>, List<Spot>) {
  proved require view.heights.is_map_of(spots)
  proved require view.solid.layout == view.heights.layout and view.solid.is_whole()
  claim are_sorted_out(spots, view, result.0, result.1)

  // With no body to show that the rays are coarse, dust is allowed all the company it may have.
  if view.runs.is_empty() {
    return ([], view.fringe.without_specks(spots, more_than_any_dust))
  }

  parts = separate(spots, view)
  var body = List<Spot>()
  body.reserve_exact(spots.size - parts.loose.size)
  parts.list_body(spots, edit body)
  proof indexes_split_spots(view.solid, spots, spots.size)
  (body, parts.stragglers(spots, view))
}

// There's a mark for each millimeter that a spot could be in. This one's starts at x = 0.
const origin_mark = 4097

// Marks each millimeter along the belt that's within a tick of a spot.
fn marks_of(spots: [Spot]) -> List<Bool> {
  claim result.size == 2 * origin_mark and (spots.is_empty() or result.has(true))
  claim every at, is_marked in result {
    is_marked == (any spot in spots { is_in_mark(spot, at) })
  }

  var marks = List.filled(2 * origin_mark, false)
  for spot in spots {
    ticks = origin_mark * ticks_per_mm + Int(spot.x)
    marks[(ticks - 1) / ticks_per_mm] = true
    marks[ticks / ticks_per_mm] = true
  }

  marks
}

// A thing for each run of marks.
fn things_on(marks: [Bool], kind: Kind) -> List<Thing> {
  claim if marks.has(true) { not result.is_empty() }

  var things = List<Thing>()
  for at, is_marked in marks {
    if not is_marked { continue }
    mm = at - origin_mark
    if edit things.last() is some(thing) and thing.span.high == mm {
      thing.span.high = mm + 1
    } else {
      things.push(Thing { kind, span: Span { low: mm, high: mm + 1 } })
    }
  }

  things
}

// The dark patches, and each outermost column that has any of a bag.
fn things_in_cells(bag: Grid, belt_seen: Grid, belt: Belt) -> List<Thing> {
  layout = bag.layout
  var things = patches_of(bag, excused_for_scan(belt_seen, bag, belt)).map(patch => Thing {
    kind: if patch.is_large { :large_patch } else { :small_patch },
    span: span_of_columns(patch.first_column, patch.last_column, layout, belt),
  })

  for column in [grids.border, layout.columns - 1 - grids.border] {
    if any row in 0..layout.rows { bag.cells[row * layout.columns + column] != 0 } {
      things.push(Thing { kind: :bag_at_end, span: span_of_columns(column, column, layout, belt) })
    }
  }

  things
}

fn span_of_columns(first: Int, last: Int, layout: Layout, belt: Belt) -> Span {
  low = (layout.first_x + first * cell_ticks).floor_div(ticks_per_mm)
  is_at_front = last == layout.columns - 1 - grids.border
  Span {
    low,
    high: if is_at_front { span_of(belt).high } else { low + (last + 1 - first) * cell_mm },
  }
}
