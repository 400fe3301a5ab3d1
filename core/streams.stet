// Measures each of the bags that follow one another in a scan.

import ./boxes { Heading, Span, Spot, ticks_per_mm }
import ./decisions { Ends }
import ./grids { cell_mm }
import ./measurements { Measurement, measure }
import ./scans { Belt, Scan }
import ./sides { Cut, Side }
import ./stretches { Stretch, cuts_between, ends_reached, stretches_of }
import ./things { Thing, span_of, things_in }

// Its span is where it starts and ends along the belt, in millimeters.
pub data Bag { side: Side, span: Span, ends: Ends, measurement: Measurement? }

// The front one comes first. If the belt isn't clear but has no bag, one stands for all of it.
pub fn bags_in(scan: Scan) -> List<Bag> {
  stretches = stretches_of(things_in(scan))
  if stretches.is_empty() { return [] }

  // What's a speck in the whole scan's dust may be a straggler in one side's. If such stragglers
  // close a strip, its cut goes.
  var cuts = cuts_between(stretches, scan.belt)
  loop {
    bags = sides.between(cuts).map(side => bag_on(side, stretches, scan))
    clear = clear_cuts(cuts, bags.map(bag => bag.span))
    if clear.size == cuts.size { return bags }
    cuts = clear
  }
}

// A strip that's shorter than this never divides two bags.
const least_strip_mm = 100

// The cuts that have a strip between the spans on either side.
fn clear_cuts(cuts: [Cut], spans: [Span]) -> List<Cut> {
  var clear = List<Cut>()
  for i, cut in cuts {
    if spans[i].low - spans[i + 1].high >= least_strip_mm { clear.push(cut) }
  }

  clear
}

fn bag_on(side: Side, stretches: [Stretch], scan: Scan) -> Bag {
  (span, ends) = place_on(side, stretches, scan.belt)
  measurement = measure(scan.within(side), side)
  whole = match measurement {
    some(bag) => with_spots(with_spots(span, bag.body), bag.stragglers)
    none => span
  }

  Bag { side, span: whole, ends, measurement }
}

// Where the things that go with a side's bag are, and which ends of the scan it reaches.
fn place_on(side: Side, stretches: [Stretch], belt: Belt) -> (Span, Ends) {
  own = stretches.filter(stretch => side.rear <= stretch.span.low * ticks_per_mm < side.front)
  things = own.flat_map(stretch => stretch.things)
  bag = around(own.filter(stretch => stretch.is_bag(belt)).map(stretch => stretch.span))
    else return (extent_of(things, belt), :neither)

  parts = things.filter(thing => thing.kind is :straggler or bag.low <= thing.span.low < bag.high)
  (extent_of(parts, belt), ends_reached(bag, belt))
}

// A dark thing may cover nearly all of the cells beside its patch.
fn extent_of(things: [Thing], belt: Belt) -> Span {
  spans = things.map(thing => match thing.kind {
    :solid | :straggler => thing.span
    :small_patch | :large_patch => Span {
      low: max(thing.span.low - cell_mm, span_of(belt).low),
      high: min(thing.span.high + cell_mm, span_of(belt).high),
    }
  })

  around(spans) else panic("each side has a stretch")
}

fn around(spans: [Span]) -> Span? {
  Span { low: try spans.map(span => span.low).min(), high: try spans.map(span => span.high).max() }
}

fn with_spots(span: Span, spots: [Spot]) -> Span {
  if spots.is_empty() { span } else { span.joined(boxes.enclose(spots, Heading(0)).along) }
}
