// Measures each of the bags that follow one another in a scan.

import ./boxes { Heading, Span, Spot, ticks_per_mm }
import ./decisions { Ends }
import ./grids { cell_mm }
import ./measurements { Measurement, measure, shows_only_dust }
import ./scans { Belt, Scan, within }
import ./sides { Cut, Side }
import ./stretches { Stretch, cuts_between, ends_reached, least_strip_mm, stretches_of }
import ./things { Thing, span_of, things_in }

part proofs/streams

// Its span is where it starts and ends along the belt, in millimeters. A dark bag is a dark patch
// that's large enough to be one.
pub data Bag { side: Side, span: Span, ends: Ends, has_dark_bag: Bool, measurement: Measurement? }

// Says that the spots are inside a span, with a tick to spare.
pub spec fn holds(span: Span, spots: [Spot]) -> Bool {
  every spot in spots { 8 * span.low < spot.x < 8 * span.high }
}

// Says that it was measured on its side of the scan, and that its span holds what was found.
pub spec fn Bag.is_in(self, scan: Scan) -> Bool {
  opaque
  within(scan, @side) returns _
    and measure(within(scan, @side), @side, @has_dark_bag) returns _
    and @measurement == measure(within(scan, @side), @side, @has_dark_bag)
    and (if @measurement is some(found) {
      holds(@span, found.body + found.stragglers)
    } else {
      true
    })
    and (@ends is :neither or ends_reached(@span, scan.belt) is not :neither)
}

// Says that the scan was found to have a dark patch that's large enough to be a bag.
pub spec fn shows_dark_bag(scan: Scan) -> Bool {
  things_in(scan) returns _ and (any thing in things_in(scan) { thing.kind is :large_patch })
}

pub spec fn are_apart(bags: [Bag]) -> Bool {
  every i in 1..bags.size { bags[i - 1].span.low - bags[i].span.high >= 100 }
}

// The front one comes first. If the belt isn't clear but has no bag, one stands for all of it.
pub fn bags_in(scan: Scan) -> List<Bag> {
  claim if result.is_empty() {
    shows_only_dust(scan)
  } else {
    sides.cover_belt(result.map(bag => bag.side))
  }

  claim are_apart(result) and (every bag in result { bag.is_in(scan) })
  claim shows_dark_bag(scan) or (every bag in result { not bag.has_dark_bag })
  claim are_bags_in(scan, result)

  stretches = stretches_of(things_in(scan))
  if stretches.is_empty() { return [] }

  // What's a speck in the whole scan's dust may be a straggler in one side's. If such stragglers
  // close a strip, its cut goes.
  var cuts = cuts_between(stretches, scan.belt)
  loop {
    invariant every last: List<Bag> {
      if settle_on(cuts, stretches, scan, last) {
        settle_on(cuts_between(stretches, scan.belt), stretches, scan, last)
      }
    }

    decreases cuts.size

    bags = bags_between(cuts, stretches, scan)
    clear = clear_cuts(cuts, spans_of(bags))
    if clear.size == cuts.size { return bags }
    cuts = clear
  }
}

fn bags_between(cuts: [Cut], stretches: [Stretch], scan: Scan) -> List<Bag> {
  claim result.map(bag => bag.side) == sides.between(cuts)
  claim every bag in result { bag.is_in(scan) and bag.is_placed(stretches, scan.belt) }
  claim every bag in result { not bag.has_dark_bag or have_dark_bag(stretches) }

  sides.between(cuts).map(side => bag_on(side, stretches, scan))
}

fn spans_of(bags: [Bag]) -> List<Span> { bags.map(bag => bag.span) }

// The cuts that have a strip between the spans on either side.
fn clear_cuts(cuts: [Cut], spans: [Span]) -> List<Cut> {
  claim result.size <= cuts.size
  claim if result.size == cuts.size {
    every i in 1..cuts.size + 1 { spans[i - 1].low - spans[i].high >= least_strip_mm }
  }

  var clear = List<Cut>()
  for i, cut in cuts {
    if spans[i].low - spans[i + 1].high >= least_strip_mm { clear.push(cut) }
  }

  clear
}

fn bag_on(side: Side, stretches: [Stretch], scan: Scan) -> Bag {
  claim result.side == side and result.is_in(scan) and result.is_placed(stretches, scan.belt)
  claim not result.has_dark_bag or have_dark_bag(stretches)

  (span, ends) = place_on(side, stretches, scan.belt)
  has_dark_bag = has_dark_bag_on(side, stretches)
  measurement = measure(within(scan, side), side, has_dark_bag)
  Bag { side, span: with_parts(span, measurement), ends, has_dark_bag, measurement }
}

fn has_dark_bag_on(side: Side, stretches: [Stretch]) -> Bool {
  stretches.any(
    stretch => is_on(side, stretch) and stretch.things.any(thing => thing.kind is :large_patch)
  )
}

fn is_on(side: Side, stretch: Stretch) -> Bool {
  side.rear <= stretch.span.low * ticks_per_mm < side.front
}

fn with_parts(span: Span, measurement: Measurement?) -> Span {
  bag = measurement else return span
  with_spots(with_spots(span, bag.body), bag.stragglers)
}

// Where the things that go with a side's bag are, and which ends of the scan it reaches.
fn place_on(side: Side, stretches: [Stretch], belt: Belt) -> (Span, Ends) {
  claim result.1 is :neither or ends_reached(result.0, belt) is not :neither

  own = stretches.filter(stretch => is_on(side, stretch))
  things = own.flat_map(stretch => stretch.things)
  bag = around(own.filter(stretch => stretch.is_bag(belt)).map(stretch => stretch.span))
    else return (extent_of(things, side, belt), :neither)

  parts = things.filter(thing => thing.kind is :straggler or bag.low <= thing.span.low < bag.high)
  (bag.joined(extent_of(parts, side, belt)), ends_reached(bag, belt))
}

// A dark thing may cover nearly all of the cells beside its patch. Those are taken in, as far as
// that leaves each cut its strip.
fn extent_of(things: [Thing], side: Side, belt: Belt) -> Span {
  rear = max(side.rear.ceil_div(ticks_per_mm) + least_strip_mm / 2, span_of(belt).low)
  front = min(side.front.floor_div(ticks_per_mm) - least_strip_mm / 2, span_of(belt).high)
  spans = things.map(thing => match thing.kind {
    :solid | :straggler | :bag_at_end => thing.span
    :small_patch | :large_patch => Span {
      low: max(thing.span.low - cell_mm, rear),
      high: min(thing.span.high + cell_mm, front),
    }
  })

  around(spans) else panic("each side has a stretch")
}

fn around(spans: [Span]) -> Span? {
  Span { low: try spans.map(span => span.low).min(), high: try spans.map(span => span.high).max() }
}

fn with_spots(span: Span, spots: [Spot]) -> Span {
  claim result.covers(span) and holds(result, spots)

  if spots.is_empty() { span } else { span.joined(boxes.enclose(spots, Heading(0)).along) }
}
