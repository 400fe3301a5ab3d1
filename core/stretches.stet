// Divides a scan at its clear strips, and finds where to cut between its bags.

import ./boxes { Span, ticks_per_mm }
import ./decisions { Ends }
import ./scans { Belt }
import ./sides { Cut }
import ./things { Thing, span_of }

// A strip of 130 mm has to count, and one under 100 mm mustn't. This is halfway, since noise makes
// a strip look shorter, and the gaps between rays make it look longer.
const strip_mm = 115
pub const least_strip_mm = 100

// A black case that's in line with a bag, and too far off to be part of it, is a bag of its own.
fn are_joined(ahead: Thing, behind: Thing) -> Bool {
  is_dark = ahead.kind is :large_patch or behind.kind is :large_patch
  ahead.span.low - behind.span.high < if is_dark { least_strip_mm } else { strip_mm }
}

// What's between two clear strips.
pub data Stretch { span: Span, things: List<Thing> }

// The front one comes first.
pub fn stretches_of(things: [Thing]) -> List<Stretch> {
  claim result.is_empty() == things.is_empty()
  claim every stretch in result {
    every thing in stretch.things { things.has(thing) }
  }

  var stretches = List<Stretch>()
  for thing in things.sorted_by(thing => -thing.span.high) {
    if edit stretches.last() is some(stretch)
        and stretch.things.last_where(other => are_joined(other, thing)) is not none {
      stretch.span = stretch.span.joined(thing.span)
      stretch.things.push(thing)
    } else {
      stretches.push(Stretch { span: thing.span, things: [thing] })
    }
  }

  stretches
}

pub fn Stretch.is_bag(self, belt: Belt) -> Bool {
  @things.any(thing => match thing.kind {
    :solid | :bag_at_end | :large_patch => true
    :straggler => ends_reached(@span, belt) is not :neither
    :small_patch => false
  })
}

pub fn ends_reached(span: Span, belt: Belt) -> Ends {
  match (span.low <= span_of(belt).low, span.high >= span_of(belt).high) {
    (false, false) => :neither
    (true, false) => :rear
    (false, true) => :front
    (true, true) => :both
  }
}

// The middle of the longest clear strip between each bag and the next, from the front.
pub fn cuts_between(stretches: [Stretch], belt: Belt) -> List<Cut> {
  var cuts = List<Cut>(), longest: Span? = none, has_bag_ahead = false
  for i, stretch in stretches {
    if has_bag_ahead {
      strip = Span { low: stretch.span.high, high: stretches[i - 1].span.low }
      if not (longest is some(other) and other.size() >= strip.size()) { longest = strip }
    }

    if stretch.is_bag(belt) {
      if longest.take() is some(strip) { cuts.push((strip.low + strip.high) * ticks_per_mm / 2) }
      has_bag_ahead = true
    }
  }

  cuts
}
