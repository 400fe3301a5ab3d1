// Measures a bag from scanned points, and decides whether it can ride the belt, needs a tub or
// must go by hand.
//
// Make a Scan, `add` each sensor's points to it, and call `inspect`. If more than one bag may be in
// view, call `inspect_each`.

pub module

import ./core/boxes
import ./core/decisions
import ./core/fixtures
import ./core/measurements
import ./core/percents
import ./core/poses
import ./core/scans
import ./core/sides
import ./core/streams

part core/proofs/reports

// What goes in.
pub type BadPose = poses.BadPose
pub type Belt = scans.Belt
pub type Fixture = fixtures.Fixture
pub type Limits = decisions.Limits
pub type Point = poses.Point
pub type Pose = poses.Pose
pub type Ray = scans.Ray
pub type Scan = scans.Scan

// What comes out.
pub type Bounds = boxes.Bounds
pub type Cut = sides.Cut
pub type Decision = decisions.Decision
pub type Dimensions = boxes.Dimensions
pub type Findings = decisions.Findings
pub type Handling = decisions.Handling
pub type Heading = boxes.Heading
pub type HeadingIndex = boxes.HeadingIndex
pub type Measurement = measurements.Measurement
pub type Percent = percents.Percent
pub type Reason = decisions.Reason
pub type Side = sides.Side
pub type Span = boxes.Span
pub type Spot = boxes.Spot

// There's no measurement if nothing solid was seen.
pub data Report { decision: Decision, measurement: Measurement? }

// Measures the bag in a scan, and decides how it's handled.
pub fn inspect(scan: Scan, limits: Limits = Limits {}) -> Report {
  claim if result.measurement is some(bag) {
    (result.decision.handling is :belt) == decisions.may_ride(bag.findings, limits)
      and (result.decision.handling is :tub) == decisions.needs_tub(bag.findings, limits)
  } else {
    result.decision.handling is :by_hand
  }

  claim result.decision.handling is not :wait

  // Each point that `add` kept ends as body, a straggler or a counted speck.
  claim if result.measurement is some(bag) { bag.accounts_for(scan.spots) }

  // Whatever the rule says, all of a bag that rides is inside a box that the belt can take, and
  // only scattered points are left outside it.
  claim if result.decision.handling is :belt {
    result.measurement is some(bag)
      and passes(bag.overall_box, limits.largest)
      and passes(bag.box, limits.largest)
      and (every spot in bag.body { bag.box.holds(spot) and bag.overall_box.holds(spot) })
      and (every spot in bag.stragglers { bag.overall_box.holds(spot) })
      and bag.leaves_out_only_dust(scan)
      and bag.overall_box.is_near(bag.box, limits.max_reach)
  }

  // A bag that rides was in full view. If it goes on where little or nothing was seen, it's still
  // small enough.
  claim if result.decision.handling is :belt {
    result.measurement is some(bag)
      and bag.is_clear_of_edges(scan)
      and bag.allows_for_the_dark(scan)
      and bag.allows_for_faint_parts(scan)
      and passes(bag.possible_box, limits.largest)
      and bag.possible_box.is_near(bag.overall_box, limits.max_reach)
      and 100 * bag.speck_count <= limits.max_speck_percent * scan.spots.size
  }

  claim if result.decision.handling is :tub {
    result.measurement is some(bag)
      and passes(bag.box, limits.tub)
      and (every spot in bag.body { bag.box.holds(spot) })
  }

  // These are steps toward `order_is_ignored`, and the claim on `inspect_each` about one bag.
  claim result.measurement == measurements.measure(scan)
  claim measurements.is_outcome(scan, Side {}, false, result.measurement)
  claim result.decision == match result.measurement {
    some(bag) => decisions.decide(bag.findings, limits)
    none => decisions.by_hand(:no_body)
  }

  measurement = measurements.measure(scan)
  decision = match measurement {
    some(bag) => decisions.decide(bag.findings, limits)
    none => decisions.by_hand(:no_body)
  }

  Report { decision, measurement }
}

// The order of the points never changes the decision, the boxes or the findings. Nor does the order
// of the sensors, or how the points are split among calls of `add`.
pub proof fn order_is_ignored(a: Scan, b: Scan, limits: Limits) {
  require a.belt == b.belt, is_permutation(a.rays, b.rays)
  claim if inspect(a, limits) returns one and inspect(b, limits) returns other {
    one.decision == other.decision
      and one.measurement?.findings == other.measurement?.findings
      and one.measurement?.box == other.measurement?.box
      and one.measurement?.overall_box == other.measurement?.overall_box
  }

  if inspect(a, limits) returns one and inspect(b, limits) returns other {
    measurements.outcome_ignores_order(a, b, Side {}, false, one.measurement, other.measurement)
  }
}

// One bag of a stream. Lengths are in millimeters.
pub data BagReport {
  decision: Decision,
  measurement: Measurement?,
  // The x of its rear and of its front.
  start: Int,
  end: Int,
  // From its front to the rear of the bag ahead. The first has none.
  gap: Int?,
  // The part of the belt that it was judged on.
  side: Side,
}

// Tells apart the bags in a scan, and decides how each is handled. The belt runs toward +x, and the
// front one comes first.
pub fn inspect_each(scan: Scan, limits: Limits = Limits {}) -> List<BagReport> {
  // Bags are at least 100 mm apart, and one that rides has the room that the sorter needs.
  claim if result.size > 0 { result[0].gap is none }
  claim every i in 1..result.size {
    gap = result[i - 1].start - result[i].end
    result[i].gap == gap
      and gap >= 100
      and (result[i].decision.handling is not :belt or gap >= limits.min_gap)
  }

  // So whatever its gap says, nothing of a bag that rides is that near to any of the one ahead.
  claim every i in 1..result.size {
    if result[i].decision.handling is :belt
        and result[i].measurement is some(bag)
        and result[i - 1].measurement is some(ahead) {
      every spot in bag.body + bag.stragglers {
        every other in ahead.body + ahead.stragglers { other.x - spot.x > 8 * limits.min_gap }
      }
    }
  }

  // Each spot goes with one report, unless there's nothing but specks.
  claim if result.is_empty() { measurements.shows_only_dust(scan) }
  claim every spot in scan.spots {
    result.is_empty() or result.count(report => report.side.has(spot)) == 1
  }

  claim every report in result { is_judged_alone(report, scan, limits) }

  // A black case beside a bag is a second one, which `inspect` may not count. It changes nothing of
  // what was seen.
  claim if result is [only] and inspect(scan, limits) returns whole {
    measurements.saw_the_same(only.measurement, whole.measurement)
  }

  claim if result is [only]
      and not streams.shows_dark_bag(scan)
      and -scan.belt.length < 2 * only.start
      and 2 * only.end < scan.belt.length
      and inspect(scan, limits) returns whole {
    only.decision == whole.decision and only.measurement == whole.measurement
  }

  // This is a step toward `order_is_ignored_for_each`.
  claim are_reports_on(scan, limits, result)

  bags = streams.bags_in(scan)
  spec all = bags
  var reports = List<BagReport>()
  for i, bag in take bags {
    invariant reports.size == i and (every k in 0..i { is_report_on(reports[k], all, k, limits) })

    gap = reports.last().map(ahead => ahead.start - bag.span.high)
    decision = decisions.decide_in_stream(bag.measurement?.findings, bag.ends, gap, limits)
    reports.push(BagReport {
      decision,
      measurement: take bag.measurement,
      start: bag.span.low,
      end: bag.span.high,
      gap,
      side: bag.side,
    })
  }

  prove every spot in scan.spots {
    reports.is_empty() or reports.count(report => report.side.has(spot)) == 1
  } by {
    if not reports.is_empty() {
      // The reports have the bags' sides, which cover the belt.
      prove reports.map(report => report.side) == all.map(bag => bag.side)
      sides.each_spot_has_one_side(reports.map(report => report.side), spot, reports.size)
    }
  }

  prove every i, report in reports { is_judged_alone(report, scan, limits) } by {
    bag_is_judged_alone(report, all, i, scan, limits)
  }

  proof if reports.size == 1 { one_bag_is_whole_scan(reports[0], all, scan, limits) }

  reports
}

// The order of the points never changes any report's decision, place, boxes or findings.
pub proof fn order_is_ignored_for_each(a: Scan, b: Scan, limits: Limits) {
  require a.belt == b.belt, is_permutation(a.rays, b.rays)
  claim if inspect_each(a, limits) returns reports and inspect_each(b, limits) returns others {
    reports.size == others.size
      and (every i, one in reports {
        other = others[i]
        one.decision == other.decision
          and (one.start, one.end, one.gap) == (other.start, other.end, other.gap)
          and one.measurement?.findings == other.measurement?.findings
          and one.measurement?.box == other.measurement?.box
          and one.measurement?.overall_box == other.measurement?.overall_box
      })
  }

  if inspect_each(a, limits) returns _ and inspect_each(b, limits) returns _ {
    streams.bags_ignore_order(a, b, streams.bags_in(a), streams.bags_in(b))
  }
}

// Says all that `inspect` claims of a bag, for the part of the scan that's on its side of the cuts.
spec fn is_judged_alone(report: BagReport, scan: Scan, limits: Limits) -> Bool {
  opaque
  if not (scans.within(scan, report.side) returns _) { return false }
  own = scans.within(scan, report.side)
  bag = report.measurement else return report.decision.handling is :by_hand | :wait
  own.spots == scan.spots.filter(spot => report.side.has(spot))
    and bag.accounts_for(own.spots)
    and (every spot in bag.body + bag.stragglers { 8 * report.start < spot.x < 8 * report.end })
    and match report.decision.handling {
      :belt => decisions.may_ride(bag.findings, limits)
        and passes(bag.box, limits.largest)
        and passes(bag.overall_box, limits.largest)
        and passes(bag.possible_box, limits.largest)
        and bag.overall_box.is_near(bag.box, limits.max_reach)
        and bag.possible_box.is_near(bag.overall_box, limits.max_reach)
        and bag.leaves_out_only_dust(own)
        and bag.is_clear_of_edges(own)
        and measurements.allows_for_the_dark_on(bag, own, report.side)
        and bag.allows_for_faint_parts(own)
        and 100 * bag.speck_count <= limits.max_speck_percent * own.spots.size
      :tub => decisions.needs_tub(bag.findings, limits) and passes(bag.box, limits.tub)
      :by_hand | :wait => true
    }
}

// Says that a box fits in an upright space, one way around or the other.
spec fn passes(box: Bounds, space: Dimensions) -> Bool {
  (along, across) = (box.along.high - box.along.low, box.across.high - box.across.low)
  box.up.high - box.up.low <= space.height
    and ((along <= space.length and across <= space.width)
      or (along <= space.width and across <= space.length))
}
