part of bagride

spec fn is_report_on(report: BagReport, bags: [streams.Bag], at: Int, limits: Limits) -> Bool {
  if not (0 <= at < bags.size) { return false }
  bag = bags[at]
  report.measurement == bag.measurement
    and report.side == bag.side
    and report.start == bag.span.low
    and report.end == bag.span.high
    and (if at == 0 {
      report.gap is none
    } else {
      report.gap is some(gap) and gap == bags[at - 1].span.low - bag.span.high
    })
    and report.decision
      == decisions.decide_in_stream(bag.measurement?.findings, bag.ends, report.gap, limits)
}

spec fn are_reports_on(scan: Scan, limits: Limits, reports: [BagReport]) -> Bool {
  streams.bags_in(scan) returns _
    and reports.size == streams.bags_in(scan).size
    and (every i, report in reports { is_report_on(report, streams.bags_in(scan), i, limits) })
}

proof fn bag_is_judged_alone(
  report: BagReport,
  bags: [streams.Bag],
  at: Int,
  scan: Scan,
  limits: Limits,
) {
  require is_report_on(report, bags, at, limits), bags[at].is_in(scan)
  claim is_judged_alone(report, scan, limits)

  own = scans.within(scan, report.side)
  if report.measurement is some(bag) {
    prove bag.accounts_for(own.spots)
    prove bag.leaves_out_only_dust(own)
    prove bag.allows_for_faint_parts(own)
    prove measurements.allows_for_the_dark_on(bag, own, report.side)
  }
}

proof fn one_bag_is_whole_scan(only: BagReport, bags: [streams.Bag], scan: Scan, limits: Limits) {
  require bags.size == 1, is_report_on(only, bags, 0, limits), bags[0].is_in(scan)
  require only.side == Side {}
  claim if inspect(scan, limits) returns whole {
    measurements.saw_the_same(only.measurement, whole.measurement)
  }

  claim if not bags[0].has_dark_bag
      and -scan.belt.length < 2 * only.start
      and 2 * only.end < scan.belt.length
      and inspect(scan, limits) returns whole {
    only.decision == whole.decision and only.measurement == whole.measurement
  }

  if inspect(scan, limits) returns whole {
    measurements.dark_bag_is_only_unseen(
      scan,
      bags[0].has_dark_bag,
      only.measurement,
      whole.measurement,
    )
  }

  if not bags[0].has_dark_bag {
    prove measurements.measure(scan) returns _ and only.measurement == measurements.measure(scan)
  }
}
