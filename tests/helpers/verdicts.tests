// Reads and checks what the two inspections say.

import bagride { Decision, Handling, Limits, Reason, Scan, inspect, inspect_each }

pub fn verdict_of(decision: Decision) -> (Handling, Reason) { (decision.handling, decision.reason) }

// What `inspect_each` decides for each bag.
pub fn verdicts(scan: Scan, limits: Limits = Limits {}) -> List<(Handling, Reason)> {
  inspect_each(scan, limits).map(report => verdict_of(report.decision))
}

// Both inspections see one bag, and decide this for it.
pub fn expect_either_way(scan: Scan, handling: Handling, reason: Reason) {
  expect verdict_of(inspect(scan).decision) == (handling, reason)
  expect verdicts(scan) == [(handling, reason)]
}

pub fn is_about(measured: Int?, mm: Int) -> Bool { measured is some(n) and (n - mm).abs() <= 10 }
