// Helpers for the tests that try a scan in both inspections.

import bagride { Handling, Reason, Scan, inspect, inspect_each }
import random { Rng }
import ../made_up { Rig }

// The rig for each of 50 scans, under fine rays in clean air.
pub fn each_rig() -> Rig { Rig { spacing: 5.0, dust: 0.0, seed: each(0..50) } }

pub fn verdicts(scan: Scan) -> List<(Handling, Reason)> {
  inspect_each(scan).map(report => (report.decision.handling, report.decision.reason))
}

pub fn expect_either_way(scan: Scan, handling: Handling, reason: Reason) {
  decision = inspect(scan).decision
  expect (decision.handling, decision.reason) == (handling, reason)
  expect verdicts(scan) == [(handling, reason)]
}

pub fn between(edit rng: Rng, low: F64, high: F64) -> F64 { low + rng.float() * (high - low) }
