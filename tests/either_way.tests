// Helpers for the tests that try a scan in both inspections.

import bagride { Handling, Reason, Scan, inspect, inspect_each }
import random { Rng }
import ../made_up { Rig, Solid }

// A cabin case, with a black case beside it.
pub const pair_side_by_side = [
  Solid { length: 550.0, width: 380.0, height: 220.0, radius: 30.0, y: -260.0 },
  Solid { length: 400.0, width: 250.0, height: 200.0, radius: 30.0, y: 250.0, is_dark: true },
]

// The rig for each of 50 scans, under fine rays in clean air.
pub fn each_rig() -> Rig { Rig { spacing: 5.0, dust: 0.0, seed: each(0..50) } }

pub fn verdicts(scan: Scan) -> List<(Handling, Reason)> {
  inspect_each(scan).map(report => (report.decision.handling, report.decision.reason))
}

pub fn expect_either_way(scan: Scan, handling: Handling, reason: Reason) {
  decision = inspect(scan).decision
  expect (decision.handling, decision.reason) == (handling, reason)
  expect verdicts(scan) == [(handling, reason)]
}

pub fn between(edit rng: Rng, low: F64, high: F64) -> F64 { low + rng.float() * (high - low) }
