// Helpers for the tests that try a scan in both inspections.

import bagride { Fixture, Handling, Reason, Scan, Span, inspect, inspect_each }
import random { Rng }
import ../made_up { Rig, Solid }

// A cabin case, with a black case beside it.
pub const pair_side_by_side = [
  Solid { length: 550.0, width: 380.0, height: 220.0, radius: 30.0, y: -260.0 },
  Solid { length: 400.0, width: 250.0, height: 200.0, radius: 30.0, y: 250.0, is_dark: true },
]

// The rig for each of 50 scans, under fine rays in clean air.
pub fn each_rig() -> Rig { Rig { spacing: 5.0, dust: 0.0, seed: each(0..50) } }

pub fn verdicts(scan: Scan) -> List<(Handling, Reason)> {
  inspect_each(scan).map(report => (report.decision.handling, report.decision.reason))
}

pub fn expect_either_way(scan: Scan, handling: Handling, reason: Reason) {
  decision = inspect(scan).decision
  expect (decision.handling, decision.reason) == (handling, reason)
  expect verdicts(scan) == [(handling, reason)]
}

pub fn between(edit rng: Rng, low: F64, high: F64) -> F64 { low + rng.float() * (high - low) }

// It's this much larger than the block on every side.
pub fn box_around(block: Solid, margin: Int = 10) -> Fixture {
  Fixture {
    x: span_around(block.x, block.length, margin),
    y: span_around(block.y, block.width, margin),
    z: span_around(block.lift + block.height / 2.0, block.height, margin),
  }
}

pub fn span_around(middle: F64, size: F64, margin: Int = 10) -> Span {
  Span {
    low: ((middle - size / 2.0).floor().to_int() else panic("it's finite")) - margin,
    high: ((middle + size / 2.0).ceil().to_int() else panic("it's finite")) + margin,
  }
}
