// Measures a scanned bag.

import parallel
import ./boxes { Bounds, Span, Spot }
import ./decisions { Findings }
import ./grids { Grid, Run }
import ./parts {
  Parts, body_of, indexes_split_spots, least_shared, parts_enclose_body, separate, solid_of,
}
import ./scans { Scan }
import ./shapes { Percent }
import ./sharing
import ./sight { Sight, survey }
import ./snug
import ./walls

pub type Measurement {
  // The points that were accepted as the bag's solid body, and a snug box around them.
  pub readonly body: List<Spot>,
  pub readonly box: Bounds,
  // The points of its thin parts, and a box at the same heading around both kinds.
  pub readonly stragglers: List<Spot>,
  pub readonly overall_box: Bounds,
  pub readonly findings: Findings,
}
  claim every spot in @body { @box.holds(spot) and @overall_box.holds(spot) }
  claim every spot in @stragglers { @overall_box.holds(spot) }
  claim @findings.body == @box.dimensions() and @findings.overall == @overall_box.dimensions()

// A bag that comes this close to the ceiling may go on above it.
const headroom_mm = 20

// Returns none if the scan shows nothing solid.
pub fn measure(scan: Scan) -> Measurement? {
  heights = scan.heights()
  solid = solid_of(heights)
  runs = solid.runs()
  if runs.is_empty() { return none }

  parts = separate(scan.spots, heights, solid, runs)
  if parts.loose.size == scan.spots.size { return none }

  proof parts_enclose_body(parts, scan.spots, heights, solid)
  proof indexes_split_spots(solid, scan.spots, scan.spots.size)
  var body = List<Spot>(), stragglers = List<Spot>()
  stragglers.reserve_exact(parts.loose.size)
  ((box, roundness), sight) = if scan.spots.size < least_shared {
    body.reserve_exact(scan.spots.size - parts.loose.size)
    parts.list_body(scan.spots, edit body)
    (shape_of(parts, solid, runs), look_around(parts, solid, runs, scan, edit stragglers))
  } else {
    body.reserve_exact(sharing.room_for(scan.spots.size))
    (_, found) = parallel.both_complete(
      () => parts.list_body(scan.spots, edit body),
      () => parallel.both_complete(
        () => shape_of(parts, solid, runs),
        () => look_around(parts, solid, runs, scan, edit stragglers),
      ),
    )

    found
  }

  prove body == body_of(solid, scan.spots)
  prove every spot in body { box.holds(spot) }
  overall_box = box.grown(stragglers)
  possible_box = Bounds { ..overall_box.grown(sight.unseen), up: overall_box.up }
  findings = Findings {
    body: box.dimensions(),
    overall: overall_box.dimensions(),
    possible: possible_box.dimensions(),
    straggler_reach: overall_box.reach_past(box),
    unseen_reach: possible_box.reach_past(overall_box),
    seen_percent: sight.seen_percent,
    speck_percent: (100 * (parts.loose.size - stragglers.size)).ceil_div(scan.spots.size),
    roundness,
    piece_count: scan.layout.count_patches(runs),
    is_cut_off: sight.reaches_edge or overall_box.up.high >= scan.belt.ceiling - headroom_mm,
  }

  Measurement { body, box, stragglers, overall_box, findings }
}

// The body's box, and its roundness.
fn shape_of(parts: Parts, solid: Grid, runs: [Run]) -> (Bounds, Percent) {
  claim every body: List<Spot> {
    if parts.encloses(body) {
      every spot in body { result.0.holds(spot) }
    }
  }

  hull = parts.outline.hull(parts.top)
  box = snug.snug_box(hull)
  prove every body: List<Spot> {
    if parts.encloses(body) {
      every spot in body { box.holds(spot) }
    }
  } by {
    walls.box_holds_the_rest(box, hull.left + hull.right, body, parts.top)
  }

  (box, shapes.roundness(solid, runs, box))
}

// Lists the stragglers, and returns what was seen around them and the body.
fn look_around(
  parts: Parts,
  solid: Grid,
  runs: [Run],
  scan: Scan,
  edit stragglers: List<Spot>,
) -> Sight {
  stragglers.extend(parts.stragglers(scan.spots, grids.area(runs)))
  survey(solid, stragglers, scan)
}
