// Measures a scanned bag.

import ./boxes { Bounds, Span, Spot }
import ./decisions { Findings }
import ./fringes { Fringe, could_be_noise }
import ./grids { Grid }
import ./parts {
  Parts, body_of, half_cell_of, indexes_split_spots, least_spots_to_share, loose_of,
  parts_enclose_body, separate, stragglers_among,
}
import ./percents { Percent }
import ./scans { Belt, Scan }
import ./shapes
import ./sharing
import ./sides { Side }
import ./sight { Sight, is_at_edge, is_dark_trail, is_under, survey }
import ./snug
import ./spacing { is_fine_around }
import ./specks { company_of, count_lonely }
import ./trunks { trunk_box }
import ./views { View, view_of }
import ./walls

part proofs/measurements

pub type Measurement {
  // The points that were accepted as the bag's solid body, and a snug box around them.
  pub readonly body: List<Spot>,
  pub readonly box: Bounds,
  // The points of its thin parts, and a box at the same heading around both kinds.
  pub readonly stragglers: List<Spot>,
  pub readonly overall_box: Bounds,
  // That box, grown over the unseen areas beside the bag, and under coarse rays in clean air over
  // the specks there.
  pub readonly possible_box: Bounds,
  // The number of the scan's spots that are neither body nor stragglers.
  pub readonly speck_count: Size,
  pub readonly findings: Findings,
}
  claim every spot in @body { @box.holds(spot) and @overall_box.holds(spot) }
  claim every spot in @stragglers { @overall_box.holds(spot) }
  claim @findings.body == @box.dimensions() and @findings.overall == @overall_box.dimensions()
  claim @findings.possible == @possible_box.dimensions()
  claim @possible_box.is_near(@overall_box, @findings.unseen_reach)
  claim @overall_box.is_near(@box, @findings.straggler_reach)

// The spots that it has left out.
pub spec fn Measurement.specks_among(self, spots: [Spot]) -> [Spot] {
  spots.filter(spot => not @body.has(spot) and not @stragglers.has(spot))
}

// Says that each spot is body, a straggler or a counted speck, and only one of those.
pub spec fn Measurement.accounts_for(self, spots: [Spot]) -> Bool {
  is_permutation(@body + @stragglers + @specks_among(spots), spots)
    and @speck_count == @specks_among(spots).size
    and @body.size + @stragglers.size + @speck_count == spots.size
    and (@findings.speck_percent - 1) * spots.size
      < 100 * @speck_count
      <= @findings.speck_percent * spots.size
}

// Says that the spots outside the overall box are only scattered dust and noise. No 16 of those
// that could be noise are together. No 8 of the others are, and if under 50 of the specks are
// others, no 3 are.
pub spec fn Measurement.leaves_out_only_dust(self, scan: Scan) -> Bool {
  outside = scan.spots.filter(spot => not @overall_box.holds(spot))
  dust_count = @specks_among(scan.spots).count(spot => not could_be_noise(scan, spot))
  are_scattered(outside.filter(spot => could_be_noise(scan, spot)), 16)
    and are_scattered(
      outside.filter(spot => not could_be_noise(scan, spot)),
      if dust_count < 50 { 3 } else { 8 },
    )
}

// Says that all of a scan's spots are only scattered dust and noise, as above.
pub spec fn shows_only_dust(scan: Scan) -> Bool {
  are_scattered(scan.spots.filter(spot => could_be_noise(scan, spot)), 16)
    and are_scattered(scan.spots.filter(spot => not could_be_noise(scan, spot)), 8)
}

// Says that no spot has this many within 20 mm of it along each axis, itself included.
spec fn are_scattered(spots: [Spot], crowd: Int) -> Bool {
  every spot in spots { spots.count(other => are_close(spot, other)) < crowd }
}

spec fn are_close(a: Spot, b: Spot) -> Bool {
  -160 <= a.x - b.x <= 160 and -160 <= a.y - b.y <= 160 and -160 <= a.z - b.z <= 160
}

// Says that if under 50 spots are outside the overall box, the possible box holds each of them
// that's within 40 mm of it. Those that could be noise are left out of both, and so is a scan
// whose rays around that box are fine.
pub spec fn Measurement.allows_for_faint_parts(self, scan: Scan) -> Bool {
  outside =
    scan.spots.filter(spot => not @overall_box.holds(spot) and not could_be_noise(scan, spot))
  outside.size >= 50
    or is_finely_seen(scan, @overall_box)
    or (every spot in outside {
      @possible_box.holds(spot)
        or not (any wider: Bounds { wider.is_near(@overall_box, 40) and wider.holds(spot) })
    })
}

spec fn is_finely_seen(scan: Scan, box: Bounds) -> Bool {
  scan.belt_seen() returns _ and is_found_fine(box, scan.belt_seen(), scan.belt)
}

// Says that the possible box is over each dark patch that touches the body or a straggler.
pub spec fn Measurement.allows_for_the_dark(self, scan: Scan) -> Bool {
  allows_for_the_dark_on(self, scan, Side {})
}

// The same for the patches on one side of the cuts.
pub spec fn allows_for_the_dark_on(bag: Measurement, scan: Scan, side: Side) -> Bool {
  every spot: Spot, trail: List<Size> {
    if (bag.body.has(spot) or bag.stragglers.has(spot)) and is_dark_trail(scan, side, spot, trail) {
      every cell in trail { is_under(bag.possible_box, scan.layout, cell) }
    }
  }
}

// Says that no part of the bag is at the edge of the scanned area, or within 20 mm of its ceiling.
pub spec fn Measurement.is_clear_of_edges(self, scan: Scan) -> Bool {
  every spot in @body + @stragglers {
    not is_at_edge(scan.layout, spot) and spot.z < 8 * (scan.belt.ceiling - 20)
  }
}

// Says that two measurements can only differ in what's unseen.
pub spec fn saw_the_same(one: Measurement?, other: Measurement?) -> Bool {
  one?.body == other?.body
    and one?.stragglers == other?.stragglers
    and one?.box == other?.box
    and one?.overall_box == other?.overall_box
}

// Returns none if the scan shows nothing solid. For one bag of a stream, pass the scan that's
// `within` its side, and whether its stretch has a dark patch that's large enough to be a bag.
pub fn measure(scan: Scan, side: Side = Side {}, has_dark_bag: Bool = false) -> Measurement? {
  claim if result is some(bag) { bag.accounts_for(scan.spots) }
  claim if result is some(bag) { bag.leaves_out_only_dust(scan) }
  claim if result is some(bag) { bag.allows_for_faint_parts(scan) }
  claim if result is some(bag) { allows_for_the_dark_on(bag, scan, side) }
  claim if result is some(bag) { bag.findings.is_cut_off or bag.is_clear_of_edges(scan) }
  claim is_outcome(scan, side, has_dark_bag, result)

  view = view_of(scan)
  if view.runs.is_empty() { return none }

  parts = separate(scan.spots, view)
  if parts.loose.size == scan.spots.size { return none }

  proof parts_enclose_body(parts, scan.spots, view.heights, view.solid)
  proof indexes_split_spots(view.solid, scan.spots, scan.spots.size)

  // Listing the body, finding its shape and looking around it are three separate jobs.
  is_shared = scan.spots.size >= least_spots_to_share
  var body = List<Spot>(), stragglers = List<Spot>()
  stragglers.reserve_exact(parts.loose.size)
  body.reserve_exact(
    if is_shared { sharing.room_for(scan.spots.size) } else { scan.spots.size - parts.loose.size }
  )

  (shape, sight) = sharing.three_jobs(
    is_shared,
    edit body,
    edit stragglers,
    (edit list) => parts.list_body(scan.spots, edit list),
    () => shape_of(parts, view, scan.belt),
    (edit list) => look_around(parts, view, scan, side, has_dark_bag, edit list),
  )

  prove body == body_of(view.solid, scan.spots)
  prove every spot in body { shape.box.holds(spot) }
  loose = parts.loose.map(index => scan.spots[index])
  prove loose == loose_of(view.solid, scan.spots)
  prove stragglers == stragglers_among(loose, scan.spots.size, grids.area(view.runs), view.fringe)
  outer = outer_boxes(shape.box, stragglers, loose, sight, view, scan.belt)
  proof boxes.larger_box_holds(shape.box, outer.overall, body)

  speck_count = loose.size - stragglers.size
  speck_percent = (100 * speck_count).ceil_div(scan.spots.size)
  bag = Measurement {
    body,
    box: shape.box,
    stragglers,
    overall_box: outer.overall,
    possible_box: outer.possible,
    speck_count,
    findings: findings_of(shape, outer, sight, speck_percent, scan.belt),
  }

  prove bag.is_split_of(scan.spots, view.solid, grids.area(view.runs), view.fringe)
  prove follows_from(bag, scan, side, has_dark_bag, parts, view)
  proof steps_keep_claims(bag, scan, side, has_dark_bag, parts, view)

  // Without this, the prover is slow to look inside `is_outcome`.
  prove is_outcome(scan, side, has_dark_bag, bag) by {
    unfold is_outcome(scan, side, has_dark_bag, bag)
  }

  bag
}

// What the body shows by itself. Its trunk is all of it but the straps that are wide enough to be
// body.
data Shape { box: Bounds, trunk: Bounds, roundness: Percent, piece_count: Int }

fn shape_of(parts: Parts, view: View, belt: Belt) -> Shape {
  claim every body: List<Spot> {
    if parts.outline.encloses(body, parts.top) {
      every spot in body { result.box.holds(spot) }
    }
  }

  hull = parts.outline.hull(parts.top)
  box = snug.snug_box(hull)
  prove every body: List<Spot> {
    if parts.outline.encloses(body, parts.top) {
      every spot in body { box.holds(spot) }
    }
  } by {
    walls.box_holds_the_rest(box, hull.left + hull.right, body, parts.top)
  }

  Shape {
    box,
    trunk: trunk_box(view, box, belt),
    roundness: shapes.roundness(view, box, belt),
    piece_count: view.solid.layout.count_patches(view.runs),
  }
}

// Lists the stragglers, and returns what was seen around them and the body.
fn look_around(
  parts: Parts,
  view: View,
  scan: Scan,
  side: Side,
  has_dark_bag: Bool,
  edit stragglers: List<Spot>,
) -> Sight {
  proved require every index in parts.loose { index < scan.spots.size }
  claim stragglers
    == old stragglers + stragglers_among(
      parts.loose.map(index => scan.spots[index]),
      scan.spots.size,
      grids.area(view.runs),
      view.fringe,
    )

  claim is_sight_of(result, view, stragglers, scan, side, has_dark_bag)

  stragglers.extend(parts.stragglers(scan.spots, view))
  survey(view, stragglers, scan, side, has_dark_bag)
}

// The body's box, grown over the stragglers, and then over wherever more of the bag could be.
data OuterBoxes { overall: Bounds, possible: Bounds }

fn outer_boxes(
  box: Bounds,
  stragglers: [Spot],
  loose: [Spot],
  sight: Sight,
  view: View,
  belt: Belt,
) -> OuterBoxes {
  claim result.overall.is_around(box) and result.possible.is_around(result.overall)
  claim every spot in stragglers { result.overall.holds(spot) }
  claim every spot in sight.unseen { result.possible.is_over(spot.x, spot.y) }
  claim has_faint_parts(result.possible, result.overall, loose, view, belt)

  overall = box.grown(stragglers)
  seen = with_faint_parts(overall, loose, view, belt)
  possible = spread_over(seen, sight.unseen)
  prove every spot: Spot {
    if seen.holds(spot) { possible.holds(spot) }
  }

  OuterBoxes { overall, possible }
}

// Coarse sensors may meet the tip of a wheel with too few rays to tell it from dust. So a speck
// this near to the bag may be part of it, in air that has fewer than this many specks farther off.
// Fine sensors would meet a part with many rays, so under those a speck is only dust.
const faint_mm = 40
const few_specks = 50

fn with_faint_parts(box: Bounds, loose: [Spot], view: View, belt: Belt) -> Bounds {
  claim result.is_around(box) and has_faint_parts(result, box, loose, view, belt)

  fringe = view.fringe
  dust_count = loose.count(spot => not fringe.has(spot) and not box.comes_within(faint_mm, spot))
  if dust_count >= few_specks { return box }

  grown = box.grown(loose.filter(spot => not fringe.has(spot) and box.comes_within(faint_mm, spot)))
  if grown != box and is_fine_around(box, view.belt_seen, belt) { box } else { grown }
}

// Grows a box's sides, and leaves its height alone.
fn spread_over(box: Bounds, spots: [Spot]) -> Bounds {
  claim every spot in spots { result.is_over(spot.x, spot.y) }
  claim result.is_around(box)

  Bounds { ..box.grown(spots), up: box.up }
}

// A bag that comes this close to the ceiling may go on above it.
const headroom_mm = 20

fn findings_of(
  shape: Shape,
  outer: OuterBoxes,
  sight: Sight,
  speck_percent: Percent,
  belt: Belt,
) -> Findings {
  OuterBoxes { overall, possible } = outer
  Findings {
    body: shape.box.dimensions(),
    overall: overall.dimensions(),
    possible: possible.dimensions(),
    straggler_reach: max(overall.reach_past(shape.box), overall.reach_past(shape.trunk)),
    unseen_reach: possible.reach_past(overall),
    seen_percent: sight.seen_percent,
    speck_percent,
    roundness: shape.roundness,
    piece_count: shape.piece_count,
    is_cut_off: sight.reaches_edge or overall.up.high >= belt.ceiling - headroom_mm,
  }
}
