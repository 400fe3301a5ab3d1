// Measures a scanned bag.

import parallel
import ./boxes { Bounds, Span, Spot }
import ./decisions { Findings }
import ./fringes { Fringe, could_be_noise }
import ./grids { Grid }
import ./outlines { Outline }
import ./parts {
  Parts, body_of, half_cell_of, indexes_split_spots, least_shared, loose_of, parts_enclose_body,
  separate, stragglers_among,
}
import ./scans { Belt, Scan }
import ./shapes { Percent }
import ./sharing
import ./sides { Side }
import ./sight { Sight, is_at_edge, is_dark_trail, is_under, survey }
import ./snug
import ./spacing { is_fine_around }
import ./specks { company_of, count_lonely }
import ./trunks { trunk_box }
import ./views { View, view_of }
import ./walls

part proofs/measurements

pub type Measurement {
  // The points that were accepted as the bag's solid body, and a snug box around them.
  pub readonly body: List<Spot>,
  pub readonly box: Bounds,
  // The points of its thin parts, and a box at the same heading around both kinds.
  pub readonly stragglers: List<Spot>,
  pub readonly overall_box: Bounds,
  // That box, grown over the unseen areas beside the bag, and under coarse rays in clean air over
  // the specks there.
  pub readonly possible_box: Bounds,
  // The number of the scan's spots that are neither body nor stragglers.
  pub readonly speck_count: Size,
  pub readonly findings: Findings,
}
  claim every spot in @body { @box.holds(spot) and @overall_box.holds(spot) }
  claim every spot in @stragglers { @overall_box.holds(spot) }
  claim @findings.body == @box.dimensions() and @findings.overall == @overall_box.dimensions()
  claim @findings.possible == @possible_box.dimensions()
  claim @possible_box.is_near(@overall_box, @findings.unseen_reach)
  claim @overall_box.is_near(@box, @findings.straggler_reach)

// The spots that it has left out.
pub spec fn Measurement.specks_among(self, spots: [Spot]) -> [Spot] {
  spots.filter(spot => not @body.has(spot) and not @stragglers.has(spot))
}

// Says that each spot is body, a straggler or a counted speck, and only one of those.
pub spec fn Measurement.accounts_for(self, spots: [Spot]) -> Bool {
  is_permutation(@body + @stragglers + @specks_among(spots), spots)
    and @speck_count == @specks_among(spots).size
    and @body.size + @stragglers.size + @speck_count == spots.size
    and (@findings.speck_percent - 1) * spots.size
      < 100 * @speck_count
      <= @findings.speck_percent * spots.size
}

// Says that the spots outside the overall box are only scattered dust and noise. No 16 of those
// that could be noise are together. No 8 of the others are, and if under 50 of the specks are
// others, no 3 are.
pub spec fn Measurement.leaves_out_only_dust(self, scan: Scan) -> Bool {
  outside = scan.spots.filter(spot => not @overall_box.holds(spot))
  dust_count = @specks_among(scan.spots).count(spot => not could_be_noise(scan, spot))
  are_scattered(outside.filter(spot => could_be_noise(scan, spot)), 16)
    and are_scattered(
      outside.filter(spot => not could_be_noise(scan, spot)),
      if dust_count < 50 { 3 } else { 8 },
    )
}

// Says that all of a scan's spots are only scattered dust and noise, as above.
pub spec fn shows_only_dust(scan: Scan) -> Bool {
  are_scattered(scan.spots.filter(spot => could_be_noise(scan, spot)), 16)
    and are_scattered(scan.spots.filter(spot => not could_be_noise(scan, spot)), 8)
}

// Says that no spot has this many within 20 mm of it along each axis, itself included.
spec fn are_scattered(spots: [Spot], crowd: Int) -> Bool {
  every spot in spots { spots.count(other => are_close(spot, other)) < crowd }
}

spec fn are_close(a: Spot, b: Spot) -> Bool {
  -160 <= a.x - b.x <= 160 and -160 <= a.y - b.y <= 160 and -160 <= a.z - b.z <= 160
}

// Says that if under 50 spots are outside the overall box, the possible box holds each of them
// that's within 40 mm of it. Those that could be noise are left out of both, and so is a scan
// whose rays around that box are fine.
pub spec fn Measurement.allows_for_faint_parts(self, scan: Scan) -> Bool {
  outside =
    scan.spots.filter(spot => not @overall_box.holds(spot) and not could_be_noise(scan, spot))
  outside.size >= 50
    or is_finely_seen(scan, @overall_box)
    or (every spot in outside {
      @possible_box.holds(spot)
        or not (any wider: Bounds { wider.is_near(@overall_box, 40) and wider.holds(spot) })
    })
}

spec fn is_finely_seen(scan: Scan, box: Bounds) -> Bool {
  scan.belt_seen() returns _ and is_found_fine(box, scan.belt_seen(), scan.belt)
}

// Says that the possible box is over each dark patch that touches the body or a straggler.
pub spec fn Measurement.allows_for_the_dark(self, scan: Scan) -> Bool {
  allows_for_the_dark_on(self, scan, Side {})
}

// The same for the patches on one side of the cuts.
pub spec fn allows_for_the_dark_on(bag: Measurement, scan: Scan, side: Side) -> Bool {
  every spot: Spot, trail: List<Size> {
    if (bag.body.has(spot) or bag.stragglers.has(spot)) and is_dark_trail(scan, side, spot, trail) {
      every cell in trail { is_under(bag.possible_box, scan.layout, cell) }
    }
  }
}

// Says that no part of the bag is at the edge of the scanned area, or within 20 mm of its ceiling.
pub spec fn Measurement.is_clear_of_edges(self, scan: Scan) -> Bool {
  every spot in @body + @stragglers {
    not is_at_edge(scan.layout, spot) and spot.z < 8 * (scan.belt.ceiling - 20)
  }
}

// Says that two measurements can only differ in what's unseen.
pub spec fn saw_the_same(one: Measurement?, other: Measurement?) -> Bool {
  one?.body == other?.body
    and one?.stragglers == other?.stragglers
    and one?.box == other?.box
    and one?.overall_box == other?.overall_box
}

// A bag that comes this close to the ceiling may go on above it.
const headroom_mm = 20

// Returns none if the scan shows nothing solid. For one bag of a stream, pass the scan that's
// `within` its side, and whether its stretch has a dark patch that's large enough to be a bag.
pub fn measure(scan: Scan, side: Side = Side {}, has_dark_bag: Bool = false) -> Measurement? {
  claim if result is some(bag) { bag.accounts_for(scan.spots) }
  claim if result is some(bag) { bag.leaves_out_only_dust(scan) }
  claim if result is some(bag) { bag.allows_for_faint_parts(scan) }
  claim if result is some(bag) { allows_for_the_dark_on(bag, scan, side) }
  claim if result is some(bag) { bag.findings.is_cut_off or bag.is_clear_of_edges(scan) }
  claim is_outcome(scan, side, has_dark_bag, result)

  view = view_of(scan)
  if view.runs.is_empty() { return none }

  parts = separate(scan.spots, view)
  if parts.loose.size == scan.spots.size { return none }

  proof parts_enclose_body(parts, scan.spots, view.heights, view.solid)
  proof indexes_split_spots(view.solid, scan.spots, scan.spots.size)
  var body = List<Spot>(), stragglers = List<Spot>()
  stragglers.reserve_exact(parts.loose.size)
  ((box, trunk, roundness), sight) = if scan.spots.size < least_shared {
    body.reserve_exact(scan.spots.size - parts.loose.size)
    parts.list_body(scan.spots, edit body)
    (
      shape_of(parts.outline, parts.top, view, scan.belt),
      look_around(parts, view, scan, side, has_dark_bag, edit stragglers),
    )
  } else {
    body.reserve_exact(sharing.room_for(scan.spots.size))
    (_, found) = parallel.both_complete(
      () => parts.list_body(scan.spots, edit body),
      () => parallel.both_complete(
        () => shape_of(parts.outline, parts.top, view, scan.belt),
        () => look_around(parts, view, scan, side, has_dark_bag, edit stragglers),
      ),
    )

    found
  }

  prove body == body_of(view.solid, scan.spots)
  prove every spot in body { box.holds(spot) }
  speck_count = parts.loose.size - stragglers.size
  overall_box = box.grown(stragglers)
  proof boxes.larger_box_holds(box, overall_box, body)
  seen_box =
    with_faint_parts(overall_box, parts.loose.map(index => scan.spots[index]), view, scan.belt)
  prove parts.loose.map(index => scan.spots[index]) == loose_of(view.solid, scan.spots)
  prove with_faint_parts(overall_box, loose_of(view.solid, scan.spots), view, scan.belt) == seen_box
  prove has_faint_parts(seen_box, overall_box, loose_of(view.solid, scan.spots), view, scan.belt)
  possible_box = spread_over(seen_box, sight.unseen)
  findings = findings_of(
    box,
    trunk,
    overall_box,
    possible_box,
    roundness,
    sight,
    speck_count,
    scan.spots.size,
    scan.layout.count_patches(view.runs),
    scan.belt,
  )

  bag = Measurement { body, box, stragglers, overall_box, possible_box, speck_count, findings }
  prove bag.is_split_of(scan.spots, view.solid, grids.area(view.runs), view.fringe)
  prove follows_from(bag, scan, side, has_dark_bag, parts, view)
  proof poor_sight_is_found(bag, scan, side, view, sight)
  proof nothing_is_lost(bag, scan.spots, view.solid, grids.area(view.runs), view.fringe)
  proof faint_parts_are_held(bag, scan, view, seen_box)
  proof only_dust_is_outside(bag, scan, view.solid, grids.area(view.runs), view.fringe)
  bag
}

// Coarse sensors may meet the tip of a wheel with too few rays to tell it from dust. So a speck
// this near to the bag may be part of it, in air that has fewer than this many specks farther off.
// Fine sensors would meet a part with many rays, so under those a speck is only dust.
const faint_mm = 40
const few_specks = 50

fn with_faint_parts(box: Bounds, loose: [Spot], view: View, belt: Belt) -> Bounds {
  claim result.is_around(box) and has_faint_parts(result, box, loose, view, belt)

  dust_count =
    loose.count(spot => not view.fringe.has(spot) and not box.comes_within(faint_mm, spot))
  if dust_count >= few_specks { return box }

  grown =
    box.grown(loose.filter(spot => not view.fringe.has(spot) and box.comes_within(faint_mm, spot)))
  if grown != box and is_fine_around(box, view.belt_seen, belt) { box } else { grown }
}

// Grows a box's sides, and leaves its height alone.
fn spread_over(box: Bounds, spots: [Spot]) -> Bounds {
  claim every spot in spots { result.is_over(spot.x, spot.y) }
  claim result.is_around(box)

  Bounds { ..box.grown(spots), up: box.up }
}

fn findings_of(
  box: Bounds,
  trunk: Bounds,
  overall_box: Bounds,
  possible_box: Bounds,
  roundness: Percent,
  sight: Sight,
  speck_count: Size,
  spot_count: Size,
  piece_count: Int,
  belt: Belt,
) -> Findings {
  Findings {
    body: box.dimensions(),
    overall: overall_box.dimensions(),
    possible: possible_box.dimensions(),
    straggler_reach: max(overall_box.reach_past(box), overall_box.reach_past(trunk)),
    unseen_reach: possible_box.reach_past(overall_box),
    seen_percent: sight.seen_percent,
    speck_percent: (100 * speck_count).ceil_div(spot_count),
    roundness,
    piece_count,
    is_cut_off: sight.reaches_edge or overall_box.up.high >= belt.ceiling - headroom_mm,
  }
}

// The body's box, its trunk's box, and its roundness.
fn shape_of(outline: Outline, top: i16, view: View, belt: Belt) -> (Bounds, Bounds, Percent) {
  claim every body: List<Spot> {
    if outline.encloses(body, top) {
      every spot in body { result.0.holds(spot) }
    }
  }

  hull = outline.hull(top)
  box = snug.snug_box(hull)
  prove every body: List<Spot> {
    if outline.encloses(body, top) {
      every spot in body { box.holds(spot) }
    }
  } by {
    walls.box_holds_the_rest(box, hull.left + hull.right, body, top)
  }

  (box, trunk_box(view, box, belt), shapes.roundness(view, box, belt))
}

// Lists the stragglers, and returns what was seen around them and the body.
fn look_around(
  parts: Parts,
  view: View,
  scan: Scan,
  side: Side,
  has_dark_bag: Bool,
  edit stragglers: List<Spot>,
) -> Sight {
  proved require every index in parts.loose { index < scan.spots.size }
  claim stragglers
    == old stragglers + stragglers_among(
      parts.loose.map(index => scan.spots[index]),
      scan.spots.size,
      grids.area(view.runs),
      view.fringe,
    )

  claim is_sight_of(result, view, stragglers, scan, side, has_dark_bag)
  claim if sight.are_from(scan, view, stragglers) {
    result.has_looked_around(scan, side, view.solid, stragglers)
  }

  stragglers.extend(parts.stragglers(scan.spots, view))
  survey(view, stragglers, scan, side, has_dark_bag)
}
