part of things

spec fn is_in_mark(spot: Spot, at: Int) -> Bool {
  0 <= spot.x - (at - origin_mark) * ticks_per_mm <= ticks_per_mm
}

spec fn are_sorted_out(
  spots: [Spot],
  solid: Grid,
  fringe: Fringe,
  body: [Spot],
  stragglers: [Spot],
) -> Bool {
  if not (solid.runs() returns _) { return false }
  runs = solid.runs()
  if runs.is_empty() {
    return body.is_empty() and stragglers == fringe.kept_among(spots, ample_company)
  }

  grids.area(runs) returns _
    and body == body_of(solid, spots)
    and stragglers == stragglers_among(loose_of(solid, spots), spots.size, grids.area(runs), fringe)
}

proof fn nothing_is_only_dust(scan: Scan, solid: Grid, fringe: Fringe) {
  require fringe.is_of(scan), are_sorted_out(scan.spots, solid, fringe, [], [])
  claim shows_only_dust(scan)

  if solid.runs().is_empty() {
    measurements.specks_are_only_dust(scan, fringe, ample_company)
  } else {
    prove loose_of(solid, scan.spots) == scan.spots
    measurements.specks_are_only_dust(scan, fringe, 0)
  }
}

// Says that the things are what the steps of `things_in` give, and that each of them returns.
pub spec fn are_things_in(scan: Scan, things: [Thing]) -> Bool {
  opaque
  if not (scan.heights() returns _ and scan.belt_seen() returns _) { return false }
  (heights, belt_seen) = (scan.heights(), scan.belt_seen())
  if not (fringe_of(heights, scan.belt) returns _) { return false }
  fringe = fringe_of(heights, scan.belt)
  if not (wide_parts_of(heights, belt_seen, fringe) returns _) { return false }
  solid = wide_parts_of(heights, belt_seen, fringe)
  if not (body_and_stragglers(scan.spots, heights, solid, fringe) returns _) { return false }
  (body, stragglers) = body_and_stragglers(scan.spots, heights, solid, fringe)
  things_of(body, stragglers, solid, belt_seen, scan.belt) returns _
    and things == things_of(body, stragglers, solid, belt_seen, scan.belt)
}

proof fn sorting_ignores_order(
  a: [Spot],
  b: [Spot],
  solid: Grid,
  fringe: Fringe,
  one: (List<Spot>, List<Spot>),
  other: (List<Spot>, List<Spot>),
) {
  require is_permutation(a, b)
  require are_sorted_out(a, solid, fringe, one.0, one.1)
  require are_sorted_out(b, solid, fringe, other.0, other.1)
  claim is_permutation(one.0, other.0) and is_permutation(one.1, other.1)

  if solid.runs().is_empty() {
    fringes.kept_spots_ignore_order(fringe, a, b, ample_company)
  } else {
    body_like = parts.half_cell_of(a.size - loose_of(solid, a).size, grids.area(solid.runs()))
    fringes.kept_spots_ignore_order(fringe, loose_of(solid, a), loose_of(solid, b), body_like)
  }
}

proof fn marks_ignore_order(a: List<Spot>, b: List<Spot>) {
  require is_permutation(a, b)
  claim if marks_of(a) returns one and marks_of(b) returns other { one == other }
}

proof fn map_ignores_order(solid: Grid, a: List<Spot>, b: List<Spot>) {
  require is_permutation(a, b)
  claim if with_stragglers(solid, a) returns one and with_stragglers(solid, b) returns other {
    one == other
  }
}

pub proof fn things_ignore_order(a: Scan, b: Scan, one: [Thing], other: [Thing]) {
  require a.belt == b.belt, is_permutation(a.rays, b.rays)
  require are_things_in(a, one), are_things_in(b, other)
  claim one == other

  scans.scan_ignores_order(a, b)
  (heights, belt_seen) = (a.heights(), a.belt_seen())
  prove b.heights() == heights and b.belt_seen() == belt_seen
  fringe = fringe_of(heights, a.belt)
  solid = wide_parts_of(heights, belt_seen, fringe)
  first = body_and_stragglers(a.spots, heights, solid, fringe)
  second = body_and_stragglers(b.spots, heights, solid, fringe)
  sorting_ignores_order(a.spots, b.spots, solid, fringe, first, second)
  marks_ignore_order(first.0, second.0)
  marks_ignore_order(first.1, second.1)
  map_ignores_order(solid, first.1, second.1)
}
