part of things

spec fn is_in_mark(spot: Spot, at: Int) -> Bool {
  0 <= spot.x - (at - origin_mark) * ticks_per_mm <= ticks_per_mm
}

spec fn are_sorted_out(spots: [Spot], view: View, body: [Spot], stragglers: [Spot]) -> Bool {
  if view.runs.is_empty() {
    return body.is_empty() and stragglers == view.fringe.kept_among(spots, more_than_any_dust)
  }

  loose = loose_of(view.solid, spots)
  grids.area(view.runs) returns _
    and body == body_of(view.solid, spots)
    and stragglers == stragglers_among(loose, spots.size, grids.area(view.runs), view.fringe)
}

proof fn nothing_is_only_dust(scan: Scan, view: View) {
  require view.fringe.is_of(scan), are_sorted_out(scan.spots, view, [], [])
  claim shows_only_dust(scan)

  if view.runs.is_empty() {
    measurements.specks_are_only_dust(scan, view.fringe, more_than_any_dust)
  } else {
    prove loose_of(view.solid, scan.spots) == scan.spots
    measurements.specks_are_only_dust(scan, view.fringe, 0)
  }
}

// Says that the things are what the steps of `things_in` give, and that each of them returns.
pub spec fn are_things_in(scan: Scan, things: [Thing]) -> Bool {
  opaque
  if not (view_of(scan, :solid) returns _) { return false }
  view = view_of(scan, :solid)
  if not (body_and_stragglers(scan.spots, view) returns _) { return false }
  (body, stragglers) = body_and_stragglers(scan.spots, view)
  things_of(body, stragglers, view, scan.belt) returns _
    and things == things_of(body, stragglers, view, scan.belt)
}

proof fn sorting_ignores_order(
  a: [Spot],
  b: [Spot],
  view: View,
  one: (List<Spot>, List<Spot>),
  other: (List<Spot>, List<Spot>),
) {
  require is_permutation(a, b)
  require are_sorted_out(a, view, one.0, one.1)
  require are_sorted_out(b, view, other.0, other.1)
  claim is_permutation(one.0, other.0) and is_permutation(one.1, other.1)

  (solid, fringe) = (view.solid, view.fringe)
  if view.runs.is_empty() {
    fringes.kept_spots_ignore_order(fringe, a, b, more_than_any_dust)
  } else {
    body_like = parts.half_cell_of(a.size - loose_of(solid, a).size, grids.area(view.runs))
    fringes.kept_spots_ignore_order(fringe, loose_of(solid, a), loose_of(solid, b), body_like)
  }
}

proof fn marks_ignore_order(a: List<Spot>, b: List<Spot>) {
  require is_permutation(a, b)
  claim if marks_of(a) returns one and marks_of(b) returns other { one == other }
}

proof fn map_ignores_order(solid: Grid, a: List<Spot>, b: List<Spot>) {
  require is_permutation(a, b)
  claim if with_stragglers(solid, a) returns one and with_stragglers(solid, b) returns other {
    one == other
  }
}

pub proof fn things_ignore_order(a: Scan, b: Scan, one: [Thing], other: [Thing]) {
  require a.belt == b.belt, is_permutation(a.rays, b.rays)
  require are_things_in(a, one), are_things_in(b, other)
  claim one == other

  scans.scan_ignores_order(a, b)
  views.view_ignores_order(a, b, :solid)
  view = view_of(a, :solid)
  (first, second) = (body_and_stragglers(a.spots, view), body_and_stragglers(b.spots, view))
  sorting_ignores_order(a.spots, b.spots, view, first, second)
  marks_ignore_order(first.0, second.0)
  marks_ignore_order(first.1, second.1)
  map_ignores_order(view.solid, first.1, second.1)
}
