part of measurements

spec fn Measurement.is_split_of(
  self,
  spots: [Spot],
  solid: Grid,
  area: Int,
  fringe: Fringe,
) -> Bool {
  loose = loose_of(solid, spots)
  @body == body_of(solid, spots)
    and @stragglers == stragglers_among(loose, spots.size, area, fringe)
    and @speck_count == loose.size - @stragglers.size
    and spots.size > 0
    and @findings.speck_percent == (100 * @speck_count).ceil_div(spots.size)
}

spec fn Measurement.is_split_by(self, view: View, spots: [Spot]) -> Bool {
  grids.area(view.runs) returns _
    and @is_split_of(spots, view.solid, grids.area(view.runs), view.fringe)
}

proof fn nothing_is_lost(bag: Measurement, spots: [Spot], solid: Grid, area: Int, fringe: Fringe) {
  require bag.is_split_of(spots, solid, area, fringe)
  claim bag.accounts_for(spots)

  loose = loose_of(solid, spots)
  body_like = half_cell_of(spots.size - loose.size, area)
  kept = loose.filter(spot => fringe.keeps(spot, loose, body_like))
  left_out = loose.filter(spot => not fringe.keeps(spot, loose, body_like))
  fringes.kept_one_by_one(fringe, loose, body_like)
  permutation_size(bag.stragglers, kept)
  specks_are_left_out(bag, spots, solid, area, fringe)
  prove is_permutation(kept + left_out, loose)
  prove is_permutation(bag.stragglers + left_out, loose)
}

proof fn specks_are_left_out(
  bag: Measurement,
  spots: [Spot],
  solid: Grid,
  area: Int,
  fringe: Fringe,
) {
  require bag.is_split_of(spots, solid, area, fringe)

  spec loose = loose_of(solid, spots)
  spec body_like = half_cell_of(spots.size - loose.size, area)
  claim every spot in spots {
    bag.stragglers.has(spot)
      == (not parts.is_body(solid, spot) and fringe.keeps(spot, loose, body_like))
  }

  claim bag.specks_among(spots) == loose.filter(spot => not fringe.keeps(spot, loose, body_like))

  prove every spot in spots { bag.body.has(spot) == parts.is_body(solid, spot) }
  prove every spot in spots {
    bag.stragglers.has(spot)
      == (not parts.is_body(solid, spot) and fringe.keeps(spot, loose, body_like))
  }

  prove every n in 0..spots.size + 1 {
    bag.specks_among(spots[..n])
      == loose_of(solid, spots[..n]).filter(spot => not fringe.keeps(spot, loose, body_like))
  }
}

proof fn only_dust_is_outside(
  bag: Measurement,
  scan: Scan,
  solid: Grid,
  area: Int,
  fringe: Fringe,
) {
  require bag.is_split_of(scan.spots, solid, area, fringe)
  require fringe.is_of(scan)
  claim bag.leaves_out_only_dust(scan)

  spots = scan.spots
  loose = loose_of(solid, spots)
  body_like = half_cell_of(spots.size - loose.size, area)
  above = fringe.above(loose)
  least = specks.needed_company(above, body_like)
  outside = spots.filter(spot => not bag.overall_box.holds(spot))
  specks_are_left_out(bag, spots, solid, area, fringe)
  fringe_is_noise(fringe, scan, outside)
  fringe_is_noise(fringe, scan, bag.specks_among(spots))

  // Every lonely spot is a speck, so with under 50 specks, the company needed is still 3.
  prove count_lonely(above) <= above.count(spot => company_of(spot, above) < least)
  prove above.count(spot => company_of(spot, above) < least)
    == fringe.above(bag.specks_among(spots)).size
  prove every spot in spots {
    bag.overall_box.holds(spot) or not parts.is_body(solid, spot)
  }

  prove every spot in outside { not fringe.keeps(spot, loose, body_like) }
  prove every spot in fringe.above(outside) {
    fringe.above(outside).count(other => are_close(spot, other)) < least
  } by {
    outside_is_loose(bag.overall_box, solid, fringe, spot, spots)
  }

  prove every spot in fringe.within(outside) {
    fringe.within(outside).count(other => are_close(spot, other)) < 16
  } by {
    outside_is_loose(bag.overall_box, solid, fringe, spot, spots)
  }
}

proof fn fringe_is_noise(fringe: Fringe, scan: Scan, spots: [Spot]) {
  require fringe.is_of(scan), every spot in spots { scan.spots.has(spot) }
  claim fringe.within(spots) == spots.filter(spot => could_be_noise(scan, spot))
  claim fringe.above(spots) == spots.filter(spot => not could_be_noise(scan, spot))
}

proof fn outside_is_loose(box: Bounds, solid: Grid, fringe: Fringe, spot: Spot, spots: [Spot]) {
  require every other in spots { box.holds(other) or not parts.is_body(solid, other) }

  spec outside = spots.filter(other => not box.holds(other))
  claim fringe.above(outside).count(other => are_close(spot, other))
    <= company_of(spot, fringe.above(loose_of(solid, spots)))
  claim fringe.within(outside).count(other => are_close(spot, other))
    <= company_of(spot, fringe.within(loose_of(solid, spots)))

  decreases spots.size

  if spots.last() is some(last) {
    outside_is_loose(box, solid, fringe, spot, spots[..spots.size - 1])
  }
}

pub proof fn specks_are_only_dust(scan: Scan, fringe: Fringe, body_like: Int) {
  require fringe.is_of(scan), fringe.kept_among(scan.spots, body_like).is_empty()
  claim shows_only_dust(scan)

  fringe_is_noise(fringe, scan, scan.spots)
  (above, within) = (fringe.above(scan.spots), fringe.within(scan.spots))
  prove every spot in above { company_of(spot, above) < 8 }
  prove every spot in within { company_of(spot, within) < 16 }
  prove every spot in above {
    above.count(other => are_close(spot, other)) <= company_of(spot, above)
  }

  prove every spot in within {
    within.count(other => are_close(spot, other)) <= company_of(spot, within)
  }
}

spec fn is_found_fine(box: Bounds, belt_seen: Grid, belt: Belt) -> Bool {
  is_fine_around(box, belt_seen, belt) returns _ and is_fine_around(box, belt_seen, belt)
}

spec fn has_faint_parts(
  larger: Bounds,
  box: Bounds,
  loose: [Spot],
  view: View,
  belt: Belt,
) -> Bool {
  opaque
  loose.count(spot => not view.fringe.has(spot) and not box.comes_within(faint_mm, spot))
      >= few_specks
    or is_found_fine(box, view.belt_seen, belt)
    or (every spot in loose {
      if not view.fringe.has(spot) and box.comes_within(faint_mm, spot) { larger.holds(spot) }
    })
}

proof fn faint_parts_are_held(bag: Measurement, scan: Scan, view: View) {
  require scan.belt_seen() returns _, view.belt_seen == scan.belt_seen()
  require bag.is_split_by(view, scan.spots), view.fringe.is_of(scan)
  require has_faint_parts(
    bag.possible_box,
    bag.overall_box,
    loose_of(view.solid, scan.spots),
    view,
    scan.belt,
  )
  claim bag.allows_for_faint_parts(scan)

  (box, spots) = (bag.overall_box, scan.spots)
  prove every spot in spots { box.holds(spot) or not parts.is_body(view.solid, spot) }

  // What's outside the box is loose, so the code counts no more dust than the claim does.
  loose = loose_of(view.solid, spots)
  outside = spots.filter(spot => not box.holds(spot) and not could_be_noise(scan, spot))
  prove outside.size == loose.count(spot => not box.holds(spot) and not view.fringe.has(spot))
  prove every spot in outside { loose.has(spot) and not view.fringe.has(spot) }
  if outside.size < 50 and not is_found_fine(box, view.belt_seen, scan.belt) {
    prove every spot in loose {
      if not view.fringe.has(spot) and box.comes_within(faint_mm, spot) {
        bag.possible_box.holds(spot)
      }
    } by {
      unfold has_faint_parts(bag.possible_box, box, loose, view, scan.belt)
    }

    prove every spot in outside {
      if box.comes_within(faint_mm, spot) { bag.possible_box.holds(spot) }
    }
  }
}

proof fn poor_sight_is_found(bag: Measurement, scan: Scan, side: Side, view: View, seen: Sight) {
  require view.is_of(scan), bag.is_split_by(view, scan.spots)
  require not sight.are_from(scan, view, bag.stragglers)
    or seen.has_looked_around(scan, side, view.solid, bag.stragglers)
  require every spot in seen.unseen { bag.possible_box.is_over(spot.x, spot.y) }
  require bag.findings.is_cut_off
    or (not seen.reaches_edge and bag.overall_box.up.high < scan.belt.ceiling - 20)
  claim allows_for_the_dark_on(bag, scan, side)
  claim bag.findings.is_cut_off or bag.is_clear_of_edges(scan)

  prove every spot in bag.body { sight.is_on_bag(view.solid, bag.stragglers, spot) }

  sight.box_is_over_trails(bag.possible_box, seen, scan, side, view.solid, bag.stragglers)
}

// From the steps to the claims.

spec fn is_sight_of(
  seen: Sight,
  view: View,
  stragglers: [Spot],
  scan: Scan,
  side: Side,
  has_dark_bag: Bool,
) -> Bool {
  stragglers.size <= 1 << 48
    and survey(view, stragglers, scan, side, has_dark_bag) returns _
    and survey(view, stragglers, scan, side, has_dark_bag) == seen
}

// The steps that `measure` takes once it has the parts.
spec fn follows_from(
  bag: Measurement,
  scan: Scan,
  side: Side,
  has_dark_bag: Bool,
  found: Parts,
  view: View,
) -> Bool {
  opaque
  if not (shape_of(found, view, scan.belt) returns _
      and survey(view, bag.stragglers, scan, side, has_dark_bag) returns _) {
    return false
  }

  shape = shape_of(found, view, scan.belt)
  seen = survey(view, bag.stragglers, scan, side, has_dark_bag)
  loose = loose_of(view.solid, scan.spots)
  outer = OuterBoxes { overall: bag.overall_box, possible: bag.possible_box }
  bag.is_split_by(view, scan.spots)
    and bag.box == shape.box
    and outer_boxes(bag.box, bag.stragglers, loose, seen, view, scan.belt) returns _
    and outer == outer_boxes(bag.box, bag.stragglers, loose, seen, view, scan.belt)
    and findings_of(shape, outer, seen, bag.findings.speck_percent, scan.belt) returns _
    and bag.findings == findings_of(shape, outer, seen, bag.findings.speck_percent, scan.belt)
}

proof fn steps_keep_claims(
  bag: Measurement,
  scan: Scan,
  side: Side,
  has_dark_bag: Bool,
  found: Parts,
  view: View,
) {
  require view_of(scan) returns _, view == view_of(scan)
  require follows_from(bag, scan, side, has_dark_bag, found, view)
  claim bag.accounts_for(scan.spots) and bag.leaves_out_only_dust(scan)
  claim bag.allows_for_faint_parts(scan) and allows_for_the_dark_on(bag, scan, side)
  claim bag.findings.is_cut_off or bag.is_clear_of_edges(scan)

  prove bag.is_split_by(view, scan.spots)

  poor_sight_is_found(bag, scan, side, view, survey(view, bag.stragglers, scan, side, has_dark_bag))
  nothing_is_lost(bag, scan.spots, view.solid, grids.area(view.runs), view.fringe)
  faint_parts_are_held(bag, scan, view)
  only_dust_is_outside(bag, scan, view.solid, grids.area(view.runs), view.fringe)
}

// Says that the outcome is what `measure`'s steps give, and that each of them returns. Two scans
// can then be compared a step at a time.
pub spec fn is_outcome(scan: Scan, side: Side, has_dark_bag: Bool, outcome: Measurement?) -> Bool {
  opaque
  if not (view_of(scan) returns _) { return false }
  view = view_of(scan)
  if view.runs.is_empty() { return outcome is none }
  if not (separate(scan.spots, view) returns _) { return false }
  found = separate(scan.spots, view)
  bag = outcome else return found.loose.size == scan.spots.size
  found.loose.size != scan.spots.size and follows_from(bag, scan, side, has_dark_bag, found, view)
}

pub proof fn dark_bag_is_only_unseen(
  scan: Scan,
  has_dark_bag: Bool,
  one: Measurement?,
  other: Measurement?,
) {
  require is_outcome(scan, Side {}, has_dark_bag, one), is_outcome(scan, Side {}, false, other)
  claim saw_the_same(one, other)
}

// The order of the points.

proof fn faint_parts_ignore_order(box: Bounds, a: [Spot], b: [Spot], view: View, belt: Belt) {
  require is_permutation(a, b)
  claim if with_faint_parts(box, a, view, belt) returns one
      and with_faint_parts(box, b, view, belt) returns other {
    one == other
  }

  permutation_filter(
    a,
    b,
    spot => not view.fringe.has(spot) and not box.comes_within(faint_mm, spot),
  )
  permutation_filter(a, b, spot => not view.fringe.has(spot) and box.comes_within(faint_mm, spot))
  boxes.growth_ignores_order(
    box,
    a.filter(spot => not view.fringe.has(spot) and box.comes_within(faint_mm, spot)),
    b.filter(spot => not view.fringe.has(spot) and box.comes_within(faint_mm, spot)),
  )
}

pub proof fn outcome_ignores_order(
  a: Scan,
  b: Scan,
  side: Side,
  has_dark_bag: Bool,
  one: Measurement?,
  other: Measurement?,
) {
  require a.belt == b.belt,
    is_permutation(a.rays, b.rays),
    is_outcome(a, side, has_dark_bag, one),
    is_outcome(b, side, has_dark_bag, other)
  claim one?.findings == other?.findings
    and one?.box == other?.box
    and one?.overall_box == other?.overall_box
  claim if one is some(bag) and other is some(twin) {
    is_permutation(bag.body, twin.body) and is_permutation(bag.stragglers, twin.stragglers)
  }

  scans.scan_ignores_order(a, b)
  permutation_size(a.spots, b.spots)
  views.view_ignores_order(a, b, :thin)
  view = view_of(a)
  if not view.runs.is_empty() {
    (first, second) = (separate(a.spots, view), separate(b.spots, view))
    parts.parts_ignore_order(
      first,
      second,
      a.spots,
      b.spots,
      view.heights,
      view.solid,
      0,
      view.fringe,
    )
    if one is some(bag) and other is some(twin) {
      prove follows_from(bag, a, side, has_dark_bag, first, view)
        and follows_from(twin, b, side, has_dark_bag, second, view)

      // So both have the stragglers that the next lemma is about.
      prove bag.is_split_by(view, a.spots) and twin.is_split_by(view, b.spots)
      parts.parts_ignore_order(
        first,
        second,
        a.spots,
        b.spots,
        view.heights,
        view.solid,
        grids.area(view.runs),
        view.fringe,
      )
      permutation_size(bag.stragglers, twin.stragglers)
      permutation_size(loose_of(view.solid, a.spots), loose_of(view.solid, b.spots))
      prove bag.box == twin.box
      boxes.growth_ignores_order(bag.box, bag.stragglers, twin.stragglers)
      prove bag.overall_box == twin.overall_box
      faint_parts_ignore_order(
        bag.overall_box,
        loose_of(view.solid, a.spots),
        loose_of(view.solid, b.spots),
        view,
        a.belt,
      )
      sight.survey_ignores_order(view, bag.stragglers, twin.stragglers, a, b, side, has_dark_bag)
    }
  }
}
