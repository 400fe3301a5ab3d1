part of measurements

spec fn Measurement.is_split_of(self, spots: [Spot], solid: Grid, area: Int) -> Bool {
  loose = loose_of(solid, spots)
  @body == body_of(solid, spots)
    and @stragglers == stragglers_among(loose, spots.size, area)
    and @speck_count == loose.size - @stragglers.size
    and spots.size > 0
    and @findings.speck_percent == (100 * @speck_count).ceil_div(spots.size)
}

proof fn nothing_is_lost(bag: Measurement, spots: [Spot], solid: Grid, area: Int) {
  require bag.is_split_of(spots, solid, area)
  claim bag.accounts_for(spots)

  loose = loose_of(solid, spots)
  least = company_among(loose, spots.size, area)
  left_out = loose.filter(spot => company_of(spot, loose) < least)
  prove every spot in spots { bag.body.has(spot) == parts.is_body(solid, spot) }
  prove every spot in spots {
    bag.stragglers.has(spot)
      == (not parts.is_body(solid, spot) and company_of(spot, loose) >= least)
  }

  prove every n in 0..spots.size + 1 {
    bag.specks_among(spots[..n])
      == loose_of(solid, spots[..n]).filter(spot => company_of(spot, loose) < least)
  }

  prove bag.specks_among(spots) == left_out
  prove is_permutation(bag.stragglers + left_out, loose)
  prove is_permutation(bag.body + loose, spots)
  prove is_permutation(bag.body + bag.stragglers + left_out, spots)
}

proof fn only_dust_is_outside(bag: Measurement, spots: [Spot], solid: Grid, area: Int) {
  require bag.is_split_of(spots, solid, area)
  claim bag.leaves_out_only_dust(spots)

  loose = loose_of(solid, spots)
  least = company_among(loose, spots.size, area)
  outside = spots.filter(spot => not bag.overall_box.holds(spot))
  prove count_lonely(loose) <= loose.count(spot => company_of(spot, loose) < least)
  prove count_lonely(loose) <= bag.speck_count
  prove least <= if bag.speck_count < 50 { 3 } else { 8 }
  prove every spot in spots {
    bag.overall_box.holds(spot) or not parts.is_body(solid, spot)
  }

  prove every spot in outside { outside.count(other => are_close(spot, other)) < least } by {
    prove loose.has(spot) and company_of(spot, loose) < least
    outside_is_loose(bag.overall_box, solid, spot, spots)
  }
}

proof fn outside_is_loose(box: Bounds, solid: Grid, spot: Spot, spots: [Spot]) {
  require every other in spots { box.holds(other) or not parts.is_body(solid, other) }
  claim spots.filter(other => not box.holds(other)).count(other => are_close(spot, other))
    <= company_of(spot, loose_of(solid, spots))
  decreases spots.size

  if spots.last() is some(last) {
    outside_is_loose(box, solid, spot, spots[..spots.size - 1])
    prove spots == spots[..spots.size - 1] + [last]
    prove if are_close(spot, last) { specks.are_neighbors(spot, last) }
  }
}
