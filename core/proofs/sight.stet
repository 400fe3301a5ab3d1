part of sight

// From the maps to the unseen cells.

spec fn ends_at_edge(layout: Layout, run: Run) -> Bool {
  (layout.is_inward(run.start, 0) and not layout.is_inward(run.start, 1))
    or (layout.is_inward(run.end - 1, 0) and not layout.is_inward(run.end - 1, 1))
}

spec fn has_place(spots: [Spot], x: Int, y: Int) -> Bool {
  any spot in spots { spot.x == x and spot.y == y }
}

spec fn has_corners(spots: [Spot], layout: Layout, cell: Size) -> Bool {
  (x, y) = first_corner(layout, cell)
  has_place(spots, x, y)
    and has_place(spots, x, y + cell_ticks)
    and has_place(spots, x + cell_ticks, y)
    and has_place(spots, x + cell_ticks, y + cell_ticks)
}

spec fn Sight.has_surveyed(self, bag: Grid, belt_seen: Grid) -> Bool {
  (every first: Int, trail: List<Size> {
    if is_blind_trail(bag, belt_seen, first, trail) {
      every cell in trail { has_corners(@unseen, bag.layout, cell) }
    }
  }) and (@reaches_edge or (every cell: Int { bag.at(cell) == 0 or bag.layout.is_inward(cell, 1) }))
}

proof fn survey_is_complete(sight: Sight, bag: Grid, belt_seen: Grid, runs: [Run], cells: [Size]) {
  spec layout = bag.layout

  require can_survey(bag, belt_seen), are_runs_of(runs, bag), has_trails(cells, bag, belt_seen)
  require every cell in cells { has_corners(sight.unseen, layout, cell) }
  require sight.reaches_edge or (every run in runs { not ends_at_edge(layout, run) })

  claim sight.has_surveyed(bag, belt_seen)

  prove every cell: Int {
    if not sight.reaches_edge and bag.at(cell) != 0 { layout.is_inward(cell, 1) }
  } by {
    if runs.first_where(run => run.start <= cell < run.end) is some(run)
        and not layout.is_inward(cell, 1) {
      grids.run_ends_at_edge(layout, run, cell)
    }
  }
}

// From the points to the maps.

// Says that nothing is solid in a square that has no spots, and that the stragglers are spots.
pub spec fn are_from(scan: Scan, solid: Grid, stragglers: [Spot]) -> Bool {
  solid.layout == scan.layout
    and (every spot in stragglers { scan.spots.has(spot) })
    and (every middle: Int {
      if scan.layout.is_inward(middle, 4)
          and not (any spot in scan.spots {
            scan.layout.touches(middle, scan.layout.cell_of(spot))
          }) {
        solid.is_bare_around(middle)
      }
    })
}

pub proof fn solid_is_from_spots(scan: Scan, heights: Grid, solid: Grid, stragglers: [Spot]) {
  require heights.is_map_of(scan.spots), heights.layout == scan.layout, solid.layout == scan.layout
  require solid.keeps_holes_of(heights), every spot in stragglers { scan.spots.has(spot) }
  claim are_from(scan, solid, stragglers)
}

pub spec fn is_on_bag(solid: Grid, stragglers: [Spot], spot: Spot) -> Bool {
  solid.at(solid.layout.cell_of(spot)) != 0 or stragglers.has(spot)
}

pub spec fn Sight.has_looked_around(
  self,
  scan: Scan,
  side: Side,
  solid: Grid,
  stragglers: [Spot],
) -> Bool {
  (every spot: Spot, trail: List<Size> {
    if is_on_bag(solid, stragglers, spot) and is_dark_trail(scan, side, spot, trail) {
      every cell in trail { has_corners(@unseen, scan.layout, cell) }
    }
  })
    and (every spot: Spot {
      if is_on_bag(solid, stragglers, spot) and is_at_edge(scan.layout, spot) { @reaches_edge }
    })
}

spec fn is_belt_map(belt_seen: Grid, scan: Scan) -> Bool {
  belt_seen.layout == scan.layout
    and belt_seen.is_whole()
    and (every cell, count in belt_seen.cells { count == scan.belt.count_seen(scan.rays, cell) })
}

proof fn dark_is_unexcused(
  scan: Scan,
  side: Side,
  solid: Grid,
  stragglers: [Spot],
  bag: Grid,
  belt_seen: Grid,
  cell: Int,
) {
  require are_from(scan, solid, stragglers),
    is_bag_map(bag, solid, stragglers),
    is_belt_map(belt_seen, scan),
    is_dark(scan, side, cell)
  claim is_unexcused(bag, belt_seen, scan.belt, side, cell) and scan.layout.is_inward(cell, 3)

  layout = scan.layout
  prove every middle: Int {
    if layout.is_inward(middle, 4)
        and layout.touches(middle, cell)
        and (every other: Int {
          if layout.touches(middle, other) { is_blank(scan, side, other) }
        }) {
      is_unexcused(bag, belt_seen, scan.belt, side, cell) and layout.is_inward(cell, 3)
    }
  } by {
    grids.neighbor_is_inward(layout, middle, cell, 3)
    prove every spot in scan.spots { not layout.touches(middle, layout.cell_of(spot)) }

    prove solid.is_bare_around(middle)
    prove bag.is_bare_around(middle)
    prove belt_seen.is_bare_around(middle)
  }
}

proof fn map_shows_scan(
  sight: Sight,
  scan: Scan,
  side: Side,
  solid: Grid,
  stragglers: [Spot],
  bag: Grid,
  belt_seen: Grid,
  excused: Grid,
) {
  require are_from(scan, solid, stragglers),
    is_bag_map(bag, solid, stragglers),
    is_belt_map(belt_seen, scan)
  require not can_survey(bag, belt_seen)
    or (keeps_unexcused_trails(bag, belt_seen, scan.belt, side, excused)
      and sight.has_surveyed(bag, excused))
  claim sight.has_looked_around(scan, side, solid, stragglers)

  layout = scan.layout
  prove every spot: Spot {
    if is_on_bag(solid, stragglers, spot) and layout.is_inward(layout.cell_of(spot), 0) {
      bag.at(layout.cell_of(spot)) != 0
    }
  }

  prove every spot: Spot, trail: List<Size> {
    if is_on_bag(solid, stragglers, spot) and is_dark_trail(scan, side, spot, trail) {
      every cell in trail { has_corners(sight.unseen, layout, cell) }
    }
  } by {
    prove every cell in trail {
      is_unexcused(bag, belt_seen, scan.belt, side, cell) and layout.is_inward(cell, 3)
    } by {
      dark_is_unexcused(scan, side, solid, stragglers, bag, belt_seen, cell)
    }

    if trail.size > 0 {
      grids.neighbor_is_inward(layout, trail[0], layout.cell_of(spot), 2)
    }
  }
}

pub proof fn box_is_over_trails(
  box: Bounds,
  sight: Sight,
  scan: Scan,
  side: Side,
  solid: Grid,
  stragglers: [Spot],
) {
  require sight.has_looked_around(scan, side, solid, stragglers),
    every spot in sight.unseen { box.is_over(spot.x, spot.y) }
  claim every spot: Spot, trail: List<Size> {
    if is_on_bag(solid, stragglers, spot) and is_dark_trail(scan, side, spot, trail) {
      every cell in trail { is_under(box, scan.layout, cell) }
    }
  }
}

// The order of the points.

pub proof fn survey_ignores_order(
  solid: Grid,
  some_spots: List<Spot>,
  reordered: List<Spot>,
  a: Scan,
  b: Scan,
  side: Side,
  has_dark_bag: Bool,
) {
  require is_permutation(some_spots, reordered), a.belt == b.belt, is_permutation(a.rays, b.rays)
  claim if survey(solid, some_spots, a, side, has_dark_bag) returns one
      and survey(solid, reordered, b, side, has_dark_bag) returns other {
    one == other
  }

  scans.scan_ignores_order(a, b)
  prove if with_stragglers(solid, some_spots) returns one
      and with_stragglers(solid, reordered) returns other {
    one == other
  }
}
