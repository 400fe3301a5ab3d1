part of sight

// From the maps to the unseen cells.

spec fn ends_at_edge(layout: Layout, run: Run) -> Bool {
  (layout.is_inward(run.start, 0) and not layout.is_inward(run.start, 1))
    or (layout.is_inward(run.end - 1, 0) and not layout.is_inward(run.end - 1, 1))
}

spec fn has_place(spots: [Spot], x: Int, y: Int) -> Bool {
  any spot in spots { spot.x == x and spot.y == y }
}

spec fn has_corners(spots: [Spot], layout: Layout, cell: Size) -> Bool {
  (x, y) = first_corner(layout, cell)
  has_place(spots, x, y)
    and has_place(spots, x, y + cell_ticks)
    and has_place(spots, x + cell_ticks, y)
    and has_place(spots, x + cell_ticks, y + cell_ticks)
}

spec fn Sight.has_surveyed(self, bag: Grid, belt_seen: Grid) -> Bool {
  (every first: Int, trail: List<Size> {
    if is_blind_trail(bag, belt_seen, first, trail) {
      every cell in trail { has_corners(@unseen, bag.layout, cell) }
    }
  }) and (@reaches_edge or (every cell: Int { bag.at(cell) == 0 or bag.layout.is_inward(cell, 1) }))
}

proof fn survey_is_complete(sight: Sight, bag: Grid, belt_seen: Grid, runs: [Run], cells: [Size]) {
  spec layout = bag.layout

  require can_survey(bag, belt_seen), are_runs_of(runs, bag), has_trails(cells, bag, belt_seen)
  require every cell in cells { has_corners(sight.unseen, layout, cell) }
  require sight.reaches_edge or (every run in runs { not ends_at_edge(layout, run) })

  claim sight.has_surveyed(bag, belt_seen)

  prove every cell: Int {
    if not sight.reaches_edge and bag.at(cell) != 0 { layout.is_inward(cell, 1) }
  } by {
    if runs.first_where(run => run.start <= cell < run.end) is some(run)
        and not layout.is_inward(cell, 1) {
      grids.run_ends_at_edge(layout, run, cell)
    }
  }
}

// From the points to the maps.

// Says that the view is of the scan, and that the stragglers are among its spots.
pub spec fn are_from(scan: Scan, view: View, stragglers: [Spot]) -> Bool {
  view.is_of(scan) and (every spot in stragglers { scan.spots.has(spot) })
}

pub spec fn is_on_bag(solid: Grid, stragglers: [Spot], spot: Spot) -> Bool {
  solid.at(solid.layout.cell_of(spot)) != 0 or stragglers.has(spot)
}

pub spec fn Sight.has_looked_around(
  self,
  scan: Scan,
  side: Side,
  solid: Grid,
  stragglers: [Spot],
) -> Bool {
  (every spot: Spot, trail: List<Size> {
    if is_on_bag(solid, stragglers, spot) and is_dark_trail(scan, side, spot, trail) {
      every cell in trail { has_corners(@unseen, scan.layout, cell) }
    }
  })
    and (every spot: Spot {
      if is_on_bag(solid, stragglers, spot) and is_at_edge(scan.layout, spot) { @reaches_edge }
    })
}

proof fn dark_is_unexcused(
  scan: Scan,
  side: Side,
  view: View,
  stragglers: [Spot],
  bag: Grid,
  cell: Int,
) {
  require are_from(scan, view, stragglers),
    is_bag_map(bag, view.solid, stragglers),
    is_dark(scan, side, cell)
  claim is_unexcused(bag, view.belt_seen, scan.belt, side, cell) and scan.layout.is_inward(cell, 3)

  layout = scan.layout
  prove every middle: Int {
    if layout.is_inward(middle, 4)
        and layout.touches(middle, cell)
        and (every other: Int {
          if layout.touches(middle, other) { is_blank(scan, side, other) }
        }) {
      is_unexcused(bag, view.belt_seen, scan.belt, side, cell) and layout.is_inward(cell, 3)
    }
  } by {
    grids.neighbor_is_inward(layout, middle, cell, 3)
    prove every spot in scan.spots { not layout.touches(middle, layout.cell_of(spot)) }

    prove view.solid.is_bare_around(middle)
    prove bag.is_bare_around(middle)
    prove view.belt_seen.is_bare_around(middle)
  }
}

proof fn map_shows_scan(
  sight: Sight,
  scan: Scan,
  side: Side,
  view: View,
  stragglers: [Spot],
  bag: Grid,
  excused: Grid,
) {
  require are_from(scan, view, stragglers), is_bag_map(bag, view.solid, stragglers)
  require not can_survey(bag, view.belt_seen)
    or (keeps_unexcused_trails(bag, view.belt_seen, scan.belt, side, excused)
      and sight.has_surveyed(bag, excused))
  claim sight.has_looked_around(scan, side, view.solid, stragglers)

  layout = scan.layout
  prove every spot: Spot {
    if is_on_bag(view.solid, stragglers, spot) and layout.is_inward(layout.cell_of(spot), 0) {
      bag.at(layout.cell_of(spot)) != 0
    }
  }

  prove every spot: Spot, trail: List<Size> {
    if is_on_bag(view.solid, stragglers, spot) and is_dark_trail(scan, side, spot, trail) {
      every cell in trail { has_corners(sight.unseen, layout, cell) }
    }
  } by {
    prove every cell in trail {
      is_unexcused(bag, view.belt_seen, scan.belt, side, cell) and layout.is_inward(cell, 3)
    } by {
      dark_is_unexcused(scan, side, view, stragglers, bag, cell)
    }

    if trail.size > 0 {
      grids.neighbor_is_inward(layout, trail[0], layout.cell_of(spot), 2)
    }
  }
}

pub proof fn box_is_over_trails(
  box: Bounds,
  sight: Sight,
  scan: Scan,
  side: Side,
  solid: Grid,
  stragglers: [Spot],
) {
  require sight.has_looked_around(scan, side, solid, stragglers),
    every spot in sight.unseen { box.is_over(spot.x, spot.y) }
  claim every spot: Spot, trail: List<Size> {
    if is_on_bag(solid, stragglers, spot) and is_dark_trail(scan, side, spot, trail) {
      every cell in trail { is_under(box, scan.layout, cell) }
    }
  }
}

// The order of the points.

pub proof fn survey_ignores_order(
  view: View,
  some_spots: List<Spot>,
  reordered: List<Spot>,
  a: Scan,
  b: Scan,
  side: Side,
  has_dark_bag: Bool,
) {
  require is_permutation(some_spots, reordered), a.belt == b.belt
  claim if survey(view, some_spots, a, side, has_dark_bag) returns one
      and survey(view, reordered, b, side, has_dark_bag) returns other {
    one == other
  }

  prove if with_stragglers(view.solid, some_spots) returns one
      and with_stragglers(view.solid, reordered) returns other {
    one == other
  }
}
