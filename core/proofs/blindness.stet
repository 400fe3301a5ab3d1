part of blindness

pub spec fn is_bag_map(bag: Grid, solid: Grid, stragglers: [Spot]) -> Bool {
  bag.layout == solid.layout
    and bag.is_whole()
    and solid.is_whole()
    and (every cell, value in bag.cells {
      value
        == if not solid.layout.is_inward(cell, 0) {
          0
        } else if (any spot in stragglers { solid.layout.cell_of(spot) == cell }) {
          1
        } else {
          solid.cells[cell]
        }
    })
}

pub spec fn can_survey(bag: Grid, belt_seen: Grid) -> Bool {
  bag.is_whole()
    and belt_seen.is_whole()
    and belt_seen.layout == bag.layout
    and belt_seen.has_no_negatives()
    and (every cell: Int { bag.at(cell) == 0 or bag.layout.is_inward(cell, 0) })
}

pub spec fn are_runs_of(runs: [Run], bag: Grid) -> Bool {
  bag.at(bag.cells.size - 1) != 0 or bag.has_runs(runs, bag.cells.size)
}

pub spec fn is_blind(bag: Grid, belt_seen: Grid, cell: Int) -> Bool {
  opaque
  any middle: Int {
    bag.layout.is_inward(middle, 4)
      and bag.layout.touches(middle, cell)
      and bag.is_bare_around(middle)
      and belt_seen.is_bare_around(middle)
  }
}

pub spec fn is_blind_map(blind: Grid, bag: Grid, belt_seen: Grid) -> Bool {
  blind.layout == bag.layout
    and (every cell: Int {
      if is_blind(bag, belt_seen, cell) { blind.at(cell) != 0 }
    })
}

proof fn holes_are_blind(bag: Grid, belt_seen: Grid, either: Grid, closed: Grid, blind: Grid) {
  spec layout = bag.layout

  require can_survey(bag, belt_seen),
    either.layout == layout,
    closed.layout == layout,
    blind.layout == layout
  require either.is_whole(), closed.is_whole(), blind.is_whole(), closed.keeps_holes_of(either)
  require every cell, value in either.cells { value == max(belt_seen.cells[cell], bag.cells[cell]) }
  require every cell, value in blind.cells {
    if layout.is_inward(cell, 0) and closed.cells[cell] == 0 { value == 1 }
  }

  claim is_blind_map(blind, bag, belt_seen)
}

// The flood around a bag.

pub spec fn is_trail(layout: Layout, first: Int, trail: [Size]) -> Bool {
  every i, cell in trail {
    layout.touches(if i == 0 { first } else { trail[i - 1] }, cell)
  }
}

pub spec fn is_blind_trail(bag: Grid, belt_seen: Grid, first: Int, trail: [Size]) -> Bool {
  bag.at(first) != 0
    and is_trail(bag.layout, first, trail)
    and (every cell in trail { is_blind(bag, belt_seen, cell) })
}

// Says that the blind patches that touch the bag are listed, and that each listed one is whole.
pub spec fn has_trails(cells: [Size], bag: Grid, belt_seen: Grid) -> Bool {
  (every first: Int, trail: List<Size> {
    if is_blind_trail(bag, belt_seen, first, trail) {
      every cell in trail { cells.has(cell) }
    }
  })
    and (every cell in cells {
      every other: Size {
        if bag.layout.touches(cell, other) and is_blind(bag, belt_seen, other) { cells.has(other) }
      }
    })
}

// Says that the cells which were cleared are listed, and that each went with its whole patch.
spec fn is_flooded(before: Grid, after: Grid, cells: [Size]) -> Bool {
  after.has_lost(cells, before) and (every cell in cells { after.is_bare_around(cell) })
}

spec fn has_flooded(before: Grid, after: Grid, earlier: [Size], cells: [Size]) -> Bool {
  earlier.is_prefix_of(cells) and is_flooded(before, after, cells[earlier.size..])
}

spec fn is_bare_beside(blind: Grid, run: Run) -> Bool {
  every cell in run.start..run.end { blind.is_bare_around(cell) }
}

proof fn trail_is_flooded(
  before: Grid,
  after: Grid,
  cells: [Size],
  first: Int,
  trail: [Size],
  i: Int,
) {
  require is_flooded(before, after, cells),
    after.is_bare_around(first),
    is_trail(before.layout, first, trail)
  require 0 <= i < trail.size, every cell in trail { before.at(cell) != 0 }
  claim cells.has(trail[i])
  decreases i

  if i > 0 { trail_is_flooded(before, after, cells, first, trail, i - 1) }
}

proof fn trails_are_listed(
  bag: Grid,
  belt_seen: Grid,
  runs: [Run],
  before: Grid,
  after: Grid,
  cells: [Size],
) {
  require can_survey(bag, belt_seen), are_runs_of(runs, bag)
  require is_blind_map(before, bag, belt_seen), is_flooded(before, after, cells)
  require every run in runs { is_bare_beside(after, run) }
  claim has_trails(cells, bag, belt_seen)

  prove every first: Int, trail: List<Size> {
    if is_blind_trail(bag, belt_seen, first, trail) {
      every cell in trail { cells.has(cell) }
    }
  } by {
    prove every i in 0..trail.size { cells.has(trail[i]) } by {
      trail_is_flooded(before, after, cells, first, trail, i)
    }
  }
}
