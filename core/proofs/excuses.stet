part of excuses

// Says that some of a cell is beneath a box that comes down to the belt.
pub spec fn is_covered(belt: Belt, layout: Layout, cell: Int) -> Bool {
  any fixture in belt.fixtures {
    fixture.z.low <= belt.clearance and fixture.is_over(layout, cell)
  }
}

spec fn low_boxes(belt: Belt) -> [Fixture] {
  belt.fixtures.filter(fixture => fixture.z.low <= belt.clearance)
}

// Says that a cell is blind, in a square that's on the side and beneath no such box.
pub spec fn is_unexcused(bag: Grid, belt_seen: Grid, belt: Belt, side: Side, cell: Int) -> Bool {
  opaque
  layout = bag.layout
  any middle: Int {
    layout.is_inward(middle, 4)
      and layout.touches(middle, cell)
      and bag.is_bare_around(middle)
      and belt_seen.is_bare_around(middle)
      and (every other: Int {
        if layout.touches(middle, other) {
          side.has_cell(layout, other) and not is_covered(belt, layout, other)
        }
      })
  }
}

// Says that such cells are still blind on the map, if they lead away from the bag.
pub spec fn keeps_unexcused_trails(
  bag: Grid,
  belt_seen: Grid,
  belt: Belt,
  side: Side,
  map: Grid,
) -> Bool {
  can_survey(bag, map)
    and (every first: Int, trail: List<Size> {
      if bag.at(first) != 0
          and is_trail(bag.layout, first, trail)
          and (every cell in trail { is_unexcused(bag, belt_seen, belt, side, cell) }) {
        is_blind_trail(bag, map, first, trail)
      }
    })
}

// Says that whatever was blind and touched the bag still is.
spec fn keeps_trails(bag: Grid, before: Grid, after: Grid) -> Bool {
  can_survey(bag, after)
    and (every first: Int, trail: List<Size> {
      if is_blind_trail(bag, before, first, trail) { is_blind_trail(bag, after, first, trail) }
    })
}

proof fn trails_are_kept(bag: Grid, before: Grid, after: Grid, cells: [Size]) {
  require can_survey(bag, before), can_survey(bag, after), has_trails(cells, bag, before)
  require every cell in cells { after.at(cell) == before.at(cell) }
  claim keeps_trails(bag, before, after)

  // A blind cell's whole square is blind, so it's all listed with that cell.
  prove every cell in cells {
    if is_blind(bag, before, cell) { is_blind(bag, after, cell) }
  }
}

proof fn unexcused_trails_are_kept(
  bag: Grid,
  belt_seen: Grid,
  belt: Belt,
  side: Side,
  before: Grid,
  after: Grid,
) {
  require can_survey(bag, belt_seen), can_survey(bag, before), keeps_trails(bag, before, after)
  require every cell, count in before.cells {
    count == belt_seen.cells[cell]
      or not side.has_cell(bag.layout, cell)
      or is_covered(belt, bag.layout, cell)
  }

  claim keeps_unexcused_trails(bag, belt_seen, belt, side, after)

  prove every cell: Int {
    if is_unexcused(bag, belt_seen, belt, side, cell) { is_blind(bag, before, cell) }
  }
}
