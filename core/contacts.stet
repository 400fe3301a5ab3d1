// Finds where a bag may go on, inside a rail's mask or a fixture's box. Each takes a slice off a
// bag that lies against it.

import ./boxes { Spot, ticks_per_mm }
import ./grids { Grid, Run, border, cell_ticks }
import ./scans { Belt }

pub type NearCells = Int where 0 <= it <= border

// For each cell of the bag that's within this many cells of one, the nearest place where the rail
// or the fixture is sure to be. `runs` has to come from `bag`.
pub fn places_reached(bag: Grid, runs: [Run], belt: Belt, near: NearCells) -> List<Spot> {
  var spots = List<Spot>()
  for fixture in belt.fixtures { fixture.add_places_reached(bag, near, edit spots) }

  mask = belt.zone().belt_half_width
  for run in runs {
    y = Int(bag.layout.middle_of(run.start).y)
    if y.abs() + near * cell_ticks < mask { continue }
    rail = i16(y.sign() * belt.width * ticks_per_mm / 2)
    for cell in run.start..run.end { spots.push(Spot { ..bag.layout.middle_of(cell), y: rail }) }
  }

  spots
}
