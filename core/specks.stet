// Tells thin parts of a bag from specks in the air.

import ./boxes { Spot, ticks_per_mm }

const cube_ticks = 20 * ticks_per_mm

// A spot is a speck if its cube and the 26 around it have fewer than `least` spots, itself
// included.
pub fn without_specks(spots: [Spot], least: Int) -> List<Spot> {
  claim result.size <= spots.size

  var counts = Map<Cube, Int>()
  for spot in spots { counts.increment(cube_of(spot)) }
  spots.filter(spot => has_company(counts, cube_of(spot), least))
}

data Cube { x: Int, y: Int, z: Int }

fn cube_of(spot: Spot) -> Cube {
  Cube {
    x: Int(spot.x).floor_div(cube_ticks),
    y: Int(spot.y).floor_div(cube_ticks),
    z: Int(spot.z).floor_div(cube_ticks),
  }
}

fn has_company(counts: Map<Cube, Int>, cube: Cube, least: Int) -> Bool {
  // Its own cube comes first, since that's usually enough.
  steps = [0, -1, 1]
  var total = 0
  for dz in steps {
    for dy in steps {
      for dx in steps {
        total += counts.get(Cube { x: cube.x + dx, y: cube.y + dy, z: cube.z + dz }) else 0
        if total >= least { return true }
      }
    }
  }

  false
}
