// Separates a bag's solid body from its thin stragglers, and both from specks in the air.

import ./boxes { Spot, ticks_per_mm }
import ./grids { Grid, Layout }

pub data Parts {
  body: List<Spot>,
  // Straps, handles and poles, and also the tips of sharp corners.
  stragglers: List<Spot>,
  speck_count: Size,
  // The height of the body's top in each cell, in ticks.
  solid: Grid,
}

// The body's points may be this far above its smoothed top, which allows for noise and for a dome.
const skin_ticks = 12 * ticks_per_mm

// Sensors only see surfaces, and to them a lid is as thin as a strap. So whatever is under the
// highest point of a cell counts as filled, and the body is the part of that which is wide.
pub fn separate(spots: [Spot], take heights: Grid) -> Parts {
  claim result.body.size + result.stragglers.size + result.speck_count == spots.size

  cells = cells_of(spots, heights.layout)
  var solid = heights
  solid.fill_gaps()
  solid.remove_thin_parts()

  var body = List<Spot>(), loose = List<Spot>()
  body.reserve(spots.size)
  for i, spot in spots {
    top = Int(solid.cells[cells[i]])
    if top > 0 and spot.z <= top + skin_ticks { body.push(spot) } else { loose.push(spot) }
  }

  stragglers = without_specks(loose, least_company(body.size, solid))
  speck_count = loose.size - stragglers.size
  Parts { body, stragglers, speck_count, solid }
}

simd fn cells_of(spots: [Spot], layout: Layout) -> List<i32> {
  var cells = List.filled(spots.size, i32(0))
  for i, spot in spots { cells[i] = layout.cell_of(spot) }
  cells
}

const cube_ticks = 20 * ticks_per_mm

// Finer sensors see more dust, so this is as many spots as half a cell of the body has, or else 3.
fn least_company(body_size: Size, solid: Grid) -> Int {
  area = solid.cells.count(top => top > 0)
  if area == 0 { 3 } else { max(3, body_size / (2 * area)) }
}

// A spot is a speck if its cube and the 26 around it have fewer than `least` spots, itself
// included.
fn without_specks(spots: [Spot], least: Int) -> List<Spot> {
  claim result.size <= spots.size

  var counts = Map<Cube, Int>()
  for spot in spots { counts.increment(cube_of(spot)) }
  spots.filter(spot => has_company(counts, cube_of(spot), least))
}

data Cube { x: Int, y: Int, z: Int }

fn cube_of(spot: Spot) -> Cube {
  Cube {
    x: Int(spot.x).floor_div(cube_ticks),
    y: Int(spot.y).floor_div(cube_ticks),
    z: Int(spot.z).floor_div(cube_ticks),
  }
}

fn has_company(counts: Map<Cube, Int>, cube: Cube, least: Int) -> Bool {
  // Its own cube comes first, since that's usually enough.
  steps = [0, -1, 1]
  var total = 0
  for dz in steps {
    for dy in steps {
      for dx in steps {
        total += counts.get(Cube { x: cube.x + dx, y: cube.y + dy, z: cube.z + dz }) else 0
        if total >= least { return true }
      }
    }
  }

  false
}
