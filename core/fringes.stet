// Tells the low parts of a bag from the noise of the belt and the rails.
//
// A clearance of three standard deviations lets about one of their points in a thousand through.
// Those lie in one thin layer, so they have far more company than as many specks of dust would.

import ./boxes { Spot, ticks_per_mm }
import ./grids { Grid }
import ./scans { Belt, Scan }
import ./specks { count_lonely, with_company }

// The layer just above the masks, where a spot could be noise. Its lengths are in ticks. It's empty
// in a scan that shows no noise.
pub data Fringe {
  belt_top: Int = 0,
  rail_top: Int = 0,
  belt_half_width: Int = 0,
  // The company that this scan's noise seldom has by chance.
  more_than_noise: u8 where it <= ample_company = 0,
}

// Noise averages under 3 spots in a cube, even from four sensors straight above with rays 2.7 mm
// apart. It has this many in fewer than one such scan in a thousand.
const ample_company = 16

// Each this many lonely cells raise the company that's needed by one. Fewer aren't taken for noise.
const lonely_step = 10

pub inline fn Fringe.has(self, spot: Spot) -> Bool {
  spot.z <= if Int(spot.y).abs() >= @belt_half_width { @rail_top } else { @belt_top }
}

// Says that the scan shows noise, and that a spot is within one and a half times the clearance of
// the belt's surface or a rail's top.
pub spec fn could_be_noise(scan: Scan, spot: Spot) -> Bool {
  belt = scan.belt
  is_over_rail = max(spot.y, -spot.y) >= 4 * belt.width - 8 * belt.clearance
  shows_noise(scan)
    and spot.z <= 12 * belt.clearance + if is_over_rail { 8 * belt.rail_height } else { 0 }
}

// Says that 10 or more of the cells whose highest spot is that near to the belt are lonely.
spec fn shows_noise(scan: Scan) -> Bool {
  opaque
  count_lonely(low_tops_of(scan, scan.layout.columns * scan.layout.rows)) >= 10
}

spec fn low_tops_of(scan: Scan, cell_count: Int) -> [Spot] {
  if cell_count <= 0 { return [] }
  (cell, earlier) = (cell_count - 1, low_tops_of(scan, cell_count - 1))
  z = scan.layout.top_at(scan.spots, cell)
  if 0 < z <= 12 * scan.belt.clearance {
    earlier + [Spot { ..scan.layout.middle_of(cell), z: i16(z) }]
  } else {
    earlier
  }
}

// The fringe goes up to one and a half times the clearance, which only a few points in a million
// pass.
pub fn fringe_of(heights: Grid, belt: Belt) -> Fringe {
  belt_top = 3 * belt.clearance * ticks_per_mm / 2
  steps = specks.lonely_count_of(low_tops(heights, i16(belt_top))) / lonely_step
  if steps == 0 { return Fringe {} }
  Fringe {
    belt_top,
    rail_top: belt.rail_height * ticks_per_mm + belt_top,
    belt_half_width: belt.zone().belt_half_width,
    more_than_noise: u8(min(specks.least_company + steps, ample_company)),
  }
}

// The top of each cell that has something in it, and nothing above `limit`.
fn low_tops(heights: Grid, limit: i16) -> List<Spot> {
  var tops = List<Spot>()
  for cell, z in heights.cells {
    if 0 < z <= limit { tops.push(Spot { ..heights.layout.middle_of(cell), z }) }
  }

  tops
}

// The spots in the fringe only have each other for company, and so do those above it. So noise
// neither makes a speck look like a part, nor counts as dust that could hide one.
pub fn Fringe.without_specks(self, spots: [Spot], body_like: Int) -> List<Spot> {
  claim result == @kept_among(spots, body_like)

  specks.without_specks(spots.filter(spot => not @has(spot)), body_like)
    + specks.in_company(spots.filter(spot => @has(spot)), @more_than_noise)
}

pub spec fn Fringe.kept_among(self, spots: [Spot], body_like: Int) -> [Spot] {
  (above, within) = (spots.filter(spot => not @has(spot)), spots.filter(spot => @has(spot)))
  with_company(above, specks.needed_company(above, body_like))
    + with_company(within, @more_than_noise)
}

pub proof fn kept_spots_ignore_order(fringe: Fringe, a: [Spot], b: [Spot], body_like: Int) {
  require is_permutation(a, b)
  claim is_permutation(fringe.kept_among(a, body_like), fringe.kept_among(b, body_like))

  specks.specks_ignore_order(
    a.filter(spot => not fringe.has(spot)),
    b.filter(spot => not fringe.has(spot)),
    body_like,
  )
  specks.company_ignores_order(
    a.filter(spot => fringe.has(spot)),
    b.filter(spot => fringe.has(spot)),
    fringe.more_than_noise,
  )
}
