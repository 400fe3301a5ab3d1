// Tells the low parts of a bag from the noise of the belt and the rails.
//
// A clearance of three standard deviations lets about one of their points in a thousand through.
// Those lie in one thin layer, so they have far more company than as many specks of dust would.

import ./boxes { Spot, ticks_per_mm }
import ./grids { Grid, Layout, cell_ticks }
import ./scans { Belt, Scan }
import ./specks { company_of, count_lonely, needed_company, with_company }

part proofs/fringes

// The layer just above the masks, where a spot could be noise. Its lengths are in ticks. It's empty
// in a scan that shows no noise.
pub data Fringe {
  belt_top: Int = 0,
  rail_top: Int = 0,
  belt_half_width: Int = 0,
  // The company that this scan's noise seldom has by chance.
  more_than_noise: u8 where it <= more_than_any_noise = 0,
}

// Noise averages under 3 spots in a cube, even from four sensors straight above with rays 2.7 mm
// apart. It has this many in fewer than one such scan in a thousand.
const more_than_any_noise = 16

// Each this many lonely cells raise the company that's needed by one. Fewer aren't taken for noise.
const lonely_step = 10

pub inline fn Fringe.has(self, spot: Spot) -> Bool {
  spot.z <= if Int(spot.y).abs() >= @belt_half_width { @rail_top } else { @belt_top }
}

// Says that the scan shows noise, and that a spot is within one and a half times the clearance of
// the belt's surface or a rail's top.
pub spec fn could_be_noise(scan: Scan, spot: Spot) -> Bool {
  belt = scan.belt
  is_over_rail = max(spot.y, -spot.y) >= 4 * belt.width - 8 * belt.clearance
  shows_noise(scan.layout, scan.spots, belt)
    and spot.z <= 12 * belt.clearance + if is_over_rail { 8 * belt.rail_height } else { 0 }
}

// Says that 10 or more of the cells whose highest spot is that near to the belt are lonely.
spec fn shows_noise(layout: Layout, spots: [Spot], belt: Belt) -> Bool {
  count_lonely(low_tops_of(layout, spots, 12 * belt.clearance, layout.columns * layout.rows)) >= 10
}

// The fringe goes up to one and a half times the clearance, which only a few points in a million
// pass.
pub fn fringe_of(heights: Grid, belt: Belt) -> Fringe {
  claim every scan: Scan {
    if heights.is_map_of(scan.spots) and heights.layout == scan.layout and belt == scan.belt {
      result.is_of(scan)
    }
  }

  belt_top = 3 * belt.clearance * ticks_per_mm / 2
  steps = specks.lonely_count_of(low_tops(heights, i16(belt_top))) / lonely_step
  if steps == 0 { return Fringe {} }
  Fringe {
    belt_top,
    rail_top: belt.rail_height * ticks_per_mm + belt_top,
    belt_half_width: belt.zone().belt_half_width,
    more_than_noise: u8(min(specks.least_company + steps, more_than_any_noise)),
  }
}

// The top of each cell that has something in it, and nothing above `limit`.
fn low_tops(heights: Grid, limit: i16) -> List<Spot> {
  claim are_low_tops(result, heights, limit, heights.cells.size)

  var tops = List<Spot>()
  for cell, z in heights.cells {
    if 0 < z <= limit { tops.push(Spot { ..heights.layout.middle_of(cell), z }) }
  }

  tops
}

// The spots in the fringe only have each other for company, and so do those above it. So noise
// neither makes a speck look like a part, nor counts as dust that could hide one.
pub fn Fringe.without_specks(self, spots: [Spot], body_like: Int) -> List<Spot> {
  claim result == @kept_among(spots, body_like)

  specks.without_specks(spots.filter(spot => not @has(spot)), body_like)
    + specks.in_company(spots.filter(spot => @has(spot)), @more_than_noise)
}

pub spec fn Fringe.kept_among(self, spots: [Spot], body_like: Int) -> [Spot] {
  with_company(@above(spots), needed_company(@above(spots), body_like))
    + with_company(@within(spots), @more_than_noise)
}
