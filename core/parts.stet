// Separates a bag's solid body from the spots that are loose, which are stragglers or specks.

import masks
import cpu/filters
import cpu/simd512
import ./boxes { Spot, ticks_per_mm }
import ./grids { Grid, Layout, Run, cell_ticks }
import ./outlines { Outline }
import ./rows { lanes }
import ./sharing { share_count }
import ./specks { without_specks }

// Sensors only see surfaces, and to them a lid is as thin as a strap. So whatever is under the
// highest point of a cell counts as filled, and the body is the part of that which is wide. This
// returns the height of the body's top in each cell.
pub fn solid_of(heights: Grid) -> Grid {
  var solid = copy heights
  solid.fill_gaps()
  solid.remove_thin_parts()
  solid
}

pub data Parts {
  // The indexes of the spots that aren't body, in order.
  loose: List<Size>,
  // The body's outline, and the z of its highest spot.
  outline: Outline,
  top: i16,
}

// The body's points may be this far above its smoothed top, which allows for noise and for a dome.
const skin_ticks = 12 * ticks_per_mm

// `heights` has to be the map of these spots, `solid` has to come from it, and `runs` from that.
pub fn separate(spots: [Spot], heights: Grid, solid: Grid, runs: [Run]) -> Parts {
  (layout, limits) = (solid.layout, limits_of(heights, solid))
  var parts = Parts { loose: [], outline: empty_outline(layout, runs), top: 0 }
  if spots.size < least_shared {
    parts.sort_out(spots, 0, limits)
    return parts
  }

  var shares = List.filled(share_count, parts)
  for edit share in shares { share.loose.reserve(usual_loose_count) }
  size = spots.size.ceil_div(share_count)
  shares = sharing.each(shares, (i, edit share) => {
    // Looking things up in another core's cache, a line at a time, is slower than copying it all.
    share.sort_out(spots.chunk_up_to(i, size), i * size, copy limits)
  })

  parts = shares.remove(0)
  for share in shares {
    parts.loose.extend(share.loose)
    parts.outline.join(share.outline)
    parts.top = max(parts.top, share.top)
  }

  parts
}

// One share of a scan seldom has more loose spots than this.
const usual_loose_count = 2048

// Fewer spots than this are done sooner on one core.
pub const least_shared = 16_384

// Has room for any spot in these runs.
fn empty_outline(layout: Layout, runs: [Run]) -> Outline {
  back = runs.map(run => layout.middle_of(run.start).x).min() else 0
  front = runs.map(run => layout.middle_of(run.end - 1).x).max() else 0
  Outline(back - cell_ticks / 2, front + cell_ticks / 2)
}

// For each cell, the highest z that's body there. It's negated if the body's hull could have a
// corner in the cell, which it can't if all four diagonal neighbors have a spot that's body.
simd fn limits_of(heights: Grid, solid: Grid) -> Grid {
  simd512.enable()
  (size, row) = (solid.cells.size, solid.layout.columns)
  var limits = copy solid, has_body = List.filled(size, i16(0))
  for cell in 0..size {
    limit = if solid.cells[cell] > 0 { solid.cells[cell] + skin_ticks } else { 0 }
    limits.cells[cell] = limit
    has_body[cell] = if (heights.cells[cell] > 0) & (heights.cells[cell] <= limit) { 1 } else { 0 }
  }

  for cell in row + 1..size - row - 1 {
    behind = has_body[cell - row - 1] & has_body[cell + row - 1]
    ahead = has_body[cell - row + 1] & has_body[cell + row + 1]
    limit = limits.cells[cell]
    limits.cells[cell] = if behind & ahead == 1 { limit } else { -limit }
  }

  limits
}

const block_size = 512

data Block {
  places: [u32; block_size] = [0; block_size],
  heights: [i32; block_size] = [0; block_size],
  cells: [u32; block_size] = [0; block_size],
  limits: [i16; block_size] = [0; block_size],
  // The places of the body's spots that could be corners of its hull.
  outer: [u32; block_size + lanes] = [0; block_size + lanes],
}

// Sorts out some of a scan's spots, the first of which has the index `first`.
simd fn Parts.sort_out(edit self, spots: [Spot], first: Size, limits: Grid) {
  simd512.enable()
  var block = Block {}, tops = [i32(0); lanes]
  for start in 0..spots.size by block_size {
    chunk = spots[start..min(start + block_size, spots.size)]
    block.load(chunk, limits)

    var outer_count = 0
    for at in 0..chunk.size by lanes {
      for k in [0, lanes / 2] { spots.prefetch(start + at + k + block_size) }
      var z = [i32(0); lanes], limit = [i32(0); lanes]
      for k in 0..lanes {
        (z[k], limit[k]) = (block.heights[at + k], block.limits[at + k])
      }

      for k in 0..lanes {
        tops[k] = if z[k] <= max(limit[k], -limit[k]) { max(tops[k], z[k]) } else { tops[k] }
      }

      places = rows.load(block.places, at)
      outer = masks.bitmask_x16(k => z[k] <= -limit[k])
      outer_count = filters.append_selected_u32(places, outer, edit block.outer, outer_count)

      var loose: u64 = masks.bitmask_x16(k => z[k] > max(limit[k], -limit[k]))
      while loose != 0 {
        @loose.push(first + start + at + masks.first_set_bit(loose))
        loose = masks.clear_first_set_bit(loose)
      }
    }

    for place in block.outer[..outer_count] { @outline.add(rows.x_of(place), rows.y_of(place)) }
  }

  for top in tops { @top = max(@top, i16(top)) }
}

// Takes the spots apart, and looks up the limit of each one's cell.
inline fn Block.load(edit self, spots: [Spot], limits: Grid) {
  require spots.size <= block_size

  for at, spot in spots {
    @places[at] = rows.place(spot.x, spot.y)
    @heights[at] = spot.z
    @cells[at] = u32.wrap(limits.layout.cell_of(spot))
  }

  // Past the last spot, the cells are an earlier block's, or else 0.
  for at in 0..spots.size by lanes {
    for k in 0..lanes { @limits[at + k] = limits.cells[@cells[at + k]] }
  }

  // This makes the rest of the last row neither loose nor outer.
  for at in spots.size..spots.size.round_up(lanes) { (@heights[at], @limits[at]) = (0, 1) }
}

// Appends the spots that are body, in order.
pub fn Parts.list_body(self, spots: [Spot], edit body: List<Spot>) {
  claim body.size + @loose.size == old body.size + spots.size

  var from = 0
  for index in @loose {
    body.extend(spots[from..index])
    from = index + 1
  }

  body.extend(spots[from..])
}

// Straps, handles and poles, and also the tips of sharp corners. `area` is the body's, in cells.
pub fn Parts.stragglers(self, spots: [Spot], area: Size) -> List<Spot> {
  claim result.size <= @loose.size

  // Coarse sensors see little of a strap, so as many spots as half a cell of the body has will do.
  body_like = if area == 0 { 0 } else { (spots.size - @loose.size) / (2 * area) }
  without_specks(@loose.map(index => spots[index]), body_like)
}
