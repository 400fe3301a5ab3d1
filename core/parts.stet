// Separates a bag's solid body from the spots that are loose, which are stragglers or specks.

import masks
import cpu/simd512
import ./boxes { Spot, ticks_per_mm }
import ./fringes { Fringe }
import ./grids { Grid, Layout, Run, cell_ticks }
import ./outlines { Outline }
import ./rows { Row, lanes }
import ./sharing { share_count }
import ./views { View }
import ./walls { Wall }

part proofs/parts

pub data Parts {
  // The indexes of the spots that aren't body, in order.
  loose: List<Size>,
  // The body's outline, and the z of its highest spot.
  outline: Outline,
  top: i16,
}

// The body's points may be this far above its smoothed top, which allows for noise and for a dome.
pub const skin_ticks = 12 * ticks_per_mm

// The highest z that's body in a cell.
pub spec fn limit_at(solid: Grid, cell: Int) -> Int {
  if solid.at(cell) > 0 { solid.at(cell) + skin_ticks } else { 0 }
}

pub spec fn is_body(solid: Grid, spot: Spot) -> Bool {
  spot.z <= limit_at(solid, solid.layout.cell_of(spot))
}

pub spec fn body_of(solid: Grid, spots: [Spot]) -> [Spot] {
  spots.filter(spot => is_body(solid, spot))
}

pub spec fn loose_of(solid: Grid, spots: [Spot]) -> [Spot] {
  spots.filter(spot => not is_body(solid, spot))
}

// Says that these are the parts of the spots.
pub spec fn Parts.is_of(self, spots: [Spot], heights: Grid, solid: Grid) -> Bool {
  @loose == loose_between(solid, spots, 0, spots.size)
    and @outline.is_of(outer_of(heights, solid, spots))
    and is_top_of(@top, body_of(solid, spots))
}

internal fn separate(spots: [Spot], view: View) -> Parts {
  proved require view.heights.is_map_of(spots)
  proved require view.solid.layout == view.heights.layout and view.solid.is_whole()
  claim result.is_of(spots, view.heights, view.solid)
  claim result.outline.has_range_of(empty_outline(view.solid.layout, view.runs))

  limits = limits_of(view.heights, view.solid)
  maps: ProofOnly<HeightMaps> = proof_only(HeightMaps { heights: view.heights, solid: view.solid })
  var parts = Parts { loose: [], outline: empty_outline(view.solid.layout, view.runs), top: 0 }
  if spots.size < least_spots_to_share {
    parts.sort_out(spots, 0, spots.size, limits, maps)
    return parts
  }

  var shares = sort_shares(parts, spots, limits, maps)
  parts = shares.remove(0)
  for i, share in shares {
    spec before = parts
    parts.join(share)
    proof shares_join(
      maps,
      spots,
      start_of(i + 1, spots.size),
      start_of(i + 2, spots.size),
      before,
      share,
      parts,
    )
  }

  parts
}

// Sorts out each share of the spots on a core of its own.
fn sort_shares(
  empty: Parts,
  spots: [Spot],
  limits: Grid,
  maps: ProofOnly<HeightMaps>,
) -> List<Parts> {
  proved require can_sort(empty, spots, limits, maps)
  claim result.size == share_count
  claim every i, share in result { share.is_share(i, empty, spots, maps) }

  var shares = List.filled(share_count, empty)
  for edit share in shares { share.loose.reserve(usual_loose_count) }
  prove shares.size == share_count and (every share in shares { share == empty })
  sharing.each(shares, (i, edit share) => share.sort_share(i, spots, limits, maps))
}

fn Parts.sort_share(
  edit self,
  index: Int,
  spots: [Spot],
  limits: Grid,
  maps: ProofOnly<HeightMaps>,
) {
  require 0 <= index < share_count
  proved require can_sort(self, spots, limits, maps)
  claim @is_share(index, old self, spots, maps)

  // Looking things up in another core's cache, a line at a time, is slower than copying it all.
  @sort_out(spots, start_of(index, spots.size), start_of(index + 1, spots.size), copy limits, maps)
}

inline fn start_of(share: Int, spot_count: Size) -> Size {
  require 0 <= share <= share_count

  min(share * spot_count.ceil_div(share_count), spot_count)
}

// Adds the parts of the spots that come next.
inline fn Parts.join(edit self, other: Parts) {
  claim @is_join_of(old self, other) and @outline.has_range_of(old @outline)

  @loose.extend(other.loose)
  @outline.join(other.outline)
  @top = max(@top, other.top)
}

// One share of a scan seldom has more loose spots than this.
const usual_loose_count = 2048

// Fewer spots than this are done sooner on one core.
pub const least_spots_to_share = 16_384

// Has room for any spot in these runs.
pub fn empty_outline(layout: Layout, runs: [Run]) -> Outline {
  claim result.is_of([])

  back = runs.map(run => layout.middle_of(run.start).x).min() else 0
  front = runs.map(run => layout.middle_of(run.end - 1).x).max() else 0
  Outline(back - cell_ticks / 2, front + cell_ticks / 2)
}

// For each cell, the highest z that's body there. It's negated if the body's hull could have a
// corner in the cell, which it can't if all four diagonal neighbors have a spot that's body.
simd fn limits_of(heights: Grid, solid: Grid) -> Grid {
  proved require solid.cells.size == heights.cells.size
  claim are_limits(result, HeightMaps { heights, solid })

  simd512.enable()
  (size, row) = (solid.cells.size, solid.layout.columns)
  var limits = copy solid, has_body = List.filled(size, i16(0))
  for cell in 0..size {
    invariant every done in 0..cell { limits.cells[done] == limit_at(solid, done) }
    invariant every done in 0..cell {
      has_body[done] == if has_body_on_top(heights, solid, done) { 1 } else { 0 }
    }

    limit = if solid.cells[cell] > 0 { solid.cells[cell] + skin_ticks } else { 0 }
    limits.cells[cell] = limit
    has_body[cell] = if (heights.cells[cell] > 0) & (heights.cells[cell] <= limit) { 1 } else { 0 }
  }

  for cell in row + 1..size - row - 1 {
    invariant every other in 0..size {
      limits.cells[other]
        == if other < cell and is_on_rim(heights, solid, other) {
          -limit_at(solid, other)
        } else {
          limit_at(solid, other)
        }
    }

    behind = has_body[cell - row - 1] & has_body[cell + row - 1]
    ahead = has_body[cell - row + 1] & has_body[cell + row + 1]
    limit = limits.cells[cell]
    prove (behind & ahead == 1) == not is_on_rim(heights, solid, cell)
    limits.cells[cell] = if behind & ahead == 1 { limit } else { -limit }
  }

  limits
}

const block_size = 512

// A block's spots, taken apart.
data Loaded {
  places: [u32; block_size] = [0; block_size],
  heights: [i32; block_size] = [0; block_size],
  cells: [u32; block_size] = [0; block_size],
  limits: [i16; block_size] = [0; block_size],
}

data Block {
  loaded: Loaded = Loaded {},
  // The places of the body's spots that could be corners of its hull.
  outer: [u32; block_size + lanes] = [0; block_size + lanes],
}

// Sorts out the spots from one index up to another.
simd fn Parts.sort_out(
  edit self,
  spots: [Spot],
  from: Size,
  to: Size,
  limits: Grid,
  maps: ProofOnly<HeightMaps>,
) {
  require from <= to <= spots.size
  proved require can_sort(self, spots, limits, maps)
  claim @has_sorted(maps, spots, from, to) and @outline.has_range_of(old @outline)

  simd512.enable()
  var block = Block {}, tops = [i32(0); lanes], start = from
  while start < to {
    invariant are_tops_of(tops, body_of(maps.solid, spots[from..start]))

    end = min(start + block_size, to)
    block.loaded.load(spots[start..end], limits)
    outer_count = sort_block(spots, start, end, maps, edit block, edit tops, edit @loose)
    add_places(
      block.outer[..outer_count],
      edit @outline,
      proof_only(outer_of(maps.heights, maps.solid, spots[from..start])),
      proof_only(outer_of(maps.heights, maps.solid, spots[start..end])),
    )
    proof stretches_join(maps, spots, from, start, end)
    start = end
  }

  for k, top in tops {
    invariant @top >= 0 and (every done in 0..k { tops[done] <= @top })
    invariant @top == 0 or (any done in 0..k { tops[done] == @top })

    @top = max(@top, i16(top))
  }
}

// Lists a block's loose spots and its outer ones, and returns how many of the latter there are.
inline fn sort_block(
  spots: [Spot],
  start: Size,
  end: Size,
  maps: ProofOnly<HeightMaps>,
  edit block: Block,
  edit tops: [i32; lanes],
  edit loose: List<Size>,
) -> Int {
  require start <= end <= spots.size, end - start <= block_size
  proved require block.loaded.is_of(maps, spots[start..end]) and (every top in tops { top >= 0 })
  proved require every spot in spots { spot.z > 0 }
  claim loose == old loose + loose_between(maps.solid, spots, start, end)
  claim 0 <= result <= block.outer.size
  claim block.outer[..result] == places_of(outer_of(maps.heights, maps.solid, spots[start..end]))
  claim have_risen(old tops, tops, body_of(maps.solid, spots[start..end]))

  var outer_count = 0
  for row in 0..(end - start).ceil_div(lanes) {
    spec done = min(start + row * lanes, end)

    invariant loose == old loose + loose_between(maps.solid, spots, start, done)
    invariant block.outer[..outer_count]
      == places_of(outer_of(maps.heights, maps.solid, spots[start..done]))
    invariant have_risen(old tops, tops, body_of(maps.solid, spots[start..done]))

    at = row * lanes
    for k in [0, lanes / 2] { spots.prefetch(start + at + k + block_size) }
    places = rows.load(block.loaded.places, at)
    spec before = tops
    (outer_lanes, loose_lanes) = block.loaded.sort_row(at, edit tops)
    outer_count = rows.append(places, outer_lanes, edit block.outer, outer_count)
    list_lanes(loose_lanes, start + at, edit loose)

    spec next = min(done + lanes, end)
    proof row_is_sorted(
      maps, spots, start, end, at, block.loaded, places, outer_lanes, loose_lanes, before, tops,
    )
    proof stretches_join(maps, spots, start, done, next)
  }

  outer_count
}

// Raises `tops` to a row's body spots. It returns masks of the outer spots and the loose ones.
inline fn Loaded.sort_row(self, at: Int, edit tops: [i32; lanes]) -> (u16, u16) {
  require 0 <= at <= block_size - lanes
  claim @is_sorted_row(at, result.0, result.1, old tops, tops)

  var z = [i32(0); lanes], limit = [i32(0); lanes]
  for k in 0..lanes { (z[k], limit[k]) = (@heights[at + k], @limits[at + k]) }

  for k in 0..lanes {
    tops[k] = if z[k] <= max(limit[k], -limit[k]) { max(tops[k], z[k]) } else { tops[k] }
  }

  outer = masks.bitmask_x16(k => z[k] <= -limit[k])
  loose = masks.bitmask_x16(k => z[k] > max(limit[k], -limit[k]))
  (outer, loose)
}

// Appends the index of each lane in the mask, where the first lane's is `first`.
inline fn list_lanes(mask: u16, first: Size, edit indexes: List<Size>) {
  claim indexes == old indexes + lanes_before(mask, first, lanes)

  var left: u64 = mask
  spec var from = 0
  while left != 0 {
    invariant 0 <= from <= lanes and indexes == old indexes + lanes_before(mask, first, from)
    invariant every k in 0..64 {
      has_bit(left, k) == (from <= k < lanes and has_bit(u64(mask), k))
    }

    lane = masks.first_set_bit(left)
    proof no_lanes_between(mask, first, from, lane)
    indexes.push(first + lane)
    left = masks.clear_first_set_bit(left)
    spec from = lane + 1
  }

  proof no_lanes_between(mask, first, from, lanes)
}

inline fn add_places(
  places: [u32],
  edit outline: Outline,
  earlier: ProofOnly<[Spot]>,
  spots: ProofOnly<[Spot]>,
) {
  proved require outline.is_of(earlier) and places == places_of(spots)
  claim outline.is_of(earlier + spots) and outline.has_range_of(old outline)

  for i, place in places {
    invariant outline.is_of(earlier + spots[..i]) and outline.has_range_of(old outline)

    outline.add(rows.x_of(place), rows.y_of(place))
  }
}

// Takes the spots apart, and looks up the limit of each one's cell.
inline fn Loaded.load(edit self, spots: [Spot], limits: Grid) {
  require spots.size <= block_size
  claim every at, spot in spots {
    @places[at] == rows.place(spot.x, spot.y)
      and @heights[at] == spot.z
      and @limits[at] == limits.at(u32.wrap(limits.layout.cell_of(spot)))
  }

  claim every at in spots.size..spots.size.round_up(lanes) {
    @heights[at] == 0 and @limits[at] == 1
  }

  for at, spot in spots {
    @places[at] = rows.place(spot.x, spot.y)
    @heights[at] = spot.z
    @cells[at] = u32.wrap(limits.layout.cell_of(spot))
  }

  // Past the last spot, the cells are an earlier block's, or else 0.
  for row in 0..spots.size.ceil_div(lanes) {
    for k in 0..lanes {
      invariant every done in 0..row * lanes + k { @limits[done] == limits.at(@cells[done]) }

      at = row * lanes + k
      @limits[at] = limits.cells[@cells[at]]
    }
  }

  // This makes the rest of the last row neither loose nor outer.
  for at in spots.size..spots.size.round_up(lanes) { (@heights[at], @limits[at]) = (0, 1) }
}

// Appends the spots that are body, in order.
pub fn Parts.list_body(self, spots: [Spot], edit body: List<Spot>) {
  claim body == old body + all_but(spots, @loose, spots.size)

  var from = 0
  for i, index in @loose {
    invariant every to in from..spots.size + 1 {
      old body + all_but(spots, @loose[..i], to) == body + spots[from..to]
    }

    body.extend(spots[from..index])
    from = index + 1
  }

  body.extend(spots[from..])
}

// Straps, handles and poles, and also the tips of sharp corners.
internal fn Parts.stragglers(self, spots: [Spot], view: View) -> List<Spot> {
  proved require every index in @loose { index < spots.size }
  claim grids.area(view.runs) returns _
  claim result == stragglers_among(
    @loose.map(index => spots[index]),
    spots.size,
    grids.area(view.runs),
    view.fringe,
  )

  // Coarse sensors see little of a strap, so as many spots as half a cell of the body has will do.
  area = grids.area(view.runs)
  body_like = if area == 0 { 0 } else { (spots.size - @loose.size) / (2 * area) }
  view.fringe.without_specks(@loose.map(index => spots[index]), body_like)
}

pub spec fn stragglers_among(loose: [Spot], spot_count: Int, area: Int, fringe: Fringe) -> [Spot] {
  fringe.kept_among(loose, half_cell_of(spot_count - loose.size, area))
}

pub spec fn half_cell_of(body_count: Int, area: Int) -> Int {
  if area == 0 { 0 } else { body_count / (2 * area) }
}
