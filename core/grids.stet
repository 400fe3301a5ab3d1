// Maps of the belt as seen from above, in square cells.

import masks
import cpu/simd512
import ./boxes { Spot, Ticks, ticks_per_mm }

part proofs/grids

pub const cell_mm = 10
pub const cell_ticks = cell_mm * ticks_per_mm

// The filters treat a grid as one long row. A border of this many cells, which no spot is in,
// keeps one edge from affecting the other.
pub const border = 2

// Half the side of an area that's centered on the belt's origin, in ticks.
pub type HalfSide = Int where 1 <= it <= 32_000

// Which cell covers which place. Cells are numbered row by row, and a row runs along the belt.
pub type Layout {
  pub readonly first_x: Int where -33_000 <= it <= 0,
  pub readonly first_y: Int where -33_000 <= it <= 0,
  pub readonly columns: Int where 1 <= it <= 1000,
  pub readonly rows: Int where 1 <= it <= 1000,
}
  claim @columns > 2 * border and @rows > 2 * border
  claim @columns * cell_ticks >= -2 * @first_x and @rows * cell_ticks >= -2 * @first_y

pub fn Layout.new(half_length: HalfSide, half_width: HalfSide) -> Layout {
  Layout {
    first_x: -half_length - border * cell_ticks,
    first_y: -half_width - border * cell_ticks,
    columns: (2 * half_length).ceil_div(cell_ticks) + 2 * border,
    rows: (2 * half_width).ceil_div(cell_ticks) + 2 * border,
  }
}

// Says that a spot is above the belt, in a cell that has neighbors on every side.
pub spec fn Layout.has_inside(self, spot: Spot) -> Bool {
  spot.z > 0
    and cell_ticks <= spot.x - @first_x < (@columns - 1) * cell_ticks
    and cell_ticks <= spot.y - @first_y < (@rows - 1) * cell_ticks
}

// The z of the highest spot in a cell, or else 0.
pub spec fn Layout.top_at(self, spots: [Spot], cell: Int) -> Int {
  claim result >= 0
  claim every spot in spots {
    if @cell_of(spot) == cell { spot.z <= result }
  }

  claim result == 0 or (any spot in spots { @cell_of(spot) == cell and spot.z == result })

  last = spots.last() else return 0
  max(@top_at(spots[..spots.size - 1], cell), if @cell_of(last) == cell { Int(last.z) } else { 0 })
}

pub inline fn Layout.cell_of(self, spot: Spot) -> i32 {
  claim if @has_inside(spot) {
    result == (spot.y - @first_y) / cell_ticks * @columns + (spot.x - @first_x) / cell_ticks
      and result >= 0
  }

  @cell_at(spot.x, spot.y)
}

// The answer means nothing for a place outside the area. This works in 32 bits, to suit vectors.
pub inline fn Layout.cell_at(self, x: Ticks, y: Ticks) -> i32 {
  whole_cells(y - i32(@first_y)) * i32(@columns) + whole_cells(x - i32(@first_x))
}

// Vectors have no division, so this multiplies by a fifth and shifts.
inline fn whole_cells(ticks: i32) -> i32 {
  require -70_000 <= ticks <= 70_000
  claim if ticks >= 0 { result == ticks / cell_ticks }

  ((ticks >> 4) * 13_108) >> 16
}

// The middle of a cell, on the belt's surface.
pub fn Layout.middle_of(self, cell: Size) -> Spot {
  Spot {
    x: i16(@first_x + cell % @columns * cell_ticks + cell_ticks / 2),
    y: i16(@first_y + cell / @columns * cell_ticks + cell_ticks / 2),
    z: 0,
  }
}

// How many cells lie between this one and the border. It's negative for a cell in the border.
pub fn Layout.cells_from_edge(self, cell: Size) -> Int {
  claim (result == 0) == (@is_inward(cell, 0) and not @is_inward(cell, 1))

  (column, row) = (cell % @columns, cell / @columns)
  min(min(column, @columns - 1 - column), min(row, @rows - 1 - row)) - border
}

// Says that two cells are the same, or share a side or a corner.
pub spec fn Layout.touches(self, cell: Int, other: Int) -> Bool {
  -1 <= other - cell <= 1
    or -1 <= other - cell - @columns <= 1
    or -1 <= other - cell + @columns <= 1
}

// Says that at least this many cells lie between this one and the border.
pub spec fn Layout.is_inward(self, cell: Int, depth: Int) -> Bool {
  cell >= 0
    and border + depth <= cell % @columns < @columns - border - depth
    and border + depth <= cell / @columns < @rows - border - depth
}

// A number for each cell, such as a height. 0 means that there's nothing there.
pub data Grid { layout: Layout, cells: List<i16> }

pub fn Grid.new(layout: Layout) -> Grid {
  Grid { layout, cells: List.filled(layout.columns * layout.rows, i16(0)) }
}

pub spec fn Grid.at(self, cell: Int) -> Int { @cells.get(cell) else 0 }

pub spec fn Grid.is_whole(self) -> Bool { @cells.size == @layout.columns * @layout.rows }

// Says that there's nothing in this cell or the eight around it.
pub spec fn Grid.is_bare_around(self, middle: Int) -> Bool {
  every cell: Int {
    if @layout.touches(middle, cell) { @at(cell) == 0 }
  }
}

// Says that each cell has the height of its highest spot.
pub spec fn Grid.is_map_of(self, spots: [Spot]) -> Bool {
  @cells.size == @layout.columns * @layout.rows
    and (every spot in spots { @layout.has_inside(spot) })
    and (every cell, height in @cells { height == @layout.top_at(spots, cell) })
}

pub fn Grid.clear_border(edit self) {
  require @cells.size == @layout.columns * @layout.rows
  claim @layout == old @layout and @is_whole()
  claim every cell, value in @cells {
    value == if @layout.is_inward(cell, 0) { (old @cells)[cell] } else { 0 }
  }

  row = @layout.columns
  @cells[..border * row].fill(0)
  @cells[@cells.size - border * row..].fill(0)
  for number in border..@layout.rows - border + 1 {
    spec earlier = @cells
    start = number * row
    @cells[start - border..start + border].fill(0)
  }
}

// Fills each dip that's at most two cells wide, such as the gaps between a sensor's rays.
pub fn Grid.fill_gaps(edit self) {
  claim @layout == old @layout and @cells.size == old @cells.size
  claim if (old self).is_whole() { @keeps_holes_of(old self) }

  square = [1, @layout.columns]
  @sweep(square, :greatest)
  spec widened = @cells
  @sweep(square, :least)
  proof if (old self).is_whole() { closing_keeps_holes(old self, widened, self) }
}

// Lowers each cell to the least of itself and the eight around it.
pub fn Grid.shrink(edit self) {
  claim @cells.size == old @cells.size

  @sweep([1, @layout.columns], :least)
}

// Lowers each cell to the highest level at which an octagon nine cells wide covers it and has the
// grid under all of it. That removes whatever is thinner, and leaves the rest as it was.
pub fn Grid.remove_thin_parts(edit self) {
  claim @layout == old @layout and @cells.size == old @cells.size
  claim if (old self).is_whole() { @adds_nothing_to(old self) }

  row = @layout.columns
  octagon = [1, 1, row, row, row - 1, row + 1]
  @sweep(octagon, :least)
  spec narrowed = @cells
  @sweep(octagon, :greatest)
  proof if (old self).is_whole() { opening_adds_nothing(old self, narrowed, self) }
}

// The same for an octagon that goes this many cells out from its middle one.
pub fn Grid.remove_narrow_parts(edit self, radius: Size) {
  (row, slanted) = (@layout.columns, 3 * radius / 10)
  var octagon = List<Int>()
  for cells in strides(radius - 2 * slanted) { octagon.extend([cells, cells * row]) }
  for cells in strides(slanted) { octagon.extend([cells * (row - 1), cells * (row + 1)]) }
  @sweep(octagon, :least)
  @sweep(octagon, :greatest)
}

// Few sweeps that add up to a line with no gaps. The border only allows for two cells at a time.
fn strides(radius: Size) -> List<Int> {
  singles = min(2 - radius % 2, radius)
  List.filled(singles, 1) + List.filled((radius - singles) / 2, 2)
}

// The height of the highest cell, or else 0.
pub simd fn Grid.highest(self) -> i16 {
  var top = i16(0)
  for value in @cells { top = max(top, value) }

  top
}

// Clears each cell that's at most this high.
pub simd fn Grid.clear_up_to(edit self, limit: i16) {
  claim @layout == old @layout and @cells.size == old @cells.size
  claim every cell, value in old @cells {
    @cells[cell] == if value <= limit { 0 } else { value }
  }

  for edit value in @cells {
    value = if value <= limit { 0 } else { value }
  }
}

type Pick = least | greatest

// For each step in turn, replaces every cell with the least or greatest of itself and the cells a
// step to either side. A few such lines add up to a square or an octagon.
simd fn Grid.sweep(edit self, steps: [Int], pick: Pick) {
  claim @layout == old @layout and is_swept(old @cells, steps, pick, @cells)

  simd512.enable()
  var before = List.filled(@cells.size, i16(0))
  for step in steps {
    swap(edit before, edit @cells)
    end = before.size - step
    @cells[..step].copy_from(before[..step])
    @cells[end..].copy_from(before[end..])
    pick_of_three(
      before[..end - step],
      before[step..end],
      before[2 * step..],
      edit @cells[step..end],
      pick,
    )
  }
}

inline fn pick_of_three(behind: [i16], here: [i16], ahead: [i16], edit cells: [i16], pick: Pick) {
  require behind.size == cells.size, here.size == cells.size, ahead.size == cells.size
  claim every i, value in cells { value == pick.of(behind[i], here[i], ahead[i]) }

  match pick {
    :least => for i in 0..cells.size { cells[i] = min(here[i], min(behind[i], ahead[i])) }
    :greatest => for i in 0..cells.size { cells[i] = max(here[i], max(behind[i], ahead[i])) }
  }
}

// Cells that are side by side in a row, from `start` up to `end`.
pub data Run { start: Size, end: Size }

pub fn area(runs: [Run]) -> Int { runs.sum(run => run.end - run.start) }

// The runs of cells that aren't 0, in order. None of those may be in the border.
pub simd fn Grid.runs(self) -> List<Run> {
  claim if @at(@cells.size - 1) == 0 { @has_runs(result, @cells.size) }

  simd512.enable()
  var runs = List<Run>(), start = 0, is_in_run = false
  for word in 0..@cells.size.ceil_div(64) {
    at = word * 64
    var changes = changes_in(filled_cells(@cells[at..]), is_in_run)
    spec var from = 0
    while changes != 0 {
      invariant 0 <= from <= 64 and @is_read_to(at + from, runs, start, is_in_run)
      invariant every k in 0..64 { has_bit(changes, k) == (k >= from and @changes_at(at + k)) }

      cell = at + masks.first_set_bit(changes)

      proof reads_on(self, at + from, cell, runs, start, is_in_run)
      if is_in_run { runs.push(Run { start, end: cell }) } else { start = cell }
      is_in_run = not is_in_run
      changes = masks.clear_first_set_bit(changes)
      spec from = cell - at + 1
    }

    proof reads_on(self, at + from, at + 64, runs, start, is_in_run)
  }

  runs
}

// Has a bit for each of the first 64 cells that isn't 0.
inline fn filled_cells(cells: [i16]) -> u64 {
  claim every k in 0..64 { has_bit(result, k) == (k < cells.size and cells[k] != 0) }

  if cells.size >= 64 { return masks.bitmask_x64(k => cells[k] != 0) }
  masks.bitmask_x64(k => k < cells.size and cells[k] != 0)
}

// Has each bit that differs from the one before it.
inline fn changes_in(bits: u64, is_set_before: Bool) -> u64 {
  claim every k in 0..64 {
    has_bit(result, k)
      == (has_bit(bits, k) != if k == 0 { is_set_before } else { has_bit(bits, k - 1) })
  }

  bits ^ ((bits <<% 1) | u64(Int(is_set_before)))
}

// The number of patches that these runs make, where a patch is joined by sides or corners.
pub fn Layout.count_patches(self, runs: [Run]) -> Int {
  // Each run points toward the one that stands for its patch.
  var links = List.filled_by(runs.size, i => i), count = runs.size, first_touching = 0
  for i, run in runs {
    while runs[first_touching].end + @columns < run.start { first_touching += 1 }

    var other = first_touching
    while runs[other].start + @columns <= run.end {
      patch = root(edit links, other)
      if patch != i { (links[patch], count) = (i, count - 1) }
      other += 1
    }
  }

  count
}

fn root(edit links: [Int], from: Int) -> Int {
  var at = from
  while links[at] != at {
    links[at] = links[links[at]]
    at = links[at]
  }

  at
}

// Clears the cells that aren't 0 and are joined to `start`, by sides or corners, and returns them.
// `start` may itself be 0. Neither it nor they may be in the border.
pub fn Grid.take_patch(edit self, start: Size) -> List<Size> {
  claim @has_lost(result, old self) and @is_bare_around(start)
  claim every cell in result { @is_bare_around(cell) }

  var patch = List<Size>(), from = start, visited = 0
  loop {
    invariant if visited == 0 {
      from == start
    } else {
      from == patch[visited - 1] and @is_bare_around(start)
    }

    invariant every i in 0..visited - 1 { @is_bare_around(patch[i]) }

    @take_around(from, edit patch)
    if visited == patch.size { return patch }
    from = patch[visited]
    visited += 1
  }
}

inline fn Grid.take_around(edit self, middle: Size, edit patch: List<Size>) {
  claim (old patch).is_prefix_of(patch) and @has_lost(patch[old patch.size..], old self)
  claim @is_bare_around(middle)

  row = @layout.columns
  steps = [0, -1, 1, -row - 1, -row, -row + 1, row - 1, row, row + 1]
  for i, step in steps {
    invariant every done in 0..i { @at(middle + steps[done]) == 0 }

    if @cells[middle + step] != 0 {
      @cells[middle + step] = 0
      patch.push(middle + step)
    }
  }
}
