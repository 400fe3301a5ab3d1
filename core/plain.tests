// The plain version of the package, from points to measurements, which tests compare it with. It
// takes one point or one cell at a time. Don't share its code with the fast version.

import ./boxes { Bounds, Heading, Span, Spot, heading_count }
import ./decisions { Findings }
import ./fixtures { Fixture }
import ./grids { Layout }
import ./poses { Point, Pose }
import ./scans { Belt }

// `belt_seen` has the number of points that showed the belt or a rail in each cell, up to 4.
pub data Scan {
  belt: Belt,
  layout: Layout,
  spots: List<Spot>,
  belt_seen: List<i16>,
  // The cells that go with other bags.
  past_cuts: List<Size> = [],
  // Bag by bag, the cells of the dark patches that are large enough to be a bag.
  dark_bags: List<Size> = [],
}

pub fn Scan.new(belt: Belt) -> Scan {
  layout = Layout(4 * belt.length, 4 * belt.width + 8 * belt.rail_width)
  Scan { belt, layout, spots: [], belt_seen: List.filled(layout.columns * layout.rows, 0) }
}

pub fn Scan.add(edit self, pose: Pose, points: [Point]) {
  belt = @belt
  (half_width, clearance) = (F64(belt.width) / 2.0, F64(belt.clearance))
  for point in points {
    spot = pose.place(point)
    (x, y, z) = (F64(spot.x).abs() / 8.0, F64(spot.y).abs() / 8.0, F64(spot.z) / 8.0)
    if point == Point { x: 0.0, y: 0.0, z: 0.0 } { continue }
    if x >= F64(belt.length) / 2.0 or y >= half_width + F64(belt.rail_width) { continue }
    if z >= F64(belt.ceiling) or z < -clearance { continue }
    if belt.fixtures.any(
      box => is_in(box.x, spot.x) and is_in(box.y, spot.y) and is_in(box.z, spot.z)
    ) {
      continue
    }

    if z <= clearance or (y >= half_width - clearance and z <= F64(belt.rail_height) + clearance) {
      if @belt_seen[@layout.cell_of(spot)] < 4 { @belt_seen[@layout.cell_of(spot)] += 1 }
    } else {
      @spots.push(spot)
    }
  }
}

fn is_in(span: Span, ticks: i16) -> Bool { F64(span.low) <= F64(ticks) / 8.0 <= F64(span.high) }

pub fn Scan.heights(self) -> List<i16> {
  var tops = List.filled(@belt_seen.size, i16(0))
  for spot in @spots {
    tops[@layout.cell_of(spot)] = max(tops[@layout.cell_of(spot)], spot.z)
  }

  tops
}

pub data Measurement {
  body: List<Spot>,
  box: Bounds,
  stragglers: List<Spot>,
  overall_box: Bounds,
  possible_box: Bounds,
  speck_count: Size,
  findings: Findings,
}

// The top of whatever is wide enough to be solid.
pub fn wide_tops(scan: Scan) -> List<i16> {
  (row, is_noisy) = (scan.layout.columns, count_noise(scan) >= 10)
  var solid =
    scan.heights().map(z => if is_noisy and z <= 12 * scan.belt.clearance { i16(0) } else { z })
  unfilled = copy solid
  fill_gaps(edit solid, row)
  for cell, edit top in solid {
    if is_filled_around(scan.belt_seen, row, cell) { top = unfilled[cell] }
  }

  octagon = [1, 1, row, row, row - 1, row + 1]
  sweep(edit solid, octagon, (a, b) => min(a, b))
  sweep(edit solid, octagon, (a, b) => max(a, b))
  solid
}

// Returns the body, the other spots that are above the noise, and the stragglers.
pub fn sort_spots(scan: Scan, solid: [i16]) -> (List<Spot>, List<Spot>, List<Spot>) {
  (layout, noise) = (scan.layout, count_noise(scan))
  var body = List<Spot>(), loose = List<Spot>()
  for spot in scan.spots {
    top = Int(solid[layout.cell_of(spot)])
    if top > 0 and spot.z <= top + 96 { body.push(spot) } else { loose.push(spot) }
  }

  var high = List<Spot>(), low = List<Spot>()
  for spot in loose {
    if noise >= 10 and is_low(spot, scan.belt) { low.push(spot) } else { high.push(spot) }
  }

  area = solid.count(top => top > 0)
  stragglers = without_specks(high, if area == 0 { 8 } else { body.size / (2 * area) })
    + crowded(low, min(3 + noise / 10, 16))
  (body, high, stragglers)
}

pub fn measure(scan: Scan) -> Measurement? {
  (layout, row) = (scan.layout, scan.layout.columns)
  var solid = wide_tops(scan)
  highest = solid.max() else 0
  for edit top in solid {
    if top <= 8 * scan.belt.clearance + 160 and 2 * Int(top) <= highest { top = 0 }
  }

  (body, high, stragglers) = sort_spots(scan, solid)
  if body.is_empty() { return none }
  speck_count = scan.spots.size - body.size - stragglers.size
  (unseen, seen_percent, reaches_edge) = survey(solid, stragglers, scan)
  box = snug_box(body)
  overall_box = box.grown(stragglers)
  faint = high.filter(spot => is_within_40(overall_box, spot))
  may_be_parts = high.size - faint.size < 50 and not is_finely_seen(scan, overall_box)
  seen_box = if may_be_parts { overall_box.grown(faint) } else { overall_box }
  possible_box = Bounds { ..seen_box.grown(unseen), up: seen_box.up }
  findings = Findings {
    body: box.dimensions(),
    overall: overall_box.dimensions(),
    possible: possible_box.dimensions(),
    straggler_reach: max(overall_box.reach_past(box), strap_reach(solid, scan, box, overall_box)),
    unseen_reach: possible_box.reach_past(overall_box),
    seen_percent,
    speck_percent: (100 * speck_count).ceil_div(scan.spots.size),
    roundness: max(
      roundness(scan.heights(), solid, layout, box, []),
      roundness(scan.heights(), solid, layout, box, places_reached(solid, scan, 2)),
    ),
    piece_count: count_pieces(solid, row),
    is_cut_off: reaches_edge or overall_box.up.high >= scan.belt.ceiling - 20,
  }

  Measurement { body, box, stragglers, overall_box, possible_box, speck_count, findings }
}

// How far the bag reaches past its trunk, or 0 if no part of its body is a strap.
fn strap_reach(solid: [i16], scan: Scan, box: Bounds, overall_box: Bounds) -> Int {
  trunk = under_octagon(solid, scan.layout, (149 + scan.belt.clearance) / 20)
  core = under_octagon(solid, scan.layout, 10)
  if trunk.is_empty() or core.is_empty() { return 0 }
  if box.dimensions().width < 300 or snug_box(core).dimensions().width < 280 { return 0 }

  wider = under_octagon(with_dark_lines(solid, scan), scan.layout, (229 + scan.belt.clearance) / 20)
  body = under_octagon(solid, scan.layout, 0)
  var body_reach = 0, reach = 0
  for cells in [trunk, wider].filter(cells => not cells.is_empty()) {
    trunk_box = Bounds { ..boxes.enclose(cells, box.heading), up: overall_box.up }
    body_reach = max(body_reach, trunk_box.grown(body).reach_past(trunk_box))
    reach = max(reach, overall_box.reach_past(trunk_box))
  }

  if body_reach > 40 { reach } else { 0 }
}

// Adds each cell that has the body on two opposite sides, with nothing seen on the way.
fn with_dark_lines(solid: [i16], scan: Scan) -> List<i16> {
  row = scan.layout.columns
  List.filled_by(
    solid.size,
    cell => i16(
      Int(
        [1, row - 1, row, row + 1].any(
          step => meets_body(solid, scan, cell, step) and meets_body(solid, scan, cell, -step)
        )
      )
    ),
  )
}

fn meets_body(solid: [i16], scan: Scan, from: Int, step: Int) -> Bool {
  var cell = from
  while solid[cell] == 0 {
    if scan.belt_seen[cell] > 0 or scan.layout.cells_from_edge(cell) < 0 { return false }
    cell += step
  }

  true
}

// The middles of the cells that an octagon can cover while it's all on solid ones.
fn under_octagon(solid: [i16], layout: Layout, radius: Int) -> List<Spot> {
  (row, cut) = (layout.columns, 3 * radius / 10)
  steps = List.filled_by(2 * (radius - cut), k => if k < 2 * cut {
    row - 1 + k % 2 * 2
  } else {
    1 + k % 2 * (row - 1)
  })

  var cells = copy solid, middles = List<Spot>()
  sweep(edit cells, steps, (a, b) => min(a, b))
  sweep(edit cells, steps, (a, b) => max(a, b))
  for cell, top in cells {
    if top > 0 { middles.push(layout.middle_of(cell)) }
  }

  middles
}

fn is_within_40(box: Bounds, spot: Spot) -> Bool {
  millimeter = 8.0 * F64(box.heading.scale)
  along = F64(box.heading.along(spot)) / millimeter
  across = F64(box.heading.across(spot)) / millimeter
  F64(box.along.low - 40) <= along <= F64(box.along.high + 40)
    and F64(box.across.low - 40) <= across <= F64(box.across.high + 40)
    and F64(spot.z) / 8.0 <= F64(box.up.high + 40)
}

fn is_finely_seen(scan: Scan, box: Bounds) -> Bool {
  var filled = copy scan.belt_seen
  fill_gaps(edit filled, scan.layout.columns)
  on_belt = scan.belt.fixtures.filter(fixture => fixture.z.low <= scan.belt.clearance)
  for cell, edit count in filled {
    if on_belt.any(fixture => is_beneath(fixture, scan.layout, cell)) { count = 0 }
  }

  var is_any_in_view = false
  (along, across) = (box.along, box.across)
  for (back, right, length, width) in [
    (along.low - 100, across.low, 100, across.size()),
    (along.high, across.low, 100, across.size()),
    (along.low, across.low - 100, along.size(), 100),
    (along.low, across.high, along.size(), 100),
  ] {
    var cell_count = 0, point_count = 0
    for i in 0..(length + 4) / 10 {
      for j in 0..(width + 4) / 10 {
        cell =
          cell_under(scan.layout, box.heading, back + 10 * i + 5, right + 10 * j + 5) else continue
        if not is_filled_around(filled, scan.layout.columns, cell) { continue }
        (cell_count, point_count) = (cell_count + 1, point_count + scan.belt_seen[cell])
      }
    }

    if cell_count < 20 { continue }
    if F64(point_count) / F64(cell_count) <= 3.0 { return false }
    is_any_in_view = true
  }

  is_any_in_view
}

fn cell_under(layout: Layout, heading: Heading, along: Int, across: Int) -> Int? {
  x = 8 * (along * heading.cosine - across * heading.sine) / heading.scale
  y = 8 * (along * heading.sine + across * heading.cosine) / heading.scale
  (column, row) = ((x - layout.first_x).floor_div(80), (y - layout.first_y).floor_div(80))
  if 0 <= column < layout.columns and 0 <= row < layout.rows {
    row * layout.columns + column
  } else {
    none
  }
}

fn is_filled_around(cells: [i16], row: Int, cell: Int) -> Bool {
  List
    .filled_by(9, k => cell + (k / 3 - 1) * row + k % 3 - 1)
    .all(other => cells.get(other) is some(count) and count > 0)
}

fn count_noise(scan: Scan) -> Int {
  var tops = List<Spot>()
  for cell, z in scan.heights() {
    if z > 0 and F64(z) / 8.0 <= 1.5 * F64(scan.belt.clearance) {
      tops.push(Spot { ..scan.layout.middle_of(cell), z })
    }
  }

  tops.size - crowded(tops, 3).size
}

fn is_low(spot: Spot, belt: Belt) -> Bool {
  (y, z, clearance) = (F64(spot.y).abs() / 8.0, F64(spot.z) / 8.0, F64(belt.clearance))
  surface = if y >= F64(belt.width) / 2.0 - clearance { F64(belt.rail_height) } else { 0.0 }
  z - surface <= 1.5 * clearance
}

fn fill_gaps(edit cells: List<i16>, row: Int) {
  sweep(edit cells, [1, row], (a, b) => max(a, b))
  sweep(edit cells, [1, row], (a, b) => min(a, b))
}

fn sweep(edit cells: List<i16>, steps: [Int], pick: fn(i16, i16) -> i16) {
  for step in steps {
    before = copy cells
    for i in step..cells.size - step {
      cells[i] = pick(before[i], pick(before[i - step], before[i + step]))
    }
  }
}

pub fn take_patch(edit cells: List<i16>, row: Int, start: Size) -> List<Size> {
  var patch = List<Size>(), from = start, visited = 0
  loop {
    for step in [0, -1, 1, -row - 1, -row, -row + 1, row - 1, row, row + 1] {
      if cells[from + step] != 0 {
        cells[from + step] = 0
        patch.push(from + step)
      }
    }

    if visited == patch.size { return patch }
    from = patch[visited]
    visited += 1
  }
}

fn count_pieces(take solid: List<i16>, row: Int) -> Int {
  var count = 0
  for cell in 0..solid.size {
    if solid[cell] == 0 { continue }
    _ = take_patch(edit solid, row, cell)
    count += 1
  }

  count
}

pub fn without_specks(spots: [Spot], body_like: Int) -> List<Spot> {
  lonely_count = spots.size - crowded(spots, 3).size
  more_than_dust = 3 + [50, 150, 450, 1350, 4000].count(step => lonely_count >= step)
  crowded(spots, body_like.clamp(3, more_than_dust))
}

fn crowded(spots: [Spot], least: Int) -> List<Spot> {
  var counts = Map<(Int, Int, Int), Int>()
  for spot in spots { counts.increment(cube_of(spot)) }
  spots.filter(spot => has_company(counts, spot, least))
}

fn has_company(counts: Map<(Int, Int, Int), Int>, spot: Spot, least: Int) -> Bool {
  (x, y, z) = cube_of(spot)
  var total = 0
  for k in 0..27 {
    total += counts.get((x + k % 3 - 1, y + k / 3 % 3 - 1, z + k / 9 - 1)) else 0
    if total >= least { break }
  }

  total >= least
}

fn cube_of(spot: Spot) -> (Int, Int, Int) {
  (Int(spot.x).floor_div(160), Int(spot.y).floor_div(160), Int(spot.z).floor_div(160))
}

// Returns a map of the bag, and one of where neither it nor the belt was seen.
pub fn bag_and_blind(solid: [i16], stragglers: [Spot], scan: Scan) -> (List<i16>, List<i16>) {
  layout = scan.layout
  var bag = copy solid
  for spot in stragglers { bag[layout.cell_of(spot)] = 1 }

  low_boxes = scan.belt.fixtures.filter(box => box.z.low <= scan.belt.clearance)
  var covered = List.filled_by(bag.size, cell => max(bag[cell], scan.belt_seen[cell]))
  for cell in scan.past_cuts { covered[cell] = 1 }

  // Beneath a box that's overhead, a patch stays if it touches the bag or goes on outside.
  var patches = holes_in(with_boxes(covered, low_boxes, layout), layout)
  covered = with_boxes(covered, scan.belt.fixtures, layout)
  outside = holes_in(with_rails(covered, scan), layout)
  for cell in 0..bag.size {
    if bag[cell] != 0 or (outside[cell] != 0 and layout.cells_from_edge(cell) >= 3) {
      for other in take_patch(edit patches, layout.columns, cell) { covered[other] = 0 }
    }
  }

  (bag, holes_in(covered, layout))
}

// Moves a place until it's 20 mm inside a span, or in its middle.
fn moved_into(span: Span, ticks: i16) -> i16 {
  (low, high) = (F64(span.low), F64(span.high))
  middle = (low + high) / 2.0
  mm = (F64(ticks) / 8.0).clamp(min(low + 20.0, middle), max(high - 20.0, middle))
  i16((8.0 * mm).to_int() else panic("it's finite"))
}

fn with_boxes(take cells: List<i16>, fixtures: [Fixture], layout: Layout) -> List<i16> {
  for cell, edit value in cells {
    if fixtures.any(box => is_beneath(box, layout, cell)) { value = 1 }
  }

  cells
}

pub fn with_rails(take cells: List<i16>, scan: Scan) -> List<i16> {
  for cell, edit value in cells {
    is_inside = 2 <= cell / scan.layout.columns < scan.layout.rows - 2
    if scan.belt.rail_width > 0 and is_inside and mm_from_rail(scan, cell) < 0.0 { value = 1 }
  }

  cells
}

// It's negative if any of the cell is past a rail's face.
fn mm_from_rail(scan: Scan, cell: Size) -> F64 {
  F64(scan.belt.width) / 2.0 - F64(scan.layout.middle_of(cell).y).abs() / 8.0 - 5.0
}

// Whether the cell is on a rail that's black, or within two cells of one.
fn is_by_black_rail(scan: Scan, cell: Size) -> Bool {
  if mm_from_rail(scan, cell) >= 20.0 { return false }
  way = Int(scan.layout.middle_of(cell).y).sign()
  y = i16(way * 4 * (scan.belt.width + scan.belt.rail_width))
  row = scan.layout.cell_of(Spot { x: 0, y, z: 0 }) / scan.layout.columns
  scan.belt_seen[row * scan.layout.columns..][..scan.layout.columns].count(n => n > 0) < 10
}

fn holes_in(take cells: List<i16>, layout: Layout) -> List<i16> {
  fill_gaps(edit cells, layout.columns)
  for cell, edit value in cells {
    value = if value == 0 and layout.cells_from_edge(cell) >= 0 { 1 } else { 0 }
  }

  cells
}

fn is_beneath(box: Fixture, layout: Layout, cell: Size) -> Bool {
  middle = layout.middle_of(cell)
  (x, y) = (F64(middle.x) / 8.0, F64(middle.y) / 8.0)
  layout.cells_from_edge(cell) >= 0
    and box.z.high >= 0
    and F64(box.x.low) - 5.0 < x < F64(box.x.high) + 5.0
    and F64(box.y.low) - 5.0 < y < F64(box.y.high) + 5.0
}

// Where the bag may get to in a rail's mask or a fixture's box that's within this many cells.
fn places_reached(bag: [i16], scan: Scan, near: Int) -> List<Spot> {
  (layout, belt, side) = (scan.layout, scan.belt, 2 * near + 1)
  low_enough = belt.fixtures.filter(box => F64(box.z.low) <= F64(bag.max() else 0) / 8.0)
  var spots = List<Spot>()
  for cell, value in bag {
    if value == 0 { continue }
    middle = layout.middle_of(cell)
    if Int(middle.y).abs() + 80 * near >= 4 * belt.width - 8 * belt.clearance {
      spots.push(Spot { ..middle, y: i16(Int(middle.y).sign() * 4 * belt.width) })
    }

    for box in low_enough {
      if any k in 0..side * side {
        is_beneath(box, layout, cell + (k / side - near) * layout.columns + k % side - near)
      } {
        spots.push(Spot { x: moved_into(box.x, middle.x), y: moved_into(box.y, middle.y), z: 0 })
      }
    }
  }

  spots
}

// Returns where more of the bag could be, the percent that was seen, and whether it's cut off.
fn survey(solid: [i16], stragglers: [Spot], scan: Scan) -> (List<Spot>, Int, Bool) {
  layout = scan.layout
  (bag, all_blind) = bag_and_blind(solid, stragglers, scan)
  var blind = all_blind, unseen = List<Size>(), area = 0, reaches_edge = false
  var spots = places_reached(bag, scan, 1)
  for cell, value in bag {
    if value == 0 { continue }
    area += 1
    if layout.cells_from_edge(cell) == 0 { reaches_edge = true }
    unseen.append(take_patch(edit blind, layout.columns, cell))
  }

  for cell in 0..blind.size {
    if blind[cell] == 0 or is_by_black_rail(scan, cell) { continue }
    if layout.cells_from_edge(cell) >= 3 and is_near(bag, layout, cell) {
      unseen.append(take_patch(edit blind, layout.columns, cell))
    }
  }

  for cell in scan.dark_bags {
    if blind[cell] != 0 { unseen.append(take_patch(edit blind, layout.columns, cell)) }
  }

  for cell in unseen {
    if layout.cells_from_edge(cell) == 0 { reaches_edge = true }
    middle = layout.middle_of(cell)
    for x in [middle.x - 40, middle.x + 40] {
      for y in [middle.y - 40, middle.y + 40] { spots.push(Spot { x, y, z: 0 }) }
    }
  }

  (spots, 100 * area / (area + unseen.size), reaches_edge)
}

fn is_near(bag: [i16], layout: Layout, cell: Size) -> Bool {
  (column, row) = (cell % layout.columns, cell / layout.columns)
  for y in max(row - 10, 0)..min(row + 11, layout.rows) {
    for x in max(column - 10, 0)..min(column + 11, layout.columns) {
      if bag[y * layout.columns + x] != 0 { return true }
    }
  }

  false
}

pub fn snug_box(spots: [Spot]) -> Bounds { boxes.enclose(spots, best_heading(outline(spots))) }

fn best_heading(spots: [Spot]) -> Heading {
  var best = Heading(0), least_area = F64.infinity()
  for index in 0..heading_count {
    heading = Heading(index)
    extent = boxes.extent(spots, heading)
    scale = F64(heading.scale)
    area = F64(extent.along.size()) / scale * (F64(extent.across.size()) / scale)
    if area < least_area { (best, least_area) = (heading, area) }
  }

  best
}

// The corners of the convex hull.
fn outline(spots: [Spot]) -> List<Spot> {
  in_order = spots.sorted_by(spot => (spot.x, spot.y))
  side(in_order) + side(in_order.reversed())
}

fn side(spots: [Spot]) -> List<Spot> {
  var corners = List<Spot>()
  for c in spots {
    while corners is [.., a, b]
        and (Int(b.x) - a.x) * (Int(c.y) - a.y) <= (Int(b.y) - a.y) * (Int(c.x) - a.x) {
      corners.truncate(corners.size - 1)
    }

    corners.push(c)
  }

  corners
}

fn roundness(heights: [i16], solid: [i16], layout: Layout, box: Bounds, reached: [Spot]) -> Int {
  var tops = List<Spot>(), seen = copy reached
  for cell, top in solid {
    if top == 0 { continue }
    z = if Int(heights[cell]) - top > 96 { i16(0) } else { heights[cell] }
    tops.push(Spot { ..layout.middle_of(cell), z: min(z, top) })
    seen.push(Spot { ..layout.middle_of(cell), z })
  }

  heading = box.heading
  (cosine, sine) = (16_384 * heading.cosine / heading.scale, 16_384 * heading.sine / heading.scale)
  turned = seen.map(
    spot => (
      (spot.x * cosine + spot.y * sine).floor_div(16_384),
      (spot.y * cosine - spot.x * sine).floor_div(16_384),
      Int(spot.z),
    )
  )

  grown = box.grown(reached)
  [
    roundness_of_view(tops, grown, grown.along, spot => heading.along(spot)),
    roundness_of_view(tops, grown, grown.across, spot => heading.across(spot)),
    roundness_of_slices(turned, box, box.across),
    roundness_of_slices(turned.map(((x, y, z)) => (y, x, z)), box, box.along),
  ].max() else 0
}

// The highest roundness that a third of the slices reach. Each is 10 mm of x.
fn roundness_of_slices(tops: [(Int, Int, Int)], box: Bounds, span: Span) -> Int {
  if span.size() > 2 * box.up.size() { return 0 }
  first = tops.map(top => top.0).min() else panic("it's solid")
  var percents = List<Int>()
  for _, slice in tops.group_by(top => (top.0 - first) / 80) {
    (left, right) = (most(slice, 1, 0) + 26, most(slice, -1, 0) + 26)
    height = most(slice, 0, 1)
    if height == 0 { continue }
    gap = min(height + left - most(slice, 1, 1), height + right - most(slice, -1, 1))
    percents.push((gap * 100_000 / (293 * max(left + right, height))).clamp(0, 100))
  }

  common = percents.filter(least => 3 * percents.count(other => other >= least) >= percents.size)
  common.filter(percent => percent > 50).max() else 0
}

fn most(tops: [(Int, Int, Int)], sideways: Int, upward: Int) -> Int {
  tops.map(((_, y, z)) => sideways * y + upward * z).max() else panic("a slice has a cell")
}

fn roundness_of_view(tops: [Spot], box: Bounds, span: Span, position: fn(Spot) -> Int) -> Int {
  (scale, rank) = (box.heading.scale, tops.size - 1 - tops.size / 100)
  toward_low = tops.map(spot => spot.z * scale - position(spot)).sorted()[rank] / (8 * scale)
  toward_high = tops.map(spot => spot.z * scale + position(spot)).sorted()[rank] / (8 * scale)
  gap = box.up.high + min(-span.low - toward_low, span.high - toward_high)
  (gap * 100_000 / (293 * max(span.size(), box.up.size()))).clamp(0, 100)
}
