// The plain version of telling bags apart, which goes a millimeter at a time. Don't share its code
// with the fast version.

import ./plain { Measurement, Scan }

pub data Bag {
  start: Int,
  end: Int,
  is_at_rear: Bool,
  is_at_front: Bool,
  measurement: Measurement?,
}

// What's in one millimeter along the belt.
data Slice {
  has_body: Bool = false,
  has_straggler: Bool = false,
  is_dark_scrap: Bool = false,
  is_dark_bag: Bool = false,
  // Of things whose fronts are level, the one that was found first decides the strip ahead of them.
  is_dark_bag_first: Bool = false,
}

// The scan's slices are numbered from its rear.
data Stretch { first: Int, last: Int, is_bag: Bool }

pub fn bags_in(whole: Scan) -> List<Bag> {
  (slices, dark_bags) = slices_of(whole)
  scan = Scan { ..whole, dark_bags }
  stretches = stretches_of(slices)
  if stretches.is_empty() { return [] }

  // These are in ticks, from the front.
  var cuts: List<Int> = [1 << 20]
  bag_indexes = List.filled_by(stretches.size, i => i).filter(i => stretches[i].is_bag)
  for k in 1..bag_indexes.size {
    var best = bag_indexes[k - 1]
    for i in best..bag_indexes[k] {
      length = stretches[i].first - stretches[i + 1].last
      if length > stretches[best].first - stretches[best + 1].last { best = i }
    }

    cuts.push(4 * (stretches[best].first + stretches[best + 1].last + 1 - slices.size))
  }

  cuts.push(-(1 << 20))
  loop {
    bags = List.filled_by(cuts.size - 1, i => bag_on(cuts[i + 1], cuts[i], scan, slices, stretches))
    for i in reverse 1..bags.size {
      if bags[i - 1].start - bags[i].end < 100 { _ = cuts.remove(i) }
    }

    if cuts.size == bags.size + 1 { return bags }
  }
}

// Also returns the cells of the dark patches that are large enough to be a bag.
fn slices_of(scan: Scan) -> (List<Slice>, List<Size>) {
  (layout, half) = (scan.layout, (scan.belt.length + 1) / 2)
  solid = plain.wide_tops(scan)
  (body, _, stragglers) = plain.sort_spots(scan, solid)
  var slices = List.filled(2 * half, Slice {})
  for tick in [-1, 0] {
    for spot in body { slices[(8 * half + spot.x + tick) / 8].has_body = true }
    for spot in stragglers { slices[(8 * half + spot.x + tick) / 8].has_straggler = true }
  }

  with_rails = Scan { ..scan, belt_seen: plain.with_rails(scan.belt_seen, scan) }
  (bag, all_blind) = plain.bag_and_blind(solid, stragglers, with_rails)
  var blind = all_blind, dark_bags = List<Size>()
  for cell in 0..blind.size {
    (column, row) = (cell % layout.columns, cell / layout.columns)
    if row < 5 or row >= layout.rows - 5 { blind[cell] = 0 }
    if bag[cell] != 0 and (column == 2 or column == layout.columns - 3) {
      for edit slice in slices[10 * (column - 2)..end_of(column, scan)] {
        slice.has_straggler = true
      }
    }
  }

  for cell in 0..blind.size {
    if blind[cell] == 0 { continue }
    patch = plain.take_patch(edit blind, layout.columns, cell)
    if not patch.any(at => layout.cells_from_edge(at) >= 3 or touches(bag, at, scan)) { continue }

    columns = Set.of(patch.map(at => at % layout.columns))
    is_large = columns.size >= 14 and Set.of(patch.map(at => at / layout.columns)).size >= 14
    if is_large { dark_bags.extend(patch) }
    for column in columns {
      for edit slice in slices[10 * (column - 2)..end_of(column, scan)] {
        if is_large and slice == Slice {} { slice.is_dark_bag_first = true }
        if is_large { slice.is_dark_bag = true } else { slice.is_dark_scrap = true }
      }
    }
  }

  (slices, dark_bags)
}

fn end_of(column: Int, scan: Scan) -> Int {
  if column == scan.layout.columns - 3 { (scan.belt.length + 1) / 2 * 2 } else { 10 * (column - 1) }
}

fn touches(bag: [i16], cell: Int, scan: Scan) -> Bool {
  any k in 0..9 {
    bag[cell + (k / 3 - 1) * scan.layout.columns + k % 3 - 1] != 0
  }
}

fn is_only_dark_bag(slice: Slice) -> Bool {
  slice == Slice { is_dark_bag: true, is_dark_bag_first: true }
}

fn stretches_of(slices: [Slice]) -> List<Stretch> {
  var stretches = List<Stretch>()
  for at, slice in reverse slices {
    if slice == Slice {} { continue }
    is_joined = any other in at + 1..min(at + 116, slices.size) {
      slices[other] != Slice {}
        and (other - at <= 100 or not (slice.is_dark_bag_first or is_only_dark_bag(slices[other])))
        and other <= stretches[stretches.size - 1].last
    }

    if not is_joined {
      stretches.push(Stretch { first: at, last: at, is_bag: false })
    }

    stretches[stretches.size - 1].first = at
  }

  for edit stretch in stretches {
    is_at_end = stretch.first == 0 or stretch.last == slices.size - 1
    stretch.is_bag = slices[stretch.first..stretch.last + 1].any(
      slice => slice.has_body or slice.is_dark_bag or (is_at_end and slice.has_straggler)
    )
  }

  stretches
}

fn bag_on(rear: Int, front: Int, scan: Scan, slices: [Slice], stretches: [Stretch]) -> Bag {
  var side = copy scan
  side.spots.retain(spot => rear <= spot.x < front)
  for cell in 0..side.belt_seen.size {
    if rear <= scan.layout.middle_of(cell).x < front { continue }
    side.belt_seen[cell] = 0
    side.past_cuts.push(cell)
  }

  half = slices.size / 2
  own = stretches.filter(stretch => stretch.is_bag and rear <= 8 * (stretch.first - half) < front)
  (first, last) = (own.last()?.first else 0, own.first()?.last else slices.size - 1)
  var edges = List<Int>()
  for at, slice in slices {
    if not (rear <= 8 * (at - half) < front) { continue }
    if slice.has_body or slice.has_straggler { edges.extend([at - half, at - half + 1]) }
    if (slice.is_dark_bag or slice.is_dark_scrap) and first <= at <= last {
      for x in at - half - 10..=at - half + 11 {
        if x.abs() <= half and rear + 400 <= 8 * x <= front - 400 { edges.push(x) }
      }
    }
  }

  measurement = plain.measure(side)
  if measurement is some(bag) {
    for spot in bag.body + bag.stragglers {
      edges.extend([(Int(spot.x) - 1).floor_div(8), (Int(spot.x) + 1).ceil_div(8)])
    }
  }

  Bag {
    start: edges.min() else panic("a side isn't clear"),
    end: edges.max() else panic("a side isn't clear"),
    is_at_rear: not own.is_empty() and first == 0,
    is_at_front: not own.is_empty() and last == slices.size - 1,
    measurement,
  }
}
