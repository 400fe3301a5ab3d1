part of scans

proof fn one_more_batch(belt: Belt, rays: [Ray], pose: Pose, points: [Point]) {
  spec sieve = Sieve(pose, belt.zone())
  claim belt.spots_of(rays + rays_of(pose, points)) == belt.spots_of(rays) + sieve.spots_of(points)
  claim every cell: Int {
    belt.count_seen(rays + rays_of(pose, points), cell)
      == min(belt.count_seen(rays, cell) + sieve.belt_count(points, cell), full_count)
  }

  spots_of_batch(belt, pose, points)
}

proof fn spots_of_batch(belt: Belt, pose: Pose, points: [Point]) {
  claim belt.spots_of(rays_of(pose, points)) == Sieve(pose, belt.zone()).spots_of(points)
  claim every cell: Int {
    rays_of(pose, points).count(ray => Sieve(ray.pose, belt.zone()).shows_belt(ray.point, cell))
      == Sieve(pose, belt.zone()).belt_count(points, cell)
  }

  decreases points.size

  if points.last() is some(last) {
    rest = points[..points.size - 1]
    spots_of_batch(belt, pose, rest)
  }
}

// What the shares' maps have, taken together.

spec fn height_in(shares: [Share], cell: Int) -> Int {
  claim result >= 0 and (every share in shares { share.maps.height(cell) <= result })
  claim result == 0 or (any share in shares { share.maps.height(cell) == result })

  last = shares.last() else return 0
  max(height_in(shares[..shares.size - 1], cell), last.maps.height(cell))
}

spec fn belt_count_in(shares: [Share], cell: Int) -> Int {
  claim 0 <= result <= full_count

  last = shares.last() else return 0
  min(belt_count_in(shares[..shares.size - 1], cell) + last.maps.belt_count(cell), full_count)
}

spec fn have_marked(sieve: Sieve, points: [Point], before: [Share], after: [Share]) -> Bool {
  (every cell: Int {
    height_in(after, cell)
      == max(height_in(before, cell), sieve.layout.top_at(sieve.spots_of(points), cell))
  })
    and (every cell: Int {
      belt_count_in(after, cell)
        == min(belt_count_in(before, cell) + sieve.belt_count(points, cell), full_count)
    })
}

proof fn same_maps(before: [Share], after: [Share]) {
  require before.size <= after.size <= share_count
  require every i, share in after {
    share.maps == if i < before.size { before[i].maps } else { Maps {} }
  }

  claim every cell: Int { height_in(after, cell) == height_in(before, cell) }
  claim every cell: Int { belt_count_in(after, cell) == belt_count_in(before, cell) }

  counts_of_shares(before)
  counts_of_shares(after)
}

spec fn share_belt_count(shares: [Share], index: Int, cell: Int) -> Int {
  if 0 <= index < shares.size { shares[index].maps.belt_count(cell) } else { 0 }
}

proof fn counts_of_shares(shares: [Share]) {
  require shares.size <= share_count
  claim every cell: Int {
    belt_count_in(shares, cell) == min(
      share_belt_count(shares, 0, cell)
        + share_belt_count(shares, 1, cell)
        + share_belt_count(shares, 2, cell)
        + share_belt_count(shares, 3, cell),
      full_count,
    )
  }

  decreases shares.size

  if shares.size > 0 { counts_of_shares(shares[..shares.size - 1]) }
}

// Strips.

spec fn strip_start(strip: Int, point_count: Int) -> Int {
  min(
    strip * ((point_count + strip_count * lanes - 1) / (strip_count * lanes) * lanes),
    point_count,
  )
}

spec fn strip_of(points: [Point], strip: Int) -> [Point] {
  require 0 <= strip < strip_count

  points[strip_start(strip, points.size)..strip_start(strip + 1, points.size)]
}

spec fn Share.spots_at(self, turn: Int) -> [Spot] {
  require 0 <= turn < strips_each

  if @ends[turn] <= @ends[turn + 1] <= @spots.size {
    @spots[@ends[turn]..@ends[turn + 1]]
  } else {
    []
  }
}

// The spots of the first few strips.
spec fn joined(shares: [Share], count: Int) -> [Spot] {
  require shares.size == share_count, 0 <= count <= strip_count

  if count == 0 { return [] }
  joined(shares, count - 1) + shares[(count - 1) % share_count].spots_at((count - 1) / share_count)
}

// Says that the map of heights has all that these points show.
spec fn has_all_of(sieve: Sieve, points: [Point], maps: Maps) -> Bool {
  every cell: Int {
    sieve.layout.top_at(sieve.spots_of(points), cell) <= maps.height(cell)
  }
}

// Says that it lost nothing, and gained nothing that these points don't show.
spec fn has_only_gained(sieve: Sieve, points: [Point], before: Maps, after: Maps) -> Bool {
  every cell: Int {
    before.height(cell)
      <= after.height(cell)
      <= max(before.height(cell), sieve.layout.top_at(sieve.spots_of(points), cell))
  }
}

// How many points show the belt in a cell, in a share's first few strips.
spec fn count_in_turns(sieve: Sieve, points: [Point], index: Int, turns: Int, cell: Int) -> Int {
  claim result >= 0

  if not (0 <= index < share_count and 1 <= turns <= strips_each) { return 0 }
  count_in_turns(sieve, points, index, turns - 1, cell)
    + sieve.belt_count(strip_of(points, (turns - 1) * share_count + index), cell)
}

proof fn turns_add_up(sieve: Sieve, points: [Point], count: Int, cell: Int) {
  require 0 <= count <= strip_count
  claim sieve.belt_count(points[..strip_start(count, points.size)], cell)
    == count_in_turns(sieve, points, 0, (count + 3) / share_count, cell)
      + count_in_turns(sieve, points, 1, (count + 2) / share_count, cell)
      + count_in_turns(sieve, points, 2, (count + 1) / share_count, cell)
      + count_in_turns(sieve, points, 3, count / share_count, cell)
  decreases count

  if count > 0 { turns_add_up(sieve, points, count - 1, cell) }
}

spec fn Share.has_sifted(
  self,
  index: Int,
  turns: Int,
  sieve: Sieve,
  points: [Point],
  before: Maps,
) -> Bool {
  0 <= index < share_count
    and 0 <= turns <= strips_each
    and has_only_gained(sieve, points, before, @maps)
    and (every cell: Int {
      @maps.belt_count(cell) == min(
        before.belt_count(cell) + count_in_turns(sieve, points, index, turns, cell),
        full_count,
      )
    })
    and (every turn in 0..turns {
      strip = strip_of(points, turn * share_count + index)
      @ends[turn] <= @ends[turn + 1] <= @spots.size
        and @spots_at(turn) == sieve.spots_of(strip)
        and has_all_of(sieve, strip, @maps)
    })
}

spec fn have_sifted(sieve: Sieve, points: [Point], before: [Share], after: [Share]) -> Bool {
  before.size == after.size == share_count
    and (every i, share in after {
      share.has_sifted(i, strips_each, sieve, points, before[i].maps)
    })
}

proof fn part_is_no_higher(sieve: Sieve, points: [Point], from: Int, to: Int) {
  require 0 <= from <= to <= points.size
  claim every cell: Int {
    sieve.layout.top_at(sieve.spots_of(points[from..to]), cell)
      <= sieve.layout.top_at(sieve.spots_of(points), cell)
  }

  prove every spot in sieve.spots_of(points[from..to]) { sieve.spots_of(points).has(spot) }
}

proof fn one_more_strip(
  before: Share,
  after: Share,
  index: Int,
  turn: Int,
  sieve: Sieve,
  points: [Point],
  first: Maps,
) {
  require before.has_sifted(index, turn, sieve, points, first), turn < strips_each

  spec strip = strip_of(points, turn * share_count + index)

  require sieve.has_marked(strip, before.maps, after.maps),
    after.spots == before.spots + sieve.spots_of(strip)
  require every k in 0..turn + 1 { after.ends[k] == before.ends[k] }
  require after.ends[turn] == before.spots.size, after.ends[turn + 1] == after.spots.size

  claim after.has_sifted(index, turn + 1, sieve, points, first)

  number = turn * share_count + index
  part_is_no_higher(
    sieve,
    points,
    strip_start(number, points.size),
    strip_start(number + 1, points.size),
  )
}

proof fn strips_in_order(
  sieve: Sieve,
  points: [Point],
  before: [Share],
  after: [Share],
  count: Int,
) {
  require have_sifted(sieve, points, before, after), 0 <= count <= strip_count

  spec done = points[..strip_start(count, points.size)]
  claim joined(after, count) == sieve.spots_of(done)
  claim every cell: Int {
    sieve.layout.top_at(sieve.spots_of(done), cell) <= height_in(after, cell)
  }

  decreases count

  if count > 0 {
    strips_in_order(sieve, points, before, after, count - 1)
    (index, turn) = ((count - 1) % share_count, (count - 1) / share_count)
    (earlier, strip) = (points[..strip_start(count - 1, points.size)], strip_of(points, count - 1))
    prove has_all_of(sieve, strip, after[index].maps)
      and after[index].spots_at(turn) == sieve.spots_of(strip)
  }
}

proof fn all_shares_marked(sieve: Sieve, points: [Point], before: [Share], after: [Share]) {
  require have_sifted(sieve, points, before, after)
  claim have_marked(sieve, points, before, after)

  strips_in_order(sieve, points, before, after, strip_count)
  prove identical(points[..strip_start(strip_count, points.size)], points)
  prove every i in 0..share_count {
    has_only_gained(sieve, points, before[i].maps, after[i].maps)
  }

  counts_of_shares(before)
  counts_of_shares(after)
  prove every cell: Int {
    belt_count_in(after, cell)
      == min(belt_count_in(before, cell) + sieve.belt_count(points, cell), full_count)
  } by {
    turns_add_up(sieve, points, strip_count, cell)
  }
}

// The order of the points.

pub proof fn scan_ignores_order(a: Scan, b: Scan) {
  require a.belt == b.belt, is_permutation(a.rays, b.rays)
  claim is_permutation(a.spots, b.spots)
  claim if a.heights() returns one and b.heights() returns other { one == other }
  claim if a.belt_seen() returns one and b.belt_seen() returns other { one == other }

  zone = a.belt.zone()
  permutation_filter(a.rays, b.rays, ray => Sieve(ray.pose, zone).keeps(ray.point))

  prove is_permutation(a.spots, b.spots)
  prove every cell: Int {
    a.layout.top_at(a.spots, cell) == a.layout.top_at(b.spots, cell)
  }

  prove every cell: Int {
    a.belt.count_seen(a.rays, cell) == a.belt.count_seen(b.rays, cell)
  }
}

// One side of the cuts.

proof fn side_has_its_points(belt: Belt, rays: [Ray], side: Side) {
  spec within = belt.rays_within(rays, side)
  claim belt.spots_of(within) == belt.spots_of(rays).filter(spot => side.has(spot))
  claim every cell: Int {
    within.count(ray => Sieve(ray.pose, belt.zone()).shows_belt(ray.point, cell))
      == if side.has_cell(belt.zone().layout(), cell) {
        rays.count(ray => Sieve(ray.pose, belt.zone()).shows_belt(ray.point, cell))
      } else {
        0
      }
  }

  decreases rays.size

  if rays.size > 0 { side_has_its_points(belt, rays[..rays.size - 1], side) }
}

pub proof fn side_ignores_order(a: Scan, b: Scan, side: Side) {
  require a.belt == b.belt, is_permutation(a.rays, b.rays)
  claim is_permutation(a.belt.rays_within(a.rays, side), a.belt.rays_within(b.rays, side))
}
