// Tells the thin parts of a bag from specks in the air.

import ./boxes { Spot, ticks_per_mm }

const cube_ticks = 20 * ticks_per_mm

// A spot's company is the spots in its cube and the 26 around it, itself included. With less than
// the first of these it's lonely, and always a speck. With the second it never is one.
const least_company = 3
const ample_company = 8

// The company that dust seldom has by chance, in a scan with this many lonely spots.
table more_than_dust(lonely_count: Size) -> Int {
  0..=49      => least_company
  50..=149    => 4
  150..=449   => 5
  450..=1349  => 6
  1350..=3999 => 7
  else        => ample_company
}

// A spot is kept if it has more company than this scan's dust would, or as much as `body_like`.
// That alone wouldn't do, since a close-up of the body raises it past what a real strap has.
pub fn without_specks(spots: [Spot], body_like: Int) -> List<Spot> {
  claim result.size <= spots.size

  if spots.is_empty() { return [] }
  var census = Census(spots)
  homes = spots.map(spot => census.add(spot))
  companies = census.cubes.map(cube => census.company(cube))
  lonely_count = homes.count(home => companies[home] < least_company)
  least = max(least_company, min(body_like, more_than_dust(lonely_count)))

  var kept = List<Spot>()
  for i, spot in spots {
    if companies[homes[i]] >= least { kept.push(spot) }
  }

  kept
}

// Counts the spots in each cube. The cubes that are above one another make a stack, and those of
// them that have spots are linked in a list, from the highest down.
type Census { first_x: Int, first_y: Int, row: Int, highest: List<CubeIndex>, cubes: List<Cube> }

// The first cube ends every list. It's lower than any other, and has no spots.
type CubeIndex = u32

data Cube { stack: u32, level: i32, below: CubeIndex, count: Size }

// It has stacks for these spots, and a border of empty ones.
fn Census.new(spots: [Spot]) -> Census {
  require not spots.is_empty()

  var back = spots[0].x, front = back, right = spots[0].y, left = right
  for spot in spots {
    (back, front) = (min(back, spot.x), max(front, spot.x))
    (right, left) = (min(right, spot.y), max(left, spot.y))
  }

  (first_x, first_y) = (whole_cubes(back) - 1, whole_cubes(right) - 1)
  row = whole_cubes(front) + 2 - first_x
  highest = List.filled(row * (whole_cubes(left) + 2 - first_y), u32(0))
  cubes: List<Cube> = [Cube { stack: 0, level: i32.min_value(), below: 0, count: 0 }]
  Census { first_x, first_y, row, highest, cubes }
}

fn whole_cubes(ticks: i16) -> Int { Int(ticks).floor_div(cube_ticks) }

// Returns the spot's cube.
fn Census.add(edit self, spot: Spot) -> CubeIndex {
  stack = (whole_cubes(spot.y) - @first_y) * @row + whole_cubes(spot.x) - @first_x
  level = i32(whole_cubes(spot.z))
  var above: CubeIndex = 0, at = @highest[stack]
  while @cubes[at].level > level { (above, at) = (at, @cubes[at].below) }

  if @cubes[at].level < level {
    @cubes.push(Cube { stack: u32(stack), level, below: at, count: 0 })
    at = u32(@cubes.size - 1)
    if above == 0 { @highest[stack] = at } else { @cubes[above].below = at }
  }

  @cubes[at].count += 1
  at
}

// It stops counting at `ample_company`.
fn Census.company(self, cube: Cube) -> Int {
  if cube.count == 0 { return 0 }

  // Its own stack comes first, since that's often enough.
  var total = 0
  for step in [0, -1, 1, -@row - 1, -@row, -@row + 1, @row - 1, @row, @row + 1] {
    var at = @highest[Int(cube.stack) + step]
    while @cubes[at].level >= cube.level - 1 {
      if @cubes[at].level <= cube.level + 1 { total += @cubes[at].count }
      at = @cubes[at].below
    }

    if total >= ample_company { return ample_company }
  }

  total
}
