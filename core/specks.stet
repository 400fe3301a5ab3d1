// Tells the thin parts of a bag from specks in the air.

import ./boxes { Spot, ticks_per_mm }

part proofs/specks

const cube_ticks = 20 * ticks_per_mm

// A spot's company is the spots in its cube and the 26 around it, itself included. With less than
// this it's lonely, and always a speck.
pub const least_company = 3

// With this much it's never taken for dust, whatever else is in the scan.
pub const more_than_any_dust = 8

// The company that dust seldom has by chance, in a scan with this many lonely spots.
table more_than_dust(lonely_count: Size) -> Int {
  0..=49      => least_company
  50..=149    => 4
  150..=449   => 5
  450..=1349  => 6
  1350..=3999 => 7
  else        => more_than_any_dust
}

pub spec fn are_neighbors(a: Spot, b: Spot) -> Bool {
  -1 <= whole_cubes(a.x) - whole_cubes(b.x) <= 1
    and -1 <= whole_cubes(a.y) - whole_cubes(b.y) <= 1
    and -1 <= whole_cubes(a.z) - whole_cubes(b.z) <= 1
}

pub spec fn company_of(spot: Spot, spots: [Spot]) -> Int {
  spots.count(other => are_neighbors(spot, other))
}

pub spec fn count_lonely(spots: [Spot]) -> Int {
  spots.count(spot => company_of(spot, spots) < least_company)
}

pub spec fn needed_company(spots: [Spot], body_like: Int) -> Int {
  claim 3 <= result <= 8

  max(least_company, min(body_like, more_than_dust(min(count_lonely(spots), 1 << 48))))
}

pub spec fn with_company(spots: [Spot], least: Int) -> [Spot] {
  spots.filter(spot => company_of(spot, spots) >= least)
}

// A spot is kept if it has more company than this scan's dust would, or as much as `body_like`.
// That alone wouldn't do, since a close-up of the body raises it past what a real strap has.
pub fn without_specks(spots: [Spot], body_like: Int) -> List<Spot> {
  claim result == with_company(spots, needed_company(spots, body_like))

  companies = companies_of(spots, more_than_any_dust)
  lonely_count = companies.count(company => company < least_company)
  proof lonely_by_companies(spots, companies, more_than_any_dust, spots.size)
  keep(spots, companies, max(least_company, min(body_like, more_than_dust(lonely_count))))
}

// The spots that have at least this much company.
pub fn in_company(spots: [Spot], least: u8) -> List<Spot> {
  claim result == with_company(spots, least)

  keep(spots, companies_of(spots, least), least)
}

pub fn lonely_count_of(spots: [Spot]) -> Int {
  claim result == count_lonely(spots)

  companies = companies_of(spots, least_company)
  companies.count(company => company < least_company)
}

fn keep(spots: [Spot], companies: [u8], least: Int) -> List<Spot> {
  proved require companies.size == spots.size
  proved require every i, spot in spots {
    (companies[i] >= least) == (company_of(spot, spots) >= least)
  }

  claim result == with_company(spots, least)

  var kept = List<Spot>()
  for i, spot in spots {
    if companies[i] >= least { kept.push(spot) }
  }

  kept
}

// Each spot's company, up to `enough`.
fn companies_of(spots: [Spot], enough: u8) -> List<u8> {
  claim are_companies(result, spots, enough)

  if spots.is_empty() { return [] }
  var census = Census(spots), homes = List<CubeIndex>()
  homes.reserve_exact(spots.size)
  for i, spot in spots {
    spec before = census
    home = census.add(spot)
    proof one_more_spot(before, census, spots[..i], homes, spot, home)
    homes.push(home)
  }

  var by_cube = List.filled(census.cubes.size, u8(0))
  for at in 1..by_cube.size {
    by_cube[at] = u8(census.company(at, enough, proof_only(spots), proof_only(homes)))
  }

  prove every i, spot in spots { by_cube[homes[i]] == min(company_of(spot, spots), enough) } by {
    stacks_have_company(census, census.cubes[homes[i]], spot, spots)
  }

  homes.map(home => by_cube[home])
}

// Counts the spots in each cube. The cubes that are above one another make a stack, and those of
// them that have spots are linked in a list, from the highest down.
type Census {
  first_x: Int where -300 <= it <= 300,
  first_y: Int where -300 <= it <= 300,
  row: Int where 3 <= it <= 600,
  highest: List<CubeIndex>,
  cubes: List<Cube>,
}

// The first cube ends every list. It's lower than any other, and has no spots.
type CubeIndex = u32

data Cube { stack: u32, level: i32, below: CubeIndex, count: Size }

// It has stacks for these spots, and a border of empty ones.
fn Census.new(spots: [Spot]) -> Census {
  require not spots.is_empty()
  claim result.is_linked() and result.has_counted([], [])
  claim every spot in spots { result.has_column_for(spot) }

  var back = spots[0].x, front = back, right = spots[0].y, left = right
  for spot in spots {
    (back, front) = (min(back, spot.x), max(front, spot.x))
    (right, left) = (min(right, spot.y), max(left, spot.y))
  }

  (first_x, first_y) = (whole_cubes(back) - 1, whole_cubes(right) - 1)
  row = whole_cubes(front) + 2 - first_x
  highest = List.filled(row * (whole_cubes(left) + 2 - first_y), u32(0))
  cubes: List<Cube> = [Cube { stack: 0, level: i32.min_value(), below: 0, count: 0 }]
  Census { first_x, first_y, row, highest, cubes }
}

fn whole_cubes(ticks: i16) -> Int { Int(ticks).floor_div(cube_ticks) }

inline fn Census.stack_of(self, spot: Spot) -> Int {
  (whole_cubes(spot.y) - @first_y) * @row + whole_cubes(spot.x) - @first_x
}

// Returns the spot's cube.
fn Census.add(edit self, spot: Spot) -> CubeIndex {
  proved require @is_linked()
  claim @is_linked() and @has_added(old self, spot, result)

  (stack, level) = (@stack_of(spot), i32(whole_cubes(spot.z)))
  var above: CubeIndex = 0, at = @highest[stack]
  while @cubes[at].level > level { (above, at) = (at, @cubes[at].below) }

  if @cubes[at].level < level { at = @insert(stack, level, above, at) }
  spec before = self
  @cubes[at].count += 1
  proof same_links(before, self)
  at
}

// Links an empty cube between two others, and returns it. `above` is 0 at the top of a stack.
inline fn Census.insert(
  edit self,
  stack: Int,
  level: i32,
  above: CubeIndex,
  below: CubeIndex,
) -> CubeIndex {
  proved require @is_linked()
    and @is_step(stack, level, above, below)
    and @cubes[below].level < level
  claim @is_linked()
    and @has_area_of(old self)
    and result == old @cubes.size
    and @cubes.size == result + 1
  claim @cubes[result].stack == stack
    and @cubes[result].level == level
    and @cubes[result].count == 0
  claim every i, cube in old @cubes { @cubes[i] == Cube { ..cube, below: @cubes[i].below } }
  claim every i in 1..result { not (@cubes[i].stack == stack and @cubes[i].level == level) }

  @cubes.push(Cube { stack: u32(stack), level, below, count: 0 })
  at = u32(@cubes.size - 1)
  if above == 0 { @highest[stack] = at } else { @cubes[above].below = at }
  at
}

// The steps from a stack to those around it. Its own comes first, since that's often enough.
inline fn Census.steps(self) -> [Int; 9] {
  [0, -1, 1, -@row - 1, -@row, -@row + 1, @row - 1, @row, @row + 1]
}

// It stops counting at `enough`.
fn Census.company(
  self,
  home: Size,
  enough: u8,
  spots: ProofOnly<[Spot]>,
  homes: ProofOnly<[CubeIndex]>,
) -> Int {
  proved require @is_linked() and @has_counted(spots, homes) and 1 <= home < @cubes.size
  claim result == min(@count_around(@cubes[home], spots, 9), enough)

  cube = @cubes[home]
  var total = 0
  for i, step in @steps() {
    invariant total == @count_around(cube, spots, i) and total <= enough

    total += @count_near(Int(cube.stack) + step, cube.level, spots, homes)
    if total >= enough { return enough }
  }

  total
}

// Counts the spots in a stack that are within one cube of this level.
inline fn Census.count_near(
  self,
  stack: Int,
  level: Int,
  spots: ProofOnly<[Spot]>,
  homes: ProofOnly<[CubeIndex]>,
) -> Int {
  proved require @is_linked() and @has_counted(spots, homes) and level > -1000
  claim result == @count_between(spots, stack, level - 1, level + 1)

  var total = 0, at = @highest[stack]
  while @cubes[at].level >= level - 1 {
    invariant @is_in_stack(at, stack)
    invariant total + @count_between(spots, stack, level - 1, min(level + 1, @cubes[at].level))
      == @count_between(spots, stack, level - 1, level + 1)

    proof one_cube_down(self, spots, homes, at, level - 1, level + 1)
    if @cubes[at].level <= level + 1 { total += @cubes[at].count }
    at = @cubes[at].below
  }

  total
}
