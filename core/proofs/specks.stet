part of specks

spec fn are_companies(companies: [u8], spots: [Spot], enough: Int) -> Bool {
  companies.size == spots.size
    and (every i, spot in spots { companies[i] == min(company_of(spot, spots), enough) })
}

proof fn lonely_by_companies(spots: [Spot], companies: [u8], enough: Int, to: Int) {
  require are_companies(companies, spots, enough), enough >= least_company, 0 <= to <= spots.size
  claim companies[..to].count(company => company < least_company)
    == spots[..to].count(spot => company_of(spot, spots) < least_company)
  decreases to

  if to > 0 { lonely_by_companies(spots, companies, enough, to - 1) }
}

// The links.

spec fn Census.has_area_of(self, other: Census) -> Bool {
  @first_x == other.first_x and @first_y == other.first_y and @row == other.row
}

spec fn Census.has_column_for(self, spot: Spot) -> Bool {
  1 <= whole_cubes(spot.x) - @first_x < @row - 1
}

spec fn Census.is_in_stack(self, at: Int, stack: Int) -> Bool {
  0 <= at < @cubes.size and (at == 0 or @cubes[at].stack == stack)
}

// Says that each stack's list has all of its cubes, from the highest down.
spec fn Census.is_linked(self) -> Bool {
  @cubes.size > 0
    and @cubes[0].level == i32.min_value()
    and (every stack, top in @highest { @is_in_stack(top, stack) })
    and (every i in 1..@cubes.size {
      cube = @cubes[i]
      cube.stack < @highest.size
        and cube.level > -1000
        and @is_in_stack(cube.below, cube.stack)
        and @cubes[cube.below].level < cube.level <= @cubes[@highest[cube.stack]].level
    })
    and (every i in 1..@cubes.size {
      every j in 1..@cubes.size {
        if i != j and @cubes[j].stack == @cubes[i].stack and @cubes[j].level <= @cubes[i].level {
          @cubes[j].level <= @cubes[@cubes[i].below].level
        }
      }
    })
}

// Says that a search for this level has got from `above` to `at`.
spec fn Census.is_step(self, stack: Int, level: Int, above: Int, at: Int) -> Bool {
  0 <= stack < @highest.size
    and level > -1000
    and @is_in_stack(above, stack)
    and @is_in_stack(at, stack)
    and if above == 0 {
      at == @highest[stack]
    } else {
      at == @cubes[above].below and @cubes[above].level > level
    }
}

proof fn same_links(before: Census, after: Census) {
  require before.is_linked(), after.highest == before.highest, after.cubes.size == before.cubes.size
  require every i, cube in after.cubes {
    cube.stack == before.cubes[i].stack
      and cube.level == before.cubes[i].level
      and cube.below == before.cubes[i].below
  }

  claim after.is_linked()
}

// The counts.

spec fn Census.count_between(self, spots: [Spot], stack: Int, low: Int, high: Int) -> Int {
  spots.count(spot => @stack_of(spot) == stack and low <= whole_cubes(spot.z) <= high)
}

spec fn Census.is_home(self, at: Int, spot: Spot) -> Bool {
  1 <= at < @cubes.size
    and @cubes[at].stack == @stack_of(spot)
    and @cubes[at].level == whole_cubes(spot.z)
}

spec fn Census.has_counted(self, spots: [Spot], homes: [CubeIndex]) -> Bool {
  homes.size == spots.size
    and (every i, spot in spots { @is_home(homes[i], spot) })
    and (every at in 1..@cubes.size { @cubes[at].count == homes.count(home => home == at) })
}

spec fn Census.has_added(self, before: Census, spot: Spot, home: Int) -> Bool {
  @has_area_of(before)
    and @is_home(home, spot)
    and @cubes.size == max(before.cubes.size, home + 1)
    and home <= before.cubes.size
    and (home < before.cubes.size or @cubes[home].count == 1)
    and (every i, cube in before.cubes {
      @cubes[i].stack == cube.stack
        and @cubes[i].level == cube.level
        and @cubes[i].count == cube.count + if i == home { 1 } else { 0 }
    })
}

proof fn one_more_spot(
  before: Census,
  after: Census,
  spots: [Spot],
  homes: [CubeIndex],
  spot: Spot,
  home: CubeIndex,
) {
  require before.has_counted(spots, homes),
    after.has_added(before, spot, home),
    before.cubes.size > 0
  claim after.has_counted(spots + [spot], homes + [home])
}

proof fn one_cube_down(
  census: Census,
  spots: [Spot],
  homes: [CubeIndex],
  at: Int,
  low: Int,
  high: Int,
) {
  require census.is_linked(), census.has_counted(spots, homes), 1 <= at < census.cubes.size

  spec cube = census.cubes[at]
  spec next = census.cubes[cube.below].level

  require cube.level >= low

  claim census.count_between(spots, cube.stack, low, min(high, cube.level))
    == census.count_between(spots, cube.stack, low, min(high, next))
      + if cube.level <= high { cube.count } else { 0 }

  prove every i, spot in spots {
    (homes[i] == at)
        == (census.stack_of(spot) == cube.stack and next < whole_cubes(spot.z) <= cube.level)
      and (homes[i] != at or whole_cubes(spot.z) == cube.level)
  }
}

// Counts the spots near a cube's level, in the first few of the stacks around it.
spec fn Census.count_around(self, cube: Cube, spots: [Spot], stack_count: Int) -> Int {
  require 0 <= stack_count <= 9

  if stack_count == 0 { return 0 }
  @count_around(cube, spots, stack_count - 1)
    + @count_between(spots, cube.stack + @steps()[stack_count - 1], cube.level - 1, cube.level + 1)
}

proof fn around_both(census: Census, cube: Cube, a: [Spot], b: [Spot], stack_count: Int) {
  require 0 <= stack_count <= 9
  claim census.count_around(cube, a + b, stack_count)
    == census.count_around(cube, a, stack_count) + census.count_around(cube, b, stack_count)
  decreases stack_count

  if stack_count > 0 { around_both(census, cube, a, b, stack_count - 1) }
}

proof fn neighbor_is_in_one_stack(census: Census, cube: Cube, spot: Spot, other: Spot) {
  require cube.stack == census.stack_of(spot), cube.level == whole_cubes(spot.z)
  require census.has_column_for(spot), census.has_column_for(other)
  claim census.count_around(cube, [other], 9) == if are_neighbors(spot, other) { 1 } else { 0 }
}

proof fn stacks_have_company(census: Census, cube: Cube, spot: Spot, spots: [Spot]) {
  require cube.stack == census.stack_of(spot), cube.level == whole_cubes(spot.z)
  require census.has_column_for(spot), every other in spots { census.has_column_for(other) }
  claim census.count_around(cube, spots, 9) == company_of(spot, spots)
  decreases spots.size

  if spots.last() is some(last) {
    rest = spots[..spots.size - 1]
    stacks_have_company(census, cube, spot, rest)
    around_both(census, cube, rest, [last], 9)
    neighbor_is_in_one_stack(census, cube, spot, last)
  }
}

// The order of the spots.

pub proof fn specks_ignore_order(a: [Spot], b: [Spot], body_like: Int) {
  require is_permutation(a, b)
  claim is_permutation(
    with_company(a, needed_company(a, body_like)),
    with_company(b, needed_company(b, body_like)),
  )

  prove every spot: Spot { company_of(spot, a) == company_of(spot, b) }
}

pub proof fn company_ignores_order(a: [Spot], b: [Spot], least: Int) {
  require is_permutation(a, b)
  claim is_permutation(with_company(a, least), with_company(b, least))
}
