// Helps cores share the work on a large scan.
//
// Lists that outlive a core's job are best reserved by the caller. Otherwise one thread frees what
// another allocated, and the allocator holds on to megabytes of such blocks.

import parallel

// The number of jobs that work is split into. More would need more maps, and more time to combine.
pub const share_count = 4

// Calls `work` for each share, on a core of its own.
pub inline fn each<T: Owned>(take shares: List<T>, work: pure fn(Int, edit T)) -> List<T> {
  // Neighbors in a list have a cache line in common, so each is moved out while it's changed.
  var slots = List<T?>()
  for share in take shares { slots.push(share) }
  slots.parallel_each((i, edit slot) => {
    var share = slot.take() else panic("each slot has a share")
    work(i, edit share)
    slot = share
  })

  var done = List<T>()
  for slot in take slots { done.push(slot else panic("each share is put back")) }
  done
}

// Does three jobs, on a core each if `is_shared`, and returns what the last two find. The first and
// the third each fill a list of the caller's.
pub inline fn three_jobs<T: Owned, A: Owned, B: Owned>(
  is_shared: Bool,
  edit first_list: List<T>,
  edit third_list: List<T>,
  first: pure fn(edit List<T>),
  second: pure fn() -> A,
  third: pure fn(edit List<T>) -> B,
) -> (A, B) {
  if not is_shared {
    first(edit first_list)
    return (second(), third(edit third_list))
  }

  (_, found) = parallel.both_complete(
    () => first(edit first_list),
    () => parallel.both_complete(() => second(), () => third(edit third_list)),
  )

  found
}

// The capacity to give a long list of spots. Lists of one size reuse each other's memory from bag
// to bag, and the part of it that's never written isn't resident.
pub fn room_for(spot_count: Size) -> Size { spot_count.round_up(1 << 19) }
