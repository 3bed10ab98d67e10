// What the proofs of the counting sorts share. None of this is built.

// How many keys are less than a limit, which is where that key's items start once they're sorted.
pub spec fn below(keys: [Int], limit: Int) -> Int {
  opaque

  claim 0 <= result <= keys.size

  keys.count(key => key < limit)
}

// Each key's items have room between its start and that of any greater key.
pub proof fn starts_leave_room(keys: [Int], low: Int, high: Int) {
  about below(keys, low), below(keys, high)
  claim if low < high { below(keys, low) + keys.count_of(low) <= below(keys, high) }
  claim if high == low + 1 { below(keys, low) + keys.count_of(low) == below(keys, high) }

  if keys.size > 0 { starts_leave_room(keys[..keys.size - 1], low, high) }
}

// Where a stable sort puts the item at a position.
pub spec fn place(keys: [Int], at: Int) -> Int {
  opaque

  require 0 <= at < keys.size

  below(keys, keys[at]) + keys[..at].count_of(keys[at])
}

pub proof fn count_grows(keys: [Int], at: Int, end: Int) {
  require 0 <= at < end <= keys.size
  claim keys[..at].count_of(keys[at]) < keys[..end].count_of(keys[at])

  if end > at + 1 { count_grows(keys, at, end - 1) }
}

// Each position gets a place of its own, in the order of the keys.
pub spec fn are_places(keys: [Int], places: [Int]) -> Bool {
  places.size == keys.size
    and (every to in places { 0 <= to < keys.size })
    and every i in 0..keys.size {
      every j in 0..keys.size {
        if keys[i] < keys[j] or (keys[i] == keys[j] and i < j) { places[i] < places[j] }
      }
    }
}

pub spec fn places(keys: [Int]) -> [Int] {
  opaque

  claim result.size == keys.size and every at in 0..keys.size { result[at] == place(keys, at) }

  range_list(0, keys.size).map(at => if 0 <= at < keys.size { place(keys, at) } else { 0 })
}

proof fn two_places(keys: [Int], i: Int, j: Int) {
  require 0 <= i < keys.size, 0 <= j < keys.size
  claim if keys[i] < keys[j] or (keys[i] == keys[j] and i < j) { place(keys, i) < place(keys, j) }
  claim if keys[i] < keys[j] { below(keys, keys[i]) < below(keys, keys[j]) }

  if i < j { count_grows(keys, i, j) }
}

pub proof fn places_are_in_order(keys: [Int]) {
  claim are_places(keys, places(keys))
  claim every i in 0..keys.size {
    every j in 0..keys.size {
      if keys[i] < keys[j] { below(keys, keys[i]) < below(keys, keys[j]) }
    }
  }

  prove every at in 0..keys.size { 0 <= place(keys, at) < keys.size }

  prove every i in 0..keys.size {
    every j in 0..keys.size {
      if keys[i] < keys[j] or (keys[i] == keys[j] and i < j) { place(keys, i) < place(keys, j) }
    }
  } by {
    two_places(keys, i, j)
  }
}

// Writing each item to a place of its own loses none, and fills every place.
pub proof fn scattered<T: Exact>(items: [T], to: [Int], out: [T]) {
  require to.size == items.size, out.size == items.size
  require every at in 0..to.size { 0 <= to[at] < out.size and identical(out[to[at]], items[at]) }
  require every j in 0..to.size {
    every i in 0..j { to[i] != to[j] }
  }

  decreases items.size
  claim is_permutation(out, items)
  claim every k in 0..out.size {
    any at in 0..to.size { to[at] == k }
  }

  pigeonhole_in_range(to, k => k, 0, to.size)
  if items.size > 0 {
    last = items.size - 1
    moved = out.swapped(to[last], last)
    scattered(
      items[..last],
      to[..last].map(k => if k == last { to[last] } else { k }),
      moved[..last],
    )
  }
}

pub proof fn scattered_in_order(keys: [Int], to: [Int], out: [Int]) {
  require are_places(keys, to),
    out.size == keys.size,
    every at in 0..to.size { out[to[at]] == keys[at] }
  claim every j in 0..out.size {
    every i in 0..j { out[i] <= out[j] }
  }

  scattered(keys, to, out)
}

// How many places the buckets have left, if each is filled up to its item of `next`.
spec fn room(given: [Int], next: [Int]) -> Int {
  last = next.last() else return 0
  room(given, next[..next.size - 1]) + below(given, next.size) - last
}

// The state of a sort in place. `homes` has the bucket of the item at each position, and `given`
// had them at first. Each bucket has only its own items up to its item of `next`.
pub spec fn is_dealing(given: [Int], homes: [Int], next: [Int], unplaced: Int) -> Bool {
  opaque

  homes.size == given.size
    and is_permutation(homes, given)
    and (every home in homes { 0 <= home < next.size })
    and unplaced == room(given, next)
    and (every bucket in 0..next.size {
      below(given, bucket) <= next[bucket] <= below(given, bucket + 1)
    })
    and every bucket in 0..next.size {
      every at in below(given, bucket)..next[bucket] { homes[at] == bucket }
    }
}

proof fn room_at_first(given: [Int], next: [Int]) {
  require every bucket in 0..next.size { next[bucket] == below(given, bucket) }
  claim room(given, next) == below(given, next.size) - below(given, 0)

  if next.size > 0 { room_at_first(given, next[..next.size - 1]) }
}

pub proof fn dealing_starts(given: [Int], next: [Int]) {
  require every home in given { 0 <= home < next.size }
  require every bucket in 0..next.size { next[bucket] == below(given, bucket) }
  claim is_dealing(given, given, next, given.size)

  room_at_first(given, next)
}

proof fn room_shrinks(given: [Int], next: [Int], home: Int) {
  require 0 <= home < next.size
  claim room(given, next.with_item_at(home, next[home] + 1)) == room(given, next) - 1

  last = next.size - 1
  if home < last { room_shrinks(given, next[..last], home) }
}

proof fn run_and_stray(homes: [Int], home: Int, start: Int, end: Int, stray: Int) {
  require 0 <= start <= end <= homes.size, every at in start..end { homes[at] == home }
  decreases homes.size
  claim homes.count_of(home)
    >= end
      - start
      + Int(0 <= stray < homes.size and homes[stray] == home and not start <= stray < end)

  last = homes.size - 1
  if last >= 0 {
    run_and_stray(homes[..last], home, min(start, last), min(end, last), stray)
  }
}

// An item that isn't placed yet has room in its own bucket, and a swap sends it there.
pub proof fn dealing_goes_on(
  given: [Int],
  homes: [Int],
  next: [Int],
  unplaced: Int,
  bucket: Int,
  at: Int,
) {
  require is_dealing(given, homes, next, unplaced)
  require 0 <= bucket < next.size, next[bucket] <= at < below(given, bucket + 1)
  require 0 <= at < homes.size, 0 <= homes[at] < next.size

  spec home = homes[at]
  spec to = next[home]
  claim 0 <= to < homes.size
    and is_dealing(given, homes.swapped(at, to), next.with_item_at(home, to + 1), unplaced - 1)

  run_and_stray(homes, home, below(given, home), to, at)

  room_shrinks(given, next, home)
}

proof fn no_room(given: [Int], next: [Int]) {
  require every bucket in 0..next.size { next[bucket] <= below(given, bucket + 1) }
  claim room(given, next) >= 0
  claim if room(given, next) == 0 {
    every bucket in 0..next.size { next[bucket] == below(given, bucket + 1) }
  }

  if next.size > 0 { no_room(given, next[..next.size - 1]) }
}

// Each item is among the places of its own bucket.
pub spec fn is_dealt(given: [Int], homes: [Int]) -> Bool {
  every at, home in homes { below(given, home) <= at < below(given, home + 1) }
}

proof fn full_buckets(given: [Int], homes: [Int], count: Int) {
  require homes.size == given.size, count >= 0
  require every bucket in 0..count {
    every at in below(given, bucket)..below(given, bucket + 1) { homes[at] == bucket }
  }

  claim every at in below(given, 0)..below(given, count) {
    below(given, homes[at]) <= at < below(given, homes[at] + 1)
  }

  if count > 0 { full_buckets(given, homes, count - 1) }
}

pub proof fn dealing_ends(given: [Int], homes: [Int], next: [Int], unplaced: Int) {
  require is_dealing(given, homes, next, unplaced), unplaced <= 0
  claim is_dealt(given, homes)

  no_room(given, next)
  prove below(given, 0) == 0 and below(given, next.size) == given.size
  full_buckets(given, homes, next.size)
}
