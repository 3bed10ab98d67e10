// Sorts one row's cells in place, by column. A cell is the items at one position of two arrays.
//
// It's a radix sort from the top digit down, so its time is linear whatever the order of the input,
// and however long the row is. Assembly uses it for rows that are too long to merge.
//
// It runs with assembly's large buffer on the stack, so it doesn't recurse or wait for threads.

part proofs/sorting

import ./counting { below }
import ./keyed { Cell, zip }

const digit_bits = 8
const bucket_count = 1 << digit_bits

// Up to this many cells, comparing every pair in vectors is faster than another digit.
const few = 96

pub spec fn are_ordered(cells: [Cell]) -> Bool {
  every j in 0..cells.size {
    every i in 0..j { cells[i].0 <= cells[j].0 }
  }
}

// No column is negative.
pub spec fn are_cells(cells: [Cell]) -> Bool {
  every cell in cells { cell.0 >= 0 }
}

// Each pass over a bucket settles one more digit, so no more than this are ever waiting.
const max_waiting = 32 / digit_bits * bucket_count

// Cells in the same column end up in no particular order.
pub fn sort(edit columns: [i32], edit values: [F64]) {
  require values.size == columns.size
  proved require are_cells(zip(columns, values))
  claim is_permutation(zip(columns, values), zip(old columns, old values))
  claim are_ordered(zip(columns, values))

  var waiting = [(0, 0); max_waiting], count = 1
  waiting[0] = (0, columns.size)
  while count > 0 {
    invariant 0 <= count <= max_waiting and are_cells(zip(columns, values))
    invariant is_ordered_but_for(keys_of(columns), waiting[..count])

    count -= 1
    (start, end) = waiting[count]
    spec before = zip(columns, values)
    proof view_part(columns, values, start, end)
    if end - start <= few {
      sort_few(edit columns[start..end], edit values[start..end])
      proof view_part(columns, values, start, end)
      proof part_is_shuffled(before, zip(columns, values), waiting[..count], start, end)
      continue
    }

    varying = varying_bits(columns[start..end])
    if varying == 0 {
      proof tops_agree(columns[start..end], varying, 0)
      proof part_is_done(keys_of(columns), waiting[..count], start, end)
      continue
    }

    shift = max(varying.bit_width() - digit_bits, 0)
    proof tops_agree(columns[start..end], varying, shift + digit_bits)
    ends = distribute(edit columns[start..end], edit values[start..end], shift)
    proof view_part(columns, values, start, end)
    proof part_is_shuffled(before, zip(columns, values), waiting[..count], start, end)

    var from = start
    for bucket, offset in ends {
      invariant 0 <= count <= max_waiting
        and from == start + if bucket == 0 { 0 } else { ends[bucket - 1] }
      invariant is_ordered_but_for(keys_of(columns), waiting[..count] + [(from, end)])

      spec earlier = waiting[..count]
      proof part_is_cut(keys_of(columns), earlier, start, from, start + offset, end)
      if start + offset - from > 1 {
        waiting[count] = (from, start + offset)
        count += 1
      }

      from = start + offset
    }

    proof part_is_done(keys_of(columns), waiting[..count], end, end)
  }

  proof none_is_waiting(keys_of(columns), waiting[..count])
}

// Returns the bits in which some two of the columns differ.
simd fn varying_bits(columns: [i32]) -> u32 {
  require columns.size > 0
  proved require every column in columns { column >= 0 }
  claim vary_only_in(columns, result)

  var bits: i32 = 0
  for column in columns { bits |= column ^ columns[0] }

  u32(bits)
}

type Shift = Int where 0 <= it <= 32 - digit_bits

inline fn digit(column: i32, shift: Shift) -> Int { (Int(column) >> shift) & (bucket_count - 1) }

// Puts the cells in order of one digit, and returns where each digit's bucket ends.
fn distribute(edit columns: [i32], edit values: [F64], shift: Shift) -> [Int; bucket_count] {
  require values.size == columns.size
  proved require share_top(zip(columns, values), shift + digit_bits)
  claim is_permutation(zip(columns, values), zip(old columns, old values))
  claim every end in result { is_cut(keys_of(columns), end) }
  claim result[bucket_count - 1] == columns.size
    and every k in 1..bucket_count { result[k - 1] <= result[k] }

  spec given = digits(columns, shift)
  spec var homes = given
  var ends = [0; bucket_count], next = [0; bucket_count]
  for at, column in columns {
    invariant every home in 0..bucket_count { ends[home] == given[..at].count_of(home) }

    ends[digit(column, shift)] += 1
  }

  prove below(given, 0) == 0 and below(given, bucket_count) == columns.size
  for bucket in 1..bucket_count {
    invariant every home in 0..bucket {
      next[home] == below(given, home) and ends[home] == below(given, home + 1)
    }

    next[bucket] = ends[bucket - 1]
    ends[bucket] += ends[bucket - 1]
  }

  // Each swap sends one cell to its bucket for good. The cell that comes back is left for a later
  // round, since following it at once would make each swap wait for the one before.
  var unplaced = columns.size
  proof counting.dealing_starts(given, next)
  while unplaced > 0 {
    for bucket, end in ends {
      invariant homes == digits(columns, shift)
        and counting.is_dealing(given, homes, next, unplaced)

      start = next[bucket]
      for at in start..end {
        invariant is_permutation(zip(columns, values), zip(old columns, old values))
        invariant homes == digits(columns, shift) and next[bucket] <= at
        invariant counting.is_dealing(given, homes, next, unplaced - (at - start))

        spec before = zip(columns, values)
        proof counting.dealing_goes_on(given, homes, next, unplaced - (at - start), bucket, at)
        home = digit(columns[at], shift)
        to = next[home]
        prove home == homes[at]
        next[home] = to + 1
        columns.swap(at, to)
        values.swap(at, to)
        spec homes = homes.swapped(at, to)
        proof keyed.exchanged(before, zip(columns, values), at, to, 1)
      }

      unplaced -= end - start
    }
  }

  proof counting.dealing_ends(given, homes, next, unplaced)
  proof top_is_kept(zip(old columns, old values), zip(columns, values), shift + digit_bits)
  prove every bucket in 0..bucket_count { is_cut(keys_of(columns), ends[bucket]) } by {
    bucket_ends_at_cut(given, columns, values, shift, bucket)
  }

  ends
}

// Finds each cell's position by counting the cells that go before it, which needs no branches.
simd fn sort_few(edit columns: [i32], edit values: [F64]) {
  require columns.size <= few, values.size == columns.size
  proved require are_cells(zip(columns, values))
  claim is_permutation(zip(columns, values), zip(old columns, old values))
  claim is_ordered(keys_of(columns))

  spec given = keys_of(columns)
  spec unsorted = zip(columns, values)
  spec places = counting.places(given)
  proof counting.places_are_in_order(given)

  var keys = [i32(0); few], unsorted_values = [0.0; few], equals = [u8(0); few]
  for at, column in columns {
    invariant every k in 0..at {
      keys[k] == given[k] and identical(unsorted_values[k], values[k])
    }

    keys[at] = column
    unsorted_values[at] = values[at]
  }

  for at, key in keys[..columns.size] {
    invariant every key_given in given {
      equals[min(below(given, key_given), few - 1)] == given[..at].count_of(key_given)
    }

    // Each cell so far is where a stable sort would put it.
    invariant every k in 0..at {
      identical((columns[places[k]], values[places[k]]), unsorted[k])
    }

    var rank = 0
    for k, other in keys[..columns.size] {
      invariant rank == given[..k].count(each => each < key)

      rank += Int(other < key)
    }

    prove rank == below(given, key)
    prove rank + equals[min(rank, few - 1)] == places[at]

    to = rank + Int(equals[rank])
    equals[rank] += 1
    columns[to] = key
    values[to] = unsorted_values[at]
  }

  proof counting.scattered(unsorted, places, zip(columns, values))
  proof counting.scattered_in_order(given, places, keys_of(columns))
}
