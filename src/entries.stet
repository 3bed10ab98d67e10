// Sorts matrix entries in place, by row and then by column. An entry is the items at one position
// of three arrays.
//
// It's a radix sort from the top digit down, so its time is linear whatever the order of the input,
// and however long a row is. Assembly uses it for rows that are too long to merge.
//
// It runs with assembly's large buffer on the stack, so it doesn't recurse or wait for threads.

part proofs/entries

import ./counting { below }
import ./keyed { triples }

const digit_bits = 8
const bucket_count = 1 << digit_bits

// Up to this many entries, comparing every pair in vectors is faster than another digit.
const few = 96

// Returns a number that orders places by row and then by column, if neither is negative.
pub inline fn place_key(row: i32, column: i32) -> Int { Int(row) * (1 << 32) + Int(column) }

pub spec fn keys_of(rows: [i32], columns: [i32]) -> [Int] {
  opaque

  claim result.size == min(rows.size, columns.size)
  claim every k in 0..result.size { result[k] == Int(rows[k]) * (1 << 32) + Int(columns[k]) }

  keyed.zip(rows, columns).map(place => Int(place.0) * (1 << 32) + Int(place.1))
}

pub spec fn is_ordered(keys: [Int]) -> Bool {
  every j in 0..keys.size {
    every i in 0..j { keys[i] <= keys[j] }
  }
}

pub spec fn are_places(entries: [keyed.Triple]) -> Bool {
  entries.all(entry => entry.0 >= 0 and entry.1.0 >= 0)
}

// Each pass over a bucket settles one more digit of a key, so no more than this are ever waiting.
const max_waiting = 64 / digit_bits * bucket_count

// Rows and columns mustn't be negative. Entries at the same place end up in no particular order.
pub fn sort(edit rows: [i32], edit columns: [i32], edit values: [F64]) {
  require columns.size == rows.size, values.size == rows.size
  proved require are_places(triples(rows, columns, values))
  claim is_permutation(triples(rows, columns, values), triples(old rows, old columns, old values))
  claim is_ordered(keys_of(rows, columns))

  var waiting = [(0, 0); max_waiting], count = 1
  waiting[0] = (0, rows.size)
  proof all_is_waiting(keys_of(rows, columns), waiting[..1])
  while count > 0 {
    invariant 0 <= count <= max_waiting and are_places(triples(rows, columns, values))
    invariant is_ordered_but_for(keys_of(rows, columns), waiting[..count])

    count -= 1
    (start, end) = waiting[count]
    spec before = triples(rows, columns, values)
    proof view_part(rows, columns, values, start, end)
    if end - start <= few {
      sort_few(edit rows[start..end], edit columns[start..end], edit values[start..end])
      proof view_part(rows, columns, values, start, end)
      proof part_is_shuffled(before, triples(rows, columns, values), waiting[..count], start, end)
      continue
    }

    varying = varying_bits(rows[start..end], columns[start..end])
    if varying == 0 {
      proof tops_agree(rows[start..end], columns[start..end], varying, 0)
      proof part_is_done(keys_of(rows, columns), waiting[..count], start, end)
      continue
    }

    shift = max(varying.bit_width() - digit_bits, 0)
    proof tops_agree(rows[start..end], columns[start..end], varying, shift + digit_bits)
    ends =
      distribute(edit rows[start..end], edit columns[start..end], edit values[start..end], shift)
    proof view_part(rows, columns, values, start, end)
    proof part_is_shuffled(before, triples(rows, columns, values), waiting[..count], start, end)

    var from = start
    for bucket, offset in ends {
      invariant 0 <= count <= max_waiting
        and from == start + if bucket == 0 { 0 } else { ends[bucket - 1] }
      invariant is_ordered_but_for(keys_of(rows, columns), waiting[..count] + [(from, end)])

      spec earlier = waiting[..count]
      proof part_is_cut(keys_of(rows, columns), earlier, start, from, start + offset, end)
      if start + offset - from > 1 {
        waiting[count] = (from, start + offset)
        count += 1
      }

      from = start + offset
    }

    proof part_is_done(keys_of(rows, columns), waiting[..count], end, end)
  }

  proof none_is_waiting(keys_of(rows, columns), waiting[..count])
}

// Returns the bits in which some two of the entries' keys differ.
simd fn varying_bits(rows: [i32], columns: [i32]) -> u64 {
  require rows.size > 0, columns.size == rows.size
  proved require every k in 0..rows.size { rows[k] >= 0 and columns[k] >= 0 }
  claim vary_only_in(rows, columns, result)

  var row_bits: i32 = 0, column_bits: i32 = 0
  for at, row in rows {
    invariant row_bits >= 0 and column_bits >= 0
    invariant every k in 0..at {
      is_within(rows[k], rows[0], row_bits) and is_within(columns[k], columns[0], column_bits)
    }

    row_bits |= row ^ rows[0]
    column_bits |= columns[at] ^ columns[0]
  }

  u64(place_key(row_bits, column_bits))
}

type Shift = Int where 0 <= it <= 64 - digit_bits

inline fn digit(row: i32, column: i32, shift: Shift) -> Int {
  (place_key(row, column) >> shift) & (bucket_count - 1)
}

// Puts the entries in order of one digit, and returns where each digit's bucket ends.
fn distribute(
  edit rows: [i32],
  edit columns: [i32],
  edit values: [F64],
  shift: Shift,
) -> [Int; bucket_count] {
  require columns.size == rows.size, values.size == rows.size
  proved require share_top(triples(rows, columns, values), shift + digit_bits)
  claim is_permutation(triples(rows, columns, values), triples(old rows, old columns, old values))
  claim every end in result { is_cut(keys_of(rows, columns), end) }
  claim result[bucket_count - 1] == rows.size
    and every k in 1..bucket_count { result[k - 1] <= result[k] }

  spec given = digits(rows, columns, shift)
  spec var homes = given
  var ends = [0; bucket_count], next = [0; bucket_count]
  for at, row in rows {
    invariant every home in 0..bucket_count { ends[home] == given[..at].count_of(home) }

    ends[digit(row, columns[at], shift)] += 1
  }

  prove below(given, 0) == 0 and below(given, bucket_count) == rows.size
  for bucket in 1..bucket_count {
    invariant every home in 0..bucket {
      next[home] == below(given, home) and ends[home] == below(given, home + 1)
    }

    invariant every home in bucket..bucket_count { ends[home] == given.count_of(home) }

    next[bucket] = ends[bucket - 1]
    ends[bucket] += ends[bucket - 1]
  }

  // Each swap sends one entry to its bucket for good. The entry that comes back is left for a later
  // round, since following it at once would make each swap wait for the one before.
  var unplaced = rows.size
  proof counting.dealing_starts(given, next)
  while unplaced > 0 {
    for bucket, end in ends {
      invariant homes == digits(rows, columns, shift)
        and counting.is_dealing(given, homes, next, unplaced)

      start = next[bucket]
      for at in start..end {
        invariant is_permutation(
          triples(rows, columns, values),
          triples(old rows, old columns, old values),
        )
        invariant homes == digits(rows, columns, shift) and next[bucket] <= at
        invariant counting.is_dealing(given, homes, next, unplaced - (at - start))

        spec before = triples(rows, columns, values)
        proof counting.dealing_goes_on(given, homes, next, unplaced - (at - start), bucket, at)
        home = digit(rows[at], columns[at], shift)
        to = next[home]
        prove home == homes[at]
        next[home] = to + 1
        rows.swap(at, to)
        columns.swap(at, to)
        values.swap(at, to)
        spec homes = homes.swapped(at, to)
        proof keyed.exchanged(before, triples(rows, columns, values), at, to, 1)
      }

      unplaced -= end - start
    }
  }

  proof counting.dealing_ends(given, homes, next, unplaced)
  proof top_is_kept(
    triples(old rows, old columns, old values),
    triples(rows, columns, values),
    shift + digit_bits,
  )
  prove every bucket in 0..bucket_count { is_cut(keys_of(rows, columns), ends[bucket]) } by {
    bucket_ends_at_cut(given, rows, columns, values, shift, bucket)
  }

  ends
}

// Finds each entry's position by counting the entries that go before it, which needs no branches.
simd fn sort_few(edit rows: [i32], edit columns: [i32], edit values: [F64]) {
  require rows.size <= few, columns.size == rows.size, values.size == rows.size
  proved require are_places(triples(rows, columns, values))
  claim is_permutation(triples(rows, columns, values), triples(old rows, old columns, old values))
  claim is_ordered(keys_of(rows, columns))

  spec given = keys_of(rows, columns)
  spec unsorted = triples(rows, columns, values)
  spec places = counting.places(given)
  proof counting.places_are_in_order(given)

  var keys = [0; few], unsorted_values = [0.0; few], ties = [u8(0); few]
  for at, row in rows {
    invariant every k in 0..at {
      keys[k] == given[k] and identical(unsorted_values[k], values[k])
    }

    keys[at] = place_key(row, columns[at])
    unsorted_values[at] = values[at]
  }

  prove every k in 0..given.size { below(given, given[k]) <= places[k] < few }
  for at, key in keys[..rows.size] {
    invariant every key_given in given {
      ties[min(below(given, key_given), few - 1)] == given[..at].count_of(key_given)
    }

    // Each entry so far is where a stable sort would put it.
    invariant every k in 0..at {
      identical((rows[places[k]], (columns[places[k]], values[places[k]])), unsorted[k])
    }

    var rank = 0
    for k, other in keys[..rows.size] {
      invariant rank == given[..k].count(each => each < key)

      rank += Int(other < key)
    }

    prove rank == below(given, key)
    prove rank + ties[min(rank, few - 1)] == places[at]

    to = rank + Int(ties[rank])
    ties[rank] += 1
    rows[to] = i32(key >> 32)
    columns[to] = i32.wrap(key)
    values[to] = unsorted_values[at]
  }

  proof counting.scattered(unsorted, places, triples(rows, columns, values))
  proof counting.scattered_in_order(given, places, keys_of(rows, columns))
}
