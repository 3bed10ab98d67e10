// Sorts matrix entries in place, by row and then by column. An entry is the items at one position
// of three arrays.
//
// It's a radix sort from the top digit down, so its time is linear whatever the order of the input,
// and however long a row is. Assembly uses it for rows that are too long to merge.
//
// It runs with assembly's large buffer on the stack, so it doesn't recurse or wait for threads.

const digit_bits = 8
const bucket_count = 1 << digit_bits

// Up to this many entries, comparing every pair in vectors is faster than another digit.
const few = 96

// Returns a number that orders places by row and then by column, if neither is negative.
pub inline fn place_key(row: i32, column: i32) -> Int { Int(row) * (1 << 32) + Int(column) }

// Each pass over a bucket settles one more digit of a key, so no more than this are ever waiting.
const max_waiting = 64 / digit_bits * bucket_count

// Rows and columns mustn't be negative. Entries at the same place end up in no particular order.
pub fn sort(edit rows: [i32], edit columns: [i32], edit values: [F64]) {
  require columns.size == rows.size, values.size == rows.size

  var waiting = [(0, 0); max_waiting], count = 1
  waiting[0] = (0, rows.size)
  while count > 0 {
    count -= 1
    (start, end) = waiting[count]
    if end - start <= few {
      sort_few(edit rows[start..end], edit columns[start..end], edit values[start..end])
      continue
    }

    varying = varying_bits(rows[start..end], columns[start..end])
    if varying == 0 { continue }

    shift = max(varying.bit_width() - digit_bits, 0)
    ends =
      distribute(edit rows[start..end], edit columns[start..end], edit values[start..end], shift)
    var from = start
    for offset in ends {
      if start + offset - from > 1 {
        waiting[count] = (from, start + offset)
        count += 1
      }

      from = start + offset
    }
  }
}

// Returns the bits in which some two of the entries' keys differ.
simd fn varying_bits(rows: [i32], columns: [i32]) -> u64 {
  require rows.size > 0, columns.size == rows.size

  var row_bits: i32 = 0, column_bits: i32 = 0
  for at, row in rows {
    row_bits |= row ^ rows[0]
    column_bits |= columns[at] ^ columns[0]
  }

  u64(place_key(row_bits, column_bits))
}

type Shift = Int where 0 <= it <= 64 - digit_bits

inline fn digit(row: i32, column: i32, shift: Shift) -> Int {
  (place_key(row, column) >> shift) & (bucket_count - 1)
}

// Puts the entries in order of one digit, and returns where each digit's bucket ends.
fn distribute(
  edit rows: [i32],
  edit columns: [i32],
  edit values: [F64],
  shift: Shift,
) -> [Int; bucket_count] {
  require columns.size == rows.size, values.size == rows.size

  var ends = [0; bucket_count], next = [0; bucket_count]
  for at, row in rows { ends[digit(row, columns[at], shift)] += 1 }
  for bucket in 1..bucket_count {
    next[bucket] = ends[bucket - 1]
    ends[bucket] += ends[bucket - 1]
  }

  // Each swap sends one entry to its bucket for good. The entry that comes back is left for a later
  // round, since following it at once would make each swap wait for the one before.
  var unplaced = rows.size
  while unplaced > 0 {
    for bucket, end in ends {
      start = next[bucket]
      for at in start..end {
        home = digit(rows[at], columns[at], shift)
        to = next[home]
        next[home] = to + 1
        rows.swap(at, to)
        columns.swap(at, to)
        values.swap(at, to)
      }

      unplaced -= end - start
    }
  }

  ends
}

// Finds each entry's position by counting the entries that go before it, which needs no branches.
simd fn sort_few(edit rows: [i32], edit columns: [i32], edit values: [F64]) {
  require rows.size <= few, columns.size == rows.size, values.size == rows.size

  var keys = [0; few], unsorted_values = [0.0; few], ties = [u8(0); few]
  for at, row in rows {
    keys[at] = place_key(row, columns[at])
    unsorted_values[at] = values[at]
  }

  for at, key in keys[..rows.size] {
    var rank = 0
    for other in keys[..rows.size] { rank += Int(other < key) }

    to = rank + Int(ties[rank])
    ties[rank] += 1
    rows[to] = i32(key >> 32)
    columns[to] = i32.wrap(key)
    values[to] = unsorted_values[at]
  }
}
