// Sorts matrix entries in place, by row and then by column. An entry is the items at one position
// of three arrays.
//
// It's a radix sort from the top digit down, so its time is linear whatever the order of the input,
// and however long a row is.

import parallel

const digit_bits = 8
const bucket_count = 1 << digit_bits

// Up to this many entries, comparing every pair in vectors is faster than another digit.
const few = 96

// Fewer entries than this aren't worth sharing with another thread.
const min_shared = 1 << 16

// Returns a number that orders places by row and then by column, if neither is negative.
pub inline fn place_key(row: i32, column: i32) -> Int { Int(row) * (1 << 32) + Int(column) }

// Rows and columns mustn't be negative. Entries at the same place end up in no particular order.
// Each level of the recursion settles one more digit of a key, so it's shallow for any input.
pub fn sort(edit rows: [i32], edit columns: [i32], edit values: [F64]) {
  require columns.size == rows.size, values.size == rows.size

  if rows.size <= few { return sort_few(edit rows, edit columns, edit values) }

  varying = varying_bits(rows, columns)
  if varying == 0 { return }

  shift = max(varying.bit_width() - digit_bits, 0)
  ends = distribute(edit rows, edit columns, edit values, shift)
  sort_buckets(0, ends, edit rows, edit columns, edit values)
}

// Sorts each bucket that the arrays hold. Bucket `k` ends at `ends[k] - offset`.
fn sort_buckets(
  offset: Int,
  ends: [Int],
  edit rows: [i32],
  edit columns: [i32],
  edit values: [F64],
) {
  if rows.size >= min_shared and ends.size > 1 {
    half = ends.size / 2
    cut = ends[half - 1] - offset
    rows.edit_split(cut, (edit low_rows, edit high_rows) => {
      columns.edit_split(cut, (edit low_columns, edit high_columns) => {
        values.edit_split(cut, (edit low_values, edit high_values) => {
          _ = parallel.both_complete(
            () => sort_buckets(
              offset,
              ends[..half],
              edit low_rows,
              edit low_columns,
              edit low_values,
            ),
            () => sort_buckets(
              offset + cut,
              ends[half..],
              edit high_rows,
              edit high_columns,
              edit high_values,
            ),
          )
        })
      })
    })

    return
  }

  var start = 0
  for end_with_offset in ends {
    end = end_with_offset - offset
    if end - start > 1 {
      sort(edit rows[start..end], edit columns[start..end], edit values[start..end])
    }

    start = end
  }
}

// Returns the bits in which some two of the entries' keys differ.
simd fn varying_bits(rows: [i32], columns: [i32]) -> u64 {
  require rows.size > 0, columns.size == rows.size

  var row_bits: i32 = 0, column_bits: i32 = 0
  for at, row in rows {
    row_bits |= row ^ rows[0]
    column_bits |= columns[at] ^ columns[0]
  }

  u64(place_key(row_bits, column_bits))
}

type Shift = Int where 0 <= it <= 64 - digit_bits

inline fn digit(row: i32, column: i32, shift: Shift) -> Int {
  (place_key(row, column) >> shift) & (bucket_count - 1)
}

// Puts the entries in order of one digit, and returns where each digit's bucket ends.
fn distribute(
  edit rows: [i32],
  edit columns: [i32],
  edit values: [F64],
  shift: Shift,
) -> [Int; bucket_count] {
  require columns.size == rows.size, values.size == rows.size

  var ends = [0; bucket_count], next = [0; bucket_count]
  for at, row in rows { ends[digit(row, columns[at], shift)] += 1 }
  for bucket in 1..bucket_count {
    next[bucket] = ends[bucket - 1]
    ends[bucket] += ends[bucket - 1]
  }

  // Each swap sends one entry to its bucket for good. The entry that comes back is left for a later
  // round, since following it at once would make each swap wait for the one before.
  var unplaced = rows.size
  while unplaced > 0 {
    for bucket, end in ends {
      start = next[bucket]
      for at in start..end {
        home = digit(rows[at], columns[at], shift)
        to = next[home]
        next[home] = to + 1
        rows.swap(at, to)
        columns.swap(at, to)
        values.swap(at, to)
      }

      unplaced -= end - start
    }
  }

  ends
}

// Finds each entry's position by counting the entries that go before it, which needs no branches.
simd fn sort_few(edit rows: [i32], edit columns: [i32], edit values: [F64]) {
  require rows.size <= few, columns.size == rows.size, values.size == rows.size

  var keys = [0; few], unsorted_values = [0.0; few], ties = [u8(0); few]
  for at, row in rows {
    keys[at] = place_key(row, columns[at])
    unsorted_values[at] = values[at]
  }

  for at, key in keys[..rows.size] {
    var rank = 0
    for other in keys[..rows.size] { rank += Int(other < key) }

    to = rank + Int(ties[rank])
    ties[rank] += 1
    rows[to] = i32(key >> 32)
    columns[to] = i32.wrap(key)
    values[to] = unsorted_values[at]
  }
}
