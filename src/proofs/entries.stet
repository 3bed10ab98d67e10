part of entries

// No key before `at` is greater than one from there on.
spec fn is_cut(keys: [Int], at: Int) -> Bool {
  0 <= at <= keys.size and every i in 0..at {
    every j in at..keys.size { keys[i] <= keys[j] }
  }
}

// The ranges that are waiting follow one another, and two keys that are out of order share one.
spec fn is_ordered_but_for(keys: [Int], waiting: [(Int, Int)]) -> Bool {
  opaque

  (every range in waiting { 0 <= range.0 <= range.1 <= keys.size })
    and (every later in 0..waiting.size {
      every k in 0..later { waiting[k].1 <= waiting[later].0 }
    })
    and every j in 0..keys.size {
      every i in 0..j { keys[i] <= keys[j] or share_range(waiting, i, j) }
    }
}

spec fn share_range(waiting: [(Int, Int)], i: Int, j: Int) -> Bool {
  opaque

  any range in waiting { range.0 <= i and j < range.1 }
}

proof fn all_is_waiting(keys: [Int], waiting: [(Int, Int)]) {
  require waiting.size == 1, waiting[0] == (0, keys.size)
  claim is_ordered_but_for(keys, waiting)
}

proof fn none_is_waiting(keys: [Int], waiting: [(Int, Int)]) {
  require waiting.size == 0, is_ordered_but_for(keys, waiting)
  claim is_ordered(keys)
}

// Says the same of the last range apart from the others.
spec fn is_ordered_around(keys: [Int], waiting: [(Int, Int)], start: Int, end: Int) -> Bool {
  0 <= start <= end <= keys.size
    and (every range in waiting { 0 <= range.0 <= range.1 <= start })
    and (every later in 0..waiting.size {
      every k in 0..later { waiting[k].1 <= waiting[later].0 }
    })
    and every j in 0..keys.size {
      every i in 0..j {
        keys[i] <= keys[j] or (j < start and share_range(waiting, i, j)) or (start <= i and j < end)
      }
    }
}

proof fn last_is_apart(keys: [Int], waiting: [(Int, Int)], start: Int, end: Int) {
  claim is_ordered_but_for(keys, waiting + [(start, end)])
    == is_ordered_around(keys, waiting, start, end)
}

proof fn part_is_done(keys: [Int], waiting: [(Int, Int)], start: Int, end: Int) {
  require 0 <= start <= end <= keys.size
  require is_ordered_but_for(keys, waiting + [(start, end)]), is_ordered(keys[start..end])
  claim is_ordered_but_for(keys, waiting)
}

proof fn part_is_cut(keys: [Int], waiting: [(Int, Int)], start: Int, from: Int, at: Int, end: Int) {
  require 0 <= start <= from <= at <= end <= keys.size
  require is_ordered_but_for(keys, waiting + [(from, end)]), is_cut(keys[start..end], at - start)
  claim is_ordered_but_for(keys, waiting + [(from, at)] + [(at, end)])
  claim if at - from <= 1 { is_ordered_but_for(keys, waiting + [(at, end)]) }
}

spec fn key_of(entry: keyed.Triple) -> Int { Int(entry.0) * (1 << 32) + Int(entry.1.0) }

spec fn keys_in(entries: [keyed.Triple]) -> [Int] {
  opaque

  claim result.size == entries.size
    and every k in 0..result.size { result[k] == key_of(entries[k]) }

  entries.map(entry => key_of(entry))
}

proof fn view_part(rows: [i32], columns: [i32], values: [F64], start: Int, end: Int) {
  require columns.size == rows.size, values.size == rows.size
  claim keys_of(rows, columns) == keys_in(triples(rows, columns, values))
  claim if 0 <= start <= end <= rows.size {
    keys_of(rows, columns)[start..end] == keys_of(rows[start..end], columns[start..end])
      and identical(
        triples(rows, columns, values)[start..end],
        triples(rows[start..end], columns[start..end], values[start..end]),
      )
  }
}

proof fn part_is_shuffled(
  before: [keyed.Triple],
  after: [keyed.Triple],
  waiting: [(Int, Int)],
  start: Int,
  end: Int,
) {
  require 0 <= start <= end <= before.size, after.size == before.size, are_places(before)
  require every k in 0..before.size { start <= k < end or identical(after[k], before[k]) }
  require is_permutation(after[start..end], before[start..end])
  require is_ordered_but_for(keys_in(before), waiting + [(start, end)])
  claim is_permutation(after, before) and are_places(after)
  claim is_ordered_but_for(keys_in(after), waiting + [(start, end)])

  prove is_permutation(after, before) by {
    prove identical(after, before[..start] + after[start..end] + before[end..])
  }

  last_is_apart(keys_in(before), waiting, start, end)
}

// The two numbers differ only in these bits.
spec fn is_within(one: i32, other: i32, bits: i32) -> Bool {
  opaque

  (one ^ other) & ~bits == 0
}

spec fn vary_only_in(rows: [i32], columns: [i32], bits: u64) -> Bool {
  every k in 0..min(rows.size, columns.size) {
    is_within(rows[k], rows[0], i32.wrap(bits >> 32))
      and is_within(columns[k], columns[0], i32.wrap(bits))
  }
}

// What's left of a key without its lowest bits.
spec fn top(key: Int, dropped: Int) -> Int {
  opaque

  if 0 <= dropped < 64 { key >> dropped } else { 0 }
}

spec fn share_top(entries: [keyed.Triple], dropped: Int) -> Bool {
  are_places(entries) and every entry in entries {
    top(key_of(entry), dropped) == top(key_of(entries[0]), dropped)
  }
}

proof fn one_top_agrees(
  row: i32,
  column: i32,
  first_row: i32,
  first_column: i32,
  bits: u64,
  dropped: Int,
) {
  require row >= 0, column >= 0, first_row >= 0, first_column >= 0, bits.bit_width() <= dropped
  require is_within(row, first_row, i32.wrap(bits >> 32)),
    is_within(column, first_column, i32.wrap(bits))
  claim top(place_key(row, column), dropped) == top(place_key(first_row, first_column), dropped)

  (key, first) = (u64(place_key(row, column)), u64(place_key(first_row, first_column)))
  if dropped < 64 { prove key >> dropped == first >> dropped by bits }
}

proof fn tops_agree(rows: [i32], columns: [i32], bits: u64, dropped: Int) {
  require columns.size == rows.size, every k in 0..rows.size { rows[k] >= 0 and columns[k] >= 0 }
  require vary_only_in(rows, columns, bits), bits.bit_width() <= dropped
  claim every k in 0..rows.size {
    top(place_key(rows[k], columns[k]), dropped) == top(place_key(rows[0], columns[0]), dropped)
  } by {
    one_top_agrees(rows[k], columns[k], rows[0], columns[0], bits, dropped)
  }

  claim if dropped == 0 { is_ordered(keys_of(rows, columns)) }
}

proof fn top_is_kept(before: [keyed.Triple], after: [keyed.Triple], dropped: Int) {
  require share_top(before, dropped), is_permutation(after, before)
  claim share_top(after, dropped)
}

spec fn digit_of(row: i32, column: i32, shift: Shift) -> Int {
  opaque

  claim 0 <= result < bucket_count

  digit(row, column, shift)
}

spec fn digits(rows: [i32], columns: [i32], shift: Shift) -> [Int] {
  opaque

  claim result.size == min(rows.size, columns.size)
  claim every k in 0..result.size { result[k] == digit_of(rows[k], columns[k], shift) }

  keyed.zip(rows, columns).map(place => digit_of(place.0, place.1, shift))
}

proof fn digit_decides(row: i32, column: i32, other_row: i32, other_column: i32, shift: Shift) {
  spec key = place_key(row, column)
  spec other = place_key(other_row, other_column)

  require row >= 0, column >= 0, other_row >= 0, other_column >= 0
  require top(key, shift + digit_bits) == top(other, shift + digit_bits)
  require digit_of(row, column, shift) < digit_of(other_row, other_column, shift)

  claim key <= other
}

proof fn bucket_ends_at_cut(
  given: [Int],
  rows: [i32],
  columns: [i32],
  values: [F64],
  shift: Shift,
  bucket: Int,
) {
  require columns.size == rows.size, values.size == rows.size, given.size == rows.size
  require share_top(triples(rows, columns, values), shift + digit_bits)
  require counting.is_dealt(given, digits(rows, columns, shift))
  claim is_cut(keys_of(rows, columns), below(given, bucket + 1))

  (keys, homes, end) =
    (keys_of(rows, columns), digits(rows, columns, shift), below(given, bucket + 1))
  prove every i in 0..end {
    every j in end..keys.size { keys[i] <= keys[j] }
  } by {
    digit_decides(rows[i], columns[i], rows[j], columns[j], shift)
  }
}
