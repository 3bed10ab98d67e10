part of sorting

// The columns as Ints, which is how the lemmas on counting take them.
spec fn keys_of(columns: [i32]) -> [Int] {
  opaque

  claim result.size == columns.size and every k in 0..result.size { result[k] == columns[k] }

  columns.map(column => Int(column))
}

spec fn is_ordered(keys: [Int]) -> Bool {
  every j in 0..keys.size {
    every i in 0..j { keys[i] <= keys[j] }
  }
}

// No key before `at` is greater than one from there on.
spec fn is_cut(keys: [Int], at: Int) -> Bool {
  0 <= at <= keys.size and every i in 0..at {
    every j in at..keys.size { keys[i] <= keys[j] }
  }
}

// The ranges that are waiting follow one another, and two keys that are out of order share one.
spec fn is_ordered_but_for(keys: [Int], waiting: [(Int, Int)]) -> Bool {
  opaque

  (every range in waiting { 0 <= range.0 <= range.1 <= keys.size })
    and (every later in 0..waiting.size {
      every k in 0..later { waiting[k].1 <= waiting[later].0 }
    })
    and every j in 0..keys.size {
      every i in 0..j { keys[i] <= keys[j] or share_range(waiting, i, j) }
    }
}

spec fn share_range(waiting: [(Int, Int)], i: Int, j: Int) -> Bool {
  opaque

  any range in waiting { range.0 <= i and j < range.1 }
}

proof fn none_is_waiting(keys: [Int], waiting: [(Int, Int)]) {
  require waiting.size == 0, is_ordered_but_for(keys, waiting)
  claim is_ordered(keys)
}

// Says the same of the last range apart from the others.
spec fn is_ordered_around(keys: [Int], waiting: [(Int, Int)], start: Int, end: Int) -> Bool {
  0 <= start <= end <= keys.size
    and (every range in waiting { 0 <= range.0 <= range.1 <= start })
    and (every later in 0..waiting.size {
      every k in 0..later { waiting[k].1 <= waiting[later].0 }
    })
    and every j in 0..keys.size {
      every i in 0..j {
        keys[i] <= keys[j] or (j < start and share_range(waiting, i, j)) or (start <= i and j < end)
      }
    }
}

proof fn last_is_apart(keys: [Int], waiting: [(Int, Int)], start: Int, end: Int) {
  claim is_ordered_but_for(keys, waiting + [(start, end)])
    == is_ordered_around(keys, waiting, start, end)
}

proof fn part_is_done(keys: [Int], waiting: [(Int, Int)], start: Int, end: Int) {
  require 0 <= start <= end <= keys.size
  require is_ordered_but_for(keys, waiting + [(start, end)]), is_ordered(keys[start..end])
  claim is_ordered_but_for(keys, waiting)
}

proof fn part_is_cut(keys: [Int], waiting: [(Int, Int)], start: Int, from: Int, at: Int, end: Int) {
  require 0 <= start <= from <= at <= end <= keys.size
  require is_ordered_but_for(keys, waiting + [(from, end)]), is_cut(keys[start..end], at - start)
  claim is_ordered_but_for(keys, waiting + [(from, at)] + [(at, end)])
  claim if at - from <= 1 { is_ordered_but_for(keys, waiting + [(at, end)]) }
}

spec fn keys_in(cells: [Cell]) -> [Int] {
  opaque

  claim result.size == cells.size and every k in 0..result.size { result[k] == cells[k].0 }

  cells.map(cell => Int(cell.0))
}

proof fn view_part(columns: [i32], values: [F64], start: Int, end: Int) {
  require values.size == columns.size
  claim keys_of(columns) == keys_in(zip(columns, values))
  claim if 0 <= start <= end <= columns.size {
    keys_of(columns)[start..end] == keys_of(columns[start..end])
      and identical(zip(columns, values)[start..end], zip(columns[start..end], values[start..end]))
  }
}

proof fn part_is_shuffled(
  before: [Cell],
  after: [Cell],
  waiting: [(Int, Int)],
  start: Int,
  end: Int,
) {
  require 0 <= start <= end <= before.size, after.size == before.size, are_cells(before)
  require every k in 0..before.size { start <= k < end or identical(after[k], before[k]) }
  require is_permutation(after[start..end], before[start..end])
  require is_ordered_but_for(keys_in(before), waiting + [(start, end)])
  claim is_permutation(after, before) and are_cells(after)
  claim is_ordered_but_for(keys_in(after), waiting + [(start, end)])

  last_is_apart(keys_in(before), waiting, start, end)
}

// The two numbers differ only in these bits.
spec fn is_within(one: i32, other: i32, bits: i32) -> Bool {
  opaque

  (one ^ other) & ~bits == 0
}

spec fn vary_only_in(columns: [i32], bits: u32) -> Bool {
  every column in columns { is_within(column, columns[0], i32.wrap(bits)) }
}

// What's left of a key without its lowest bits.
spec fn top(key: Int, dropped: Int) -> Int {
  opaque

  if 0 <= dropped < 64 { key >> dropped } else { 0 }
}

spec fn share_top(cells: [Cell], dropped: Int) -> Bool {
  are_cells(cells) and every cell in cells { top(cell.0, dropped) == top(cells[0].0, dropped) }
}

proof fn one_top_agrees(column: i32, first: i32, bits: u32, dropped: Int) {
  require column >= 0, first >= 0, bits.bit_width() <= dropped
  require is_within(column, first, i32.wrap(bits))
  claim top(column, dropped) == top(first, dropped)

  if dropped < 64 {
    prove u64(column) >> dropped == u64(first) >> dropped by bits
  }
}

proof fn tops_agree(columns: [i32], bits: u32, dropped: Int) {
  require every column in columns { column >= 0 }
  require vary_only_in(columns, bits), bits.bit_width() <= dropped
  claim every k in 0..columns.size { top(columns[k], dropped) == top(columns[0], dropped) } by {
    one_top_agrees(columns[k], columns[0], bits, dropped)
  }

  claim if dropped == 0 { is_ordered(keys_of(columns)) }
}

proof fn top_is_kept(before: [Cell], after: [Cell], dropped: Int) {
  require share_top(before, dropped), is_permutation(after, before)
  claim share_top(after, dropped)
}

spec fn digit_of(column: i32, shift: Shift) -> Int {
  opaque

  claim 0 <= result < bucket_count

  digit(column, shift)
}

spec fn digits(columns: [i32], shift: Shift) -> [Int] {
  opaque

  claim result.size == columns.size
  claim every k in 0..result.size { result[k] == digit_of(columns[k], shift) }

  columns.map(column => digit_of(column, shift))
}

proof fn digit_decides(column: i32, other: i32, shift: Shift) {
  require column >= 0, other >= 0
  require top(column, shift + digit_bits) == top(other, shift + digit_bits)
  require digit_of(column, shift) < digit_of(other, shift)
  claim column <= other
}

proof fn bucket_ends_at_cut(
  given: [Int],
  columns: [i32],
  values: [F64],
  shift: Shift,
  bucket: Int,
) {
  require values.size == columns.size, given.size == columns.size
  require share_top(zip(columns, values), shift + digit_bits)
  require counting.is_dealt(given, digits(columns, shift))
  claim is_cut(keys_of(columns), below(given, bucket + 1))

  (keys, homes, end) = (keys_of(columns), digits(columns, shift), below(given, bucket + 1))
  prove every i in 0..end {
    every j in end..keys.size { keys[i] <= keys[j] }
  } by {
    digit_decides(columns[i], columns[j], shift)
  }
}
