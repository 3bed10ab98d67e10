import random

type Column = i32 where it >= 0

// Sorts the columns, each with its first position as its value, and compares with std's sort.
fn expect_sorts(given: [Column]) {
  var columns = given.map(column => i32(column))
  var values = List.filled_by(given.size, at => F64(at))
  sort(edit columns, edit values)
  expect columns == given.map(column => i32(column)).sorted()

  origins = values.map(value => value.to_int() else panic("each value is a position"))
  expect origins.sorted() == List.filled_by(given.size, at => at)
  for at, origin in origins { expect given[origin] == columns[at] }
}

test "a few cells are sorted, and keep their values" (columns: List<Column>) {
  expect_sorts(columns)
}

// Each column has one draw in its high 15 bits, and another in its low 16.
test "many cells are sorted, whether they're crowded or spread out" {
  count = each(0, 1, few, few + 1, 3_000)
  (high, low) = (each(1, 3, 300, 1 << 15), each(1, 3, 300, 1 << 16))
  var rng = random.new(count + high + low)
  expect_sorts(List.filled_by(count, _ => Column((rng.below(high) << 16) + rng.below(low))))
}

test "cells are sorted when there are several levels of buckets" {
  var rng = random.new(1)
  expect_sorts(List.filled_by(131_171, _ => Column((rng.below(999) << 16) + rng.below(99))))
}

test "columns that need every digit are sorted" {
  expect_sorts(List<Column>.filled(2 * few, 0) + List.filled_by(31, bit => Column(1 << bit)))
}
