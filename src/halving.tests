import random

// Halves the rows, each with its first position as its column and its value.
fn expect_halved(given: [i32], pivot: i32) {
  var rows = copy given, columns = List.filled_by(given.size, at => i32(at))
  var values = columns.map(origin => F64(origin))
  cut = halve(edit rows, edit columns, edit values, pivot)

  expect rows[..cut].all(row => row < pivot) and rows[cut..].all(row => row >= pivot)
  expect columns.sorted() == List.filled_by(given.size, at => i32(at))
  expect rows == columns.map(origin => given[origin])
  expect values == columns.map(origin => F64(origin))
}

test "a few entries are halved" (rows: List<i32>, pivot: i32) { expect_halved(rows, pivot) }

test "many entries are halved, whether they're in order, reversed or in no order" (seed: u32) {
  var rng = random.new(seed)
  (slope, noise) = (rng.between(-1, 1), [1, 100, 10_000][rng.below(3)])
  rows = List.filled_by(rng.between(1, 4_000), at => i32(slope * at + rng.below(noise)))
  expect_halved(rows, rows[rng.below(rows.size)])
}

test "the middle row has about half of the entries below it, and stays in its range" {
  rows = List.filled_by(10_000, at => i32((at % 100) * (at % 100)))
  expect 48 * 48 <= middle_row(rows, 1, 9_999) <= 51 * 51
  expect middle_row(rows, 1, 5) == 5 and middle_row(rows, 9_000, 9_999) == 9_000
}
