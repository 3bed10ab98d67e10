import math
import random

data Triplet { row: Int, column: i32, value: F64 }

// The plain version: std's sort, and std's exact sum of each run. It gives each sum's bits.
fn plainly_compressed(triplets: [Triplet]) -> List<(Int, i32, u64)> {
  triplets
    .sorted_by(triplet => (triplet.row, triplet.column))
    .chunks_by(triplet => (triplet.row, triplet.column))
    .map(run => (run[0].row, run[0].column, (math.exact_sum(run.map(t => t.value)) + 0.0).bits()))
}

// Compresses the triplets in both ways. Their rows are below `height`.
fn expect_as_plain(height: Int, triplets: [Triplet], with_tiny_buffer: Bool = false) {
  first_row = 1_000
  var rows = triplets.map(triplet => i32(first_row + triplet.row))
  var columns = triplets.map(triplet => triplet.column)
  var values = triplets.map(triplet => triplet.value), lengths = List.filled(height, -7)
  count = if with_tiny_buffer {
    compress_with<8>(edit rows, edit columns, edit values, first_row, edit lengths)
  } else {
    compress(edit rows, edit columns, edit values, first_row, edit lengths)
  }

  var found = List<(Int, i32, u64)>()
  for row, length in lengths {
    for k in found.size..found.size + length { found.push((row, columns[k], values[k].bits())) }
  }

  expect found.size == count and found == plainly_compressed(triplets)
}

// The values' exponents are up to `spread` from 0.
fn scattered(
  edit rng: random.Rng,
  count: Int,
  height: Int,
  width: Int,
  spread: Int,
) -> List<Triplet> {
  List.filled_by(count, _ => Triplet {
    row: rng.below(height),
    column: i32(rng.below(width)),
    value: rng.normal().ldexp(rng.between(-spread, spread)),
  })
}

test "entries of any shape are compressed as the plain version does it" (seed: u32) {
  var rng = random.new(seed)
  height = [1, 2, 30, 700][rng.below(4)]
  width = [1, 5, 300, 1 << 31][rng.below(4)]
  triplets = scattered(edit rng, rng.below(1_200), height, width, [0, 20, 1_000][rng.below(3)])
  expect_as_plain(height, triplets, with_tiny_buffer: rng.below(2) == 0)
}

test "a row may be just short enough to merge, just too long, or longer than the buffer" {
  count = each(max_row_entries, max_row_entries + 1, large_buffer + 1)
  var rng = random.new(count)
  long_row = scattered(edit rng, count, 1, each(3, 1 << 31), 20).map(t => Triplet { ..t, row: 2 })
  var triplets = long_row + scattered(edit rng, 20, 2, 3, 20)
  triplets.push(Triplet { row: 4, column: 0, value: 1.0 })
  expect_as_plain(5, triplets)
}

test "sums that overflow on the way, or are of zeros, are exact too" {
  huge = F64.max_value()
  terms: List<F64> = each([huge, huge, -huge].list(), [-huge, -huge], [-0.0], [-0.0, -0.0])
  expect_as_plain(1, terms.map(value => Triplet { row: 0, column: 0, value }))
}

test "entries are compressed when threads share them" {
  set_time_limit(120s)

  // The last has few duplicates, so its second half has only a short way to move down.
  (height, width) = each((3_000, 5), (2, 9), (3_000, 3_000))
  var rng = random.new(height + width)
  expect_as_plain(height, scattered(edit rng, 2 * min_shared + 999, height, width, 3))
}

test "items are moved down over a gap that's shorter or longer than they are" {
  (gap, count) = each((0, 5), (3, 10), (min_shared, 0), (min_shared, 7), (min_shared, 150_000))
  var items = List.filled_by(gap + count, at => at - gap)
  move_down(edit items, gap)
  expect items[..count] == List.filled_by(count, at => at)[..]
}
