// Turns unordered entries into compressed rows, inside the arrays that hold them.

part proofs/assembly

import parallel
import ./blocks { max_blocks }
import ./compressed { is_row }
import ./compression
import ./keyed { Triple, triples, under }
import ./problem { Entry, Problem, expect_at_least, expect_size }

// Assembles a square matrix, and returns how many coefficients it has. Entry `k` is `values[k]` at
// `rows[k]` and `columns[k]`. `row_starts` needs one more item than the matrix has rows.
//
// Afterward row `r` is at `row_starts[r]..row_starts[r + 1]` of `columns` and `values`. `rows`, and
// the items past the last row, are left as scratch.
export fn assemble(
  edit rows: [i32],
  edit columns: [i32],
  edit values: [F64],
  edit row_starts: [Int],
) -> Int fails Problem {
  spec given = triples(old rows, old columns, old values)

  claim if succeeds {
    has_ordered_rows(row_starts, columns) and row_starts.last() == result
  }

  // No entry is lost: its row has its column.
  claim if succeeds {
    every entry in given { keyed.piece(columns, row_starts, entry.0 + 1).has(entry.1.0) }
  }

  // Nothing is made up or counted twice: each coefficient is the sum of the entries at its place.
  claim if succeeds { has_sums(given, row_starts, columns, values) }

  claim succeeds == are_valid(old rows, old columns, old values, row_starts.size - 1)
  claim if fails {
    rows == old rows
      and columns == old columns
      and identical(values, old values)
      and row_starts == old row_starts
  }

  check_entries(rows, columns, values, row_starts.size)
  count = compression.compress(edit rows, edit columns, edit values, 0, edit row_starts[1..])
  spec lengths = row_starts[1..]
  row_starts[0] = 0
  for row in 1..row_starts.size { row_starts[row] += row_starts[row - 1] }

  proof rows_are_found(given, lengths, row_starts, columns, values, count)
  proof rows_keep_rules(given, row_starts, columns, values)
  count
}

// The rows follow one another from the start of `columns`, and each lists its columns in increasing
// order, once each. They're all inside the matrix.
spec fn has_ordered_rows(row_starts: [Int], columns: [i32]) -> Bool {
  row_starts.size > 0 and row_starts[0] == 0 and every row in 0..row_starts.size - 1 {
    is_increasing(columns, row_starts[row], row_starts[row + 1])
      and every k in row_starts[row]..row_starts[row + 1] { 0 <= columns[k] < row_starts.size - 1 }
  }
}

spec fn is_increasing(columns: [i32], start: Int, end: Int) -> Bool {
  0 <= start <= end <= columns.size and every k in start + 1..end { columns[k - 1] < columns[k] }
}

spec fn has_sums(entries: [Triple], row_starts: [Int], columns: [i32], values: [F64]) -> Bool {
  every row in 0..row_starts.size - 1 {
    every k in row_starts[row]..row_starts[row + 1] {
      0 <= k < min(columns.size, values.size)
        and compressed.is_sum(values[k], under(under(entries, row), columns[k]))
    }
  }
}

spec fn are_valid(rows: [i32], columns: [i32], values: [F64], size: Int) -> Bool {
  size >= 0 and columns.size == rows.size and values.size == rows.size and every k in 0..rows.size {
    0 <= rows[k] < size and 0 <= columns[k] < size and values[k].is_finite()
  }
}

fn check_entries(rows: [i32], columns: [i32], values: [F64], start_count: Size) fails Problem {
  claim succeeds == are_valid(rows, columns, values, start_count - 1)
  claim never panics

  expect_size(:columns, columns.size, rows.size)
  expect_size(:values, values.size, rows.size)
  expect_at_least(:row_starts, start_count, 1)

  if are_all_sound(rows, columns, values, start_count - 1) { return }

  for position, row in rows {
    entry = Entry { position, row, column: columns[position], value: values[position] }
    entry.check(start_count - 1)
  }
}

// Checks the entries on all threads, without saying which is at fault. It only has to be right when
// it returns true.
fn are_all_sound(rows: [i32], columns: [i32], values: [F64], size: Size) -> Bool {
  require columns.size == rows.size, values.size == rows.size
  claim if result { are_valid(rows, columns, values, size) }

  block_size = max(rows.size.ceil_div(max_blocks), 1 << 16)
  count = rows.size.ceil_div(block_size)
  var is_sound = [true; max_blocks]
  parallel.each_index(count, k => {
    is_sound[k] =
      are_sound(rows, columns, values, size, k * block_size, min((k + 1) * block_size, rows.size))
  })

  var checked = 0
  for k in 0..count {
    invariant checked == min(k * block_size, rows.size)
    invariant every at in 0..checked { is_valid(rows[at], columns[at], values[at], size) }

    if not is_sound[k] { return false }
    checked = min((k + 1) * block_size, rows.size)
  }

  checked == rows.size
}

spec fn is_valid(row: i32, column: i32, value: F64, size: Int) -> Bool {
  0 <= row < size and 0 <= column < size and value.is_finite()
}

simd fn are_sound(
  rows: [i32],
  columns: [i32],
  values: [F64],
  size: Size,
  start: Size,
  end: Size,
) -> Bool {
  require columns.size == rows.size, values.size == rows.size, end <= rows.size
  claim if result {
    every at in start..end { is_valid(rows[at], columns[at], values[at], size) }
  }

  var faults = 0
  for at in start..end {
    is_inside = (0 <= rows[at]) & (rows[at] < size) & (0 <= columns[at]) & (columns[at] < size)
    faults += Int(not (is_inside & values[at].is_finite()))
  }

  faults == 0
}
