// Turns unordered entries into compressed rows, inside the arrays that hold them.

import ./entries
import ./exact
import ./problem { Entry, Problem, expect_at_least, expect_size }

// Assembles a square matrix, and returns how many coefficients it has. Entry `k` is `values[k]` at
// `rows[k]` and `columns[k]`. `row_starts` needs one more item than the matrix has rows.
//
// Afterward row `r` is at `row_starts[r]..row_starts[r + 1]` of `columns` and `values`. `rows`, and
// the items past the last row, are left as scratch.
export fn assemble(
  edit rows: [i32],
  edit columns: [i32],
  edit values: [F64],
  edit row_starts: [Int],
) -> Int fails Problem {
  claim if succeeds {
    has_ordered_rows(row_starts, columns) and row_starts.last() == result
  }

  claim succeeds == are_valid(old rows, old columns, old values, row_starts.size - 1)
  claim if fails {
    rows == old rows
      and columns == old columns
      and identical(values, old values)
      and row_starts == old row_starts
  }

  check_entries(rows, columns, values, row_starts.size)
  entries.sort(edit rows, edit columns, edit values)
  compress(rows, edit columns, edit values, edit row_starts)
}

// The rows follow one another from the start of `columns`, and each lists its columns in increasing
// order, once each.
spec fn has_ordered_rows(row_starts: [Int], columns: [i32]) -> Bool {
  row_starts.size > 0 and row_starts[0] == 0 and every row in 0..row_starts.size - 1 {
    is_increasing(columns, row_starts[row], row_starts[row + 1])
  }
}

spec fn is_increasing(columns: [i32], start: Int, end: Int) -> Bool {
  0 <= start <= end <= columns.size and every k in start + 1..end { columns[k - 1] < columns[k] }
}

spec fn are_valid(rows: [i32], columns: [i32], values: [F64], size: Int) -> Bool {
  size >= 0 and columns.size == rows.size and values.size == rows.size and every k in 0..rows.size {
    0 <= rows[k] < size and 0 <= columns[k] < size and values[k].is_finite()
  }
}

fn check_entries(rows: [i32], columns: [i32], values: [F64], start_count: Size) fails Problem {
  claim succeeds == are_valid(rows, columns, values, start_count - 1)

  expect_size(:columns, columns.size, rows.size)
  expect_size(:values, values.size, rows.size)
  expect_at_least(:row_starts, start_count, 1)

  for position, row in rows {
    entry = Entry { position, row, column: columns[position], value: values[position] }
    entry.check(start_count - 1)
  }
}

// Replaces each run of sorted entries at one place by their sum, and returns how many are left.
fn compress(rows: [i32], edit columns: [i32], edit values: [F64], edit row_starts: [Int]) -> Int {
  require columns.size == rows.size, values.size == rows.size, row_starts.size > 0
  claim has_ordered_rows(row_starts, columns) and row_starts.last() == result

  var at = 0, kept = 0
  row_starts[0] = 0
  for row in 0..row_starts.size - 1 {
    invariant 0 <= kept <= at <= rows.size and row_starts[0] == 0 and row_starts[row] == kept
    invariant every done in 0..row {
      row_starts[done + 1] <= kept
        and is_increasing(columns, row_starts[done], row_starts[done + 1])
    }

    var last_column = -1
    while at < rows.size and rows[at] == row {
      invariant if kept > row_starts[row] { columns[kept - 1] == last_column }

      column = columns[at]
      if column <= last_column { panic("a row's entries were sorted by column") }

      var end = at + 1
      while end < rows.size and rows[end] == row and columns[end] == column { end += 1 }

      columns[kept] = column
      values[kept] = exact.total(values[at..end])
      (at, kept, last_column) = (end, kept + 1, Int(column))
    }

    row_starts[row + 1] = kept
  }

  if at != rows.size { panic("the entries were sorted by row") }
  kept
}
