// Turns unordered entries into compressed rows, inside the arrays that hold them.

import ./entries
import ./exact
import ./problem { Entry, Problem, expect_at_least, expect_size }

// Assembles a square matrix, and returns how many coefficients it has. Entry `k` is `values[k]` at
// `rows[k]` and `columns[k]`. `row_starts` needs one more item than the matrix has rows.
//
// Afterward row `r` is at `row_starts[r]..row_starts[r + 1]` of `columns` and `values`. `rows`, and
// the items past the last row, are left as scratch.
export fn assemble(
  edit rows: [i32],
  edit columns: [i32],
  edit values: [F64],
  edit row_starts: [Int],
) -> Int fails Problem {
  check_entries(rows, columns, values, row_starts.size)
  entries.sort(edit rows, edit columns, edit values)
  compress(rows, edit columns, edit values, edit row_starts)
}

fn check_entries(rows: [i32], columns: [i32], values: [F64], start_count: Size) fails Problem {
  expect_size(:columns, columns.size, rows.size)
  expect_size(:values, values.size, rows.size)
  expect_at_least(:row_starts, start_count, 1)

  for position, row in rows {
    entry = Entry { position, row, column: columns[position], value: values[position] }
    entry.check(start_count - 1)
  }
}

// Replaces each run of sorted entries at one place by their sum, and returns how many are left.
fn compress(rows: [i32], edit columns: [i32], edit values: [F64], edit row_starts: [Int]) -> Int {
  require columns.size == rows.size, values.size == rows.size, row_starts.size > 0

  var at = 0, kept = 0
  row_starts[0] = 0
  for row in 0..row_starts.size - 1 {
    var last_column = -1
    while at < rows.size and rows[at] == row {
      column = columns[at]
      if column <= last_column { panic("a row's entries were sorted by column") }

      var end = at + 1
      while end < rows.size and rows[end] == row and columns[end] == column { end += 1 }

      columns[kept] = column
      values[kept] = exact.total(values[at..end])
      (at, kept, last_column) = (end, kept + 1, Int(column))
    }

    row_starts[row + 1] = kept
  }

  if at != rows.size { panic("the entries were sorted by row") }
  kept
}
