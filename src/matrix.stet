import ./problem { Entry, Problem, expect_size, expect_at_least }

// A square matrix in compressed rows, as `assemble` leaves it. Row `r` is at
// `row_starts[r]..row_starts[r + 1]` of `columns` and `values`.
pub data Matrix { row_starts: [Int], columns: [i32], values: [F64] }

pub inline fn Matrix.size(self) -> Int { @row_starts.size - 1 }

pub inline fn Matrix.columns_of(self, row: Int) -> [i32] {
  @columns[@row_starts[row]..@row_starts[row + 1]]
}

pub inline fn Matrix.values_of(self, row: Int) -> [F64] {
  @values[@row_starts[row]..@row_starts[row + 1]]
}

// Returns a coefficient, which is 0 if it isn't stored.
pub fn Matrix.at(self, row: Int, column: Int) -> F64 {
  columns = @columns_of(row)
  found = columns.partition_point(stored => stored < column)
  if found < columns.size and columns[found] == column { @values_of(row)[found] } else { 0.0 }
}

// The arrays are the caller's, and needn't have come from `assemble`, so nothing else may read a
// matrix until it has passed this.
pub fn Matrix.check(self) fails Problem {
  expect_at_least(:row_starts, @row_starts.size, 1)
  expect_size(:values, @values.size, @columns.size)
  if @row_starts[0] != 0 { fail :row_not_compressed(0) }

  for row in 0..@size() {
    (start, end) = (@row_starts[row], @row_starts[row + 1])
    if not start <= end <= @columns.size { fail :row_not_compressed(row) }

    var last_column = -1
    for position in start..end {
      entry = Entry { position, row, column: @columns[position], value: @values[position] }
      entry.check(@size())
      if entry.column <= last_column { fail :row_not_compressed(row) }
      last_column = entry.column
    }
  }
}
