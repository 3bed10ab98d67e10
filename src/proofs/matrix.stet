part of matrix

// How many of the columns in `start..end` are no greater than the one before, which is there too.
spec fn falls(columns: [i32], start: Int, end: Int) -> Int {
  claim 0 <= result <= max(end - start, 0)
  claim if result == 0 and 0 <= start and end <= columns.size {
    every k in start + 1..end { columns[k - 1] < columns[k] }
  }

  if start < 0 or end <= start + 1 or end > columns.size { return 0 }
  falls(columns, start, end - 1) + Int(columns[end - 1] <= columns[end - 2])
}

// The two parts share the column at `middle`.
proof fn falls_split(columns: [i32], start: Int, middle: Int, end: Int) {
  claim if 0 <= start <= middle < end <= columns.size {
    falls(columns, start, end) == falls(columns, start, middle + 1) + falls(columns, middle, end)
  }

  if 0 <= middle < end { falls_split(columns, start, middle, end - 1) }
}

proof fn starts_increase(starts: [Int]) {
  require every k in 1..starts.size { starts[k - 1] <= starts[k] }
  claim every later in 0..starts.size {
    every k in 0..later { starts[k] <= starts[later] }
  }
}

pub proof fn columns_increase(matrix: Matrix, row: Int) {
  claim if matrix.is_sound_row(row) {
    every later in matrix.row_starts[row]..matrix.row_starts[row + 1] {
      every k in matrix.row_starts[row]..later { matrix.columns[k] < matrix.columns[later] }
    }
  }
}

pub proof fn stored_is_coefficient(matrix: Matrix, k: Int, row: Int) {
  claim if matrix.is_sound() and matrix.is_in_row(k, row) {
    identical(matrix.coefficient(row, matrix.columns[k]), matrix.values[k])
  }
}

pub proof fn coefficient_is_stored_or_zero(matrix: Matrix, row: Int, column: Int) {
  claim identical(matrix.coefficient(row, column), 0.0)
    or any k in 0..matrix.columns.size { matrix.is_in_row(k, row) and matrix.columns[k] == column }
}

proof fn zeros_are_stored(matrix: Matrix, row: Int) {
  require matrix.is_sound(), 0 <= row < matrix.row_starts.size - 1
  claim matrix.has_only_zeros(row)
    == every k in matrix.row_starts[row]..matrix.row_starts[row + 1] { matrix.values[k] == 0.0 }

  prove every k in matrix.row_starts[row]..matrix.row_starts[row + 1] {
    identical(matrix.coefficient(row, matrix.columns[k]), matrix.values[k])
  } by {
    stored_is_coefficient(matrix, k, row)
  }
}
