// Matrices for the tests.

import ./matrix { Matrix }

// A matrix that owns its arrays.
pub data Sample { row_starts: List<Int> = [0], columns: List<i32> = [], values: List<F64> = [] }

pub fn Sample.matrix(self) -> Matrix {
  Matrix { row_starts: @row_starts, columns: @columns, values: @values }
}

// Stores the coefficients that aren't zero.
pub fn dense(rows: [List<F64>]) -> Sample {
  var sample = Sample {}
  for row in rows {
    for column, value in row {
      if value != 0.0 { sample.add(column, value) }
    }

    sample.row_starts.push(sample.columns.size)
  }

  sample
}

// Nodes in a line, joined by springs of stiffness 1. Each has a spring of stiffness `grounding` to
// the ground, and each end has one more. With neither, the matrix is singular.
pub fn chain(size: Int, grounding: F64 = 0.0, end_grounding: F64 = 0.0) -> Sample {
  var sample = Sample {}
  for row in 0..size {
    (is_first, is_last) = (row == 0, row == size - 1)
    left = if is_first { end_grounding } else { 1.0 }
    right = if is_last { end_grounding } else { 1.0 }
    if not is_first { sample.add(row - 1, -1.0) }
    sample.add(row, left + right + grounding)
    if not is_last { sample.add(row + 1, -1.0) }
    sample.row_starts.push(sample.columns.size)
  }

  sample
}

fn Sample.add(edit self, column: Int, value: F64) {
  @columns.push(i32(column))
  @values.push(value)
}
