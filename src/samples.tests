// Matrices for the tests.

import ./matrix { Matrix }

// A matrix that owns its arrays.
pub data Sample { row_starts: List<Int> = [0], columns: List<i32> = [], values: List<F64> = [] }

pub fn Sample.matrix(self) -> Matrix {
  Matrix { row_starts: @row_starts, columns: @columns, values: @values }
}

// Stores the coefficients that aren't zero.
pub fn dense(rows: [List<F64>]) -> Sample {
  var sample = Sample {}
  for row in rows {
    for column, value in row {
      if value != 0.0 { sample.add(column, value) }
    }

    sample.row_starts.push(sample.columns.size)
  }

  sample
}

fn Sample.add(edit self, column: Int, value: F64) {
  @columns.push(i32(column))
  @values.push(value)
}
