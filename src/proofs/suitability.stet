part of suitability

// What `invert_diagonal` writes for a row.
spec fn marked(equations: Equations, row: Int, skips_unused: Bool) -> F64 {
  diagonal = equations.matrix.coefficient(row, row)
  may_be_zero =
    not equations.ties.is_empty() or (skips_unused and equations.matrix.has_only_zeros(row))
  if not equations.is_unfixed(row) {
    0.0
  } else if diagonal > 0.0 or (diagonal == 0.0 and may_be_zero) {
    inverse_of(diagonal)
  } else {
    -1.0
  }
}

// Each coefficient that the row stores for two unfixed unknowns is mirrored.
spec fn is_row_mirrored(equations: Equations, row: Int, tolerance: F64) -> Bool {
  matrix = equations.matrix
  every k in 0..matrix.columns.size {
    if matrix.is_in_row(k, row)
        and equations.is_unfixed(row)
        and equations.is_unfixed(matrix.columns[k]) {
      is_mirrored(matrix, row, matrix.columns[k], tolerance)
    }
  }
}

proof fn rows_are_mirrored(equations: Equations, inverse: [F64], tolerance: F64) {
  require is_preconditioner(inverse, equations),
    every row in 0..inverse.size { is_row_mirrored(equations, row, tolerance) }
  claim seems_suitable(equations, tolerance)

  prove every row in 0..inverse.size {
    every column in 0..row {
      if equations.is_unfixed(row) and equations.is_unfixed(column) {
        is_mirrored(equations.matrix, row, column, tolerance)
      }
    }
  } by {
    coefficient_is_stored_or_zero(equations.matrix, row, column)
    coefficient_is_stored_or_zero(equations.matrix, column, row)
    unfold is_mirrored(equations.matrix, row, column, tolerance)
    unfold is_mirrored(equations.matrix, column, row, tolerance)
  }
}
