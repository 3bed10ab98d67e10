// Finds evidence that a matrix doesn't suit conjugate gradients, which need it to be symmetric and
// positive definite. Only the rows and columns of free unknowns matter.

import parallel
import ./blocks { Blocks }
import ./equations { Equations }
import ./matrix { Matrix }
import ./problem { Asymmetry, Diagonal, Problem }

// Computes the preconditioner, which is 1 over each diagonal coefficient. A fixed unknown gets 0,
// and no free one can, so this is also how the solver tells them apart.
pub fn invert_diagonal(equations: Equations, edit inverse: [F64]) fails Problem {
  inverse.fill(1.0)
  for given in equations.fixed { inverse[given.unknown] = 0.0 }

  for row in 0..inverse.size {
    if inverse[row] == 0.0 { continue }
    value = equations.matrix.at(row, row)
    if not (value > 0.0) { fail :diagonal_not_positive(Diagonal { row, value }) }
    inverse[row] = 1.0 / value
  }
}

// Fails at the first coefficient that differs from its mirror image by more than `tolerance` times
// the geometric mean of their two diagonal coefficients. Measured against the coefficient itself,
// one that should have canceled to zero would never pass.
pub fn check_symmetry(matrix: Matrix, inverse_diagonal: [F64], tolerance: F64) fails Problem {
  blocks = Blocks.of(inverse_diagonal.size)
  parallel.each_index(blocks.count, block => {
    for at, inverse in inverse_diagonal.chunk_up_to(block, blocks.size) {
      if inverse == 0.0 { continue }
      row = block * blocks.size + at
      values = matrix.values_of(row)
      for k, column in matrix.columns_of(row) {
        (value, mirror) = (values[k], matrix.at(column, row))
        if value == mirror or inverse_diagonal[column] == 0.0 { continue }
        if (value - mirror).abs() > tolerance / inverse.sqrt() / inverse_diagonal[column].sqrt() {
          fail Problem.not_symmetric(Asymmetry { row, column, value, mirror })
        }
      }
    }
  })
}
