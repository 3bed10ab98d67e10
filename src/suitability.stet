// Finds evidence that a matrix doesn't suit conjugate gradients, which need it to be symmetric and
// positive definite. Only the rows and columns of free unknowns matter.

import math
import parallel
import ./blocks { Blocks }
import ./equations { Equations }
import ./exact
import ./matrix { Matrix }
import ./problem { Asymmetry, Diagonal, Direction, Problem }

// Computes the preconditioner, which is 1 over each diagonal coefficient. A fixed unknown gets 0,
// and no free one can, so this is also how the solver tells them apart.
pub fn invert_diagonal(equations: Equations, edit inverse: [F64]) fails Problem {
  inverse.fill(1.0)
  for given in equations.fixed { inverse[given.unknown] = 0.0 }

  for row in 0..inverse.size {
    if inverse[row] == 0.0 { continue }
    value = equations.matrix.at(row, row)
    if not (value > 0.0) { fail :diagonal_not_positive(Diagonal { row, value }) }
    inverse[row] = 1.0 / value
  }
}

// Fails at the first coefficient that differs from its mirror image by more than `tolerance` times
// the geometric mean of their two diagonal coefficients. Measured against the coefficient itself,
// one that should have canceled to zero would never pass.
pub fn check_symmetry(matrix: Matrix, inverse_diagonal: [F64], tolerance: F64) fails Problem {
  blocks = Blocks.of(inverse_diagonal.size)
  parallel.each_index(blocks.count, block => {
    for at, inverse in inverse_diagonal.chunk_up_to(block, blocks.size) {
      if inverse == 0.0 { continue }
      row = block * blocks.size + at
      values = matrix.values_of(row)
      for k, column in matrix.columns_of(row) {
        (value, mirror) = (values[k], matrix.at(column, row))
        if value == mirror or inverse_diagonal[column] == 0.0 { continue }
        if (value - mirror).abs() > tolerance / inverse.sqrt() / inverse_diagonal[column].sqrt() {
          fail Problem.not_symmetric(Asymmetry { row, column, value, mirror })
        }
      }
    }
  })
}

// A direction `v` is flat if `v' A v` is at most this times `v' D v`, where D is the diagonal. The
// rounding of the matrix's coefficients could account for that much.
pub const flatness = 32.0 * F64.epsilon()

// Below this, products that underflowed could sway the verdict on a direction.
const min_weight = 1e-280

// Scales a suspect direction so that its largest item is 1, and returns what it shows of the
// matrix, if anything. The sums are exact, so that rounding never condemns a sound matrix.
pub fn judge_direction(matrix: Matrix, edit direction: [F64]) -> Problem? {
  peak = try direction.find_max_by(item => item.abs())
  scale = direction[peak]
  for edit item in direction { item /= scale }

  var whole = math.ExactSum.new(), diagonal = math.ExactSum.new()
  for row, item in direction {
    values = matrix.values_of(row)
    for k, column in matrix.columns_of(row) {
      exact.add_triple_product(edit whole, values[k], item, direction[column])
      if column == row {
        exact.add_triple_product(edit diagonal, values[k], item, item)
      }
    }
  }

  weight = diagonal.value()
  if not (weight.is_finite() and weight >= min_weight) { return none }

  found = Direction { curvature: whole.value() / weight, peak }
  if found.curvature < -flatness { return :indefinite(found) }
  if found.curvature <= flatness { :singular(found) } else { none }
}
