// Finds evidence that a matrix doesn't suit conjugate gradients, which need it to be symmetric and
// positive definite. Only the rows and columns of free unknowns matter.

import math
import parallel
import ./blocks { Blocks, max_blocks }
import ./equations { Equations }
import ./exact
import ./matrix { Matrix }
import ./mirrors
import ./problem { Asymmetry, Diagonal, Direction, Problem }

// What a problem says of single coefficients is what the matrix holds, and it does rule the matrix
// out. This is silent on the other kinds of problem.
pub spec fn is_borne_out(problem: Problem, matrix: Matrix) -> Bool {
  match problem {
    :diagonal_not_positive(found) =>
      identical(found.value, matrix.at(found.row, found.row)) and not (found.value > 0.0)
    :not_symmetric(pair) => is_asymmetry(pair, matrix)
    else => true
  }
}

spec fn is_asymmetry(pair: Asymmetry, matrix: Matrix) -> Bool {
  pair.value != pair.mirror
    and identical(pair.mirror, matrix.at(pair.column, pair.row))
    and any k, column in matrix.columns_of(pair.row) {
      column == pair.column and identical(pair.value, matrix.values_of(pair.row)[k])
    }
}

// Computes the preconditioner, which is 1 over each diagonal coefficient. A fixed unknown gets 0,
// and no free one can, so this is also how the solver tells them apart.
pub fn invert_diagonal(equations: Equations, edit inverse: [F64]) fails Problem {
  claim if fails problem { is_borne_out(problem, equations.matrix) }

  inverse.fill(1.0)
  for given in equations.fixed { inverse[given.unknown] = 0.0 }

  inverse.parallel_chunks(Blocks.of(inverse.size).size, (first, edit block) => {
    for at, edit item in block {
      if item == 0.0 { continue }
      value = equations.matrix.at(first + at, first + at)
      item = if value > 0.0 { 1.0 / value } else { -1.0 }
    }
  })

  row = inverse.find_where(item => item < 0.0) else return
  value = equations.matrix.at(row, row)
  if value > 0.0 { panic("only a row whose diagonal isn't positive was marked") }
  fail :diagonal_not_positive(Diagonal { row, value })
}

// Fails at the first coefficient that differs from its mirror image by more than `tolerance` times
// the geometric mean of their two diagonal coefficients. Measured against the coefficient itself,
// one that should have canceled to zero would never pass.
pub fn check_symmetry(matrix: Matrix, inverse_diagonal: [F64], tolerance: F64, edit scratch: [F64])
    fails Problem {
  proved require matrix.is_sound()
  claim if fails problem { is_borne_out(problem, matrix) }

  // The search below is far slower, and is only needed to name a coefficient, or if one is stored
  // without its mirror image.
  if mirrors.all_match(matrix, edit scratch, (row, column, value, mirror) => {
    inverse_diagonal.get(row) is some(one)
      and inverse_diagonal.get(column) is some(other)
      and is_clearly_allowed(value - mirror, one, other, tolerance)
  }) {
    return
  }

  // The loop doesn't fail by itself, since it would then allocate room for each block's failure.
  blocks = Blocks.of(inverse_diagonal.size)
  var found: [Asymmetry?; max_blocks] = [none; max_blocks]
  parallel.each_index(blocks.count, k => {
    for row in k * blocks.size..min((k + 1) * blocks.size, inverse_diagonal.size) {
      found[k] = find_asymmetry(matrix, row, inverse_diagonal, tolerance)
      if found[k] is not none { break }
    }
  })

  for first_in_block in found {
    if first_in_block is some(pair) { fail :not_symmetric(pair) }
  }
}

// This keeps a difference that's just at the tolerance from being reported.
const rounding_margin = 1.0 + 4.0 * F64.epsilon()

fn find_asymmetry(matrix: Matrix, row: Int, inverse_diagonal: [F64], tolerance: F64) -> Asymmetry? {
  claim if result is some(pair) { is_asymmetry(pair, matrix) }

  if inverse_diagonal[row] == 0.0 { return none }

  values = matrix.values_of(row)
  for k, column in matrix.columns_of(row) {
    (value, mirror) = (values[k], matrix.at(column, row))
    if value == mirror or inverse_diagonal[column] == 0.0 { continue }

    // The inverses won't do here, since that of a tiny diagonal overflows.
    mean = matrix.at(row, row).sqrt() * matrix.at(column, column).sqrt()
    if (value - mirror).abs() > tolerance * mean * rounding_margin {
      return Asymmetry { row, column, value, mirror }
    }
  }

  none
}

// Returns true only if `find_asymmetry` would allow the difference between two unknowns, whose
// inverse diagonals are given. It leaves a close call to that, and so needs no root or division.
inline fn is_clearly_allowed(difference: F64, one: F64, other: F64, tolerance: F64) -> Bool {
  one == 0.0 or other == 0.0 or 2.0 * difference.abs() * max(one, other) < tolerance
}

// A direction `v` is flat if `v' A v` is at most this times `v' D v`, where D is the diagonal. The
// rounding of the matrix's coefficients could account for that much.
pub const flatness = 32.0 * F64.epsilon()

// Below this, products that underflowed could sway the verdict on a direction.
const min_weight = 1e-280

// Scales a suspect direction so that its largest item is 1, and returns what it shows of the
// matrix, if anything. The sums are exact, so that rounding never condemns a sound matrix.
pub fn judge_direction(matrix: Matrix, edit direction: [F64]) -> Problem? {
  peak = try direction.find_max_by(item => item.abs())
  scale = direction[peak]
  for edit item in direction { item /= scale }

  var whole = math.ExactSum.new(), diagonal = math.ExactSum.new()
  for row, item in direction {
    values = matrix.values_of(row)
    for k, column in matrix.columns_of(row) {
      exact.add_triple_product(edit whole, values[k], item, direction[column])
      if column == row {
        exact.add_triple_product(edit diagonal, values[k], item, item)
      }
    }
  }

  weight = diagonal.value()
  if not (weight.is_finite() and weight >= min_weight) { return none }

  found = Direction { curvature: whole.value() / weight, peak }
  if found.curvature < -flatness { return :indefinite(found) }
  if found.curvature <= flatness { :singular(found) } else { none }
}
