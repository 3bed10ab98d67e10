// Conjugate gradients, preconditioned by the diagonal. This only proposes a correction: the
// residual that it tracks drifts from the true one, so nothing here decides that a solve succeeded.

import math
import parallel
import ./blocks { Blocks, max_blocks }
import ./matrix { Matrix }
import ./nodes { Width }
import ./suitability { flatness }

pub type Ending =
  | reached_goal
  | out_of_iterations
  // The matrix seems not to curve upward along `direction`.
  | no_curvature
  | overflowed

pub data Run { ending: Ending, iterations: Int }

// Looks for the `correction` that solves `A correction = residual`, until the residual is no longer
// than `goal`. `inverse_diagonal` and `residual` are 0 for fixed unknowns, and so is the result.
pub fn run(
  matrix: Matrix,
  width: Width,
  inverse_diagonal: [F64],
  goal: F64,
  max_iterations: Int,
  edit residual: [F64],
  edit correction: [F64],
  edit direction: [F64],
  edit product: [F64],
) -> Run {
  require max_iterations > 0
  claim 1 <= result.iterations <= max_iterations

  correction.fill(0.0)
  for row in 0..direction.size { direction[row] = inverse_diagonal[row] * residual[row] }

  // `weighted` is r' D^-1 r for the residual r, and `weight` is v' D v for the direction v.
  var weighted = math.dot(residual, direction)
  var weight = weighted
  for done in 0..max_iterations {
    curvature = match width {
      1 => multiply<1>(matrix, inverse_diagonal, direction, edit product)
      2 => multiply<2>(matrix, inverse_diagonal, direction, edit product)
      else => multiply<3>(matrix, inverse_diagonal, direction, edit product)
    }

    if not curvature.is_finite() { return Run { ending: :overflowed, iterations: done + 1 } }

    // The half leaves a margin, so that an exact test of the direction will agree.
    if curvature <= 0.5 * flatness * weight {
      return Run { ending: :no_curvature, iterations: done + 1 }
    }

    step = weighted / curvature
    squares = update_residual(step, product, inverse_diagonal, edit residual)
    carry = squares.weighted / weighted
    advance(step, carry, residual, inverse_diagonal, edit correction, edit direction)
    if squares.plain <= goal * goal { return Run { ending: :reached_goal, iterations: done + 1 } }

    weighted = squares.weighted
    weight = weighted + carry * carry * weight  // The new residual is orthogonal to the old v.
  }

  Run { ending: :out_of_iterations, iterations: max_iterations }
}

// Sets `product` to `A direction` for the free unknowns, and returns `direction' product`.
fn multiply<width>(
  matrix: Matrix,
  inverse_diagonal: [F64],
  direction: [F64],
  edit product: [F64],
) -> F64 {
  blocks = Blocks.of(product.size / width)
  var sums = [0.0; max_blocks]
  parallel.each_index(blocks.count, k => {
    edit block = product.chunk_up_to(k, width * blocks.size)
    inverses = inverse_diagonal.chunk_up_to(k, width * blocks.size)
    multiply_block<width>(matrix, k * blocks.size, inverses, direction, edit block)
    sums[k] = math.dot(direction.chunk_up_to(k, width * blocks.size), block)
  })

  math.sum(sums[..blocks.count])
}

simd fn multiply_block<width>(
  matrix: Matrix,
  first_node: Size,
  inverses: [F64],
  direction: [F64],
  edit product: [F64],
) {
  require inverses.size == product.size

  for at in 0..product.size / width {
    is_fixed = nodes.is_fixed<width>(inverses, at)
    sums = if is_fixed {
      [0.0; width]
    } else {
      nodes.product<width>(matrix, first_node + at, direction)
    }

    for part in 0..width {
      row = width * at + part
      product[row] = if inverses[row] == 0.0 { 0.0 } else { sums[part] }
    }
  }
}

// The sum of a residual's squares, as they are and divided by the diagonal.
data Squares { plain: F64, weighted: F64 }

fn update_residual(
  step: F64,
  product: [F64],
  inverse_diagonal: [F64],
  edit residual: [F64],
) -> Squares {
  blocks = Blocks.of(residual.size)
  var plain = [0.0; max_blocks], weighted = [0.0; max_blocks]
  parallel.each_index(blocks.count, k => {
    edit block = residual.chunk_up_to(k, blocks.size)
    subtract(step, product.chunk_up_to(k, blocks.size), edit block)
    inverses = inverse_diagonal.chunk_up_to(k, blocks.size)
    plain[k] = math.dot(block, block)
    weighted[k] = math.sum_of_pairs(block, inverses, (item, inverse) => item * inverse * item)
  })

  Squares { plain: math.sum(plain[..blocks.count]), weighted: math.sum(weighted[..blocks.count]) }
}

simd fn subtract(factor: F64, amounts: [F64], edit items: [F64]) {
  require amounts.size == items.size

  for at, amount in amounts { items[at] -= factor * amount }
}

// Moves the correction along the direction, and then turns the direction toward the new residual.
fn advance(
  step: F64,
  carry: F64,
  residual: [F64],
  inverse_diagonal: [F64],
  edit correction: [F64],
  edit direction: [F64],
) {
  blocks = Blocks.of(residual.size)
  parallel.each_index(blocks.count, k => {
    edit moved = correction.chunk_up_to(k, blocks.size)
    edit turned = direction.chunk_up_to(k, blocks.size)
    inverses = inverse_diagonal.chunk_up_to(k, blocks.size)
    for at, item in residual.chunk_up_to(k, blocks.size) {
      moved[at] += step * turned[at]
      turned[at] = inverses[at] * item + carry * turned[at]
    }
  })
}
