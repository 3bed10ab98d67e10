// Preconditioned conjugate gradients. This only proposes a correction: the residual that it tracks
// drifts from the true one, so nothing here decides that a solve succeeded.
//
// The preconditioner is the inverse diagonal, plus a multigrid cycle if there are coarser levels.
// Adding the two, and not applying them in turn, leaves one pass over the matrix in an iteration.

import math
import parallel
import ./blocks { Blocks, max_blocks }
import ./levels { Hierarchy }
import ./matrix { Matrix }
import ./multigrid
import ./nodes { Width }
import ./suitability { flatness }
import ./transfer
import ./vectors
import ./weights { words_per_node }

pub type Ending =
  | reached_goal
  | out_of_iterations
  // The matrix seems not to curve upward along `direction`.
  | no_curvature
  | overflowed

pub data Run { ending: Ending, iterations: Int }

// A matrix and its preconditioner. `inverse_diagonal` is 0 for fixed unknowns.
pub data System { matrix: Matrix, inverse_diagonal: [F64], width: Width, hierarchy: Hierarchy }

// With fewer unknowns, coarser levels cost more than they save.
const min_coarsened = 1_000

// Builds what levels it can in `memory`. `scratch` needs three items for each unknown.
pub fn System.new(
  matrix: Matrix,
  inverse_diagonal: [F64],
  edit memory: [F64],
  edit scratch: [F64],
) -> System {
  width = nodes.width_of(matrix)
  hierarchy = match width {
    _ if matrix.size() < min_coarsened => Hierarchy.empty()
    1 => levels.build<1>(matrix, inverse_diagonal, edit memory, edit scratch)
    2 => levels.build<2>(matrix, inverse_diagonal, edit memory, edit scratch)
    else => levels.build<3>(matrix, inverse_diagonal, edit memory, edit scratch)
  }

  System { matrix, inverse_diagonal, width, hierarchy }
}

// Looks for the `correction` that solves `A correction = residual`, until the residual is no longer
// than `goal`. `residual` is 0 for fixed unknowns, and so is the result. `memory` has the levels.
pub fn run(
  system: System,
  goal: F64,
  max_iterations: Int,
  edit residual: [F64],
  edit correction: [F64],
  edit direction: [F64],
  edit product: [F64],
  edit memory: [F64],
) -> Run {
  require max_iterations > 0
  claim 1 <= result.iterations <= max_iterations

  match system.width {
    1 => run_with<1>(
      system,
      goal,
      max_iterations,
      edit residual,
      edit correction,
      edit direction,
      edit product,
      edit memory,
    )
    2 => run_with<2>(
      system,
      goal,
      max_iterations,
      edit residual,
      edit correction,
      edit direction,
      edit product,
      edit memory,
    )
    else => run_with<3>(
      system,
      goal,
      max_iterations,
      edit residual,
      edit correction,
      edit direction,
      edit product,
      edit memory,
    )
  }
}

fn run_with<width>(
  system: System,
  goal: F64,
  max_iterations: Int,
  edit residual: [F64],
  edit correction: [F64],
  edit direction: [F64],
  edit product: [F64],
  edit memory: [F64],
) -> Run {
  require max_iterations > 0
  claim 1 <= result.iterations <= max_iterations

  inverse_diagonal = system.inverse_diagonal
  correction.fill(0.0)
  direction.fill(0.0)

  // `weighted` is r' M r for the residual r and the preconditioner M.
  var squares = update_residual(0.0, direction, inverse_diagonal, edit residual)
  var step = 0.0, last_weighted = F64.infinity()
  for done in 0..max_iterations {
    weighted = system.diagonal_share() * squares.weighted
      + system.run_cycle<width>(residual, edit memory, edit product)
    weight = advance<width>(
      system,
      memory,
      step,
      weighted / last_weighted,
      residual,
      edit correction,
      edit direction,
    )
    curvature = multiply<width>(system.matrix, inverse_diagonal, direction, edit product)
    if not curvature.is_finite() { return Run { ending: :overflowed, iterations: done + 1 } }

    // The half leaves a margin, so that an exact test of the direction will agree.
    if curvature <= 0.5 * flatness * weight {
      return Run { ending: :no_curvature, iterations: done + 1 }
    }

    (step, last_weighted) = (weighted / curvature, weighted)
    squares = update_residual(step, product, inverse_diagonal, edit residual)
    if squares.plain <= goal * goal {
      vectors.add(step, direction, edit correction)
      return Run { ending: :reached_goal, iterations: done + 1 }
    }
  }

  vectors.add(step, direction, edit correction)
  Run { ending: :out_of_iterations, iterations: max_iterations }
}

pub fn System.has_levels(self) -> Bool { not @hierarchy.levels().is_empty() }

// How much the inverse diagonal counts beside the cycle. In elasticity it overshoots more.
fn System.diagonal_share(self) -> F64 {
  if @has_levels() and @width > 1 { 0.6 } else { 1.0 }
}

// Leaves the cycle's solution in `memory`, and returns its part of r' M r.
fn System.run_cycle<width>(self, residual: [F64], edit memory: [F64], edit scratch: [F64]) -> F64 {
  level = @hierarchy.levels().first() else return 0.0
  multigrid.cycle<width>(
    @hierarchy.levels(),
    @hierarchy.is_factored,
    residual,
    edit memory,
    edit scratch,
  )
  math.dot(memory[level.vectors_start()..][..level.size], multigrid.solution_in(memory, level))
}

// Sets `product` to `A direction` for the free unknowns, and returns `direction' product`.
fn multiply<width>(
  matrix: Matrix,
  inverse_diagonal: [F64],
  direction: [F64],
  edit product: [F64],
) -> F64 {
  blocks = Blocks.of(product.size / width)
  var sums = [0.0; max_blocks]
  parallel.each_index(blocks.count, k => {
    edit block = product.chunk_up_to(k, width * blocks.size)
    inverses = inverse_diagonal.chunk_up_to(k, width * blocks.size)
    multiply_block<width>(matrix, k * blocks.size, inverses, direction, edit block)
    sums[k] = math.dot(direction.chunk_up_to(k, width * blocks.size), block)
  })

  math.sum(sums[..blocks.count])
}

simd fn multiply_block<width>(
  matrix: Matrix,
  first_node: Size,
  inverses: [F64],
  direction: [F64],
  edit product: [F64],
) {
  require inverses.size == product.size

  for at in 0..product.size / width {
    is_fixed = nodes.is_fixed<width>(inverses, at)
    sums = if is_fixed {
      [0.0; width]
    } else {
      nodes.product<width>(matrix, first_node + at, direction)
    }

    for part in 0..width {
      row = width * at + part
      product[row] = if inverses[row] == 0.0 { 0.0 } else { sums[part] }
    }
  }
}

// The sum of a residual's squares, as they are and divided by the diagonal.
data Squares { plain: F64, weighted: F64 }

fn update_residual(
  step: F64,
  product: [F64],
  inverse_diagonal: [F64],
  edit residual: [F64],
) -> Squares {
  blocks = Blocks.of(residual.size)
  var plain = [0.0; max_blocks], weighted = [0.0; max_blocks]
  parallel.each_index(blocks.count, k => {
    edit block = residual.chunk_up_to(k, blocks.size)
    vectors.add_here(-step, product.chunk_up_to(k, blocks.size), edit block)
    inverses = inverse_diagonal.chunk_up_to(k, blocks.size)
    plain[k] = math.dot(block, block)
    weighted[k] = math.sum_of_pairs(block, inverses, (item, inverse) => item * inverse * item)
  })

  Squares { plain: math.sum(plain[..blocks.count]), weighted: math.sum(weighted[..blocks.count]) }
}

// Moves the correction along the direction, and then turns the direction toward the preconditioned
// residual. Returns v' D v for the new direction v and the diagonal D.
fn advance<width>(
  system: System,
  memory: [F64],
  step: F64,
  carry: F64,
  residual: [F64],
  edit correction: [F64],
  edit direction: [F64],
) -> F64 {
  blocks = Blocks.of(residual.size / width)
  size = width * blocks.size
  var sums = [0.0; max_blocks]
  parallel.each_index(blocks.count, k => {
    edit turned = direction.chunk_up_to(k, size)
    inverses = system.inverse_diagonal.chunk_up_to(k, size)
    turn(
      step,
      carry,
      system.diagonal_share(),
      inverses,
      residual.chunk_up_to(k, size),
      edit correction.chunk_up_to(k, size),
      edit turned,
    )
    if system.hierarchy.levels().first() is some(level) {
      weights = level.weights(memory).chunk_up_to(k, words_per_node(width) * blocks.size)
      transfer.interpolate<width>(
        weights,
        inverses,
        multigrid.solution_in(memory, level),
        edit turned,
      )
    }

    sums[k] = math.sum_of_pairs(turned, inverses, (item, inverse) => if inverse == 0.0 {
      0.0
    } else {
      item / inverse * item
    })
  })

  math.sum(sums[..blocks.count])
}

simd fn turn(
  step: F64,
  carry: F64,
  share: F64,
  inverses: [F64],
  residual: [F64],
  edit correction: [F64],
  edit direction: [F64],
) {
  require inverses.size == residual.size,
    correction.size == residual.size,
    direction.size == residual.size

  for at, item in residual {
    correction[at] += step * direction[at]
    direction[at] = share * inverses[at] * item + carry * direction[at]
  }
}
