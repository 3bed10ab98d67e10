// Preconditioned conjugate gradients. This only proposes a correction: the residual that it tracks
// drifts from the true one, so nothing here decides that a solve succeeded.
//
// The preconditioner is the inverse diagonal, plus a multigrid cycle if there are coarser levels.
// Adding the two, and not applying them in turn, leaves one pass over the matrix in an iteration.

import math
import parallel
import ./blocks { Blocks, max_blocks }
import ./equations { rounding }
import ./goals { Goals, Squares }
import ./inverse_diagonal { is_node_still, is_still }
import ./levels { Hierarchy, Level }
import ./multigrid
import ./nodes { Rows }
import ./suitability { flatness }
import ./transfer
import ./tying { Tying }
import ./vectors
import ./weights { words_per_node }

pub type Ending =
  // Or it got as near as floats allow.
  | reached_goal
  | out_of_iterations
  // The matrix seems not to curve upward along `direction`.
  | no_curvature(Push)
  | overflowed

// The part of the residual that's along a direction. If nothing resists that direction, then no
// correction can take this much away, from the residual or from its scaled form.
pub data Push { plain: F64, scaled: F64 }

pub data Run { ending: Ending, iterations: Int }

pub fn Run.has_broken_down(self) -> Bool { @ending is :no_curvature(_) | :overflowed }

pub data Limits { goals: Goals, max_iterations: Int }

// All that a run reads, apart from the matrix's rows.
pub data Round { tying: Tying, inverse_diagonal: [F64], hierarchy: read Hierarchy, limits: Limits }

// Looks for the correction that solves `A correction = residual`. `scratch` has three vectors, and
// is left with the correction and then the last direction. `memory` has the levels. A still
// unknown's item of `residual` has to be 0, and so are its results.
pub fn run<width>(
  rows: any Rows,
  round: Round,
  edit residual: [F64],
  edit scratch: [F64],
  edit memory: [F64],
) -> Run {
  require round.limits.max_iterations > 0
  claim 1 <= result.iterations <= round.limits.max_iterations

  size = residual.size
  iterate<width>(
    rows,
    round.tying,
    Preconditioner {
      inverse_diagonal: round.inverse_diagonal,
      levels: round.hierarchy.levels(),
      is_factored: round.hierarchy.is_factored,
    },
    round.limits,
    edit residual,
    correction: edit scratch[..size],
    direction: edit scratch[size..2 * size],
    product: edit scratch[2 * size..3 * size],
    edit memory,
  )
}

data Preconditioner { inverse_diagonal: [F64], levels: [Level], is_factored: Bool }

fn iterate<width>(
  rows: any Rows,
  tying: Tying,
  preconditioner: Preconditioner,
  limits: Limits,
  edit residual: [F64],
  edit correction: [F64],
  edit direction: [F64],
  edit product: [F64],
  edit memory: [F64],
) -> Run {
  require limits.max_iterations > 0
  claim 1 <= result.iterations <= limits.max_iterations

  inverse_diagonal = preconditioner.inverse_diagonal
  correction.fill(0.0)
  direction.fill(0.0)

  // The first step is of nothing, and carries nothing over.
  var squares = update_residual(0.0, direction, inverse_diagonal, edit residual)
  var step = 0.0, last_weighted = F64.infinity(), goals = limits.goals
  for done in 0..limits.max_iterations {
    // This is r' M r, for the residual r and the preconditioner M.
    weighted = preconditioner.diagonal_share(width) * squares.weighted
      + preconditioner.run_cycle<width>(residual, edit memory, edit product)
    flat_curvature = advance<width>(
      preconditioner,
      memory,
      step,
      weighted / last_weighted,
      residual,
      edit correction,
      edit direction,
    )
    curvature = if tying.ties.is_empty() {
      multiply<width>(rows, inverse_diagonal, direction, edit product)
    } else {
      multiply_tied<width>(rows, tying, inverse_diagonal, edit direction, edit product)
    }

    if not curvature.is_finite() { return Run { ending: :overflowed, iterations: done + 1 } }

    if curvature <= flat_curvature {
      // For the direction v, v' r is `weighted`. The scaled push is over the mean diagonal along v,
      // which is v' D v / v' v.
      length = vectors.length(direction)
      push = Push {
        plain: weighted / length,
        scaled: weighted / flat_curvature * clear_flatness * length,
      }

      return Run { ending: :no_curvature(push), iterations: done + 1 }
    }

    (step, last_weighted) = (weighted / curvature, weighted)
    squares = update_residual(step, product, inverse_diagonal, edit residual)
    is_done = goals.are_reached(squares, residual, inverse_diagonal, () => {
      in_nodes = product.size / width * width
      allowance_for<width>(rows, tying, inverse_diagonal, correction, edit product[..in_nodes])
    })

    if is_done {
      vectors.add(step, direction, edit correction)
      return Run { ending: :reached_goal, iterations: done + 1 }
    }
  }

  vectors.add(step, direction, edit correction)
  Run { ending: :out_of_iterations, iterations: limits.max_iterations }
}

// Returns the scaled error that rounding can account for in `A correction`.
fn allowance_for<width>(
  rows: any Rows,
  tying: Tying,
  inverse_diagonal: [F64],
  correction: [F64],
  edit scratch: [F64],
) -> F64 {
  own_inverses = if tying.ties.is_empty() { inverse_diagonal } else { tying.own_inverses }
  scratch.parallel_chunks(width * Blocks.of(scratch.size / width).size, (first, edit block) => {
    for at in 0..block.size by width {
      if is_node_still<width>(own_inverses, (first + at) / width) {
        block[at..at + width].fill(0.0)
        continue
      }

      var sums = [0.0; width]
      nodes.each_link<width>(rows, (first + at) / width, (neighbor, link) => {
        for part in 0..width {
          for lane in 0..width {
            sums[part] += (link[part][lane] * correction[width * neighbor + lane]).abs()
          }
        }
      })

      for part in 0..width {
        block[at + part] = rounding * sums[part] * inverse_diagonal[first + at + part]
      }
    }
  })

  vectors.length(scratch)
}

// How much the inverse diagonal counts beside the cycle. In elasticity it overshoots more.
fn Preconditioner.diagonal_share(self, width: Int) -> F64 {
  if width > 1 and not @levels.is_empty() { 0.5 } else { 1.0 }
}

// Leaves the cycle's solution in `memory`, and returns its part of r' M r.
fn Preconditioner.run_cycle<width>(
  self,
  residual: [F64],
  edit memory: [F64],
  edit scratch: [F64],
) -> F64 {
  level = @levels.first() else return 0.0
  multigrid.cycle<width>(@levels, @is_factored, residual, edit memory, edit scratch)
  math.dot(memory[level.vectors_start()..][..level.size], multigrid.solution_in(memory, level))
}

// Does what `multiply` does, with the followers moving too, and their forces passed to the leaders.
fn multiply_tied<width>(
  rows: any Rows,
  tying: Tying,
  inverse_diagonal: [F64],
  edit direction: [F64],
  edit product: [F64],
) -> F64 {
  for tie in tying.ties {
    direction[tie.follower] = tie.leaders.sum(leader => leader.weight * direction[leader.unknown])
  }

  // Any unknowns after the last whole node have no coefficients.
  product[product.size / width * width..].fill(0.0)
  curvature = multiply<width>(rows, tying.own_inverses, direction, edit product)
  for tie in tying.ties {
    direction[tie.follower] = 0.0
    force = replace(edit product[tie.follower], 0.0)
    for leader in tie.leaders {
      if not is_still(inverse_diagonal[leader.unknown]) {
        product[leader.unknown] += leader.weight * force
      }
    }
  }

  curvature
}

// Sets `product` to `A direction` for the unknowns that move, and returns `direction' product`.
fn multiply<width>(
  rows: any Rows,
  inverse_diagonal: [F64],
  direction: [F64],
  edit product: [F64],
) -> F64 {
  blocks = Blocks.of(product.size / width)
  var sums = [0.0; max_blocks]
  parallel.each_index(blocks.count, k => {
    edit block = product.chunk_up_to(k, width * blocks.size)
    inverses = inverse_diagonal.chunk_up_to(k, width * blocks.size)
    multiply_block<width>(rows, k * blocks.size, inverses, direction, edit block)
    sums[k] = math.dot(direction.chunk_up_to(k, width * blocks.size), block)
  })

  math.sum(sums[..blocks.count])
}

simd fn multiply_block<width>(
  rows: any Rows,
  first_node: Size,
  inverses: [F64],
  direction: [F64],
  edit product: [F64],
) {
  require inverses.size == product.size

  for at in 0..product.size / width {
    sums = if is_node_still<width>(inverses, at) {
      [0.0; width]
    } else {
      nodes.product<width>(rows, first_node + at, direction)
    }

    for part in 0..width {
      row = width * at + part
      product[row] = if is_still(inverses[row]) { 0.0 } else { sums[part] }
    }
  }
}

fn update_residual(
  step: F64,
  product: [F64],
  inverse_diagonal: [F64],
  edit residual: [F64],
) -> Squares {
  blocks = Blocks.of(residual.size)
  var plain = [0.0; max_blocks], weighted = [0.0; max_blocks]
  parallel.each_index(blocks.count, k => {
    edit block = residual.chunk_up_to(k, blocks.size)
    vectors.add_here(-step, product.chunk_up_to(k, blocks.size), edit block)
    inverses = inverse_diagonal.chunk_up_to(k, blocks.size)
    plain[k] = math.dot(block, block)
    weighted[k] = math.sum_of_pairs(block, inverses, (item, inverse) => item * inverse * item)
  })

  Squares { plain: math.sum(plain[..blocks.count]), weighted: math.sum(weighted[..blocks.count]) }
}

// The half leaves a margin, so that an exact test of a direction will agree that it's flat.
const clear_flatness = 0.5 * flatness

// Moves the correction along the direction, and then turns the direction toward the preconditioned
// residual. Returns `clear_flatness` times v' D v, for the new direction v and the diagonal D. That
// factor is taken into each term, since v' D v may overflow while v' A v is neither flat nor huge.
fn advance<width>(
  preconditioner: Preconditioner,
  memory: [F64],
  step: F64,
  carry: F64,
  residual: [F64],
  edit correction: [F64],
  edit direction: [F64],
) -> F64 {
  blocks = Blocks.of(residual.size.ceil_div(width))
  size = width * blocks.size
  var sums = [0.0; max_blocks]
  parallel.each_index(blocks.count, k => {
    edit turned = direction.chunk_up_to(k, size)
    inverses = preconditioner.inverse_diagonal.chunk_up_to(k, size)
    turn(
      step,
      carry,
      preconditioner.diagonal_share(width),
      inverses,
      residual.chunk_up_to(k, size),
      edit correction.chunk_up_to(k, size),
      edit turned,
    )
    if preconditioner.levels.first() is some(level) {
      weights = level.weights(memory).chunk_up_to(k, words_per_node(width) * blocks.size)
      transfer.interpolate<width>(
        weights,
        inverses,
        multigrid.solution_in(memory, level),
        edit turned,
      )
    }

    sums[k] = math.sum_of_pairs(turned, inverses, (item, inverse) => if is_still(inverse) {
      0.0
    } else {
      item / inverse * (clear_flatness * item)
    })
  })

  math.sum(sums[..blocks.count])
}

simd fn turn(
  step: F64,
  carry: F64,
  share: F64,
  inverses: [F64],
  residual: [F64],
  edit correction: [F64],
  edit direction: [F64],
) {
  require inverses.size == residual.size,
    correction.size == residual.size,
    direction.size == residual.size

  for at, item in residual {
    correction[at] += step * direction[at]
    direction[at] = share * inverses[at] * item + carry * direction[at]
  }
}
