// Finds evidence that a matrix doesn't suit conjugate gradients, which need it to be symmetric and
// positive definite. The rows and columns of fixed unknowns don't matter.

part proofs/suitability

import math
import parallel
import ./blocks { Blocks, max_blocks }
import ./equations { Equations }
import ./exact
import ./followers { Followers }
import ./inverse_diagonal { inverse_of, is_still, is_unfit, still, unfit }
import ./matrix { Matrix, coefficient_is_stored_or_zero, stored_is_coefficient }
import ./mirrors
import ./problem { Asymmetry, Diagonal, Direction, Problem }
import ./ties { Tie, are_obeyed, obey }
import ./unused

// What a problem says of single coefficients is what the matrix holds, among its unfixed unknowns,
// and it does rule the matrix out.
pub spec fn is_borne_out(problem: Problem, equations: Equations, tolerance: F64) -> Bool {
  match problem {
    :diagonal_not_positive(found) => equations.is_unfixed(found.row)
      and identical(found.value, equations.matrix.coefficient(found.row, found.row))
      and (found.value < 0.0
        or (equations.is_free(found.row) and not (equations.diagonal_at(found.row) > 0.0)))
    :not_symmetric(pair) => is_asymmetry(pair, equations, tolerance)
    else => true
  }
}

// A problem with a diagonal doesn't name an unused unknown.
pub spec fn spares_unused(problem: Problem, equations: Equations) -> Bool {
  not (problem is :diagonal_not_positive(found) and equations.is_unused(found.row))
}

// Each free unknown's diagonal is positive, once its followers' are added in, unless it's skipped.
pub spec fn has_positive_diagonals(equations: Equations, skips_unused: Bool) -> Bool {
  every row in 0..equations.matrix.row_starts.size - 1 {
    if equations.is_free(row) {
      equations.diagonal_at(row) > 0.0 or (skips_unused and equations.is_unused(row))
    }
  }
}

spec fn is_asymmetry(pair: Asymmetry, equations: Equations, tolerance: F64) -> Bool {
  opaque

  matrix = equations.matrix
  equations.is_unfixed(pair.row)
    and equations.is_unfixed(pair.column)
    and identical(pair.value, matrix.coefficient(pair.row, pair.column))
    and identical(pair.mirror, matrix.coefficient(pair.column, pair.row))
    and pair.value != pair.mirror
    and is_too_large(
      pair.value - pair.mirror,
      matrix.coefficient(pair.row, pair.row),
      matrix.coefficient(pair.column, pair.column),
      tolerance,
    )
}

// The difference is over `tolerance` times the geometric mean of two diagonal coefficients, by more
// than the rounding of that product.
spec fn is_too_large(difference: F64, one: F64, other: F64, tolerance: F64) -> Bool {
  difference.abs() > tolerance * (one.sqrt() * other.sqrt()) * (1.0 + 4.0 * F64.epsilon())
}

// Among the unfixed unknowns, no diagonal is negative and no asymmetry is over the tolerance.
pub spec fn seems_suitable(equations: Equations, tolerance: F64) -> Bool {
  opaque

  every row in 0..equations.matrix.row_starts.size - 1 {
    if equations.is_unfixed(row) {
      equations.matrix.coefficient(row, row) >= 0.0 and every column in 0..row {
        if equations.is_unfixed(column) { is_mirrored(equations.matrix, row, column, tolerance) }
      }
    }
  }
}

// That what's clearly allowed is never too large is only tested, since it's a matter of rounding.
spec fn is_mirrored(matrix: Matrix, row: Int, column: Int, tolerance: F64) -> Bool {
  opaque

  (value, mirror) = (matrix.coefficient(row, column), matrix.coefficient(column, row))
  (one, other) = (matrix.coefficient(row, row), matrix.coefficient(column, column))
  value == mirror
    or not is_too_large(value - mirror, one, other, tolerance)
    or not is_too_large(mirror - value, other, one, tolerance)
    or 2.0 * (value - mirror).abs() * max(inverse_of(one), inverse_of(other)) < tolerance
}

// It's 0 for each fixed unknown, and the inverse of a diagonal that isn't negative for each other.
pub spec fn is_preconditioner(inverse: [F64], equations: Equations) -> Bool {
  inverse.size == equations.matrix.row_starts.size - 1 and every row, item in inverse {
    diagonal = equations.matrix.coefficient(row, row)
    if equations.is_unfixed(row) {
      diagonal >= 0.0 and item != 0.0 and identical(item, inverse_of(diagonal))
    } else {
      item == 0.0
    }
  }
}

// Computes the inverse diagonal, in which just the fixed unknowns are still.
pub fn invert_diagonal(equations: Equations, edit inverse: [F64], skips_unused: Bool = false)
    fails Problem {
  require inverse.size == equations.matrix.size()
  proved require equations.are_sound(inverse.size)
  claim never panics
  claim if succeeds { is_preconditioner(inverse, equations) }
  claim if succeeds and equations.ties.is_empty() {
    has_positive_diagonals(equations, skips_unused)
  }

  claim if fails problem {
    problem is :diagonal_not_positive(_) and is_borne_out(problem, equations, 0.0)
  }

  claim if fails problem {
    spares_unused(problem, equations) or (not skips_unused and equations.ties.is_empty())
  }

  inverse.fill(1.0)
  for position, given in equations.fixed {
    invariant every row in 0..inverse.size {
      identical(
        inverse[row],
        if equations.fixed[..position].any(each => each.unknown == row) { 0.0 } else { 1.0 },
      )
    }

    inverse[given.unknown] = still
  }

  inverse.parallel_chunks(Blocks.of(inverse.size).size, (first, edit block) => {
    invariant every row in 0..min(first, inverse.size) {
      identical(inverse[row], marked(equations, row, skips_unused))
    }

    invariant every row in first..inverse.size {
      identical(inverse[row], if equations.is_unfixed(row) { 1.0 } else { 0.0 })
    }

    invert_block(equations, first, skips_unused, edit block)
  })

  row = inverse.find_where(item => is_unfit(item)) else return
  fail :diagonal_not_positive(Diagonal { row, value: equations.matrix.at(row, row) })
}

// Inverts the diagonal of each unknown that isn't still, or marks it as unfit. With ties, one of 0
// is left to `invert_tied_diagonal`.
inline fn invert_block(equations: Equations, first: Size, skips_unused: Bool, edit block: [F64]) {
  proved require equations.matrix.is_sound(), first + block.size <= equations.matrix.size()
  proved require every at, item in block {
    identical(item, if equations.is_unfixed(first + at) { 1.0 } else { 0.0 })
  }

  claim every at, item in block { identical(item, marked(equations, first + at, skips_unused)) }
  claim never panics

  has_ties = not equations.ties.is_empty()
  for at, edit item in block {
    if is_still(item) { continue }
    value = equations.matrix.at(first + at, first + at)
    is_fit = value > 0.0
      or (value == 0.0 and (has_ties or (skips_unused and equations.matrix.is_blank(first + at))))
    item = if is_fit { inverse_of(value) } else { unfit }
  }
}

// Computes it with ties, so that the followers are still too. It fails at a free unknown that has
// no diagonal of its own, and gets none from a follower, unless it's skipped.
pub fn invert_tied_diagonal(
  equations: Equations,
  followers: Followers,
  edit inverse: [F64],
  skips_unused: Bool = false,
) fails Problem {
  proved require equations.are_sound(inverse.size), followers.are_for(equations.ties, inverse.size)
  claim never panics
  claim if succeeds { has_positive_diagonals(equations, skips_unused) }
  claim if fails problem {
    problem is :diagonal_not_positive(_) | :overflowed and is_borne_out(problem, equations, 0.0)
  }

  claim if fails problem { spares_unused(problem, equations) or not skips_unused }
  claim if succeeds { equations.are_free_where_nonzero(inverse) }

  for row, edit item in inverse {
    is_skipped = skips_unused and equations.is_bare(followers, row)
    item = if is_skipped { 1.0 } else { equations.diagonal(followers, row) }
  }

  equations.fill_unfree(1.0, edit inverse)
  if inverse.find_where(diagonal => not (diagonal > 0.0)) is some(row) {
    fail :diagonal_not_positive(Diagonal { row, value: equations.matrix.at(row, row) })
  }

  // An infinite diagonal would hide its row from the scaled error.
  if inverse.any(diagonal => not diagonal.is_finite()) { fail :overflowed }

  for edit item in inverse { item = inverse_of(item) }
  equations.fill_unfree(still, edit inverse)
}

// Fails at the first coefficient that differs from its mirror image by more than `tolerance` times
// the geometric mean of their two diagonal coefficients. Measured against the coefficient itself,
// one that should have canceled to zero would never pass.
pub fn check_symmetry(
  equations: Equations,
  inverse_diagonal: [F64],
  tolerance: F64,
  edit scratch: [F64],
) fails Problem {
  proved require equations.matrix.is_sound(), is_preconditioner(inverse_diagonal, equations)
  proved require scratch.size == inverse_diagonal.size
  claim never panics
  claim if succeeds { seems_suitable(equations, tolerance) }
  claim if fails problem {
    problem is :not_symmetric(_) and is_borne_out(problem, equations, tolerance)
  }

  // The search below is far slower, and is only needed to name a coefficient, or if one is stored
  // without its mirror image.
  if is_clearly_symmetric(equations, inverse_diagonal, tolerance, edit scratch) { return }

  // The loop doesn't fail by itself, since it would then allocate room for each block's failure.
  blocks = Blocks.of(inverse_diagonal.size)
  var found: [Asymmetry?; max_blocks] = [none; max_blocks]
  parallel.each_index(blocks.count, k => {
    invariant every each in found {
      if each is some(pair) { is_asymmetry(pair, equations, tolerance) }
    }

    invariant if found[..k].all(each => each is none) {
      every row in 0..min(k * blocks.size, inverse_diagonal.size) {
        is_row_mirrored(equations, row, tolerance)
      }
    }

    end = min((k + 1) * blocks.size, inverse_diagonal.size)
    found[k] = find_asymmetry(equations, k * blocks.size, end, inverse_diagonal, tolerance)
  })

  for k, first_in_block in found {
    invariant found[..k].all(each => each is none)

    if first_in_block is some(pair) { fail :not_symmetric(pair) }
  }

  proof rows_are_mirrored(equations, inverse_diagonal, tolerance)
}

// It only has to be right when it returns true.
fn is_clearly_symmetric(
  equations: Equations,
  inverse_diagonal: [F64],
  tolerance: F64,
  edit scratch: [F64],
) -> Bool {
  proved require equations.matrix.is_sound(), is_preconditioner(inverse_diagonal, equations)
  proved require scratch.size == inverse_diagonal.size
  claim never panics
  claim if result { seems_suitable(equations, tolerance) }

  is_matched = mirrors.all_match(equations.matrix, edit scratch, (row, column, value, mirror) => {
    inverse_diagonal.get(row) is some(one)
      and inverse_diagonal.get(column) is some(other)
      and is_clearly_allowed(value - mirror, one, other, tolerance)
  })

  prove every row in 0..inverse_diagonal.size {
    every column in 0..row {
      if is_matched and equations.is_unfixed(row) and equations.is_unfixed(column) {
        is_mirrored(equations.matrix, row, column, tolerance)
      }
    }
  }

  is_matched
}

// This keeps a difference that's just at the tolerance from being reported.
const rounding_margin = 1.0 + 4.0 * F64.epsilon()

// Returns the first asymmetry in the rows `first..end`.
fn find_asymmetry(
  equations: Equations,
  first: Int,
  end: Int,
  inverse_diagonal: [F64],
  tolerance: F64,
) -> Asymmetry? {
  proved require equations.matrix.is_sound(), is_preconditioner(inverse_diagonal, equations)
  claim if result is some(pair) { is_asymmetry(pair, equations, tolerance) }
  claim if result is none {
    every row in first..end { is_row_mirrored(equations, row, tolerance) }
  }

  claim never panics
  proved require 0 <= first, end <= inverse_diagonal.size

  for row in first..end {
    if find_in_row(equations, row, inverse_diagonal, tolerance) is some(pair) { return pair }
  }

  none
}

fn find_in_row(
  equations: Equations,
  row: Int,
  inverse_diagonal: [F64],
  tolerance: F64,
) -> Asymmetry? {
  proved require equations.matrix.is_sound(), is_preconditioner(inverse_diagonal, equations)
  claim if result is some(pair) { is_asymmetry(pair, equations, tolerance) }
  claim if result is none { is_row_mirrored(equations, row, tolerance) }
  claim never panics
  proved require 0 <= row < inverse_diagonal.size

  matrix = equations.matrix
  if is_still(inverse_diagonal[row]) { return none }

  values = matrix.values_of(row)
  for k, column in matrix.columns_of(row) {
    proof stored_is_coefficient(matrix, matrix.row_starts[row] + k, row)
    (value, mirror) = (values[k], matrix.at(column, row))
    if value == mirror or is_still(inverse_diagonal[column]) { continue }

    // The inverses won't do here, since that of a tiny diagonal overflows.
    mean = matrix.at(row, row).sqrt() * matrix.at(column, column).sqrt()
    if (value - mirror).abs() > tolerance * mean * rounding_margin {
      return Asymmetry { row, column, value, mirror }
    }
  }

  none
}

// Returns true only if `find_in_row` would allow the difference between two unknowns, whose
// inverse diagonals are given. It leaves a close call to that, and so needs no root or division.
inline fn is_clearly_allowed(difference: F64, one: F64, other: F64, tolerance: F64) -> Bool {
  is_still(one) or is_still(other) or 2.0 * difference.abs() * max(one, other) < tolerance
}

// A direction `v` is flat if `v' A v` is at most this times `v' D v`, where D is the diagonal. The
// rounding of the matrix's coefficients could account for that much.
pub const flatness = 32.0 * F64.epsilon()

// Below this, products that underflowed could sway the verdict on a direction.
const min_weight = 1e-280

// The vector is evidence of this problem, if that's one of the two that come with a direction.
pub spec fn is_shown_by(problem: Problem, equations: Equations, vector: [F64]) -> Bool {
  match problem {
    :indefinite(found) =>
      describes(found, equations, vector) and found.curvature < -32.0 * F64.epsilon()
    :singular(found) =>
      describes(found, equations, vector) and found.curvature.abs() <= 32.0 * F64.epsilon()
    else => true
  }
}

// The vector moves an unknown by 1, moves no fixed or unused one, obeys the ties, and has the
// curvature that's reported.
spec fn describes(found: Direction, equations: Equations, vector: [F64]) -> Bool {
  equations.is_unfixed(found.peak)
    and vector.get(found.peak) == 1.0
    and (every given in equations.fixed { vector.get(given.unknown) == 0.0 })
    and unused.are_zero(vector, equations)
    and are_obeyed(equations.ties, vector)
    and curvature_of(equations.matrix, equations.ties, vector) == found.curvature
}

// Scales a suspect direction so that its largest item is 1, and returns what it shows of the
// matrix, if anything. Nothing is taken on trust from the iteration, not even its zeros or
// its followers.
pub fn judge_direction(equations: Equations, edit direction: [F64]) -> Problem? {
  require direction.size == equations.matrix.size()
  proved require equations.are_sound(direction.size), unused.are_zero(direction, equations)
  claim never panics
  claim if result is some(problem) {
    problem is :indefinite(_) | :singular(_) and is_shown_by(problem, equations, direction)
  }

  for position, given in equations.fixed {
    invariant every done in equations.fixed[..position] { direction.get(done.unknown) == 0.0 }

    direction[given.unknown] = 0.0
  }

  prove unused.are_zero(direction, equations)
  if not equations.ties.is_empty() {
    // Once it's scaled, the direction isn't so small that its followers would lose digits.
    _ = try scale_to_peak(edit direction)
    prove unused.are_zero(direction, equations)
    obey(equations.ties, edit direction)
    prove unused.are_zero(direction, equations)
  }

  peak = try scale_to_peak(edit direction)
  prove unused.are_zero(direction, equations)
  if not are_obeyed(equations.ties, direction) { return none }

  found = Direction {
    curvature: try curvature_of(equations.matrix, equations.ties, direction),
    peak,
  }

  if found.curvature < -flatness { return :indefinite(found) }
  if found.curvature <= flatness { :singular(found) } else { none }
}

// Divides a direction by its largest item, and returns where that is.
fn scale_to_peak(edit direction: [F64]) -> Int? {
  claim never panics
  claim every at, item in old direction { item != 0.0 or direction[at] == 0.0 }
  claim if result is some(peak) { direction.get(peak) == 1.0 }

  peak = try direction.find_max_by(item => item.abs())
  scale = direction[peak]
  if scale == 0.0 or not scale.is_finite() { return none }

  for edit item in direction { item /= scale }

  peak
}

// Returns `v' A v / v' D v`, unless floats can't tell. The sums are exact, so that rounding never
// condemns a sound matrix.
inline fn curvature_of(matrix: Matrix, ties: [Tie], direction: [F64]) -> F64? {
  // The direction's length doesn't matter, so in extreme units another keeps the sums in range.
  curvature_at_scale(matrix, ties, direction, 1.0)
    else curvature_at_scale(matrix, ties, direction, F64(1).ldexp(300))
    else curvature_at_scale(matrix, ties, direction, F64(1).ldexp(-32))
}

// Returns none if, with the direction times `scale`, a sum is too small or too large.
fn curvature_at_scale(matrix: Matrix, ties: [Tie], direction: [F64], scale: F64) -> F64? {
  var whole = math.ExactSum.new(), diagonal = math.ExactSum.new()
  for row, unscaled in direction {
    (values, item) = (matrix.values_of(row), scale * unscaled)
    for k, column in matrix.columns_of(row) {
      exact.add_triple_product(edit whole, values[k], item, scale * direction[column])
      if column == row {
        exact.add_triple_product(edit diagonal, values[k], item, item)
      }
    }
  }

  // A follower's diagonal counts at its leaders instead.
  for tie in ties {
    (value, item) = (matrix.at(tie.follower, tie.follower), scale * direction[tie.follower])
    exact.add_triple_product(edit diagonal, -value, item, item)
    for leader in tie.leaders {
      part = leader.weight * (scale * direction[leader.unknown])
      exact.add_triple_product(edit diagonal, value, part, part)
    }
  }

  (energy, weight) = (whole.value(), diagonal.value())
  if not (energy.is_finite() and weight.is_finite() and weight >= min_weight) { return none }
  energy / weight
}
