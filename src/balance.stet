// The third test of an answer: its errors have to be small beside the forces that it really
// carries.
//
// The first test goes by the error at rest. A known value beside a stiff link, or a penalty, makes
// that far larger than any real force, and so larger than what holds a whole part out of place.

import parallel
import ./blocks { Blocks, max_blocks }
import ./equations { Equations, Errors, rounding }
import ./followers { Followers }
import ./matrix { Matrix }
import ./tolerances { Tolerances, most_left }
import ./vectors

// `x` passes the third test, or the model is too even to need it.
pub spec fn is_kept_by(x: [F64], equations: Equations, relative_tolerance: F64) -> Bool {
  opaque

  if not equations.are_sound(x.size) { return false }

  at_rest = equations.errors_of(equations.at_rest(x.size))
  tolerances = Tolerances { absolute: 0.0, relative: relative_tolerance, at_rest }
  weakest = weakest_link(equations.matrix)
  forces = vectors.length(forces_of(x, equations.matrix))
  imbalance = vectors.length(unexcused_errors(x, equations, tolerances))

  // The imbalance is a part of the error, and one reaction is a part of the forces. So either of
  // those may stand in for the other.
  is_even(tolerances, weakest)
    or is_met_by_a_reaction(tolerances, equations, x, equations.error_of(x))
    or any length in [equations.error_of(x), imbalance] {
      length <= tolerance_by(tolerances, forces) or length <= least_tolerance(tolerances, weakest)
    }
}

spec fn forces_of(x: [F64], matrix: Matrix) -> [F64] {
  require matrix.is_sound(), x.size == matrix.size()

  range_list(0, x.size).map(row => force_at(matrix, row, x))
}

spec fn unexcused_errors(x: [F64], equations: Equations, tolerances: Tolerances) -> [F64] {
  known = known_size(tolerances, equations)
  range_list(0, x.size).map(row => unless_excused(tolerances, known, row_of(x, equations, row)))
}

spec fn row_of(x: [F64], equations: Equations, row: Int) -> Row {
  Row {
    error: if equations.is_free(row) { equations.error_at(row, x) } else { 0.0 },
    allowance: equations.allowance_at(row, x),
    diagonal: equations.diagonal_at(row),
    unknown: x[row],
    sum: equations.matrix.values_of(row).sum(),
  }
}

// How an attempt fails the test, and what the next round should aim for.
pub data Imbalance {
  // The length of the errors that aren't excused.
  amount: F64,
  goal: F64,
  // The round needn't count a row whose error, divided by its diagonal, is within this.
  noise: F64,
}

// Returns none if `x` passes. `errors` and `residual` are what `measure` found of it.
pub fn check(
  equations: Equations,
  followers: Followers,
  tolerances: Tolerances,
  x: [F64],
  errors: Errors,
  residual: [F64],
  edit scratch: [F64],
) -> Imbalance? {
  proved require equations.are_sound(x.size), followers.are_for(equations.ties, x.size)
  proved require identical(tolerances.at_rest, equations.errors_of(equations.at_rest(x.size)))
  proved require identical(errors, equations.errors_of(x))
  proved require identical(residual, equations.residual_of(x)), scratch.size == x.size
  claim (result is none) == is_kept_by(x, equations, tolerances.relative)

  // Each step costs more than the one before, and most models need only the first.
  if is_met_by_a_reaction(tolerances, equations, x, errors.plain) { return none }

  weakest = weakest_link(equations.matrix)
  least = least_tolerance(tolerances, weakest)
  if is_even(tolerances, weakest) or errors.plain <= least { return none }

  vectors.fill_by(edit scratch, row => force_at(equations.matrix, row, x))
  prove identical(scratch, forces_of(x, equations.matrix))
  by_forces = tolerance_by(tolerances, vectors.length(scratch))
  if errors.plain <= by_forces { return none }

  find_unexcused(equations, followers, tolerances, x, residual, edit scratch)
  amount = vectors.length(scratch)
  if amount <= by_forces or amount <= least { return none }

  worst = scratch.find_max_by(error => error.abs()) else panic("an empty model has no imbalance")
  Imbalance {
    amount,
    goal: goal_for(amount, by_forces, least),
    noise: noise_for(
      typical_allowance: errors.allowance / F64(x.size).sqrt(),
      worst_error: scratch[worst].abs() / equations.diagonal(followers, worst),
    ),
  }
}

// A round aims well inside either tolerance, so that it seldom takes another. If the attempt is far
// off, its forces are mostly its own errors, and will shrink with them, so it aims further still.
fn goal_for(amount: F64, by_forces: F64, least: F64) -> F64 {
  max(by_forces * min((by_forces / amount).powi(2), most_left), least * most_left)
}

// A row that a round passes over has to be well inside what rounding excuses in a typical one. The
// worst row may not be typical, so it has to count until it's well below what a round may leave of
// it. Each of these is divided by the row's diagonal.
fn noise_for(typical_allowance: F64, worst_error: F64) -> F64 {
  min(typical_allowance * (excused_share * most_left), worst_error * (most_left * most_left))
}

fn find_unexcused(
  equations: Equations,
  followers: Followers,
  tolerances: Tolerances,
  x: [F64],
  residual: [F64],
  edit errors: [F64],
) {
  proved require equations.are_sound(x.size), followers.are_for(equations.ties, x.size)
  proved require identical(residual, equations.residual_of(x)), errors.size == x.size
  claim identical(errors, unexcused_errors(x, equations, tolerances))

  known = known_size(tolerances, equations)
  errors.parallel_chunks(Blocks.of(x.size).size, (first, edit block) => {
    invariant every row in 0..min(first, x.size) {
      identical(errors[row], unless_excused(tolerances, known, row_of(x, equations, row)))
    }

    for at in 0..block.size {
      invariant every done in 0..at {
        identical(
          block[done],
          unless_excused(tolerances, known, row_of(x, equations, first + done)),
        )
      }

      block[at] =
        unless_excused(tolerances, known, Row.of(equations, followers, x, residual, first + at))
    }
  })
}

// By default it's a thousandth of the forces, which the first test already gives a plain model.
fn tolerance_by(tolerances: Tolerances, forces: F64) -> F64 {
  10.0 * tolerances.relative.sqrt() * forces
}

fn is_met_by_a_reaction(
  tolerances: Tolerances,
  equations: Equations,
  x: [F64],
  error: F64,
) -> Bool {
  proved require equations.are_sound(x.size)
  claim never panics

  equations.fixed.any(
    given => error <= tolerance_by(tolerances, force_at(equations.matrix, given.unknown, x).abs())
  )
}

// A model may carry no forces at all. This much would hardly stretch even its weakest link.
fn least_tolerance(tolerances: Tolerances, weakest: F64) -> F64 {
  10.0 * tolerances.scaled() * weakest
}

// The first test is little wider than if every link were as weak as the weakest.
fn is_even(tolerances: Tolerances, weakest: F64) -> Bool {
  tolerances.at_rest.plain <= 1e3 * tolerances.at_rest.scaled * weakest
}

// Returns about the size of the values that are given, as fixed ones or by penalties.
fn known_size(tolerances: Tolerances, equations: Equations) -> F64 {
  var largest = tolerances.at_rest.scaled
  for given in equations.fixed { largest = max(largest, given.value.abs()) }
  largest
}

// The first three have the row's followers' added in. `allowance` is the second test's, and `sum`
// is of the row's coefficients.
data Row { error: F64, allowance: F64, diagonal: F64, unknown: F64, sum: F64 }

fn Row.of(equations: Equations, followers: Followers, x: [F64], residual: [F64], row: Int) -> Row {
  proved require equations.are_sound(x.size), followers.are_for(equations.ties, x.size)
  proved require identical(residual, equations.residual_of(x)), 0 <= row < x.size
  claim never panics
  claim identical(result, row_of(x, equations, row))

  Row {
    error: residual[row],
    allowance: equations.allowance(followers, row, x),
    diagonal: equations.diagonal(followers, row),
    unknown: x[row],
    sum: equations.matrix.values_of(row).sum(),
  }
}

// Rounding excuses 2 epsilons of a row's terms here, where the second test allows 16. A wider
// excuse hides more of a force that holds a stiff part out of place.
const excused_share = 2.0 * F64.epsilon() / rounding

// Returns a row's error, or 0 if it's excused.
fn unless_excused(tolerances: Tolerances, known: F64, row: Row) -> F64 {
  // A leader's rounding moves its followers, even if they're near 0 and so add no terms.
  by_terms = max(row.allowance, rounding * row.diagonal * row.unknown.abs()) * excused_share

  // The ceiling stops a loose part from earning an excuse by drifting. Without the floor, an
  // unknown that should be 0 would never be near enough.
  (floor, ceiling) = (1e-20 * known * row.diagonal, 1e-8 * known * row.diagonal)
  by_rounding = max(min(by_terms, ceiling), floor)

  // The second test is enough for a row that's held by the ground, as a penalty's is.
  if row.error.abs() <= max(by_rounding, row.sum * tolerances.scaled()) { 0.0 } else { row.error }
}

// Returns the net force of a row's links, which is its load or its reaction. Moving the whole model
// adds nothing to it, and nor does a penalty.
inline fn force_at(matrix: Matrix, row: Int, x: [F64]) -> F64 {
  proved require matrix.is_sound(), x.size == matrix.size(), 0 <= row < x.size
  claim never panics

  values = matrix.values_of(row)
  var sum = 0.0
  for k, column in matrix.columns_of(row) {
    // An unused unknown's guess may be so far off that the difference overflows.
    if values[k] != 0.0 { sum += values[k] * (x[column] - x[row]) }
  }

  sum
}

// Returns the size of the smallest coefficient that isn't 0. A row's sum links it to the ground, so
// none of its coefficients counts as less than that.
fn weakest_link(matrix: Matrix) -> F64 {
  proved require matrix.is_sound()
  claim never panics

  blocks = Blocks.of(matrix.size())
  var found = [F64.infinity(); max_blocks]
  parallel.each_index(blocks.count, k => {
    found[k] = weakest_in(matrix, k * blocks.size, min((k + 1) * blocks.size, matrix.size()))
  })

  found[..blocks.count].min() else F64.infinity()
}

simd fn weakest_in(matrix: Matrix, first: Int, end: Int) -> F64 {
  proved require matrix.is_sound(), 0 <= first, end <= matrix.size()
  claim never panics

  var weakest = F64.infinity()
  for row in first..end {
    var least = F64.infinity(), sum = 0.0
    for value in matrix.values_of(row) {
      least = if value != 0.0 and value.abs() < least { value.abs() } else { least }
      sum += value
    }

    if least < weakest and sum < weakest { weakest = max(least, sum) }
  }

  weakest
}
