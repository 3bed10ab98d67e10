// The third test of an answer: its errors have to be small beside the forces that it really
// carries.
//
// The first test goes by the error at rest. A known value beside a stiff link, or a penalty, makes
// that far larger than any real force, and so larger than what holds a whole part out of place.

import parallel
import ./blocks { Blocks, max_blocks }
import ./equations { Equations, Errors, rounding }
import ./followers { Followers }
import ./matrix { Matrix }
import ./vectors

// `x` passes the third test, or the model is too even to need it.
pub spec fn is_kept_by(x: [F64], equations: Equations, relative_tolerance: F64) -> Bool {
  opaque

  if not equations.are_sound(x.size) { return false }

  at_rest = equations.errors_of(equations.at_rest(x.size))
  rule = Rule { relative_tolerance, at_rest }
  weakest = weakest_link(equations.matrix)
  forces = vectors.length(forces_of(x, equations.matrix))
  imbalance = vectors.length(unexcused_errors(x, equations, rule))

  // The imbalance is a part of the error, and one reaction is a part of the forces. So either of
  // those may stand in for the other.
  rule.is_even(weakest)
    or rule.is_met_by_a_reaction(equations, x, equations.error_of(x))
    or any length in [equations.error_of(x), imbalance] {
      length <= rule.tolerance_by(forces) or length <= rule.least_tolerance(weakest)
    }
}

spec fn forces_of(x: [F64], matrix: Matrix) -> [F64] {
  require matrix.is_sound(), x.size == matrix.size()

  range_list(0, x.size).map(row => force_at(matrix, row, x))
}

spec fn unexcused_errors(x: [F64], equations: Equations, rule: Rule) -> [F64] {
  known = rule.known_size(equations)
  range_list(0, x.size).map(row => rule.unless_excused(known, row_of(x, equations, row)))
}

spec fn row_of(x: [F64], equations: Equations, row: Int) -> Row {
  Row {
    error: if equations.is_free(row) { equations.error_at(row, x) } else { 0.0 },
    allowance: equations.allowance_at(row, x),
    diagonal: equations.diagonal_at(row),
    unknown: x[row],
    sum: equations.matrix.values_of(row).sum(),
  }
}

// How an attempt fails the test, and what the next round should aim for.
pub data Imbalance {
  // The length of the errors that aren't excused.
  amount: F64,
  goal: F64,
  // The round needn't count a row whose error, divided by its diagonal, is within this.
  noise: F64,
}

// Returns none if `x` passes. `errors` and `residual` are what `measure` found of it.
pub fn check(
  equations: Equations,
  followers: Followers,
  rule: Rule,
  x: [F64],
  errors: Errors,
  residual: [F64],
  edit scratch: [F64],
) -> Imbalance? {
  proved require equations.are_sound(x.size), followers.are_for(equations.ties, x.size)
  proved require identical(rule.at_rest, equations.errors_of(equations.at_rest(x.size)))
  proved require identical(errors, equations.errors_of(x))
  proved require identical(residual, equations.residual_of(x)), scratch.size == x.size
  claim (result is none) == is_kept_by(x, equations, rule.relative_tolerance)

  // Each step costs more than the one before, and most models need only the first.
  if rule.is_met_by_a_reaction(equations, x, errors.plain) { return none }

  weakest = weakest_link(equations.matrix)
  least = rule.least_tolerance(weakest)
  if rule.is_even(weakest) or errors.plain <= least { return none }

  vectors.fill_by(edit scratch, row => force_at(equations.matrix, row, x))
  prove identical(scratch, forces_of(x, equations.matrix))
  by_forces = rule.tolerance_by(vectors.length(scratch))
  if errors.plain <= by_forces { return none }

  find_unexcused(equations, followers, rule, x, residual, edit scratch)
  amount = vectors.length(scratch)
  if amount <= by_forces or amount <= least { return none }

  // If the attempt is far off, its forces are mostly its own errors, and will shrink with them.
  goal = max(by_forces * min((by_forces / amount).powi(2), 0.25), least / 4.0)

  // The noise is under what rounding excuses in a typical row, and under the worst row's error.
  worst = scratch.find_max_by(error => error.abs()) else panic("an empty model has no imbalance")
  noise = min(
    errors.allowance / F64(x.size).sqrt() / 32.0,
    scratch[worst].abs() / equations.diagonal(followers, worst) / 16.0,
  )

  Imbalance { amount, goal, noise }
}

fn find_unexcused(
  equations: Equations,
  followers: Followers,
  rule: Rule,
  x: [F64],
  residual: [F64],
  edit errors: [F64],
) {
  proved require equations.are_sound(x.size), followers.are_for(equations.ties, x.size)
  proved require identical(residual, equations.residual_of(x)), errors.size == x.size
  claim identical(errors, unexcused_errors(x, equations, rule))

  known = rule.known_size(equations)
  errors.parallel_chunks(Blocks.of(x.size).size, (first, edit block) => {
    invariant every row in 0..min(first, x.size) {
      identical(errors[row], rule.unless_excused(known, row_of(x, equations, row)))
    }

    for at in 0..block.size {
      invariant every done in 0..at {
        identical(block[done], rule.unless_excused(known, row_of(x, equations, first + done)))
      }

      block[at] = rule.unless_excused(known, Row.of(equations, followers, x, residual, first + at))
    }
  })
}

// The option and the errors that set the test's tolerance.
pub data Rule { relative_tolerance: F64, at_rest: Errors }

// By default it's a thousandth of the forces, which the first test already gives a plain model.
fn Rule.tolerance_by(self, forces: F64) -> F64 { 10.0 * @relative_tolerance.sqrt() * forces }

fn Rule.is_met_by_a_reaction(self, equations: Equations, x: [F64], error: F64) -> Bool {
  proved require equations.are_sound(x.size)
  claim never panics

  equations.fixed.any(
    given => error <= @tolerance_by(force_at(equations.matrix, given.unknown, x).abs())
  )
}

// A model may carry no forces at all. This much would hardly stretch even its weakest link.
fn Rule.least_tolerance(self, weakest: F64) -> F64 { 10.0 * @scaled_tolerance() * weakest }

// The first test is little wider than if every link were as weak as the weakest.
fn Rule.is_even(self, weakest: F64) -> Bool { @at_rest.plain <= 1e3 * @at_rest.scaled * weakest }

fn Rule.scaled_tolerance(self) -> F64 { @relative_tolerance * @at_rest.scaled }

// Returns about the size of the values that are given, as fixed ones or by penalties.
fn Rule.known_size(self, equations: Equations) -> F64 {
  var largest = @at_rest.scaled
  for given in equations.fixed { largest = max(largest, given.value.abs()) }
  largest
}

// The first three have the row's followers' added in. `allowance` is the second test's, and `sum`
// is of the row's coefficients.
data Row { error: F64, allowance: F64, diagonal: F64, unknown: F64, sum: F64 }

fn Row.of(equations: Equations, followers: Followers, x: [F64], residual: [F64], row: Int) -> Row {
  proved require equations.are_sound(x.size), followers.are_for(equations.ties, x.size)
  proved require identical(residual, equations.residual_of(x)), 0 <= row < x.size
  claim never panics
  claim identical(result, row_of(x, equations, row))

  Row {
    error: residual[row],
    allowance: equations.allowance(followers, row, x),
    diagonal: equations.diagonal(followers, row),
    unknown: x[row],
    sum: equations.matrix.values_of(row).sum(),
  }
}

// Returns a row's error, or 0 if it's excused.
fn Rule.unless_excused(self, known_size: F64, row: Row) -> F64 {
  // A leader's rounding moves its followers, even if they're near 0 and so add no terms.
  by_terms = max(row.allowance, rounding * row.diagonal * row.unknown.abs()) / 8.0

  // The ceiling stops a loose part from earning an excuse by drifting. Without the floor, an
  // unknown that should be 0 would never be near enough.
  (floor, ceiling) = (1e-20 * known_size * row.diagonal, 1e-8 * known_size * row.diagonal)
  by_rounding = max(min(by_terms, ceiling), floor)

  // The second test is enough for a row that's held by the ground, as a penalty's is.
  if row.error.abs() <= max(by_rounding, row.sum * @scaled_tolerance()) { 0.0 } else { row.error }
}

// Returns the net force of a row's links, which is its load or its reaction. Moving the whole model
// adds nothing to it, and nor does a penalty.
inline fn force_at(matrix: Matrix, row: Int, x: [F64]) -> F64 {
  proved require matrix.is_sound(), x.size == matrix.size(), 0 <= row < x.size
  claim never panics

  values = matrix.values_of(row)
  var sum = 0.0
  for k, column in matrix.columns_of(row) {
    // An unused unknown's guess may be so far off that the difference overflows.
    if values[k] != 0.0 { sum += values[k] * (x[column] - x[row]) }
  }

  sum
}

// Returns the size of the smallest coefficient that isn't 0. A row's sum links it to the ground, so
// none of its coefficients counts as less than that.
fn weakest_link(matrix: Matrix) -> F64 {
  proved require matrix.is_sound()
  claim never panics

  blocks = Blocks.of(matrix.size())
  var found = [F64.infinity(); max_blocks]
  parallel.each_index(blocks.count, k => {
    found[k] = weakest_in(matrix, k * blocks.size, min((k + 1) * blocks.size, matrix.size()))
  })

  found[..blocks.count].min() else F64.infinity()
}

simd fn weakest_in(matrix: Matrix, first: Int, end: Int) -> F64 {
  proved require matrix.is_sound(), 0 <= first, end <= matrix.size()
  claim never panics

  var weakest = F64.infinity()
  for row in first..end {
    var least = F64.infinity(), sum = 0.0
    for value in matrix.values_of(row) {
      least = if value != 0.0 and value.abs() < least { value.abs() } else { least }
      sum += value
    }

    if least < weakest and sum < weakest { weakest = max(least, sum) }
  }

  weakest
}
