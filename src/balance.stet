// The third test of an answer: its errors have to be small beside the forces that it really carries.
//
// The first test goes by the error at rest. A known value beside a stiff link, or a penalty, makes
// that far larger than any real force, and so larger than what holds a whole part out of place.

import ./equations { Equations, Errors }
import ./matrix { Matrix }
import ./vectors

// `x` passes the third test, or the model is too even to need it.
pub spec fn is_kept_by(x: [F64], equations: Equations, relative_tolerance: F64) -> Bool {
  at_rest = equations.errors_of(equations.at_rest(x.size))
  rule = Rule { relative_tolerance, at_rest }
  weakest = weakest_link(equations.matrix)
  forces = vectors.length(range_list(0, x.size).map(row => force_at(equations.matrix, row, x)))
  tolerance = max(rule.tolerance_by(forces), rule.least_tolerance(weakest))

  // The imbalance is a part of the error.
  rule.is_even(weakest)
    or equations.error_of(x) <= tolerance
    or vectors.length(unexcused_errors(x, equations, rule)) <= tolerance
}

spec fn unexcused_errors(x: [F64], equations: Equations, rule: Rule) -> [F64] {
  known = rule.known_size(equations)
  range_list(0, x.size).map(row => rule.unless_excused(
    equations.residual_of(x)[row],
    equations.allowance_at(row, x),
    known * equations.diagonal_at(row),
    equations.matrix.values_of(row),
  ))
}

// The option and the errors that set the test's tolerance.
pub data Rule { relative_tolerance: F64, at_rest: Errors }

// By default it's a thousandth of the forces, which the first test already gives a plain model.
fn Rule.tolerance_by(self, forces: F64) -> F64 { 10.0 * @relative_tolerance.sqrt() * forces }

// A model may carry no forces at all. This much would hardly stretch even its weakest link.
fn Rule.least_tolerance(self, weakest: F64) -> F64 { 10.0 * @scaled_tolerance() * weakest }

// The first test is little wider than if every link were as weak as the weakest.
fn Rule.is_even(self, weakest: F64) -> Bool { @at_rest.plain <= 1e3 * @at_rest.scaled * weakest }

fn Rule.scaled_tolerance(self) -> F64 { @relative_tolerance * @at_rest.scaled }

// Returns about the size of the values that are given, as fixed ones or by penalties.
fn Rule.known_size(self, equations: Equations) -> F64 {
  var largest = @at_rest.scaled
  for given in equations.fixed { largest = max(largest, given.value.abs()) }
  largest
}

// Returns a row's error, or 0 if it's excused. `allowance` is the second test's for the row, and
// `known_force` is its diagonal times the size of the known values.
inline fn Rule.unless_excused(
  self,
  error: F64,
  allowance: F64,
  known_force: F64,
  values: [F64],
) -> F64 {
  // The ceiling stops a loose part from earning an excuse by drifting. Without the floor, an
  // unknown that should be 0 would never be near enough.
  by_rounding = max(min(allowance / 8.0, 1e-8 * known_force), 1e-20 * known_force)

  // A row's sum ties it to the ground, as a penalty does, and the second test suits that.
  by_ground = values.sum() * @scaled_tolerance()
  if error.abs() <= max(by_rounding, by_ground) { 0.0 } else { error }
}

// Returns the net force of a row's links, which is its load or its reaction. Moving the whole model
// adds nothing to it, and nor does a penalty.
inline fn force_at(matrix: Matrix, row: Int, x: [F64]) -> F64 {
  values = matrix.values_of(row)
  var sum = 0.0
  for k, column in matrix.columns_of(row) {
    // An unused unknown's guess may be so far off that the difference overflows.
    if values[k] != 0.0 { sum += values[k] * (x[column] - x[row]) }
  }

  sum
}

// Returns the size of the smallest coefficient that isn't 0.
simd fn weakest_link(matrix: Matrix) -> F64 {
  var least = F64.infinity()
  for value in matrix.values[..matrix.row_starts[matrix.size()]] {
    least = if value != 0.0 and value.abs() < least { value.abs() } else { least }
  }

  least
}
