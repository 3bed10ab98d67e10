// Why a call failed. Rows, columns and positions count from 0.

// An entry, with its position in the caller's arrays.
pub data Entry { position: Int, row: Int, column: Int, value: F64 }

// The arrays that a caller passes.
pub type Array = columns | values | row_starts | rhs | x | work

pub data Item { array: Array, index: Int }

pub type Option = relative_tolerance | absolute_tolerance | symmetry_tolerance | max_iterations

// An array that has `size` items, where `needed` are called for.
pub data WrongSize { array: Array, size: Int, needed: Int }

// Two different values that were given for one unknown.
pub data Conflict { unknown: Int, one: F64, other: F64 }

// The coefficient at `row` and `column` is `value`, and the one at `column` and `row` is `mirror`.
pub data Asymmetry { row: Int, column: Int, value: F64, mirror: F64 }

// A row's own coefficient on the diagonal, which is 0 if it isn't stored.
pub data Diagonal { row: Int, value: F64 }

// Describes a vector `v` that's left at the start of `work`. It's 0 at each fixed unknown, and
// obeys each tie without its constant, to within rounding.
pub data Direction {
  // `v' A v / v' D v`, where D has the free unknowns' diagonals, with their followers' added in.
  // For a suitable matrix it's always positive.
  curvature: F64,
  // The unknown that moves most along `v`, where `v` is 1.
  peak: Int,
}

// How far a solve got. If it failed with both errors within their tolerances, then its forces are
// out of balance, which is the third test.
pub data Report {
  // The Euclidean length of `b - A x` over the free unknowns, recomputed from the matrix.
  error: F64,
  // The largest error that the options allow.
  tolerance: F64,
  iterations: Int,
  // The same length as `error`, with each row's error divided by its diagonal coefficient.
  scaled_error: F64,
  // The most that the scaled error may be, unless the error is within the absolute tolerance.
  scaled_tolerance: F64,
}

pub type Problem =
  | wrong_size(WrongSize)
  // The entry's row or column is outside the matrix.
  | entry_outside(Entry)
  // The entry's value is infinite or NaN.
  | entry_not_finite(Entry)
  // This row's start or end is out of order or out of range, or its columns don't increase.
  | row_not_compressed(Int)
  // The item at this position of `fixed` names an unknown that doesn't exist.
  | fixed_outside(Int)
  // The item at this position of `fixed` has a value that's infinite or NaN.
  | fixed_not_finite(Int)
  | fixed_twice(Conflict)
  | not_finite(Item)
  | bad_option(Option)
  | not_symmetric(Asymmetry)
  | diagonal_not_positive(Diagonal)
  // The curvature is negative.
  | indefinite(Direction)
  // The curvature is zero to within rounding, as when a part of a model isn't held in place.
  | singular(Direction)
  // `work` starts with the last attempt, which can be the guess for another solve.
  | out_of_iterations(Report)
  // Rounding keeps an error above its tolerance. `work` starts with the last attempt.
  | stalled(Report)
  // The solution, or a number on the way to it, is too large for a float.
  | overflowed
  // The tie at this position names an unknown that doesn't exist.
  | tie_outside(Int)
  // The tie at this position has a weight or a constant that's infinite or NaN.
  | tie_not_finite(Int)
  // The follower of the tie at this position is fixed.
  | follower_fixed(Int)
  // The follower of the tie at this position has an earlier tie too.
  | follower_twice(Int)
  // A leader of the tie at this position is a follower.
  | leader_follows(Int)

pub fn expect_size(array: Array, size: Int, needed: Int) fails Problem {
  if size != needed { fail :wrong_size(WrongSize { array, size, needed }) }
}

pub fn expect_at_least(array: Array, size: Int, needed: Int) fails Problem {
  if size < needed { fail :wrong_size(WrongSize { array, size, needed }) }
}

// Fails unless the entry can be part of a matrix that has `size` rows.
pub inline fn Entry.check(self, size: Int) fails Problem {
  if not (0 <= @row < size and 0 <= @column < size) { fail :entry_outside(self) }
  if not @value.is_finite() { fail :entry_not_finite(self) }
}

// Says what went wrong, in a sentence for a person.
export fn explain(problem: Problem) -> Text {
  claim never panics

  match problem {
    :wrong_size(wrong) => "{wrong.array.name} has {wrong.size} items, and needs {wrong.needed}"
    :entry_outside(entry) => "{describe(entry)}, which is outside the matrix"
    :entry_not_finite(entry) => "{describe(entry)}, and has to be finite"
    :row_not_compressed(row) => "row {row} isn't a compressed row with increasing columns"
    :fixed_outside(position) => "item {position} of fixed names an unknown that doesn't exist"
    :fixed_not_finite(position) => "item {position} of fixed has a value that isn't finite"
    :fixed_twice(given) => "unknown {given.unknown} is fixed at both {given.one} and {given.other}"
    :not_finite(item) => "item {item.index} of {item.array.name} isn't finite"
    :bad_option(option) => "{option.name} has to be finite, and can't be negative"
    :not_symmetric(pair) => "the matrix isn't symmetric: row {pair.row}, column {pair.column} "
      + "is {pair.value}, but row {pair.column}, column {pair.row} is {pair.mirror}"
    :diagonal_not_positive(diagonal) => "the matrix isn't positive definite: "
      + "row {diagonal.row} has {diagonal.value} on the diagonal"
    :indefinite(direction) => "the matrix isn't positive definite: its curvature is "
      + "{direction.curvature} in a direction that's largest at unknown {direction.peak}"
    :singular(direction) => "the matrix is singular to within rounding: nothing resists a motion "
      + "that's largest at unknown {direction.peak}, so more unknowns may need to be fixed"
    :out_of_iterations(report) => "max_iterations was reached: {describe_progress(report)}"
    :stalled(report) => "rounding prevents further improvement: {describe_progress(report)}"
    :overflowed => "a number overflowed: rescale the equations, or start from a smaller guess"
    :tie_outside(position) => "tie {position} names an unknown that doesn't exist"
    :tie_not_finite(position) => "tie {position} has a weight or a constant that isn't finite"
    :follower_fixed(position) => "the follower of tie {position} is fixed"
    :follower_twice(position) => "the follower of tie {position} has an earlier tie too"
    :leader_follows(position) => "a leader of tie {position} is itself a follower"
  }
}

fn describe(entry: Entry) -> Text {
  "entry {entry.position} is {entry.value} at row {entry.row}, column {entry.column}"
}

// Names the first test that isn't passed. A report has no figures for the third.
fn describe_progress(report: Report) -> Text {
  after = "after {report.iterations.with_noun("iteration", "iterations")}"
  if report.error > report.tolerance {
    "{after} the error is {report.error}, and the tolerance is {report.tolerance}"
  } else if report.scaled_error > report.scaled_tolerance {
    "{after} the scaled error is {report.scaled_error}, "
      + "and the scaled tolerance is {report.scaled_tolerance}"
  } else {
    "{after} the imbalance is too large beside the loads and reactions, "
      + "so a whole part may be out of place, or not held"
  }
}
