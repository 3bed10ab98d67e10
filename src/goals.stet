// Decides when a round of conjugate gradients has done enough. Its goals mirror the tests in
// `acceptance`, but go by the residual that the iteration tracks, so they only end the round.

import math
import parallel
import ./acceptance { Verdict }
import ./blocks { Blocks, max_blocks }
import ./problem { Report }
import ./tolerances { Tolerances, most_left }

// Each is a length that the residual mustn't be over.
pub data Goals {
  // This one is enough by itself.
  absolute: F64,
  plain: F64,
  // This is for the residual divided by the diagonal.
  scaled: F64,
  balance: BalanceGoal? = none,
  // `scaled` has been widened to what rounding can account for.
  has_allowance: Bool = false,
}

// It leaves out the items that are within `noise` when they're divided by the diagonal.
pub data BalanceGoal { length: F64, noise: F64 }

// Returns the goals of a round that starts from this report, with its residual scaled to length 1.
pub fn Goals.after(report: Report, verdict: Verdict, tolerances: Tolerances) -> Goals {
  unit = report.error
  Goals {
    absolute: min(tolerances.absolute / unit, most_left),
    plain: goal_for(1.0, report.tolerance / unit),
    scaled: goal_for(report.scaled_error / unit, report.scaled_tolerance / unit),
    balance: if verdict is :unbalanced(found) {
      BalanceGoal { length: found.goal / unit, noise: found.noise / unit }
    } else {
      none
    },
  }
}

fn goal_for(error: F64, tolerance: F64) -> F64 {
  if error <= tolerance { return tolerance }
  min(max(tolerance, F64.epsilon() * error), most_left * error)
}

// The sum of a residual's squares, as they are and divided by the diagonal.
pub data Squares { plain: F64, weighted: F64 }

// Below this, r' M r has too few digits to steer by. The next round scales the residual up again.
const min_weighted = 1e-316

// Returns whether the round can end. Each check costs more than the one before.
pub inline fn Goals.are_reached(
  edit self,
  squares: Squares,
  residual: [F64],
  inverse_diagonal: [F64],
  find_allowance: fn() -> F64,
) -> Bool {
  if squares.weighted < min_weighted or squares.plain <= @absolute * @absolute { return true }
  if not (squares.plain <= @plain * @plain) { return false }
  if @balance is some(goal) and not goal.is_met_by(residual, inverse_diagonal) { return false }
  if is_scaled_within(@scaled, residual, inverse_diagonal) { return true }
  if @has_allowance { return false }

  // The answer's allowance for rounding wasn't known at the start. It costs a pass over the matrix,
  // so it's only estimated if it could matter, and only once.
  (@scaled, @has_allowance) = (max(@scaled, find_allowance()), true)
  is_scaled_within(@scaled, residual, inverse_diagonal)
}

// Returns whether the residual, divided by the diagonal, is no longer than `goal`.
fn is_scaled_within(goal: F64, residual: [F64], inverse_diagonal: [F64]) -> Bool {
  is_within_one(residual, inverse_diagonal, (item, inverse) => item * inverse / goal)
}

fn BalanceGoal.is_met_by(self, residual: [F64], inverse_diagonal: [F64]) -> Bool {
  is_within_one(residual, inverse_diagonal, (item, inverse) => {
    if item.abs() * inverse <= @noise { 0.0 } else { item / @length }
  })
}

// Returns whether the items' multiples of a goal have a length of 1 at most. The square of such a
// multiple is only out of range where that can't change the answer.
inline fn is_within_one(
  residual: [F64],
  inverse_diagonal: [F64],
  multiple_of: pure fn(F64, F64) -> F64,
) -> Bool {
  blocks = Blocks.of(residual.size)
  var sums = [0.0; max_blocks]
  parallel.each_index(blocks.count, k => {
    sums[k] = math.sum_of_pairs(
      residual.chunk_up_to(k, blocks.size),
      inverse_diagonal.chunk_up_to(k, blocks.size),
      (item, inverse) => multiple_of(item, inverse).powi(2),
    )
  })

  math.sum(sums[..blocks.count]) <= 1.0
}
