// Passes what each follower's row has to the rows of its leaders. It's done on one thread, in the
// order of the ties, so that the sums always come out the same.

import ./exact { PairSum }
import ./ties { Leader, Tie, are_flat }

// How much of a follower's amount a leader gets.
pub type Share = weight_squared | weight_unsigned

// An amount of 0 stays 0, even if the weight's square would overflow.
inline fn Share.of(self, amount: F64, weight: F64) -> F64 {
  match self {
    :weight_squared => weight * amount * weight
    :weight_unsigned => weight.abs() * amount
  }
}

// An unknown's own amount, plus a share of each of its followers'.
pub spec fn total_of(unknown: Int, amounts: [F64], share: Share, ties: [Tie]) -> F64 {
  last = ties.last() else return amounts.get(unknown) else 0.0
  earlier = total_of(unknown, amounts, share, ties[..ties.size - 1])
  with_shares(earlier, unknown, amounts.get(last.follower) else 0.0, share, last.leaders)
}

spec fn with_shares(total: F64, unknown: Int, amount: F64, share: Share, leaders: [Leader]) -> F64 {
  last = leaders.last() else return total
  earlier = with_shares(total, unknown, amount, share, leaders[..leaders.size - 1])
  if last.unknown == unknown { earlier + share.of(amount, last.weight) } else { earlier }
}

pub fn pass_amounts(ties: [Tie], share: Share, edit amounts: [F64]) {
  proved require are_flat(ties, amounts.size)
  claim never panics
  claim every row in 0..amounts.size {
    identical(amounts[row], total_of(row, old amounts, share, ties))
  }

  for tie in ties {
    amount = amounts[tie.follower]
    for leader in tie.leaders { amounts[leader.unknown] += share.of(amount, leader.weight) }
  }
}

// An unknown's own error, plus each of its followers' times the weight. The forces that a tie
// carries cancel here, so each error is in two floats.
pub spec fn total_error_of(unknown: Int, highs: [F64], lows: [F64], ties: [Tie]) -> PairSum {
  last = ties.last() else return pair_at(unknown, highs, lows)
  earlier = total_error_of(unknown, highs, lows, ties[..ties.size - 1])
  with_errors(earlier, unknown, pair_at(last.follower, highs, lows), last.leaders)
}

spec fn pair_at(unknown: Int, highs: [F64], lows: [F64]) -> PairSum {
  PairSum { high: highs.get(unknown) else 0.0, low: lows.get(unknown) else 0.0 }
}

spec fn with_errors(total: PairSum, unknown: Int, error: PairSum, leaders: [Leader]) -> PairSum {
  last = leaders.last() else return total
  earlier = with_errors(total, unknown, error, leaders[..leaders.size - 1])
  if last.unknown == unknown { earlier.plus_multiple(last.weight, error) } else { earlier }
}

pub fn pass_errors(ties: [Tie], edit highs: [F64], edit lows: [F64]) {
  proved require are_flat(ties, highs.size), lows.size == highs.size
  claim never panics
  claim every row in 0..highs.size {
    identical(pair_at(row, highs, lows), total_error_of(row, old highs, old lows, ties))
  }

  for tie in ties {
    error = PairSum { high: highs[tie.follower], low: lows[tie.follower] }
    for leader in tie.leaders {
      earlier = PairSum { high: highs[leader.unknown], low: lows[leader.unknown] }
      total = earlier.plus_multiple(leader.weight, error)
      (highs[leader.unknown], lows[leader.unknown]) = (total.high, total.low)
    }
  }
}
