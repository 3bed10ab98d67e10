// Lays out the caller's `work`, which is all the memory that a solve has. Its parts are, in order:
//
// | Part             | Items              | What's in it                                           |
// | attempt          | 1 for each unknown | The answer so far, or the vector that a problem leaves |
// | inverse diagonal | 1 for each         | The preconditioner, and which unknowns are still       |
// | residual         | 1 for each         | The attempt's errors, which a round uses up            |
// | scratch          | 3 for each         | A round's correction, direction and product, or any    |
// | tie memory       | `Tying.size_for`   | What `Tying.of` reads. Without ties there's none       |
// | spare            | The rest, if any   | The suspect directions, and then the plan's memory     |

import ./ties { Tie }
import ./tying { Tying }

// The parts before the tie memory take this many items for each unknown.
pub const vector_count = 6

// Returns the size of all the parts but the spare one.
pub fn least_size(unknowns: Size, ties: [Tie]) -> Int {
  vector_count * unknowns + Tying.size_for(ties, unknowns)
}

// Calls `use` with the six parts, in their order.
pub inline fn cut_up<R: Any, E>(
  edit work: [F64],
  size: Size,
  ties: [Tie],
  use: fn(edit [F64], edit [F64], edit [F64], edit [F64], edit [F64], edit [F64]) -> R fails E,
) -> R fails E {
  least = least_size(size, ties)
  use(
    edit work[..size],
    edit work[size..2 * size],
    edit work[2 * size..3 * size],
    edit work[3 * size..6 * size],
    edit work[6 * size..least],
    edit work[least..],
  )
}
