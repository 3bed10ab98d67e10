// What the items of an inverse diagonal mean. It's the simplest preconditioner, and it also says
// which unknowns may move, since a solve has no other memory for that.
//
// | Item     | The unknown                                                                       |
// | Positive | Moves. The item is 1 over its diagonal, and is infinite if that's 0.              |
// | 0        | Is still: the iteration and the levels never move it.                             |
// | -0       | Is unused. It's still too, and `unused` gives it back its guess.                  |
// | -1       | Is unfit, since its diagonal isn't positive. Only `invert_diagonal` ever sees it. |
//
// Still isn't the same as fixed. Each of these arrays has its own still unknowns:
// - A solve's: the fixed ones, the followers and the unused ones.
// - `Tying.own_inverses`, in which a follower moves: the fixed ones, and those with only zeros.
// - A rewritten matrix's: a solve's, and the hubs that are left out of the levels.
// - A level's smoother, which serves as one: those that stand only for still ones.

pub const still = 0.0
pub const unused_mark = -0.0
pub const unfit = -1.0

// No finite number's inverse rounds to 0, but the prover needs the `max` to see that. The
// inverse of 0 is infinite, and so is that of -0.
pub inline fn inverse_of(diagonal: F64) -> F64 { max(1.0 / diagonal.abs(), 5e-324) }

pub inline fn is_still(inverse: F64) -> Bool { inverse == still }

// Only its sign bit tells it from any other still unknown.
pub inline fn is_marked_unused(inverse: F64) -> Bool { inverse.bits() == 1 << 63 }

pub inline fn is_unfit(inverse: F64) -> Bool { inverse < 0.0 }

// Returns whether all of a node's unknowns are still.
pub inline fn is_node_still<width>(inverses: [F64], node: Int) -> Bool {
  inverses.chunk(node, width).all(inverse => is_still(inverse))
}

expect is_still(unused_mark) and is_marked_unused(unused_mark) and not is_unfit(unused_mark)
expect is_unfit(unfit) and not is_marked_unused(still)

test "no diagonal's inverse passes for a mark" (diagonal: F64) {
  inverse = inverse_of(diagonal)
  expect not is_still(inverse) and not is_unfit(inverse)
}
