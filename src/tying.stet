// What a solve keeps of its ties, in `work`. Without ties it takes none.

import ./followers { Followers }
import ./inverse_diagonal { still }
import ./matrix { Matrix }
import ./ties { Tie }

pub data Tying {
  ties: [Tie] = [],
  // One over each row's own diagonal coefficient. Just the fixed unknowns are still, and those
  // whose rows have only zeros.
  own_inverses: [F64] = [],
  followers: Followers = Followers {},
}

pub spec fn Tying.fits(ties: [Tie], memory: [F64], unknowns: Int) -> Bool {
  memory.size == if ties.is_empty() { 0 } else { 2 * unknowns + 3 * followers.share_count(ties) }
}

pub fn Tying.size_for(ties: [Tie], unknowns: Size) -> Size {
  if ties.is_empty() { 0 } else { unknowns + followers.size_for(ties, unknowns) }
}

pub inline fn Tying.of(ties: [Tie], memory: [F64], unknowns: Size) -> Tying {
  if ties.is_empty() { return Tying {} }
  Tying {
    ties,
    own_inverses: memory[..unknowns],
    followers: Followers.of(memory[unknowns..], unknowns),
  }
}

// Makes each unknown still if its row has only zeros, so that the iteration never reads that row.
pub fn clear_blank(matrix: Matrix, edit own_inverses: [F64]) {
  proved require matrix.is_sound(), own_inverses.size == matrix.size()
  claim never panics

  for row, edit inverse in own_inverses {
    if not inverse.is_finite() and matrix.is_blank(row) { inverse = still }
  }
}
