// What a solve keeps of its ties, in `work`. Without ties it takes none.

import ./followers { Followers }
import ./ties { Tie }

pub data Tying {
  ties: [Tie] = [],
  // One over each row's own diagonal coefficient. It's 0 just for the fixed and unused unknowns.
  own_inverses: [F64] = [],
  followers: Followers = Followers {},
}

pub spec fn Tying.fits(ties: [Tie], memory: [F64], unknowns: Int) -> Bool {
  memory.size == if ties.is_empty() { 0 } else { 2 * unknowns + 3 * followers.share_count(ties) }
}

pub fn Tying.size_for(ties: [Tie], unknowns: Size) -> Size {
  if ties.is_empty() { 0 } else { unknowns + followers.size_for(ties, unknowns) }
}

pub inline fn Tying.of(ties: [Tie], memory: [F64], unknowns: Size) -> Tying {
  if ties.is_empty() { return Tying {} }
  Tying {
    ties,
    own_inverses: memory[..unknowns],
    followers: Followers.of(memory[unknowns..], unknowns),
  }
}
