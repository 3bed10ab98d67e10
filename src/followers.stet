// Lists each unknown's followers, in the caller's memory.

import ./ties { Leader, Tie, are_flat }
import ./words { number_in, word }

// A follower, and the weight that its tie gives one leader.
pub data Share { follower: Int, weight: F64 }

// There's one for each time that a tie names the unknown as a leader. The last comes first.
pub spec fn shares_of(unknown: Int, ties: [Tie]) -> [Share] {
  last = ties.last() else return []
  with_shares(shares_of(unknown, ties[..ties.size - 1]), unknown, last.follower, last.leaders)
}

spec fn with_shares(others: [Share], unknown: Int, follower: Int, leaders: [Leader]) -> [Share] {
  last = leaders.last() else return others
  earlier = with_shares(others, unknown, follower, leaders[..leaders.size - 1])
  if last.unknown == unknown {
    [Share { follower, weight: last.weight }] + earlier
  } else {
    earlier
  }
}

// A linked list of shares for each unknown. A link is 0 at the end, or one more than the next
// share's position. Without ties, all four arrays are empty.
pub data Followers {
  heads: [F64] = [],
  links: [F64] = [],
  unknowns: [F64] = [],
  weights: [F64] = [],
}

// Returns how much memory the lists take.
pub fn size_for(ties: [Tie], unknowns: Size) -> Size {
  if ties.is_empty() { 0 } else { unknowns + 3 * ties.sum(tie => tie.leaders.size) }
}

// Reads the lists that `list` has made.
pub fn Followers.of(memory: [F64], unknowns: Size) -> Followers {
  if memory.is_empty() { return Followers {} }

  count = (memory.size - unknowns) / 3
  Followers {
    heads: memory[..unknowns],
    links: memory[unknowns..unknowns + count],
    unknowns: memory[unknowns + count..unknowns + 2 * count],
    weights: memory[unknowns + 2 * count..],
  }
}

pub fn list(ties: [Tie], unknowns: Size, edit memory: [F64]) {
  if ties.is_empty() { return }

  count = (memory.size - unknowns) / 3
  link_shares(
    ties,
    heads: edit memory[..unknowns],
    links: edit memory[unknowns..unknowns + count],
    unknowns: edit memory[unknowns + count..unknowns + 2 * count],
    weights: edit memory[unknowns + 2 * count..],
  )
}

fn link_shares(
  ties: [Tie],
  edit heads: [F64],
  edit links: [F64],
  edit unknowns: [F64],
  edit weights: [F64],
) {
  heads.fill(word(0))
  var used = 0
  for tie in ties {
    for leader in tie.leaders {
      links[used] = replace(edit heads[leader.unknown], word(used + 1))
      (unknowns[used], weights[used]) = (word(tie.follower), leader.weight)
      used += 1
    }
  }
}

inline fn Followers.head_of(self, unknown: Int) -> Int {
  if @heads.is_empty() { 0 } else { number_in(@heads[unknown]) }
}

pub inline fn Followers.has_any(self, unknown: Int) -> Bool { @head_of(unknown) != 0 }

// Calls `visit` with each of an unknown's shares.
pub inline fn Followers.each(self, unknown: Int, visit: fn(Share)) {
  var link = @head_of(unknown)
  while link != 0 {
    visit(Share { follower: number_in(@unknowns[link - 1]), weight: @weights[link - 1] })
    link = number_in(@links[link - 1])
  }
}
