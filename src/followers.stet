// Lists each unknown's followers, in the caller's memory.

import ./ties { Leader, Tie, are_flat, is_leader }
import ./words { number_in, word }

// A follower, and the weight that its tie gives one leader.
pub data Share { follower: Int, weight: F64 }

// There's one for each time that a tie names the unknown as a leader. The last comes first.
pub spec fn shares_of(unknown: Int, ties: [Tie]) -> [Share] {
  claim result.is_empty() == not is_leader(ties, unknown)

  last = ties.last() else return []
  with_shares(shares_of(unknown, ties[..ties.size - 1]), unknown, last.follower, last.leaders)
}

spec fn with_shares(others: [Share], unknown: Int, follower: Int, leaders: [Leader]) -> [Share] {
  claim result.is_empty()
    == (others.is_empty() and not leaders.any(leader => leader.unknown == unknown))

  last = leaders.last() else return others
  earlier = with_shares(others, unknown, follower, leaders[..leaders.size - 1])
  if last.unknown == unknown {
    [Share { follower, weight: last.weight }] + earlier
  } else {
    earlier
  }
}

// A linked list of shares for each unknown. A link is 0 at the end, or one more than the next
// share's position. Without ties, all four arrays are empty.
pub data Followers {
  heads: [F64] = [],
  links: [F64] = [],
  unknowns: [F64] = [],
  weights: [F64] = [],
}

// The shares from a link on.
spec fn chain(links: [F64], unknowns: [F64], weights: [F64], link: Int) -> [Share] {
  decreases max(link, 0)

  if not (0 < link <= min(links.size, min(unknowns.size, weights.size))) { return [] }

  share = Share { follower: number_in(unknowns[link - 1]), weight: weights[link - 1] }
  next = number_in(links[link - 1])
  if next < link { [share] + chain(links, unknowns, weights, next) } else { [share] }
}

// Each link leads to an earlier share, and each share names an unknown that has a head.
spec fn Followers.are_linked(self) -> Bool {
  @unknowns.size == @links.size
    and @weights.size == @links.size
    and (every head in @heads { number_in(head) <= @links.size })
    and every at in 0..@links.size {
      number_in(@links[at]) <= at and number_in(@unknowns[at]) < @heads.size
    }
}

// The lists have just the shares that the ties give.
pub spec fn Followers.are_for(self, ties: [Tie], size: Int) -> Bool {
  @are_linked()
    and @heads.size == (if ties.is_empty() { 0 } else { size })
    and every unknown, head in @heads {
      identical(chain(@links, @unknowns, @weights, number_in(head)), shares_of(unknown, ties))
    }
}

pub spec fn share_count(ties: [Tie]) -> Int { ties.sum(tie => tie.leaders.size) }

// Returns how much memory the lists take.
pub fn size_for(ties: [Tie], unknowns: Size) -> Size {
  claim result == if ties.is_empty() { 0 } else { unknowns + 3 * share_count(ties) }

  if ties.is_empty() { 0 } else { unknowns + 3 * ties.sum(tie => tie.leaders.size) }
}

// Reads the lists that `list` has made.
pub inline fn Followers.of(memory: [F64], unknowns: Size) -> Followers {
  if memory.is_empty() { return Followers {} }

  count = (memory.size - unknowns) / 3
  Followers {
    heads: memory[..unknowns],
    links: memory[unknowns..unknowns + count],
    unknowns: memory[unknowns + count..unknowns + 2 * count],
    weights: memory[unknowns + 2 * count..],
  }
}

pub fn list(ties: [Tie], unknowns: Size, edit memory: [F64]) {
  proved require are_flat(ties, unknowns)
  proved require memory.size == if ties.is_empty() { 0 } else { unknowns + 3 * share_count(ties) }
  claim never panics
  claim Followers.of(memory, unknowns).are_for(ties, unknowns)

  if ties.is_empty() { return }

  count = (memory.size - unknowns) / 3
  link_shares(
    ties,
    heads: edit memory[..unknowns],
    links: edit memory[unknowns..unknowns + count],
    unknowns: edit memory[unknowns + count..unknowns + 2 * count],
    weights: edit memory[unknowns + 2 * count..],
  )
}

fn link_shares(
  ties: [Tie],
  edit heads: [F64],
  edit links: [F64],
  edit unknowns: [F64],
  edit weights: [F64],
) {
  proved require are_flat(ties, heads.size), not ties.is_empty(), links.size == share_count(ties)
  proved require unknowns.size == links.size, weights.size == links.size
  claim never panics
  claim Followers { heads, links, unknowns, weights }.are_for(ties, heads.size)

  heads.fill(word(0))
  var used = 0
  for position, tie in ties {
    invariant used == share_count(ties[..position]) and used <= links.size

    for k, leader in tie.leaders {
      invariant used == share_count(ties[..position]) + k

      invariant every unknown, head in heads {
        number_in(head) <= used
          and identical(
            chain(links, unknowns, weights, number_in(head)),
            with_shares(
              shares_of(unknown, ties[..position]),
              unknown,
              tie.follower,
              tie.leaders[..k],
            ),
          )
      }

      add_share(
        leader.unknown,
        Share { follower: tie.follower, weight: leader.weight },
        used,
        edit heads,
        edit links,
        edit unknowns,
        edit weights,
      )
      used += 1
    }
  }
}

// Stores a share at position `used`, and puts it first in its leader's list.
inline fn add_share(
  leader: Int,
  share: Share,
  used: Int,
  edit heads: [F64],
  edit links: [F64],
  edit unknowns: [F64],
  edit weights: [F64],
) {
  proved require 0 <= leader < heads.size, 0 <= share.follower < heads.size, 0 <= used < links.size
  proved require unknowns.size == links.size, weights.size == links.size
  proved require every head in heads { number_in(head) <= used }
  proved require every at in 0..used {
    number_in(links[at]) <= at and number_in(unknowns[at]) < heads.size
  }

  claim never panics
  claim every at in 0..used + 1 {
    number_in(links[at]) <= at and number_in(unknowns[at]) < heads.size
  }

  claim every unknown, head in heads {
    before = chain(old links, old unknowns, old weights, number_in((old heads)[unknown]))
    number_in(head) <= used + 1
      and identical(
        chain(links, unknowns, weights, number_in(head)),
        if unknown == leader { [share] + before } else { before },
      )
  }

  links[used] = replace(edit heads[leader], word(used + 1))
  (unknowns[used], weights[used]) = (word(share.follower), share.weight)

  // The earlier chains are as they were, since links only lead back.
  prove every link in 0..used + 1 {
    identical(
      chain(links, unknowns, weights, link),
      chain(old links, old unknowns, old weights, link),
    )
  }
}

// The rest of one unknown's shares.
pub type Shares { lists: Followers, link: Size }

pub spec fn Shares.are_linked(self) -> Bool { @lists.are_linked() and @link <= @lists.links.size }

pub spec fn Shares.remaining(self) -> [Share] {
  chain(@lists.links, @lists.unknowns, @lists.weights, @link)
}

pub inline fn Shares.is_empty(self) -> Bool { @link == 0 }

pub Shares is Iterator {
  inline fn next(edit self) -> Share? {
    claim if (old self).are_linked() {
      @are_linked() and match result {
        some(share) => identical((old self).remaining(), [share] + @remaining())
        none => (old self).remaining().is_empty()
      }
    }

    at = try Size.of(@link - 1)
    @link = number_in(@lists.links[at])
    Share { follower: number_in(@lists.unknowns[at]), weight: @lists.weights[at] }
  }
}

pub inline fn Followers.of_leader(self, unknown: Int) -> Shares {
  Shares { lists: self, link: if @heads.is_empty() { 0 } else { number_in(@heads[unknown]) } }
}
