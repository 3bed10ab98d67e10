import random
import ./samples { OwnedTie, Sample, borrowed, follows, lists_for, net }
import ./followers { Followers }

const everything = Reach { max_leaders: 64, max_gained: 1_000 }

// The rewritten matrix with all its zeros, and which unknowns it has.
data Dense { rows: List<List<F64>>, is_kept: List<Bool> }

// The first unknown is fixed.
fn rewritten<width>(sample: Sample, owned: [OwnedTie], reach: Reach, room: Size = 5_000) -> Dense? {
  (ties, size) = (borrowed(owned), sample.matrix().size())
  lists = lists_for(ties, size)
  own_inverses = sample.inverses(fixed_count: 1)
  tying = Tying { ties, own_inverses, followers: Followers.of(lists, size) }
  var inverses = copy own_inverses
  for tie in ties { inverses[tie.follower] = 0.0 }

  var memory = List.filled(room, F64.nan()), scratch = List.filled(size, F64.nan())
  found = try rewrite<width>(sample.matrix(), tying, inverses, reach, edit memory, edit scratch)
  own = memory[room - found.memory_size()..]
  var rows = List.filled(size, List.filled(size, 0.0))
  for node in 0..size / width {
    nodes.each_link<width>(found.matrix(own), node, (neighbor, link) => {
      for k in 0..width * width {
        rows[width * node + k / width][width * neighbor + k % width] = link[k / width][k % width]
      }
    })
  }

  Dense { rows, is_kept: found.inverses(own).map(inverse => inverse != 0.0) }
}

// How far each unknown moves when this free one moves by 1.
fn motion_of(unknown: Int, ties: [OwnedTie]) -> List<(Int, F64)> {
  [(unknown, 1.0)].list() + ties.flat_map(tie => {
    named = tie.leaders.filter(leader => leader.unknown == unknown)
    named.map(leader => (tie.follower, leader.weight))
  })
}

fn expect_tied_matrix<width>(edit rng: random.Rng) {
  sample = net(3, width)
  var unknowns = List.filled_by(9 * width - 1, at => at + 1)
  rng.shuffle(edit unknowns)
  (followers, others) = (unknowns[..3 * width], unknowns[3 * width..] + [0])
  ties = followers.map(follower => {
    follows(
      follower,
      List.filled_by(rng.below(4), _ => (others[rng.below(others.size)], rng.normal())),
    )
  })

  found = rewritten<width>(sample, ties, everything) else panic("there's room")
  free = unknowns[3 * width..]
  expect found.is_kept == List.filled_by(9 * width, at => free.has(at))
  for row in free {
    for column in free {
      expected = motion_of(row, ties).sum(((one, weight)) => {
        motion_of(column, ties).sum(((other, its)) => weight * sample.matrix().at(one, other) * its)
      })

      expect found.rows[row][column].is_near(expected, 1e-10)
    }
  }
}

test "among the free unknowns, it's the matrix of the motions that the ties allow" (seed: u32) {
  var rng = random.new(seed)
  expect_tied_matrix<1>(edit rng)
  expect_tied_matrix<2>(edit rng)
  expect_tied_matrix<3>(edit rng)
}

// The last line of a net of 16 follows unknown 1, which gains the four neighbors before that line.
fn hub_ties() -> List<OwnedTie> { List.filled_by(4, at => follows(12 + at, [(1, 1.0)])) }

test "a leader that gains too many neighbors is left out, and so are the links to it" {
  max_gained = each(2, 3)
  found =
    rewritten<1>(net(4), hub_ties(), Reach { ..everything, max_gained }) else panic("there's room")

  // It loses its fixed neighbor.
  expect found.is_kept[1] == (max_gained == 3)
  expect found.rows[8][1].is_near(if found.is_kept[1] { -1.0 } else { 0.0 }, 1e-10)
}

test "a tie with too many leaders passes them nothing" {
  ties = [follows(15, [(1, 1.0), (2, 1.0)])]
  (most, diagonal) = each((1, 3.0), (2, 5.0))
  found =
    rewritten<1>(net(4), ties, Reach { ..everything, max_leaders: most }) else panic("there's room")
  expect found.rows[1][1].is_near(diagonal, 1e-10)
}

test "the likely size is enough, and a size that's too small is refused" {
  (sample, ties) = (net(4), hub_ties())
  expect rewritten<1>(sample, ties, everything, likely_size(sample.matrix(), borrowed(ties), 1))
    is not none
  expect rewritten<1>(sample, ties, everything, each(0, 32, 33, 60)) is none
}
