import random
import ./samples { OwnedTie, borrowed, follows }
import ./whole { drawn, product }

// Checks ties among four unknowns, of which the first is fixed.
fn check(ties: [OwnedTie]) {
  var marks = [F64.nan(); 4]
  check_ties(borrowed(ties), [Fixed { unknown: 0, value: 0.5 }], edit marks)
}

test "a leader may be fixed, lead many followers or be named twice, and there may be none" {
  expect check([follows(3, [(0, 1.0), (1, 0.0), (1, 2.0)]), follows(2, [(1, -1.0)])]) succeeds
  expect check([follows(2, [], 7.0)]) succeeds
}

test "a bad tie is named, with the reason" {
  (good, outside, bad) = (follows(2, [(1, 1.0)]), each(-1, 4), each(F64.nan(), -F64.infinity()))
  expect check([good, follows(outside, [(1, 1.0)])]) fails :tie_outside(1)
  expect check([good, follows(3, [(1, 1.0), (outside, 1.0)])]) fails :tie_outside(1)
  expect check([good, follows(3, [(1, 1.0), (0, bad)])]) fails :tie_not_finite(1)
  expect check([good, follows(3, [(1, 1.0)], bad)]) fails :tie_not_finite(1)
  expect check([good, follows(0, [(1, 1.0)])]) fails :follower_fixed(1)
  expect check([good, good]) fails :follower_twice(1)
  expect check([good, follows(3, [(3, 1.0)])]) fails :leader_follows(1)
  expect check([follows(3, [(1, 1.0), (2, 0.0)]), good]) fails :leader_follows(0)
}

fn followed(ties: [OwnedTie], take x: List<F64>) -> List<F64> {
  var scratch = List.filled(ties.size, F64.nan())
  follow(borrowed(ties), edit x, edit scratch)
  x
}

test "followers get their values, whatever they had, and the others keep theirs" {
  ties = [follows(3, [(1, 2.0), (1, 0.5)], 1.0), follows(0, [], -4.0)]
  expect followed(ties, [F64.nan(), 2.0, 3.0, F64.infinity()]) == [-4.0, 2.0, 3.0, 6.0]
}

test "a follower that's too large for a float is refused" {
  leaders: List<(Int, F64)> = each([(0, 2.0)].list(), [(0, 1.0), (0, 1.0)])
  expect followed([follows(1, leaders)], [1e308, 0.0]) fails :overflowed
}

test "a follower is rounded once, however nearly its terms cancel" (seed: u32) {
  var rng = random.new(seed)
  for (low, high) in [(0, 0), (-60, 60), (-540, -520), (480, 500)] {
    x = List.filled_by(5, _ => drawn(edit rng, low, high))
    leaders = List.filled_by(rng.below(5), _ => (rng.below(4), drawn(edit rng, low, high)))
    constant = -F64(rng.below(2)) * leaders.sum(((unknown, weight)) => weight * x[unknown])
    terms = leaders.map(((unknown, weight)) => product([weight, x[unknown]]))
    expected = whole.nearest(whole.sum(terms).add(product([constant, 1.0])), 2)
    expect followed([follows(4, leaders, constant)], x)[4] == expected
  }
}
