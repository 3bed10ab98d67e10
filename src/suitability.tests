import random
import ./equations { Fixed }
import ./samples { OwnedTie, borrowed, chain, dense, follows, lists_for }
import ./whole { drawn, product }

// Runs both checks, and returns the preconditioner.
fn inspect(rows: [List<F64>], fixed_unknowns: [Int], tolerance: F64 = 0.0) -> List<F64> {
  sample = dense(rows)
  fixed = fixed_unknowns.map(unknown => Fixed { unknown, value: 0.0 })
  var inverse = List.filled(rows.size, F64.nan())
  equations = Equations { matrix: sample.matrix(), rhs: [], fixed }
  invert_diagonal(equations, edit inverse)
  var scratch = copy inverse
  check_symmetry(equations, inverse, tolerance, edit scratch)
  inverse
}

expect inspect([[2.0, -1.0], [-1.0, 4.0]], []) == [0.5, 0.25]

test "even the largest diagonal isn't taken for a fixed unknown" {
  expect inspect([[F64.max_value()]], [])[0] > 0.0
}

test "a diagonal that's negative or missing is named" {
  value = each(-2.0, 0.0)
  expect inspect([[1.0, 1.0], [1.0, value]], []) fails :diagonal_not_positive(Diagonal {
    row: 1,
    ..,
  })
}

test "a coefficient that differs from its mirror is named, even if that's missing" {
  expect inspect([[4.0, 1.0], [each(0.0, 1.5), 4.0]], []) fails :not_symmetric(Asymmetry {
    row: 0,
    column: 1,
    ..,
  })

  expect inspect([[4.0, 0.0], [1.0, 4.0]], []) fails :not_symmetric(Asymmetry {
    row: 1,
    column: 0,
    ..,
  })
}

test "an asymmetry is found in any block of rows" {
  row = each(1, 2_048, 2_049, 4_999)
  var sample = chain(5_000), scratch = List.filled(5_000, F64.nan())
  sample.values[sample.row_starts[row]] = -2.0
  equations = Equations { matrix: sample.matrix(), rhs: [], fixed: [] }
  check_symmetry(equations, List.filled(5_000, 0.5), 0.0, edit scratch) catch problem {
    expect problem
      == :not_symmetric(Asymmetry { row: row - 1, column: row, value: -1.0, mirror: -2.0 })
    return
  }

  panic("the matrix isn't symmetric")
}

test "the tolerance for symmetry is relative to the diagonal" {
  rows: List<List<F64>> = [[1e10, 3.0], [0.0, 1e14]]
  expect inspect(rows, [], tolerance: 4e-12) succeeds
  expect inspect(rows, [], tolerance: 2e-12) fails :not_symmetric(_)
}

test "a diagonal whose inverse overflows still counts toward the tolerance" {
  // The geometric mean is 1e-5.
  rows: List<List<F64>> = [[1e-310, 1e-20], [2e-20, 1e300]]
  expect inspect(rows, [], tolerance: 2e-15) succeeds
  expect inspect(rows, [], tolerance: 5e-16) fails :not_symmetric(_)
}

test "a difference of exactly the tolerance is allowed" {
  diagonal = F64(each(1..20))
  rows: List<List<F64>> = [[diagonal, diagonal / 4.0], [diagonal / 2.0, diagonal]]
  expect inspect(rows, [], tolerance: 0.25) succeeds
  expect inspect(rows, [], tolerance: 0.25 - 1e-15) fails :not_symmetric(_)
}

test "an asymmetry is refused just when whole numbers say so, whatever the diagonal" (seed: u32) {
  var rng = random.new(seed)
  for (low, high) in [(0, 0), (-3, 3), (-1040, 1023), (-1040, -1010), (1021, 1023)] {
    (one, other) = (drawn(edit rng, low, high).abs(), drawn(edit rng, low, high).abs())
    tolerance = drawn(edit rng, -30, -6).abs()

    // Only the first two can pass the quick check.
    share = [0.01, 0.49, 0.51, 0.99, 1.01, 1.99, 4.0][rng.below(7)]
    value = share * tolerance * one.sqrt() * other.sqrt()
    rows: List<List<F64>> = [[one, value], [2.0 * value, other]]
    allowed = product([tolerance, tolerance, one, other])
    if product([value, value, 1.0, 1.0]).compare(allowed) <= 0 {
      expect inspect(rows, [], tolerance) succeeds
    } else if value > 1e-320 {  // Below that, the smallest float is over a thousandth of it.
      expect inspect(rows, [], tolerance) fails :not_symmetric(_)
    }
  }
}

test "a fixed unknown's row and column may hold anything" {
  expect inspect([[-1.0, 7.0, 0.0], [3.0, 2.0, 1.0], [5.0, 1.0, 4.0]], [0]) == [0.0, 0.5, 0.25]
}

fn verdict_on(coupling: F64, take direction: List<F64>) -> Problem? {
  sample = dense([[1.0, coupling], [coupling, 1.0]])
  judge_direction(Equations { matrix: sample.matrix(), rhs: [], fixed: [] }, edit direction)
}

test "a direction is judged by its curvature" {
  expect verdict_on(2.0, [2.0, -4.0]) == :indefinite(Direction { curvature: -0.6, peak: 1 })
  expect verdict_on(1.0, [1e-200, -1e-200]) == :singular(Direction { curvature: 0.0, peak: 0 })
  expect verdict_on(1.0 - flatness, [1.0, -1.0]) is :singular(_)
  expect verdict_on(1.0 + flatness, [1.0, -1.0]) is :singular(_)
  expect verdict_on(1.0 + 2.0 * flatness, [1.0, -1.0]) is :indefinite(_)
  expect verdict_on(1.0 - 2.0 * flatness, [1.0, -1.0]) is none
}

test "a direction is judged alike in the smallest units and the largest" {
  unit = F64(1).ldexp(each(-1074, -1000, -930, 0, 1022))
  for (coupling, verdict) in [
    (3.0, Problem.indefinite(Direction { curvature: -0.5, peak: 0 })),
    (2.0, Problem.singular(Direction { curvature: 0.0, peak: 0 })),
  ] {
    sample = dense([[2.0 * unit, coupling * unit], [coupling * unit, 2.0 * unit]])
    var direction = [1.0, -1.0]
    equations = Equations { matrix: sample.matrix(), rhs: [], fixed: [] }
    expect judge_direction(equations, edit direction) == verdict
  }
}

test "a direction that's zero or isn't finite shows nothing" {
  expect verdict_on(2.0, [each(0.0, F64.nan(), F64.infinity()), 0.0]) is none
}

test "a direction can't use a fixed unknown to condemn the free ones" {
  sample = dense([[1.0, 2.0], [2.0, 1.0]])
  equations = Equations {
    matrix: sample.matrix(),
    rhs: [],
    fixed: [Fixed { unknown: 1, value: 3.0 }],
  }

  var direction = [1.0, -1.0]
  expect judge_direction(equations, edit direction) is none
}

// Runs the checks as a solve with ties does, and returns the preconditioner.
fn inspect_tied(rows: [List<F64>], owned: [OwnedTie], tolerance: F64 = 0.0) -> List<F64> {
  sample = dense(rows)
  ties = borrowed(owned)
  var own = List.filled(rows.size, F64.nan()), inverse = copy own, scratch = copy own
  equations = Equations { matrix: sample.matrix(), rhs: copy own, fixed: [], ties }
  invert_diagonal(equations, edit own)
  lists = lists_for(ties, rows.size)
  invert_tied_diagonal(equations, Followers.of(lists, rows.size), edit inverse)
  check_symmetry(equations, own, tolerance, edit scratch)
  inverse
}

test "a leader or a follower may have no diagonal, but not both" {
  ties = [follows(1, [(0, 2.0)])]
  expect inspect_tied([[0.0, 0.0], [0.0, 1.0]], ties) == [0.25, 0.0]
  expect inspect_tied([[2.0, 0.0], [0.0, 0.0]], ties) == [0.5, 0.0]
  expect inspect_tied([[0.0, 1.0], [1.0, 0.0]], ties) fails :diagonal_not_positive(Diagonal {
    row: 0,
    ..,
  })
}

test "a negative diagonal is named in a tie, whatever the other adds to it" {
  (row, other) = (each(0, 1), each(1.0, 9.0))
  var rows = [[other, 0.0].list(), [0.0, other]]
  rows[row][row] = -2.0
  _ = inspect_tied(rows, [follows(1, [(0, 1.0)])]) catch problem {
    expect problem == :diagonal_not_positive(Diagonal { row, value: -2.0 })
    return
  }

  panic("the diagonal is negative")
}

test "a leader's diagonal may not overflow, though its weight's square may" {
  ties = [follows(1, [(0, 1e200)])]
  expect inspect_tied([[1.0, 0.0], [0.0, 1.0]], ties) fails :overflowed
  expect inspect_tied([[1.0, 0.0], [0.0, 0.0]], ties) == [1.0, 0.0]
}

test "a follower's row is checked for symmetry, by its own diagonal" {
  ties = [follows(1, [(0, 100.0)])]
  expect inspect_tied([[4.0, 1.0], [1.5, 4.0]], ties, tolerance: 0.125) succeeds
  expect inspect_tied(
    [[4.0, 1.0], [1.5, each(0.0, 3.9)]],
    ties,
    tolerance: 0.125,
  ) fails :not_symmetric(_)
}

fn tied_verdict_on(rows: [List<F64>], owned: [OwnedTie], edit direction: [F64]) -> Problem? {
  (sample, ties) = (dense(rows), borrowed(owned))
  judge_direction(Equations { matrix: sample.matrix(), rhs: [], fixed: [], ties }, edit direction)
}

test "a direction can't break a tie to condemn the matrix" {
  var direction = [1.0, -1.0]
  expect tied_verdict_on([[1.0, 2.0], [2.0, 1.0]], [follows(1, [(0, 1.0)], -2.0)], edit direction)
    is none
}

test "a direction's peak may be a follower" {
  var direction = [each(3.0, 5e-324), 0.0]
  expect tied_verdict_on([[4.0, 2.0], [2.0, 1.0]], [follows(1, [(0, -2.0)], 7.0)], edit direction)
    == :singular(Direction { curvature: 0.0, peak: 1 })
  expect direction == [-0.5, 1.0]
}

test "a direction that moves only unknowns with no coefficients is flat" {
  var direction = [1.0, -1.0, 0.0]
  rows: List<List<F64>> = [[0.0, 0.0, 0.0], [0.0, 0.0, 0.0], [0.0, 0.0, 1.0]]
  expect tied_verdict_on(rows, [follows(2, [(0, 1.0), (1, 1.0)])], edit direction) is :singular(_)
}
