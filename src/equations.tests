import ./samples { OwnedTie, borrowed, dense, follows, lists_for }

fn fix(unknown: Int, value: F64) -> Fixed { Fixed { unknown, value } }

test "fixed unknowns get their values, and the others keep theirs" {
  var x = [1.0, 2.0, 3.0]
  impose([fix(2, 0.1), fix(0, -0.0), fix(2, 0.1)], edit x)
  expect x == [0.0, 2.0, 0.1] and x[0].bits() == F64(-0.0).bits()
}

test "of 0 and -0 for one unknown, the later is kept" {
  var x = [1.0]
  zero = each(0.0, -0.0)
  impose([fix(0, -zero), fix(0, zero)], edit x)
  expect x[0].bits() == zero.bits()
}

test "bad fixed unknowns are named" {
  var x = [0.0; 3]
  expect impose([fix(0, 1.0), fix(each(-1, 3), 1.0)], edit x) fails :fixed_outside(1)
  expect impose([fix(0, each(F64.nan(), F64.infinity()))], edit x) fails :fixed_not_finite(0)
  expect impose([fix(2, 1.0), fix(0, 1.0), fix(2, 5.0)], edit x) fails :fixed_twice(Conflict {
    unknown: 2,
    ..,
  })
}

test "the error leaves out the fixed unknowns' equations, but not their values" {
  sample = dense([[2.0, -1.0, 0.0], [-1.0, 2.0, -1.0], [0.0, -1.0, 2.0]])
  equations = Equations {
    matrix: sample.matrix(),
    rhs: [F64.nan(), 3.0, 0.0],
    fixed: [fix(0, 1.0)],
  }

  var residual = [9.0; 3], scratch = [9.0; 6]
  errors = equations.measure(Followers {}, [1.0, 1.0, 2.0], edit residual, edit scratch)
  expect errors.plain == 5.0 and errors.scaled == 2.5
  expect errors.allowance == rounding * vectors.length([8.0 / 2.0, 5.0 / 2.0])
  expect residual == [0.0, 4.0, -3.0]
}

test "an error isn't rounded away beside large terms" {
  sample = dense([[1.0, -1.0], [-1.0, 1.0]])
  equations = Equations { matrix: sample.matrix(), rhs: [3.0, 4.0], fixed: [] }
  var residual = [0.0; 2], scratch = [0.0; 4]
  expect equations.measure(Followers {}, [1e30, 1e30], edit residual, edit scratch).plain == 5.0
}

test "a row's allowance doesn't overflow when the sum of its terms would" {
  sample = dense([[1e308, -1e308], [-1e308, 1e308]])
  equations = Equations { matrix: sample.matrix(), rhs: [0.0, 0.0], fixed: [] }
  expect equations.row_allowance(0, [1.0, 1.0]) == 2.0 * rounding * 1e308
}

test "an error isn't lost in the rounding of a product" {
  // In floats, 3 * (1 / 3) is 1.
  sample = dense([[3.0]])
  equations = Equations { matrix: sample.matrix(), rhs: [1.0], fixed: [] }
  expect equations.row_error(0, [1.0 / 3.0]) == F64(1).ldexp(-54)
}

// Returns the errors and the residual, for a matrix that has only a diagonal.
fn measure_tied(
  diagonal: [F64],
  rhs: [F64],
  fixed: [Fixed],
  owned: [OwnedTie],
  x: [F64],
) -> (Errors, List<F64>) {
  size = x.size
  sample = dense(
    List.filled_by(size, row => List.filled_by(size, at => F64(Int(at == row)) * diagonal[row]))
  )
  ties = borrowed(owned)
  lists = lists_for(ties, size)
  equations = Equations { matrix: sample.matrix(), rhs, fixed, ties }
  var residual = List.filled(size, 9.0), scratch = List.filled(2 * size, 9.0)
  errors = equations.measure(Followers.of(lists, size), x, edit residual, edit scratch)
  (errors, residual)
}

test "a follower's error, diagonal and terms pass to its leaders" {
  // The first row's own error is 6 and its terms are 14. The last row's are -4 and 20.
  ties = [follows(2, [(0, -0.5), (1, 3.0)], 1.0)]
  (errors, residual) =
    measure_tied([2.0, 1.0, 4.0], [10.0, 7.0, 8.0], [fix(1, 1.0)], ties, [2.0, 1.0, 3.0])
  expect residual == [8.0, 0.0, 0.0]
  expect errors == Errors { plain: 8.0, scaled: 8.0 / 3.0, allowance: rounding * 24.0 / 3.0 }
}

test "a leader that's named twice counts twice" {
  ties = [follows(1, [(0, 3.0), (0, -1.0)])]
  expect measure_tied([0.0, 1.0], [0.0, 5.0], [], ties, [0.0, 0.0]).0
    == Errors { plain: 10.0, scaled: 1.0, allowance: rounding * 2.0 }
}

test "an error isn't rounded away beside the forces that ties carry" {
  (weight, force) = (each(1.0, 0.1), each(1e30, 1e200))
  ties = [follows(1, [(0, weight)]), follows(2, [(0, weight)])]
  expect measure_tied([1.0, 0.0, 0.0], [5.0, force, -force], [], ties, [2.0; 3]).0.plain == 3.0
}
