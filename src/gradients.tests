import ./samples { Sample, chain, dense }

data Outcome { run: Run, correction: List<F64> }

fn run_on(sample: Sample, rhs: [F64], max_iterations: Size = 100) -> Outcome {
  inverse = List.filled_by(rhs.size, row => 1.0 / sample.matrix().at(row, row))
  var residual = copy rhs, scratch = List.filled(3 * rhs.size, F64.nan()), memory = List<F64>()
  limits = Limits { goals: Goals { absolute: 0.0, plain: 1e-12, scaled: 1e-12 }, max_iterations }
  hierarchy = Hierarchy.empty()
  round = Round { tying: Tying {}, inverse_diagonal: inverse, hierarchy, limits }
  ended = run<1>(sample.matrix(), round, edit residual, edit scratch, edit memory)
  Outcome { run: ended, correction: scratch[..rhs.size] }
}

test "three unknowns take three iterations" {
  outcome = run_on(dense([[4.0, 1.0, 0.0], [1.0, 3.0, 1.0], [0.0, 1.0, 2.0]]), [6.0, 10.0, 8.0])
  expect outcome.run == Run { ending: :reached_goal, iterations: 3 }
  for at, value in outcome.correction { expect value.is_near(F64(at + 1), 1e-12) }
}

test "the preconditioner solves a diagonal matrix at once" {
  outcome = run_on(dense([[1e6, 0.0, 0.0], [0.0, 3.0, 0.0], [0.0, 0.0, 1e-6]]), [1.0, 1.0, 1.0])
  expect outcome.run == Run { ending: :reached_goal, iterations: 1 }
}

test "several blocks of rows are solved together" {
  // The solution is all ones.
  size = 5_000
  rhs = List.filled_by(size, row => if row == 0 or row == size - 1 { 9.0 } else { 8.0 })
  outcome = run_on(chain(size, grounding: 8.0, end_grounding: 1.0), rhs)
  expect Blocks.of(size).count == 3 and outcome.run.ending == :reached_goal
  expect outcome.correction.all(value => value.is_near(1.0, 1e-12))
}

test "a run says why it ended early" {
  expect run_on(chain(3, grounding: 1.0), [1.0, 0.0, 0.0], max_iterations: 2).run
    == Run { ending: :out_of_iterations, iterations: 2 }

  expect run_on(dense([[1.0, 2.0], [2.0, 1.0]]), [1.0, -1.0]).run.ending is :no_curvature(_)
  expect run_on(chain(3), [1.0, 0.0, 0.0]).run.ending is :no_curvature(_)
  expect run_on(dense([[1e-300]]), [1e300]).run.ending == :overflowed
}

test "a push is the part of the loads that's along the flat direction" {
  // The direction is all ones, and the mean diagonal is 4 / 3.
  :no_curvature(push) = run_on(chain(3), [3.0, 0.0, -1.0]).run.ending else panic("it's loose")
  expect push.plain.is_near(2.0 / F64(3).sqrt(), 1e-12)
  expect push.scaled.is_near(0.75 * push.plain, 1e-12)
}
