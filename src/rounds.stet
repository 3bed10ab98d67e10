// Improves the attempt in rounds. Each judges it, has conjugate gradients propose a correction, and
// measures it again.

part of solver

// What stays the same through all of a solve's rounds.
data Setup {
  equations: Equations,
  options: Options,
  guess: [F64],
  tolerances: Tolerances,
  tying: Tying,
  inverse_diagonal: [F64],
}

// It's as `prepare` leaves it, for this many unknowns.
spec fn Setup.is_sound(self, size: Int) -> Bool {
  @equations.are_sound(size)
    and @options.give(@tolerances, @equations, size)
    and @tying.followers.are_for(@equations.ties, size)
    and @operator().is_sound()
    and @guess.size == size
    and unused.are_marked(@inverse_diagonal, @equations)
    and (@options.skip_unused or unused.are_absent(@equations))
}

// The attempt has the fixed values, keeps the ties, and has each unused unknown's guess.
spec fn Setup.can_hand_back(self, attempt: [F64]) -> Bool {
  @equations.are_kept_by(attempt) and unused.are_kept(attempt, @guess, @equations)
}

spec fn Setup.is_measured(self, attempt: [F64], errors: Errors, residual: [F64]) -> Bool {
  identical(errors, @equations.errors_of(attempt))
    and identical(residual, @equations.residual_of(attempt))
}

fn Setup.operator(self) -> Operator {
  Operator { matrix: @equations.matrix, tying: @tying, inverse_diagonal: @inverse_diagonal }
}

// Corrects `attempt` in rounds, until it's accepted. `planner` is left with any suspects.
fn Setup.improve(
  self,
  first_errors: Errors,
  edit planner: Planner,
  edit attempt: [F64],
  edit residual: [F64],
  edit scratch: [F64],
  edit spare: [F64],
) -> Report fails Problem {
  require @options.max_iterations >= 0
  proved require @is_sound(attempt.size), @can_hand_back(attempt)
  proved require @is_measured(attempt, first_errors, residual)
  proved require residual.size == attempt.size, scratch.size == 3 * attempt.size
  claim if succeeds { unused.are_kept(attempt, @guess, @equations) }
  claim if fails problem {
    if has_attempt(problem) { unused.are_kept(attempt, @guess, @equations) }
  }

  claim if succeeds { 0 <= result.iterations <= @options.max_iterations }
  claim if fails problem { is_true_of(problem, @equations, @options, attempt) }
  claim if fails problem {
    problem is not :diagonal_not_positive(_) | :not_symmetric(_) and not names_a_tie(problem)
  }

  claim if succeeds { is_report_on(attempt, result, @equations, @options) }
  claim if succeeds { acceptance.is_answer(attempt, @equations, @tolerances) }

  (size, max_iterations) = (attempt.size, @options.max_iterations)
  var progress = Progress.new(first_errors), iterations = 0
  loop {
    invariant 0 <= iterations <= max_iterations
    invariant @can_hand_back(attempt)  // So the solve can end at any round.

    // So each test judges this very attempt, and never a stale measurement.
    invariant @is_measured(attempt, progress.errors, residual)
    invariant iterations > 0 or not progress.is_stalled
    decreases max_iterations - iterations

    report = @tolerances.report(progress.errors, iterations)
    verdict = @judge(attempt, progress.errors, residual, edit scratch[..size])
    if verdict is :accepted { return report }

    progress.note_verdict(verdict)
    if not (report.error.is_finite() and report.scaled_tolerance.is_finite()) { fail :overflowed }
    if iterations == max_iterations { fail :out_of_iterations(report) }
    if progress.is_stalled and not planner.fall_back_from_stall() { fail :stalled(report) }

    // At length 1, the residual's squares stay in range whatever units the caller uses.
    vectors.divide(edit residual, report.error)
    goals = Goals.after(report, verdict, @tolerances)
    limits = Limits { goals, max_iterations: max_iterations - iterations }
    run = planner.run_round(@operator(), limits, edit residual, edit scratch, edit spare)
    iterations += run.iterations

    edit direction = scratch[size..2 * size]
    if run.ending is :no_curvature(push) and planner.is_hopeless(push, report, @tolerances) {
      if @find_evidence(1, edit direction, edit attempt) is some(evidence) { fail evidence }
    }

    if run.has_broken_down()
        and planner.fall_back_from_breakdown(run.ending, direction, edit spare) {
      progress.note_breakdown(@measure(attempt, edit residual, edit scratch))
    } else if run.ending is :overflowed {
      fail :overflowed
    } else {
      @correct(report.error, scratch[..size], edit attempt, edit residual)
      progress.note_round(@measure(attempt, edit residual, edit scratch))
    }
  }
}

inline fn Setup.measure(self, attempt: [F64], edit residual: [F64], edit scratch: [F64]) -> Errors {
  @equations.measure(@tying.followers, attempt, edit residual, edit scratch)
}

inline fn Setup.judge(
  self,
  attempt: [F64],
  errors: Errors,
  residual: [F64],
  edit scratch: [F64],
) -> Verdict {
  acceptance.judge(
    @equations,
    @tying.followers,
    @tolerances,
    attempt,
    errors,
    residual,
    edit scratch,
  )
}

// Adds `factor` times the correction to the attempt, and then sets each unknown that's still.
fn Setup.correct(self, factor: F64, correction: [F64], edit attempt: [F64], edit scratch: [F64])
    fails Problem {
  proved require @is_sound(attempt.size), scratch.size == attempt.size
  claim if succeeds { @can_hand_back(attempt) }
  claim if fails problem {
    problem is :fixed_outside(_) | :fixed_not_finite(_) | :fixed_twice(_) | :overflowed
  }

  vectors.add(factor, correction, edit attempt)
  if @options.skip_unused { unused.restore(@inverse_diagonal, @guess, edit attempt) }
  impose(@equations.fixed, edit attempt)
  follow(@equations.ties, edit attempt, edit scratch)
}

// Judges the first `count` directions. If one shows that the matrix is unsuitable, it's copied to
// `evidence`, which is the start of `work`, where the caller will look.
fn Setup.find_evidence(
  self,
  count: Size,
  edit directions: [F64],
  edit evidence: [F64],
) -> Problem? {
  proved require @equations.are_sound(evidence.size),
    unused.are_marked(@inverse_diagonal, @equations)
  claim if result is none { identical(evidence, old evidence) }
  claim if result is some(found) {
    found is :indefinite(_) | :singular(_) and suitability.is_shown_by(found, @equations, evidence)
  }

  for k in 0..count {
    edit direction = directions.chunk(k, evidence.size)
    unused.clear(@inverse_diagonal, edit direction)
    found = suitability.judge_direction(@equations, edit direction) else continue
    evidence.copy_from(direction)

    // Saying this makes the proof quick.
    prove identical(evidence, direction) and suitability.is_shown_by(found, @equations, evidence)
    return found
  }

  none
}
