// Solves the equations by repeated improvement: it measures the error from the matrix, has
// conjugate gradients propose a correction, and measures again.

import ./acceptance { Verdict }
import ./balance
import ./equations { Equations, Errors, impose }
import ./fallbacks { Planner }
import ./followers
import ./goals { Goals }
import ./gradients { Limits }
import ./inverse_diagonal { is_still }
import ./plan { Operator, best_memory_size, best_tied_memory_size, level_items }
import ./matrix { Matrix }
import ./problem { Item, Problem, Report, expect_at_least, expect_size }
import ./progress { Progress }
import ./suitability
import ./ties { Tie, are_valid, check_inside, check_ties, follow, is_fault_in, names_a_tie }
import ./tolerances { Tolerances }
import ./tying { Tying, clear_blank }
import ./unused
import ./vectors
import ./workspace

// `solve` needs this many items of `work` for each unknown, and more if there are ties.
export const min_work_per_unknown = workspace.vector_count

// With this many it has room for coarser levels too, which save most iterations where they suit.
export const work_per_unknown = min_work_per_unknown + level_items

export const default_relative_tolerance = 1e-8
export const default_symmetry_tolerance = 1e-10
export const default_max_iterations = 10_000

// The error has to be within the absolute tolerance, or else pass the three tests that the relative
// one sets. No option may be negative, infinite or NaN.
pub data Options {
  // As a fraction of what each error is when every free unknown is 0.
  relative_tolerance: F64 = default_relative_tolerance,
  // In the units of `rhs`.
  absolute_tolerance: F64 = 0.0,
  // How far a coefficient may be from its mirror image, as a fraction of the geometric mean of
  // their two diagonal coefficients.
  symmetry_tolerance: F64 = default_symmetry_tolerance,
  max_iterations: Int = default_max_iterations,
  // Passes over each unknown that isn't fixed, is in no tie, and has only zeros in its row. It
  // keeps its guess, and can't have a load.
  skip_unused: Bool = false,
}

// Returns the least size of `work` that `solve` accepts.
export fn least_work_size(unknowns: Size, ties: [Tie]) -> Int {
  workspace.least_size(unknowns, ties)
}

// Returns the size of `work` with which `solve` is fastest. That's more than `work_per_unknown` for
// each unknown if the matrix is large and its neighbors are far apart, to make room to renumber it,
// or if its cells seem to be stretched.
export fn best_work_size(matrix: Matrix) -> Int fails Problem {
  claim succeeds == matrix.is_sound()
  claim never panics

  matrix.check()
  min_work_per_unknown * matrix.size() + best_memory_size(matrix)
}

// Returns the same for a solve with these ties, which makes room to rewrite the matrix for them.
export fn best_tied_work_size(matrix: Matrix, ties: [Tie]) -> Int fails Problem {
  claim succeeds == (matrix.is_sound() and ties.all(tie => tie.is_inside(matrix.size())))

  if ties.is_empty() { return best_work_size(matrix) }

  matrix.check()
  check_inside(ties, matrix.size())
  least_work_size(matrix.size(), ties) + best_tied_memory_size(matrix, ties)
}

// Replaces the starting guess in `x` by the solution, or fails and leaves it alone. `work` is
// scratch, except that some problems leave a vector at its start.
export fn solve(equations: Equations, options: Options, edit x: [F64], edit work: [F64]) -> Report
    fails Problem {
  claim if fails { identical(x, old x) }
  claim if fails problem {
    suitability.is_borne_out(problem, equations, options.symmetry_tolerance)
  }

  claim if fails problem {
    is_fault_in(problem, equations.ties, equations.fixed, x.size)
  }

  claim if succeeds {
    equations.matrix.is_sound()
      and are_valid(equations.ties, equations.fixed, x.size)
      and suitability.has_positive_diagonals(equations, options.skip_unused)
      and suitability.seems_suitable(equations, options.symmetry_tolerance)
  }

  claim if succeeds { is_report_on(x, result, equations, options) }

  claim if succeeds {
    result.error <= result.tolerance and result.tolerance.is_finite()
  }

  // This is the second test, in which a stiff part's large forces don't hide the other errors.
  claim if succeeds {
    result.error <= options.absolute_tolerance
      or (result.scaled_error <= result.scaled_tolerance and result.scaled_tolerance.is_finite())
  }

  // This is the third, which goes by the forces that the answer really carries.
  claim if succeeds {
    result.error <= options.absolute_tolerance
      or balance.is_kept_by(x, equations, options.relative_tolerance)
  }

  claim if succeeds { 0 <= result.iterations <= options.max_iterations }

  claim if fails problem {
    is_true_of(problem, equations, options, work[..min(x.size, work.size)])
  }

  // An unused unknown comes back with exactly its guess, and has it in a last attempt too.
  claim if succeeds { unused.are_kept(x, old x, equations) }
  claim if fails problem {
    if has_attempt(problem) {
      unused.are_kept(work[..min(x.size, work.size)], x, equations)
    }
  }

  // No load is lost on an unused unknown, and one without a load isn't blamed for its diagonal.
  claim if succeeds { unused.are_zero(equations.rhs, equations) }
  claim if fails problem { is_fair_to_unused(problem, equations, options) }

  // No single equation is left further off than the tolerance, however the errors are combined.
  tested claim if succeeds {
    every item in equations.residual_of(x) { item.abs() <= result.tolerance }
  }

  options.check()
  equations.matrix.check()
  size = equations.matrix.size()
  expect_size(:rhs, equations.rhs.size, size)
  expect_size(:x, x.size, size)
  expect_at_least(:work, work.size, least_work_size(size, equations.ties))

  workspace.cut_up(
    edit work,
    size,
    equations.ties,
    (
      edit attempt,
      edit inverse_diagonal,
      edit residual,
      edit scratch,
      edit tie_memory,
      edit spare,
    ) => {
      start = prepare(
        equations,
        options,
        guess: x,
        edit attempt,
        edit inverse_diagonal,
        edit residual,
        edit scratch,
        edit tie_memory,
      )

      setup = Setup {
        equations,
        options,
        guess: x,
        tolerances: start.tolerances,
        tying: Tying.of(equations.ties, tie_memory, size),
        inverse_diagonal,
      }

      var planner = Planner.new()
      report = setup.improve(
        start.errors,
        edit planner,
        edit attempt,
        edit residual,
        edit scratch,
        edit spare,
      ) catch problem {
        if problem is :indefinite(_) | :singular(_) { fail problem }

        // Evidence that the solve met on its way explains more than how it ended.
        fail setup.find_evidence(planner.suspect_count, edit spare, edit attempt) else problem
      }

      x.copy_from(attempt)
      report
    },
  )
}

spec fn has_attempt(problem: Problem) -> Bool { problem is :out_of_iterations(_) | :stalled(_) }

spec fn is_fair_to_unused(problem: Problem, equations: Equations, options: Options) -> Bool {
  if options.skip_unused
      and problem is :diagonal_not_positive(found)
      and equations.is_unused(found.row) {
    equations.rhs.get(found.row) is some(load) and load != 0.0
  } else {
    true
  }
}

// What a problem says of the vector that comes with it is true.
spec fn is_true_of(
  problem: Problem,
  equations: Equations,
  options: Options,
  vector: [F64],
) -> Bool {
  match problem {
    :out_of_iterations(report) => falls_short(vector, report, equations, options)
      and report.iterations == options.max_iterations
    :stalled(report) => falls_short(vector, report, equations, options)
      and 0 < report.iterations < options.max_iterations
    else => suitability.is_shown_by(problem, equations, vector)
  }
}

// The report is true of the attempt, and shows that it fails one of the three tests.
spec fn falls_short(
  attempt: [F64],
  report: Report,
  equations: Equations,
  options: Options,
) -> Bool {
  is_report_on(attempt, report, equations, options)
    and report.error.is_finite()
    and report.error > options.absolute_tolerance
    and not (report.error <= report.tolerance
      and report.scaled_error <= report.scaled_tolerance
      and balance.is_kept_by(attempt, equations, options.relative_tolerance))
}

// `x` has the fixed values and keeps the ties, and each figure is what the equations and the
// options make it.
spec fn is_report_on(x: [F64], report: Report, equations: Equations, options: Options) -> Bool {
  equations.are_kept_by(x)
    and identical(report.error, equations.error_of(x))
    and identical(report.tolerance, options.tolerance_for(equations, x.size))
    and identical(report.scaled_error, equations.scaled_error_of(x))
    and identical(report.scaled_tolerance, options.scaled_tolerance_for(equations, x))
}

spec fn Options.tolerance_for(self, equations: Equations, size: Int) -> F64 {
  max(@absolute_tolerance, @relative_tolerance * equations.error_of(equations.at_rest(size)))
}

spec fn Options.scaled_tolerance_for(self, equations: Equations, x: [F64]) -> F64 {
  at_first = equations.scaled_error_of(equations.at_rest(x.size))
  max(@relative_tolerance * at_first, equations.allowance_of(x))
}

fn Options.check(self) fails Problem {
  if not is_tolerance(@relative_tolerance) { fail :bad_option(:relative_tolerance) }
  if not is_tolerance(@absolute_tolerance) { fail :bad_option(:absolute_tolerance) }
  if not is_tolerance(@symmetry_tolerance) { fail :bad_option(:symmetry_tolerance) }
  if @max_iterations < 0 { fail :bad_option(:max_iterations) }
}

fn is_tolerance(value: F64) -> Bool { value.is_finite() and value >= 0.0 }

// What a solve has to reach, and the errors of its first attempt.
data Start { tolerances: Tolerances, errors: Errors }

spec fn Options.give(self, tolerances: Tolerances, equations: Equations, size: Int) -> Bool {
  identical(tolerances.at_rest, equations.errors_of(equations.at_rest(size)))
    and identical(tolerances.relative, @relative_tolerance)
    and identical(tolerances.absolute, @absolute_tolerance)
    and tolerances.plain().is_finite()
    and tolerances.absolute <= tolerances.plain()
}

// Checks what it can of the equations, computes the preconditioner, and sets the first attempt.
// Leaves that attempt's residual. `Tying.of` can then read `tie_memory`.
fn prepare(
  equations: Equations,
  options: Options,
  guess: [F64],
  edit attempt: [F64],
  edit inverse_diagonal: [F64],
  edit residual: [F64],
  edit scratch: [F64],
  edit tie_memory: [F64],
) -> Start fails Problem {
  spec size = equations.matrix.size()
  proved require equations.matrix.is_sound()
  proved require equations.rhs.size == size, guess.size == size, attempt.size == size
  proved require inverse_diagonal.size == size, residual.size == size, scratch.size >= 2 * size
  proved require Tying.fits(equations.ties, tie_memory, size)
  proved require is_tolerance(options.absolute_tolerance)
  claim never panics
  claim if fails problem {
    problem is not :indefinite(_) | :singular(_) | :stalled(_) | :out_of_iterations(_)
  }

  claim if fails problem {
    suitability.is_borne_out(problem, equations, options.symmetry_tolerance)
  }

  claim if fails problem { is_fault_in(problem, equations.ties, equations.fixed, size) }

  claim if succeeds {
    equations.are_sound(size)
      and suitability.has_positive_diagonals(equations, options.skip_unused)
      and suitability.seems_suitable(equations, options.symmetry_tolerance)
  }

  claim if succeeds and equations.ties.is_empty() { equations.matrix.goes_with(inverse_diagonal) }
  claim if succeeds {
    Tying.of(equations.ties, tie_memory, size).followers.are_for(equations.ties, size)
  }

  claim if succeeds { equations.are_kept_by(attempt) }
  claim if succeeds { options.give(result.tolerances, equations, size) }
  claim if succeeds { identical(result.errors, equations.errors_of(attempt)) }
  claim if succeeds { identical(residual, equations.residual_of(attempt)) }
  claim if fails problem { is_fair_to_unused(problem, equations, options) }
  claim if succeeds {
    unused.are_marked(inverse_diagonal, equations)
      and unused.are_kept(attempt, guess, equations)
      and unused.are_zero(equations.rhs, equations)
      and (options.skip_unused or unused.are_absent(equations))
  }

  attempt.fill(0.0)
  impose(equations.fixed, edit attempt)
  check_ties(equations.ties, equations.fixed, edit residual)
  check_matrix(equations, options, edit inverse_diagonal, edit tie_memory, edit residual)

  // A fixed unknown's items of `rhs` and of the guess are never used, so they may be anything. So
  // may a follower's guess.
  var is_guess_zero = true
  for index, inverse in inverse_diagonal {
    invariant every row in 0..index {
      if is_guess_zero and equations.is_free(row) { identical(guess[row], 0.0) }
    }

    if is_still(inverse) { continue }
    is_guess_zero &= guess[index].bits() == 0
    if not equations.rhs[index].is_finite() { fail :not_finite(Item { array: :rhs, index }) }
    if not guess[index].is_finite() { fail :not_finite(Item { array: :x, index }) }
  }

  for tie in equations.ties {
    index = tie.follower
    if not equations.rhs[index].is_finite() { fail :not_finite(Item { array: :rhs, index }) }
  }

  // If the unused unknowns were marked any sooner, their columns and guesses would go unchecked.
  tying = Tying.of(equations.ties, tie_memory, attempt.size)
  if options.skip_unused {
    unused.mark(equations, tying.followers, edit inverse_diagonal)
  }

  follow(equations.ties, edit attempt, edit residual)
  prove every row in 0..size {
    if equations.is_free(row) { identical(attempt[row], 0.0) }
  }

  load = equations.measure(tying.followers, attempt, edit residual, edit scratch)
  allowed = Tolerances {
    absolute: options.absolute_tolerance,
    relative: options.relative_tolerance,
    at_rest: load,
  }

  if not (load.plain.is_finite() and allowed.plain().is_finite()) { fail :overflowed }

  // With no load, zero is the exact solution, which iterating from a guess would only approach.
  if is_guess_zero or (load.plain == 0.0 and not options.skip_unused) {
    return Start { tolerances: allowed, errors: load }
  }

  if load.plain == 0.0 {
    unused.restore(inverse_diagonal, guess, edit attempt)
  } else {
    attempt.copy_from(guess)
  }

  prove unused.are_kept(attempt, guess, equations)
  impose(equations.fixed, edit attempt)
  follow(equations.ties, edit attempt, edit residual)
  Start {
    tolerances: allowed,
    errors: equations.measure(tying.followers, attempt, edit residual, edit scratch),
  }
}

// Checks the diagonal and symmetry, and fills in the preconditioner and `tie_memory`.
fn check_matrix(
  equations: Equations,
  options: Options,
  edit inverse_diagonal: [F64],
  edit tie_memory: [F64],
  edit scratch: [F64],
) fails Problem {
  proved require equations.are_sound(scratch.size), inverse_diagonal.size == scratch.size
  proved require Tying.fits(equations.ties, tie_memory, scratch.size)
  claim never panics
  claim if fails problem {
    problem is :diagonal_not_positive(_) | :not_symmetric(_) | :overflowed
      and suitability.is_borne_out(problem, equations, options.symmetry_tolerance)
  }

  claim if succeeds {
    suitability.has_positive_diagonals(equations, options.skip_unused)
      and suitability.seems_suitable(equations, options.symmetry_tolerance)
  }

  claim if fails problem {
    suitability.spares_unused(problem, equations) or not options.skip_unused
  }

  claim if succeeds { equations.are_free_where_nonzero(inverse_diagonal) }
  claim if succeeds {
    Tying.of(equations.ties, tie_memory, scratch.size).followers
      .are_for(equations.ties, scratch.size)
  }

  (tolerance, skips_unused) = (options.symmetry_tolerance, options.skip_unused)
  if equations.ties.is_empty() {
    suitability.invert_diagonal(equations, edit inverse_diagonal, skips_unused)
    return suitability.check_symmetry(equations, inverse_diagonal, tolerance, edit scratch)
  }

  size = scratch.size
  suitability.invert_diagonal(equations, edit tie_memory[..size])
  followers.list(equations.ties, size, edit tie_memory[size..])
  tying = Tying.of(equations.ties, tie_memory, size)
  suitability.invert_tied_diagonal(equations, tying.followers, edit inverse_diagonal, skips_unused)
  suitability.check_symmetry(equations, tying.own_inverses, tolerance, edit scratch)
  clear_blank(equations.matrix, edit tie_memory[..size])
}

// What stays the same through all of a solve's rounds.
data Setup {
  equations: Equations,
  options: Options,
  guess: [F64],
  tolerances: Tolerances,
  tying: Tying,
  inverse_diagonal: [F64],
}

// It's as `prepare` leaves it, for this many unknowns.
spec fn Setup.is_sound(self, size: Int) -> Bool {
  @equations.are_sound(size)
    and @options.give(@tolerances, @equations, size)
    and @tying.followers.are_for(@equations.ties, size)
    and @operator().is_sound()
    and @guess.size == size
    and unused.are_marked(@inverse_diagonal, @equations)
    and (@options.skip_unused or unused.are_absent(@equations))
}

// The attempt has the fixed values, keeps the ties, and has each unused unknown's guess.
spec fn Setup.can_hand_back(self, attempt: [F64]) -> Bool {
  @equations.are_kept_by(attempt) and unused.are_kept(attempt, @guess, @equations)
}

spec fn Setup.is_measured(self, attempt: [F64], errors: Errors, residual: [F64]) -> Bool {
  identical(errors, @equations.errors_of(attempt))
    and identical(residual, @equations.residual_of(attempt))
}

fn Setup.operator(self) -> Operator {
  Operator { matrix: @equations.matrix, tying: @tying, inverse_diagonal: @inverse_diagonal }
}

// Corrects `attempt` in rounds, until it's accepted. `planner` is left with any suspects.
fn Setup.improve(
  self,
  first_errors: Errors,
  edit planner: Planner,
  edit attempt: [F64],
  edit residual: [F64],
  edit scratch: [F64],
  edit spare: [F64],
) -> Report fails Problem {
  require @options.max_iterations >= 0
  proved require @is_sound(attempt.size), @can_hand_back(attempt)
  proved require @is_measured(attempt, first_errors, residual)
  proved require residual.size == attempt.size, scratch.size == 3 * attempt.size
  claim if succeeds { unused.are_kept(attempt, @guess, @equations) }
  claim if fails problem {
    if has_attempt(problem) { unused.are_kept(attempt, @guess, @equations) }
  }

  claim if succeeds { 0 <= result.iterations <= @options.max_iterations }
  claim if fails problem { is_true_of(problem, @equations, @options, attempt) }
  claim if fails problem {
    problem is not :diagonal_not_positive(_) | :not_symmetric(_) and not names_a_tie(problem)
  }

  claim if succeeds { is_report_on(attempt, result, @equations, @options) }
  claim if succeeds { acceptance.is_answer(attempt, @equations, @tolerances) }

  (size, max_iterations) = (attempt.size, @options.max_iterations)
  var progress = Progress.new(first_errors), iterations = 0
  loop {
    invariant 0 <= iterations <= max_iterations
    invariant @can_hand_back(attempt)  // So the solve can end at any round.

    // So each test judges this very attempt, and never a stale measurement.
    invariant @is_measured(attempt, progress.errors, residual)
    invariant iterations > 0 or not progress.is_stalled
    decreases max_iterations - iterations

    report = @tolerances.report(progress.errors, iterations)
    verdict = @judge(attempt, progress.errors, residual, edit scratch[..size])
    if verdict is :accepted { return report }

    progress.note_verdict(verdict)
    if not (report.error.is_finite() and report.scaled_tolerance.is_finite()) { fail :overflowed }
    if iterations == max_iterations { fail :out_of_iterations(report) }
    if progress.is_stalled and not planner.fall_back_from_stall() { fail :stalled(report) }

    // At length 1, the residual's squares stay in range whatever units the caller uses.
    vectors.divide(edit residual, report.error)
    goals = Goals.after(report, verdict, @tolerances)
    limits = Limits { goals, max_iterations: max_iterations - iterations }
    run = planner.run_round(@operator(), limits, edit residual, edit scratch, edit spare)
    iterations += run.iterations

    edit direction = scratch[size..2 * size]
    if run.ending is :no_curvature(push) and planner.is_hopeless(push, report, @tolerances) {
      if @find_evidence(1, edit direction, edit attempt) is some(evidence) { fail evidence }
    }

    if run.has_broken_down()
        and planner.fall_back_from_breakdown(run.ending, direction, edit spare) {
      progress.note_breakdown(@measure(attempt, edit residual, edit scratch))
    } else if run.ending is :overflowed {
      fail :overflowed
    } else {
      @correct(report.error, scratch[..size], edit attempt, edit residual)
      progress.note_round(@measure(attempt, edit residual, edit scratch))
    }
  }
}

inline fn Setup.measure(self, attempt: [F64], edit residual: [F64], edit scratch: [F64]) -> Errors {
  @equations.measure(@tying.followers, attempt, edit residual, edit scratch)
}

inline fn Setup.judge(
  self,
  attempt: [F64],
  errors: Errors,
  residual: [F64],
  edit scratch: [F64],
) -> Verdict {
  acceptance.judge(
    @equations,
    @tying.followers,
    @tolerances,
    attempt,
    errors,
    residual,
    edit scratch,
  )
}

// Adds `factor` times the correction to the attempt, and then sets each unknown that's still.
fn Setup.correct(self, factor: F64, correction: [F64], edit attempt: [F64], edit scratch: [F64])
    fails Problem {
  proved require @is_sound(attempt.size), scratch.size == attempt.size
  claim if succeeds { @can_hand_back(attempt) }
  claim if fails problem {
    problem is :fixed_outside(_) | :fixed_not_finite(_) | :fixed_twice(_) | :overflowed
  }

  vectors.add(factor, correction, edit attempt)
  if @options.skip_unused { unused.restore(@inverse_diagonal, @guess, edit attempt) }
  impose(@equations.fixed, edit attempt)
  follow(@equations.ties, edit attempt, edit scratch)
}

// Judges the first `count` directions. If one shows that the matrix is unsuitable, it's copied to
// `evidence`, which is the start of `work`, where the caller will look.
fn Setup.find_evidence(
  self,
  count: Size,
  edit directions: [F64],
  edit evidence: [F64],
) -> Problem? {
  proved require @equations.are_sound(evidence.size),
    unused.are_marked(@inverse_diagonal, @equations)
  claim if result is none { identical(evidence, old evidence) }
  claim if result is some(found) {
    found is :indefinite(_) | :singular(_) and suitability.is_shown_by(found, @equations, evidence)
  }

  for k in 0..count {
    edit direction = directions.chunk(k, evidence.size)
    unused.clear(@inverse_diagonal, edit direction)
    found = suitability.judge_direction(@equations, edit direction) else continue
    evidence.copy_from(direction)

    // Saying this makes the proof quick.
    prove identical(evidence, direction) and suitability.is_shown_by(found, @equations, evidence)
    return found
  }

  none
}
