// Solves the equations by repeated improvement: it measures the error from the matrix, has
// conjugate gradients propose a correction, and measures again.
//
// This file has what callers see, and its two parts do the work. `workspace` lays out `work`,
// `acceptance` says what counts as an answer, and `fallbacks` says what's tried in turn.

part preparation, rounds

import ./acceptance { Verdict }
import ./balance
import ./equations { Equations, Errors, impose }
import ./fallbacks { Planner }
import ./followers
import ./goals { Goals }
import ./gradients { Limits }
import ./inverse_diagonal { is_still }
import ./plan { Operator, best_memory_size, best_tied_memory_size, level_items }
import ./matrix { Matrix }
import ./problem { Item, Problem, Report, expect_at_least, expect_size }
import ./progress { Progress }
import ./suitability
import ./ties { Tie, are_valid, check_inside, check_ties, follow, is_fault_in, names_a_tie }
import ./tolerances { Tolerances }
import ./tying { Tying, clear_blank }
import ./unused
import ./vectors
import ./workspace

// `solve` needs this many items of `work` for each unknown, and more if there are ties.
export const min_work_per_unknown = workspace.vector_count

// With this many it has room for coarser levels too, which save most iterations where they suit.
export const work_per_unknown = min_work_per_unknown + level_items

export const default_relative_tolerance = 1e-8
export const default_symmetry_tolerance = 1e-10
export const default_max_iterations = 10_000

// The error has to be within the absolute tolerance, or else pass the three tests that the relative
// one sets. No option may be negative, infinite or NaN.
pub data Options {
  // As a fraction of what each error is when every free unknown is 0.
  relative_tolerance: F64 = default_relative_tolerance,
  // In the units of `rhs`.
  absolute_tolerance: F64 = 0.0,
  // How far a coefficient may be from its mirror image, as a fraction of the geometric mean of
  // their two diagonal coefficients.
  symmetry_tolerance: F64 = default_symmetry_tolerance,
  max_iterations: Int = default_max_iterations,
  // Passes over each unknown that isn't fixed, is in no tie, and has only zeros in its row. It
  // keeps its guess, and can't have a load.
  skip_unused: Bool = false,
}

// Returns the least size of `work` that `solve` accepts.
export fn least_work_size(unknowns: Size, ties: [Tie]) -> Int {
  workspace.least_size(unknowns, ties)
}

// Returns the size of `work` with which `solve` is usually fastest. That's more than
// `work_per_unknown` for each unknown if the matrix is large and its neighbors are far apart, to
// make room to renumber it, or if its cells seem to be stretched.
export fn best_work_size(matrix: Matrix) -> Int fails Problem {
  claim succeeds == matrix.is_sound()
  claim never panics

  matrix.check()
  min_work_per_unknown * matrix.size() + best_memory_size(matrix)
}

// Returns the same for a solve with these ties, which makes room to rewrite the matrix for them.
export fn best_tied_work_size(matrix: Matrix, ties: [Tie]) -> Int fails Problem {
  claim succeeds == (matrix.is_sound() and ties.all(tie => tie.is_inside(matrix.size())))

  if ties.is_empty() { return best_work_size(matrix) }

  matrix.check()
  check_inside(ties, matrix.size())
  least_work_size(matrix.size(), ties) + best_tied_memory_size(matrix, ties)
}

// Replaces the starting guess in `x` by the solution, or fails and leaves it alone. `work` is
// scratch, except that some problems leave a vector at its start.
export fn solve(equations: Equations, options: Options, edit x: [F64], edit work: [F64]) -> Report
    fails Problem {
  claim if fails { identical(x, old x) }
  claim if fails problem {
    suitability.is_borne_out(problem, equations, options.symmetry_tolerance)
  }

  claim if fails problem {
    is_fault_in(problem, equations.ties, equations.fixed, x.size)
  }

  claim if succeeds {
    equations.matrix.is_sound()
      and are_valid(equations.ties, equations.fixed, x.size)
      and suitability.has_positive_diagonals(equations, options.skip_unused)
      and suitability.seems_suitable(equations, options.symmetry_tolerance)
  }

  claim if succeeds { is_report_on(x, result, equations, options) }

  claim if succeeds {
    result.error <= result.tolerance and result.tolerance.is_finite()
  }

  // This is the second test, in which a stiff part's large forces don't hide the other errors.
  claim if succeeds {
    result.error <= options.absolute_tolerance
      or (result.scaled_error <= result.scaled_tolerance and result.scaled_tolerance.is_finite())
  }

  // This is the third, which goes by the forces that the answer really carries.
  claim if succeeds {
    result.error <= options.absolute_tolerance
      or balance.is_kept_by(x, equations, options.relative_tolerance)
  }

  claim if succeeds { 0 <= result.iterations <= options.max_iterations }

  claim if fails problem {
    is_true_of(problem, equations, options, work[..min(x.size, work.size)])
  }

  // An unused unknown comes back with exactly its guess, and has it in a last attempt too.
  claim if succeeds { unused.are_kept(x, old x, equations) }
  claim if fails problem {
    if has_attempt(problem) {
      unused.are_kept(work[..min(x.size, work.size)], x, equations)
    }
  }

  // No load is lost on an unused unknown, and one without a load isn't blamed for its diagonal.
  claim if succeeds { unused.are_zero(equations.rhs, equations) }
  claim if fails problem { is_fair_to_unused(problem, equations, options) }

  // No single equation is left further off than the tolerance, however the errors are combined.
  tested claim if succeeds {
    every item in equations.residual_of(x) { item.abs() <= result.tolerance }
  }

  options.check()
  equations.matrix.check()
  size = equations.matrix.size()
  expect_size(:rhs, equations.rhs.size, size)
  expect_size(:x, x.size, size)
  expect_at_least(:work, work.size, least_work_size(size, equations.ties))

  workspace.cut_up(
    edit work,
    size,
    equations.ties,
    (
      edit attempt,
      edit inverse_diagonal,
      edit residual,
      edit scratch,
      edit tie_memory,
      edit spare,
    ) => {
      start = prepare(
        equations,
        options,
        guess: x,
        edit attempt,
        edit inverse_diagonal,
        edit residual,
        edit scratch,
        edit tie_memory,
      )

      setup = Setup {
        equations,
        options,
        guess: x,
        tolerances: start.tolerances,
        tying: Tying.of(equations.ties, tie_memory, size),
        inverse_diagonal,
      }

      var planner = Planner.new()
      report = setup.improve(
        start.errors,
        edit planner,
        edit attempt,
        edit residual,
        edit scratch,
        edit spare,
      ) catch problem {
        if problem is :indefinite(_) | :singular(_) { fail problem }

        // Evidence that the solve met on its way explains more than how it ended.
        fail setup.find_evidence(planner.suspect_count, edit spare, edit attempt) else problem
      }

      x.copy_from(attempt)
      report
    },
  )
}

spec fn has_attempt(problem: Problem) -> Bool { problem is :out_of_iterations(_) | :stalled(_) }

spec fn is_fair_to_unused(problem: Problem, equations: Equations, options: Options) -> Bool {
  if options.skip_unused
      and problem is :diagonal_not_positive(found)
      and equations.is_unused(found.row) {
    equations.rhs.get(found.row) is some(load) and load != 0.0
  } else {
    true
  }
}

// What a problem says of the vector that comes with it is true.
spec fn is_true_of(
  problem: Problem,
  equations: Equations,
  options: Options,
  vector: [F64],
) -> Bool {
  match problem {
    :out_of_iterations(report) => falls_short(vector, report, equations, options)
      and report.iterations == options.max_iterations
    :stalled(report) => falls_short(vector, report, equations, options)
      and 0 < report.iterations < options.max_iterations
    else => suitability.is_shown_by(problem, equations, vector)
  }
}

// The report is true of the attempt, and shows that it fails one of the three tests.
spec fn falls_short(
  attempt: [F64],
  report: Report,
  equations: Equations,
  options: Options,
) -> Bool {
  is_report_on(attempt, report, equations, options)
    and report.error.is_finite()
    and report.error > options.absolute_tolerance
    and not (report.error <= report.tolerance
      and report.scaled_error <= report.scaled_tolerance
      and balance.is_kept_by(attempt, equations, options.relative_tolerance))
}

// `x` has the fixed values and keeps the ties, and each figure is what the equations and the
// options make it.
spec fn is_report_on(x: [F64], report: Report, equations: Equations, options: Options) -> Bool {
  equations.are_kept_by(x)
    and identical(report.error, equations.error_of(x))
    and identical(report.tolerance, options.tolerance_for(equations, x.size))
    and identical(report.scaled_error, equations.scaled_error_of(x))
    and identical(report.scaled_tolerance, options.scaled_tolerance_for(equations, x))
}

spec fn Options.tolerance_for(self, equations: Equations, size: Int) -> F64 {
  max(@absolute_tolerance, @relative_tolerance * equations.error_of(equations.at_rest(size)))
}

spec fn Options.scaled_tolerance_for(self, equations: Equations, x: [F64]) -> F64 {
  at_first = equations.scaled_error_of(equations.at_rest(x.size))
  max(@relative_tolerance * at_first, equations.allowance_of(x))
}

fn Options.check(self) fails Problem {
  if not is_tolerance(@relative_tolerance) { fail :bad_option(:relative_tolerance) }
  if not is_tolerance(@absolute_tolerance) { fail :bad_option(:absolute_tolerance) }
  if not is_tolerance(@symmetry_tolerance) { fail :bad_option(:symmetry_tolerance) }
  if @max_iterations < 0 { fail :bad_option(:max_iterations) }
}

fn is_tolerance(value: F64) -> Bool { value.is_finite() and value >= 0.0 }
