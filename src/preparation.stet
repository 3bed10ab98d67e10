// Checks the equations, and gets a solve ready for its first round.

part of solver

// What a solve has to reach, and the errors of its first attempt.
data Start { tolerances: Tolerances, errors: Errors }

spec fn Options.give(self, tolerances: Tolerances, equations: Equations, size: Int) -> Bool {
  identical(tolerances.at_rest, equations.errors_of(equations.at_rest(size)))
    and identical(tolerances.relative, @relative_tolerance)
    and identical(tolerances.absolute, @absolute_tolerance)
    and tolerances.plain().is_finite()
    and tolerances.absolute <= tolerances.plain()
}

// Checks what it can of the equations, computes the preconditioner, and sets the first attempt.
// Leaves that attempt's residual. `Tying.of` can then read `tie_memory`.
fn prepare(
  equations: Equations,
  options: Options,
  guess: [F64],
  edit attempt: [F64],
  edit inverse_diagonal: [F64],
  edit residual: [F64],
  edit scratch: [F64],
  edit tie_memory: [F64],
) -> Start fails Problem {
  spec size = equations.matrix.size()
  proved require equations.matrix.is_sound()
  proved require equations.rhs.size == size, guess.size == size, attempt.size == size
  proved require inverse_diagonal.size == size, residual.size == size, scratch.size >= 2 * size
  proved require Tying.fits(equations.ties, tie_memory, size)
  proved require is_tolerance(options.absolute_tolerance)
  claim never panics
  claim if fails problem {
    problem is not :indefinite(_) | :singular(_) | :stalled(_) | :out_of_iterations(_)
  }

  claim if fails problem {
    suitability.is_borne_out(problem, equations, options.symmetry_tolerance)
  }

  claim if fails problem { is_fault_in(problem, equations.ties, equations.fixed, size) }

  claim if succeeds {
    equations.are_sound(size)
      and suitability.has_positive_diagonals(equations, options.skip_unused)
      and suitability.seems_suitable(equations, options.symmetry_tolerance)
  }

  claim if succeeds and equations.ties.is_empty() { equations.matrix.goes_with(inverse_diagonal) }
  claim if succeeds {
    Tying.of(equations.ties, tie_memory, size).followers.are_for(equations.ties, size)
  }

  claim if succeeds { equations.are_kept_by(attempt) }
  claim if succeeds { options.give(result.tolerances, equations, size) }
  claim if succeeds { identical(result.errors, equations.errors_of(attempt)) }
  claim if succeeds { identical(residual, equations.residual_of(attempt)) }
  claim if fails problem { is_fair_to_unused(problem, equations, options) }
  claim if succeeds {
    unused.are_marked(inverse_diagonal, equations)
      and unused.are_kept(attempt, guess, equations)
      and unused.are_zero(equations.rhs, equations)
      and (options.skip_unused or unused.are_absent(equations))
  }

  attempt.fill(0.0)
  impose(equations.fixed, edit attempt)
  check_ties(equations.ties, equations.fixed, edit residual)
  check_matrix(equations, options, edit inverse_diagonal, edit tie_memory, edit residual)

  // A fixed unknown's items of `rhs` and of the guess are never used, so they may be anything. So
  // may a follower's guess.
  var is_guess_zero = true
  for index, inverse in inverse_diagonal {
    invariant every row in 0..index {
      if is_guess_zero and equations.is_free(row) { identical(guess[row], 0.0) }
    }

    if is_still(inverse) { continue }
    is_guess_zero &= guess[index].bits() == 0
    if not equations.rhs[index].is_finite() { fail :not_finite(Item { array: :rhs, index }) }
    if not guess[index].is_finite() { fail :not_finite(Item { array: :x, index }) }
  }

  for tie in equations.ties {
    index = tie.follower
    if not equations.rhs[index].is_finite() { fail :not_finite(Item { array: :rhs, index }) }
  }

  // If the unused unknowns were marked any sooner, their columns and guesses would go unchecked.
  tying = Tying.of(equations.ties, tie_memory, attempt.size)
  if options.skip_unused {
    unused.mark(equations, tying.followers, edit inverse_diagonal)
  }

  follow(equations.ties, edit attempt, edit residual)
  prove every row in 0..size {
    if equations.is_free(row) { identical(attempt[row], 0.0) }
  }

  load = equations.measure(tying.followers, attempt, edit residual, edit scratch)
  allowed = Tolerances {
    absolute: options.absolute_tolerance,
    relative: options.relative_tolerance,
    at_rest: load,
  }

  if not (load.plain.is_finite() and allowed.plain().is_finite()) { fail :overflowed }

  // With no load, zero is the exact solution, which iterating from a guess would only approach.
  if is_guess_zero or (load.plain == 0.0 and not options.skip_unused) {
    return Start { tolerances: allowed, errors: load }
  }

  if load.plain == 0.0 {
    unused.restore(inverse_diagonal, guess, edit attempt)
  } else {
    attempt.copy_from(guess)
  }

  prove unused.are_kept(attempt, guess, equations)
  impose(equations.fixed, edit attempt)
  follow(equations.ties, edit attempt, edit residual)
  Start {
    tolerances: allowed,
    errors: equations.measure(tying.followers, attempt, edit residual, edit scratch),
  }
}

// Checks the diagonal and symmetry, and fills in the preconditioner and `tie_memory`.
fn check_matrix(
  equations: Equations,
  options: Options,
  edit inverse_diagonal: [F64],
  edit tie_memory: [F64],
  edit scratch: [F64],
) fails Problem {
  proved require equations.are_sound(scratch.size), inverse_diagonal.size == scratch.size
  proved require Tying.fits(equations.ties, tie_memory, scratch.size)
  claim never panics
  claim if fails problem {
    problem is :diagonal_not_positive(_) | :not_symmetric(_) | :overflowed
      and suitability.is_borne_out(problem, equations, options.symmetry_tolerance)
  }

  claim if succeeds {
    suitability.has_positive_diagonals(equations, options.skip_unused)
      and suitability.seems_suitable(equations, options.symmetry_tolerance)
  }

  claim if fails problem {
    suitability.spares_unused(problem, equations) or not options.skip_unused
  }

  claim if succeeds { equations.are_free_where_nonzero(inverse_diagonal) }
  claim if succeeds {
    Tying.of(equations.ties, tie_memory, scratch.size).followers
      .are_for(equations.ties, scratch.size)
  }

  (tolerance, skips_unused) = (options.symmetry_tolerance, options.skip_unused)
  if equations.ties.is_empty() {
    suitability.invert_diagonal(equations, edit inverse_diagonal, skips_unused)
    return suitability.check_symmetry(equations, inverse_diagonal, tolerance, edit scratch)
  }

  size = scratch.size
  suitability.invert_diagonal(equations, edit tie_memory[..size])
  followers.list(equations.ties, size, edit tie_memory[size..])
  tying = Tying.of(equations.ties, tie_memory, size)
  suitability.invert_tied_diagonal(equations, tying.followers, edit inverse_diagonal, skips_unused)
  suitability.check_symmetry(equations, tying.own_inverses, tolerance, edit scratch)
  clear_blank(equations.matrix, edit tie_memory[..size])
}
