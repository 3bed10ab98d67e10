# Notes

## Open questions about the spec
- **Which matrices are suitable?** Taken to be those that are symmetric and positive definite once
  the fixed unknowns are left out, with both triangles given.
- **What is the "remaining error"?** Taken to be the Euclidean length of `b - A x` over the free
  unknowns. The distance from the true solution can't be known without solving the system.
- **Does fixing an unknown change the matrix?** Decided no, so that one matrix serves many load
  cases, and reactions can still be worked out from it.
- **May tuning change a solution's last digits?** Decided yes. The spec calls for preconditioned
  conjugate gradients, and not for one preconditioner, so any answer within the tolerance is right.
- **Is a renumbered matrix a copy, under rule 7?** It's a rounded one, in the caller's `work`, and
  isn't used after the call. `work_size` doesn't make room for one, and `best_work_size` does.
- **Do threads count as memory?** Decided no. A large call starts helper threads, which have their
  own stacks and some 50 KB of bookkeeping. The caller can limit it to one thread.

## What must always hold
1. Each assembled row lists its columns in increasing order, once each.
2. No entry is lost or counted twice: each coefficient is the sum of the entries given for it.
3. I'm told "solved" only if the error, recomputed from my matrix and the answer that I get, is
   within my tolerance.
4. My fixed unknowns come back with exactly the values that I gave.
5. A failed solve leaves my starting guess as it was.
6. If I'm told that my matrix is unsuitable, the evidence is true and I can check it myself.
7. The memory is mine: however large the system, the library works in my arrays and keeps no copy.

## Other rules that a user would notice
- Rows and columns count from 0 and are 32-bit. The number of entries isn't limited to 32 bits.
- The assembled matrix doesn't depend on the order of the entries, so symmetric entries give an
  exactly symmetric matrix.
- Entries that add up to zero keep their place. Ones whose sum overflows become an infinity, which
  `solve` refuses and names.
- `solve` takes compressed rows from any source, and checks them on every call.
- An unknown may be fixed twice at equal values, but not at different ones. 0 and -0 count as equal,
  and the later one is kept.
- A fixed unknown's load and guess are ignored, even if they're NaN. Its row and column have to be
  finite, but needn't be symmetric or have a diagonal.
- Symmetry and the diagonal are checked first, even if the guess is already good enough. An
  indefinite or singular matrix is only reported if the iteration meets the evidence. Otherwise, as
  when a loose body's loads balance, the solve can succeed, with one of the solutions.
- "Singular to within rounding" means that `|v' A v|` is at most 32 epsilons times `v' D v`, where D
  is the diagonal.
- If zero for every free unknown is an exact solution, that's the answer. Otherwise a guess that's
  already within the tolerance comes back with only its fixed unknowns changed.
- A solution's last digits, and the number of iterations, can depend on the size of `work`. `solve`
  may write to all of it.
- `indefinite`, `singular` and an overflow in the iteration are only reported once the diagonal alone
  has met them too, so they take as long as without coarser levels. All attempts count toward
  `max_iterations`.
- Each row's error is exact but for one rounding, except that a product under 1e-291 may be off by
  the smallest double.
