# Notes

## Open questions about the spec
- **Is a mesh with a very light load "ordinary"?** Ordinary loaded models may take only a tenth longer
  for the third test. But where the first test allows an error of over a thousandth of the real forces,
  and some coefficients are nearly 0, a mesh of one material looks just like the fault. Decided to solve
  it further, which has taken a third longer for a rise of 0.03 K on 300 K. Grids of links are spared.
- **Should the report have figures for the third test?** Decided not, since more fields would break a
  program that unpacks a report by position. The failure's sentence names the test.

## What must always hold
1. Each assembled row lists its columns in increasing order, once each.
2. No entry is lost or counted twice: each coefficient is the sum of the entries given for it.
3. I'm told "solved" only if the answer that I get, checked afresh against my matrix and ties, is
   within my absolute tolerance or passes every test that README.md gives: of the error, the scaled
   error and the imbalance.
4. My fixed unknowns come back with exactly the values that I gave.
5. A failed solve leaves my starting guess as it was.
6. If I'm told that my matrix is unsuitable, the evidence is true of it and my ties, and I can check
   it myself. A solve that has met such evidence is either solved or gives it to me.
7. The memory is mine: however large the system, the library works in my arrays and keeps no copy.
8. A solve gives the same bits on any number of threads.
9. Each follower comes back as exactly what its tie gives from the leaders that come back with it,
   rounded once.
10. An unused unknown comes back with exactly its guess.
11. If no unknown is unused, `skip_unused` changes no bit of any answer or report.

## Other rules that a user would notice
The owner has settled these twelve readings of the spec:
- A matrix is suitable if it's symmetric and positive definite for the motions that the fixed
  unknowns and the ties allow, with both triangles given.
- The "remaining error" is the Euclidean length of `b - A x` over the free unknowns, once each
  follower's item has passed to its leaders.
- Fixing an unknown doesn't change the matrix, so one matrix serves many load cases, and reactions can
  still be worked out from it.
- Tuning may change a solution's last digits. Any answer within the tolerance is right.
- A renumbered or rewritten matrix in the caller's `work` isn't a copy under rule 7. The best size of
  work makes room for one, and `work_size` doesn't.
- Threads don't count as memory under rule 7. A large call starts helpers, which have their own stacks
  and some 50 KB of bookkeeping. The caller can limit it to one thread.
- A solid whose nodes' unknowns are side by side keeps its levels, even where they don't pay. One of a
  few thousand unknowns, or with a heavy diagonal, can take twice as long as with the least work.
- `best_work_size` may be slower than `work_size` on very unequal materials. With islands that are 1e5
  to 1e9 times stronger, it has taken 15 times the iterations.
- A loose model whose loads miss balance by less than the tolerance may be `singular`.
- Each mention of a leader in a tie adds its own weight squared to its diagonal, and likewise for the
  terms.
- With ties, a curvature goes by the free unknowns' diagonals, with their followers' added in.
- Any load but 0 on an unused unknown is refused as `diagonal_not_positive`, even one that's within the
  absolute tolerance.

The rest:
- Rows and columns count from 0 and are 32-bit. The number of entries isn't limited to 32 bits.
- The assembled matrix doesn't depend on the order of the entries, so symmetric entries give an
  exactly symmetric matrix.
- Entries that add up to zero keep their place. Ones whose sum overflows become an infinity, which
  `solve` refuses and names.
- `solve` takes compressed rows from any source, and checks them on every call.
- An unknown may be fixed twice at equal values, but not at different ones. 0 and -0 count as equal,
  and the later one is kept.
- A fixed unknown's load and guess are ignored, even if they're NaN. Its row and column have to be
  finite, but needn't be symmetric or have a diagonal.
- Symmetry and the diagonal are checked first, even if the guess is already good enough. An
  indefinite or singular matrix is only reported if the iteration meets the evidence. Otherwise, as
  when a loose body's loads balance, the solve can succeed, with one of the solutions.
- Mirrored coefficients may differ by exactly what `symmetry_tolerance` allows, and by up to a few
  epsilons of that more, so that rounding doesn't condemn a matrix.
- "Singular to within rounding" means that `|v' A v|` is at most 32 epsilons times `v' D v`, where D
  is the diagonal of the free unknowns.
- If zero for every free unknown is an exact solution, that's the answer, except at unused ones.
  Otherwise a guess that's already good enough by rule 3 comes back with only its fixed unknowns and
  followers changed.
- A solve has stalled when a round of improvement halves neither the error nor the scaled error, nor
  the least imbalance so far. The imbalance is only measured once the other two tests are passed.
- Fixed rows count in the third test's forces and weakest link, since they give the reactions.
- If the scaled tolerance is too large for a double, the solve fails with `overflowed`, unless the
  error is within the absolute tolerance.
- A solution's last digits, and the number of iterations, can depend on the size of `work`. `solve`
  may write to all of it.
- A solid whose nodes' unknowns aren't side by side is solved with more work if it is with the least,
  in at most a quarter more time. README.md says which ones `solve` can fail to recognize.
- `best_work_size` doesn't look for such a solid, so it may ask for room that `solve` doesn't use.
- A renumbered matrix is given up for the caller's own, with levels, if it breaks down, stalls or
  hasn't met the tolerance in two rounds of improvement.
- README.md's rule for a push decides when `indefinite` is reported too. Evidence that the diagonal
  alone meets is reported at once, and any that a renumbered matrix meets only if the solve fails.
- An overflow in the iteration is only reported once the diagonal alone has met it too. All attempts
  count toward `max_iterations`.
- Each row's error is exact but for one rounding, except that a product under 1e-291 may be off by
  the smallest double. So if every force is under 5e-324, as with stiffnesses and fixed values of
  1e-200, there seems to be no load, and the free unknowns come back as 0.

Of ties:
- Of two ties for one follower, the later is named. A tie whose leader is a follower is only named if no
  tie has another fault.
- A tie may have no leaders, and a weight may be 0.
- A follower's load has to be finite, even if all of its leaders are fixed.
- `symmetry_tolerance` goes by the two rows' own diagonals, so beside a diagonal of 0, mirrored
  coefficients have to be equal.
- A negative diagonal is named before one that's 0, since a follower's can spoil its leaders'.
- The sizes of work don't know the fixed unknowns, so only a solve finds every bad tie. The best size
  refuses one that names an unknown that doesn't exist.
- The peak of a direction may be a follower.
- A solve fails with `overflowed` if a follower's value or a leader's diagonal is too large for a
  double, and may if one product in a tie is.
- The terms don't count rounding in a tie itself, so a follower that's far smaller than its leaders can
  stall a solve with a very small tolerance, or with no loads and a very stiff link to that follower.
- A leader's error, with its followers' added in, is as exact as a single row's.

Of unused unknowns, with `skip_unused`:
- A tie names its leaders even if their weights are 0, so those aren't unused.
- An unused unknown's column has to be exactly 0, whatever `symmetry_tolerance` is, except in the rows
  of fixed unknowns.
- A load on one is only named once the other diagonals and symmetry have passed. If it's infinite or
  NaN, it's `not_finite`.
- A solid keeps its levels whichever zeros are stored in the rows of its removed nodes, even if some of
  their unknowns are fixed or tied. That holds with the option off too.
