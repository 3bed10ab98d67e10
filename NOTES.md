# Notes

## Open questions about the spec
There are none.

## What must always hold
1. Each assembled row lists its columns in increasing order, once each.
2. No entry is lost or counted twice: each coefficient is the sum of the entries given for it.
3. I'm told "solved" only if the answer that I get, checked afresh against my matrix and ties, is
   within my absolute tolerance or passes every test that README.md gives: of the error, the scaled
   error and the imbalance.
4. My fixed unknowns come back with exactly the values that I gave.
5. A failed solve leaves my starting guess as it was.
6. If I'm told that my matrix is unsuitable, the evidence is true of it and my ties, and I can check
   it myself. A solve that has met such evidence is either solved or gives it to me.
7. The memory is mine: however large the system, the library works in my arrays and keeps no copy. A
   renumbered or rewritten matrix in my `work` doesn't count as one, and nor does what threads take.
8. A solve gives the same bits on any number of threads.
9. Each follower comes back as exactly what its tie gives from the leaders that come back with it,
   rounded once.
10. An unused unknown comes back with exactly its guess.
11. If no unknown is unused, `skip_unused` changes no bit of any answer or report.

## Other rules that a user would notice
The owner has settled these:
- Any answer within the tolerance is right. So its last digits, and the number of iterations, can depend
  on the size of `work`, and tuning may change them.
- A report has no figures for the third test, since more fields would break a program that unpacks one
  by position.
- The third test may cost an ordinary loaded model a tenth more time. A mesh whose load is so light that
  the first test allows over a thousandth of its forces isn't ordinary, and is solved further.
- A solid whose nodes' unknowns are side by side keeps its levels, even where they don't pay and it
  takes twice as long as with the least work.
- Each mention of a leader in a tie adds its own weight squared to its diagonal, and likewise for the
  terms.

Of assembly:
- Rows and columns count from 0 and are 32-bit. The number of entries isn't limited to 32 bits.
- The assembled matrix doesn't depend on the order of the entries, so symmetric entries give an
  exactly symmetric matrix.
- Entries that add up to zero keep their place. Ones whose sum overflows become an infinity, which
  `solve` and the best sizes of work refuse and name.

Of what a solve is given:
- `solve` takes compressed rows from any source, and checks them on every call.
- An unknown may be fixed twice at equal values, but not at different ones. 0 and -0 count as equal,
  and the later one is kept.
- A fixed unknown's load and guess are ignored, even if they're NaN. Its row and column have to be
  finite, but needn't be symmetric or have a diagonal.
- Symmetry and the diagonal are checked first, even if the guess is already good enough.
- Mirrored coefficients may differ by `symmetry_tolerance` times the geometric mean of their two rows'
  own diagonals, and by up to a few epsilons of that more. So beside a diagonal of 0, as in an unused
  unknown's column, they have to be equal.

Of how a solve ends:
- If zero for every free unknown is an exact solution, that's the answer, except at unused ones.
  Otherwise a guess that's already good enough by rule 3 comes back with only its fixed unknowns and
  followers changed.
- Each row's error is exact but for one rounding, even with its followers' added in, except that a
  product under 1e-291 may be off by the smallest double. So if every force is under 5e-324, as with
  stiffnesses and fixed values of 1e-200, there seems to be no load, and the free unknowns come back as 0.
- The third test's weakest link goes by fixed rows too.
- A solve has stalled when a round of improvement halves neither the error nor the scaled error, nor
  the least imbalance so far. The imbalance is only measured once the other two tests are passed.
- An indefinite or singular matrix is only reported if the iteration meets the evidence. Otherwise the
  solve can succeed, with one of the solutions.
- README.md's rule for a push decides when `indefinite` is reported too. Evidence that the diagonal
  alone meets is reported at once, and any that a renumbered matrix meets only if the solve fails.
- A direction's curvature is `v' A v / v' D v`, where D has the free unknowns' diagonals. Its peak may be
  a follower.
- A solve fails with `overflowed` if a follower's value or a leader's diagonal is too large for a
  double, and may if one product in a tie is. So it does if the scaled tolerance is, unless the error is
  within the absolute tolerance.

Of more work:
- `solve` may write to all of `work`.
- A renumbered matrix is given up for the caller's own, with levels, if it breaks down, stalls or
  hasn't met the tolerance in two rounds of improvement. An overflow in the iteration is only reported
  once the diagonal alone has met it too. All attempts count toward `max_iterations`.
- A solid whose nodes' unknowns aren't side by side is solved with more work if it is with the least,
  in at most a quarter more time, unless it's one that README.md says `solve` can fail to recognize.
  `best_work_size` doesn't look for such a solid, so it may ask for room that `solve` doesn't use.
- A solid keeps its levels whichever zeros are stored in the rows of its removed nodes, with
  `skip_unused` off too.

Of ties:
- Of two ties for one follower, the later is named. A tie whose leader is a follower is only named if no
  tie has another fault.
- A tie may have no leaders. A weight may be 0, and its leader is still named, and so isn't unused.
- A follower's load has to be finite, even if all of its leaders are fixed.
- A negative diagonal is named before one that's 0, since a follower's can spoil its leaders'.
- The sizes of work don't know the fixed unknowns, so only a solve finds every bad tie. The best size
  refuses one that names an unknown that doesn't exist.

Of unused unknowns:
- A load on one is only named once the other diagonals and symmetry have passed. If it's infinite or
  NaN, it's `not_finite`.
