# Notes

## Open questions about the spec
- **Which matrices are suitable?** Taken to be those that are symmetric and positive definite once
  the fixed unknowns are left out, with both triangles given.
- **What is the "remaining error"?** Taken to be the Euclidean length of `b - A x` over the free
  unknowns. The distance from the true solution can't be known without solving the system.
- **Does fixing an unknown change the matrix?** Decided no, so that one matrix serves many load
  cases, and reactions can still be worked out from it.
- **Do threads count as memory?** Decided no. A large call starts helper threads, which have their
  own stacks and some 50 KB of bookkeeping. The caller can limit it to one thread.

## What must always hold
1. Each assembled row lists its columns in increasing order, once each.
2. No entry is lost or counted twice: each coefficient is the sum of the entries given for it.
3. I'm told "solved" only if the error, recomputed from my matrix and the answer that I get, is
   within my tolerance.
4. My fixed unknowns come back with exactly the values that I gave.
5. A failed solve leaves my starting guess as it was.
6. If I'm told that my matrix is unsuitable, the evidence is true and I can check it myself.
7. The memory is mine: however large the system, the library works in my arrays and keeps no copy.
