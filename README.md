# sparse
This library lets a C++ program assemble and solve large systems of equations, `A x = b`, in which
nearly every coefficient is zero. Such systems come from models of heat, solids and networks of pipes or
wires. The matrix has to be symmetric and positive definite, as theirs are once the model is held in
place.

Your program keeps its model and all the memory. The library sorts your entries into compressed rows
inside your own arrays, and solves by conjugate gradients, with algebraic multigrid where that helps.
You get the solution with its remaining error, or else the reason why not.

## Assembling and solving
```cpp
#include <cstdio>
#include <vector>
#include "sparse.hpp"

int main() {
  // Two springs in a line, which share unknown 1. Entries may come in any order, and may repeat.
  std::vector<int32_t> rows = {1, 1, 2, 2, 0, 0, 1, 1};
  std::vector<int32_t> columns = {1, 2, 1, 2, 0, 1, 0, 1};
  std::vector<double> values = {2, -2, -2, 2, 4, -4, -4, 4};
  std::vector<int64_t> row_starts(3 + 1);
  sparse::Matrix matrix = sparse::assemble(rows, columns, values, row_starts);

  // Unknown 0 is fixed at 0.5, and unknown 2 is pulled by a force of 1.
  std::vector<sparse::Fixed> fixed = {{.unknown = 0, .value = 0.5}};
  std::vector<double> loads = {0, 0, 1}, x(3), work(sparse::best_work_size(matrix));
  sparse::Report report = sparse::solve(matrix, loads, fixed, x, work);
  std::printf("x is %g, %g and %g, with an error under %.0e\n", x[0], x[1], x[2], report.tolerance);

  // With nothing fixed, there's no solution.
  try {
    sparse::solve(matrix, loads, {}, x, work);
  } catch (const sparse::Failure &failure) {
    std::puts(failure.what());
  }
}
```
Save that as springs.cpp in this folder, and then build and run it. The first command takes a few
minutes, since it proves and tests the library.
```sh
stet release sparse.stet --lib c -o out
cc -O2 -c out/sparse_rt.c -o out/sparse_rt.o
c++ -std=c++20 -O2 -Iout -Ihosts/cpp springs.cpp out/sparse_rt.o out/libsparse.a -pthread -o out/springs
out/springs
```
It prints this:
```text
x is 0.5, 0.75 and 1.25, with an error under 2e-08
the matrix is singular to within rounding: nothing resists a motion that's largest at unknown 1, so more unknowns may need to be fixed
```
`assemble` takes an entry from each position of `rows`, `columns` and `values`, and adds up those that
are at the same place. Give it both triangles of the matrix. The result points into your arrays, though
you can free `rows`.

`solve` replaces your starting guess in `x` by the solution, and uses `work` as its scratch space. It
doesn't change the matrix, so one matrix can serve many loads and sets of fixed unknowns, on several
threads at once, and can give you the reactions. A last argument sets options, as in
`{.relative_tolerance = 1e-10}`.

The library can also make some unknowns follow others ([Ties](#ties)), and pass over those that nothing
uses ([Unused unknowns](#unused-unknowns)). hosts/cpp/sparse.hpp is the whole interface, and
hosts/cpp/plate.cpp is a fuller example, which draws the temperatures in a heated plate.

## When a call fails
A call that fails throws a `sparse::Failure`, which has a sentence in `what()` and the facts in `problem`.

| `problem.kind` is `sparse_Problem_`… | Meaning | Evidence |
|-|-|-|
| `not_symmetric` | Two mirrored coefficients differ by more than `symmetry_tolerance` (1e-10) allows | Their place and values |
| `diagonal_not_positive` | The matrix isn't positive definite | The row and its value |
| `indefinite` | The same | `work` starts with a vector `v` for which `v' A v` is negative |
| `singular` | Something isn't held in place, or is held too weakly for doubles to tell | `work` starts with a `v` for which `v' A v` is 0 to within rounding |
| `out_of_iterations` | `max_iterations` (10,000) wasn't enough | The report, and `work` starts with the last attempt |
| `stalled` | Rounding keeps an error above its tolerance, or the answer is too small for a double | The same |
| `overflowed` | A number was too large for a double | |

The other kinds name a bad argument, and the generated sparse.h lists them. If an array that a call
writes overlaps another argument, it throws `std::logic_error` and does nothing.

## What's proved, and what's only tested
The library is written in Stet, whose compiler has proved these things of every call that returns or
throws a `sparse::Failure`. The claims are at the top of `assemble` and `solve`.

**Assembly loses nothing.** It accepts exactly those entries that are finite and inside the matrix, in
arrays of matching sizes, and if it refuses, it changes nothing. Each row lists its columns in increasing
order, once each, and they're inside the matrix. Every entry has a coefficient at its place, and every
coefficient is added up from just the entries at its place, each once.

**A solve that succeeds has checked its answer.**
- The reported errors are recomputed from your matrix, your ties and the `x` that you get. That `x` is
  within your absolute tolerance, or passes the [three tests](#when-an-answer-is-accepted). **This doesn't
  prove that `x` is close to the true solution, or that the model is held,** as the [limits](#limits) show.
- Each fixed unknown has the very bits of the last value that you gave it, so -0 stays -0.
- Your ties are valid. Each follower is finite and is worked out by its tie from the leaders that you
  get, and its row counts at just those leaders.
- Each unused unknown has the very bits of its guess, and its load was 0.
- Your matrix has well-formed rows and finite values, and `best_work_size` accepts exactly such matrices.
  No diagonal is negative except a fixed unknown's, and each free unknown's is positive unless it's skipped.
- Outside the fixed unknowns' rows and columns, each coefficient is within `symmetry_tolerance` of its
  mirror image, or has passed a quicker check.

**A solve that fails leaves `x` as it was, and its evidence is true.**
- `not_symmetric` and `diagonal_not_positive` name unknowns that aren't fixed, and give the values that
  your arrays hold there. The first's differ by more than the tolerance. The second's is negative, or
  is a free unknown's that isn't positive, and with `skip_unused` it's only an unused one's if that has
  a load.
- With `indefinite` and `singular`, the vector in `work` is 0 at each fixed or unused unknown, and 1 at
  the reported `peak`. It has the reported `curvature`, which is below -32 epsilons for `indefinite`,
  and within 32 epsilons of 0 for `singular`.
- With `stalled` and `out_of_iterations`, the attempt in `work` has your fixed values, followers that
  keep their ties, and your guesses for unused unknowns. The report is of that attempt, which is over
  your absolute tolerance and fails one of the three tests. `out_of_iterations` used all the iterations
  that you allowed, and `stalled` used fewer.
- A tie that's refused has the fault that's named.

**No input causes a panic** in `explain`, `best_work_size`, the checks of the entries, the matrix, the
fixed unknowns, the ties and symmetry, working out the followers, measuring the first two errors,
judging a direction, or recognizing a solid.

Two things aren't proved, but are checked on every call. One is that assembly's first passes send each
entry to the right bucket of rows, and the other is that the vector in `work` obeys your ties.

**The rest is only tested:**
- The proofs say which numbers go into a coefficient, a follower, an error and a curvature. The
  arithmetic itself is tested against whole numbers that never round. The figures are rounded, so their
  last digits may be off, and a force under 5e-324 counts as none.
- The third test's claim shares the code's formulas, so tests show that those are as described below.
  They also show that the quicker check of symmetry is the stricter one.
- Suitable systems do get solved, as dense elimination solves them, with any size of `work`. It isn't
  proved that a call ends.
- Indefinite and singular matrices are noticed, and evidence once met isn't lost. A loose model whose
  loads balance is solved. A stall is due to rounding, and is noticed promptly.
- Penalties, and skipping unused unknowns, give the answer that fixing those unknowns does. Stiff parts
  beyond soft ones come to their places, and a loaded loose part isn't solved from a guess that has drifted.
- The other code doesn't panic. Its indexes and sums are checked as it runs, and a panic throws
  `std::logic_error`.
- Whatever else this page says is only tested or measured, such as which models gain from more work, the
  use of memory and threads, `overflowed`, the details of a problem with an argument, and the C++ header.

## The fine print
### When an answer is accepted
An unknown is *free* if it's neither fixed nor a follower, and the model is *at rest* when every free
unknown is 0. An answer, or your guess, is accepted if its error is within `absolute_tolerance` (0 by
default), or if it passes three tests:
1. The *error* is the Euclidean length of `b - A x` over the free unknowns. It has to be within
   `relative_tolerance` (1e-8) times the error at rest.
2. The *scaled error* is the same length, with each row's error divided by its diagonal. It has to be
   within `relative_tolerance` times S, which is the scaled error at rest. To allow for rounding, it may
   instead be within 16 epsilons of that length taken with each row's *terms*: its load and each
   coefficient times its unknown, added without their signs.
3. The *imbalance* is the error again, without the rows that are excused. It has to be within a
   thousandth of the forces that the answer really carries. Those are its loads and reactions: the
   length, over all rows `i`, of the sum of `A[i][j] * (x[j] - x[i])`. The thousandth is 10 times the
   square root of `relative_tolerance`.

The report has `error` and `scaled_error`, and the most that they may be in `tolerance` and
`scaled_tolerance`. If just the third test is unmet, the failure's sentence says so.

The last two tests are for very unequal materials and for *penalties*, which impose a value by a huge
diagonal and load. Either widens the first test until a whole part can be out of place. So penalties
work, but listing the value in `fixed` is better: it's then exact, and with levels can take a third of the
iterations.

The third test has four exceptions. In them, W is the *weakest link*: the smallest coefficient that
isn't 0, where none counts as less than its row's sum.
- A model is even enough to pass it if its error at rest is within 1,000 W S.
- A model may carry no forces, so the imbalance may instead be within 10 W S times `relative_tolerance`.
- A row is excused if its error is within its sum times S times `relative_tolerance`, as a penalty's is.
- So is one that's within 2 epsilons of its terms, or of its diagonal times its unknown. That excuse
  stays between 1e-20 and 1e-8 of its diagonal times the larger of S and the largest fixed value, so a
  part gains nothing by drifting far away.

### Missing supports
A missing support is reported as `singular` in about the iterations that the held model takes, or two or
three times that if the matrix is renumbered. But a loose model whose loads balance, as in solving for
pressure, can be solved. So when the levels meet a motion that nothing resists, `solve` looks at the
*push*, which is the part of the error that's along that motion. It stops at once if the push alone would
fail one of the first two tests, and is over 1e-10 of the error that it started from. Otherwise it goes
on with the diagonal alone, and if that fails in any way, you get the evidence.

### Ties
A *tie* says that one unknown, its *follower*, equals a constant plus a weight times each of its
*leaders*. **Use ties, and not penalties,** for glued parts, edges that repeat, rigid plates and sloping
supports. They're exact, and a bar that takes 112 iterations whole takes 114 when it's glued by ties,
where penalties take thousands. In the example, this keeps the second spring stretched by 0.1:

```cpp
std::vector<sparse::Leader> leaders = {{.unknown = 1, .weight = 1}};
std::vector<sparse::Tie> ties = {{.follower = 2, .constant = 0.1, .leaders = {leaders.data(), 1}}};
work.resize(sparse::best_tied_work_size(matrix, ties));
sparse::solve_tied(matrix, loads, fixed, ties, x, work);  // x is 0.5, 0.75 and 0.85.
```
A tie's `leaders` are a pointer into any array of yours, and a count. The ties may be in any order. A
leader may be fixed, and may lead many followers. One that's named twice in a tie counts twice. Each
follower comes back as exactly what its tie gives, rounded once.

A follower's guess is ignored, but its row and load pass to its leaders. So everywhere on this page, a
free unknown's
- error is its own row's, plus each of its followers' times the weight;
- diagonal is its own, plus each of theirs times the weight squared;
- terms are its own, plus each of theirs times the weight without its sign.

So an unknown that's in a tie needs no coefficients of its own. The matrix only has to be positive
definite for motions that the ties allow, and the vector that comes with `indefinite` or `singular`
obeys them, without their constants. A bad tie is refused with its position:

| `problem.kind` is `sparse_Problem_`… | The tie |
|-|-|
| `tie_outside` | Names an unknown that doesn't exist |
| `tie_not_finite` | Has a weight or a constant that's infinite or NaN |
| `follower_fixed`, `follower_twice` | Has a follower that's fixed, or that has an earlier tie |
| `leader_follows` | Has a leader that's a follower |

### Unused unknowns
An unknown is *unused* if it isn't fixed, no tie names it, and every coefficient in its row is 0 or
missing. That happens if you leave elements out of a mesh and keep its numbering. A solve stops at the
first with `diagonal_not_positive`, unless you pass the option `{.skip_unused = true}`. Then:
- It keeps its guess, which still has to be finite.
- **Its load has to be 0,** whatever the tolerances are, since nothing could balance any other.
- Its column is still checked for symmetry, and so has to be 0 in each row that isn't fixed.

The sizes of work are the same, and a model that gains from levels still does when whole nodes are
removed, even if you leave supports or ties on them. You may store zeros for the missing elements, or
just on the diagonal, but leaving them out is faster. If no unknown is unused, the option changes no
bit of the answer or the report.

### Sizes of work
Any size of `work` from the least up will do, and `solve` builds what fits. With room, it adds coarser
*levels* of the matrix, from 1,000 unknowns up. On a large mesh, those often save nine tenths of the
iterations.

| Size of `work` | Doubles for each unknown | What a solve does with it |
|-|-|-|
| `sparse_min_work_per_unknown * unknowns` | 6 | Preconditions by the diagonal alone |
| `sparse::work_size(unknowns)` | 14 | Adds levels, though with ties it seldom has room |
| `sparse::best_work_size(matrix)` | 14, or 17 and a row's nonzero coefficients if it's renumbered | Also renumbers a large matrix whose neighbors are far apart, as a mesher leaves them |
| `sparse::least_tied_work_size(matrix, ties)` | 8, plus 3 in all for each leader of each tie | Preconditions by the diagonal alone |
| `sparse::best_tied_work_size(matrix, ties)` | 10 more than that, plus 1 to 2 for each coefficient | Adds levels, from a matrix that's rewritten for the ties. It never renumbers |

Under 1,000 unknowns, each best size is the least. Otherwise it has 14 more for each unknown if the cells
seem to be *stretched*, as in boundary layers and strata, or if the material has a grain. Cells are taken
to be stretched if over 3% of the sampled unknowns have two strong links and two weak ones, and so do all
their neighbors. A link is weak if it's under a quarter of the row's strongest, and no two strong ones
lead to the same neighbor.

`solve` adds levels unless they would mix a solid's directions. Apart from the [limits](#limits), and with
or without ties:
- **These gain from more work:** heat, networks with any number of dead ends, other models with one
  unknown at each node, and solids in which every node's two or three displacements are side by side, in
  the same order. Give each link's whole square of entries, zeros too, so that `solve` can find the nodes.
- **Any other solid gains nothing,** and is solved just as with the least work. That's so if it's
  numbered by component or shuffled, has an extra unknown, or has some of a node's displacements taken
  out. To gain, number it node by node, keep supported displacements in the system and list them in
  `fixed`, and pad an extra unknown to a whole node with fixed ones, storing the zeros of its links.
  With ties, number any unknowns that have no entries last, or in whole nodes.

### Threads and times
Large calls use every core, unless you call `sparse_limit_threads(n)`, and give the same bits on any
number of them. Most of assembly uses four at most. The threads take their stacks and some 50 KB of
heap, whatever the size of the system. Leave a call `sparse_stet_stack` bytes of stack, which is
about 700 KB.

These times are from four cores of a shared Xeon, and vary by a third from run to run. They're for
`best_work_size`, and include allocating `work` (`sh hosts/cpp/run.sh bench`).

| Model | Unknowns | Entries | Assembly | Solving | Iterations | `work` |
|-|-|-|-|-|-|-|
| A steel bar of bricks | 301,875 | 53 million | 0.3 s | 1.0 s | 75 | 34 MB |
| A cube of mixed bricks, numbered at random | 1,030,301 | 64 million | 0.55 s | 2.1 s | 23 | 309 MB |
| The same cube, with `work_size` | | | | 2.8 s | 24 | 115 MB |
| A heated sheet | 1,000,000 | 8 million | 0.07 s | 0.6 s | 25 | 112 MB |

## Limits
**An accepted answer can be wrong,** since the tests only bound errors in the equations.
- In an ill-conditioned system, `x` can be much further off than the tolerance.
- A stiff part that's held only by soft ones can be out of place as a whole. So join unknowns by ties and
  not by stiff links, and try a smaller tolerance. What holds it there can hide from the third test in
  three ways:
  - It's under about a thousandth of the model's forces, as when another stiff part carries a large flow.
    A loose part with so light a load can pass too, if its guess is huge and another part has penalties.
  - It's as small as the stiff part's own rounding. With links 1e12 times stronger, a guess of 293 has
    passed for 300.
  - The forces are overstated, as they are for beams and shells, whose rows don't add up to 0.
- Each test is one length over the whole model, so unknowns that are far smaller than the others, as in
  other units, may have few correct digits.
- An `absolute_tolerance` that's as wide as a penalty's rounding can let the rest pass unsolved.

**A model that has a solution can fail.**
- A penalty of over about 1e150 times the other coefficients may stall.
- The tests don't allow for rounding in a tie itself, so a tie that makes the mean 0 can stall a large
  solve at the default tolerance, as on a grid of 500×500. Fix one unknown instead. A follower that's far
  smaller than its leaders can stall a solve too, if the tolerance is very small, or if there are no loads
  and it has a very stiff link.
- Even a rounding residue, such as 0.1 + 0.2 - 0.3, is refused as a load on an unused unknown, and the
  sentence speaks of the diagonal and not the load. So when you take an element out, set those loads to 0.

**A loose model can be slow to report.** Fixing one unknown of each loose part avoids all of these.
- A push that's too small is taken for balance, so it can use up `max_iterations` before it's called
  `singular`. So can a slender model that does balance, if the diagonal alone is too slow for it.
- Loads that miss balance by less than the tolerance, if only by rounding, may be solved or `singular`.
- Without levels, a large loose model can run out of iterations before it meets any evidence.

**The third test can cost iterations,** even in a mesh of one material.
- A bar of 40×8×8 bricks that its supports move or turn, with no load, takes 1.8 to 2.5 times the
  iterations that it did before the third test.
- Loads that hardly change the known values cost some too, if some coefficients are nearly 0. Bricks held
  at 300 took 26 iterations in place of 18 for a rise of 0.03, and no more for 0.3.

**Some models that should gain from more work don't.**
- `solve` knows a solid from a sample of its rows, which have the same columns as a neighbor's, or many
  equal and opposite coefficients. So heat by nine-point differences with a tilted grain gains nothing.
  Heat in a single layer of warped, quadratic or cubic elements may not either.
- One unknown with 100 scattered neighbors can cost the levels, though 1,000 along one edge didn't. One
  with over 1,024 does so wherever they are, unless it's fixed or unused.
- A sheet gets no levels from about 50 million unknowns.
- A large random tree may be short of room. One took 3,424 iterations with the best work, and 54 with 40
  doubles for each unknown.
- The best size can miss stretched cells in a layer that's under 5% of the model or only a few cells
  thick, or if they're badly skewed or of wildly mixed materials. Add the 14 doubles yourself.
- It only looks for them among finite differences, finite volumes and linear triangles, with one unknown at
  each node and at most 16 entries in a row. Stretched bricks, quadrilaterals and solids take many
  iterations with any size. So can a sudden, thick layer of very flat cells in three dimensions.

**More work can be slower than less, or run out of iterations.** If it does, give the least.
- Levels cost more than they save on some models, such as those with a few thousand unknowns, very flat
  bricks or a heavy diagonal, and trees that are only a few dozen links deep.
- A solid whose zeros were left out may pass for heat, unless it's made of equal linear bricks or
  rectangles, and may then take twice as long as with the least work.
- A shuffled solid that's mostly stored zeros may go unrecognized too, and can run out of iterations with
  the best work, though the least solves it. Leave out the zeros of its missing elements.
- Renumbering rounds the coefficients that the iteration uses, and leads to other levels. Where materials
  differ by thousands of times or more, `best_work_size` has taken up to 15 times the iterations that
  `work_size` does, so time both.

**Some ties are slow.**
- A leader whose followers have over about 1,000 neighboring nodes is left out of the levels. So is any
  with over about 100, if the levels can't hold them all. Each costs iterations: a sheet of 1.2 million
  unknowns took 88 with 5 such leaders and 360 with 50, where the least work took 2,488 and 1,542.
- A tie with over 32 leaders is left out too, and shorter ones may be if they more than double the
  coefficients. A whole seam of them took twice the iterations.
- Levels expect neighbors to move alike. A seam with a weight of -1 or 2 took three times the iterations
  that a weight of 1 did, and a weight of 100 took eleven times. The least work took far more.
- Thousands of ties between unrelated places leave little for levels to gain, so the least work can be faster.
- Tens of thousands of ties with 30 leaders each can be slower with the best work than with the least. A
  solid with 48,825 of them took 36 s and 13 s, and under a second untied.
- Measuring the error reads a follower's row once for each leader, so it's slow if there are many long
  ties, or one with thousands of leaders and a long row. It took 4 s in that solid.

## Working on the library
NOTES.md has the rules that must always hold, and the smaller ones that this page leaves out. Start reading
at src/assembly.stet or src/solver.stet. Most lemmas are in src/proofs/, and src/outcomes.tests judges
whole solves in whole numbers.

A change has to pass `stet prove --thorough` and `stet test --thorough --scripts`. Each script in test/
builds and runs C++ callers from hosts/cpp/, and says at its top what they try. slow/more_work.sh tries the
largest solids, and is run by hand.
