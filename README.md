# sparse
A library for C++ programs that assembles sparse systems of equations and solves them. It turns
unordered entries into compressed rows inside your arrays, and solves by conjugate gradients,
preconditioned by the diagonal and algebraic multigrid. You get the solution with its remaining
error, or the reason why not.

```cpp
#include <cstdio>
#include <vector>
#include "sparse.hpp"

int main() {
  // Two springs in a line, which share unknown 1. Entries may come in any order, and may repeat.
  std::vector<int32_t> rows = {1, 1, 2, 2, 0, 0, 1, 1};
  std::vector<int32_t> columns = {1, 2, 1, 2, 0, 1, 0, 1};
  std::vector<double> values = {2, -2, -2, 2, 4, -4, -4, 4};
  std::vector<int64_t> row_starts(3 + 1);

  std::vector<double> loads = {0, 0, 1}, x(3), work(sparse::work_size(3));
  std::vector<sparse::Fixed> fixed = {{.unknown = 0, .value = 0.5}};
  try {
    sparse::Matrix matrix = sparse::assemble(rows, columns, values, row_starts);
    sparse::Report report = sparse::solve(matrix, loads, fixed, x, work, {.relative_tolerance = 1e-10});
    std::printf("%g %g %g, error %g\n", x[0], x[1], x[2], report.error);  // 0.5 0.75 1.25
  } catch (const sparse::Failure &failure) {
    std::puts(failure.what());
  }
}
```
Save that as springs.cpp, and build it:
```sh
stet release sparse.stet --lib c -o out
cc -O2 -c out/sparse_rt.c -o out/sparse_rt.o
c++ -std=c++20 -O2 -Iout -Ihosts/cpp springs.cpp out/sparse_rt.o out/libsparse.a -pthread -o out/springs
out/springs
```
hosts/cpp/sparse.hpp is the interface, and hosts/cpp/plate.cpp is a fuller caller, which draws the
temperatures in a heated plate. `sh test/hosts.sh` builds and runs it, the C++ tests and the bench.
test/more_work.sh compares sizes of `work` on meshes in many numberings, and slow/more_work.sh does so
on large ones. test/contrast.sh compares them on very unequal materials, and test/gains.sh tries
networks and stretched cells. test/stiff.sh tries penalties, test/loose.sh tries missing supports,
test/tied.sh tries ties, and test/unused.sh tries meshes with elements left out.

## Solving
Give both triangles of the matrix. `x` holds your starting guess, and then the solution. The matrix
isn't changed, so it can serve many loads and sets of fixed unknowns, on several threads at once.

An answer is accepted if its error is within `absolute_tolerance` (0 by default), or if it passes three
tests:
1. The *error* is the Euclidean length of `b - A x` over the free unknowns. It has to be within
   `relative_tolerance` (1e-8) times the error that there is when every free unknown is 0.
2. The *scaled error* is the same length, with each row's error divided by its diagonal coefficient.
   It too has to be within `relative_tolerance` times what it is when every free unknown is 0. To allow
   for rounding, it may instead be within 16 epsilons of that length taken with each row's terms: its
   load and each coefficient times its unknown, added without their signs.
3. The *imbalance* is the error again, without the rows that are excused. **It has to be within a
   thousandth of the forces that the answer really carries.** Those are its loads and reactions: the
   length, over all rows `i`, of the sum of `A[i][j] * (x[j] - x[i])`. The thousandth is 10 times the
   square root of `relative_tolerance`.

The report has `error` and `scaled_error`, and the most that they may be in `tolerance` and
`scaled_tolerance`. If just the third test is unmet, the failure's sentence says so. The same rule
decides whether your guess is already good enough.

The third test is for penalties and very unequal materials, which widen the first until a whole part
can be out of place. Here's its fine print, in which S is the scaled error when every free unknown is 0.
W is the *weakest link*: the smallest coefficient that isn't 0, where none counts as less than its row's
sum.
- A model is even enough to pass it if its error, when every free unknown is 0, is within 1,000 W S.
- A model may carry no forces, so the imbalance may instead be within 10 W S times `relative_tolerance`.
- A row is excused if its error is within its sum times S times `relative_tolerance`, as a penalty's is.
- So is one that's within 2 epsilons of its terms, or of its diagonal times its unknown. That excuse
  stays between 1e-20 and 1e-8 of its diagonal times the larger of S and the largest fixed value, so a
  part gains nothing by drifting far away.

**Penalties work.** You may impose a value by a huge diagonal and load, and the second test keeps the
other unknowns from passing unsolved, as it does beside a stiff part. Listing the value in `fixed` is
still better: it's then exact, and with levels can take a third of the iterations. A penalty of over
about 1e150 times the other coefficients may stall.

**The tests can't promise that `x` is close to the true solution.** They bound errors in the equations:
- In an ill-conditioned system, `x` can be much further off than the tolerance.
- A stiff part that's held only by soft ones can be out of place as a whole, if what holds it there
  hides from the third test. That happens in three ways:
  - It's under about a thousandth of the model's forces, as when another stiff part carries a large flow.
    A loose part with so light a load can pass too, if its guess is huge and another part has penalties.
  - It's as small as the stiff part's own rounding. With links 1e12 times stronger, a guess of 293 has
    passed for 300.
  - The forces are overstated, as they are for beams and shells, whose rows don't add up to 0.

  **So in such a model, join unknowns by ties and not by stiff links, and try a smaller tolerance.**
- Each is one length over the whole model, so unknowns that are far smaller than the others, as in
  other units, may have few correct digits.
- An `absolute_tolerance` that's as wide as a penalty's rounding can let the rest pass unsolved.

Where the third test calls for more iterations, it's usually under twice as many. It can do so in a
mesh of one material too, if some coefficients are nearly 0 and the loads hardly change the known
values. Bricks held at 300 took 26 iterations in place of 18 for a rise of 0.03, and no more for 0.3.

A `sparse::Failure` has a sentence in `what()`, and the facts in `problem`:

| `problem.kind` is `sparse_Problem_`… | Meaning | Evidence |
|-|-|-|
| `not_symmetric` | Two mirrored coefficients differ by more than `symmetry_tolerance` (1e-10) allows | Their place and values |
| `diagonal_not_positive` | The matrix isn't positive definite | The row and its value |
| `indefinite` | The same | `work` starts with a vector `v` for which `v' A v` is negative |
| `singular` | Something isn't held in place, or is held too weakly for doubles to tell | `work` starts with a `v` for which `v' A v` is 0 to within rounding |
| `out_of_iterations` | `max_iterations` (10,000) wasn't enough | The report, and `work` starts with the last attempt |
| `stalled` | Rounding keeps an error above its tolerance, or the answer is too small for a double | The same |
| `overflowed` | A number was too large for a double | |

**A missing support** is reported as `singular` in about the iterations that the held model takes, or
two or three times that if the matrix is renumbered. But a loose model whose loads balance, as in
solving for pressure, can be solved, so `solve` follows one rule when its levels meet a motion that
nothing resists. The *push* is the part of the error that's along that motion. **It stops at once if
the push alone would fail one of the first two tests, and is over 1e-10 of the error that it started
from.** Otherwise it goes on with the diagonal alone, and if that fails in any way, you get the evidence.

That rule has limits. A smaller push is taken for balance, so it can use up `max_iterations` before
it's called `singular`. So can a slender model that does balance, if the diagonal alone is too slow for
it. And loads that miss balance by less than the tolerance, if only by rounding, may be solved or
`singular`. Fixing one unknown of each loose part avoids all three. Without levels, as with the least
work, a large loose model can run out of iterations before it meets any evidence.

The other kinds name a bad argument, and the generated sparse.h lists them. If an array that a call
writes overlaps another argument, it throws `std::logic_error` and does nothing.

## Ties
A *tie* says that one unknown, its *follower*, equals a constant plus a weight times each of its
*leaders*. **Use ties, and not penalties,** for glued parts, edges that repeat, rigid plates and sloping
supports. They're exact, and a bar that takes 112 iterations whole takes 114 when it's glued by ties,
where penalties take thousands. With the matrix above, this keeps the second spring stretched by 0.1:

```cpp
std::vector<sparse::Leader> leaders = {{.unknown = 1, .weight = 1}};
std::vector<sparse::Tie> ties = {{.follower = 2, .constant = 0.1, .leaders = {leaders.data(), 1}}};
work.resize(sparse::best_tied_work_size(matrix, ties));
sparse::solve_tied(matrix, loads, fixed, ties, x, work);  // x is 0.5, 0.75 and 0.85.
```
A tie's `leaders` are a pointer into any array of yours, and a count. The ties may be in any order, and
the matrix isn't changed. A leader may be fixed, and may lead many followers. One that's named twice in
a tie counts twice. Each follower comes back as exactly what its tie gives, rounded once.

An unknown is *free* if it's neither fixed nor a follower. A follower's guess is ignored, but its row
and load pass to its leaders. So in the tests, the report and a curvature, a free unknown's
- error is its own row's, plus each of its followers' times the weight;
- diagonal is its own, plus each of theirs times the weight squared;
- terms are its own, plus each of theirs times the weight without its sign.

An unknown that's in a tie needs no coefficients. Its own diagonal may be 0, but not negative unless
it's fixed, and a free unknown's diagonal has to be positive. The matrix only has to be positive
definite for motions that the ties allow, and the vector that comes with `indefinite` or `singular`
obeys them, without their constants. A bad tie is refused with its position:

| `problem.kind` is `sparse_Problem_`… | The tie |
|-|-|
| `tie_outside` | Names an unknown that doesn't exist |
| `tie_not_finite` | Has a weight or a constant that's infinite or NaN |
| `follower_fixed`, `follower_twice` | Has a follower that's fixed, or that has an earlier tie |
| `leader_follows` | Has a leader that's a follower |

## Unused unknowns
If you leave elements out of a mesh and keep its numbering, some unknowns have no coefficients, and the
solve stops at the first with `diagonal_not_positive`. The option `skip_unused`, which is off by
default, passes over them:

```cpp
sparse::solve(matrix, loads, fixed, x, work, {.skip_unused = true});  // solve_tied takes it too.
```
An unknown is *unused* if it isn't fixed, no tie names it, and every coefficient in its row is 0 or
missing. With the option on:
- It comes back with the very bits of its guess, and has them in a last attempt too. That guess still
  has to be finite.
- It's 0 in the vector that comes with `singular` or `indefinite`.
- **Its load has to be 0,** since nothing could balance any other. With a load it's still
  `diagonal_not_positive`, so take the loads off when you take the elements out.
- Its column is still checked for symmetry, and so has to be 0 in each row that isn't fixed.
- Any other diagonal that isn't positive is refused as usual.

The sizes of work are the same, and a model that gains from levels still does when whole nodes are
removed, even if you leave supports or ties on them. You may store zeros for the missing elements, or
just on the diagonal, but leaving them out is faster. If no unknown is unused, the option changes no
bit of the answer or the report.

## Time and memory
Assembly needs no extra array, and `rows` can be freed afterward. Solving needs `work`, and many
matrices are solved faster with more of it:

| Size of `work` | Doubles for each unknown | What `solve` does with it |
|-|-|-|
| `sparse_min_work_per_unknown * unknowns` | 6 | Preconditions by the diagonal alone |
| `sparse::work_size(unknowns)` | 14 | Adds coarser levels, from 1,000 unknowns up. On a large mesh that often takes a tenth of the iterations, or fewer |
| `sparse::best_work_size(matrix)` | 14 (6 under 1,000 unknowns), or 17 and a row's nonzero coefficients. It's 14 more for stretched cells | Also renumbers a large matrix whose neighbors are far apart, as a mesher leaves them |

Any size from the least up will do, and `solve` builds what fits. It follows one rule: **it adds levels
unless they would mix a solid's directions.**
- **These gain from more work:** heat, networks of pipes or wires with any number of dead ends, other
  models with one unknown at each node, and solids in which every node's two or three displacements are
  side by side, in the same order. Give each link's whole square of entries, zeros too, so that `solve`
  can find the nodes.
- **Any other solid gains nothing,** and is solved just as with the least work. That's so if it's
  numbered by component or shuffled, has an extra unknown, or has some of a node's displacements
  taken out. To gain, number it node by node, keep supported displacements in the system and list
  them in `fixed`, and pad an extra unknown to a whole node with fixed ones, storing the zeros of its
  links.
- A row with over 1,024 neighbors rules out levels too, unless its unknown is fixed or unused.

`solve` knows a solid from a sample of its rows: they have the same columns as a neighbor's, or many
equal and opposite coefficients. That can mislead it. A solid whose zeros were left out may pass for
heat, unless it's made of equal linear bricks or rectangles, and may then take twice as long as with
the least work. Heat in a single layer of elements may pass for a solid if they're warped, quadratic
or cubic, and then gains nothing until it has a second layer.

Levels also cost more than they save on some models that get them, such as those with a few thousand
unknowns, very flat bricks or a heavy diagonal, and trees that are only a few dozen links deep. **If
more work is slower, or runs out of iterations, give the least.** But a large random tree may just be
short of room: one took 3,424 iterations with the best work, and 54 with 40 doubles for each unknown.

**Stretched cells,** as in boundary layers and strata, need more room for their levels, so use the best
size. It has to guess, and follows one rule: **cells are stretched if over 3% of the sampled
unknowns have two strong links and two weak ones, and so do all their neighbors.** A link is weak if
it's under a quarter of the row's strongest, and no two strong ones lead to the same neighbor. That
rule has limits:
- It's for finite differences, finite volumes and linear triangles, with one unknown at each node, and
  passes over rows of more than 16 entries. Stretched bricks, quadrilaterals and solids take many
  iterations with any size.
- It can miss a layer that's under 5% of the model or only a few cells thick, and cells that are badly
  skewed or of wildly mixed materials too. If it does, add the 14 doubles for each unknown yourself.
- In three dimensions, a sudden step from even cells to a thick layer of very flat ones can defeat the
  levels with any size.
- A material's grain looks the same on even cells, and gets the room that it needs too.

Renumbering rounds the coefficients that the iteration uses, and leads to other levels. Where
materials differ by thousands of times, `best_work_size` can then be several times slower than
`work_size`, so time both.

**With ties,** ask for one of these sizes, since `work_size` seldom has room for levels:

| Size of `work` | Doubles | What `solve_tied` does with it |
|-|-|-|
| `sparse::least_tied_work_size(matrix, ties)` | 8 for each unknown, and 3 for each leader of each tie | Preconditions by the diagonal alone |
| `sparse::best_tied_work_size(matrix, ties)` | From 1,000 unknowns up, 10 more for each (24 for stretched cells), and 1 to 2 for each coefficient | Adds levels, which it builds from a rewritten matrix |

A model that gains from levels still does when it's tied, however many unknowns follow one leader.
These are the limits:
- **In a solid, number unknowns that have no entries last,** or in whole nodes. One or two that come
  before a node put it out of line, and it gains nothing. So does an extra unknown that has entries,
  unless it's padded as above.
- A leader whose followers have over about 1,000 neighboring nodes is left out of the levels. So is any
  with over about 100, if the levels can't hold them all. Each costs iterations: a sheet of 1.2 million
  unknowns took 88 with 5 such leaders and 360 with 50, where the least work took 2,488 and 1,542.
- A tie with over 32 leaders is left out too, and shorter ones may be if they more than double the
  coefficients. A whole seam of them took twice the iterations.
- Levels expect neighbors to move alike. A seam with a weight of -1 or 2 took three times the iterations
  that a weight of 1 did, and a weight of 100 took eleven times. The least work took far more.
- Thousands of ties between unrelated places leave little for levels to gain, so the least work can
  be faster.
- A tied matrix isn't renumbered.
- Measuring the error reads a follower's row once for each leader. That's only slow if a row has
  thousands of coefficients and its tie has thousands of leaders.

Large calls use every core, unless you call `sparse_limit_threads(n)`, and give the same bits on any
number of them. Most of assembly uses four at most. The threads take their stacks and some 50 KB of
heap, whatever the size of the system. Leave a call `sparse_stet_stack` bytes of stack, which is
about 700 KB.

These times are from four cores of a shared Xeon, and vary by a third from run to run. They're for
`best_work_size`, and include allocating `work` (`sh hosts/cpp/run.sh bench`).

| Model | Unknowns | Entries | Assembly | Solving | Iterations | `work` |
|-|-|-|-|-|-|-|
| A steel bar of bricks | 301,875 | 53 million | 0.3 s | 1.0 s | 75 | 34 MB |
| A cube of mixed bricks, numbered at random | 1,030,301 | 64 million | 0.55 s | 2.1 s | 23 | 309 MB |
| The same cube, with `work_size` | | | | 2.8 s | 24 | 115 MB |
| A heated sheet | 1,000,000 | 8 million | 0.07 s | 0.6 s | 25 | 112 MB |

## What's proved
These hold of every call that returns or throws a `sparse::Failure`. The claims are at the top of
`assemble` and `solve`, and most lemmas are in src/proofs/.

**The arithmetic itself is only tested.** The proofs say which numbers go into a coefficient, a
follower, a row's error and terms, a length and a curvature. That each is then worked out rightly is
tested against whole numbers that never round (src/whole.tests), both piece by piece and in whole
solves (src/outcomes.tests). The figures are rounded, so their last digits may be off, and a force
that's too small for a double (under 5e-324) counts as none.

**Assembly**
- It accepts exactly those entries that are finite and inside the matrix, in arrays of matching sizes.
  If it refuses, it changes nothing.
- Each row lists its columns in increasing order, once each, and they're inside the matrix.
- Every entry has a coefficient at its place, and every coefficient is added up from just the entries
  at its place, each once.
- That the first passes send each entry to the right bucket of rows isn't proved, but is checked on
  every call. A slip there would throw `std::logic_error`, and couldn't give you a wrong matrix.

**A solve that succeeds**
- Your matrix had well-formed rows and finite values. `best_work_size` accepts exactly those matrices.
- The reported errors are recomputed from your matrix, your ties and the `x` that you get. Each
  follower's row counts at just the leaders that its tie names.
- The error is within your absolute tolerance, or all three tests are passed by the `x` that you get.
  The first two have the tolerances that "Solving" describes. For the third, the claim shares the code's
  formulas for a row's force, its excuse, the weakest link and the tolerance, and that those are as
  described is only tested. **None of this proves that `x` is right, or that the model is held.**
- Each fixed unknown has the very bits of the last value that you gave it, so -0 stays -0.
- No tie has any of the five faults. Each follower is finite, and is worked out by its tie from the
  leaders that you get.
- Each unused unknown has the very bits of its guess, and its load was 0.
- Each free unknown's diagonal is positive with its followers' added in, unless it's unused and you
  asked to skip those. No diagonal coefficient is negative, except a fixed unknown's.
- Outside the fixed unknowns' rows and columns, each coefficient was compared with its mirror image.
  Their difference is within `symmetry_tolerance`, or passed a quicker check. That the quicker one is
  stricter is only tested.

**A solve that fails**
- `x` is left as it was.
- A tie that's refused has the fault that's named.
- `not_symmetric` and `diagonal_not_positive` name unknowns that aren't fixed, and give the values that
  your arrays hold there. For the first, the difference is over the tolerance. For the second, the
  diagonal is negative, or the unknown is free and its diagonal isn't positive with its followers'
  added in.
- With `skip_unused`, `diagonal_not_positive` only names an unused unknown if it has a load.
- With `indefinite` and `singular`, the vector in `work` is 0 at each fixed or unused unknown, and 1 at
  the reported `peak`. It has the reported `curvature`, which is below -32 epsilons for `indefinite`,
  and within 32 epsilons of 0 for `singular`. That it obeys the ties is checked on every call.
- With `stalled` and `out_of_iterations`, the attempt in `work` has your fixed values, followers that
  keep their ties, and your guesses for unused unknowns. The report is of that attempt, which is over
  your absolute tolerance and fails one of the three tests.
- `out_of_iterations` used all the iterations that you allowed, and `stalled` used fewer. That rounding
  is the cause of a stall, and that a stall is noticed promptly, are only tested.

**No input causes a panic** in `explain`, `best_work_size`, the checks of the entries, the matrix, the
fixed unknowns, the ties and symmetry, working out the followers, measuring the first two errors,
judging a direction, or recognizing a solid. For the rest of assembly, the sizes of work for ties, the
third test, and the iteration, its coarser levels, renumbering and rewriting, that's only tested, as by
test/odd.sh. Their indexes and sums are checked at run time, and a panic throws `std::logic_error`. It
isn't proved that a call ends.

**Also only tested**
- Suitable systems do get solved, as dense elimination solves them, and to the same answer within the
  tolerance with any size of `work`.
- Which matrices gain from more work, tied or not, that other solids lose nothing by it, and that
  `best_work_size` solves what `work_size` does, and is enough for stretched cells. REVIEWS.md has
  exceptions.
- Penalties give the answer that fixed unknowns do. Stiff parts beyond soft ones come to their places,
  and a loaded loose part isn't solved from a guess that has drifted.
- Indefinite and singular matrices are noticed, and how soon. Evidence once met isn't lost, and
  balanced loads are solved.
- Skipping unused unknowns solves what fixing them does, keeps the levels, and changes nothing if there
  are none.
- `overflowed`, and the details of a problem with an argument.
- The same bits on any number of threads, the use of memory and stack, and the C++ header.
