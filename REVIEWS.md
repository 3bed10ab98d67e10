# Reviews

## 2027-01-07, of 9ed7f55
Everything was run from C++ against a release build, on four cores. A *link* is as in TICKET.md, and
`Mesh` is the one in hosts/cpp/meshes.hpp. Guesses are 0 and options are the defaults, unless given.

**Tried, with nothing wrong:** 300,000 small systems with fixed, tied and unused unknowns in extreme
units, against elimination in 128-bit floats; 3,000 lists of entries that cancel or overflow, in two
orders; over 300 milled meshes, against the same ones numbered without gaps (but see the last gap
below); empty and wholly unused systems; frames with six unknowns at a node; twelve callers at once; a
call after `fork`; other rounding modes, flush-to-zero and traps; and leaders that overlap `work`.

### Bugs, worst first
**1. A loose, loaded part is "solved" when a solve goes on from its last attempt, if another part has
penalties.**
- Input: two separate grids of 17×18 nodes, with x changing fastest and links of 1. In both, each node
  at x = 16 has a load of 0.1. In the first, each node at x = 0 has 1e20 more on its diagonal and a
  load of 3e22. Nothing holds the second. Solve with `max_iterations = 100`, which runs out of them.
  Then solve with the defaults, from the last attempt in `work`, as sparse.h suggests.
- Right: a failure, since the second grid's loads add up to 1.8 and there's no solution. README.md says
  that penalties work and that a missing support is `singular`. It is `singular` in a single call, or
  in the same two calls with `fixed` in place of the penalties.
- Seen: success after 55 iterations, with the loose grid at 9e11. The held grid should be 300 + 0.1x,
  and is up to 0.15 off, in a rise of 1.6. The scaled tolerance is 0.11. Penalties of 1e12 and 1e30 do
  the same. It's rare: 7 of 3,540 such pairs of grids did it, in calls of 100 iterations, and none did
  with the default limit.

**2. A sheet of 50 million unknowns gains nothing from more work.**
- Input: a square grid with links of 1, the edge x = 0 fixed at 300, a load of 0.1 on each node of the
  opposite edge, and `best_work_size`. It takes about 10 GB.
- Right: about 25 iterations. README.md says that heat gains, and gives no limit on its size.
- Seen: 7,000×7,000 takes 25 iterations and 28 s. At 7,100×7,100, 100 iterations take 50 s and leave an
  error of 414, for a tolerance of 0.00025. At 7,300×7,300 that error is the least work's, to the last
  digit. The diagonal alone needs an iteration for each column, or about an hour, which wasn't run.

**3. The best work fails on a shuffled solid that the least solves, if most of it is stored zeros.**
- Input: `Mesh{.bricks = {380, 400, 0}, .numbering = Numbering::shuffled}`, with zeros stored for all
  but the first two layers of elements along y. Each unknown that's left has a load of 1, the others
  have no load or support, `skip_unused` is on, and `relative_tolerance` is 1e-5.
- Right: solved, in at most a quarter more time than with the least work, as NOTES.md says. It isn't
  one of the solids that README.md says may go unrecognized. It's right if the zeros are left out.
- Seen: the least work takes 8,322 iterations and 6 s, and `best_work_size` is `out_of_iterations`. With
  300 bricks in place of 380, they take 4,911 iterations and 2.9 s, and 8,145 and 7.5 s.

**4. Many ties of some 30 leaders take a minute, on a model that takes a second untied.**
- Input: `Mesh{.bricks = {60, 24, 20}}`, which has 96,075 unknowns, with its far half reduced to 30
  shapes. There are 30 more unknowns, which have no entries. Each of the mesh's last 48,825 follows them
  all, the i-th giving leader j the weight cos(π j (i + 0.5) / 48,825).
- Right: seconds. README.md says that measuring the error is only slow with thousands of coefficients
  in a row and thousands of leaders, and these have 81 and 30. It calls the best size the faster, too.
- Seen: the best work takes 61 s, and as long if it's limited to one iteration. The least takes 22 s.
  Either takes 6 s with no iterations at all. Untied, the whole solve takes 0.6 s. With 33 shapes, the
  best work takes just 11 s.

### Gaps for the owner to decide
README.md, NOTES.md or a test names each of these, but they could hurt.
- **A stiff part beside a penalty gets a wholly wrong answer, with no warning.** Links of 1, 1 and 1e12
  join four unknowns in a line. u0 is held at 300 by a penalty of 1e20, and u3 has a load of 1. It's
  "solved" as 300, 150, 1e-12 and 1e-12, where 300, 301, 302 and 302 is right. With `fixed`, it stalls.
- **One support on a removed node can cost a solid its levels.** The ticket's case 7 takes 112
  iterations with zeros stored just on the diagonal. Leave the whole mesh's supports in `fixed`, or
  only u0, and it takes 540, as with the least work. Ties on removed nodes do the same. README.md says
  only that you may store zeros.
- **A rounding residue on an unused unknown stops the solve.** The ticket's case 1, with a load of
  0.1 + 0.2 - 0.3 on u2, is refused, and the message speaks of the diagonal and not the load. A program
  that takes an element's load off by subtracting it will meet this. It's NOTES.md's open question.
- **Milling can leave heat in a single warped layer, which may get no levels.** A hollowed block with
  ties and shuffled nodes took 260 iterations, as with the least work, and 32 when numbered without gaps.

## 2027-01-07, of e42c9bf
This is a second look at the same code, run the same way. Grids have x changing fastest. A *sheet* is a
square grid with links of 1, the edge x = 0 fixed at 300, and a load of 0.1 on each node of the opposite
edge. The work is the best size, unless another is given.

**Tried, with nothing wrong:** heat and solids of linear and quadratic triangles and tetrahedra; such
solids loose, pinned or free to slide; trusses, long lines, random materials, and units from 1e-300 to
1e300; 337 meshes with random ties, supports and unused unknowns, in random sizes of `work` that was
full of rubbish; 400 assemblies of up to 5 million skewed or nearly sorted entries, against 128-bit
sums; and calls on fibers, under a profiler's signals, from destructors at exit, from 2,000 short
threads, with many limits on threads, and after 100,000 refused overlaps.

### Bugs, worst first
**1. Two stiff parts with a soft one between get a wholly wrong answer, even with `fixed` and no
penalty.**
- Input: four unknowns in a line, with links of 1e9, 1 and 1e9. u0 is fixed at 300, and there are no
  loads.
- Right: 300 for all four, or a failure. README.md says that the first test sees a stiff part that's out
  of place "unless a penalty elsewhere has widened it", and that the cure is to list known values in
  `fixed`. This model does, so it goes beyond the last review's first gap.
- Seen: "solved" after one iteration, as 300, 300, 0 and 0. Links of 1e8 do the same.
- It happens on a mesh too, as with two metal plates and an insulator. Take a sheet of 300×300 with no
  loads, in which a node's links to the ones before it are 1e11 if x < 100 or x > 200. The far third is
  "solved" as 1e-9, where 300 is right. With 1e10, the best work gives 300.006 and the least gives 1e-8,
  and both succeed. A `relative_tolerance` of 1e-12 brought all of these to within 0.03.

**2. A network with many dead ends gains nothing from more work, and so goes unsolved.**
- Input: a pipe of 20,000 junctions in a line, each with one dead-end branch, whose end is unknown
  20,000 + i. Every link is 1. u0 is fixed at 300, and the last end has a load of 0.1.
- Right: 2,300 at that end, in some 20 iterations. README.md says that models with one unknown at each
  node gain, and this is none of its exceptions. The pipe takes 17 iterations without its branches, and
  24 if their ends are joined in pairs by links of 0.001.
- Seen: `out_of_iterations`, with that end at 493. The last attempt is the same as the least work's.
  Random trees of 200,000 nodes can fail too. A sheet of 500×500 takes 27 iterations with one dead end
  at each node, and 1,932 with two.

**3. Heat by finite differences gains nothing if the material's grain is tilted.**
- Input: a sheet in which each cell also has a link of 0.15 from (x, y) to (x + 1, y + 1), and one of
  -0.15 from (x + 1, y) to (x, y + 1). That's the usual nine-point scheme for a conductivity of 1 with a
  cross term of 0.3, and it's positive definite.
- Right: a few dozen iterations. README.md says that heat gains, and that it only passes for a solid in
  a single layer of warped, quadratic or cubic elements. With no cross term, 2,000×2,000 takes 25
  iterations and 2.8 s.
- Seen: 2,000×2,000 takes 9,735 iterations and 366 s. 500×500 takes 2,540, as with the least work, and
  2,090 with cross links of just 0.001.

**4. One unknown with 144 neighbors rules out levels.**
- Input: a sheet of 500×500 and one more unknown, as for a frame that touches it at 12×12 points. That
  has a link of 1 to each node (20i, 20j), for i and j from 1 to 12.
- Right: about the bare sheet's 24 iterations. README.md puts the limit at "over 1,024 neighbors", and
  1,000 of them along one edge of a grid do take just 39.
- Seen: 2,207 iterations and 3 s, as with the least work, where the bare sheet takes 0.2 s. With 10×10
  points it takes 796, and as long.

**5. `best_work_size` can be 20 times slower than a slightly larger `work`.**
- Input: a grid of 1,000×1,000 with links of 1 along x and 10,000 along y, as cells of 100 to 1 give.
  The edge x = 0 is fixed at 0, the last node has a load of 1, and `relative_tolerance` is 1e-6.
- Right: about the fastest solve, which is what sparse.h and sparse.hpp promise of that size. README.md
  only suggests less work for flat elements, and never more.
- Seen: it asks for 14 doubles for each unknown, which take 1,038 iterations and 15 s. With 16, it takes
  18 and 0.7 s. With links of 100 along y, those are 99 and 15. Ordinary meshes lose too: a shuffled
  plane solid of quadratic triangles took 892 iterations, and 92 with more work.

### Gaps for the owner to decide
- **A tie that makes the mean 0 stalls a large solve at the default tolerance.** Take a grid of 500×500
  with links of 1, nothing fixed, and a load of cos(π (x + 0.5) / 500) at each node. u0 follows every
  other unknown with a weight of -1, as for a pressure. It's `stalled`, at 11 times the tolerance, and
  1,000×1,000 at 276 times. Fixing u0 instead solves both. NOTES.md names rounding in a tie, but only
  for "a very small tolerance", and README.md doesn't.
