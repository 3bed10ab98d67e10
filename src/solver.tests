import random
import ./equations { Fixed }
import ./problem { Asymmetry, Diagonal, Direction, WrongSize, explain }
import ./samples { OwnedTie, Sample, bits_of, borrowed, chain, dense, follows, line, net }

// A solve's arguments.
data Job {
  sample: Sample,
  rhs: List<F64>,
  x: List<F64>,
  work: List<F64>,
  fixed: List<Fixed> = [],
  ties: List<OwnedTie> = [],
  options: Options = Options {},
}

// The guess is zero, and `work` is full of NaNs, since a solve mustn't rely on what's there.
fn Job.new(sample: Sample, rhs: [F64]) -> Job {
  work = List.filled(work_per_unknown * rhs.size, F64.nan())
  Job { sample, rhs, x: List.filled(rhs.size, 0.0), work }
}

fn Job.solve(edit self) -> Report {
  ties = borrowed(@ties)
  equations = Equations { matrix: @sample.matrix(), rhs: @rhs, fixed: @fixed, ties }
  solve(equations, @options, edit @x, edit @work)
}

// Returns why the solve failed, which it has to, with every bit of the guess left as it was.
fn Job.problem(edit self) -> Problem {
  guess = @x.map(item => item.bits())
  _ = @solve() catch problem {
    expect @x.map(item => item.bits()) == guess
    return problem
  }

  panic("the solve should have failed")
}

fn are_near(found: [F64], expected: [F64]) -> Bool {
  found.size == expected.size
    and List
      .filled_by(found.size, at => at)
      .all(at => (found[at] - expected[at]).abs() <= 1e-7 * expected[at].abs())
}

// Its solution is 1, 2, 3, in units of `load / stiffness`.
fn small_job(stiffness: F64 = 1.0, load: F64 = 1.0) -> Job {
  var sample = dense([[4.0, 1.0, 0.0], [1.0, 3.0, 1.0], [0.0, 1.0, 2.0]])
  for edit value in sample.values { value *= stiffness }
  Job(sample, [6.0 * load, 10.0 * load, 8.0 * load])
}

test "a small system is solved" {
  var job = small_job()
  report = job.solve()
  expect are_near(job.x, [1.0, 2.0, 3.0]) and report.iterations == 3
  expect report.error <= report.tolerance and report.tolerance.is_near(1.41421e-7, 1e-12)
}

test "the units don't matter" {
  (stiffness, load) =
    each((1.0, 1e-300), (1.0, 1e300), (1e-300, 1e-300), (1e300, 1e300), (1e-150, 1e150))
  var job = small_job(stiffness, load)
  _ = job.solve()
  expect are_near(job.x, [1.0, 2.0, 3.0].map(item => item * load / stiffness))
}

test "a guess that's good enough comes back as it is" {
  var job = small_job()
  job.x = [1.0, 2.0, 3.25]
  job.options = Options { absolute_tolerance: 0.6, max_iterations: 0 }
  report = job.solve()
  expect report.error == F64(0.3125).sqrt() and report.tolerance == 0.6 and report.iterations == 0
  expect job.x == [1.0, 2.0, 3.25]
}

test "a wild guess still leads to the solution" {
  var job = small_job()
  job.x = [1e200, -1e250, 1e100]
  _ = job.solve()
  expect are_near(job.x, [1.0, 2.0, 3.0])
}

test "with no load the solution is exactly zero, whatever the guess" {
  var job = small_job(load: 0.0)
  job.x = [0.1, 0.2, 0.3]
  expect job.solve().error == 0.0 and job.x == [0.0, 0.0, 0.0]
}

test "fixed unknowns keep their exact values, and their loads and guesses aren't used" {
  var job = Job(chain(4), [F64.nan(), 0.0, 0.0, 1e300])
  job.x = [5.0, 5.0, 5.0, F64.nan()]
  job.fixed = [Fixed { unknown: 3, value: 0.3 }, Fixed { unknown: 0, value: -0.0 }]
  _ = job.solve()
  expect are_near(job.x, [0.0, 0.1, 0.2, 0.3])
  expect job.x[0].bits() == F64(-0.0).bits() and job.x[3] == 0.3
}

test "there may be no free unknowns, or none at all" {
  var all_fixed = Job(dense([[0.0]]), [1.0]), empty = Job(Sample {}, [])
  all_fixed.fixed = [Fixed { unknown: 0, value: 7.0 }]
  expect all_fixed.solve().error == 0.0 and all_fixed.x == [7.0]
  expect empty.solve().iterations == 0
}

test "a solve that runs out of iterations can be continued" {
  var job = Job(chain(20, grounding: 0.5), List.filled(20, 1.0))
  job.options.max_iterations = 4
  :out_of_iterations(report) = job.problem() else panic("four iterations are too few")
  expect report.iterations == 4 and report.error > report.tolerance

  job.x = copy job.work[..20]
  job.options = Options { absolute_tolerance: report.error, max_iterations: 0 }
  expect job.solve().error == report.error
}

test "a tolerance that floats can't meet is reported, though plain arithmetic would meet it" {
  var job = Job(dense([[3.0]]), [1.0])
  job.options.relative_tolerance = 1e-20
  :stalled(report) = job.problem() else panic("a third isn't a float")
  expect report.error == F64(1).ldexp(-54) and job.work[0] == 1.0 / 3.0
}

test "an answer that's too small for a float stalls at once" {
  var job = Job(dense([[1e300]]), [1e-300])
  job.work.truncate(each(min_work_per_unknown, work_per_unknown))
  expect job.problem() is :stalled(report) and report.iterations <= 10
}

test "no units are so extreme that a few unknowns use up their iterations" (seed: u32) {
  var rng = random.new(seed)
  size = rng.between(1, 6)
  stiffness = rng.between(-1_000, 1_020)
  load = max(stiffness + [rng.between(-1_200, -1_000), rng.between(-50, 50)][rng.below(2)], -1_074)
  var job = Job(chain(size, grounding: 0.5), List.filled_by(size, _ => rng.normal().ldexp(load)))
  for edit value in job.sample.values { value = value.ldexp(stiffness) }
  job.options = Options { relative_tolerance: [1e-8, 0.0][rng.below(2)], max_iterations: 200 }
  _ = job.solve() catch problem {
    expect problem is not :out_of_iterations(_)
    return
  }
}

test "overflow is never taken for success" {
  var huge_solution = small_job(1e-200, 1e200)
  var huge_load = Job(chain(2, grounding: 1.0), [1.5e308, 1.5e308])
  var huge_guess = Job { ..small_job(), x: [1e308, 1e308, 1e308] }
  expect huge_solution.problem() == :overflowed
  expect huge_load.problem() == :overflowed
  expect huge_guess.problem() == :overflowed
}

test "bad options are named" {
  bad = each(-1.0, F64.nan(), F64.infinity())
  for (options, name) in [
    (Options { relative_tolerance: bad }, "relative_tolerance"),
    (Options { absolute_tolerance: bad }, "absolute_tolerance"),
    (Options { symmetry_tolerance: bad }, "symmetry_tolerance"),
    (Options { max_iterations: -1 }, "max_iterations"),
  ] {
    var job = Job { ..small_job(), options }
    expect job.problem() is :bad_option(option) and option.name == name
  }
}

fn problem_of(take job: Job) -> Problem { job.problem() }

test "bad arrays are named" {
  good = small_job()
  expect problem_of(Job { ..good, rhs: [1.0] })
    == :wrong_size(WrongSize { array: :rhs, size: 1, needed: 3 })
  expect problem_of(Job { ..good, x: [1.0] })
    == :wrong_size(WrongSize { array: :x, size: 1, needed: 3 })
  expect problem_of(Job { ..good, work: good.work[..17] })
    == :wrong_size(WrongSize { array: :work, size: 17, needed: 18 })
  expect problem_of(Job { ..good, rhs: [0.0, F64.nan(), 0.0] })
    == :not_finite(Item { array: :rhs, index: 1 })
  expect problem_of(Job { ..good, x: [0.0, 0.0, F64.infinity()] })
    == :not_finite(Item { array: :x, index: 2 })
  expect problem_of(Job { ..good, fixed: [Fixed { unknown: 3, value: 0.0 }] }) == :fixed_outside(0)
  expect problem_of(Job { ..good, sample: Sample { ..good.sample, row_starts: [0, 9, 9, 9] } })
    == :row_not_compressed(0)
}

test "an unsuitable matrix is refused before any iteration" {
  expect problem_of(Job(dense([[2.0, 1.0], [0.0, 2.0]]), [1.0, 1.0])) is :not_symmetric(_)
  expect problem_of(Job(dense([[2.0, 0.0], [0.0, -2.0]]), [1.0, 0.0])) is :diagonal_not_positive(_)
}

test "an indefinite matrix comes with a direction that shows it" {
  var job = Job(dense([[1.0, 2.0], [2.0, 1.0]]), [1.0, 0.0])
  expect job.problem() == :indefinite(Direction { curvature: -0.6, peak: 0 })
  expect job.work[..2] == [1.0, -0.5]
}

test "a part that nothing holds is found, and fixing one of its unknowns mends it" {
  // There are two separate springs, and only the first is held.
  springs = dense([
    [0.3, -0.3, 0.0, 0.0],
    [-0.3, 0.3, 0.0, 0.0],
    [0.0, 0.0, 0.7, -0.7],
    [0.0, 0.0, -0.7, 0.7],
  ])

  var job = Job { ..Job(springs, [0.0, 0.3, 0.0, 0.7]), fixed: [Fixed { unknown: 0, value: 1.0 }] }
  :singular(direction) = job.problem() else panic("the second spring is loose")
  expect direction.peak >= 2 and job.work[0] == 0.0 and job.work[1].abs() < 1e-7
  expect are_near(job.work[2..4], [1.0, 1.0])

  job.fixed.push(Fixed { unknown: direction.peak, value: 0.0 })
  expect job.solve() succeeds
}

test "an unsuitable matrix is found out in tiny units too" {
  unit = 1e-300
  var indefinite = Job(dense([[unit, 2.0 * unit], [2.0 * unit, unit]]), [unit, 0.0])
  var loose = Job(dense([[unit, -unit], [-unit, unit]]), [unit, 0.0])
  expect indefinite.problem() is :indefinite(_)
  expect loose.problem() is :singular(_)
}

test "a singular matrix is solved if the loads balance" {
  var job = Job(chain(3), [-1.0, 0.0, 1.0])
  _ = job.solve()
  expect (job.x[2] - job.x[0]).is_near(2.0, 1e-7)
}

// README.md's two springs, with unknown 0 held at 0.5 by a penalty.
fn penalty_job(penalty: F64) -> Job {
  springs = dense([[4.0 + penalty, -4.0, 0.0], [-4.0, 6.0, -2.0], [0.0, -2.0, 2.0]])
  Job(springs, [0.5 * penalty, 0.0, 1.0])
}

test "a penalty doesn't let the other unknowns pass unsolved" {
  var job = penalty_job(each(1e12, 1e20, 1e30))
  job.work.truncate(each(min_work_per_unknown, work_per_unknown) * 3)
  _ = job.solve()
  expect are_near(job.x, [0.5, 0.75, 1.25])
}

test "the report gives the scaled error, and the most that it may be" {
  var job = penalty_job(1e20)
  report = job.solve()
  expect report.tolerance == 5e11 and report.scaled_tolerance.is_near(7.0711e-9, 5e-14)
  expect report.scaled_error <= report.scaled_tolerance
}

test "a guess has to pass both tests, unless it's within the absolute tolerance" {
  var job = Job { ..penalty_job(1e20), x: [0.5, 0.0, 0.0] }
  job.options.max_iterations = 0
  :out_of_iterations(report) = job.problem() else panic("only the held unknown is right")
  expect report.error < report.tolerance and report.scaled_error > 0.6

  job.options.absolute_tolerance = 3.0
  expect job.solve().scaled_error == report.scaled_error and job.x == [0.5, 0.0, 0.0]

  (job.x, job.options.absolute_tolerance) = ([0.5, 0.75, 1.25], 0.0)
  expect job.solve() succeeds
}

test "the iteration stops at the absolute tolerance, whatever the scaled error" {
  var job = Job(chain(40, grounding: 1.0), List.filled(40, 1.0))
  job.sample.values[0] += 1e10
  job.rhs[0] += 1e10
  job.options.absolute_tolerance = 1e-3
  report = job.solve()
  expect report.error <= 1e-3 and report.scaled_error > report.scaled_tolerance
}

// A beam of 10 m in 100 cubic elements, with a deflection and a rotation at each node.
fn cantilever_job() -> Job {
  length = 0.1
  (turn, square) = (6.0 * length, length * length)
  element = [
    [12.0, turn, -12.0, turn],
    [turn, 4.0 * square, -turn, 2.0 * square],
    [-12.0, -turn, 12.0, -turn],
    [turn, 2.0 * square, -turn, 4.0 * square],
  ]

  var rows = List.filled(202, List.filled(202, 0.0)), loads = List.filled(202, 0.0)
  for first in 0..200 by 2 {
    for k in 0..16 {
      rows[first + k / 4][first + k % 4] += 2.1e7 / (square * length) * element[k / 4][k % 4]
    }
  }

  loads[200] = 1000.0
  fixed = [Fixed { unknown: 0, value: 0.0 }, Fixed { unknown: 1, value: 0.0 }]
  Job { ..Job(dense(rows), loads), fixed }
}

test "a scaled error that rounding can account for costs no more iterations" {
  set_time_limit(120s)

  var job = cantilever_job()
  report = job.solve()
  expect job.x[200].is_near(0.0158730, 5e-8)

  // The first test alone takes this many, and leaves the scaled error over its relative bound.
  expect report.iterations <= 879
  expect report.scaled_error > 1e-8 * 1000.0 / job.sample.matrix().at(200, 200)
}

test "a good conductor doesn't let a poor one pass unsolved" {
  var job = Job(line(List.filled(100, 1e12) + List.filled(100, 1.0)), List.filled(201, 0.0))
  job.work.truncate(each(min_work_per_unknown, work_per_unknown) * 201)
  job.fixed = [Fixed { unknown: 0, value: 100.0 }, Fixed { unknown: 200, value: 0.0 }]
  _ = job.solve()
  for at, found in job.x { expect found.is_near(F64(min(100, 200 - at)), 0.01) }
}

// Two good conductors with an insulator between them. The first is fixed at 300.
fn insulated_job(strength: F64) -> Job {
  conductors = line([strength, 1.0, strength])
  Job { ..Job(conductors, [0.0; 4]), fixed: [Fixed { unknown: 0, value: 300.0 }] }
}

test "a good conductor isn't left out of place beyond a poor one, even by the guess" {
  var job = insulated_job(each(1e8, 1e9))
  job.work.truncate(each(min_work_per_unknown, work_per_unknown) * 4)
  job.x = each([0.0; 4], [300.0, 300.0, 0.0, 0.0])
  _ = job.solve()
  expect job.x.all(found => found.is_near(300.0, 0.01))
}

test "a guess that passes just the first two tests isn't enough, and the sentence says why" {
  var job = Job { ..insulated_job(1e9), x: [300.0, 300.0, 0.0, 0.0] }
  job.options.max_iterations = 0
  problem = job.problem()
  :out_of_iterations(report) = problem else panic("the far conductor is out of place")
  expect report.error <= report.tolerance and report.scaled_error <= report.scaled_tolerance
  expect explain(problem).contains("the imbalance is too large")

  job.options.absolute_tolerance = 500.0
  expect job.solve().iterations == 0 and job.x == [300.0, 300.0, 0.0, 0.0]
}

test "a guess may be out of balance by half a thousandth of its forces, but not by two" {
  var job = Job { ..insulated_job(1e6), rhs: [0.0, 0.0, 0.0, 1.0] }
  job.options.max_iterations = 0
  (near, far) =
    ([300.0, 300.000001, 301.000501, 301.000502], [300.0, 300.000001, 301.002001, 301.002002])
  job.x = near
  expect job.solve() succeeds and bits_of(job.x) == bits_of(near)

  job.x = far
  problem = job.problem()
  expect problem is :out_of_iterations(_) and explain(problem).contains("the imbalance")

  job.options.absolute_tolerance = 0.003
  expect job.solve() succeeds and bits_of(job.x) == bits_of(far)
}

test "rounding is excused beside a fixed value that only a weak link passes on" {
  var job = Job(line([1.0, 1e9, 0.5, 0.25]), [0.0; 5])
  job.fixed = [Fixed { unknown: 0, value: 300.0 }]
  job.x = [300.0, 300.0, 300.0, 300.0, 300.0 + 1e-13]
  job.options.max_iterations = 0
  expect job.solve() succeeds
}

// Holds an unknown at a value, by a penalty unless that's 0.
fn Job.hold(edit self, unknown: Int, value: F64, penalty: F64) {
  if penalty == 0.0 { return @fixed.push(Fixed { unknown, value }) }

  for k in @sample.row_starts[unknown]..@sample.row_starts[unknown + 1] {
    if @sample.columns[k] == unknown { @sample.values[k] += penalty }
  }

  @rhs[unknown] += penalty * value
}

test "each layer of a wall is put in its place, however the wall is held" (seed: u32) {
  var rng = random.new(seed)
  (unit, strength) = (F64(1).ldexp(rng.between(-200, 200)), F64(10).powi(rng.between(0, 10)))
  links = List.filled_by(rng.between(2, 12), _ => unit * [1.0, strength][rng.below(2)])
  var job = Job(line(links), List.filled(links.size + 1, 0.0))
  (known, penalty) = (300.0 * rng.normal(), [0.0, 1e25 * unit][rng.below(2)])
  job.hold(0, known, penalty)

  // The same flow passes through every link, if the far side is held too or has a load.
  resistance = links.sum(link => 1.0 / link)
  rise = [0.0, 0.1, -1.0][rng.below(3)] * known
  if rise != 0.0 and rng.below(2) == 0 {
    job.hold(links.size, known + rise, penalty)
  } else {
    job.rhs[links.size] = rise / resistance
  }

  job.x.fill([0.0, 0.97, 1.0][rng.below(3)] * known)
  _ = job.solve() catch problem {
    // Where the first test isn't widened, rounding in a stiff link can be too much for it.
    expect problem is :stalled(report) and report.error > report.tolerance
    return
  }

  for at, found in job.x {
    expected = known + rise * links[..at].sum(link => 1.0 / link) / resistance
    expect found.is_near(expected, 1e-3 * known.abs())
  }
}

test "a loose part with a load is never solved, wherever its guess has drifted" (seed: u32) {
  var rng = random.new(seed)
  (held, loose) = (rng.between(1, 6), rng.between(1, 6))
  links = List.filled(held, 1.0) + [0.0] + List.filled(loose, F64(1).ldexp(rng.between(-9, 9)))
  var job = Job(line(links), List.filled(links.size + 1, 0.0))
  job.hold(0, 300.0, F64(10).powi(rng.between(10, 30)))
  job.rhs[links.size] = 0.1 + rng.float()
  job.x[..held + 1].fill(300.0)
  job.x[held + 1..].fill(F64(1).ldexp(rng.between(0, 80)))
  _ = job.problem()
}

// A net that's large enough for coarser levels, with its first line of nodes held.
fn net_job(width: Int, grain: F64 = 1.0) -> Job {
  side = [33, 23, 19][width - 1]
  rhs = List.filled_by(width * side * side, row => F64(row % 7) - 2.0)
  fixed = List.filled_by(width * side, unknown => Fixed { unknown, value: F64(unknown % 3) })
  Job { ..Job(net(side, width, grain), rhs), fixed }
}

// The plain version: with the least work there's no room for levels.
fn Job.with_least_work(self) -> Job {
  Job { ..self, work: @work[..min_work_per_unknown * @x.size] }
}

test "coarser levels find what the diagonal alone does, in less than half the iterations" {
  set_time_limit(120s)

  (width, grain) = each((1, 1.0), (1, 40.0), (2, 1.0), (3, 1.0))
  var job = net_job(width, grain)
  job.fixed.push(Fixed { unknown: 500, value: -3.0 })  // This is only a part of a wide node.
  var plain = job.with_least_work()
  (report, plain_report) = (job.solve(), plain.solve())
  expect 2 * report.iterations < plain_report.iterations
    and report.tolerance == plain_report.tolerance
  for at, expected in plain.x { expect job.x[at].is_near(expected, 1e-4) }
}

test "a large model is solved with any amount of work, in any units" {
  set_time_limit(120s)

  (items, unit) = each((8, 1.0), (9, 1.0), (10, 1.0), (14, 1e-300), (14, 1e306))
  var job = net_job(1)
  job.work.truncate(items * job.x.size + 7)
  for edit value in job.sample.values { value *= unit }
  for edit load in job.rhs { load *= unit / 1e4 }
  for edit given in job.fixed { given.value = 0.0 }
  expect job.solve() succeeds
}

test "a large loose model is solved if its loads balance, and is singular if they don't" {
  set_time_limit(120s)

  var job = Job { ..net_job(1), fixed: [] }
  expect job.problem() is :singular(_)
  expect job.work[..job.x.size].all(motion => motion.is_near(1.0, 1e-4))

  mean = job.rhs.sum() / F64(job.rhs.size)
  for edit load in job.rhs { load -= mean }
  expect job.solve().iterations < 50
}

test "a large loose model is singular in the iterations that it takes when it's held" {
  set_time_limit(120s)

  var held = net_job(1), loose = Job { ..net_job(1), fixed: [] }
  loose.options.max_iterations = held.solve().iterations
  expect loose.problem() is :singular(_)
}

test "evidence that a solve went on past is given if it runs out of iterations" {
  set_time_limit(120s)

  // The loads miss balance by less than the tolerance, which the levels magnify.
  var job = Job { ..net_job(1), fixed: [], rhs: List.filled(33 * 33, 0.0) }
  (job.rhs[0], job.rhs[33 * 33 - 1]) = (-1.0, 1.0 + 1e-7)
  job.options.max_iterations = 60
  expect job.problem() is :singular(_)
  expect job.work[..job.x.size].all(motion => motion.is_near(1.0, 1e-4))

  job.options.max_iterations = default_max_iterations
  expect job.solve().iterations > 60
}

test "a large model that's indefinite is found out" {
  var job = net_job(1)
  job.options.max_iterations = each(3, default_max_iterations)
  for row in 0..job.x.size {
    for k in job.sample.row_starts[row]..job.sample.row_starts[row + 1] {
      if job.sample.columns[k] == row { job.sample.values[k] -= 0.1 }
    }
  }

  expect job.problem() is :indefinite(_)
}

// Gives it these ties, and the least work for them. With so few unknowns, that's also the best.
fn Job.tied(self, ties: [OwnedTie]) -> Job {
  Job { ..self, ties, work: List.filled(least_work_size(@x.size, borrowed(ties)), F64.nan()) }
}

// Two springs that have no link between them. The first is held, and the second is loaded.
fn two_springs(ties: [OwnedTie]) -> Job {
  springs = line([4.0, 0.0, 2.0])
  Job { ..Job(springs, [0.0, 0.0, 0.0, 1.0]), fixed: [Fixed { unknown: 0, value: 0.5 }] }.tied(ties)
}

test "a part that's held only through a tie is held" {
  expect problem_of(two_springs([])) is :singular(_)

  var job = two_springs([follows(2, [(1, 1.0)])])
  _ = job.solve()
  expect are_near(job.x, [0.5, 0.75, 0.75, 1.25])
}

test "a tie's weight and constant count in the answer and the tolerances, and its guess doesn't" {
  var job = two_springs([follows(2, [(1, 2.0)], 0.1)])
  job.x[2] = each(0.0, F64.nan())
  report = job.solve()
  expect are_near(job.x, [0.5, 1.0, 2.1, 2.6])
  expect report.tolerance.is_near(2e-8, 5e-13) and report.scaled_tolerance.is_near(6.1464e-9, 5e-14)
}

test "followers follow in a last attempt" {
  var job = two_springs([follows(2, [(1, 2.0)], 0.1)])
  job.options.max_iterations = 0
  :out_of_iterations(report) = job.problem() else panic("zero isn't the answer")
  expect report.error.is_near(2.0, 1e-6) and report.scaled_error.is_near(0.61464, 5e-6)
  expect job.work[..4] == [0.5, 0.0, 0.1, 0.0]
}

test "followers follow in a guess that's good enough" {
  var job = Job { ..two_springs([follows(2, [(1, 2.0)], 0.1)]), x: [9.0, 1.0, F64.nan(), 2.6] }
  expect job.solve().iterations == 0 and job.x == [0.5, 1.0, 2.1, 2.6]
}

// A load on a follower that's between two leaders. Only the diagonal has entries.
fn shared_load(diagonal: [F64]) -> Job {
  rows =
    List.filled_by(3, row => List.filled_by(3, at => if at == row { diagonal[row] } else { 0.0 }))
  Job(dense(rows), [0.0, 0.0, 8.0]).tied([follows(2, [(0, 0.25), (1, 0.75)])])
}

test "a follower needs no coefficients, and its load passes to its leaders" {
  var job = shared_load([1.0, 2.0, 0.0])
  var held = Job { ..job, fixed: [Fixed { unknown: 1, value: 1.0 }] }
  _ = (job.solve(), held.solve())
  expect are_near(job.x, [2.0, 3.0, 2.75]) and are_near(held.x, [2.0, 1.0, 1.25])
}

test "a follower's diagonal can't be negative, and a leader has to get one from somewhere" {
  expect problem_of(shared_load([1.0, 2.0, -1.0]))
    == :diagonal_not_positive(Diagonal { row: 2, value: -1.0 })
  expect problem_of(shared_load([0.0, 2.0, 0.0]))
    == :diagonal_not_positive(Diagonal { row: 0, value: 0.0 })
}

test "an unknown that's in no tie still needs a diagonal" {
  job = Job(dense([[1.0, 0.0, 0.0], [0.0, 0.0, 0.0], [0.0, 0.0, 1.0]]), [1.0; 3])
  expect problem_of(job.tied([follows(2, [(0, 1.0)])]))
    == :diagonal_not_positive(Diagonal { row: 1, value: 0.0 })
}

test "followers are rounded once" {
  values = [1e16, 1.0, -1e16, 3.0]
  var job = Job(Sample { row_starts: [0; 7] }, [0.0; 6])
    .tied([follows(4, [(0, 1.0), (1, 1.0), (2, 1.0)]), follows(5, [(3, 0.1)], -0.3)])
  job.fixed = List.filled_by(4, unknown => Fixed { unknown, value: values[unknown] })
  _ = job.solve()
  expect job.x[4] == 1.0 and job.x[5] == 2.7755575615628914e-17
}

test "bad ties are named" {
  (glue, chained) = (follows(2, [(1, 1.0)]), follows(3, [(2, 1.0)]))
  expect problem_of(two_springs([follows(4, [(1, 1.0)])])) == :tie_outside(0)
  expect problem_of(two_springs([follows(2, [(-1, 1.0)])])) == :tie_outside(0)
  expect problem_of(two_springs([follows(2, [(1, F64.nan())])])) == :tie_not_finite(0)
  expect problem_of(two_springs([follows(2, [(1, 1.0)], F64.infinity())])) == :tie_not_finite(0)
  expect problem_of(two_springs([follows(0, [(1, 1.0)])])) == :follower_fixed(0)
  expect problem_of(two_springs([glue, glue])) == :follower_twice(1)
  expect problem_of(two_springs([follows(2, [(2, 1.0)])])) == :leader_follows(0)
  expect problem_of(two_springs([glue, chained])) == :leader_follows(1)
  expect problem_of(two_springs([chained, glue])) == :leader_follows(0)
}

test "ties need more work, and finite loads on their followers" {
  good = two_springs([follows(2, [(1, 1.0)])])
  expect problem_of(Job { ..good, work: good.work[..34] })
    == :wrong_size(WrongSize { array: :work, size: 34, needed: 35 })
  expect problem_of(Job { ..good, rhs: [0.0, 0.0, F64.nan(), 1.0] })
    == :not_finite(Item { array: :rhs, index: 2 })
}

test "a follower that overflows is never taken for success, though it has no coefficients" {
  job = Job(dense([[1.0, 0.0], [0.0, 0.0]]), [1e200, 0.0]).tied([follows(1, [(0, 1e200)])])
  expect problem_of(job) == :overflowed
}

test "the matrix only has to be positive definite for motions that the ties allow" {
  job = Job(dense([[1.0, 2.0], [2.0, 1.0]]), [6.0, 0.0])
  var together = job.tied([follows(1, [(0, 1.0)])]), opposed = job.tied([follows(1, [(0, -1.0)])])
  _ = together.solve()
  expect are_near(together.x, [1.0, 1.0])
  expect opposed.problem() == :indefinite(Direction { curvature: -1.0, peak: 0 })
  expect opposed.work[..2] == [1.0, -1.0]
}

// Two springs with an unused unknown between them. The first is held, and the second is loaded.
fn gapped_rows() -> List<List<F64>> {
  [[4.0, -4.0, 0.0, 0.0], [-4.0, 6.0, 0.0, -2.0], [0.0, 0.0, 0.0, 0.0], [0.0, -2.0, 0.0, 2.0]]
}

// With so few unknowns, the least work is also the best.
fn gapped_job(sample: Sample = dense(gapped_rows())) -> Job {
  Job {
    ..Job(sample, [0.0, 0.0, 0.0, 1.0]).with_least_work(),
    x: [0.0, 0.0, 7.0, 0.0],
    fixed: [Fixed { unknown: 0, value: 0.5 }],
    options: Options { skip_unused: true },
  }
}

// The same matrix, with links of strength 0 from the unused unknown to its neighbors.
fn gapped_with_zeros() -> Sample {
  Sample {
    row_starts: [0, 2, 6, 9, 12],
    columns: [0, 1, 0, 1, 2, 3, 1, 2, 3, 1, 2, 3],
    values: [4.0, -4.0, -4.0, 6.0, -0.0, -2.0, -0.0, 0.0, -0.0, -2.0, -0.0, 2.0],
  }
}

test "an unused unknown stops a solve unless it's skipped, and then keeps its guess" {
  var job = gapped_job(each(dense(gapped_rows()), gapped_with_zeros()))
  expect problem_of(Job { ..job, options: Options {} })
    == :diagonal_not_positive(Diagonal { row: 2, value: 0.0 })
  expect best_work_size(job.sample.matrix()) == job.work.size

  guess = each(7.0, -0.0, 5e-324, -F64.max_value())
  job.x[2] = guess
  report = job.solve()
  expect are_near(job.x, [0.5, 0.75, guess, 1.25]) and job.x[2].bits() == guess.bits()
  expect report.tolerance.is_near(2.2361e-8, 5e-13)
  expect report.scaled_tolerance.is_near(6.0093e-9, 5e-14)
}

test "an unused unknown has its guess in a last attempt" {
  var job = gapped_job()
  job.options.max_iterations = 0
  expect job.problem() is :out_of_iterations(_) and job.work[..4] == [0.5, 0.0, 7.0, 0.0]

  (job.x[2], job.options.max_iterations) = (-0.0, 1)
  expect job.problem() is :out_of_iterations(_) and job.work[2].bits() == F64(-0.0).bits()
}

test "an unused unknown keeps its guess where the rest of the answer is zero" {
  var job = Job { ..gapped_job(), rhs: [0.0; 4], x: [1.0, 1.0, 7.0, 1.0] }
  job.fixed[0].value = 0.0
  _ = job.solve()
  expect job.x == [0.0, 0.0, 7.0, 0.0]
}

test "every unknown may be unused" {
  var job = Job(Sample { row_starts: [0; 4] }, [0.0; 3]).with_least_work()
  (job.x, job.options.skip_unused) = ([1.0, -0.0, 3.0], true)
  expect job.solve().iterations == 0 and bits_of(job.x) == bits_of([1.0, -0.0, 3.0])
}

test "an unused unknown is 0 in the evidence" {
  var job = Job { ..gapped_job(), fixed: [] }
  expect job.problem() is :singular(_) and are_near(job.work[..4], [1.0, 1.0, 0.0, 1.0])

  var rows = gapped_rows()
  (rows[1][3], rows[3][1]) = (-5.0, -5.0)
  job = gapped_job(dense(rows))
  expect job.problem() is :indefinite(_) and job.work[2] == 0.0
}

test "an unused unknown's guess has to be finite" {
  var job = gapped_job()
  job.x[2] = each(F64.nan(), F64.infinity())
  expect job.problem() == :not_finite(Item { array: :x, index: 2 })
}

test "an unknown with any coefficient isn't unused, and an unused one's column is checked" {
  var rows = gapped_rows()
  rows[3][2] = 1.0
  expect problem_of(gapped_job(dense(rows)))
    == :not_symmetric(Asymmetry { row: 3, column: 2, value: 1.0, mirror: 0.0 })

  rows[2][3] = 1.0
  expect problem_of(gapped_job(dense(rows)))
    == :diagonal_not_positive(Diagonal { row: 2, value: 0.0 })
}

// Adds a fifth unknown, which has no entries, and a tie.
fn gapped_job_with(tie: OwnedTie) -> Job {
  var job = gapped_job()
  job.sample.row_starts.push(job.sample.columns.size)
  job.rhs.push(0.0)
  job.x.push(9.0)
  job.tied([tie])
}

test "an unused unknown is skipped beside ties" {
  var job = gapped_job_with(follows(2, [(1, 1.0)], 1.0))
  _ = job.solve()
  expect are_near(job.x, [0.5, 0.75, 1.75, 1.25, 9.0]) and job.x[4] == 9.0
}

test "the third test sees a part that's out of place beyond a tie, beside an unused unknown" {
  var job = Job {
    ..Job(line([1e9, 1.0, 0.0, 1e9, 0.0]), [0.0; 6]).tied([follows(3, [(2, 1.0)], 5.0)]),
    x: [300.0, 300.0, 0.0, 0.0, 5.0, 7.0],
    fixed: [Fixed { unknown: 0, value: 300.0 }],
    options: Options { max_iterations: 0, skip_unused: true },
  }

  problem = job.problem()
  expect problem is :out_of_iterations(_) and explain(problem).contains("the imbalance")
  expect job.work[..6] == [300.0, 300.0, 0.0, 5.0, 5.0, 7.0]

  job.options.max_iterations = default_max_iterations
  _ = job.solve()
  for at, expected in [300.0, 300.0, 300.0, 305.0, 305.0] {
    expect job.x[at].is_near(expected, 0.01)
  }

  expect job.x[5] == 7.0
}

test "an unknown that a tie names isn't unused, whatever its weight" {
  expect problem_of(gapped_job_with(follows(2, [(4, each(1.0, 0.0))])))
    == :diagonal_not_positive(Diagonal { row: 4, value: 0.0 })
}

test "a load on an unused unknown is never lost, with or without ties" {
  var job = each(gapped_job(), gapped_job_with(follows(4, [(1, 1.0)])))
  job.rhs[2] = each(1.0, -5e-324)
  expect job.problem() == :diagonal_not_positive(Diagonal { row: 2, value: 0.0 })

  job.rhs[2] = F64.nan()
  expect job.problem() == :not_finite(Item { array: :rhs, index: 2 })

  job.rhs[2] = -0.0
  expect job.solve() succeeds
}

// What a careless caller might write into one of a sound solve's arguments.
type Position = Int where 0 <= it < 7

type Damage =
  | row_start(Position, Int)
  | column(Position, i32)
  | coefficient(Position, F64)
  | diagonal(Position, F64)
  | load(Position, F64)
  | guess(Position, F64)
  | fix(Fixed)
  | tolerances(F64, F64, F64)
  | tie(Position, Position, F64, F64)
  | stray_tie(Int, Int)

type Damages = List<Damage> where it.size <= 4

test "whatever a solve is given, it returns a finite answer or keeps the guess" (damages: Damages) {
  var job = Job(chain(7, grounding: 0.5), List.filled(7, 1.0))
  for damage in damages {
    match damage {
      :row_start(at, start) => job.sample.row_starts[at + 1] = start
      :column(at, column) => job.sample.columns[at] = column
      :coefficient(at, value) => job.sample.values[at] = value
      :diagonal(row, value) => job.sample.values[3 * row] = value
      :load(row, value) => job.rhs[row] = value
      :guess(row, value) => job.x[row] = value
      :fix(given) => job.fixed.push(given)
      :tie(follower, leader, weight, constant) =>
        job.ties.push(follows(follower, [(leader, weight), (0, 0.5)], constant))
      :stray_tie(follower, leader) => job.ties.push(follows(follower, [(leader, 1.0)]))
      :tolerances(relative_tolerance, absolute_tolerance, symmetry_tolerance) => {
        job.options = Options { relative_tolerance, absolute_tolerance, symmetry_tolerance }
      }
    }
  }

  guess = job.x.map(item => item.bits())
  _ = job.solve() catch _ {
    expect job.x.map(item => item.bits()) == guess
    return
  }

  expect job.x.all(item => item.is_finite())
}
