// Solves drawn systems in all sorts of units, and checks whatever comes back in whole numbers. The
// claims of `solve` share the library's arithmetic for an error and a curvature, and this doesn't.

import big { Integer }
import random
import ./equations { Equations, Fixed }
import ./problem { Direction, Problem, Report }
import ./samples { OwnedTie, bits_of, borrowed, dense, follows }
import ./solver { Options, least_work_size, solve }
import ./whole { drawn, product, sum }

data System {
  rows: List<List<F64>>,
  rhs: List<F64>,
  fixed: List<Fixed>,
  options: Options,
  ties: List<OwnedTie> = [],
}

// Nodes joined by springs. It may be loose, have a negative spring, or be a little asymmetric.
fn drawn_system(edit rng: random.Rng) -> System {
  size = [2, 3, 6, 17][rng.below(4)]
  unit = F64(1).ldexp([-950, -700, 0, 0, 700][rng.below(5)])
  var rows = List.filled(size, List.filled(size, 0.0))
  for one in 1..size {
    // Every node is joined to the first, so that row can be long.
    for other in [0, rng.below(one)] {
      stiffness = unit * (0.1 + rng.float()) * if rng.below(4 * size) == 0 { -1.5 } else { 1.0 }
      for (row, column) in [(one, other), (other, one)] {
        rows[row][row] += stiffness
        rows[row][column] -= stiffness
      }
    }
  }

  if rng.below(3) == 0 {
    rows[rng.below(size)][rng.below(size)] += unit * drawn(edit rng, -35, -30)
  }

  options = Options {
    relative_tolerance: [1e-3, 1e-12, 0.0][rng.below(3)],
    max_iterations: [2, 200, 200][rng.below(3)],
  }

  unknowns = rng.sample(List.filled_by(size, at => at), rng.below(3))
  fixed = unknowns.map(unknown => Fixed { unknown, value: [-0.0, rng.normal()][rng.below(2)] })
  System { rows, rhs: List.filled_by(size, _ => unit * rng.normal()), fixed, options }
}

// Holds one unknown by a penalty, or makes one spring far stiffer than the others.
fn System.stiffen(edit self, edit rng: random.Rng) {
  one = rng.between(1, @rhs.size - 1)
  if rng.below(2) == 0 {
    penalty = @rows[one][one].abs().ldexp(rng.between(10, 100))
    @rows[one][one] += penalty
    @rhs[one] += penalty * rng.normal()
  } else {
    stiffness = @rows[one][0].abs().ldexp(rng.between(10, 40))
    for (row, column) in [(one, 0), (0, one)] {
      @rows[row][row] += stiffness
      @rows[row][column] -= stiffness
    }
  }
}

// Makes some unknowns follow others, and may take all of one's coefficients away.
fn System.tie(edit self, edit rng: random.Rng) {
  unfixed = @unfixed()
  followers = rng.sample(unfixed, min(rng.between(1, 4), min(unfixed.size, @rhs.size - 1)))
  others = List.filled_by(@rhs.size, at => at).filter(at => not followers.has(at))
  for follower in followers {
    // Weights that add up to 1 leave a loose model loose.
    choices: List<List<F64>> = [[1.0], [1.0], [0.25, 0.75], [0.1, -0.3, 1.2], [rng.normal()], []]
    leaders = choices[rng.below(6)].map(weight => (others[rng.below(others.size)], weight))
    @ties.push(follows(follower, leaders, F64(rng.below(2)) * rng.normal()))
  }

  if rng.below(4) == 0 {
    bare = rng.below(@rhs.size)
    for other in 0..@rhs.size { (@rows[bare][other], @rows[other][bare]) = (0.0, 0.0) }
  }
}

// Puts in unknowns that have no coefficients. One may be fixed or loaded, or be in another's row.
fn System.add_blanks(edit self, edit rng: random.Rng) {
  for _ in 0..rng.between(1, 3) {
    at = rng.between(0, @rhs.size)
    for edit row in @rows { row.insert(at, 0.0) }
    for edit given in @fixed { given.unknown += Int(given.unknown >= at) }
    @rhs.insert(at, 0.0)
    @rows.insert(at, List.filled(@rhs.size, 0.0))
    other = (at + 1) % @rhs.size
    match rng.below(16) {
      0 => @fixed.push(Fixed { unknown: at, value: rng.normal() })
      1 => @rhs[at] = @rhs[other] * drawn(edit rng, -60, 0)
      2 => @rows[other][at] = @rows[other][other] * drawn(edit rng, -60, 0)
      else => {}
    }
  }
}

fn System.unfixed(self) -> List<Int> {
  List.filled_by(@rhs.size, at => at).filter(at => not @fixed.any(given => given.unknown == at))
}

fn System.free(self) -> List<Int> {
  @unfixed().filter(at => not @ties.any(tie => tie.follower == at))
}

fn System.unused(self) -> List<Int> {
  @free().filter(at => @shares(at).size == 1 and @rows[at].all(value => value == 0.0))
}

fn System.skipped(self) -> List<Int> {
  if @options.skip_unused { @unused() } else { [] }
}

// The rows that pass to a free unknown, with their weights. Its own is one of them.
fn System.shares(self, unknown: Int) -> List<(Int, F64)> {
  [(unknown, 1.0)].list() + @ties.flat_map(tie => {
    tie.leaders
      .filter(leader => leader.unknown == unknown)
      .map(leader => (tie.follower, leader.weight))
  })
}

// This and the next two are products of three factors.
fn System.error_at(self, unknown: Int, x: [F64]) -> Integer {
  columns = List.filled_by(x.size, at => i32(at))
  sum(@shares(unknown).map(((row, weight)) => {
    whole.shortfall(@rhs[row], @rows[row], columns, x).mul(whole.units(weight))
  }))
}

fn System.diagonal_at(self, unknown: Int) -> Integer {
  sum(@shares(unknown).map(((row, weight)) => product([weight, weight, @rows[row][row]])))
}

fn System.terms_at(self, unknown: Int, x: [F64]) -> Integer {
  sum(@shares(unknown).map(((row, weight)) => {
    products = List.filled_by(x.size, at => product([@rows[row][at].abs(), x[at].abs()]))
    sum(products).add(product([@rhs[row].abs(), 1.0])).mul(whole.units(weight.abs()))
  }))
}

fn System.error(self, x: [F64]) -> F64 {
  errors = @free().map(row => @error_at(row, x))
  whole.nearest(whole.length(errors), 3) else panic("the error is finite")
}

fn value_of(tie: OwnedTie, constant: F64, x: [F64]) -> F64 {
  products = tie.leaders.map(leader => product([leader.weight, x[leader.unknown]]))
  whole.nearest(sum(products).add(product([constant, 1.0])), 2) else panic("the value is finite")
}

// Returns the length, over the free unknowns, of each row's amount divided by its diagonal.
fn System.scaled_length(self, amount_in: fn(Int) -> Integer) -> F64 {
  var items = List<Integer>()
  skipped = @skipped()
  for row in @free() {
    if skipped.has(row) {
      expect amount_in(row).is_zero()
      continue
    }

    item = amount_in(row).divide_to_float(@diagonal_at(row))
    items.push(whole.units(item else panic("the item is finite")))
  }

  whole.nearest(whole.length(items), 1) else panic("the length is finite")
}

fn System.scaled_error(self, x: [F64]) -> F64 { @scaled_length(row => @error_at(row, x)) }

fn System.scaled_tolerance(self, x: [F64]) -> F64 {
  terms = @scaled_length(row => @terms_at(row, x))
  max(@options.relative_tolerance * @scaled_error(@at_rest()), 16.0 * F64.epsilon() * terms)
}

// Applies README.md's third test, with its tolerances and excuses all times `margin`.
fn System.is_balanced(self, x: [F64], margin: F64) -> Bool {
  (relative, at_rest) = (@options.relative_tolerance, @scaled_error(@at_rest()))
  grounds = @rows.map(row => rounded(sum(row.map(whole.units)), 1))
  sizes = List.filled_by(x.size, at => at).flat_map(row => {
    @rows[row].filter(value => value != 0.0).map(value => max(value.abs(), grounds[row]))
  })

  weakest = margin * (sizes.min() else return true)
  if @error(@at_rest()) <= 1_000.0 * at_rest * weakest { return true }

  known = max(at_rest, @fixed.map(given => given.value.abs()).max() else 0.0)
  errors = @free().filter_map(row => {
    diagonal = rounded(@diagonal_at(row), 3)
    terms = max(rounded(@terms_at(row, x), 3), diagonal * x[row].abs())
    known_force = known * diagonal
    for_rounding = (2.0 * F64.epsilon() * terms).clamp(1e-20 * known_force, 1e-8 * known_force)
    for_ground = grounds[row] * relative * at_rest
    error = @error_at(row, x)
    if rounded(error, 3).abs() > margin * max(for_rounding, for_ground) { error } else { none }
  })

  forces = List.filled_by(x.size, row => sum(List.filled_by(x.size, at => {
    product([@rows[row][at], x[at]]).sub(product([@rows[row][at], x[row]]))
  })))

  by_forces = margin * relative.sqrt() * rounded(whole.length(forces), 2)
  rounded(whole.length(errors), 3) <= 10.0 * max(by_forces, relative * at_rest * weakest)
}

fn rounded(number: Integer, factors: Int) -> F64 {
  whole.nearest(number, factors) else panic("it's finite")
}

fn System.at_rest(self) -> List<F64> {
  var x = List.filled(@rhs.size, 0.0)
  for given in @fixed { x[given.unknown] = given.value }
  for tie in @ties { x[tie.follower] = value_of(tie, tie.constant, x) }
  x
}

// A follower can only be placed to within an epsilon of this, since its leaders are rounded.
fn reach_of(tie: OwnedTie, x: [F64]) -> F64 {
  tie.leaders.sum(leader => (leader.weight * x[leader.unknown]).abs())
}

// Rounding `x` to floats can leave an error of about an epsilon of this.
fn System.largest_force(self, x: [F64]) -> F64 {
  var sizes = x.map(item => item.abs())
  for tie in @ties {
    sizes[tie.follower] = max(sizes[tie.follower], reach_of(tie, x))
  }

  forces = @free().map(unknown => @shares(unknown).sum(((row, weight)) => {
    List.filled_by(x.size, at => (weight * @rows[row][at] * sizes[at]).abs()).sum()
  }))

  forces.max() else panic("there's an error, so some unknown is free")
}

fn are_close(found: F64, expected: F64) -> Bool {
  (found - expected).abs() <= 4.0 * F64.epsilon() * expected.abs()
}

// Compares the squares of the difference and of what's allowed.
fn System.is_asymmetric(self, row: Int, column: Int) -> Bool {
  difference = product([@rows[row][column], 1.0]).sub(product([@rows[column][row], 1.0]))
  if difference.is_zero() { return false }

  tolerance = @options.symmetry_tolerance
  allowed = product([tolerance, tolerance, @rows[row][row], @rows[column][column]])
  difference.mul(difference).compare(allowed) > 0
}

fn System.expect_true_report(self, report: Report, x: [F64], guess: [F64]) {
  skipped = @skipped()
  for row in skipped { expect x[row].bits() == guess[row].bits() }
  for given in @fixed { expect x[given.unknown].bits() == given.value.bits() }
  for tie in @ties { expect x[tie.follower] == value_of(tie, tie.constant, x) }
  expect are_close(report.error, @error(x))
  expect are_close(report.tolerance, @options.relative_tolerance * @error(@at_rest()))
  expect are_close(report.scaled_error, @scaled_error(x))

  // A row's terms are added in floats.
  expect report.scaled_tolerance.is_near(@scaled_tolerance(x), 1e-14 * report.scaled_tolerance)
  for row in @free() {
    expect @diagonal_at(row).compare(product([0.0])) > 0 or skipped.has(row)
  }

  for row in @unfixed() {
    expect @rows[row][row] >= 0.0 and not @unfixed().any(column => @is_asymmetric(row, column))
  }
}

// Checks a direction, and returns its curvature.
fn System.curvature(self, found: Direction, v: [F64]) -> F64 {
  expect v[found.peak] == 1.0 and v.all(item => item.abs() <= 1.0)
  expect @fixed.all(given => v[given.unknown] == 0.0) and @unused().all(row => v[row] == 0.0)

  for tie in @ties {
    expect v[tie.follower].is_near(value_of(tie, 0.0, v), 2.0 * F64.epsilon() * reach_of(tie, v))
  }

  weights = @free().map(row => @diagonal_at(row).mul(product([v[row], v[row]])))
  var terms = List<Integer>()
  for row, values in @rows {
    for column, value in values {
      if value != 0.0 { terms.push(product([v[row], value, v[column]])) }
    }
  }

  expected = sum(terms).mul(product([1.0, 1.0])).divide_to_float(sum(weights))
    else panic("the diagonal is positive")

  // Products that underflow may each be off by 5e-324, in a sum that's divided by 1e-280 or more.
  expect are_close(found.curvature, expected) or found.curvature.is_near(expected, 1e-40)
  expected
}

// Returns the name of the problem.
fn System.judge(self, problem: Problem, vector: [F64], guess: [F64]) -> Text {
  match problem {
    :diagonal_not_positive(found) => {
      expect @unfixed().has(found.row) and found.value == @rows[found.row][found.row]
      expect found.value < 0.0 or (@free().has(found.row) and @diagonal_at(found.row).is_zero())
      expect not @skipped().has(found.row) or @rhs[found.row] != 0.0
      "diagonal_not_positive"
    }
    :not_symmetric(pair) => {
      expect @unfixed().has(pair.row) and @unfixed().has(pair.column)
      expect @is_asymmetric(pair.row, pair.column)
      "not_symmetric"
    }
    :indefinite(found) => {
      expect @curvature(found, vector) < -31.9 * F64.epsilon()
      "indefinite"
    }
    :singular(found) => {
      expect @curvature(found, vector).abs() <= 32.1 * F64.epsilon()
      "singular"
    }
    :stalled(report) | :out_of_iterations(report) => {
      @expect_true_report(report, vector, guess)
      expect report.error > report.tolerance
        or report.scaled_error > report.scaled_tolerance
        or not @is_balanced(vector, margin: 0.999)
      if problem is :out_of_iterations(_) { return "out_of_iterations" }

      // Rounding is blamed only for an error that's small enough to be its doing. The other two
      // tests already allow for it.
      expect report.error > report.tolerance
      expect report.error <= 16.0 * F64.epsilon() * @largest_force(vector)
      "stalled"
    }
    else => panic("the arguments are sound, and far from overflowing")
  }
}

// Solves a drawn system, checks the outcome, and returns its name.
fn checked_outcome(
  seed: Int,
  has_stiff_part: Bool = false,
  has_ties: Bool = false,
  has_blanks: Bool = false,
) -> Text {
  var rng = random.new(seed)
  var system = drawn_system(edit rng)
  if has_stiff_part { system.stiffen(edit rng) }
  if has_blanks { system.add_blanks(edit rng) }
  if has_ties { system.tie(edit rng) }
  system.options.skip_unused = has_blanks
  (sample, ties, size) = (dense(system.rows), borrowed(system.ties), system.rhs.size)
  guess = List.filled_by(size, _ => rng.normal())
  var x = copy guess, work = List.filled(least_work_size(size, ties), F64.nan())
  equations = Equations { matrix: sample.matrix(), rhs: system.rhs, fixed: system.fixed, ties }
  report = solve(equations, system.options, edit x, edit work) catch problem {
    expect x == guess
    return system.judge(problem, work[..size], guess)
  }

  system.expect_true_report(report, x, guess)
  expect report.error <= report.tolerance and report.scaled_error <= report.scaled_tolerance
  expect system.is_balanced(x, margin: 1.001)
  "solved"
}

test "whatever a solve says is true in whole numbers" (seed: u32) { _ = checked_outcome(seed) }

test "it's true with a penalty or a stiff spring too" (seed: u32) {
  _ = checked_outcome(seed, has_stiff_part: true)
}

test "it's true with ties too" (seed: u32, has_stiff_part: Bool) {
  set_time_limit(120s)

  _ = checked_outcome(seed, has_stiff_part, has_ties: true)
}

test "it's true with unused unknowns too" (seed: u32, has_ties: Bool) {
  set_time_limit(120s)

  _ = checked_outcome(seed, has_ties: has_ties, has_blanks: true)
}

// All that a solve gives back, to the bit.
data Ending { report: Report?, problem: Problem?, x: List<u64>, vector: List<u64> = [] }

fn System.ending_from(self, guess: [F64]) -> Ending {
  (sample, ties) = (dense(@rows), borrowed(@ties))
  var x = copy guess, work = List.filled(least_work_size(x.size, ties), F64.nan())
  equations = Equations { matrix: sample.matrix(), rhs: @rhs, fixed: @fixed, ties }
  report = solve(equations, @options, edit x, edit work) catch problem {
    has_vector = problem is :indefinite(_) | :singular(_) | :stalled(_) | :out_of_iterations(_)
    vector = bits_of(work[..if has_vector { x.size } else { 0 }])
    return Ending { report: none, problem, x: bits_of(x), vector }
  }

  Ending { report, problem: none, x: bits_of(x) }
}

// So if there are none, the option changes nothing.
test "skipping unused unknowns gives the bits that fixing them at their guesses does" (
  seed: u32,
  has_ties: Bool,
  has_blanks: Bool,
) {
  var rng = random.new(seed)
  var system = drawn_system(edit rng)
  if has_blanks { system.add_blanks(edit rng) }
  if has_ties { system.tie(edit rng) }
  if rng.below(8) == 0 {
    system.rhs.fill(0.0)
    for edit given in system.fixed { given.value = 0.0 }
  }

  // A fixed unknown's load and column aren't looked at.
  unused = system.unused()
  for at in unused {
    system.rhs[at] = 0.0
    for row in system.unfixed() { system.rows[row][at] = 0.0 }
  }

  scale = F64(rng.below(2))
  guess = List.filled_by(system.rhs.size, _ => scale * rng.normal())
  supports = unused.map(unknown => Fixed { unknown, value: guess[unknown] })
  expected = System { ..system, fixed: system.fixed + supports }.ending_from(guess)
  system.options.skip_unused = true
  expect system.ending_from(guess) == expected
}

test "a leader's error is exact, though it's far less than the forces on its followers" {
  expect checked_outcome(8_388_608, has_ties: true) == "solved"
}

test "a loose model in tiny units is singular, though its last direction is huge" {
  expect checked_outcome(3_127_648_874) == "singular"
}

test "rounding stalls a follower that's far smaller than its leader" {
  expect checked_outcome(2_529_798_016, has_stiff_part: true, has_ties: true) == "stalled"
}

test "rounding is excused in a leader whose follower a penalty holds near 0" {
  expect checked_outcome(3_772_076_806, has_stiff_part: true, has_ties: true) == "solved"
}

test "a curvature in tiny units is true, though some of its products underflow" {
  expect checked_outcome(1_766_318_432, has_stiff_part: true) == "singular"
}

test "the drawn systems end in all seven ways" {
  set_time_limit(120s)

  (has_ties, has_blanks) = each((false, false), (true, false), (false, true))
  outcomes =
    List.filled_by(150, seed => checked_outcome(seed, has_ties: has_ties, has_blanks: has_blanks))
  expect Set.of(outcomes).size == 7
}
