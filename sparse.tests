// Assembles and solves generated systems, and judges each outcome by plain dense arithmetic.

import math
import random
import ./src/assembly { assemble }
import ./src/equations { Equations, Fixed }
import ./src/matrix { Matrix }
import ./src/problem { Problem, Report }
import ./src/solver { Options, solve, work_per_unknown }

data Spring { one: Int, other: Int, stiffness: F64 }

// Nodes that are joined by springs, with a load on each.
data Network { springs: List<Spring>, loads: List<F64>, fixed: List<Fixed> }

// Each node is joined to an earlier one, so fixing any node holds them all.
fn connected_network(edit rng: random.Rng) -> Network {
  size = rng.between(2, 12)
  var springs = List<Spring>()
  for one in 1..size {
    for _ in 0..rng.between(1, 3) {
      springs.push(Spring { one, other: rng.below(one), stiffness: 0.1 + 10.0 * rng.float() })
    }
  }

  nodes = rng.sample(List.filled_by(size, node => node), rng.between(1, 2))
  fixed = nodes.map(unknown => Fixed { unknown, value: rng.normal() })
  Network { springs, loads: List.filled_by(size, _ => rng.normal()), fixed }
}

fn Spring.entries(self) -> List<(Int, Int, F64)> {
  [
    (@one, @one, @stiffness),
    (@one, @other, -@stiffness),
    (@other, @one, -@stiffness),
    (@other, @other, @stiffness),
  ]
}

data Outcome { report: Report?, problem: Problem?, guess: List<F64>, x: List<F64>, work: List<F64> }

fn Network.solve(self, edit rng: random.Rng) -> Outcome {
  size = @loads.size
  var entries = @springs.flat_map(spring => spring.entries())
  rng.shuffle(edit entries)
  var rows = entries.map(entry => i32(entry.0)), columns = entries.map(entry => i32(entry.1))
  var values = entries.map(entry => entry.2), row_starts = List.filled(size + 1, 0)
  _ = assemble(edit rows, edit columns, edit values, edit row_starts)

  equations = Equations {
    matrix: Matrix { row_starts, columns, values },
    rhs: @loads,
    fixed: @fixed,
  }

  guess = List.filled_by(size, _ => rng.normal())
  var x = copy guess, work = List.filled(work_per_unknown * size, F64.nan())

  // Symmetric entries have to give an exactly symmetric matrix, in any order.
  options = Options { relative_tolerance: 1e-11, symmetry_tolerance: 0.0 }
  report = solve(equations, options, edit x, edit work) catch problem {
    return Outcome { report: none, problem, guess, x, work }
  }

  Outcome { report, problem: none, guess, x, work }
}

// Returns the dense equations, each followed by its right side. A fixed unknown's is `x = value`.
fn Network.dense_equations(self) -> List<List<F64>> {
  size = @loads.size
  var rows = @loads.map(load => List.filled(size, 0.0) + [load])
  for (row, column, value) in @springs.flat_map(spring => spring.entries()) {
    rows[row][column] += value
  }

  for given in @fixed {
    rows[given.unknown] =
      List.filled_by(size, at => if at == given.unknown { 1.0 } else { 0.0 }) + [given.value]
  }

  rows
}

// Gauss-Jordan elimination. A held network's pivots are all positive.
fn eliminate(take rows: List<List<F64>>) -> List<F64> {
  size = rows.size
  for pivot in 0..size {
    for row in 0..size {
      if row == pivot { continue }
      factor = rows[row][pivot] / rows[pivot][pivot]
      for column in 0..=size { rows[row][column] -= factor * rows[pivot][column] }
    }
  }

  List.filled_by(size, row => rows[row][size] / rows[row][row])
}

// Returns v' A v, which is twice the energy that the motion v stores in the springs.
fn Network.energy(self, motion: [F64]) -> F64 {
  @springs.sum(spring => spring.stiffness * (motion[spring.one] - motion[spring.other]).powi(2))
}

test "a held network is solved as elimination solves it" (seed: u32) {
  var rng = random.new(seed)
  network = connected_network(edit rng)
  outcome = network.solve(edit rng)
  report = outcome.report else panic("a held network can be solved")

  rows = network.dense_equations()
  for at, expected in eliminate(rows) { expect outcome.x[at].is_near(expected, 1e-6) }
  for given in network.fixed { expect outcome.x[given.unknown].bits() == given.value.bits() }

  errors = rows.map(row => math.exact_dot(row, outcome.x + [-1.0]))
  expect math.dot(errors, errors).sqrt().is_near(report.error, 1e-12)
  expect report.error <= report.tolerance
}

test "a loose network is singular, and the evidence is that it slides" (seed: u32) {
  var rng = random.new(seed)
  held = connected_network(edit rng)
  network = Network { ..held, loads: held.loads.map(load => 1.0 + load.abs()), fixed: [] }
  outcome = network.solve(edit rng)
  expect outcome.problem is :singular(_) and outcome.x == outcome.guess
  expect outcome.work[..outcome.x.size].all(motion => motion.is_near(1.0, 1e-4))
}

test "with a negative spring, a solve gives a true solution or true evidence" (seed: u32) {
  var rng = random.new(seed)
  var network = connected_network(edit rng)
  network.springs[rng.below(network.springs.size)].stiffness *= -1.0
  outcome = network.solve(edit rng)
  rows = network.dense_equations()
  if outcome.report is some(report) {
    expect rows.all(
      row => math.exact_dot(row, outcome.x + [-1.0]).abs() <= report.tolerance + 1e-12
    )
    return
  }

  expect outcome.x == outcome.guess
  match outcome.problem {
    :diagonal_not_positive(diagonal) => expect rows[diagonal.row][diagonal.row] <= 0.0
    :indefinite(_) => {
      expect network.energy(outcome.work) < 0.0
      expect network.fixed.all(given => outcome.work[given.unknown] == 0.0)
    }
    else => panic("the failure isn't evidence")
  }
}
