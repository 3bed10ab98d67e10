import random
import ./nodes
import ./samples { Sample, chain, dense, net }

// A plane solid of 5 by 5 square elements, node by node. Their stiffnesses are drawn from 1 to
// `1 + spread`.
fn plate(edit rng: random.Rng, spread: F64) -> List<List<F64>> {
  var rows = List.filled(72, List.filled(72, 0.0))
  for square in 0..25 {
    stiffness = 1.0 + spread * rng.float()
    unknowns = [0, 1, 2, 3, 12, 13, 14, 15].map(offset => 2 * (square + square / 5) + offset)
    for one, row in unknowns {
      for other, column in unknowns {
        rows[row][column] += stiffness * element_coefficient(one, other)
      }
    }
  }

  rows
}

// An element's unknown has its direction in bit 0, and its corner's y and x in bits 1 and 2.
fn element_coefficient(one: Int, other: Int) -> F64 {
  (a, b, i, j) = (one / 2, other / 2, one % 2, other % 2)
  along = if i == j { slopes(a, 0, b, 0) + slopes(a, 1, b, 1) } else { 0.0 }
  1.5 * slopes(a, i, b, j) + slopes(a, j, b, i) + along
}

// Integrates corner a's slope along axis i times corner b's along axis j.
fn slopes(a: Int, i: Int, b: Int, j: Int) -> F64 {
  sign = if (a >> (1 - i)) % 2 == (b >> (1 - j)) % 2 { 1.0 } else { -1.0 }
  sign / if i != j { 4.0 } else if (a >> i) % 2 == (b >> i) % 2 { 3.0 } else { 6.0 }
}

// Lists the unknowns in this order, and stores each link's zeros too if it `keeps_zeros`.
fn numbered(rows: [List<F64>], order: [Int], keeps_zeros: Bool = true) -> Sample {
  var sample = Sample {}
  for row in order {
    for at, column in order {
      (dx, dy) = (row / 12 - column / 12, row / 2 % 6 - column / 2 % 6)
      if rows[row][column] != 0.0 or (keeps_zeros and dx.abs() <= 1 and dy.abs() <= 1) {
        sample.columns.push(i32(at))
        sample.values.push(rows[row][column])
      }
    }

    sample.row_starts.push(sample.columns.size)
  }

  sample
}

fn Sample.is_mixed(self, fixed_count: Int = 0) -> Bool {
  are_mixed(@matrix(), @inverses(fixed_count), nodes.width_of(@matrix()))
}

const by_node: List<Int> = List.filled_by(72, at => at)
const by_component: List<Int> = List.filled_by(72, at => at % 36 * 2 + at / 36)

test "a solid's directions are mixed unless each node has them side by side, in one order" (
  seed: u32,
) {
  var rng = random.new(seed), shuffled = copy by_node
  rng.shuffle(edit shuffled)
  turned = by_node.map(at => at ^ (at / 2 % 2))
  rows = plate(edit rng, 3.0)
  expect not numbered(rows, by_node).is_mixed()
  for order in [by_component, by_node[1..], shuffled, turned] {
    expect numbered(rows, order).is_mixed()
  }
}

test "a regular solid is noticed without its zeros, in any units" {
  var rng = random.new(1)
  var sample = numbered(plate(edit rng, 0.0), each(by_node, by_component), keeps_zeros: false)
  unit = each(1e-300, 1.0, 1e300)
  for edit value in sample.values { value *= unit }
  expect sample.is_mixed()
}

test "fixed unknowns don't count, however many they are" {
  var rng = random.new(1)
  sample = numbered(plate(edit rng, 3.0), by_component)
  expect sample.is_mixed(fixed_count: 40) and not sample.is_mixed(fixed_count: 72)
}

expect not chain(50).is_mixed()
expect not net(7, grain: 40.0).is_mixed()
expect not net(7, width: 3).is_mixed()

test "no tree of springs is taken for a solid, whatever its shape" (seed: u32) {
  var rng = random.new(seed)
  size = rng.between(4, 30)
  var rows = List.filled(size, List.filled(size, 0.0))
  for one in 1..size {
    other = rng.below([1, min(one, 3), one][rng.below(3)])
    stiffness = [1.0, 1.0, 0.1 + rng.float()][rng.below(3)]
    for (row, column) in [(one, other), (other, one)] {
      rows[row][row] += stiffness
      rows[row][column] -= stiffness
    }
  }

  expect not dense(rows).is_mixed()
}

test "a row that's too long to tally is passed over" {
  size = max_degree + 1
  var sample = Sample { row_starts: List.filled(size + 1, size) }
  sample.row_starts[0] = 0
  sample.columns = List.filled_by(size, column => i32(column))
  sample.values = List.filled_by(size, column => 1.0 / F64(column + 1))
  expect not are_mixed(sample.matrix(), [1.0] + List.filled(size - 1, 0.0), 1)
}

test "no coefficient is too large or small to look at" (values: [F64; 3]) {
  finite = values.map(value => if value.is_finite() { value } else { 1.0 })
  (one, two, three) = (finite[0], finite[1], finite[2])
  diagonal = max(one.abs(), 5e-324)
  _ = dense([[diagonal, two, three], [two, diagonal, two], [three, two, diagonal]]).is_mixed()
}
