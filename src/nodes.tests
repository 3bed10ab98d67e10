import random
import ./samples { Sample, dense }

// A matrix whose links are squares of `width`, with small whole numbers that add up exactly.
fn linked(edit rng: random.Rng, width: Int, nodes: Int) -> List<List<F64>> {
  is_linked = List.filled_by(nodes * nodes, at => at % (nodes + 1) == 0 or rng.below(3) == 0)
  List.filled_by(width * nodes, row => {
    List.filled_by(width * nodes, column => {
      if is_linked[row / width * nodes + column / width] { F64(rng.between(1, 9)) } else { 0.0 }
    })
  })
}

fn expect_products<width>(rows: [List<F64>], x: [F64]) {
  sample = dense(rows)
  for row, coefficients in rows {
    var expected = 0.0
    for column, value in coefficients { expected += value * x[column] }
    expect product<width>(sample.matrix(), row / width, x)[row % width] == expected
  }
}

test "a node's product is that of its rows" (seed: u32) {
  var rng = random.new(seed)
  x = List.filled_by(30, _ => F64(rng.between(-9, 9)))
  expect_products<1>(linked(edit rng, 1, 30), x)
  expect_products<2>(linked(edit rng, 2, 15), x)
  expect_products<3>(linked(edit rng, 3, 10), x)
}

test "the width is found, and one coefficient more or less undoes it" (seed: u32) {
  var rng = random.new(seed)
  width = rng.between(2, 3)
  var rows = linked(edit rng, width, 7)
  expect width_of(dense(rows).matrix()) == width

  edit value = rows[rng.below(7 * width)][rng.below(7 * width)]
  value = if value == 0.0 { 1.0 } else { 0.0 }
  expect width_of(dense(rows).matrix()) == 1
}

test "rows that agree aren't a node if their columns aren't whole nodes" {
  row: List<F64> = each([0.0, 1.0, 1.0, 0.0].list(), [1.0, 0.0, 0.0, 1.0], [1.0, 1.0, 1.0, 0.0])
  expect width_of(dense([row, row, row, row]).matrix()) == 1
  expect width_of(Sample {}.matrix()) == 1
}

test "a node may have any pattern if all of its coefficients are 0, and only then" {
  var sample = Sample {
    row_starts: [0, 1, 2, 4, 6],
    columns: [0, 1, 2, 3, 2, 3],
    values: [0.0, -0.0, 2.0, 1.0, 1.0, 2.0],
  }

  expect width_of(sample.matrix()) == 2
  sample.values[each(0, 1)] = 1.0
  expect width_of(sample.matrix()) == 1
}
