import math
import random
import ./aggregation
import ./packed { Packed }
import ./samples { Sample, net }
import ./transfer
import ./weights as weighing

// A level's weights, and the matrix P that they stand for, with a row of zeros for a fixed unknown.
data Interpolation { inverses: List<F64>, weights: List<F64>, size: Int, dense: List<List<F64>> }

fn interpolation<width>(sample: Sample, inverses: [F64]) -> Interpolation {
  count = inverses.size / width
  var aggregates = List.filled(count, F64.nan()), scratch = copy aggregates
  var weights = List.filled(words_per_node(width) * count, F64.nan())
  size = width * aggregation.aggregate<width>(
    sample.matrix(),
    inverses,
    :along_grain,
    edit aggregates,
    edit scratch,
  )
  weighing.find<width>(sample.matrix(), inverses, aggregates, edit weights)
  dense = List.filled_by(inverses.size, row => {
    var items = List.filled(size, 0.0)
    each_weight<width>(weights, row / width, (aggregate, weight) => {
      if inverses[row] != 0.0 { items[width * aggregate + row % width] = weight }
    })

    items
  })

  Interpolation { inverses, weights, size, dense }
}

fn Interpolation.times(self, coarse: [F64]) -> List<F64> {
  @dense.map(row => math.dot(row, coarse))
}

fn Interpolation.transposed_times(self, fine: [F64]) -> List<F64> {
  List.filled_by(@size, column => math.dot(@dense.map(row => row[column]), fine))
}

fn are_near(found: [F64], expected: [F64]) -> Bool {
  found.size == expected.size
    and List.filled_by(found.size, at => at).all(at => (found[at] - expected[at]).abs() < 1e-9)
}

// Checks both transfers and the coarse matrix, by what they do to a random vector.
fn expect_as_dense<width>(edit rng: random.Rng, side: Int) {
  sample = net(side, width, grain: [1.0, 30.0][rng.below(2)])
  inverses = sample.inverses().map(inverse => if rng.below(8) == 0 { 0.0 } else { inverse })
  p = interpolation<width>(sample, inverses)
  coarse = List.filled_by(p.size, _ => rng.normal())

  var fine = List.filled(inverses.size, 0.0)
  transfer.interpolate<width>(p.weights, inverses, coarse, edit fine)
  expect are_near(fine, p.times(coarse))

  forces = List.filled_by(fine.size, row => {
    if inverses[row] == 0.0 { 0.0 } else { nodes.product<1>(sample.matrix(), row, fine)[0] }
  })

  var scratch = List.filled(3 * fine.size, F64.nan()), restricted = List.filled(p.size, F64.nan())
  windows = transfer.plan<width>(p.weights, fine.size / width)
  transfer.restrict<width>(p.weights, windows, forces, edit restricted, edit scratch[..fine.size])
  expect are_near(restricted, p.transposed_times(forces))

  var starts = List.filled(p.size + 1, F64.nan()), room = List.filled(20 * fine.size, F64.nan())
  count = multiply<width>(
    sample.matrix(),
    inverses,
    p.weights,
    edit starts,
    edit room,
    edit scratch,
  ) else panic("there's room")
  packed = Packed.of(starts, room[..count])
  expect are_near(
    List.filled_by(p.size, row => nodes.product<width>(packed, row / width, coarse)[row % width]),
    restricted,
  )

  expect multiply<width>(
    sample.matrix(),
    inverses,
    p.weights,
    edit starts,
    edit room[..count - 1],
    edit scratch,
  ) is none
}

test "the transfers and the coarse matrix agree with dense arithmetic" (seed: u32) {
  var rng = random.new(seed)
  expect_as_dense<1>(edit rng, 11)
  expect_as_dense<2>(edit rng, 5)
  expect_as_dense<3>(edit rng, 5)
}

test "they still do when threads share them" {
  var rng = random.new(1)
  expect_as_dense<1>(edit rng, 47)
}
