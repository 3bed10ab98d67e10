import math
import random
import ./levels { Hierarchy }
import ./samples { Sample, net }

data Cycle { inverses: List<F64>, hierarchy: Hierarchy, memory: List<F64> }

fn Cycle.of<width>(sample: Sample, fixed_count: Int, room_per_unknown: F64 = 9.0) -> Cycle {
  inverses = sample.inverses(fixed_count)
  var memory = List.filled((room_per_unknown * F64(inverses.size)).to_int_clamped(), F64.nan())
  var scratch = List.filled(3 * inverses.size, F64.nan())
  hierarchy = levels.build<width>(sample.matrix(), inverses, edit memory, edit scratch)
  Cycle { inverses, hierarchy, memory }
}

// Returns the coarse correction for a residual.
fn Cycle.apply<width>(edit self, residual: [F64]) -> List<F64> {
  var correction = List.filled(residual.size, 0.0), scratch = List.filled(residual.size, F64.nan())
  level = @hierarchy.levels().first() else return correction
  cycle<width>(@hierarchy.levels(), @hierarchy.is_factored, residual, edit @memory, edit scratch)
  transfer.interpolate<width>(
    level.weights(@memory),
    @inverses,
    solution_in(@memory, level),
    edit correction,
  )
  correction
}

fn expect_recovers<width>(side: Int) {
  sample = net(side, width)
  var built = Cycle.of<width>(sample, width * side)
  expect built.hierarchy.levels().size >= 2 and built.hierarchy.is_factored

  slope =
    List.filled_by(built.inverses.size, row => (1.5 * F64(row / width / side) / F64(side)).sin())
  forces = List.filled_by(slope.size, row => {
    if built.inverses[row] == 0.0 { 0.0 } else { nodes.product<1>(sample.matrix(), row, slope)[0] }
  })

  found = built.apply<width>(forces)
  expect 0.6 < math.dot(found, forces) / math.dot(slope, forces) <= 1.0
}

test "one cycle finds most of a smooth solution" {
  expect_recovers<1>(30)
  expect_recovers<3>(20)
}

fn expect_safe<width>(edit rng: random.Rng) {
  // It may be loose or indefinite, and there may be room for only some levels.
  var sample = net(rng.between(4, 16), width, grain: [1.0, 50.0, -0.3][rng.below(3)])
  var built = Cycle.of<width>(sample, rng.below(9), 12.0 * rng.float())
  free = built.inverses.map(inverse => F64(Int(inverse != 0.0)))
  (one, other) = (free.map(flag => flag * rng.normal()), free.map(flag => flag * rng.normal()))
  (from_one, from_other) = (built.apply<width>(one), built.apply<width>(other))
  (own, others) = (math.dot(one, from_one), math.dot(other, from_other))
  expect own >= 0.0 and others >= 0.0
  expect (math.dot(one, from_other) - math.dot(other, from_one)).abs() <= 1e-6 * (own + others)
  for row, flag in free { expect flag == 1.0 or from_one[row] == 0.0 }
}

test "a cycle is symmetric, never negative, and leaves fixed unknowns alone" (seed: u32) {
  var rng = random.new(seed)
  expect_safe<1>(edit rng)
  expect_safe<2>(edit rng)
}
