import math
import random

const huge = F64.max_value()

expect total([]) == 0.0
expect total([1e100, 1.0, -1e100]) == 1.0
expect total([1e100, 1.0, 1e-100, -1e100, -1.0]) == 1e-100
expect total([huge, huge, -huge]) == huge
expect total([huge, huge]) == F64.infinity()

test "a total is std's exact sum, however far apart its terms are in size" (seed: u32) {
  var rng = random.new(seed)
  for spread in [1, 30, 60, 1_000] {
    terms = List.filled_by(rng.below(12), _ => rng.normal().ldexp(rng.between(-spread, spread)))
    expect total(terms) == math.exact_sum(terms)
  }
}

test "a triple product keeps the bits that floats would drop" {
  // (1 + e)^3 is 1 + 3e + 3e^2 + e^3.
  e = F64.epsilon()
  var sum = math.ExactSum.new()
  add_triple_product(edit sum, 1.0 + e, 1.0 + e, 1.0 + e)
  sum.add_all([-1.0, -3.0 * e, -3.0 * e * e])
  expect sum.value() == e * e * e
}
