import math
import random

const huge = F64.max_value()

expect total([]) == 0.0
expect total([1e100, 1.0, -1e100]) == 1.0
expect total([1e100, 1.0, 1e-100, -1e100, -1.0]) == 1e-100
expect total([huge, huge, -huge]) == huge
expect total([huge, huge]) == F64.infinity()

test "a total is std's exact sum, however far apart its terms are in size" (seed: u32) {
  var rng = random.new(seed)
  for spread in [1, 30, 60, 1_000] {
    terms = List.filled_by(rng.below(12), _ => rng.normal().ldexp(rng.between(-spread, spread)))
    expect total(terms) == math.exact_sum(terms)
  }
}

test "a triple product keeps the bits that floats would drop" {
  // (1 + e)^3 is 1 + 3e + 3e^2 + e^3.
  e = F64.epsilon()
  var sum = math.ExactSum.new()
  add_triple_product(edit sum, 1.0 + e, 1.0 + e, 1.0 + e)
  sum.add_all([-1.0, -3.0 * e, -3.0 * e * e])
  expect sum.value() == e * e * e
}

test "a shortfall is exact, however nearly it cancels and whatever its scale" (seed: u32) {
  var rng = random.new(seed)
  for (scale, spread) in [(0, 1), (0, 40), (0, 400), (-500, 30), (-535, 3), (505, 5)] {
    size = rng.below([12, 90][rng.below(2)])
    coefficients =
      List.filled_by(size, _ => rng.normal().ldexp(scale + rng.between(-spread, spread)))
    x = List.filled_by(size, _ => F64(rng.below(4)) * rng.normal().ldexp(scale))
    columns = List.filled_by(size, at => i32(at))
    nearest = math.exact_dot(coefficients, x)
    for target in [0.0, nearest, nearest * (1.0 + 1e-9)] {
      expected = -math.exact_dot(coefficients + [-1.0], x + [target])
      found = shortfall(target, coefficients, columns, x)
      expect found == expected or not target.is_finite() and not found.is_finite()
    }
  }
}

// Three floats are needed to hold this sum on the way.
expect shortfall(1e100, [1.0, 1e-100, 1e100, -1.0], [0, 0, 0, 0], [1.0]) == -1e-100
