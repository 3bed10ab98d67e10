import math
import random
import ./whole

const huge = F64.max_value()

expect total([]) == 0.0
expect total([1e100, 1.0, -1e100]) == 1.0
expect total([1e100, 1.0, 1e-100, -1e100, -1.0]) == 1e-100
expect total([huge, huge, -huge]) == huge
expect total([huge, huge]) == F64.infinity()

test "a total is std's exact sum, however far apart its terms are in size" (seed: u32) {
  var rng = random.new(seed)
  for spread in [1, 30, 60, 1_000] {
    terms = List.filled_by(rng.below(12), _ => rng.normal().ldexp(rng.between(-spread, spread)))
    expect total(terms) == math.exact_sum(terms)
  }
}

test "a triple product keeps the bits that floats would drop" {
  // (1 + e)^3 is 1 + 3e + 3e^2 + e^3.
  e = F64.epsilon()
  var sum = math.ExactSum.new()
  add_triple_product(edit sum, 1.0 + e, 1.0 + e, 1.0 + e)
  sum.add_all([-1.0, -3.0 * e, -3.0 * e * e])
  expect sum.value() == e * e * e
}

test "a shortfall is exact, however nearly it cancels and whatever its scale" (seed: u32) {
  var rng = random.new(seed)
  for (scale, spread) in [(0, 1), (0, 40), (0, 400), (-500, 30), (-535, 3), (505, 5)] {
    size = rng.below([12, 90][rng.below(2)])
    coefficients =
      List.filled_by(size, _ => rng.normal().ldexp(scale + rng.between(-spread, spread)))
    x = List.filled_by(size, _ => F64(rng.below(4)) * rng.normal().ldexp(scale))
    columns = List.filled_by(size, at => i32(at))
    nearest = math.exact_dot(coefficients, x)
    for target in [0.0, nearest, nearest * (1.0 + 1e-9)] {
      expected = -math.exact_dot(coefficients + [-1.0], x + [target])
      found = shortfall(target, coefficients, columns, x)
      expect found == expected or not target.is_finite() and not found.is_finite()
    }
  }
}

// Three floats are needed to hold this sum on the way.
expect shortfall(1e100, [1.0, 1e-100, 1e100, -1.0], [0, 0, 0, 0], [1.0]) == -1e-100

test "a total is the nearest float to the sum of whole numbers" (seed: u32) {
  var rng = random.new(seed)
  for (low, high) in [(0, 1), (-60, 60), (-1074, -1000), (1018, 1023)] {
    terms = List.filled_by(rng.below(12), _ => whole.drawn(edit rng, low, high))
    found = total(terms)
    expected = whole.nearest(whole.sum(terms.map(term => whole.units(term))), 1)
    expect expected == if found.is_finite() { found } else { none }
  }
}

test "a shortfall is the nearest float to that of whole numbers, with columns in any order" (
  seed: u32,
) {
  var rng = random.new(seed)
  (size, spread) = (rng.below(10 * lanes), [0, 30, 300][rng.below(3)])
  coefficients = List.filled_by(size, _ => whole.drawn(edit rng, -spread, spread))
  x = List.filled_by(50, _ => F64(rng.below(3)) * whole.drawn(edit rng, -spread, spread))
  columns = List.filled_by(size, _ => i32(rng.below(50)))
  for target in [rng.normal(), -shortfall(0.0, coefficients, columns, x)] {
    expect whole.nearest(whole.shortfall(target, coefficients, columns, x), 2)
      == shortfall(target, coefficients, columns, x)
  }
}

test "each coefficient counts once, wherever it is in a row of any length" {
  size = each(1..8 * lanes)
  coefficients = List.filled_by(size, k => F64(k + 1))
  columns = List.filled_by(size, k => i32(size - 1 - k))
  for k, column in columns {
    var x = List.filled(size, 0.0)
    expect shortfall(0.5, coefficients, columns, x) == 0.5
    x[column] = -1.0
    expect shortfall(0.5, coefficients, columns, x) == 0.5 + coefficients[k]
  }
}

// The sum is halfway between two floats but for a speck, which is far too small for two or three
// floats to keep beside the terms that cancel. So a quick sum has to notice its doubt.
test "a speck decides a tie, in a short row or a long one" (seed: u32) {
  var rng = random.new(seed)
  for _ in 0..20 {
    speck = whole.drawn(edit rng, -260, -60)
    large = List.filled_by(rng.below(4 * lanes), _ => whole.drawn(edit rng, -130, 60))
    var terms = large + large.map(term => -term) + [F64.epsilon() / 2.0, speck]
    rng.shuffle(edit terms)
    expect shortfall(1.0, terms, List.filled(terms.size, i32(0)), [-1.0])
      == if speck > 0.0 { 1.0 + F64.epsilon() } else { 1.0 }
  }
}

test "an item that isn't finite never gives a finite shortfall" {
  size = each(3, 4 * lanes, 4 * lanes + 1)
  var x = List.filled(size, each(0.0, 1.0))
  x[each(0, size - 2, size - 1)] = each(F64.nan(), F64.infinity())
  coefficients = List.filled(size, each(0.0, 1.0))
  expect not shortfall(1.0, coefficients, List.filled_by(size, k => i32(k)), x).is_finite()
}

fn expect_nearest(first: F64, products: [(F64, F64)]) {
  var sum = FineSum.of(first)
  for (a, b) in products { sum.add_product(a, b) }
  terms = products.map(((a, b)) => whole.product([a, b])) + [whole.product([first, 1.0])]
  expect sum.value() == whole.nearest(whole.sum(terms), 2)
}

test "a fine sum is rounded once, however small its products" (seed: u32) {
  var rng = random.new(seed)
  for (low, high) in [(-2, 2), (-540, -533), (-530, -505), (-490, -475), (-1074, 100)] {
    products = List.filled_by(rng.below(6), _ => {
      (whole.drawn(edit rng, low, high), whole.drawn(edit rng, low, high))
    })

    canceling = -products.sum(((a, b)) => a * b)
    for first in [0.0, canceling] { expect_nearest(first, products) }
  }
}

test "a product that's too small for a float decides between two that are equally near" {
  (unit, sign) = (F64(1).ldexp(each(-1074, -1073, -1000, -52, 900)), each(1.0, -1.0))
  first = unit * each(0.0, 1.0, F64(1 << 52), F64((1 << 52) + 1), F64((1 << 53) - 1))
  nudge = each(0.0, 1e-200, -1e-200)
  expect_nearest(sign * first, [(sign * unit, 0.5), (nudge, 1e-200)])
}
