// Sums that are rounded only once, so that cancellation and the order of the terms don't matter.

import math

// Returns `a + b` as it's rounded, and exactly what the rounding lost (Knuth's two-sum). The second
// isn't finite if anything overflows.
inline fn two_sum(a: F64, b: F64) -> (F64, F64) {
  sum = a + b
  from_b = sum - a
  (sum, (a - (sum - from_b)) + (b - from_b))
}

// Returns the exact sum of the terms, rounded to the nearest F64.
pub fn total(terms: [F64]) -> F64 {
  tested claim if terms.all(term => term.is_finite()) { result == math.exact_sum(terms) }

  // Two floats nearly always hold the sum exactly, and they're far quicker than std's wide sum.
  var high = 0.0, low = 0.0
  for term in terms {
    (new_high, carry) = two_sum(high, term)
    (new_low, lost) = two_sum(low, carry)
    if lost != 0.0 { return math.exact_sum(terms) }
    (high, low) = (new_high, new_low)
  }

  high + low
}

// Returns `target` less the sum of `coefficients[k] * x[columns[k]]`, rounded to the nearest F64.
pub fn shortfall(target: F64, coefficients: [F64], columns: [i32], x: [F64]) -> F64 {
  require columns.size == coefficients.size

  var sum = math.ExactSum.new()
  sum.add(target)
  for k, coefficient in coefficients { sum.add_product(-coefficient, x[columns[k]]) }
  sum.value()
}

// Adds `a * b * c` to `sum`. It's exact unless `a * b` overflows or underflows.
pub fn add_triple_product(edit sum: math.ExactSum, a: F64, b: F64, c: F64) {
  rounded = a * b
  sum.add_product(rounded, c)
  sum.add_product(a.mul_add(b, -rounded), c)
}
