// Sums that are rounded only once, so that cancellation and the order of the terms don't matter.

import math

// Returns `a + b` as it's rounded, and exactly what the rounding lost (Knuth's two-sum). The second
// isn't finite if anything overflows.
inline fn two_sum(a: F64, b: F64) -> (F64, F64) {
  sum = a + b
  from_b = sum - a
  (sum, (a - (sum - from_b)) + (b - from_b))
}

// A running sum in two floats. They nearly always hold it exactly, and they're far quicker than
// std's wide sum.
pub data PairSum { high: F64 = 0.0, low: F64 = 0.0 }

// Returns what was lost in adding the term, so the sum is exact as long as that's always 0.
pub inline fn PairSum.add(edit self, term: F64) -> F64 {
  (high, carry) = two_sum(@high, term)
  (low, lost) = two_sum(@low, carry)
  (@high, @low) = (high, low)
  lost
}

pub inline fn PairSum.value(self) -> F64 { @high + @low }

// The pair after one more term, and what was lost. It's for claims, which can't call `add`.
pub fn PairSum.plus(self, term: F64) -> (PairSum, F64) {
  var sum = copy self
  lost = sum.add(term)
  (sum, lost)
}

pub spec fn pair_sum(terms: [F64]) -> PairSum {
  last = terms.last() else return PairSum {}
  pair_sum(terms[..terms.size - 1]).plus(last).0
}

// Nothing is lost in adding the terms to a pair.
pub spec fn fit_in_pair(terms: [F64]) -> Bool {
  last = terms.last() else return true
  earlier = terms[..terms.size - 1]
  fit_in_pair(earlier) and pair_sum(earlier).plus(last).1 == 0.0
}

// The value comes from a pair that lost nothing of the terms, or from std's exact sum of them.
pub spec fn is_total(value: F64, terms: [F64]) -> Bool {
  opaque

  (fit_in_pair(terms) and identical(value, pair_sum(terms).value()))
    or (terms.size <= 1 << 48 and identical(value, math.exact_sum(terms)))
}

// Returns the exact sum of the terms, rounded to the nearest F64.
pub fn total(terms: [F64]) -> F64 {
  claim is_total(result, terms)
  tested claim result.is_nan() or result == math.exact_sum(terms)
  tested claim result.is_nan() == math.exact_sum(terms).is_nan()

  var sum = PairSum {}
  for at, term in terms {
    invariant fit_in_pair(terms[..at]) and identical(sum, pair_sum(terms[..at]))

    if sum.add(term) != 0.0 { return math.exact_sum(terms) }
  }

  sum.value()
}

// Returns `target` less the sum of `coefficients[k] * x[columns[k]]`, rounded to the nearest F64.
// As in std's exact sum, a product under 1e-291 may first lose up to the smallest float.
pub simd fn shortfall(target: F64, coefficients: [F64], columns: [i32], x: [F64]) -> F64 {
  require columns.size == coefficients.size
  tested claim if result.is_finite() {
    result == -math.exact_dot(coefficients + [-1.0], columns.map(column => x[column]) + [target])
      or coefficients.any(coefficient => not coefficient.is_finite())
  }

  if coefficients.size >= 4 * lanes { return long_shortfall(target, coefficients, columns, x) }

  // `high` is the plain sum, and `low` adds up all that its roundings lose.
  var high = target, low = 0.0, low_magnitude = 0.0
  for k, coefficient in coefficients {
    item = x[columns[k]]
    if item == 0.0 { continue }

    product = -coefficient * item
    product_lost = (-coefficient).mul_add(item, -product)
    (new_high, sum_lost) = two_sum(high, product)
    high = new_high
    low += product_lost + sum_lost
    low_magnitude += product_lost.abs() + sum_lost.abs() + underflow_allowance
  }

  // This is more than `low` can be off by. If that can't change the rounding, the answer is known.
  doubt = low_magnitude * F64(2 * coefficients.size + 2) * F64.epsilon()
  if high + (low - doubt) == high + (low + doubt) { return high + low }
  slow_shortfall(target, coefficients, columns, x)
}

const lanes = 4

// A sum in three floats. Only `rest` is rounded, and `rest_magnitude` bounds its roundings.
data TripleSum { high: F64, low: F64, rest: F64, rest_magnitude: F64 }

// Returns the sum with two more terms, of which the second is far smaller.
inline fn TripleSum.plus(self, term: F64, small_term: F64) -> TripleSum {
  (high, carry) = two_sum(@high, term)
  (middle, carry_lost) = two_sum(@low, carry)
  (low, small_lost) = two_sum(middle, small_term)
  TripleSum {
    high,
    low,
    rest: @rest + (carry_lost + small_lost),
    rest_magnitude: @rest_magnitude + (carry_lost.abs() + small_lost.abs()),
  }
}

// Does the same in vectors. In a stiff solid a row cancels to its last few bits, and two floats
// would leave the rounding in doubt, so this keeps three.
inline fn long_shortfall(target: F64, coefficients: [F64], columns: [i32], x: [F64]) -> F64 {
  require columns.size == coefficients.size

  var highs = [0.0; lanes], lows = [0.0; lanes], rests = [0.0; lanes], magnitudes = [0.0; lanes]
  var k = 0, is_all_zero = true
  while k < coefficients.size {
    coefficients.prefetch(k + 512)
    columns.prefetch(k + 512)
    var factors = [0.0; lanes], items = [0.0; lanes]
    if k + lanes <= coefficients.size {
      for lane in 0..lanes {
        (factors[lane], items[lane]) = (coefficients[k + lane], x[columns[k + lane]])
      }
    } else {
      // The last group overlaps the one before, and leaves out what that had.
      start = coefficients.size - lanes
      for lane in 0..lanes {
        factors[lane] = if start + lane >= k { coefficients[start + lane] } else { 0.0 }
      }

      for lane in 0..lanes { items[lane] = x[columns[start + lane]] }
    }

    k += lanes
    var nonzero = 0
    for lane in 0..lanes { nonzero |= Int(items[lane] != 0.0) }
    if nonzero == 0 { continue }

    is_all_zero = false
    for lane in 0..lanes {
      product = -factors[lane] * items[lane]
      sum = TripleSum {
        high: highs[lane],
        low: lows[lane],
        rest: rests[lane],
        rest_magnitude: magnitudes[lane],
      }.plus(product, (-factors[lane]).mul_add(items[lane], -product))

      (highs[lane], lows[lane], rests[lane], magnitudes[lane]) =
        (sum.high, sum.low, sum.rest, sum.rest_magnitude)
    }
  }

  if is_all_zero { return target + 0.0 }

  var sum = TripleSum { high: target, low: 0.0, rest: 0.0, rest_magnitude: 0.0 }
  for lane in 0..lanes {
    sum = sum.plus(highs[lane], lows[lane])
    sum.rest += rests[lane]
    sum.rest_magnitude += magnitudes[lane]
  }

  (high, middle) = two_sum(sum.high, sum.low)
  low = middle + sum.rest
  count = F64(2 * coefficients.size + 2)
  doubt =
    (count * (sum.rest_magnitude + count * underflow_allowance) + 2.0 * low.abs()) * F64.epsilon()
  if high + (low - doubt) == high + (low + doubt) { return high + low }
  slow_shortfall(target, coefficients, columns, x)
}

// Even times epsilon, this is more than a product can lose by underflowing.
const underflow_allowance = 1e-290

fn slow_shortfall(target: F64, coefficients: [F64], columns: [i32], x: [F64]) -> F64 {
  var sum = math.ExactSum.new()
  sum.add(target)
  for k, coefficient in coefficients { sum.add_product(-coefficient, x[columns[k]]) }
  sum.value()
}

// Adds `a * b * c` to `sum`. It's exact unless `a * b` overflows or underflows.
pub fn add_triple_product(edit sum: math.ExactSum, a: F64, b: F64, c: F64) {
  rounded = a * b
  sum.add_product(rounded, c)
  sum.add_product(a.mul_add(b, -rounded), c)
}

// An exact sum that also keeps products which are too small for floats.
pub type FineSum {
  large: math.ExactSum = math.ExactSum.new(),
  // The small products, times two to the power of `2 * magnification`.
  small: math.ExactSum = math.ExactSum.new(),
}

// std's sum is exact for any product from this up.
const min_large = 1e-290

// Magnified by this many bits each, the factors of a small product neither overflow nor lose any.
const magnification = 600

pub fn FineSum.of(first: F64) -> FineSum {
  var sum = FineSum {}
  sum.large.add(first)
  sum
}

pub fn FineSum.add_product(edit self, a: F64, b: F64) {
  if (a * b).abs() < min_large and a != 0.0 and b != 0.0 {
    @small.add_product(a.ldexp(magnification), b.ldexp(magnification))
  } else {
    @large.add_product(a, b)
  }
}

// Returns the nearest F64 to the sum. It isn't finite if a product overflowed.
pub fn FineSum.value(self) -> F64 {
  var large = copy @large, small = copy @small

  // Moving what floats can hold leaves about half of the smallest one, or less. There are under
  // 200 bits to move, and each pass takes 53.
  var rest = small.value()
  for _ in 0..5 {
    moved = rest.ldexp(-2 * magnification)
    if moved == 0.0 { break }

    large.add(moved)
    small.add(-moved.ldexp(2 * magnification))
    rest = small.value()
  }

  nearest = large.value()
  if rest == 0.0 or not nearest.is_finite() { return nearest }

  // That can still carry the sum past the middle of two floats.
  next = nearest.nextafter(F64.infinity().copysign(rest))
  large.add(-nearest)
  large.merge(copy large)
  large.add(nearest - next)
  small.merge(copy small)
  small.add(large.value().ldexp(2 * magnification))
  past_middle = small.value()
  is_next = if past_middle == 0.0 {
    next.bits() % 2 == 0
  } else {
    (past_middle > 0.0) == (rest > 0.0)
  }

  if is_next { next } else { nearest }
}
