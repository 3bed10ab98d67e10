// Arithmetic on floats as whole numbers, which never rounds, and shares nothing with the library.

import big { Integer }
import random

// A float is a whole number of units of 2 to the minus this.
pub const unit_bits = 1074

// Returns how many units a finite float is.
pub fn units(value: F64) -> Integer {
  (exponent, fraction) = (Int((value.bits() >> 52) & 0x7ff), Int(value.bits() & ((1 << 52) - 1)))
  if exponent == 0x7ff { panic("the value is finite") }
  digits = if exponent == 0 { fraction } else { fraction + (1 << 52) }
  Integer.from_int(if value < 0.0 { -digits } else { digits }).shl(max(exponent - 1, 0))
}

// The result is in units to the power of the number of factors.
pub fn product(factors: [F64]) -> Integer {
  var found = Integer.from_int(1)
  for factor in factors { found = found.mul(units(factor)) }
  found
}

pub fn sum(terms: [Integer]) -> Integer {
  var found = Integer.from_int(0)
  for term in terms { found = found.add(term) }
  found
}

// Returns the nearest float to a sum of products of this many factors, unless that's infinite.
pub fn nearest(number: Integer, factors: Int) -> F64? {
  number.divide_to_float(Integer.from_int(1).shl(factors * unit_bits))
}

// Returns `target` less the sum of `coefficients[k] * x[columns[k]]`, as a product of two factors.
pub fn shortfall(target: F64, coefficients: [F64], columns: [i32], x: [F64]) -> Integer {
  terms = List.filled_by(columns.size, k => product([coefficients[k], x[columns[k]]]))
  product([target, 1.0]).sub(sum(terms))
}

// Returns the Euclidean length, rounded down, in the items' own units.
pub fn length(items: [Integer]) -> Integer {
  sum(items.map(item => item.mul(item))).magnitude.sqrt().to_integer()
}

// Draws a float of either sign, whose exponent is in `low..=high`.
pub fn drawn(edit rng: random.Rng, low: Int, high: Int) -> F64 {
  ((1.0 + rng.float()) * [-1.0, 1.0][rng.below(2)]).ldexp(rng.between(low, high))
}
