import random
import ./whole

test "a length is that of whole numbers to within rounding, at any scale" (seed: u32) {
  var rng = random.new(seed)
  low = [-1074, -1030, -540, 0, 500, 980][rng.below(6)]
  spread = [0, 3, 35][rng.below(3)]
  items = List.filled_by(rng.below(70), _ => whole.drawn(edit rng, low, low + spread))
  exact_length = whole.length(items.map(item => whole.units(item)))
  expected = whole.nearest(exact_length, 1) else panic("the length is finite")
  expect (length(items) - expected).abs() <= 4.0 * F64.epsilon() * expected + 5e-324
}

test "a single item counts wherever it is" {
  var items = List.filled(37, 0.0)
  value = each(-5e-324, 1.0, -F64.max_value(), -F64.infinity())
  items[each(0..37)] = value
  expect length(items) == value.abs()
}
