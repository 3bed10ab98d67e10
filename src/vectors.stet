// Adds and measures vectors whose items may be of any magnitude.

import math
import parallel
import cpu/simd
import ./blocks { Blocks }

// Adds `factor` times each amount to its item, on all threads.
pub fn add(factor: F64, amounts: [F64], edit items: [F64]) {
  require amounts.size == items.size

  items.parallel_chunks(Blocks.of(items.size).size, (first, edit block) => {
    add_here(factor, amounts[first..first + block.size], edit block)
  })
}

// Does the same on this thread.
pub simd fn add_here(factor: F64, amounts: [F64], edit items: [F64]) {
  require amounts.size == items.size

  for at, amount in amounts { items[at] += factor * amount }
}

// Sets each item from its position, on all threads.
pub inline fn fill_by(edit items: [F64], item_at: pure fn(Int) -> F64) {
  items.parallel_chunks(Blocks.of(items.size).size, (first, edit block) => {
    for at, edit item in block { item = item_at(first + at) }
  })
}

// Returns the items at eight positions. In a `simd fn` it's one instruction, after one check.
pub inline fn gather(items: [F64], positions: [u32; 8]) -> [F64; 8] {
  simd.enable_gathers()

  var last: u32 = 0
  for lane in 0..8 { last = max(last, positions[lane]) }
  if last >= items.size { panic("the positions are inside the vector") }

  var found = [0.0; 8]
  for lane in 0..8 { found[lane] = items[positions[lane]] }
  found
}

pub fn divide(edit items: [F64], divisor: F64) {
  items.parallel_chunks(Blocks.of(items.size).size, (_, edit block) => {
    for edit item in block { item /= divisor }
  })
}

// Returns the largest absolute value, or infinity if an item isn't finite.
simd fn largest(items: [F64]) -> F64 {
  claim if result.is_finite() {
    every item in items { item.abs() <= result }
  }

  // Without their signs, floats are in the order of their bits, and NaN comes last.
  var found = 0
  for item in items { found = max(found, Int(item.bits() & ((1 << 63) - 1))) }

  magnitude = F64.from_bits(u64(found))
  if magnitude.is_finite() { magnitude } else { F64.infinity() }
}

// Returns the Euclidean length, or infinity if an item isn't finite. The items are scaled first,
// since squares that underflowed would make a real error look like none.
pub fn length(items: [F64]) -> F64 {
  claim if result.is_finite() {
    every item in items { item.is_finite() }
  }

  tested claim every item in items { not (item.abs() > result) }

  scale = largest(items)
  if scale == 0.0 or not scale.is_finite() { return scale }
  scale * math.sum_of(items, item => (item / scale) * (item / scale)).sqrt()
}

// Returns each one's length. A length takes one thread, so long vectors are measured side by side.
pub fn three_lengths(first: [F64], second: [F64], third: [F64]) -> [F64; 3] {
  claim identical(result, [length(first), length(second), length(third)])

  if Blocks.of(first.size).count <= 1 { return [length(first), length(second), length(third)] }

  var lengths = [0.0; 3]
  parallel.each_index(3, k => {
    lengths[k] = match k {
      0 => length(first)
      1 => length(second)
      else => length(third)
    }
  })

  lengths
}

expect length([]) == 0.0
expect length([1.0, F64.nan(), 2.0]) == F64.infinity()

test "a length neither underflows nor overflows" {
  unit = F64(1).ldexp(each(-1074, -600, 0, 600, 1020))
  expect length([3.0 * unit, 0.0, -4.0 * unit]) == 5.0 * unit
}
