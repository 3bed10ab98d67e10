// Says how each node takes its value from the aggregates near it. A node starts with just its own
// aggregate's value, and one step of damped Jacobi blends in its neighbors' (smoothed aggregation).
//
// Only a node's largest few weights are kept, in whole 255ths, and they serve all of its unknowns.
// A weight and its aggregate take 31 bits, so there are two in a word, and no row needs a start.

import ./aggregation { aggregate_in }
import ./blocks { Blocks }
import ./inverse_diagonal { is_node_still }
import ./nodes { Rows }
import ./tally { Tally }
import ./vectors { gather }
import ./words { number_in, word }

const aggregate_bits = 23
const entry_bits = aggregate_bits + 8
const whole = 255

pub const max_aggregates = 1 << aggregate_bits

// A bending solid needs all eight weights of a brick's corners, while heat does well with four.
pub inline fn words_per_node(width: Int) -> Size {
  if width == 1 { 2 } else { 4 }
}

const fractions: List<F64> = List.filled_by(whole + 1, count => F64(count) / F64(whole))

// Calls `visit` with each aggregate that a node draws on, and its weight.
pub inline fn each_weight<width>(weights: [F64], node: Int, visit: fn(Int, F64)) {
  own = weights.chunk(node, words_per_node(width))
  for k in 0..words_per_node(width) {
    pair = number_in(own[k])
    for half in 0..2 {
      entry = (pair >> (half * entry_bits)) & ((1 << entry_bits) - 1)
      if entry == 0 { return }
      visit(entry & (max_aggregates - 1), fractions[entry >> aggregate_bits])
    }
  }
}

// Returns what four narrow nodes draw from the aggregates' values. An unused entry draws nothing.
pub inline fn draw_four(weights: [F64], first_node: Size, coarse: [F64]) -> [F64; 4] {
  pairs = weights[2 * first_node..2 * first_node + 8]
  var sums = [0.0; 8], found = [0.0; 4]
  for half in 0..2 {
    var entries = [u32(0); 8], aggregates = [u32(0); 8]
    for k in 0..8 {
      entries[k] = u32.wrap(pairs[k].bits() >> (half * entry_bits)) & ((1 << entry_bits) - 1)
    }

    for k in 0..8 { aggregates[k] = entries[k] & (max_aggregates - 1) }
    items = gather(coarse, aggregates)
    for k in 0..8 { sums[k] += F64(i32(entries[k] >> aggregate_bits)) * items[k] }
  }

  for node in 0..4 {
    found[node] = (sums[2 * node] + sums[2 * node + 1]) * (1.0 / F64(whole))
  }

  found
}

// Sets all the nodes' weights. There can't be more than `max_aggregates`.
pub fn find<width>(rows: any Rows, inverses: [F64], aggregates: [F64], edit weights: [F64]) {
  require weights.size == words_per_node(width) * aggregates.size

  per_node = words_per_node(width)
  weights.parallel_chunks(per_node * Blocks.of(aggregates.size).size, (start, edit block) => {
    weigh_all<width>(rows, start / per_node, inverses, aggregates, edit block)
  })
}

simd fn weigh_all<width>(
  rows: any Rows,
  first: Size,
  inverses: [F64],
  aggregates: [F64],
  edit block: [F64],
) {
  var pulls = Tally<F64, 128>.new(0.0)
  block.fill(word(0))
  for at in 0..block.size / words_per_node(width) {
    nodes.prefetch<width>(rows, min(first + at + 16, aggregates.size - 1))
    if is_node_still<width>(inverses, first + at) { continue }
    weigh<width>(
      rows,
      first + at,
      aggregates,
      edit pulls,
      edit block.chunk(at, words_per_node(width)),
    )
  }
}

// A smaller weight does little but fill the coarser matrix.
const min_weight = 0.015

inline fn weigh<width>(
  rows: any Rows,
  node: Int,
  aggregates: [F64],
  edit pulls: Tally<F64, 128>,
  edit own: [F64],
) {
  var strongest = 0.0
  var stiffness = nodes.each_pull<width>(rows, node, (_, pull) => {
    strongest = if pull > strongest { pull } else { strongest }
  })

  // A neighbor that hardly pulls is taken to move with the node, which keeps the weights few.
  _ = nodes.each_pull<width>(rows, node, (neighbor, pull) => {
    if not (pull > 0.1 * strongest) {
      stiffness -= pull
    } else if aggregate_in(aggregates[neighbor]) is some(aggregate) and pulls.has_room_for(2) {
      pulls.update(aggregate, (edit sum) => { sum += pull })
    }
  })

  // Interpolation is then linear along a line of nodes, and in a mesh of cubic bricks.
  damping = if 2.0 * strongest >= stiffness {
    2.0 / 3.0
  } else {
    min(stiffness / (3.0 * strongest), 8.0 / 9.0)
  }

  if aggregate_in(aggregates[node]) is some(aggregate) {
    pulls.update(aggregate, (edit sum) => { sum += stiffness * (1.0 - damping) / damping })
  }

  // These are entries with finer weights, largest first.
  var best = [0; 8], total = 0.0
  scale = damping / stiffness
  pulls.drain((aggregate, sum) => {
    weight = scale * sum
    total += weight
    var entry = if weight >= min_weight {
      (weight * 65_536.0).to_int_clamped(0, 1 << 20) << aggregate_bits | Int(aggregate)
    } else {
      0
    }

    for k in 0..2 * words_per_node(width) {
      (best[k], entry) = (max(best[k], entry), min(best[k], entry))
    }
  })

  pack<width>(best, (total * F64(whole) + 0.5).to_int_clamped(0, whole), edit own)
}

// Scales the weights to add up to exactly `total`, so that a constant is interpolated as itself.
inline fn pack<width>(best: [Int; 8], total: Int, edit own: [F64]) {
  if best[0] == 0 { return }

  var sum = 0, entries = [0; 8]
  for k in 0..2 * words_per_node(width) { sum += best[k] >> aggregate_bits }

  // Rounding the running sum keeps each share within one of what it should be.
  scale = F64(total) / F64(sum)
  var running = 0, given = 0, count = 0
  for k in 0..2 * words_per_node(width) {
    running += best[k] >> aggregate_bits
    share = (scale * F64(running) + 0.5).to_int_clamped(0, total) - given
    given += share
    entries[count] = if share > 0 {
      share << aggregate_bits | (best[k] & (max_aggregates - 1))
    } else {
      0
    }

    count += Int(share > 0)
  }

  for k, edit pair in own {
    pair = word(entries[2 * k] | (entries[2 * k + 1] << entry_bits))
  }
}
