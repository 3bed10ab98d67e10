// Carries vectors between a level and the next coarser one. P is the matrix of the weights.

import parallel
import cpu/simd512
import ./blocks { Blocks }
import ./inverse_diagonal { is_still }
import ./vectors
import ./weights { draw_four, each_weight, words_per_node }

const max_parts = 64

// Threads can't add into one vector. So each part of the nodes adds into a window of its own, which
// covers the aggregates that those nodes draw on, and then the windows are added up.
pub type Windows {
  parts: Size,
  nodes_per_part: Size,
  aggregates_per_window: Size,
  first_aggregates: [i32; max_parts],
}

pub fn Windows.empty() -> Windows {
  Windows {
    parts: 0,
    nodes_per_part: 0,
    aggregates_per_window: 0,
    first_aggregates: [0; max_parts],
  }
}

// Takes as many parts as it can, while the windows have no more aggregates than half the nodes.
pub fn plan<width>(weights: [F64], node_count: Size) -> Windows {
  var nodes_per_part = max(node_count.ceil_div(max_parts), 1024)
  var parts = node_count.ceil_div(nodes_per_part)
  var lows = [i32.max_value(); max_parts], ends = [i32(0); max_parts]
  parallel.each_index(parts, k => {
    var low = Int(i32.max_value()), end = 0
    for node in k * nodes_per_part..min((k + 1) * nodes_per_part, node_count) {
      each_weight<width>(weights, node, (aggregate, _) => {
        (low, end) = (min(low, aggregate), max(end, aggregate + 1))
      })
    }

    (lows[k], ends[k]) = (i32(low), i32(end))
  })

  loop {
    var widest = 0
    for k in 0..parts { widest = max(widest, Int(ends[k]) - lows[k]) }
    if parts <= 1 or parts * widest <= node_count / 2 {
      return Windows {
        parts,
        nodes_per_part,
        aggregates_per_window: widest,
        first_aggregates: lows,
      }
    }

    for k in 0..parts.ceil_div(2) {
      other = min(2 * k + 1, parts - 1)
      (lows[k], ends[k]) = (min(lows[2 * k], lows[other]), max(ends[2 * k], ends[other]))
    }

    (parts, nodes_per_part) = (parts.ceil_div(2), 2 * nodes_per_part)
  }
}

// Sets `coarse` to `P' fine`. `scratch` has to be as long as `fine`.
pub fn restrict<width>(
  weights: [F64],
  windows: Windows,
  fine: [F64],
  edit coarse: [F64],
  edit scratch: [F64],
) {
  window_size = width * windows.aggregates_per_window
  parallel.each_index(windows.parts, k => {
    restrict_part<width>(
      weights.chunk_up_to(k, words_per_node(width) * windows.nodes_per_part),
      fine.chunk_up_to(k, width * windows.nodes_per_part),
      windows.first_aggregates[k],
      edit scratch.chunk(k, window_size),
    )
  })

  coarse.parallel_chunks(Blocks.of(coarse.size).size, (start, edit block) => {
    block.fill(0.0)
    for k in 0..windows.parts {
      first = width * Int(windows.first_aggregates[k])
      (low, high) = (max(start, first), min(start + block.size, first + window_size))
      if low < high {
        vectors.add_here(
          1.0,
          scratch.chunk(k, window_size)[low - first..high - first],
          edit block[low - start..high - start],
        )
      }
    }
  })
}

simd fn restrict_part<width>(
  weights: [F64],
  fine: [F64],
  first_aggregate: i32,
  edit window: [F64],
) {
  window.fill(0.0)
  for node in 0..fine.size / width {
    weights.prefetch(words_per_node(width) * node + 256)
    fine.prefetch(width * node + 256)
    var items = [0.0; 4]
    for part in 0..width { items[part] = fine[width * node + part] }
    each_weight<width>(weights, node, (aggregate, weight) => {
      edit sums = window.chunk(aggregate - first_aggregate, width)
      for part in 0..width { sums[part] += weight * items[part] }
    })
  }
}

// Adds `P coarse` to a block of nodes, except at its still unknowns.
// `weights` and `inverses` start at the same node as the block.
pub simd fn interpolate<width>(weights: [F64], inverses: [F64], coarse: [F64], edit block: [F64]) {
  simd512.enable()

  grouped = if width == 1 { block.size / 4 * 4 } else { 0 }
  for first in 0..grouped by 4 {
    weights.prefetch(2 * first + 256)
    drawn = draw_four(weights, first, coarse)
    edit items = block[first..first + 4]
    for k in 0..4 { items[k] += drawn[k] }
  }

  for node in grouped..block.size / width {
    weights.prefetch(words_per_node(width) * node + 256)

    // Three items would be zeroed by two stores that overlap, which stalls the next load.
    var sums = [0.0; 4]
    each_weight<width>(weights, node, (aggregate, weight) => {
      items = coarse.chunk(aggregate, width)
      for part in 0..width { sums[part] += weight * items[part] }
    })

    // A node that's wholly still has no weights.
    for part in 0..width {
      if width == 1 or not is_still(inverses[width * node + part]) {
        block[width * node + part] += sums[part]
      }
    }
  }
}
