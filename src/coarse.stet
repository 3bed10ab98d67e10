// Computes a coarser level's matrix, `P' A P`, where P is the matrix of the weights.

import parallel
import ./inverse_diagonal { is_still }
import ./nodes { Link, Rows }
import ./packed { lengths_to_starts, mask_for, write_node }
import ./tally { Tally }
import ./weights { each_weight, words_per_node }
import ./words { number_in, word }

const max_parts = 32

// A node with more neighbors than this, such as a hub, would fill a coarser level.
pub const max_degree = 1024

const node_slots = 2 * max_degree
const aggregate_slots = 1024

// Writes the matrix to `starts` and the start of `room`, and returns how many coefficients it has.
// Returns none if they don't fit or aren't finite, or a row is too long to be worth having.
// `scratch` needs three items for each of the finer level's unknowns.
pub fn multiply<width>(
  rows: any Rows,
  inverses: [F64],
  weights: [F64],
  edit starts: [F64],
  edit room: [F64],
  edit scratch: [F64],
  is_lopsided: Bool = false,
) -> Size? {
  aggregate_count = (starts.size - 1) / width
  list_supports<width>(weights, edit scratch[..aggregate_count], edit scratch[aggregate_count..])
  supports = Supports { ends: scratch[..aggregate_count], halves: scratch[aggregate_count..] }

  // Each part writes to its own share of the room, and puts its rows' lengths in `starts`.
  // Equal shares won't do if the long rows all come together.
  part_size = max(aggregate_count.ceil_div(if is_lopsided { 1 } else { max_parts }), 16)
  parts = aggregate_count.ceil_div(part_size)
  share = room.size / parts
  var counts: [Size?; max_parts] = [0; max_parts]
  edit lengths = starts[1..]
  parallel.each_index(parts, k => {
    counts[k] = multiply_part<width>(
      rows,
      inverses,
      weights,
      supports,
      k * part_size,
      edit lengths.chunk_up_to(k, width * part_size),
      edit room.chunk(k, share),
    )
  })

  var total = 0
  for k in 0..parts {
    count = try counts[k]
    room.copy_items(k * share, total, count)
    total += count
  }

  lengths_to_starts(edit starts)
}

// The nodes that draw on each aggregate, two to a word.
data Supports { ends: [F64], halves: [F64] }

inline fn Supports.start_of(self, aggregate: Int) -> Int {
  if aggregate == 0 { 0 } else { number_in(@ends[aggregate - 1]) }
}

inline fn Supports.node_at(self, at: Size) -> Int {
  (number_in(@halves[at / 2]) >> (31 * (at % 2))) & ((1 << 31) - 1)
}

fn list_supports<width>(weights: [F64], edit ends: [F64], edit halves: [F64]) {
  node_count = weights.size / words_per_node(width)
  ends.fill(word(0))
  for node in 0..node_count {
    each_weight<width>(weights, node, (aggregate, _) => {
      ends[aggregate] = word(number_in(ends[aggregate]) + 1)
    })
  }

  var total = 0
  for edit end in ends { total += number_in(replace(edit end, word(total))) }

  halves[..total.ceil_div(2)].fill(word(0))
  for node in 0..node_count {
    each_weight<width>(weights, node, (aggregate, _) => {
      at = number_in(ends[aggregate])
      ends[aggregate] = word(at + 1)
      halves[at / 2] = word(number_in(halves[at / 2]) | (node << (31 * (at % 2))))
    })
  }
}

simd fn multiply_part<width>(
  rows: any Rows,
  inverses: [F64],
  weights: [F64],
  supports: Supports,
  first_aggregate: Int,
  edit lengths: [F64],
  edit room: [F64],
) -> Size? {
  // These hold an aggregate's row of `P' A`, and of `P' A P`.
  var by_node = Tally<Link<width>, node_slots>.new([[0.0; width]; width])
  var by_aggregate = Tally<Link<width>, aggregate_slots>.new([[0.0; width]; width])
  var used = 0, is_finite = true
  mask = mask_for(width * supports.ends.size)
  last = supports.start_of(supports.ends.size) - 1
  for offset in 0..lengths.size / width {
    aggregate = first_aggregate + offset
    for at in supports.start_of(aggregate)..supports.start_of(aggregate + 1) {
      far = supports.node_at(min(at + 12, last))
      rows.prefetch_start(width * far)
      weights.prefetch(words_per_node(width) * far)
      nodes.prefetch<width>(rows, supports.node_at(min(at + 4, last)))

      node = supports.node_at(at)
      if not by_node.has_room_for(nodes.degree<width>(rows, node)) {
        if not spread<width>(inverses, weights, edit by_node, edit by_aggregate) { return none }
        if not by_node.has_room_for(nodes.degree<width>(rows, node)) { return none }
      }

      var factors = [0.0; width], weight = 0.0
      each_weight<width>(weights, node, (other, its) => {
        weight = if other == aggregate { its } else { weight }
      })

      for part in 0..width {
        factors[part] = if width == 1 or not is_still(inverses[width * node + part]) {
          weight
        } else {
          0.0
        }
      }

      nodes.each_link<width>(rows, node, (neighbor, link) => {
        by_node.update(i32(neighbor), (edit sum) => {
          for part in 0..width {
            for lane in 0..width { sum[part][lane] += factors[part] * link[part][lane] }
          }
        })
      })
    }

    if not spread<width>(inverses, weights, edit by_node, edit by_aggregate) { return none }
    length = width * by_aggregate.count
    if width * length > room.size - used { return none }

    is_finite &= write_node<width, aggregate_slots>(edit by_aggregate, mask, edit room[used..])
    lengths.chunk(offset, width).fill(word(length))
    used += width * length
  }

  if is_finite { used } else { none }
}

// Multiplies what's in `by_node` by P, and moves it to `by_aggregate`. Returns whether it fits.
inline fn spread<width>(
  inverses: [F64],
  weights: [F64],
  edit by_node: Tally<Link<width>, node_slots>,
  edit by_aggregate: Tally<Link<width>, aggregate_slots>,
) -> Bool {
  by_node.each_key((_, node) => weights.prefetch(words_per_node(width) * Int(node)))

  var fits = true
  by_node.drain((node, sum) => {
    var link = sum
    for lane in 0..width {
      if width > 1 and is_still(inverses[width * Int(node) + lane]) {
        for part in 0..width { link[part][lane] = 0.0 }
      }
    }

    fits = by_aggregate.has_room_for(2 * words_per_node(width))
    if not fits { return }
    each_weight<width>(weights, node, (aggregate, weight) => {
      by_aggregate.update(i32(aggregate), (edit total) => {
        for part in 0..width {
          for lane in 0..width { total[part][lane] += weight * link[part][lane] }
        }
      })
    })
  })

  fits
}
