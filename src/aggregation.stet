// Gathers nodes into aggregates, each of which becomes one node of a coarser level. An aggregate is
// a root, its strongly linked neighbors, and some of the nodes that are left between those.

import ./blocks { Blocks }
import ./inverse_diagonal { is_node_still }
import ./nodes { Rows }
import ./words { number_in, word }

// These stand in place of an aggregate's number.
const unplaced = 1 << 32
const left_out = unplaced + 1

// Returns the aggregate that an item of `aggregates` names, if any.
pub inline fn aggregate_in(item: F64) -> i32? { i32.of(number_in(item)) }

// Each of these makes fewer aggregates than the one before, but worse ones.
pub type Style =
  | along_grain
  | ignoring_grain
  // A dead end would make an aggregate of just two nodes. So junctions go first, and take in their
  // branches.
  | from_junctions

// Sets each node's item of `aggregates`, and returns how many aggregates there are. Still nodes,
// and those that their neighbors hardly affect, get none.
pub fn aggregate<width>(
  rows: any Rows,
  inverses: [F64],
  style: Style,
  edit aggregates: [F64],
  edit scratch: [F64],
) -> Size {
  require scratch.size == aggregates.size

  scratch.parallel_chunks(Blocks.of(aggregates.size).size, (first, edit block) => {
    for at, edit item in block {
      item = word(if is_node_still<width>(inverses, first + at) { left_out } else { unplaced })
    }
  })

  var count = 0
  if style is :from_junctions {
    count = plant_roots<width>(rows, style, junction_degree, count, edit scratch)
    for _ in 0..2 {
      attach_all<width>(rows, scratch, strong, edit aggregates)
      scratch.copy_from(aggregates)
    }
  }

  count = plant_roots<width>(rows, style, 0, count, edit scratch)
  attach_all<width>(rows, scratch, 0.0, edit aggregates)
  count
}

// A degree counts the node itself.
const dead_end_degree = 2
const junction_degree = 4

// Returns whether over one node in a hundred has a single neighbor.
pub fn has_many_dead_ends<width>(rows: any Rows, node_count: Size) -> Bool {
  var count = 0
  for node in 0..node_count {
    count += Int(nodes.degree<width>(rows, node) == dead_end_degree)
  }

  100 * count > node_count
}

// Makes a root of each node in turn whose strong links are all to unplaced nodes. Returns how
// many aggregates there are now, counting the `earlier` ones.
simd fn plant_roots<width>(
  rows: any Rows,
  style: Style,
  min_degree: Int,
  earlier: Size,
  edit aggregates: [F64],
) -> Size {
  follows_grain = style is :along_grain
  var count = earlier
  for node in 0..aggregates.size {
    if number_in(aggregates[node]) != unplaced or nodes.degree<width>(rows, node) < min_degree {
      continue
    }

    nodes.prefetch<width>(rows, min(node + 16, aggregates.size - 1))

    // Most nodes are ruled out here, by one of their first few neighbors.
    strongest = nodes.strongest_pull<width>(rows, node)
    if is_pulled_by_placed<width>(rows, node, strong * strongest, aggregates) { continue }

    weakest = least_strong_pull<width>(rows, node, follows_grain, strongest) else continue
    if is_pulled_by_placed<width>(rows, node, weakest, aggregates) { continue }

    aggregates[node] = word(count)
    _ = nodes.each_pull<width>(rows, node, (neighbor, pull) => {
      if pull >= weakest and number_in(aggregates[neighbor]) == unplaced {
        aggregates[neighbor] = word(count)
      }
    })

    count += 1
  }

  count
}

inline fn is_pulled_by_placed<width>(
  rows: any Rows,
  node: Int,
  weakest: F64,
  aggregates: [F64],
) -> Bool {
  nodes.any_pull<width>(rows, node, (neighbor, pull) => {
    (pull >= weakest) & (number_in(aggregates[neighbor]) < unplaced)
  })
}

// A pull is strong if it's at least this fraction of the node's strongest.
pub const strong = 0.25

// Returns the least pull that counts as a strong link, or none if the node shouldn't be a root.
inline fn least_strong_pull<width>(
  rows: any Rows,
  node: Int,
  follows_grain: Bool,
  strongest: F64,
) -> F64? {
  var total = 0.0, neighbors = 0, strong_ones = 0
  stiffness = nodes.each_pull<width>(rows, node, (_, pull) => {
    total += if pull > 0.0 { pull } else { 0.0 }
    neighbors += 1
    strong_ones += Int(pull >= strong * strongest)
  })

  // The diagonal alone deals with a node that's held mostly by the ground.
  if not (total > 0.25 * stiffness) { return none }

  // Where many pulls are strong, and most, the material has no grain, and the weak ones are
  // accidents of the element's shape. A cubic brick has no pull at all along its edges.
  has_grain = strong_ones < 6 or 5 * strong_ones < 3 * neighbors
  if has_grain and follows_grain { strong * strongest } else { -F64.infinity() }
}

// Has each unplaced node join the placed neighbor that pulls it most, if that's by at least `share`
// of its strongest pull.
fn attach_all<width>(rows: any Rows, planted: [F64], share: F64, edit aggregates: [F64]) {
  aggregates.parallel_chunks(Blocks.of(aggregates.size).size, (first, edit block) => {
    attach_block<width>(rows, first, planted, share, edit block)
  })
}

simd fn attach_block<width>(
  rows: any Rows,
  first: Size,
  planted: [F64],
  share: F64,
  edit block: [F64],
) {
  for at, edit item in block {
    nodes.prefetch<width>(rows, min(first + at + 16, planted.size - 1))
    item = attach<width>(rows, first + at, planted, share)
  }
}

// Returns a node's new item.
inline fn attach<width>(rows: any Rows, node: Int, planted: [F64], share: F64) -> F64 {
  var item = planted[node], strongest = 0.0
  if number_in(item) != unplaced { return item }

  _ = nodes.each_pull<width>(rows, node, (neighbor, pull) => {
    other = planted[neighbor]
    counted = if number_in(other) < unplaced { pull } else { 0.0 }
    item = if counted > strongest { other } else { item }
    strongest = if counted > strongest { counted } else { strongest }
  })

  is_weak = share > 0.0 and strongest < share * nodes.strongest_pull<width>(rows, node)
  if is_weak { planted[node] } else { item }
}
