// Rewrites a matrix for its ties, with each follower's row and column added to its leaders'.
//
// Only the coarser levels are built from this. The iteration uses the caller's own matrix and ties,
// so the rewritten one may be rounded, and may leave out what would fill it or the levels.

import parallel
import ./blocks { Blocks, max_blocks }
import ./coarse { max_degree }
import ./inverse_diagonal { is_node_still, is_still, still }
import ./matrix { Matrix }
import ./nodes { Link, Width }
import ./packed { Packed, lengths_to_starts, mask_for, write_node }
import ./tally { Tally }
import ./ties { Tie }
import ./tying { Tying }
import ./words { number_in, word }

// What's beyond these is held still in the levels, and left to the diagonal.
pub data Reach {
  // For one tie, which links each of its leaders to all the others.
  max_leaders: Int,
  // How many more neighbors a node may have than it did. One that leads many followers is a hub.
  max_gained: Int,
}

const max_leaders = 32

// These are tried in turn. Long ties go before hubs do, or all of their leaders would be taken for
// hubs.
pub const reaches = [
  Reach { max_leaders, max_gained: max_degree },
  Reach { max_leaders: 8, max_gained: 100 },
  Reach { max_leaders: 1, max_gained: 100 },
]

// Returns the memory that `rewrite` needs, unless the ties more than double the coefficients.
pub fn likely_size(matrix: Matrix, ties: [Tie], width: Width) -> Size {
  count = matrix.row_starts[matrix.size()]
  var gained = 0
  for tie in ties {
    leaders = tie.leaders.size
    if leaders > max_leaders or gained >= count { continue }

    // Each leader gets the follower's links both ways. Where those are to other followers, it gets
    // links to their leaders instead.
    gained += width * matrix.columns_of(tie.follower).size * leaders * (2 + width * leaders)
  }

  Rewritten { size: matrix.size(), coefficient_count: count + min(gained, count) }.memory_size()
}

// The end of the memory has the values, the row starts, and which unknowns are still.
pub data Rewritten { size: Size, coefficient_count: Size }

pub fn Rewritten.memory_size(self) -> Size { @coefficient_count + 2 * @size + 1 }

pub fn Rewritten.matrix(self, memory: [F64]) -> Packed {
  Packed.of(memory[@coefficient_count..][..@size + 1], memory[..@coefficient_count])
}

pub fn Rewritten.inverses(self, memory: [F64]) -> [F64] { memory[@coefficient_count + @size + 1..] }

// Returns none if `memory` is too small. `scratch` needs an item for each unknown.
pub fn rewrite<width>(
  matrix: Matrix,
  tying: Tying,
  inverses: [F64],
  reach: Reach,
  edit memory: [F64],
  edit scratch: [F64],
) -> Rewritten? {
  size = inverses.size / width * width
  room = try Size.of(memory.size - (2 * size + 1))
  scratch[..inverses.size].fill(word(0))
  for position, tie in tying.ties {
    if tie.leaders.size <= reach.max_leaders { scratch[tie.follower] = word(position + 1) }
  }

  memory[room + size + 1..].copy_from(inverses[..size])
  source = Source {
    matrix,
    tying,
    tie_numbers: scratch[..inverses.size],
    max_gained: reach.max_gained,
  }

  count =
    find_starts<width>(source, edit memory[room..room + size + 1], edit memory[room + size + 1..])
  if count > room { return none }

  memory.edit_split(room, (edit front, edit back) => {
    fill<width>(source, back[size + 1..], back[..size + 1], edit front[room - count..])
  })

  Rewritten { size, coefficient_count: count }
}

data Source {
  matrix: Matrix,
  tying: Tying,
  // One more than the position of each unknown's tie, or 0 if it has none that's within reach.
  tie_numbers: [F64],
  max_gained: Int,
}

// A node's links, by neighbor.
type Links<width> = Tally<Link<width>, slots>

const slots = 2 * max_degree

// This stands in place of a hub's length.
const too_long = 1 << 40

// Sets where each row starts, and returns where the last one ends. It makes each hub still.
fn find_starts<width>(source: Source, edit starts: [F64], edit inverses: [F64]) -> Size {
  // Leaving hubs out only shortens the other rows, so a second count finds no more.
  loop {
    starts[1..].parallel_chunks(
      width * Blocks.of(inverses.size / width).size,
      (first, edit block) => {
        count_block<width>(source, inverses, first / width, edit block)
      },
    )

    if not starts[1..].any(length => number_in(length) == too_long) { break }
    for row, length in starts[1..] {
      if number_in(length) == too_long { inverses[row] = still }
    }
  }

  lengths_to_starts(edit starts)
}

fn count_block<width>(source: Source, inverses: [F64], first_node: Int, edit lengths: [F64]) {
  var links = Links<width>.new([[0.0; width]; width])
  for at in 0..lengths.size / width {
    fits = gather<width>(source, inverses, first_node + at, edit links)
    lengths.chunk(at, width).fill(word(if fits { width * links.count } else { too_long }))
    links.drain((_, _) => {})
  }
}

fn fill<width>(source: Source, inverses: [F64], starts: [F64], edit values: [F64]) {
  node_count = inverses.size / width
  blocks = Blocks.of(node_count)
  var bounds = [0; max_blocks + 1]
  for k in 0..=blocks.count {
    bounds[k] = number_in(starts[width * min(k * blocks.size, node_count)])
  }

  parallel.parts(edit values, bounds[..blocks.count + 1], (k, edit part) => {
    fill_block<width>(
      source,
      inverses,
      k * blocks.size,
      min((k + 1) * blocks.size, node_count),
      edit part,
    )
  })
}

fn fill_block<width>(
  source: Source,
  inverses: [F64],
  first_node: Int,
  end: Int,
  edit values: [F64],
) {
  var links = Links<width>.new([[0.0; width]; width]), used = 0
  mask = mask_for(inverses.size)
  for node in first_node..end {
    _ = gather<width>(source, inverses, node, edit links)
    length = width * links.count
    _ = write_node<width, slots>(edit links, mask, edit values[used..])
    used += width * length
  }
}

// Adds up a node's links: its own, and those of its followers. Returns false if it's a hub.
fn gather<width>(source: Source, inverses: [F64], node: Int, edit links: Links<width>) -> Bool {
  if is_node_still<width>(inverses, node) { return true }

  most = min(nodes.degree<width>(source.matrix, node) + source.max_gained, max_degree - 1)
  if not is_node_still<width>(source.tying.own_inverses, node) {
    nodes.each_link<width>(source.matrix, node, (neighbor, link) => {
      add_link<width>(source, inverses, neighbor, link, most, edit links)
    })
  }

  for part in 0..width {
    if is_still(inverses[width * node + part]) { continue }

    for share in source.tying.followers.of_leader(width * node + part) {
      if links.count > most or number_in(source.tie_numbers[share.follower]) == 0 { continue }

      // One that has no coefficients may not be in a whole node.
      if is_still(source.tying.own_inverses[share.follower]) { continue }

      nodes.each_link<width>(source.matrix, share.follower / width, (neighbor, link) => {
        var passed = [[0.0; width]; width]
        for lane in 0..width {
          passed[part][lane] = share.weight * link[share.follower % width][lane]
        }

        add_link<width>(source, inverses, neighbor, passed, most, edit links)
      })
    }
  }

  links.count <= most
}

// Adds a link to a neighbor, and passes its followers' columns to their leaders. A neighbor that's
// partly free keeps the whole link too, as one that's partly fixed does, so it isn't taken for
// ground.
inline fn add_link<width>(
  source: Source,
  inverses: [F64],
  neighbor: Int,
  link: Link<width>,
  most: Int,
  edit links: Links<width>,
) {
  // With a label, a zero would be a subnormal number, which is slow to multiply.
  if width == 1 and link[0][0] == 0.0 { return }

  if links.count <= most and not is_node_still<width>(inverses, neighbor) {
    links.update(i32(neighbor), (edit sum) => {
      for part in 0..width {
        for lane in 0..width { sum[part][lane] += link[part][lane] }
      }
    })
  }

  for lane in 0..width {
    number = number_in(source.tie_numbers[width * neighbor + lane])
    if number == 0 { continue }

    for leader in source.tying.ties[number - 1].leaders {
      if links.count > most
          or leader.unknown >= inverses.size
          or is_still(inverses[leader.unknown]) {
        continue
      }

      links.update(i32(leader.unknown / width), (edit sum) => {
        for part in 0..width {
          sum[part][leader.unknown % width] += leader.weight * link[part][lane]
        }
      })
    }
  }
}
