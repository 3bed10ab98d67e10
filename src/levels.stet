// Builds ever coarser versions of a matrix, one after another in the caller's memory. If that runs
// out, or the matrix won't coarsen, there are simply fewer levels, or none.

import math
import ./aggregation { Style, has_many_dead_ends }
import ./blocks { Blocks }
import ./cholesky
import ./coarse
import ./inverse_diagonal { is_node_still, still }
import ./nodes { Rows }
import ./packed { Packed }
import ./transfer { Windows }
import ./weights { max_aggregates, words_per_node }

// A level's memory has the finer level's weights, its own row starts and coefficients, its
// smoother, and then three vectors for `multigrid` to work in.
pub data Level { size: Size, weight_count: Size, coefficient_count: Size, windows: Windows }

inline fn Level.values_start(self) -> Size { @weight_count + @size + 1 }

inline fn Level.smoother_start(self) -> Size { @values_start() + @coefficient_count }

pub inline fn Level.vectors_start(self) -> Size { @smoother_start() + @size }

pub inline fn Level.end(self) -> Size { @vectors_start() + 3 * @size }

pub inline fn Level.weights(self, memory: [F64]) -> [F64] { memory[..@weight_count] }

pub inline fn Level.matrix(self, memory: [F64]) -> Packed {
  Packed.of(memory[@weight_count..@values_start()], memory[@values_start()..@smoother_start()])
}

// One over the sum of each row's magnitudes. Unlike the diagonal, that never overshoots. It's 0 for
// an unknown that stands only for still ones.
pub inline fn Level.smoother(self, memory: [F64]) -> [F64] {
  memory[@smoother_start()..@vectors_start()]
}

// Each has at most half the nodes of the one before, and usually a sixth or less.
const max_levels = 16

// If `is_factored`, the last level's Cholesky factor follows it in memory.
pub type Hierarchy {
  count: Size,
  slots: [Level; max_levels],
  pub readonly is_factored: Bool,
  // It has all the levels that it should.
  pub readonly is_complete: Bool,
}

pub fn Hierarchy.empty() -> Hierarchy {
  unused = Level { size: 0, weight_count: 0, coefficient_count: 0, windows: Windows.empty() }
  Hierarchy { count: 0, slots: [unused; max_levels], is_factored: false, is_complete: false }
}

// The finest comes first.
pub fn Hierarchy.levels(self) -> [Level] { @slots[..@count] }

// Still unknowns are left out. `scratch` needs three items for each unknown.
pub fn build<width>(
  rows: any Rows,
  inverses: [F64],
  edit memory: [F64],
  edit scratch: [F64],
) -> Hierarchy {
  var hierarchy = Hierarchy.empty()
  for style in Style.all {
    if style is :from_junctions and not has_many_dead_ends<width>(rows, inverses.size / width) {
      break
    }

    hierarchy = try_building<width>(rows, inverses, style, edit memory, edit scratch)
    if hierarchy.is_complete { break }
  }

  hierarchy
}

fn try_building<width>(
  rows: any Rows,
  inverses: [F64],
  style: Style,
  edit memory: [F64],
  edit scratch: [F64],
) -> Hierarchy {
  var hierarchy = Hierarchy.empty(), start = 0
  var next = coarsen<width>(rows, inverses, style, edit memory, edit scratch)

  // Factoring this many unknowns costs about as much as a few iterations.
  max_factored = min(inverses.size.isqrt(), 640)
  while next is :built(level) and hierarchy.count < max_levels {
    hierarchy.slots[hierarchy.count] = level
    hierarchy.count += 1
    end = start + level.end()
    next = memory[start..].edit_split(level.end(), (edit own, edit rest) => {
      if level.size > max_factored or cholesky.triangle_size(level.size) > rest.size {
        return coarsen<width>(
          level.matrix(own),
          level.smoother(own),
          style,
          edit rest,
          edit scratch,
        )
      }

      cholesky.factor<width>(level.matrix(own), edit rest[..cholesky.triangle_size(level.size)])
      hierarchy.is_factored = true
      Outcome.not_needed
    })

    start = end
  }

  hierarchy.is_complete = next is :not_needed
  hierarchy
}

type Outcome = built(Level) | not_needed | too_large

// Builds the next level at the start of `memory`.
fn coarsen<width>(
  rows: any Rows,
  inverses: [F64],
  style: Style,
  edit memory: [F64],
  edit scratch: [F64],
) -> Outcome {
  node_count = inverses.size / width
  weight_count = words_per_node(width) * node_count
  if weight_count >= memory.size { return :too_large }
  for node in 0..node_count {
    if nodes.degree<width>(rows, node) > coarse.max_degree
        and not is_node_still<width>(inverses, node) {
      return :too_large
    }
  }

  aggregates = aggregation.aggregate<width>(
    rows,
    inverses,
    style,
    edit scratch[..node_count],
    edit scratch[node_count..2 * node_count],
  )
  if aggregates == 0 { return :not_needed }

  size = width * aggregates
  values_start = weight_count + size + 1
  values_end = memory.size - 4 * size
  if aggregates > min(node_count / 2, max_aggregates) or values_start > values_end {
    return :too_large
  }

  weights.find<width>(rows, inverses, scratch[..node_count], edit memory[..weight_count])
  coefficient_count = coarse.multiply<width>(
    rows,
    inverses,
    memory[..weight_count],
    edit memory[weight_count..values_start],
    edit memory[values_start..values_end],
    edit scratch,
    is_lopsided: style is :from_junctions,
  ) else return :too_large

  windows = transfer.plan<width>(memory[..weight_count], node_count)
  level = Level { size, weight_count, coefficient_count, windows }
  memory.edit_split(level.smoother_start(), (edit front, edit back) => {
    find_smoother(level.matrix(front), edit back[..size])
  })

  :built(level)
}

// A row of zeros still has its columns' bits, which come to less than this.
const min_magnitude = 1e-300

fn find_smoother(matrix: Packed, edit smoother: [F64]) {
  smoother.parallel_chunks(Blocks.of(smoother.size).size, (first, edit block) => {
    for at, edit item in block {
      row = matrix.values[matrix.start_of(first + at)..matrix.start_of(first + at + 1)]
      magnitude = math.sum_of(row, value => value.abs())
      item = if magnitude > min_magnitude { 1.0 / magnitude } else { still }
    }
  })
}
