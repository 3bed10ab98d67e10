// The coarse part of the preconditioner: one V-cycle through the levels. It's symmetric and
// positive semidefinite whatever the matrix, so adding it to the inverse diagonal is always safe.

import ./cholesky
import ./levels { Level }
import ./nodes
import ./packed { Packed }
import ./transfer
import ./weights { words_per_node }

// Restricts `residual` to the first of the levels, and roughly solves that level for it. `memory`
// starts with that level, and `scratch` has to be as long as `residual`.
pub fn cycle<width>(
  levels: [Level],
  is_factored: Bool,
  residual: [F64],
  edit memory: [F64],
  edit scratch: [F64],
) {
  level = levels[0]
  (rhs, spare, solution, end) = (
    level.vectors_start(),
    level.vectors_start() + level.size,
    level.end() - level.size,
    level.end(),
  )
  transfer.restrict<width>(
    memory[..rhs][..level.weight_count],
    level.windows,
    residual,
    edit memory[rhs..spare],
    edit scratch,
  )
  if levels.size == 1 and is_factored {
    memory.copy_items(rhs, solution, level.size)
    return cholesky.solve(memory[end..], edit memory[solution..end])
  }

  memory.edit_split(spare, (edit front, edit back) => {
    system = System {
      matrix: level.matrix(front),
      smoother: level.smoother(front),
      rhs: front[rhs..],
    }

    (one, two) = (level.size, 2 * level.size)

    // allow(may-not-terminate): each call has one level fewer, and there are 16 at most.
    improve<width>(
      system,
      levels[1..],
      is_factored,
      edit back[..one],
      edit back[one..two],
      edit back[two..],
      edit scratch,
    )
  })
}

// Returns what `cycle` found.
pub fn solution_in(memory: [F64], level: Level) -> [F64] {
  memory[level.end() - level.size..level.end()]
}

data System { matrix: Packed, smoother: [F64], rhs: [F64] }

// Sets `x` by smoothing from zero, correcting from the deeper levels, and smoothing again.
fn improve<width>(
  system: System,
  deeper: [Level],
  is_factored: Bool,
  edit spare: [F64],
  edit x: [F64],
  edit memory: [F64],
  edit scratch: [F64],
) {
  if width == 1 {
    system.smooth_zero(only_step, edit spare)
    correct<width>(system, deeper, is_factored, edit spare, edit x, edit memory, edit scratch)
    system.smooth<width>(only_step, spare, edit x)
  } else {
    system.smooth_zero(short_step, edit spare)
    system.smooth<width>(long_step, spare, edit x)
    correct<width>(system, deeper, is_factored, edit x, edit spare, edit memory, edit scratch)
    system.smooth<width>(short_step, x, edit spare)
    system.smooth<width>(long_step, spare, edit x)
  }
}

// Any single step under 2 shrinks every error. Elasticity needs more smoothing, so it has a pair
// that do so together, as a Chebyshev polynomial does.
const only_step = 1.7
const short_step = 1.0 / 0.8
const long_step = 1.0 / 0.28

fn correct<width>(
  system: System,
  deeper: [Level],
  is_factored: Bool,
  edit x: [F64],
  edit residual: [F64],
  edit memory: [F64],
  edit scratch: [F64],
) {
  level = deeper.first() else return
  block_size = system.block_size<width>()
  residual.parallel_chunks(
    block_size,
    (first, edit block) => system.residual<width>(x, first, edit block),
  )
  cycle<width>(deeper, is_factored, residual, edit memory, edit scratch)
  x.parallel_chunks(block_size, (first, edit block) => {
    transfer.interpolate<width>(
      level.weights(memory)[words_per_node(width) * first / width..],
      system.smoother[first..],
      solution_in(memory, level),
      edit block,
    )
  })
}

// Returns how many rows to give a thread at a time. No result depends on it.
fn System.block_size<width>(self) -> Size {
  width * (@rhs.size / width).ceil_div(@matrix.values.size / 16_384 + 1)
}

fn System.smooth_zero(self, step: F64, edit smoothed: [F64]) {
  smoothed.parallel_chunks(16_384, (first, edit block) => {
    for at, edit item in block { item = step * @smoother[first + at] * @rhs[first + at] }
  })
}

fn System.smooth<width>(self, step: F64, x: [F64], edit smoothed: [F64]) {
  smoothed.parallel_chunks(@block_size<width>(), (first, edit block) => {
    @residual<width>(x, first, edit block)
    (old_items, smoother) = (x[first..][..block.size], @smoother[first..][..block.size])
    for at, edit item in block { item = old_items[at] + step * smoother[at] * item }
  })
}

// Sets a block of `rhs - A x`, from row `first` on.
simd fn System.residual<width>(self, x: [F64], first: Size, edit block: [F64]) {
  rhs = @rhs[first..][..block.size]
  for at in 0..block.size / width {
    sums = nodes.product<width>(@matrix, first / width + at, x)
    for part in 0..width {
      block[width * at + part] = rhs[width * at + part] - sums[part]
    }
  }
}
