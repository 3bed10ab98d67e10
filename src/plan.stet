// Chooses how conjugate gradients are run on a matrix, by its shape and the memory that there is.

import ./directions
import ./grain
import ./gradients { Limits, Run }
import ./inverse_diagonal { still }
import ./levels { Hierarchy }
import ./matrix { Matrix }
import ./nodes { Width }
import ./renumbering { Renumbered }
import ./rewriting
import ./ties { Tie }
import ./tying { Tying }
import ./vectors

// With fewer unknowns, coarser levels cost more than they save.
const min_coarsened = 1_000

// This many items for each unknown hold the levels of most meshes.
pub const level_items = 8

// Those of stretched cells take up to this many.
const stretched_level_items = 22

// Renumbering or rewriting has to leave at least this many, or it would cost the levels, which
// matter more.
const min_level_items = 5

// The memory holds the renumbered matrix, if there is one, and then the levels.
pub type Plan { pub readonly width: Width, renumbered: Renumbered?, hierarchy: Hierarchy }

// Uses the inverse diagonal alone, and no memory.
pub fn Plan.plain(width: Width = 1) -> Plan {
  Plan { width, renumbered: none, hierarchy: Hierarchy.empty() }
}

// Returns how much memory the fastest plan is likely to need.
pub fn best_memory_size(matrix: Matrix) -> Size {
  proved require matrix.is_sound()
  claim never panics

  size = matrix.size()
  if size < min_coarsened { return 0 }

  width = nodes.width_of(matrix)
  for_levels = best_levels_size(matrix, width)
  if not is_worth_renumbering(matrix, width) { return for_levels }

  Renumbered { size, coefficient_count: renumbering.most_kept(matrix) }.end() + for_levels
}

// Returns the same for a matrix that has ties.
pub fn best_tied_memory_size(matrix: Matrix, ties: [Tie]) -> Size {
  proved require matrix.is_sound()

  if matrix.size() < min_coarsened { return 0 }

  width = nodes.width_of(matrix, is_tied: true)
  rewriting.likely_size(matrix, ties, width) + best_levels_size(matrix, width)
}

fn best_levels_size(matrix: Matrix, width: Width) -> Size {
  proved require matrix.is_sound(), matrix.size() > 0

  is_stretched = width == 1 and grain.is_stretched(matrix)
  matrix.size() * if is_stretched { stretched_level_items } else { level_items }
}

// A wide node's unknowns share their cache lines, so there's less to gain.
fn is_worth_renumbering(matrix: Matrix, width: Width) -> Bool {
  proved require matrix.is_sound()

  width == 1 and renumbering.is_scattered(matrix)
}

// Builds what it can in `memory`. `scratch` needs three items for each unknown.
pub fn Plan.new(
  matrix: Matrix,
  tying: Tying,
  inverses: [F64],
  may_renumber: Bool,
  edit memory: [F64],
  edit scratch: [F64],
) -> Plan {
  proved require matrix.is_sound(), matrix.goes_with(inverses) or not tying.ties.is_empty()
  proved require inverses.size == matrix.size()

  var plan = Plan.plain(nodes.width_of(matrix, is_tied: not tying.ties.is_empty()))
  if matrix.size() < min_coarsened { return plan }

  if not tying.ties.is_empty() {
    if are_mixed_when_untied(matrix, tying, plan.width, edit scratch[..matrix.size()]) {
      return plan
    }

    plan.hierarchy = match plan.width {
      1 => build_tied<1>(matrix, tying, inverses, edit memory, edit scratch)
      2 => build_tied<2>(matrix, tying, inverses, edit memory, edit scratch)
      else => build_tied<3>(matrix, tying, inverses, edit memory, edit scratch)
    }

    return plan
  }

  // It isn't renumbered either, so that it takes exactly the iterations that the least work does.
  if directions.are_mixed(matrix, inverses, plan.width) { return plan }

  room = memory.size - min_level_items * matrix.size()
  if may_renumber and room > 0 and is_worth_renumbering(matrix, plan.width) {
    plan.renumbered = renumbering.renumber(matrix, inverses, edit memory[..room], edit scratch)
  }

  plan.hierarchy = if plan.renumbered is some(renumbered) {
    memory.edit_split(renumbered.end(), (edit front, edit rest) => {
      levels.build<1>(renumbered.matrix(front), renumbered.inverses(front), edit rest, edit scratch)
    })
  } else {
    match plan.width {
      1 => levels.build<1>(matrix, inverses, edit memory, edit scratch)
      2 => levels.build<2>(matrix, inverses, edit memory, edit scratch)
      else => levels.build<3>(matrix, inverses, edit memory, edit scratch)
    }
  }

  plan
}

// The caller's own rows say whether it's a solid, so this goes by all that have a diagonal.
fn are_mixed_when_untied(matrix: Matrix, tying: Tying, width: Width, edit inverses: [F64]) -> Bool {
  proved require matrix.is_sound(), inverses.size == matrix.size(), inverses.size > 0

  vectors.fill_by(edit inverses, row => if matrix.at(row, row) > 0.0 {
    tying.own_inverses[row]
  } else {
    still
  })

  directions.are_mixed(matrix, inverses, width)
}

// Levels that take in every tie are best. But a hub can overfill them, and long ties the memory.
fn build_tied<width>(
  matrix: Matrix,
  tying: Tying,
  inverses: [F64],
  edit memory: [F64],
  edit scratch: [F64],
) -> Hierarchy {
  least = min_level_items * inverses.size
  if memory.size < least { return Hierarchy.empty() }

  var hierarchy = Hierarchy.empty()
  for attempt, reach in rewriting.reaches {
    rewritten = rewriting.rewrite<width>(
      matrix,
      tying,
      inverses,
      reach,
      edit memory[least..],
      edit scratch,
    ) else continue

    hierarchy = memory.edit_split(memory.size - rewritten.memory_size(), (edit front, edit own) => {
      levels.build<width>(rewritten.matrix(own), rewritten.inverses(own), edit front, edit scratch)
    })

    if hierarchy.is_complete or (attempt > 0 and not hierarchy.levels().is_empty()) { break }
  }

  hierarchy
}

pub fn Plan.is_renumbered(self) -> Bool { @renumbered is not none }

pub fn Plan.is_plain(self) -> Bool { @renumbered is none and @hierarchy.levels().is_empty() }

// Does what `gradients.run` does, in the caller's numbering, and spoils `residual`. It only
// leaves a direction in `scratch` if that had no curvature.
pub fn Plan.run(
  self,
  matrix: Matrix,
  tying: Tying,
  inverses: [F64],
  limits: Limits,
  edit residual: [F64],
  edit scratch: [F64],
  edit memory: [F64],
) -> Run {
  require limits.max_iterations > 0
  claim 1 <= result.iterations <= limits.max_iterations

  renumbered = @renumbered else return match @width {
    1 => gradients.run<1>(
      matrix,
      tying,
      inverses,
      @hierarchy,
      limits,
      edit residual,
      edit scratch,
      edit memory,
    )
    2 => gradients.run<2>(
      matrix,
      tying,
      inverses,
      @hierarchy,
      limits,
      edit residual,
      edit scratch,
      edit memory,
    )
    else => gradients.run<3>(
      matrix,
      tying,
      inverses,
      @hierarchy,
      limits,
      edit residual,
      edit scratch,
      edit memory,
    )
  }

  (size, end) = (residual.size, renumbered.end())
  renumbered.to_new(memory, edit residual, edit scratch[..size])
  run = memory.edit_split(end, (edit front, edit rest) => {
    gradients.run<1>(
      renumbered.matrix(front),
      Tying {},
      renumbered.inverses(front),
      @hierarchy,
      limits,
      edit residual,
      edit scratch,
      edit rest,
    )
  })

  renumbered.to_old(memory, edit scratch[..size], edit residual)
  if run.ending is :no_curvature(_) {
    renumbered.to_old(memory, edit scratch[size..2 * size], edit residual)
  }

  run
}
