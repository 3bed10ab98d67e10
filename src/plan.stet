// Chooses how conjugate gradients are run on a matrix, by its shape and the memory that there is.

import ./directions
import ./grain
import ./gradients { Limits, Round, Run }
import ./inverse_diagonal { still }
import ./levels { Hierarchy }
import ./matrix { Matrix }
import ./nodes { Width }
import ./renumbering { Renumbered }
import ./rewriting
import ./ties { Tie }
import ./tying { Tying }
import ./vectors

// With fewer unknowns, coarser levels cost more than they save.
const min_coarsened = 1_000

// This many items for each unknown hold the levels of most meshes.
pub const level_items = 8

// Those of stretched cells take up to this many.
const stretched_level_items = 22

// Renumbering or rewriting has to leave at least this many, or it would cost the levels, which
// matter more.
const min_level_items = 5

// The caller's matrix, with what says how its unknowns may move.
pub data Operator { matrix: Matrix, tying: Tying, inverse_diagonal: [F64] }

// With ties, an unknown that moves needn't have a diagonal of its own.
pub spec fn Operator.is_sound(self) -> Bool {
  @matrix.is_sound()
    and @inverse_diagonal.size == @matrix.size()
    and (@matrix.goes_with(@inverse_diagonal) or @is_tied())
}

fn Operator.is_tied(self) -> Bool { not @tying.ties.is_empty() }

// The memory holds the renumbered matrix, if there is one, and then the levels.
pub type Plan { pub readonly width: Width, renumbered: Renumbered?, hierarchy: Hierarchy }

// Uses the inverse diagonal alone, and no memory.
pub fn Plan.plain(width: Width = 1) -> Plan {
  Plan { width, renumbered: none, hierarchy: Hierarchy.empty() }
}

// Returns how much memory the fastest plan is likely to need.
pub fn best_memory_size(matrix: Matrix) -> Size {
  proved require matrix.is_sound()
  claim never panics

  size = matrix.size()
  if size < min_coarsened { return 0 }

  width = nodes.width_of(matrix)
  for_levels = best_levels_size(matrix, width)
  if not is_worth_renumbering(matrix, width) { return for_levels }

  Renumbered { size, coefficient_count: renumbering.most_kept(matrix) }.end() + for_levels
}

// Returns the same for a matrix that has ties.
pub fn best_tied_memory_size(matrix: Matrix, ties: [Tie]) -> Size {
  proved require matrix.is_sound()

  if matrix.size() < min_coarsened { return 0 }

  width = nodes.width_of(matrix, is_tied: true)
  rewriting.likely_size(matrix, ties, width) + best_levels_size(matrix, width)
}

fn best_levels_size(matrix: Matrix, width: Width) -> Size {
  proved require matrix.is_sound(), matrix.size() > 0

  is_stretched = width == 1 and grain.is_stretched(matrix)
  matrix.size() * if is_stretched { stretched_level_items } else { level_items }
}

// A wide node's unknowns share their cache lines, so there's less to gain.
fn is_worth_renumbering(matrix: Matrix, width: Width) -> Bool {
  proved require matrix.is_sound()

  width == 1 and renumbering.is_scattered(matrix)
}

// Builds what it can in `memory`. `scratch` needs three items for each unknown.
pub fn Plan.new(
  operator: Operator,
  may_renumber: Bool,
  edit memory: [F64],
  edit scratch: [F64],
) -> Plan {
  proved require operator.is_sound()

  size = operator.matrix.size()
  var plan = Plan.plain(nodes.width_of(operator.matrix, is_tied: operator.is_tied()))

  // These aren't renumbered either, so they take exactly the iterations that the least work does.
  if size < min_coarsened or mixes_directions(operator, plan.width, edit scratch[..size]) {
    return plan
  }

  if may_renumber {
    plan.renumbered = renumber(operator, plan.width, edit memory, edit scratch)
  }

  plan.hierarchy = match plan.width {
    1 => build_levels<1>(operator, plan.renumbered, edit memory, edit scratch)
    2 => build_levels<2>(operator, plan.renumbered, edit memory, edit scratch)
    else => build_levels<3>(operator, plan.renumbered, edit memory, edit scratch)
  }

  plan
}

// Returns whether levels would mix a solid's directions. The caller's own rows say that, so with
// ties it goes by all that have a diagonal, even a follower's.
fn mixes_directions(operator: Operator, width: Width, edit scratch: [F64]) -> Bool {
  proved require operator.is_sound(), scratch.size == operator.matrix.size(), scratch.size > 0

  (matrix, own_inverses) = (operator.matrix, operator.tying.own_inverses)
  if not operator.is_tied() {
    return directions.are_mixed(matrix, operator.inverse_diagonal, width)
  }

  vectors.fill_by(edit scratch, row => if matrix.at(row, row) > 0.0 {
    own_inverses[row]
  } else {
    still
  })

  directions.are_mixed(matrix, scratch, width)
}

// Returns none if that isn't worthwhile, or wouldn't leave room for the levels, or there are ties.
fn renumber(
  operator: Operator,
  width: Width,
  edit memory: [F64],
  edit scratch: [F64],
) -> Renumbered? {
  proved require operator.is_sound()

  matrix = operator.matrix
  room = memory.size - min_level_items * matrix.size()
  if operator.is_tied() or room <= 0 or not is_worth_renumbering(matrix, width) { return none }
  renumbering.renumber(matrix, operator.inverse_diagonal, edit memory[..room], edit scratch)
}

// The levels are built from a renumbered matrix, or one that's rewritten for the ties, or else the
// caller's own.
fn build_levels<width>(
  operator: Operator,
  renumbered: Renumbered?,
  edit memory: [F64],
  edit scratch: [F64],
) -> Hierarchy {
  if renumbered is some(found) {
    memory.edit_split(found.end(), (edit own, edit rest) => {
      levels.build<1>(found.matrix(own), found.inverses(own), edit rest, edit scratch)
    })
  } else if operator.is_tied() {
    build_from_rewritten<width>(operator, edit memory, edit scratch)
  } else {
    levels.build<width>(operator.matrix, operator.inverse_diagonal, edit memory, edit scratch)
  }
}

// Levels that take in every tie are best. But a hub can overfill them, and long ties the memory.
fn build_from_rewritten<width>(
  operator: Operator,
  edit memory: [F64],
  edit scratch: [F64],
) -> Hierarchy {
  least = min_level_items * operator.inverse_diagonal.size
  if memory.size < least { return Hierarchy.empty() }

  var hierarchy = Hierarchy.empty()
  for attempt, reach in rewriting.reaches {
    rewritten = rewriting.rewrite<width>(
      operator.matrix,
      operator.tying,
      operator.inverse_diagonal,
      reach,
      edit memory[least..],
      edit scratch,
    ) else continue

    hierarchy = memory.edit_split(memory.size - rewritten.memory_size(), (edit front, edit own) => {
      levels.build<width>(rewritten.matrix(own), rewritten.inverses(own), edit front, edit scratch)
    })

    if hierarchy.is_complete or (attempt > 0 and not hierarchy.levels().is_empty()) { break }
  }

  hierarchy
}

pub fn Plan.is_renumbered(self) -> Bool { @renumbered is not none }

pub fn Plan.is_plain(self) -> Bool { @renumbered is none and @hierarchy.levels().is_empty() }

// Does what `gradients.run` does, in the caller's numbering, and spoils `residual`. It only
// leaves a direction in `scratch` if that had no curvature.
pub fn Plan.run(
  self,
  operator: Operator,
  limits: Limits,
  edit residual: [F64],
  edit scratch: [F64],
  edit memory: [F64],
) -> Run {
  require limits.max_iterations > 0
  claim 1 <= result.iterations <= limits.max_iterations

  round = Round {
    tying: operator.tying,
    inverse_diagonal: operator.inverse_diagonal,
    hierarchy: @hierarchy,
    limits,
  }

  if @renumbered is some(renumbered) {
    return run_renumbered(renumbered, round, edit residual, edit scratch, edit memory)
  }

  match @width {
    1 => gradients.run<1>(operator.matrix, round, edit residual, edit scratch, edit memory)
    2 => gradients.run<2>(operator.matrix, round, edit residual, edit scratch, edit memory)
    else => gradients.run<3>(operator.matrix, round, edit residual, edit scratch, edit memory)
  }
}

// Carries the residual to the new numbering, and the results back.
fn run_renumbered(
  renumbered: Renumbered,
  round: Round,
  edit residual: [F64],
  edit scratch: [F64],
  edit memory: [F64],
) -> Run {
  require round.limits.max_iterations > 0
  claim 1 <= result.iterations <= round.limits.max_iterations

  size = residual.size
  renumbered.to_new(memory, edit residual, edit scratch[..size])
  run = memory.edit_split(renumbered.end(), (edit own, edit rest) => {
    in_new_order = Round { ..round, inverse_diagonal: renumbered.inverses(own) }
    gradients.run<1>(renumbered.matrix(own), in_new_order, edit residual, edit scratch, edit rest)
  })

  renumbered.to_old(memory, edit scratch[..size], edit residual)
  if run.ending is :no_curvature(_) {
    renumbered.to_old(memory, edit scratch[size..2 * size], edit residual)
  }

  run
}
