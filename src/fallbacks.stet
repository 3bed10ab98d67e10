// Chooses the plan for each round of a solve, and falls back from one that isn't working. These are
// tried in order, starting from the first that suits the matrix and fits:
// 1. Levels, on a renumbered matrix. That's rounded, so it's given up if a round stalls or breaks
//    down, or once it has had its rounds.
// 2. Levels, on the caller's matrix. They can overflow where it doesn't, and they magnify mere
//    rounding in a model that's loose but balanced, so they're given up if a round breaks down.
// 3. The diagonal alone, after which there's nothing to try.
//
// A round *breaks down* if it overflows, or meets a direction that seems to have no curvature. Such
// a direction is kept as a *suspect*, in case the solve fails after all. The suspects are at the
// start of the spare part of `work`, and the plan has the rest.

import ./gradients { Ending, Limits, Push, Run }
import ./plan { Operator, Plan }
import ./problem { Report }
import ./tolerances { Tolerances }

// The second round on a renumbered matrix makes up for its rounding. If that isn't enough, the
// rounding outweighs the model's weakest links, and each further round would gain little.
const max_renumbered_rounds = 2

pub type Planner {
  plan: Plan,
  // The next round starts by building another. A solve that needs no round builds none.
  needs_plan: Bool,
  rounds: Int,
  pub readonly suspect_count: Size,
}

pub fn Planner.new() -> Planner {
  Planner { plan: Plan.plain(), needs_plan: true, rounds: 0, suspect_count: 0 }
}

// Does what `Plan.run` does, with the best plan that's left.
pub fn Planner.run_round(
  edit self,
  operator: Operator,
  limits: Limits,
  edit residual: [F64],
  edit scratch: [F64],
  edit spare: [F64],
) -> Run {
  require limits.max_iterations > 0
  proved require operator.is_sound()
  claim 1 <= result.iterations <= limits.max_iterations

  if @plan.is_renumbered() and @rounds == max_renumbered_rounds { @fall_back() }

  edit memory = spare[@suspect_count * residual.size..]
  if @needs_plan {
    @plan = Plan(operator, may_renumber: @rounds == 0, edit memory, edit scratch)
    @needs_plan = false
  }

  @rounds += 1
  @plan.run(operator, limits, edit residual, edit scratch, edit memory)
}

// Returns false if no other plan would help.
pub fn Planner.fall_back_from_stall(edit self) -> Bool {
  if not @plan.is_renumbered() { return false }

  @fall_back()
  true
}

// Returns false if no other plan is left. `direction` is the round's last.
pub fn Planner.fall_back_from_breakdown(
  edit self,
  ending: Ending,
  direction: [F64],
  edit spare: [F64],
) -> Bool {
  if @plan.is_plain() { return false }

  if ending is :no_curvature(_) {
    // The plan that's given up took more memory than this.
    spare.chunk(@suspect_count, direction.size).copy_from(direction)
    @suspect_count += 1
  }

  @fall_back()
  true
}

fn Planner.fall_back(edit self) {
  if @plan.is_renumbered() { @needs_plan = true } else { @plan = Plan.plain(@plan.width) }
}

// Returns whether no other plan could get past the push that a round met, starting from this
// report. A renumbered matrix is rounded, so a push along it is no guide to that.
pub fn Planner.is_hopeless(self, push: Push, report: Report, tolerances: Tolerances) -> Bool {
  @plan.is_plain() or (not @plan.is_renumbered() and rules_out_balance(push, report, tolerances))
}

// A push that's less than this much of a round's starting error could be that round's own rounding.
const min_push = 1e-10

// Returns whether the push is enough by itself to fail one of the first two tests.
fn rules_out_balance(push: Push, report: Report, tolerances: Tolerances) -> Bool {
  (plain, scaled) = (push.plain * report.error, push.scaled * report.error)
  plain > max(report.tolerance, min_push * report.error)
    or (plain > tolerances.absolute
      and scaled > max(report.scaled_tolerance, min_push * report.scaled_error))
}
