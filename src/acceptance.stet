// Decides whether an attempt is an answer. Its error has to be within the absolute tolerance, or
// else it has to pass three tests:
// 1. The error is small.
// 2. So is the scaled error, in which a stiff part's large forces don't hide the others.
// 3. The imbalance is small beside the forces that it really carries, which `balance` measures.

import ./balance { Imbalance }
import ./equations { Equations, Errors }
import ./followers { Followers }
import ./tolerances { Tolerances }

pub type Verdict =
  | accepted
  // It fails one of the first two tests, so the third wasn't tried.
  | too_far
  // It fails just the third.
  | unbalanced(Imbalance)

// `errors` and `residual` are what `measure` found of `x`.
pub fn judge(
  equations: Equations,
  followers: Followers,
  tolerances: Tolerances,
  x: [F64],
  errors: Errors,
  residual: [F64],
  edit scratch: [F64],
) -> Verdict {
  proved require equations.are_sound(x.size), followers.are_for(equations.ties, x.size)
  proved require identical(tolerances.at_rest, equations.errors_of(equations.at_rest(x.size)))
  proved require identical(errors, equations.errors_of(x))
  proved require identical(residual, equations.residual_of(x)), scratch.size == x.size
  claim (result is :accepted) == is_answer(x, equations, tolerances)

  if errors.plain <= tolerances.absolute { return :accepted }
  if not (errors.plain <= tolerances.plain()) { return :too_far }

  most_scaled = tolerances.scaled_allowing_for(errors)
  if not (errors.scaled <= most_scaled and most_scaled.is_finite()) { return :too_far }

  imbalance = balance.check(equations, followers, tolerances, x, errors, residual, edit scratch)
    else return :accepted
  :unbalanced(imbalance)
}

pub spec fn is_answer(x: [F64], equations: Equations, tolerances: Tolerances) -> Bool {
  most_scaled = max(tolerances.scaled(), equations.allowance_of(x))
  equations.error_of(x) <= tolerances.absolute
    or (equations.error_of(x) <= tolerances.plain()
      and equations.scaled_error_of(x) <= most_scaled
      and most_scaled.is_finite()
      and balance.is_kept_by(x, equations, tolerances.relative))
}
