// How much error the options allow of one set of equations. `acceptance` judges an attempt by this.

import ./equations { Errors }
import ./problem { Report }

pub data Tolerances {
  // An error within this is enough by itself.
  absolute: F64,
  relative: F64,
  // The errors when every free unknown is 0.
  at_rest: Errors,
}

// Returns the most that the error may be.
pub fn Tolerances.plain(self) -> F64 { max(@absolute, @relative * @at_rest.plain) }

// Returns the most that the scaled error may be, before any allowance for rounding.
pub fn Tolerances.scaled(self) -> F64 { @relative * @at_rest.scaled }

// Returns the same with the allowance, which depends on the attempt.
pub fn Tolerances.scaled_allowing_for(self, errors: Errors) -> F64 {
  max(@scaled(), errors.allowance)
}

pub fn Tolerances.report(self, errors: Errors, iterations: Int) -> Report {
  Report {
    error: errors.plain,
    tolerance: @plain(),
    iterations,
    scaled_error: errors.scaled,
    scaled_tolerance: @scaled_allowing_for(errors),
  }
}

// A round aims to leave at most this much of an error that's over its tolerance.
pub const most_left = 0.25
