// The equations `A x = b`, and how far an `x` is from satisfying them.

import parallel
import ./blocks { Blocks }
import ./exact
import ./matrix { Matrix }
import ./problem { Conflict, Problem }
import ./vectors

// An unknown whose value is given. Its own equation is then left out.
pub data Fixed { unknown: Int, value: F64 }

pub data Equations { matrix: Matrix, rhs: [F64], fixed: [Fixed] }

pub spec fn is_fixed(fixed: [Fixed], unknown: Int) -> Bool {
  fixed.any(given => given.unknown == unknown)
}

// Each fixed unknown equals every value that it's given, and has the very bits of the last one. So
// 0 won't do for -0.
pub spec fn has_fixed_values(x: [F64], fixed: [Fixed]) -> Bool {
  (every given in fixed {
    0 <= given.unknown < x.size and x[given.unknown] == given.value
  }) and has_last_bits(x, fixed)
}

spec fn has_last_bits(x: [F64], fixed: [Fixed]) -> Bool {
  every position, given in fixed {
    (0 <= given.unknown < x.size and identical(x[given.unknown], given.value))
      or any later in position + 1..fixed.size { fixed[later].unknown == given.unknown }
  }
}

// The matrix is sound, and it, `rhs` and `fixed` are all for this many unknowns.
pub spec fn Equations.are_sound(self, size: Int) -> Bool {
  @matrix.is_sound()
    and @matrix.row_starts.size == size + 1
    and @rhs.size == size
    and every given in @fixed { 0 <= given.unknown < size }
}

pub spec fn Equations.is_free(self, unknown: Int) -> Bool {
  0 <= unknown < @matrix.row_starts.size - 1 and not @fixed.any(given => given.unknown == unknown)
}

// The items of `b - A x`, with 0 for each fixed unknown.
pub spec fn Equations.residual_of(self, x: [F64]) -> [F64] {
  range_list(0, x.size).map(row => {
    if @fixed.any(given => given.unknown == row) { 0.0 } else { @row_error(row, x) }
  })
}

pub spec fn Equations.error_of(self, x: [F64]) -> F64 { vectors.length(@residual_of(x)) }

// Each free unknown's item of `b - A x`, divided by its diagonal coefficient.
spec fn Equations.scaled_residual_of(self, x: [F64]) -> [F64] {
  range_list(0, x.size).map(row => {
    if @fixed.any(given => given.unknown == row) {
      0.0
    } else {
      @row_error(row, x) / @matrix.coefficient(row, row)
    }
  })
}

pub spec fn Equations.scaled_error_of(self, x: [F64]) -> F64 {
  vectors.length(@scaled_residual_of(x))
}

// The same, with what rounding can account for in place of each row's error.
spec fn Equations.allowances_of(self, x: [F64]) -> [F64] {
  range_list(0, x.size).map(row => {
    if @fixed.any(given => given.unknown == row) {
      0.0
    } else {
      @row_allowance(row, x) / @matrix.coefficient(row, row)
    }
  })
}

pub spec fn Equations.allowance_of(self, x: [F64]) -> F64 { vectors.length(@allowances_of(x)) }

// The vector that has the fixed values, and 0 for each free unknown.
pub spec fn at_rest(fixed: [Fixed], size: Int) -> [F64] {
  range_list(0, size).map(row => last_fixed_value(fixed, row, 0.0))
}

// The last value that `fixed` gives an unknown, if it gives any.
spec fn last_fixed_value(fixed: [Fixed], unknown: Int, otherwise: F64) -> F64 {
  last = fixed.last() else return otherwise
  if last.unknown == unknown {
    last.value
  } else {
    last_fixed_value(fixed[..fixed.size - 1], unknown, otherwise)
  }
}

// Gives each fixed unknown its value. One may be listed twice, as where two edges of a mesh meet,
// but not with different values.
pub fn impose(fixed: [Fixed], edit x: [F64]) fails Problem {
  claim if fails problem {
    problem is :fixed_outside(_) | :fixed_not_finite(_) | :fixed_twice(_)
  }

  claim if succeeds { has_fixed_values(x, fixed) }
  claim if succeeds {
    every row in 0..x.size {
      identical(x[row], last_fixed_value(fixed, row, (old x)[row]))
    }
  }

  for position, given in fixed {
    invariant has_last_bits(x, fixed[..position])
    invariant every row in 0..x.size {
      identical(x[row], last_fixed_value(fixed[..position], row, (old x)[row]))
    }

    if not 0 <= given.unknown < x.size { fail :fixed_outside(position) }
    if not given.value.is_finite() { fail :fixed_not_finite(position) }
    x[given.unknown] = given.value
  }

  for given in fixed {
    if x[given.unknown] != given.value {
      fail :fixed_twice(Conflict {
        unknown: given.unknown,
        one: given.value,
        other: x[given.unknown],
      })
    }
  }
}

// Returns one item of `b - A x`. It's exact but for one rounding, since plain arithmetic can round
// a large error away when `x` is large.
pub fn Equations.row_error(self, row: Int, x: [F64]) -> F64 {
  spec start = @matrix.row_starts.get(row) else 0
  spec end = @matrix.row_starts.get(row + 1) else 0
  claim identical(
    result,
    exact.shortfall(@rhs[row], @matrix.values[start..end], @matrix.columns[start..end], x),
  )

  exact.shortfall(@rhs[row], @matrix.values_of(row), @matrix.columns_of(row), x)
}

// Rounding can account for an error of this fraction of a row's terms.
pub const rounding = 16.0 * F64.epsilon()

// Returns that fraction of a row's load and products, added without their signs. It's taken of each
// term, since their whole sum may overflow.
pub inline fn Equations.row_allowance(self, row: Int, x: [F64]) -> F64 {
  values = @matrix.values_of(row)
  var sum = rounding * @rhs[row].abs()
  for k, column in @matrix.columns_of(row) { sum += (values[k] * (rounding * x[column])).abs() }
  sum
}

// Three lengths over the free unknowns. In the last two, each row is divided by its diagonal.
pub data Errors {
  plain: F64,
  scaled: F64,
  // The scaled error that rounding can account for.
  allowance: F64,
}

pub spec fn Equations.errors_of(self, x: [F64]) -> Errors {
  Errors { plain: @error_of(x), scaled: @scaled_error_of(x), allowance: @allowance_of(x) }
}

// Sets `residual` to `b - A x`, with 0 for each fixed unknown. `scratch` needs two such vectors.
pub fn Equations.measure(self, x: [F64], edit residual: [F64], edit scratch: [F64]) -> Errors {
  proved require residual.size == x.size, scratch.size >= 2 * x.size, @are_sound(x.size)
  claim never panics
  claim identical(residual, @residual_of(x))
  claim identical(result, @errors_of(x))

  @measure_into(x, edit residual, edit scratch[..x.size], edit scratch[x.size..2 * x.size])
}

fn Equations.measure_into(
  self,
  x: [F64],
  edit residual: [F64],
  edit scaled: [F64],
  edit allowances: [F64],
) -> Errors {
  proved require residual.size == x.size, scaled.size == x.size, allowances.size == x.size
  proved require @are_sound(x.size)
  claim never panics
  claim identical(residual, @residual_of(x))
  claim identical(result, @errors_of(x))

  blocks = Blocks.of(x.size)
  parallel.each_index(blocks.count, k => {
    invariant every row in 0..min(k * blocks.size, x.size) {
      @is_measured(row, x, residual[row], scaled[row], allowances[row])
    }

    @measure_block(
      k * blocks.size,
      x,
      edit residual.chunk_up_to(k, blocks.size),
      edit scaled.chunk_up_to(k, blocks.size),
      edit allowances.chunk_up_to(k, blocks.size),
    )
  })

  for position, given in @fixed {
    invariant every row in 0..x.size {
      if @fixed[..position].any(each => each.unknown == row) {
        identical((residual[row], scaled[row], allowances[row]), (0.0, 0.0, 0.0))
      } else {
        @is_measured(row, x, residual[row], scaled[row], allowances[row])
      }
    }

    (residual[given.unknown], scaled[given.unknown], allowances[given.unknown]) = (0.0, 0.0, 0.0)
  }

  prove identical(residual, @residual_of(x))
  prove identical(scaled, @scaled_residual_of(x))
  prove identical(allowances, @allowances_of(x))

  lengths = vectors.three_lengths(residual, scaled, allowances)
  Errors { plain: lengths[0], scaled: lengths[1], allowance: lengths[2] }
}

spec fn Equations.is_measured(
  self,
  row: Int,
  x: [F64],
  error: F64,
  scaled: F64,
  allowance: F64,
) -> Bool {
  diagonal = @matrix.coefficient(row, row)
  identical(error, @row_error(row, x))
    and identical(scaled, @row_error(row, x) / diagonal)
    and identical(allowance, @row_allowance(row, x) / diagonal)
}

fn Equations.measure_block(
  self,
  first: Size,
  x: [F64],
  edit residual: [F64],
  edit scaled: [F64],
  edit allowances: [F64],
) {
  proved require scaled.size == residual.size, allowances.size == residual.size
  proved require first + residual.size <= x.size, @are_sound(x.size)
  claim never panics
  claim every at in 0..residual.size {
    @is_measured(first + at, x, residual[at], scaled[at], allowances[at])
  }

  for at in 0..residual.size {
    row = first + at
    prove @matrix.is_sound_row(row)
    prove every column in @matrix.columns_of(row) { 0 <= column < x.size }
    residual[at] = @row_error(row, x)
    diagonal = @matrix.at(row, row)
    scaled[at] = residual[at] / diagonal
    allowances[at] = @row_allowance(row, x) / diagonal
  }
}
