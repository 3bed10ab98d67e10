// The equations `A x = b`, and how far an `x` is from satisfying them.

import parallel
import ./blocks { Blocks }
import ./exact
import ./matrix { Matrix }
import ./passing
import ./problem { Conflict, Problem }
import ./ties { Tie, are_followed, are_valid, is_follower, is_tied, with_followers }
import ./vectors

// An unknown whose value is given. Its own equation is then left out.
pub data Fixed { unknown: Int, value: F64 }

pub data Equations { matrix: Matrix, rhs: [F64], fixed: [Fixed], ties: [Tie] = [] }

pub spec fn is_fixed(fixed: [Fixed], unknown: Int) -> Bool {
  fixed.any(given => given.unknown == unknown)
}

// Each fixed unknown equals every value that it's given, and has the very bits of the last one. So
// 0 won't do for -0.
pub spec fn has_fixed_values(x: [F64], fixed: [Fixed]) -> Bool {
  (every given in fixed {
    0 <= given.unknown < x.size and x[given.unknown] == given.value
  }) and has_last_bits(x, fixed)
}

spec fn has_last_bits(x: [F64], fixed: [Fixed]) -> Bool {
  every position, given in fixed {
    (0 <= given.unknown < x.size and identical(x[given.unknown], given.value))
      or any later in position + 1..fixed.size { fixed[later].unknown == given.unknown }
  }
}

// The matrix is sound, the ties are valid, and everything is for this many unknowns.
pub spec fn Equations.are_sound(self, size: Int) -> Bool {
  @matrix.is_sound()
    and @matrix.row_starts.size == size + 1
    and @rhs.size == size
    and (every given in @fixed { 0 <= given.unknown < size })
    and are_valid(@ties, @fixed, size)
}

// The unknown is free, or is a follower.
pub spec fn Equations.is_unfixed(self, unknown: Int) -> Bool {
  0 <= unknown < @matrix.row_starts.size - 1 and not is_fixed(@fixed, unknown)
}

pub spec fn Equations.is_free(self, unknown: Int) -> Bool {
  @is_unfixed(unknown) and not is_follower(@ties, unknown)
}

// Each unknown's diagonal coefficient, plus each of its followers' times the weight squared.
pub spec fn Equations.diagonals(self) -> [F64] {
  rows = range_list(0, @matrix.row_starts.size - 1)
  own = rows.map(row => @matrix.coefficient(row, row))
  rows.map(row => passing.total_of(row, own, :weight_squared, @ties))
}

// Each free unknown's item of `b - A x`, plus each of its followers' times the weight. The others
// have 0.
pub spec fn Equations.residual_of(self, x: [F64]) -> [F64] {
  rows = range_list(0, x.size)
  highs = rows.map(row => @row_error(row, x))
  lows = rows.map(row => if is_tied(@ties, row) { @lost_from_error(row, x) } else { 0.0 })
  rows.map(row => if @is_free(row) {
    passing.total_error_of(row, highs, lows, @ties).high
  } else {
    0.0
  })
}

pub spec fn Equations.error_of(self, x: [F64]) -> F64 { vectors.length(@residual_of(x)) }

// Each free unknown's item, divided by its diagonal.
spec fn Equations.scaled(self, items: [F64]) -> [F64] {
  diagonals = @diagonals()
  range_list(0, items.size)
    .map(row => if @is_free(row) { items[row] / diagonals[row] } else { 0.0 })
}

pub spec fn Equations.scaled_error_of(self, x: [F64]) -> F64 {
  vectors.length(@scaled(@residual_of(x)))
}

// What rounding can account for in each unknown's error.
spec fn Equations.allowances_of(self, x: [F64]) -> [F64] {
  rows = range_list(0, x.size)
  own = rows.map(row => @row_allowance(row, x))
  rows.map(row => passing.total_of(row, own, :weight_unsigned, @ties))
}

pub spec fn Equations.allowance_of(self, x: [F64]) -> F64 {
  vectors.length(@scaled(@allowances_of(x)))
}

// The vector that has the fixed values and 0 for each free unknown, with the followers following.
pub spec fn Equations.at_rest(self, size: Int) -> [F64] {
  with_followers(@ties, range_list(0, size).map(row => last_fixed_value(@fixed, row, 0.0)))
}

// `x` has the fixed values, and each follower has what its tie gives.
pub spec fn Equations.are_kept_by(self, x: [F64]) -> Bool {
  has_fixed_values(x, @fixed) and are_followed(@ties, x)
}

// The last value that `fixed` gives an unknown, if it gives any.
spec fn last_fixed_value(fixed: [Fixed], unknown: Int, otherwise: F64) -> F64 {
  last = fixed.last() else return otherwise
  if last.unknown == unknown {
    last.value
  } else {
    last_fixed_value(fixed[..fixed.size - 1], unknown, otherwise)
  }
}

// Gives each fixed unknown its value. One may be listed twice, as where two edges of a mesh meet,
// but not with different values.
pub fn impose(fixed: [Fixed], edit x: [F64]) fails Problem {
  claim if fails problem {
    problem is :fixed_outside(_) | :fixed_not_finite(_) | :fixed_twice(_)
  }

  claim if succeeds { has_fixed_values(x, fixed) }
  claim if succeeds {
    every row in 0..x.size {
      identical(x[row], last_fixed_value(fixed, row, (old x)[row]))
    }
  }

  for position, given in fixed {
    invariant has_last_bits(x, fixed[..position])
    invariant every row in 0..x.size {
      identical(x[row], last_fixed_value(fixed[..position], row, (old x)[row]))
    }

    if not 0 <= given.unknown < x.size { fail :fixed_outside(position) }
    if not given.value.is_finite() { fail :fixed_not_finite(position) }
    x[given.unknown] = given.value
  }

  for given in fixed {
    if x[given.unknown] != given.value {
      fail :fixed_twice(Conflict {
        unknown: given.unknown,
        one: given.value,
        other: x[given.unknown],
      })
    }
  }
}

// Returns one item of `b - A x`. It's exact but for one rounding, since plain arithmetic can round
// a large error away when `x` is large.
pub fn Equations.row_error(self, row: Int, x: [F64]) -> F64 {
  spec start = @matrix.row_starts.get(row) else 0
  spec end = @matrix.row_starts.get(row + 1) else 0
  claim identical(
    result,
    exact.shortfall(@rhs[row], @matrix.values[start..end], @matrix.columns[start..end], x),
  )

  exact.shortfall(@rhs[row], @matrix.values_of(row), @matrix.columns_of(row), x)
}

// Returns what that rounding loses.
fn Equations.lost_from_error(self, row: Int, x: [F64]) -> F64 {
  exact.lost_from_shortfall(@rhs[row], @matrix.values_of(row), @matrix.columns_of(row), x)
}

// Rounding can account for an error of this fraction of a row's terms.
pub const rounding = 16.0 * F64.epsilon()

// Returns that fraction of a row's load and products, added without their signs. It's taken of each
// term, since their whole sum may overflow.
pub inline fn Equations.row_allowance(self, row: Int, x: [F64]) -> F64 {
  values = @matrix.values_of(row)
  var sum = rounding * @rhs[row].abs()
  for k, column in @matrix.columns_of(row) { sum += (values[k] * (rounding * x[column])).abs() }
  sum
}

// Three lengths over the free unknowns. In the last two, each row is divided by its diagonal.
pub data Errors {
  plain: F64,
  scaled: F64,
  // The scaled error that rounding can account for.
  allowance: F64,
}

pub spec fn Equations.errors_of(self, x: [F64]) -> Errors {
  Errors { plain: @error_of(x), scaled: @scaled_error_of(x), allowance: @allowance_of(x) }
}

// Sets `residual` to the free unknowns' errors, with 0 for the others. `scratch` needs three such
// vectors.
pub fn Equations.measure(self, x: [F64], edit residual: [F64], edit scratch: [F64]) -> Errors {
  proved require residual.size == x.size, scratch.size >= 3 * x.size, @are_sound(x.size)
  claim never panics
  claim identical(residual, @residual_of(x))
  claim identical(result, @errors_of(x))

  size = x.size
  if @ties.is_empty() {
    @measure_untied(x, edit residual, edit scratch[..size], edit scratch[size..2 * size])
  } else {
    @measure_tied(
      x,
      edit residual,
      edit scratch[..size],
      edit scratch[size..2 * size],
      edit scratch[2 * size..3 * size],
    )
  }

  lengths = vectors.three_lengths(residual, scratch[..size], scratch[size..2 * size])
  Errors { plain: lengths[0], scaled: lengths[1], allowance: lengths[2] }
}

fn Equations.measure_tied(
  self,
  x: [F64],
  edit residual: [F64],
  edit scaled: [F64],
  edit allowances: [F64],
  edit diagonals: [F64],
) {
  proved require residual.size == x.size, scaled.size == x.size, allowances.size == x.size
  proved require diagonals.size == x.size, @are_sound(x.size)
  claim never panics
  claim identical(residual, @residual_of(x))
  claim identical(scaled, @scaled(@residual_of(x)))
  claim identical(allowances, @scaled(@allowances_of(x)))

  @find_tied_errors(x, edit residual, edit scaled, edit allowances)
  @find_diagonals(edit diagonals)
  vectors.fill_by(edit scaled, row => residual[row] / diagonals[row])
  vectors.fill_by(edit allowances, row => @row_allowance(row, x))
  passing.pass_amounts(@ties, :weight_unsigned, edit allowances)
  for row, edit allowance in allowances { allowance /= diagonals[row] }

  @fill_unfree(0.0, edit residual)
  @fill_unfree(0.0, edit scaled)
  @fill_unfree(0.0, edit allowances)
}

// Sets each unknown's error, with those of its followers. `lows` and `marks` are scratch.
fn Equations.find_tied_errors(
  self,
  x: [F64],
  edit errors: [F64],
  edit lows: [F64],
  edit marks: [F64],
) {
  marks.fill(0.0)
  for tie in @ties {
    marks[tie.follower] = 1.0
    for leader in tie.leaders { marks[leader.unknown] = 1.0 }
  }

  vectors.fill_by(edit errors, row => @row_error(row, x))
  vectors.fill_by(edit lows, row => if marks[row] == 1.0 { @lost_from_error(row, x) } else { 0.0 })
  passing.pass_errors(@ties, edit errors, edit lows)
}

pub fn Equations.find_diagonals(self, edit diagonals: [F64]) {
  proved require @are_sound(diagonals.size)
  claim never panics
  claim identical(diagonals, @diagonals())

  vectors.fill_by(edit diagonals, row => @matrix.at(row, row))
  passing.pass_amounts(@ties, :weight_squared, edit diagonals)
}

// Gives this value to the items of the fixed unknowns and the followers.
pub fn Equations.fill_unfree(self, value: F64, edit items: [F64]) {
  proved require @are_sound(items.size)
  claim never panics
  claim every row in 0..items.size {
    identical(items[row], if @is_free(row) { (old items)[row] } else { value })
  }

  for given in @fixed { items[given.unknown] = value }
  for tie in @ties { items[tie.follower] = value }
}

// Without ties it takes just one pass over the matrix.
fn Equations.measure_untied(
  self,
  x: [F64],
  edit residual: [F64],
  edit scaled: [F64],
  edit allowances: [F64],
) {
  proved require residual.size == x.size, scaled.size == x.size, allowances.size == x.size
  proved require @are_sound(x.size), @ties.is_empty()
  claim never panics
  claim identical(residual, @residual_of(x))
  claim identical(scaled, @scaled(@residual_of(x)))
  claim identical(allowances, @scaled(@allowances_of(x)))

  blocks = Blocks.of(x.size)
  parallel.each_index(blocks.count, k => {
    invariant every row in 0..min(k * blocks.size, x.size) {
      @is_measured(row, x, residual[row], scaled[row], allowances[row])
    }

    @measure_block(
      k * blocks.size,
      x,
      edit residual.chunk_up_to(k, blocks.size),
      edit scaled.chunk_up_to(k, blocks.size),
      edit allowances.chunk_up_to(k, blocks.size),
    )
  })

  for position, given in @fixed {
    invariant every row in 0..x.size {
      if @fixed[..position].any(each => each.unknown == row) {
        identical((residual[row], scaled[row], allowances[row]), (0.0, 0.0, 0.0))
      } else {
        @is_measured(row, x, residual[row], scaled[row], allowances[row])
      }
    }

    (residual[given.unknown], scaled[given.unknown], allowances[given.unknown]) = (0.0, 0.0, 0.0)
  }
}

spec fn Equations.is_measured(
  self,
  row: Int,
  x: [F64],
  error: F64,
  scaled: F64,
  allowance: F64,
) -> Bool {
  diagonal = @matrix.coefficient(row, row)
  identical(error, @row_error(row, x))
    and identical(scaled, @row_error(row, x) / diagonal)
    and identical(allowance, @row_allowance(row, x) / diagonal)
}

fn Equations.measure_block(
  self,
  first: Size,
  x: [F64],
  edit residual: [F64],
  edit scaled: [F64],
  edit allowances: [F64],
) {
  proved require scaled.size == residual.size, allowances.size == residual.size
  proved require first + residual.size <= x.size, @are_sound(x.size)
  claim never panics
  claim every at in 0..residual.size {
    @is_measured(first + at, x, residual[at], scaled[at], allowances[at])
  }

  for at in 0..residual.size {
    row = first + at
    prove @matrix.is_sound_row(row)
    prove every column in @matrix.columns_of(row) { 0 <= column < x.size }
    residual[at] = @row_error(row, x)
    diagonal = @matrix.at(row, row)
    scaled[at] = residual[at] / diagonal
    allowances[at] = @row_allowance(row, x) / diagonal
  }
}
