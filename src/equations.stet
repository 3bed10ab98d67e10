// The equations `A x = b`, and how far an `x` is from satisfying them.

import math
import parallel
import ./blocks { Blocks }
import ./exact
import ./followers { Followers, Share, shares_of }
import ./matrix { Matrix }
import ./problem { Conflict, Problem }
import ./ties { Tie, are_followed, are_valid, is_follower, is_leader, with_followers }
import ./vectors

// An unknown whose value is given. Its own equation is then left out.
pub data Fixed { unknown: Int, value: F64 }

pub data Equations { matrix: Matrix, rhs: [F64], fixed: [Fixed], ties: [Tie] = [] }

pub spec fn is_fixed(fixed: [Fixed], unknown: Int) -> Bool {
  fixed.any(given => given.unknown == unknown)
}

// Each fixed unknown equals every value that it's given, and has the very bits of the last one. So
// 0 won't do for -0.
pub spec fn has_fixed_values(x: [F64], fixed: [Fixed]) -> Bool {
  (every given in fixed {
    0 <= given.unknown < x.size and x[given.unknown] == given.value
  }) and has_last_bits(x, fixed)
}

spec fn has_last_bits(x: [F64], fixed: [Fixed]) -> Bool {
  every position, given in fixed {
    (0 <= given.unknown < x.size and identical(x[given.unknown], given.value))
      or any later in position + 1..fixed.size { fixed[later].unknown == given.unknown }
  }
}

// The matrix is sound, the ties are valid, and everything is for this many unknowns.
pub spec fn Equations.are_sound(self, size: Int) -> Bool {
  @matrix.is_sound()
    and @matrix.row_starts.size == size + 1
    and @rhs.size == size
    and (every given in @fixed { 0 <= given.unknown < size })
    and are_valid(@ties, @fixed, size)
}

// The unknown is free, or is a follower.
pub spec fn Equations.is_unfixed(self, unknown: Int) -> Bool {
  0 <= unknown < @matrix.row_starts.size - 1 and not is_fixed(@fixed, unknown)
}

pub spec fn Equations.is_free(self, unknown: Int) -> Bool {
  @is_unfixed(unknown) and not is_follower(@ties, unknown)
}

// The items are 0 just for the fixed unknowns and the followers.
pub spec fn Equations.are_free_where_nonzero(self, items: [F64]) -> Bool {
  every row, item in items { (item != 0.0) == @is_free(row) }
}

// The unknown isn't fixed, no tie names it, and it has no coefficients. It still counts as free, so
// its load is part of the error.
pub spec fn Equations.is_unused(self, unknown: Int) -> Bool {
  @is_free(unknown) and not is_leader(@ties, unknown) and @matrix.has_only_zeros(unknown)
}

// Returns whether an unknown has no coefficients and no followers. If it's free, it's then unused.
pub fn Equations.is_bare(self, followers: Followers, row: Int) -> Bool {
  proved require @matrix.is_sound(),
    followers.are_for(@ties, @matrix.size()),
    0 <= row < @matrix.size()
  claim never panics
  claim if @is_free(row) { result == @is_unused(row) }
  claim if result { @diagonal_at(row) == 0.0 }

  followers.of_leader(row).is_empty() and @matrix.is_blank(row)
}

// An unused unknown's diagonal is 0, which leaves an error of 0 as it is, and makes any other
// infinite.
inline fn per_diagonal(amount: F64, diagonal: F64) -> F64 {
  if amount == 0.0 { 0.0 } else { amount / diagonal }
}

// The free unknowns' errors, with 0 for the others.
pub spec fn Equations.residual_of(self, x: [F64]) -> [F64] {
  range_list(0, x.size).map(row => if @is_free(row) { @error_at(row, x) } else { 0.0 })
}

pub spec fn Equations.error_of(self, x: [F64]) -> F64 { vectors.length(@residual_of(x)) }

// Each free unknown's error, divided by its diagonal.
spec fn Equations.scaled_residual_of(self, x: [F64]) -> [F64] {
  range_list(0, x.size).map(row => if @is_free(row) {
    per_diagonal(@error_at(row, x), @diagonal_at(row))
  } else {
    0.0
  })
}

pub spec fn Equations.scaled_error_of(self, x: [F64]) -> F64 {
  vectors.length(@scaled_residual_of(x))
}

// The same, with what rounding can account for in place of each error.
spec fn Equations.allowances_of(self, x: [F64]) -> [F64] {
  range_list(0, x.size).map(row => if @is_free(row) {
    per_diagonal(@allowance_at(row, x), @diagonal_at(row))
  } else {
    0.0
  })
}

pub spec fn Equations.allowance_of(self, x: [F64]) -> F64 { vectors.length(@allowances_of(x)) }

// An unknown's item of `b - A x`, plus each of its followers' times the weight.
pub spec fn Equations.error_at(self, row: Int, x: [F64]) -> F64 {
  shares = shares_of(row, @ties)
  if shares.is_empty() { return @row_error(row, x) }
  @plus_errors(@plus_error(math.ExactSum.new(), 1.0, row, x), shares, x).value()
}

spec fn Equations.plus_errors(
  self,
  sum: math.ExactSum,
  shares: [Share],
  x: [F64],
) -> math.ExactSum {
  share = shares.first() else return sum
  @plus_errors(@plus_error(sum, share.weight, share.follower, x), shares[1..], x)
}

// An unknown's diagonal coefficient, plus each of its followers' times the weight squared.
pub spec fn Equations.diagonal_at(self, row: Int) -> F64 {
  @plus_diagonals(@matrix.coefficient(row, row), shares_of(row, @ties))
}

spec fn Equations.plus_diagonals(self, sum: F64, shares: [Share]) -> F64 {
  share = shares.first() else return sum
  diagonal = @matrix.coefficient(share.follower, share.follower)
  @plus_diagonals(sum + share.weight * diagonal * share.weight, shares[1..])
}

// An unknown's row's allowance, plus each of its followers' times the weight without its sign.
pub spec fn Equations.allowance_at(self, row: Int, x: [F64]) -> F64 {
  @plus_allowances(@row_allowance(row, x), shares_of(row, @ties), x)
}

spec fn Equations.plus_allowances(self, sum: F64, shares: [Share], x: [F64]) -> F64 {
  share = shares.first() else return sum
  @plus_allowances(sum + share.weight.abs() * @row_allowance(share.follower, x), shares[1..], x)
}

// The vector that has the fixed values and 0 for each free unknown, with the followers following.
pub spec fn Equations.at_rest(self, size: Int) -> [F64] {
  with_followers(@ties, range_list(0, size).map(row => last_fixed_value(@fixed, row, 0.0)))
}

// `x` has the fixed values, and each follower has what its tie gives.
pub spec fn Equations.are_kept_by(self, x: [F64]) -> Bool {
  has_fixed_values(x, @fixed) and are_followed(@ties, x)
}

// The last value that `fixed` gives an unknown, if it gives any.
spec fn last_fixed_value(fixed: [Fixed], unknown: Int, otherwise: F64) -> F64 {
  claim is_fixed(fixed, unknown) or identical(result, otherwise)

  last = fixed.last() else return otherwise
  if last.unknown == unknown {
    last.value
  } else {
    last_fixed_value(fixed[..fixed.size - 1], unknown, otherwise)
  }
}

// Gives each fixed unknown its value. One may be listed twice, as where two edges of a mesh meet,
// but not with different values.
pub fn impose(fixed: [Fixed], edit x: [F64]) fails Problem {
  claim if fails problem {
    problem is :fixed_outside(_) | :fixed_not_finite(_) | :fixed_twice(_)
  }

  claim if succeeds { has_fixed_values(x, fixed) }
  claim if succeeds {
    every row in 0..x.size { is_fixed(fixed, row) or identical(x[row], (old x)[row]) }
  }

  claim if succeeds {
    every row in 0..x.size {
      identical(x[row], last_fixed_value(fixed, row, (old x)[row]))
    }
  }

  for position, given in fixed {
    invariant has_last_bits(x, fixed[..position])
    invariant every row in 0..x.size {
      identical(x[row], last_fixed_value(fixed[..position], row, (old x)[row]))
    }

    if not 0 <= given.unknown < x.size { fail :fixed_outside(position) }
    if not given.value.is_finite() { fail :fixed_not_finite(position) }
    x[given.unknown] = given.value
  }

  for given in fixed {
    if x[given.unknown] != given.value {
      fail :fixed_twice(Conflict {
        unknown: given.unknown,
        one: given.value,
        other: x[given.unknown],
      })
    }
  }
}

// Returns one item of `b - A x`. It's exact but for one rounding, since plain arithmetic can round
// a large error away when `x` is large.
pub fn Equations.row_error(self, row: Int, x: [F64]) -> F64 {
  spec start = @matrix.row_starts.get(row) else 0
  spec end = @matrix.row_starts.get(row + 1) else 0
  claim identical(
    result,
    exact.shortfall(@rhs[row], @matrix.values[start..end], @matrix.columns[start..end], x),
  )

  exact.shortfall(@rhs[row], @matrix.values_of(row), @matrix.columns_of(row), x)
}

// Does the same for a leader. The forces that its ties carry cancel in the sum.
fn Equations.leader_error(self, followers: Followers, row: Int, x: [F64]) -> F64 {
  spec whole = @plus_errors(@plus_error(math.ExactSum.new(), 1.0, row, x), shares_of(row, @ties), x)
  proved require @are_sound(x.size), followers.are_for(@ties, x.size), 0 <= row < x.size
  claim never panics
  claim identical(result, whole.value())

  var sum = @plus_error(math.ExactSum.new(), 1.0, row, x)
  for share in followers.of_leader(row) {
    invariant identical(@plus_errors(sum, _rest.remaining(), x), whole)

    sum = @plus_error(sum, share.weight, share.follower, x)
  }

  sum.value()
}

// Adds `weight` times a row's error.
fn Equations.plus_error(
  self,
  take sum: math.ExactSum,
  weight: F64,
  row: Int,
  x: [F64],
) -> math.ExactSum {
  sum.add_product(weight, @rhs[row])
  values = @matrix.values_of(row)
  for k, column in @matrix.columns_of(row) {
    exact.add_triple_product(edit sum, -values[k], x[column], weight)
  }

  sum
}

// Returns an unknown's diagonal, with its followers' added in.
pub inline fn Equations.diagonal(self, followers: Followers, row: Int) -> F64 {
  proved require @matrix.is_sound(),
    followers.are_for(@ties, @matrix.size()),
    0 <= row < @matrix.size()
  claim never panics
  claim identical(result, @diagonal_at(row))

  var sum = @matrix.at(row, row)
  for share in followers.of_leader(row) {
    invariant identical(@plus_diagonals(sum, _rest.remaining()), @diagonal_at(row))

    // In this order a diagonal of 0 adds nothing, even if the weight's square would overflow.
    sum += share.weight * @matrix.at(share.follower, share.follower) * share.weight
  }

  sum
}

// Rounding can account for an error of this fraction of a row's terms.
pub const rounding = 16.0 * F64.epsilon()

// Returns that fraction of a row's load and products, added without their signs. It's taken of each
// term, since their whole sum may overflow.
pub inline fn Equations.row_allowance(self, row: Int, x: [F64]) -> F64 {
  values = @matrix.values_of(row)
  var sum = rounding * @rhs[row].abs()
  for k, column in @matrix.columns_of(row) { sum += (values[k] * (rounding * x[column])).abs() }
  sum
}

// Returns an unknown's allowance, with its followers' added in.
pub inline fn Equations.allowance(self, followers: Followers, row: Int, x: [F64]) -> F64 {
  proved require @are_sound(x.size), followers.are_for(@ties, x.size), 0 <= row < x.size
  claim never panics
  claim identical(result, @allowance_at(row, x))

  var sum = @row_allowance(row, x)
  for share in followers.of_leader(row) {
    invariant _rest.are_linked()
    invariant identical(@plus_allowances(sum, _rest.remaining(), x), @allowance_at(row, x))

    sum += share.weight.abs() * @row_allowance(share.follower, x)
  }

  sum
}

// Gives this value to the items of the fixed unknowns and the followers.
pub fn Equations.fill_unfree(self, value: F64, edit items: [F64]) {
  proved require @are_sound(items.size)
  claim never panics
  claim every row in 0..items.size {
    identical(items[row], if @is_free(row) { (old items)[row] } else { value })
  }

  for given in @fixed { items[given.unknown] = value }
  for tie in @ties { items[tie.follower] = value }
}

// Three lengths over the free unknowns. In the last two, each row is divided by its diagonal.
pub data Errors {
  plain: F64,
  scaled: F64,
  // The scaled error that rounding can account for.
  allowance: F64,
}

pub spec fn Equations.errors_of(self, x: [F64]) -> Errors {
  Errors { plain: @error_of(x), scaled: @scaled_error_of(x), allowance: @allowance_of(x) }
}

// Sets `residual` to the free unknowns' errors, with 0 for the others. `scratch` needs two such
// vectors.
pub fn Equations.measure(
  self,
  followers: Followers,
  x: [F64],
  edit residual: [F64],
  edit scratch: [F64],
) -> Errors {
  proved require residual.size == x.size, scratch.size >= 2 * x.size, @are_sound(x.size)
  proved require followers.are_for(@ties, x.size)
  claim never panics
  claim identical(residual, @residual_of(x))
  claim identical(result, @errors_of(x))

  @measure_into(
    followers,
    x,
    edit residual,
    edit scratch[..x.size],
    edit scratch[x.size..2 * x.size],
  )
}

fn Equations.measure_into(
  self,
  followers: Followers,
  x: [F64],
  edit residual: [F64],
  edit scaled: [F64],
  edit allowances: [F64],
) -> Errors {
  proved require residual.size == x.size, scaled.size == x.size, allowances.size == x.size
  proved require @are_sound(x.size), followers.are_for(@ties, x.size)
  claim never panics
  claim identical(residual, @residual_of(x))
  claim identical(result, @errors_of(x))

  blocks = Blocks.of(x.size)
  parallel.each_index(blocks.count, k => {
    invariant every row in 0..min(k * blocks.size, x.size) {
      @is_measured(row, x, residual[row], scaled[row], allowances[row])
    }

    @measure_block(
      followers,
      k * blocks.size,
      x,
      edit residual.chunk_up_to(k, blocks.size),
      edit scaled.chunk_up_to(k, blocks.size),
      edit allowances.chunk_up_to(k, blocks.size),
    )
  })

  @fill_unfree(0.0, edit residual)
  @fill_unfree(0.0, edit scaled)
  @fill_unfree(0.0, edit allowances)

  prove identical(residual, @residual_of(x))
  prove identical(scaled, @scaled_residual_of(x))
  prove identical(allowances, @allowances_of(x))

  lengths = vectors.three_lengths(residual, scaled, allowances)
  Errors { plain: lengths[0], scaled: lengths[1], allowance: lengths[2] }
}

spec fn Equations.is_measured(
  self,
  row: Int,
  x: [F64],
  error: F64,
  scaled: F64,
  allowance: F64,
) -> Bool {
  identical(error, @error_at(row, x))
    and identical(scaled, per_diagonal(@error_at(row, x), @diagonal_at(row)))
    and identical(allowance, per_diagonal(@allowance_at(row, x), @diagonal_at(row)))
}

fn Equations.measure_block(
  self,
  followers: Followers,
  first: Size,
  x: [F64],
  edit residual: [F64],
  edit scaled: [F64],
  edit allowances: [F64],
) {
  proved require scaled.size == residual.size, allowances.size == residual.size
  proved require first + residual.size <= x.size, @are_sound(x.size)
  proved require followers.are_for(@ties, x.size)
  claim never panics
  claim every at in 0..residual.size {
    @is_measured(first + at, x, residual[at], scaled[at], allowances[at])
  }

  for at in 0..residual.size {
    row = first + at
    prove @matrix.is_sound_row(row)
    prove every column in @matrix.columns_of(row) { 0 <= column < x.size }
    residual[at] = if followers.of_leader(row).is_empty() {
      @row_error(row, x)
    } else {
      @leader_error(followers, row, x)
    }

    diagonal = @diagonal(followers, row)
    scaled[at] = per_diagonal(residual[at], diagonal)
    allowances[at] = per_diagonal(@allowance(followers, row, x), diagonal)
  }
}
