part proofs/matrix

import parallel
import ./blocks { Blocks, max_blocks }
import ./problem { Entry, Problem, expect_size, expect_at_least }

// A square matrix in compressed rows, as `assemble` leaves it. Row `r` is at
// `row_starts[r]..row_starts[r + 1]` of `columns` and `values`.
pub data Matrix { row_starts: [Int], columns: [i32], values: [F64] }

// The rows follow one another from the start of the arrays, and each is sound.
pub spec fn Matrix.is_sound(self) -> Bool {
  @row_starts.size > 0
    and @row_starts[0] == 0
    and @values.size == @columns.size
    and every row in 0..@row_starts.size - 1 { @is_sound_row(row) }
}

// The row's columns are inside the matrix and increase, and its values are finite.
pub spec fn Matrix.is_sound_row(self, row: Int) -> Bool {
  if not (0 <= row < @row_starts.size - 1 and @values.size == @columns.size) { return false }

  (start, end) = (@row_starts[row], @row_starts[row + 1])
  0 <= start <= end <= @columns.size
    and (every k in start..end {
      0 <= @columns[k] < @row_starts.size - 1 and @values[k].is_finite()
    })
    and every k in start + 1..end { @columns[k - 1] < @columns[k] }
}

// Position `k` of the arrays is part of this row.
pub spec fn Matrix.is_in_row(self, k: Int, row: Int) -> Bool {
  0 <= row < @row_starts.size - 1
    and @row_starts[row] <= k < @row_starts[row + 1]
    and 0 <= k < @columns.size
    and k < @values.size
}

// It's sound, and each unknown whose item of `inverses` isn't 0 has a diagonal.
pub spec fn Matrix.goes_with(self, inverses: [F64]) -> Bool {
  @is_sound()
    and inverses.size == @row_starts.size - 1
    and every row, inverse in inverses { inverse == 0.0 or @coefficient(row, row) > 0.0 }
}

// What the arrays say that a coefficient is, without any of the code's searching.
pub spec fn Matrix.coefficient(self, row: Int, column: Int) -> F64 {
  opaque

  @coefficient_before(@columns.size, row, column)
}

spec fn Matrix.coefficient_before(self, end: Int, row: Int, column: Int) -> F64 {
  if end <= 0 { return 0.0 }
  if @is_in_row(end - 1, row) and @columns[end - 1] == column { return @values[end - 1] }
  @coefficient_before(end - 1, row, column)
}

pub spec fn Matrix.has_only_zeros(self, row: Int) -> Bool {
  opaque

  every column in 0..@row_starts.size - 1 { @coefficient(row, column) == 0.0 }
}

pub inline fn Matrix.size(self) -> Int { @row_starts.size - 1 }

pub inline fn Matrix.columns_of(self, row: Int) -> [i32] {
  @columns[@row_starts[row]..@row_starts[row + 1]]
}

pub inline fn Matrix.values_of(self, row: Int) -> [F64] {
  @values[@row_starts[row]..@row_starts[row + 1]]
}

// Returns a coefficient, which is 0 if it isn't stored.
pub fn Matrix.at(self, row: Int, column: Int) -> F64 {
  claim if @is_sound_row(row) { identical(result, @coefficient(row, column)) }

  columns = @columns_of(row)
  found = columns.partition_point(stored => stored < column)
  if found < columns.size and columns[found] == column { @values_of(row)[found] } else { 0.0 }
}

// Returns whether each of a row's coefficients is 0 or missing.
pub fn Matrix.is_blank(self, row: Int) -> Bool {
  proved require @is_sound(), 0 <= row < @size()
  claim never panics
  claim result == @has_only_zeros(row)

  proof zeros_are_stored(self, row)
  @values_of(row).all(value => value == 0.0)
}

// The arrays are the caller's, and needn't have come from `assemble`, so nothing else may read a
// matrix until it has passed this.
pub fn Matrix.check(self) fails Problem {
  claim succeeds == @is_sound()
  claim never panics

  expect_at_least(:row_starts, @row_starts.size, 1)
  expect_size(:values, @values.size, @columns.size)
  if @row_starts[0] != 0 { fail :row_not_compressed(0) }

  blocks = Blocks.of(@size())
  var is_sound = [true; max_blocks]
  parallel.each_index(blocks.count, k => {
    invariant if is_sound[..k].all(verdict => verdict) {
      every row in 0..min(k * blocks.size, @size()) { @is_sound_row(row) }
    }

    is_sound[k] = @has_sound_rows(k * blocks.size, min((k + 1) * blocks.size, @size()))
  })

  if is_sound[..blocks.count].any(verdict => not verdict) { @find_fault() }
}

// Returns whether `find_fault` would pass these rows, without stopping at each coefficient.
simd fn Matrix.has_sound_rows(self, first: Int, end: Int) -> Bool {
  require 0 <= first < end < @row_starts.size, @values.size == @columns.size
  claim if result {
    every row in first..end { @is_sound_row(row) }
  }

  starts = @row_starts[first..end + 1]
  (low, high) = (starts[0], starts[starts.size - 1])
  if not (starts.is_sorted() and 0 <= low and high <= @columns.size) { return false }

  // A column may fail to increase only where a row starts.
  (columns, values, size) = (@columns[low..high], @values[low..high], @size())
  var faults = 0
  for k, column in columns {
    invariant if faults == 0 {
      every at in low..low + k { 0 <= @columns[at] < size and @values[at].is_finite() }
    }

    faults += Int(not ((0 <= column) & (column < size) & values[k].is_finite()))
  }

  spec bad_entries = faults
  for k in 1..columns.size {
    invariant faults == bad_entries + falls(@columns, low, min(low + k, high))

    faults += Int(columns[k] <= columns[k - 1])
  }

  proof starts_increase(starts)
  proof falls_split(@columns, low, max(starts[1] - 1, low), high)
  for row in 1..starts.size - 1 {
    spec to_come = falls(@columns, max(starts[row] - 1, low), high)

    invariant bad_entries + to_come <= faults <= 2 * columns.size
    invariant if faults == to_come {
      every done in 0..row { falls(@columns, starts[done], starts[done + 1]) == 0 }
    }

    start = starts[row]
    proof falls_split(@columns, max(start - 1, low), max(starts[row + 1] - 1, low), high)
    proof falls_split(@columns, start - 1, start, starts[row + 1])
    if low < start < starts[row + 1] { faults -= Int(@columns[start] <= @columns[start - 1]) }
  }

  faults == 0
}

// Fails at the first row or coefficient that's at fault, if there is one.
fn Matrix.find_fault(self) fails Problem {
  require @row_starts.size > 0, @row_starts[0] == 0, @values.size == @columns.size
  claim succeeds == @is_sound()

  for row in 0..@size() {
    invariant 0 <= @row_starts[row] and every done in 0..row { @is_sound_row(done) }

    (start, end) = (@row_starts[row], @row_starts[row + 1])
    if not start <= end <= @columns.size { fail :row_not_compressed(row) }

    var last_column = -1
    for position in start..end {
      invariant last_column == if position == start { -1 } else { Int(@columns[position - 1]) }
      invariant every k in start..position { 0 <= @columns[k] < @size() and @values[k].is_finite() }
      invariant every k in start + 1..position { @columns[k - 1] < @columns[k] }

      entry = Entry { position, row, column: @columns[position], value: @values[position] }
      entry.check(@size())
      if entry.column <= last_column { fail :row_not_compressed(row) }
      last_column = entry.column
    }
  }
}
