import parallel
import ./blocks { Blocks, max_blocks }
import ./problem { Entry, Problem, expect_size, expect_at_least }

// A square matrix in compressed rows, as `assemble` leaves it. Row `r` is at
// `row_starts[r]..row_starts[r + 1]` of `columns` and `values`.
pub data Matrix { row_starts: [Int], columns: [i32], values: [F64] }

pub inline fn Matrix.size(self) -> Int { @row_starts.size - 1 }

pub inline fn Matrix.columns_of(self, row: Int) -> [i32] {
  @columns[@row_starts[row]..@row_starts[row + 1]]
}

pub inline fn Matrix.values_of(self, row: Int) -> [F64] {
  @values[@row_starts[row]..@row_starts[row + 1]]
}

// Returns a coefficient, which is 0 if it isn't stored.
pub fn Matrix.at(self, row: Int, column: Int) -> F64 {
  columns = @columns_of(row)
  found = columns.partition_point(stored => stored < column)
  if found < columns.size and columns[found] == column { @values_of(row)[found] } else { 0.0 }
}

// The arrays are the caller's, and needn't have come from `assemble`, so nothing else may read a
// matrix until it has passed this.
pub fn Matrix.check(self) fails Problem {
  expect_at_least(:row_starts, @row_starts.size, 1)
  expect_size(:values, @values.size, @columns.size)
  if @row_starts[0] != 0 { fail :row_not_compressed(0) }

  blocks = Blocks.of(@size())
  var is_sound = [true; max_blocks]
  parallel.each_index(blocks.count, k => {
    is_sound[k] = @has_sound_rows(k * blocks.size, min((k + 1) * blocks.size, @size()))
  })

  if is_sound[..blocks.count].any(verdict => not verdict) { @find_fault() }
}

// Returns whether `find_fault` would pass these rows, without stopping at each coefficient.
simd fn Matrix.has_sound_rows(self, first: Int, end: Int) -> Bool {
  starts = @row_starts[first..end + 1]
  (low, high) = (starts[0], starts[starts.size - 1])
  if not (starts.is_sorted() and 0 <= low and high <= @columns.size) { return false }

  // A column may fail to increase only where a row starts.
  (columns, values, size) = (@columns[low..high], @values[low..high], @size())
  var faults = 0
  for k, column in columns {
    faults += Int(not ((0 <= column) & (column < size) & values[k].is_finite()))
  }

  for k in 1..columns.size { faults += Int(columns[k] <= columns[k - 1]) }
  for row in 1..starts.size - 1 {
    start = starts[row]
    if low < start < starts[row + 1] { faults -= Int(@columns[start] <= @columns[start - 1]) }
  }

  faults == 0
}

// Fails at the first row or coefficient that's at fault, if there is one.
fn Matrix.find_fault(self) fails Problem {
  for row in 0..@size() {
    (start, end) = (@row_starts[row], @row_starts[row + 1])
    if not start <= end <= @columns.size { fail :row_not_compressed(row) }

    var last_column = -1
    for position in start..end {
      entry = Entry { position, row, column: @columns[position], value: @values[position] }
      entry.check(@size())
      if entry.column <= last_column { fail :row_not_compressed(row) }
      last_column = entry.column
    }
  }
}
