// Renumbers the unknowns of a matrix whose neighbors are far apart in memory. Nearly every
// coefficient of such a matrix costs a cache miss, which makes a pass over it several times slower.
//
// The iteration then runs on rounded coefficients in the new order. That's safe, since it only
// proposes a correction, and the error is always measured from the caller's matrix. But it can be
// a poor correction where materials are very unequal, so `solve` may have to go back to that
// matrix.

import parallel
import ./blocks { Blocks, max_blocks }
import ./matrix { Matrix }
import ./nodes
import ./packed { Packed, labeled, lengths_to_starts, mask_for }
import ./tally { Tally }
import ./words { number_in, word }

// A shorter vector stays in a core's cache, in any order.
const min_size = 100_000

// Returns whether rows that follow one another seldom read the same cache lines of a vector.
pub fn is_scattered(matrix: Matrix) -> Bool {
  proved require matrix.is_sound()
  claim never panics

  if matrix.size() < min_size { return false }

  var lines = Tally<Bool, 512>.new(false), reads = 0, misses = 0
  for sample in 0..64 {
    start = matrix.row_starts[matrix.size() / 64 * sample]
    for k, column in matrix.columns[start..matrix.row_starts[matrix.size()]].first_items(256) {
      invariant lines.count <= k

      lines.update(column / 8, _ => {})
      reads += 1
    }

    misses += lines.count
    lines.drain((_, _) => {})
  }

  2 * misses > reads
}

// The memory has each new row's old number, the inverse diagonal, the row starts and the values.
pub data Renumbered { size: Size, coefficient_count: Size }

pub fn Renumbered.end(self) -> Size { 3 * @size + 1 + @coefficient_count }

pub fn Renumbered.inverses(self, memory: [F64]) -> [F64] { memory[@size..2 * @size] }

pub fn Renumbered.matrix(self, memory: [F64]) -> Packed {
  Packed.of(memory[2 * @size..3 * @size + 1], memory[3 * @size + 1..@end()])
}

// Puts a vector in the new order.
pub fn Renumbered.to_new(self, memory: [F64], edit items: [F64], edit scratch: [F64]) {
  gather(memory[..@size], items, edit scratch)
  items.copy_from(scratch)
}

// Puts a vector back in the caller's order.
pub fn Renumbered.to_old(self, memory: [F64], edit items: [F64], edit scratch: [F64]) {
  scratch.copy_from(items)
  for row, old_row in memory[..@size] { items[number_in(old_row)] = scratch[row] }
}

fn gather(order: [F64], items: [F64], edit gathered: [F64]) {
  gathered.parallel_chunks(Blocks.of(gathered.size).size, (first, edit block) => {
    for at, edit item in block { item = items[number_in(order[first + at])] }
  })
}

// Zeros and mere rounding are left out, and so are the rows of still unknowns.
inline fn is_kept(value: F64, inverse_diagonal: F64) -> Bool {
  value.abs() * inverse_diagonal > 1e-14
}

// Returns at least as many as the coefficients that `renumber` will keep.
pub fn most_kept(matrix: Matrix) -> Size {
  proved require matrix.is_sound()
  claim never panics
  claim result <= matrix.columns.size

  blocks = Blocks.of(matrix.size())
  var counts = [0; max_blocks]
  parallel.each_index(blocks.count, k => {
    invariant counts[..k].sum() <= matrix.row_starts[min(k * blocks.size, matrix.size())]

    counts[k] = most_kept_in(matrix, k * blocks.size, min((k + 1) * blocks.size, matrix.size()))
  })

  counts[..blocks.count].sum()
}

fn most_kept_in(matrix: Matrix, first: Int, end: Int) -> Int {
  proved require matrix.is_sound(), 0 <= first <= end <= matrix.size()
  claim never panics
  claim 0 <= result <= matrix.row_starts[end] - matrix.row_starts[first]

  var count = 0
  for row in first..end {
    invariant 0 <= count <= matrix.row_starts[row] - matrix.row_starts[first]

    count += count_in_row(matrix.values_of(row), 1.0 / matrix.at(row, row))
  }

  count
}

// Returns none if `memory` is too small. `scratch` needs two items for each unknown.
pub fn renumber(
  matrix: Matrix,
  inverses: [F64],
  edit memory: [F64],
  edit scratch: [F64],
) -> Renumbered? {
  size = inverses.size
  count = count_kept(matrix, inverses, edit scratch[..size])
  renumbered = Renumbered { size, coefficient_count: count }
  if renumbered.end() > memory.size { return none }

  find_order(matrix, edit memory[..size], edit scratch[size..2 * size])
  gather(memory[..size], inverses, edit memory[size..2 * size])
  gather(memory[..2 * size][..size], scratch[..size], edit memory[2 * size + 1..3 * size + 1])
  _ = lengths_to_starts(edit memory[2 * size..3 * size + 1])

  memory.edit_split(3 * size + 1, (edit front, edit values) => {
    values[..count].parallel_chunks(1 << 17, (start, edit chunk) => {
      first = front[2 * size..].partition_point(row_start => number_in(row_start) <= start) - 1
      fill_rows(
        matrix,
        order: front[first..size],
        inverses: front[size + first..2 * size],
        numbers: scratch[size..2 * size],
        skipped: start - number_in(front[2 * size + first]),
        edit chunk,
      )
    })
  })

  renumbered
}

// Sets how many coefficients each row keeps, and returns the total.
fn count_kept(matrix: Matrix, inverses: [F64], edit counts: [F64]) -> Size {
  counts.parallel_chunks(Blocks.of(counts.size).size, (first, edit block) => {
    for at, edit count in block {
      count = word(count_in_row(matrix.values_of(first + at), inverses[first + at]))
    }
  })

  counts.sum(count => number_in(count))
}

simd fn count_in_row(values: [F64], inverse: F64) -> Int {
  claim 0 <= result <= values.size

  var count = 0
  for line in 0..4 { values.prefetch(512 + 8 * line) }
  for value in values { count += Int(is_kept(value, inverse)) }
  count
}

// This is added to a row in the list once it has been met a second time.
const met_again = 1 << 40

// Lists the rows breadth first, and gives each its new number. Reading a row is slow, so a long one
// is passed over if it has been met twice. Other rows nearly always lead to its neighbors, and any
// that they miss are listed later.
fn find_order(matrix: Matrix, edit order: [F64], edit numbers: [F64]) {
  unmet = numbers.size
  mark = if matrix.row_starts[unmet] >= 12 * unmet { met_again } else { 0 }
  numbers.fill(word(unmet))
  var next = 0, count = 0
  for seed in 0..numbers.size {
    if number_in(numbers[seed]) != unmet { continue }
    (order[count], numbers[seed]) = (word(seed), word(count))
    count += 1

    while next < count {
      if next + 96 < count {
        (far, near) = (number_in(order[next + 96]), number_in(order[next + 32]))
        if far < met_again { matrix.row_starts.prefetch(far) }
        if near < met_again { prefetch_columns(matrix, near) }
      }

      row = number_in(order[next])
      order[next] = word(row % met_again)
      next += 1
      if row >= met_again { continue }

      columns = matrix.columns_of(row)
      for column in columns { numbers.prefetch(column) }
      for column in columns {
        number = number_in(numbers[column])
        if number == unmet {
          (order[count], numbers[column]) = (word(Int(column)), word(count))
          count += 1
        } else if number >= next {
          order[number] = word(number_in(order[number]) | mark)
        }
      }
    }
  }
}

inline fn prefetch_columns(matrix: Matrix, row: Int) {
  for line in 0..3 { matrix.columns.prefetch(matrix.row_starts[row] + 13 * line) }
}

// Fills `values` from the rows that have these old numbers, leaving out the first `skipped`.
fn fill_rows(
  matrix: Matrix,
  order: [F64],
  inverses: [F64],
  numbers: [F64],
  skipped: Int,
  edit values: [F64],
) {
  mask = mask_for(numbers.size)
  var used = -skipped
  for at, old_row in order {
    if at + 24 < order.size {
      matrix.row_starts.prefetch(number_in(order[at + 24]))
      nodes.prefetch<1>(matrix, number_in(order[at + 8]))
    }

    columns = matrix.columns_of(number_in(old_row))
    for k, value in matrix.values_of(number_in(old_row)) {
      if used == values.size { return }

      // Whether a coefficient is kept is hard to predict, so one that isn't gets overwritten.
      if used >= 0 {
        values[used] = labeled(value, number_in(numbers[columns[k]]), mask)
      }

      used += Int(is_kept(value, inverses[at]))
    }
  }
}
