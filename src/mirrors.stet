// Pairs each coefficient below the diagonal with its mirror image, on several threads.
//
// Reading the rows in order meets each column's coefficients in order. Their mirror images are one
// row's, also in order, so a cursor for each row finds them with no search.

part proofs/mirrors

import parallel
import ./matrix { Matrix, coefficient_is_stored_or_zero, columns_increase, stored_is_coefficient }
import ./words { number_in, word }

// Each thread takes a panel of columns. More panels would mean more passes over the rows.
const max_panels = 8
const min_panel_size = 2048

// Mirror images may be far apart, so they're fetched in batches.
const batch_size = 128

data Pair { row: Int, column: i32, position: Int, mirror_position: Int }

// The coefficient equals its mirror image, or is let off.
pub spec fn agrees(
  matrix: Matrix,
  row: Int,
  column: Int,
  may_differ: fn(Int, Int, F64, F64) -> Bool,
) -> Bool {
  opaque

  (value, mirror) = (matrix.coefficient(row, column), matrix.coefficient(column, row))
  value == mirror or (0 <= column < row <= 1 << 56 and may_differ(row, column, value, mirror))
}

// That's so below the diagonal, in the columns `first..end`.
pub spec fn all_agree(
  matrix: Matrix,
  first: Int,
  end: Int,
  may_differ: fn(Int, Int, F64, F64) -> Bool,
) -> Bool {
  every column in first..end {
    every row in column + 1..matrix.row_starts.size - 1 { agrees(matrix, row, column, may_differ) }
  }
}

// Returns whether each coefficient's mirror image is stored, and either equals it or is let off by
// `may_differ`. That's given the row, the column and the two values. `cursors` is scratch.
pub inline fn all_match(
  matrix: Matrix,
  edit cursors: [F64],
  may_differ: pure fn(Int, Int, F64, F64) -> Bool,
) -> Bool {
  require cursors.size == matrix.size()
  proved require matrix.is_sound()
  claim never panics
  claim if result { all_agree(matrix, 0, cursors.size, may_differ) }

  panel_size = max(cursors.size.ceil_div(max_panels), min_panel_size)
  var matched = [true; max_panels]
  parallel.each_index(cursors.size.ceil_div(panel_size), k => {
    edit own = cursors.chunk_up_to(k, panel_size)
    matched[k] = match_panel(matrix, k * panel_size, edit own, may_differ)
  })

  matched.all(verdict => verdict)
}

// Does that for the columns from `first` on that there are cursors for.
inline fn match_panel(
  matrix: Matrix,
  first: Int,
  edit cursors: [F64],
  may_differ: fn(Int, Int, F64, F64) -> Bool,
) -> Bool {
  proved require matrix.is_sound(), 0 <= first <= matrix.row_starts.size - 1 - cursors.size
  claim never panics
  claim if result { all_agree(matrix, first, first + cursors.size, may_differ) }

  for at, edit cursor in cursors {
    invariant every k in 0..at {
      is_behind(matrix, first + k, position_in(cursors[k]), may_differ)
    }

    row = first + at
    proof columns_increase(matrix, row)
    start = matrix.row_starts[row] + count_below(matrix.columns_of(row), row + 1)
    cursor = word(start)
  }

  end = first + cursors.size
  var batch = [Pair { row: 0, column: 0, position: 0, mirror_position: 0 }; batch_size], count = 0
  for row in first..matrix.size() {
    invariant 0 <= count < batch_size and are_pairs(matrix, first, cursors.size, batch[..count])
    invariant are_met(matrix, first, cursors, batch[..count], row, 0, may_differ)

    proof columns_increase(matrix, row)
    (columns, limit) = (matrix.columns_of(row), min(row, end))
    spec start = matrix.row_starts[row]
    if columns.is_empty() or columns[0] >= limit { continue }

    var k = count_below(columns, first)
    proof start_is_met(matrix, first, cursors, batch[..count], row, start + k, may_differ)
    while k < columns.size and columns[k] < limit {
      invariant 0 <= k
        and 0 <= count < batch_size
        and are_pairs(matrix, first, cursors.size, batch[..count])
      invariant are_met(matrix, first, cursors, batch[..count], row, start + k, may_differ)

      spec earlier = batch[..count]
      position = matrix.row_starts[row] + k
      batch[count] = Pair { row, column: columns[k], position, mirror_position: 0 }
      cursors.prefetch(columns[k] - first)
      (count, k) = (count + 1, k + 1)
      proof pair_is_met(matrix, first, cursors, earlier, batch[..count], row, position, may_differ)
      if count == batch_size {
        spec waiting = batch[..count]
        spec before = cursors
        if not match_batch(matrix, first, edit cursors, edit batch, may_differ) { return false }
        count = 0
        proof batch_is_met(
          matrix,
          first,
          before,
          waiting,
          cursors,
          batch[..count],
          row,
          start + k,
          may_differ,
        )
      }
    }
  }

  spec waiting = batch[..count]
  spec before = cursors
  if not match_batch(matrix, first, edit cursors, edit batch[..count], may_differ) { return false }
  proof batch_is_met(
    matrix,
    first,
    before,
    waiting,
    cursors,
    batch[..0],
    matrix.size(),
    0,
    may_differ,
  )

  // A cursor that isn't at its row's end has missed a coefficient, or strayed into another row.
  for at, cursor in cursors {
    if number_in(cursor) != matrix.row_starts[first + at + 1] { return false }
  }

  prove all_agree(matrix, first, end, may_differ) by {
    prove every column in first..end {
      every row in column + 1..matrix.size() { agrees(matrix, row, column, may_differ) }
    } by {
      pair_agrees(matrix, first, cursors, batch[..0], row, column, may_differ)
    }
  }

  true
}

inline fn count_below(columns: [i32], limit: Int) -> Int {
  columns.partition_point(column => column < limit)
}

inline fn match_batch(
  matrix: Matrix,
  first: Int,
  edit cursors: [F64],
  edit batch: [Pair],
  may_differ: fn(Int, Int, F64, F64) -> Bool,
) -> Bool {
  proved require matrix.is_sound(),
    are_pairs(matrix, first, cursors.size, batch),
    are_behind(matrix, first, cursors, may_differ)
  claim never panics
  claim have_advanced(old cursors, cursors)
  claim if result { are_behind(matrix, first, cursors, may_differ) }
  claim if result {
    every pair in old batch {
      is_settled(matrix, first, cursors, pair.row, pair.column, may_differ)
    }
  }

  for at, edit pair in batch {
    invariant are_handed_out(first, old cursors, cursors, batch[..at])
    invariant every each in cursors { position_in(each) <= matrix.columns.size + at }

    spec before = cursors
    spec earlier = batch[..at]
    edit cursor = cursors[pair.column - first]
    pair.mirror_position = number_in(cursor)
    cursor = word(pair.mirror_position + 1)
    prove position_in(cursor) == pair.mirror_position + 1
    matrix.columns.prefetch(pair.mirror_position)
    matrix.values.prefetch(pair.mirror_position)
    matrix.values.prefetch(pair.position)
    proof one_is_handed_out(first, old cursors, before, earlier, cursors, batch[..at + 1])
  }

  for pair in batch {
    column = matrix.columns.get(pair.mirror_position) else return false
    if column != pair.row { return false }

    (value, mirror) = (matrix.values[pair.position], matrix.values[pair.mirror_position])
    if not (value == mirror or may_differ(pair.row, pair.column, value, mirror)) { return false }
    proof stored_is_coefficient(matrix, pair.position, pair.row)
    proof stored_is_coefficient(matrix, pair.mirror_position, pair.column)
    prove is_checked(matrix, pair, may_differ)
  }

  proof batch_is_checked(matrix, first, old cursors, cursors, batch, may_differ)
  true
}
