// Pairs each coefficient below the diagonal with its mirror image, on several threads.
//
// Reading the rows in order meets each column's coefficients in order. Their mirror images are one
// row's, also in order, so a cursor for each row finds them with no search.

import parallel
import ./matrix { Matrix }
import ./words { number_in, word }

// Each thread takes a panel of columns. More panels would mean more passes over the rows.
const max_panels = 8
const min_panel_size = 2048

// Mirror images may be far apart, so they're fetched in batches.
const batch_size = 128

data Pair { row: Int, column: i32, position: Int, mirror_position: Int }

// Returns whether each coefficient's mirror image is stored, and either equals it or is let off by
// `may_differ`. That's given the row, the column and the two values. `cursors` is scratch.
pub inline fn all_match(
  matrix: Matrix,
  edit cursors: [F64],
  may_differ: pure fn(Int, Int, F64, F64) -> Bool,
) -> Bool {
  require cursors.size == matrix.size()

  panel_size = max(cursors.size.ceil_div(max_panels), min_panel_size)
  var matched = [true; max_panels]
  parallel.each_index(cursors.size.ceil_div(panel_size), k => {
    edit own = cursors.chunk_up_to(k, panel_size)
    matched[k] = match_panel(matrix, k * panel_size, edit own, may_differ)
  })

  matched.all(verdict => verdict)
}

// Does that for the columns from `first` on that there are cursors for.
inline fn match_panel(
  matrix: Matrix,
  first: Int,
  edit cursors: [F64],
  may_differ: fn(Int, Int, F64, F64) -> Bool,
) -> Bool {
  for at, edit cursor in cursors {
    row = first + at
    cursor = word(matrix.row_starts[row] + count_below(matrix.columns_of(row), row + 1))
  }

  end = first + cursors.size
  var batch = [Pair { row: 0, column: 0, position: 0, mirror_position: 0 }; batch_size], count = 0
  for row in first..matrix.size() {
    (columns, limit) = (matrix.columns_of(row), min(row, end))
    if columns.is_empty() or columns[0] >= limit { continue }

    var k = count_below(columns, first)
    while k < columns.size and columns[k] < limit {
      position = matrix.row_starts[row] + k
      batch[count] = Pair { row, column: columns[k], position, mirror_position: 0 }
      cursors.prefetch(columns[k] - first)
      (count, k) = (count + 1, k + 1)
      if count == batch_size {
        if not match_batch(matrix, first, edit cursors, edit batch, may_differ) { return false }
        count = 0
      }
    }
  }

  if not match_batch(matrix, first, edit cursors, edit batch[..count], may_differ) { return false }

  // A cursor that isn't at its row's end has missed a coefficient, or strayed into another row.
  for at, cursor in cursors {
    if number_in(cursor) != matrix.row_starts[first + at + 1] { return false }
  }

  true
}

inline fn count_below(columns: [i32], limit: Int) -> Int {
  columns.partition_point(column => column < limit)
}

inline fn match_batch(
  matrix: Matrix,
  first: Int,
  edit cursors: [F64],
  edit batch: [Pair],
  may_differ: fn(Int, Int, F64, F64) -> Bool,
) -> Bool {
  for edit pair in batch {
    edit cursor = cursors[pair.column - first]
    pair.mirror_position = number_in(cursor)
    cursor = word(pair.mirror_position + 1)
    matrix.columns.prefetch(pair.mirror_position)
    matrix.values.prefetch(pair.mirror_position)
    matrix.values.prefetch(pair.position)
  }

  batch.all(pair => {
    column = matrix.columns.get(pair.mirror_position) else return false
    if column != pair.row { return false }

    (value, mirror) = (matrix.values[pair.position], matrix.values[pair.mirror_position])
    value == mirror or may_differ(pair.row, pair.column, value, mirror)
  })
}
