part of mirrors

spec fn position_in(cursor: F64) -> Int {
  opaque

  number_in(cursor)
}

// Each is a coefficient below the diagonal, in the panel's columns.
spec fn are_pairs(matrix: Matrix, first: Int, width: Int, batch: [Pair]) -> Bool {
  every pair in batch {
    matrix.is_in_row(pair.position, pair.row)
      and matrix.columns[pair.position] == pair.column
      and 0 <= first <= pair.column < min(pair.row, first + width)
  }
}

// What the row has above the diagonal and before its cursor agrees with its mirror image.
spec fn is_behind(
  matrix: Matrix,
  row: Int,
  cursor: Int,
  may_differ: fn(Int, Int, F64, F64) -> Bool,
) -> Bool {
  opaque

  0 <= row < matrix.row_starts.size - 1
    and matrix.row_starts[row] <= cursor <= matrix.columns.size
    and every k in 0..cursor {
      if matrix.is_in_row(k, row) and matrix.columns[k] > row {
        agrees(matrix, matrix.columns[k], row, may_differ)
      }
    }
}

spec fn are_behind(
  matrix: Matrix,
  first: Int,
  cursors: [F64],
  may_differ: fn(Int, Int, F64, F64) -> Bool,
) -> Bool {
  every at, cursor in cursors {
    is_behind(matrix, first + at, position_in(cursor), may_differ)
  }
}

spec fn have_advanced(before: [F64], after: [F64]) -> Bool {
  after.size == before.size
    and every at in 0..after.size { position_in(before[at]) <= position_in(after[at]) }
}

// The coefficient agrees, unless its column's cursor has strayed, which is noticed at the end.
spec fn is_settled(
  matrix: Matrix,
  first: Int,
  cursors: [F64],
  row: Int,
  column: Int,
  may_differ: fn(Int, Int, F64, F64) -> Bool,
) -> Bool {
  agrees(matrix, row, column, may_differ)
    or (first <= column < first + cursors.size
      and 0 <= column < matrix.row_starts.size - 1
      and position_in(cursors[column - first]) > matrix.row_starts[column + 1])
}

// The panel's coefficients before a row, and before a position in that row, are settled or waiting.
spec fn are_met(
  matrix: Matrix,
  first: Int,
  cursors: [F64],
  waiting: [Pair],
  last_row: Int,
  end: Int,
  may_differ: fn(Int, Int, F64, F64) -> Bool,
) -> Bool {
  opaque

  claim result or last_row > first

  every row in first..last_row + 1 {
    every k in 0..matrix.columns.size {
      if matrix.is_in_row(k, row)
          and (row < last_row or k < end)
          and first <= matrix.columns[k] < min(row, first + cursors.size) {
        is_settled(matrix, first, cursors, row, matrix.columns[k], may_differ)
          or is_waiting(waiting, row, matrix.columns[k])
      }
    }
  }
}

spec fn is_waiting(waiting: [Pair], row: Int, column: Int) -> Bool {
  last = waiting.last() else return false
  (last.row == row and last.column == column)
    or is_waiting(waiting[..waiting.size - 1], row, column)
}

proof fn start_is_met(
  matrix: Matrix,
  first: Int,
  cursors: [F64],
  waiting: [Pair],
  row: Int,
  end: Int,
  may_differ: fn(Int, Int, F64, F64) -> Bool,
) {
  require are_met(matrix, first, cursors, waiting, row, 0, may_differ)
  require every k in 0..end {
    if matrix.is_in_row(k, row) { matrix.columns[k] < first }
  }

  claim are_met(matrix, first, cursors, waiting, row, end, may_differ)
}

proof fn pair_is_met(
  matrix: Matrix,
  first: Int,
  cursors: [F64],
  earlier: [Pair],
  waiting: [Pair],
  row: Int,
  k: Int,
  may_differ: fn(Int, Int, F64, F64) -> Bool,
) {
  require are_met(matrix, first, cursors, earlier, row, k, may_differ), matrix.is_in_row(k, row)
  require waiting.size == earlier.size + 1, waiting[..earlier.size] == earlier
  require waiting[earlier.size].row == row, waiting[earlier.size].column == matrix.columns[k]
  claim are_met(matrix, first, cursors, waiting, row, k + 1, may_differ)
}

proof fn batch_is_met(
  matrix: Matrix,
  first: Int,
  before: [F64],
  waiting: [Pair],
  cursors: [F64],
  left: [Pair],
  last_row: Int,
  end: Int,
  may_differ: fn(Int, Int, F64, F64) -> Bool,
) {
  require are_met(matrix, first, before, waiting, last_row, end, may_differ),
    have_advanced(before, cursors)
  require every pair in waiting {
    is_settled(matrix, first, cursors, pair.row, pair.column, may_differ)
  }

  claim are_met(matrix, first, cursors, left, last_row, end, may_differ)
}

// Each pair got a position that its column's cursor passed, and each of those went to a pair.
spec fn are_handed_out(first: Int, before: [F64], cursors: [F64], batch: [Pair]) -> Bool {
  opaque

  claim if result { have_advanced(before, cursors) }

  have_advanced(before, cursors)
    and (every pair in batch {
      first <= pair.column < first + cursors.size
        and position_in(before[pair.column - first])
          <= pair.mirror_position
          < position_in(cursors[pair.column - first])
    })
    and every at in 0..cursors.size {
      every k in position_in(before[at])..position_in(cursors[at]) {
        is_given(batch, first + at, k)
      }
    }
}

spec fn is_given(batch: [Pair], column: Int, k: Int) -> Bool {
  claim result == any pair in batch { pair.column == column and pair.mirror_position == k }

  last = batch.last() else return false
  (last.column == column and last.mirror_position == k)
    or is_given(batch[..batch.size - 1], column, k)
}

proof fn one_is_handed_out(
  first: Int,
  at_first: [F64],
  before: [F64],
  earlier: [Pair],
  cursors: [F64],
  batch: [Pair],
) {
  require batch.size == earlier.size + 1, batch[..earlier.size] == earlier

  spec pair = batch[earlier.size]
  spec own = pair.column - first

  require are_handed_out(first, at_first, before, earlier),
    cursors.size == before.size,
    0 <= own < cursors.size
  require pair.mirror_position == position_in(before[own])
  require every at in 0..cursors.size {
    position_in(cursors[at]) == position_in(before[at]) + Int(at == own)
  }

  claim are_handed_out(first, at_first, cursors, batch)
}

// The pair agrees, if the position that it was given is really in its column's row.
spec fn is_checked(matrix: Matrix, pair: Pair, may_differ: fn(Int, Int, F64, F64) -> Bool) -> Bool {
  matrix.columns.get(pair.mirror_position) is some(column)
    and column == pair.row
    and (not matrix.is_in_row(pair.mirror_position, pair.column)
      or agrees(matrix, pair.row, pair.column, may_differ))
}

proof fn batch_is_checked(
  matrix: Matrix,
  first: Int,
  before: [F64],
  cursors: [F64],
  batch: [Pair],
  may_differ: fn(Int, Int, F64, F64) -> Bool,
) {
  require matrix.values.size == matrix.columns.size
  require are_behind(matrix, first, before, may_differ),
    are_handed_out(first, before, cursors, batch)
  require every pair in batch { is_checked(matrix, pair, may_differ) }
  claim are_behind(matrix, first, cursors, may_differ)
  claim every pair in batch {
    is_settled(matrix, first, cursors, pair.row, pair.column, may_differ)
  }
}

proof fn pair_agrees(
  matrix: Matrix,
  first: Int,
  cursors: [F64],
  waiting: [Pair],
  row: Int,
  column: Int,
  may_differ: fn(Int, Int, F64, F64) -> Bool,
) {
  require 0 <= first <= column < first + cursors.size,
    column < row < matrix.row_starts.size - 1,
    waiting.size == 0
  require are_met(matrix, first, cursors, waiting, matrix.row_starts.size - 1, 0, may_differ)
  require are_behind(matrix, first, cursors, may_differ)
  require position_in(cursors[column - first]) == matrix.row_starts[column + 1]
  claim agrees(matrix, row, column, may_differ)
}
