part of compressed

proof fn sum_reordered(value: F64, terms: [F64], others: [F64]) {
  require is_sum(value, terms), is_permutation(terms, others)
  claim is_sum(value, others)
}

pub proof fn row_reordered(cells: [Cell], others: [Cell], columns: [i32], values: [F64]) {
  require is_row(cells, columns, values), is_permutation(cells, others)
  claim is_row(others, columns, values)

  prove every k in 0..columns.size { is_sum(values[k], under(others, columns[k])) } by {
    keyed.under_permutation(cells, others, columns[k])
    sum_reordered(values[k], under(cells, columns[k]), under(others, columns[k]))
  }
}

proof fn rows_reordered(
  rows: [List<Cell>],
  others: [List<Cell>],
  lengths: [Int],
  columns: [i32],
  values: [F64],
) {
  require are_rows(rows, lengths, columns, values), others.size == rows.size
  require every k in 0..rows.size { is_permutation(rows[k], others[k]) }
  claim are_rows(others, lengths, columns, values)
  decreases lengths.size

  if lengths.last() is some(length) {
    (last, start) = (lengths.size - 1, columns.size - length)
    rows_reordered(rows[..last], others[..last], lengths[..last], columns[..start], values[..start])
    row_reordered(rows[last], others[last], columns[start..], values[start..])
  }
}

// The order of the entries doesn't matter.
pub proof fn reordered(
  entries: [Triple],
  others: [Triple],
  first_row: Int,
  lengths: [Int],
  columns: [i32],
  values: [F64],
) {
  require hold(entries, first_row, lengths, columns, values), is_permutation(entries, others)
  claim hold(others, first_row, lengths, columns, values)

  (rows, other_rows) =
    (by_key(entries, first_row, lengths.size), by_key(others, first_row, lengths.size))
  prove every k in 0..rows.size { is_permutation(rows[k], other_rows[k]) } by {
    keyed.under_permutation(entries, others, first_row + k)
  }

  rows_reordered(rows, other_rows, lengths, columns, values)
}

proof fn rows_joined(
  rows: [List<Cell>],
  lengths: [Int],
  columns: [i32],
  values: [F64],
  more_rows: [List<Cell>],
  more_lengths: [Int],
  more_columns: [i32],
  more_values: [F64],
) {
  require are_rows(rows, lengths, columns, values),
    are_rows(more_rows, more_lengths, more_columns, more_values)
  claim are_rows(
    rows + more_rows,
    lengths + more_lengths,
    columns + more_columns,
    values + more_values,
  )
  decreases more_lengths.size

  if more_lengths.last() is some(length) {
    (last, start) = (more_lengths.size - 1, more_columns.size - length)
    rows_joined(
      rows,
      lengths,
      columns,
      values,
      more_rows[..last],
      more_lengths[..last],
      more_columns[..start],
      more_values[..start],
    )
  }
}

// Two sets of rows, of which the second follows the first, hold the entries of both.
pub proof fn joined(
  entries: [Triple],
  first_row: Int,
  lengths: [Int],
  columns: [i32],
  values: [F64],
  more: [Triple],
  more_lengths: [Int],
  more_columns: [i32],
  more_values: [F64],
) {
  spec next_row = first_row + lengths.size

  require hold(entries, first_row, lengths, columns, values),
    hold(more, next_row, more_lengths, more_columns, more_values)

  claim hold(
    entries + more,
    first_row,
    lengths + more_lengths,
    columns + more_columns,
    values + more_values,
  )

  (rows, more_rows) =
    (by_key(entries, first_row, lengths.size), by_key(more, next_row, more_lengths.size))
  all = by_key(entries + more, first_row, lengths.size + more_lengths.size)
  prove every k in 0..all.size { identical(all[k], (rows + more_rows)[k]) } by {
    keyed.under_join(entries, more, first_row + k)
  }

  rows_joined(rows, lengths, columns, values, more_rows, more_lengths, more_columns, more_values)
}

proof fn all_in_row(entries: [Triple], cells: [Cell], row: Int) {
  require cells.size == entries.size,
    every k, entry in entries { entry.0 == row and identical(entry.1, cells[k]) }
  claim identical(under(entries, row), cells)

  last = entries.size - 1
  if last >= 0 { all_in_row(entries[..last], cells[..last], row) }
}

pub proof fn one_row(
  entries: [Triple],
  cells: [Cell],
  row: Int,
  lengths: [Int],
  columns: [i32],
  values: [F64],
) {
  require cells.size == entries.size,
    every k, entry in entries { entry.0 == row and identical(entry.1, cells[k]) }
  require is_row(cells, columns, values), lengths == [columns.size], values.size == columns.size
  claim hold(entries, row, lengths, columns, values)

  all_in_row(entries, cells, row)
}

// A row starts after the lengths of those before it.
pub proof fn row_is_found(
  rows: [List<Cell>],
  lengths: [Int],
  columns: [i32],
  values: [F64],
  row: Int,
  start: Int,
  end: Int,
) {
  require are_rows(rows, lengths, columns, values), 0 <= row < lengths.size
  require start == lengths[..row].sum(), end == lengths[..row + 1].sum()
  claim 0 <= start <= end <= columns.size
    and is_row(rows[row], columns[start..end], values[start..end])
  decreases lengths.size

  last = lengths.size - 1
  cut = columns.size - lengths[last]
  if row < last {
    row_is_found(rows[..last], lengths[..last], columns[..cut], values[..cut], row, start, end)
  }
}
