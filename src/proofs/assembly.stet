part of assembly

spec fn has_row(
  entries: [Triple],
  row_starts: [Int],
  columns: [i32],
  values: [F64],
  row: Int,
) -> Bool {
  require 0 <= row < row_starts.size - 1

  (start, end) = (row_starts[row], row_starts[row + 1])
  0 <= start <= end <= min(columns.size, values.size)
    and is_row(under(entries, row), columns[start..end], values[start..end])
}

proof fn rows_are_found(
  entries: [Triple],
  lengths: [Int],
  row_starts: [Int],
  columns: [i32],
  values: [F64],
  count: Int,
) {
  require 0 <= count <= min(columns.size, values.size),
    compressed.hold(entries, 0, lengths, columns[..count], values[..count])
  require row_starts.size == lengths.size + 1,
    every k in 0..row_starts.size { row_starts[k] == lengths[..k].sum() }
  claim row_starts[0] == 0 and row_starts[lengths.size] == count
  claim every row in 0..lengths.size { has_row(entries, row_starts, columns, values, row) }

  prove every row in 0..lengths.size { has_row(entries, row_starts, columns, values, row) } by {
    compressed.row_is_found(
      keyed.by_key(entries, 0, lengths.size),
      lengths,
      columns[..count],
      values[..count],
      row,
      row_starts[row],
      row_starts[row + 1],
    )
  }
}

proof fn row_keeps_rules(
  entries: [Triple],
  size: Int,
  row: Int,
  columns: [i32],
  values: [F64],
  start: Int,
  end: Int,
) {
  require keyed.have_columns_below(entries, size),
    0 <= start <= end <= min(columns.size, values.size)
  require is_row(under(entries, row), columns[start..end], values[start..end])
  claim is_increasing(columns, start, end)
  claim every k in start..end {
    0 <= columns[k] < size and compressed.is_sum(values[k], under(under(entries, row), columns[k]))
  }

  claim every entry in entries { entry.0 != row or columns[start..end].has(entry.1.0) }

  keyed.cells_have_columns_below(entries, row, size)

  entries_have_places(entries, row, columns[start..end])
}

proof fn entries_have_places(entries: [Triple], row: Int, columns: [i32]) {
  require under(entries, row).all(cell => columns.has(cell.0))
  claim every entry in entries { entry.0 != row or columns.has(entry.1.0) }

  if entries.size > 0 {
    entries_have_places(entries[..entries.size - 1], row, columns)
  }
}

proof fn rows_keep_rules(entries: [Triple], row_starts: [Int], columns: [i32], values: [F64]) {
  spec size = row_starts.size - 1

  require size >= 0,
    row_starts[0] == 0,
    every row in 0..size { has_row(entries, row_starts, columns, values, row) }
  require keyed.have_columns_below(entries, size), every entry in entries { 0 <= entry.0 < size }

  claim has_ordered_rows(row_starts, columns) and has_sums(entries, row_starts, columns, values)
  claim every entry in entries { keyed.piece(columns, row_starts, entry.0 + 1).has(entry.1.0) } by {
    row_keeps_rules(
      entries,
      size,
      entry.0,
      columns,
      values,
      row_starts[entry.0],
      row_starts[entry.0 + 1],
    )
  }
}
