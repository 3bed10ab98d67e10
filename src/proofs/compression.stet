part of compression

// No column is negative.
pub spec fn have_columns(given: [Triple]) -> Bool { keyed.have_columns_below(given, 1 << 31) }

proof fn parts_have_columns(given: [Triple], front: [Triple], back: [Triple]) {
  require have_columns(given), is_permutation(front + back, given)
  claim have_columns(front) and have_columns(back)
}

proof fn rows_have_columns(given: [Triple], first_row: Int, count: Int) {
  require have_columns(given)
  claim every k in 0..count { are_cells(keyed.by_key(given, first_row, count)[k]) }
}

proof fn view_part(rows: [i32], columns: [i32], values: [F64], start: Int, end: Int) {
  require 0 <= start <= end <= rows.size, columns.size == rows.size, values.size == rows.size
  claim identical(
    triples(rows, columns, values)[start..end],
    triples(rows[start..end], columns[start..end], values[start..end]),
  )
}

proof fn bucket_is_dealt(
  given: [Triple],
  done: [Triple],
  before: [Triple],
  after: [Triple],
  start: Int,
  end: Int,
) {
  require 0 <= start <= end <= before.size, after.size == before.size
  require is_permutation(done + before[start..], given),
    is_permutation(after[start..end], before[start..end])
  require every k in end..before.size { identical(after[k], before[k]) }
  claim is_permutation(done + after[start..], given)

  prove identical(after[start..], after[start..end] + before[end..])
}

proof fn bucket_is_taken(given: [Triple], done: [Triple], all: [Triple], start: Int, end: Int) {
  require 0 <= start <= end <= all.size,
    is_permutation(done + all[start..], given),
    have_columns(given)
  claim is_permutation(done + all[start..end] + all[end..], given) and have_columns(all[start..end])
}

proof fn bucket_is_added(
  done: [Triple],
  bucket: [Triple],
  first_row: Int,
  lengths: [Int],
  columns: [i32],
  values: [F64],
  low: Int,
  front: Int,
) {
  require 0 <= low <= lengths.size, 0 <= front <= min(columns.size, values.size)
  require hold(done, first_row, lengths[..low], columns[..front], values[..front])
  require hold(bucket, first_row + low, lengths[low..], columns[front..], values[front..])
  claim hold(done + bucket, first_row, lengths, columns, values)

  compressed.joined(
    done,
    first_row,
    lengths[..low],
    columns[..front],
    values[..front],
    bucket,
    lengths[low..],
    columns[front..],
    values[front..],
  )
}

proof fn run_has_terms(cells: [Cell], at: Int, terms: [F64], column: i32) {
  require 0 <= at <= cells.size - terms.size, every k in 0..at { cells[k].0 != column }
  require every k in 0..terms.size { identical(cells[at + k], (column, terms[k])) }
  claim identical(under(cells[..at + terms.size], column), terms)
  decreases terms.size

  last = terms.size - 1
  if last >= 0 { run_has_terms(cells, at, terms[..last], column) }
}

// The next run of sorted cells that share a column makes the row's next coefficient.
proof fn run_is_added(
  cells: [Cell],
  at: Int,
  terms: [F64],
  columns: [i32],
  values: [F64],
  column: i32,
  value: F64,
) {
  spec end = at + terms.size

  require 0 <= at < end <= cells.size, are_ordered(cells), at == 0 or cells[at - 1].0 < cells[at].0
  require every k in 0..terms.size { identical(cells[at + k], (column, terms[k])) }
  require is_row(cells[..at], columns, values), exact.is_total(value, terms)

  claim is_row(cells[..end], columns + [column], values + [value])

  run_has_terms(cells, at, terms, column)
  prove every k, earlier in columns {
    earlier < column and compressed.is_sum(values[k], under(cells[..end], earlier))
  } by {
    keyed.under_join(cells[..at], cells[at..end], earlier)
  }
}
