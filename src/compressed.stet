// What it means for compressed rows to hold some entries. None of this is built.

part proofs/compressed

import ./exact
import ./keyed { Cell, Triple, by_key, under }

// There's at least one term, and the value is their total in some order.
pub spec fn is_sum(value: F64, terms: [F64]) -> Bool {
  opaque

  terms.size > 0 and any order: Terms {
    is_permutation(order.terms, terms) and exact.is_total(value, order.terms)
  }
}

spec data Terms { terms: List<F64> }

// The row lists just the cells' columns, in increasing order, each with the sum of its values.
pub spec fn is_row(cells: [Cell], columns: [i32], values: [F64]) -> Bool {
  opaque

  values.size == columns.size
    and (every k in 1..columns.size { columns[k - 1] < columns[k] })
    and cells.all(cell => columns.has(cell.0))
    and every k in 0..columns.size { is_sum(values[k], under(cells, columns[k])) }
}

// The arrays have those rows one after another, with these lengths, and nothing else.
pub spec fn are_rows(rows: [List<Cell>], lengths: [Int], columns: [i32], values: [F64]) -> Bool {
  opaque

  claim if result {
    rows.size == lengths.size and values.size == columns.size and lengths.sum() == columns.size
  }

  decreases lengths.size

  if rows.size != lengths.size or values.size != columns.size { return false }
  length = lengths.last() else return columns.size == 0
  (last, start) = (lengths.size - 1, columns.size - length)
  0 <= start <= columns.size
    and are_rows(rows[..last], lengths[..last], columns[..start], values[..start])
    and is_row(rows[last], columns[start..], values[start..])
}

// The arrays have a row for each length, from `first_row` on, and every entry is in one of those.
pub spec fn hold(
  entries: [Triple],
  first_row: Int,
  lengths: [Int],
  columns: [i32],
  values: [F64],
) -> Bool {
  opaque

  claim result or entries.size + lengths.size + columns.size + values.size > 0

  entries.all(entry => first_row <= entry.0 < first_row + lengths.size)
    and are_rows(by_key(entries, first_row, lengths.size), lengths, columns, values)
}
