// What it means for compressed rows to hold some entries. None of this is built.

import ./exact
import ./keyed { Cell, under }

// There's at least one term, and the value is their total in some order.
pub spec fn is_sum(value: F64, terms: [F64]) -> Bool {
  opaque

  terms.size > 0 and any order: Terms {
    is_permutation(order.terms, terms) and exact.is_total(value, order.terms)
  }
}

spec data Terms { terms: List<F64> }

pub proof fn total_is_sum(value: F64, terms: [F64]) {
  claim if terms.size > 0 and exact.is_total(value, terms) { is_sum(value, terms) }

  order = Terms { terms }
  prove identical(order.terms, terms) and is_permutation(order.terms, terms)
}

// The row lists just the cells' columns, in increasing order, each with the sum of its values.
pub spec fn is_row(cells: [Cell], columns: [i32], values: [F64]) -> Bool {
  opaque

  values.size == columns.size
    and (every k in 1..columns.size { columns[k - 1] < columns[k] })
    and cells.all(cell => columns.has(cell.0))
    and every k in 0..columns.size { is_sum(values[k], under(cells, columns[k])) }
}
