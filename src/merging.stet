// Turns one row's entries, in any order, into its coefficients.

import hint
import ./exact
import ./numbering { Numbering }

// Ordering a row takes time in the square of its length, so a longer one is better off sorted.
pub const max_row_entries = 504

const capacity = max_row_entries + 8

// Scratch space that serves one row after another. Between rows, every sum is 0.
pub type Merger { columns: Numbering<capacity, 2048>, sums: [exact.PairSum; capacity] }

pub inline fn Merger.new() -> Merger {
  Merger { columns: Numbering.new(), sums: [exact.PairSum {}; capacity] }
}

// Writes each of the row's columns once, in increasing order, with the exact sum of its values.
// Returns how many there are.
pub inline fn Merger.merge(
  edit self,
  columns: [i32],
  values: [F64],
  edit merged_columns: [i32],
  edit merged_values: [F64],
) -> Int {
  require columns.size <= max_row_entries, values.size == columns.size

  var lost = 0.0
  for at, column in columns { lost += @sums[@columns.number(column)].add(values[at]).abs() }

  count = @columns.count
  @columns.each_ranked((number, column, rank) => {
    merged_columns[rank] = column
    merged_values[rank] = @sums[number].value()
  })

  @sums[..count].fill(exact.PairSum {})
  @columns.clear()
  if lost != 0.0 {
    sum_slowly(columns, values, merged_columns[..count], edit merged_values)
  }

  count
}

// This is for a row with a sum that two floats can't hold.
fn sum_slowly(columns: [i32], values: [F64], merged_columns: [i32], edit merged_values: [F64]) {
  hint.no_inline()

  var terms = [0.0; max_row_entries]
  for rank, wanted in merged_columns {
    var count = 0
    for at, column in columns {
      terms[count] = values[at]
      count += Int(column == wanted)
    }

    merged_values[rank] = exact.total(terms[..count])
  }
}
