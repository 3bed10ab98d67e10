// Turns one row's entries, in any order, into its coefficients.

import ./exact { PairSum }
import ./tally { Tally }

// Ordering a row takes time in the square of its length, so a longer one is better off sorted.
pub const max_row_entries = 512

const lanes = 16

// Scratch space that serves one row after another.
pub type Merger {
  sums: Tally<PairSum, 1024>,
  distinct: [i32; max_row_entries],
  ranks: [u32; max_row_entries],
}

pub inline fn Merger.new() -> Merger {
  Merger {
    sums: Tally.new(PairSum {}),
    distinct: [0; max_row_entries],
    ranks: [0; max_row_entries],
  }
}

// Writes each of the row's columns once, in increasing order, with the exact sum of its values.
// Returns how many there are.
pub inline fn Merger.merge(
  edit self,
  columns: [i32],
  values: [F64],
  edit merged_columns: [i32],
  edit merged_values: [F64],
) -> Int {
  require columns.size <= max_row_entries, values.size == columns.size

  var lost = 0.0
  for at, column in columns {
    @sums.update(column, (edit sum) => { lost += sum.add(values[at]).abs() })
  }

  count = @sums.count
  edit distinct = @distinct
  @sums.each_key((at, column) => { distinct[at] = column })
  rank(@distinct, count, edit @ranks)

  var next = 0
  @sums.drain((column, sum) => {
    merged_columns[@ranks[next]] = column
    merged_values[@ranks[next]] = sum.value()
    next += 1
  })

  if lost != 0.0 {
    sum_slowly(columns, values, merged_columns[..count], edit merged_values)
  }

  count
}

// Finds how many of the first `count` keys are less than each. In vectors, that beats sorting them.
inline fn rank(keys: [i32; max_row_entries], count: Size, edit ranks: [u32; max_row_entries]) {
  require count <= max_row_entries

  for group in 0..count.ceil_div(lanes) {
    var own = [i32(0); lanes], below = [u32(0); lanes]
    for lane in 0..lanes { own[lane] = keys[group * lanes + lane] }
    for other in keys[..count] {
      for lane in 0..lanes { below[lane] = below[lane] + u32(other < own[lane]) }
    }

    for lane in 0..lanes { ranks[group * lanes + lane] = below[lane] }
  }
}

// This is for a row with a sum that two floats can't hold.
fn sum_slowly(columns: [i32], values: [F64], merged_columns: [i32], edit merged_values: [F64]) {
  var terms = [0.0; max_row_entries]
  for place, wanted in merged_columns {
    var count = 0
    for at, column in columns {
      terms[count] = values[at]
      count += Int(column == wanted)
    }

    merged_values[place] = exact.total(terms[..count])
  }
}
