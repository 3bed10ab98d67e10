// Turns one row's entries, in any order, into its coefficients.

part proofs/merging

import ./compressed { is_row }
import ./counting
import ./exact { PairSum }
import ./keyed { Cell, under, zip }
import ./tally { Tally }

// Ordering a row takes time in the square of its length, so a longer one is better off sorted.
pub const max_row_entries = 512

const lanes = 16

type Sums = Tally<PairSum, 1024>

// Scratch space that serves one row after another.
pub type Merger { sums: Sums, distinct: [i32; max_row_entries], ranks: [u32; max_row_entries] }

pub spec fn Merger.is_clear(self) -> Bool {
  opaque

  @sums.count == 0 and @sums.is_valid(PairSum {})
}

pub inline fn Merger.new() -> Merger {
  claim result.is_clear()

  Merger {
    sums: Tally.new(PairSum {}),
    distinct: [0; max_row_entries],
    ranks: [0; max_row_entries],
  }
}

// Writes each of the row's columns once, in increasing order, with the exact sum of its values.
// Returns how many there are.
pub inline fn Merger.merge(
  edit self,
  columns: [i32],
  values: [F64],
  edit merged_columns: [i32],
  edit merged_values: [F64],
) -> Int {
  require columns.size <= max_row_entries, values.size == columns.size
  proved require merged_columns.size >= columns.size, merged_values.size >= columns.size
  proved require @is_clear(), every column in columns { column >= 0 }
  claim @is_clear()
    and 0 <= result <= min(columns.size, min(merged_columns.size, merged_values.size))
  claim is_row(zip(columns, values), merged_columns[..result], merged_values[..result])

  lost = add_up(columns, values, edit @sums)
  spec keys = keys_in(@sums)
  spec sums = sums_in(@sums)

  count = @sums.count
  edit distinct = @distinct
  @sums.each_key((at, column) => {
    invariant every k in 0..at { distinct[k] == keys[k] }

    distinct[at] = column
  })

  rank(@distinct, count, edit @ranks)
  spec places = ranks_of(keys)
  proof ranks_are_places(keys)

  var next = 0
  @sums.drain((column, sum) => {
    invariant every k in 0..next {
      merged_columns[places[k]] == keys[k] and identical(merged_values[places[k]], sums[k].value())
    }

    merged_columns[@ranks[next]] = column
    merged_values[@ranks[next]] = sum.value()
    next += 1
  })

  proof ranked(
    zip(columns, values),
    keys,
    sums,
    lost == 0.0,
    merged_columns[..count],
    merged_values[..count],
  )
  if lost != 0.0 {
    sum_slowly(columns, values, merged_columns[..count], edit merged_values)
  }

  proof totals_make_row(zip(columns, values), merged_columns[..count], merged_values[..count])
  count
}

// Adds each value to its column's sum. Returns 0 only if the sums lost nothing.
inline fn add_up(columns: [i32], values: [F64], edit sums: Sums) -> F64 {
  require values.size == columns.size
  proved require sums.count == 0, sums.is_valid(PairSum {}), every column in columns { column >= 0 }
  claim sums.is_valid(PairSum {}) and sums.count <= columns.size
  claim are_sums(zip(columns, values), keys_in(sums), sums_in(sums), result == 0.0)

  spec cells = zip(columns, values)
  var lost = 0.0
  for at, column in columns {
    invariant sums.is_valid(PairSum {}) and sums.count <= at and not (lost < 0.0)

    spec before = sums
    more = add_one(column, values[at], edit sums)
    proof one_more(
      cells[..at + 1],
      keys_in(before),
      sums_in(before),
      lost == 0.0,
      keys_in(sums),
      sums_in(sums),
      more,
      lost + more.abs() == 0.0,
    )
    lost += more.abs()
  }

  lost
}

// Returns what was lost.
inline fn add_one(column: i32, value: F64, edit sums: Sums) -> F64 {
  proved require sums.is_valid(PairSum {}), column >= 0
  claim sums.is_valid(PairSum {}) and sums.count <= old sums.count + 1
  claim any at in 0..sums.count {
    is_added_at(
      at,
      (column, value),
      keys_in(old sums),
      sums_in(old sums),
      keys_in(sums),
      sums_in(sums),
      result,
    )
  }

  var lost = 0.0
  sums.update(column, (edit sum) => { lost = sum.add(value) })
  prove any at in 0..sums.count { keys_in(sums)[at] == column }
  lost
}

// Finds how many of the first `count` keys are less than each. In vectors, that beats sorting them.
inline fn rank(keys: [i32; max_row_entries], count: Size, edit ranks: [u32; max_row_entries]) {
  require count <= max_row_entries
  claim every k in 0..count { ranks[k] == rank_of(keys[..count], keys[k]) }

  for group in 0..count.ceil_div(lanes) {
    var own = [i32(0); lanes], below = [u32(0); lanes]
    for lane in 0..lanes { own[lane] = keys[group * lanes + lane] }
    for at, other in keys[..count] {
      invariant every lane in 0..lanes { below[lane] == rank_of(keys[..at], own[lane]) }

      for lane in 0..lanes { below[lane] = below[lane] + u32(other < own[lane]) }
    }

    for lane in 0..lanes { ranks[group * lanes + lane] = below[lane] }
  }
}

// This is for a row with a sum that two floats can't hold.
fn sum_slowly(columns: [i32], values: [F64], merged_columns: [i32], edit merged_values: [F64]) {
  proved require values.size == columns.size, merged_values.size >= merged_columns.size
  spec cells = zip(columns, values)
  claim every k, column in merged_columns { exact.is_total(merged_values[k], under(cells, column)) }

  var terms = [0.0; max_row_entries]
  for place, wanted in merged_columns {
    var count = 0
    for at, column in columns {
      invariant 0 <= count <= max_row_entries
        and identical(terms[..count], under(cells[..at], wanted))

      terms[count] = values[at]
      count += Int(column == wanted)
    }

    merged_values[place] = exact.total(terms[..count])
  }
}
