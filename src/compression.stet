// Compresses valid entries into rows, in place.
//
// They're first halved a few times, to share them among threads. Each thread deals its own into
// buckets of neighboring rows, until a bucket fits in a buffer that stays in the cache. It's copied
// there row by row, and each row is merged on its way back.

import parallel
import ./dealing { Bands }
import ./entries
import ./exact
import ./halving
import ./merging { Merger, max_row_entries }

// Moves the coefficients to the start of `columns` and `values`, and returns how many there are.
// The entries' rows have to be those from `first_row` on that `lengths` has an item for, and each
// item is set to its row's number of coefficients.
// allow(may-not-terminate): `halvings` counts down to 0.
pub fn compress(
  edit rows: [i32],
  edit columns: [i32],
  edit values: [F64],
  first_row: Int,
  edit lengths: [Int],
  halvings: Int = default_halvings,
) -> Int {
  // A buffer has to be zeroed, which for a small matrix would take longer than the work.
  if rows.size <= small_buffer {
    return compress_with<small_buffer>(
      edit rows,
      edit columns,
      edit values,
      first_row,
      edit lengths,
    )
  }

  if halvings == 0 or rows.size < min_shared or lengths.size == 1 {
    return compress_with<large_buffer>(
      edit rows,
      edit columns,
      edit values,
      first_row,
      edit lengths,
    )
  }

  last_row = min(first_row + lengths.size - 1, Int(i32.max_value()))
  pivot = halving.middle_row(rows, i32(min(first_row + 1, last_row)), i32(last_row))
  cut = halving.halve(edit rows, edit columns, edit values, pivot)
  (low, high) = rows.edit_split(cut, (edit low_rows, edit high_rows) => {
    columns.edit_split(cut, (edit low_columns, edit high_columns) => {
      values.edit_split(cut, (edit low_values, edit high_values) => {
        lengths.edit_split(pivot - first_row, (edit low_lengths, edit high_lengths) => {
          parallel.both_complete(
            () => compress(
              edit low_rows,
              edit low_columns,
              edit low_values,
              first_row,
              edit low_lengths,
              halvings - 1,
            ),
            () => compress(
              edit high_rows,
              edit high_columns,
              edit high_values,
              pivot,
              edit high_lengths,
              halvings - 1,
            ),
          )
        })
      })
    })
  })

  move_down(edit columns[low..cut + high], cut - low)
  move_down(edit values[low..cut + high], cut - low)
  low + high
}

// Each halving doubles the threads that can work, but is one more pass over shuffled entries.
const default_halvings = 2

// Fewer entries than this aren't worth sharing with another thread.
const min_shared = 1 << 16

// Moves the items from `gap` on to the start.
fn move_down<T: Plain>(edit items: [T], gap: Int) {
  if gap < min_shared { return items.copy_items(gap, 0, items.size - gap) }

  // No more than the gap holds can be moved at once, or one thread could overwrite another's items.
  for start in gap..items.size by gap {
    items.edit_split(start, (edit front, edit back) => {
      moved = back.first_items(gap)
      front[start - gap..][..moved.size].parallel_chunks(1 << 15, (at, edit chunk) => {
        chunk.copy_from(moved[at..at + chunk.size])
      })
    })
  }
}

const small_buffer = 512
const large_buffer = 40_000

type Buffer<size> { columns: [i32; size], values: [F64; size] }

// The entries up to `end` have been dealt into bands, whose rows start at `low`. The first `done`
// of those bands have been begun.
data Dealt { bands: Bands, low: Int, end: Int, done: Int }

// Each dealing leaves about half the rows or fewer in a band.
const max_dealings = 64

// Nothing that this calls may recurse. A recursive call stops unless the stack has room for the
// library's largest frame, so the caller would need room for this buffer twice over. It's a
// `simd fn` so that it's never inlined, which would put the buffer in each frame of `compress`.
simd fn compress_with<size>(
  edit rows: [i32],
  edit columns: [i32],
  edit values: [F64],
  first_row: Int,
  edit lengths: [Int],
) -> Int {
  var buffer = Buffer<size> { columns: [0; size], values: [0.0; size] }, merger = Merger.new()
  var dealings = [Dealt { bands: Bands.of(0, 1, 1), low: 0, end: 0, done: 0 }; max_dealings]

  // The next bucket is the entries at `start..end`, whose lengths go at `low..high`.
  var start = 0, end = rows.size, low = 0, high = lengths.size, depth = 0, kept = 0
  loop {
    if end - start > size and high - low > 1 {
      // The bands are meant to be well within the buffer, since they're seldom even.
      bands = Bands.of(first_row + low, high - low, (end - start).ceil_div(size / 2))
      dealing.deal(bands, edit rows[start..end], edit columns[start..end], edit values[start..end])
      dealings[depth] = Dealt { bands, low, end, done: 0 }
      depth += 1
    } else {
      kept += compress_bucket(
        start - kept,
        edit rows[kept..end],
        edit columns[kept..end],
        edit values[kept..end],
        first_row + low,
        edit lengths[low..high],
        edit buffer,
        edit merger,
      )
      (start, low) = (end, high)
    }

    while depth > 0 and dealings[depth - 1].done == dealings[depth - 1].bands.count { depth -= 1 }
    if depth == 0 { return kept }

    edit dealt = dealings[depth - 1]
    dealt.done += 1
    high = dealt.low + dealt.bands.start_of(dealt.done)
    end = start + rows[start..dealt.end].partition_point(row => row < first_row + high)
  }
}

// Moves the coefficients of the entries from `start` on to the arrays' start, and returns how many
// there are. Either those entries fit in the buffer, or they're all in one row.
fn compress_bucket<size>(
  start: Int,
  edit rows: [i32],
  edit columns: [i32],
  edit values: [F64],
  first_row: Int,
  edit lengths: [Int],
  edit buffer: Buffer<size>,
  edit merger: Merger,
) -> Int {
  if rows.size - start > size {
    lengths[0] = compress_long_row(start, edit rows, edit columns, edit values)
    return lengths[0]
  }

  dealing.group_by_row(
    rows[start..],
    columns[start..],
    values[start..],
    first_row,
    edit lengths,
    edit buffer.columns,
    edit buffer.values,
  )

  merge_rows(
    buffer.columns,
    buffer.values,
    edit rows,
    edit columns,
    edit values,
    edit lengths,
    edit merger,
  )
}

// Merges each row of the grouped entries into the start of `columns` and `values`, and replaces
// where it ends by its length. Returns the number of coefficients.
simd fn merge_rows(
  grouped_columns: [i32],
  grouped_values: [F64],
  edit scratch: [i32],
  edit columns: [i32],
  edit values: [F64],
  edit ends: [Int],
  edit merger: Merger,
) -> Int {
  var start = 0, kept = 0
  for edit end in ends {
    (row_columns, row_values) = (grouped_columns[start..end], grouped_values[start..end])
    edit to_columns = columns[kept..kept + row_columns.size]
    edit to_values = values[kept..kept + row_columns.size]
    length = if row_columns.size <= max_row_entries {
      merger.merge(row_columns, row_values, edit to_columns, edit to_values)
    } else {
      to_columns.copy_from(row_columns)
      to_values.copy_from(row_values)
      compress_long_row(0, edit scratch[..row_columns.size], edit to_columns, edit to_values)
    }

    start = replace(edit end, length)
    kept += length
  }

  kept
}

// Sorts one row's entries, which are those from `start` on, and moves their sums to the arrays'
// start. Returns how many sums there are.
fn compress_long_row(
  start: Int,
  edit scratch: [i32],
  edit columns: [i32],
  edit values: [F64],
) -> Int {
  scratch[start..].fill(0)
  entries.sort(edit scratch[start..], edit columns[start..], edit values[start..])

  var at = start, kept = 0
  while at < columns.size {
    var end = at + 1
    while end < columns.size and columns[end] == columns[at] { end += 1 }

    columns[kept] = columns[at]
    values[kept] = exact.total(values[at..end])
    (at, kept) = (end, kept + 1)
  }

  kept
}
