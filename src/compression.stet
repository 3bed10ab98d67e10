// Compresses valid entries into rows, in place.
//
// They're first halved a few times, to share them among threads. Each thread deals its own into
// buckets of neighboring rows, until a bucket fits in a buffer that stays in the cache. It's copied
// there row by row, and each row is merged on its way back.

part proofs/compression

import parallel
import ./compressed { are_rows, hold, is_row }
import ./dealing { Bands }
import ./exact
import ./halving
import ./keyed { Cell, Triple, triples, under, zip }
import ./merging { Merger, max_row_entries }
import ./sorting { are_cells, are_ordered }

// Moves the coefficients to the start of `columns` and `values`, and returns how many there are.
// The entries' rows have to be those from `first_row` on that `lengths` has an item for, and each
// item is set to its row's number of coefficients.
// allow(may-not-terminate): `halvings` counts down to 0.
pub fn compress(
  edit rows: [i32],
  edit columns: [i32],
  edit values: [F64],
  first_row: Int,
  edit lengths: [Int],
  halvings: Int = default_halvings,
) -> Int {
  require columns.size == rows.size, values.size == rows.size
  proved require have_columns(triples(rows, columns, values))
  claim 0 <= result <= rows.size
  claim hold(
    triples(old rows, old columns, old values),
    first_row,
    lengths,
    columns[..result],
    values[..result],
  )

  // A buffer has to be zeroed, which for a small matrix would take longer than the work.
  if rows.size <= small_buffer {
    return compress_with<small_buffer>(
      edit rows,
      edit columns,
      edit values,
      first_row,
      edit lengths,
    )
  }

  if halvings == 0 or rows.size < min_shared or lengths.size == 1 {
    return compress_with<large_buffer>(
      edit rows,
      edit columns,
      edit values,
      first_row,
      edit lengths,
    )
  }

  last_row = min(first_row + lengths.size - 1, Int(i32.max_value()))
  pivot = halving.middle_row(rows, i32(min(first_row + 1, last_row)), i32(last_row))
  cut = halving.halve(edit rows, edit columns, edit values, pivot)
  spec low_entries = triples(rows[..cut], columns[..cut], values[..cut])
  spec high_entries = triples(rows[cut..], columns[cut..], values[cut..])
  prove identical(triples(rows, columns, values), low_entries + high_entries)
  proof parts_have_columns(triples(old rows, old columns, old values), low_entries, high_entries)
  (low, high) = rows.edit_split(cut, (edit low_rows, edit high_rows) => {
    columns.edit_split(cut, (edit low_columns, edit high_columns) => {
      values.edit_split(cut, (edit low_values, edit high_values) => {
        lengths.edit_split(pivot - first_row, (edit low_lengths, edit high_lengths) => {
          parallel.both_complete(
            () => compress(
              edit low_rows,
              edit low_columns,
              edit low_values,
              first_row,
              edit low_lengths,
              halvings - 1,
            ),
            () => compress(
              edit high_rows,
              edit high_columns,
              edit high_values,
              pivot,
              edit high_lengths,
              halvings - 1,
            ),
          )
        })
      })
    })
  })

  spec joined_columns = columns[..low] + columns[cut..cut + high]
  spec joined_values = values[..low] + values[cut..cut + high]
  proof compressed.joined(
    low_entries,
    first_row,
    lengths[..pivot - first_row],
    columns[..low],
    values[..low],
    high_entries,
    lengths[pivot - first_row..],
    columns[cut..cut + high],
    values[cut..cut + high],
  )
  move_down(edit columns[low..cut + high], cut - low)
  move_down(edit values[low..cut + high], cut - low)
  proof compressed.reordered(
    low_entries + high_entries,
    triples(old rows, old columns, old values),
    first_row,
    lengths,
    joined_columns,
    joined_values,
  )
  low + high
}

// Each halving doubles the threads that can work, but is one more pass over shuffled entries.
const default_halvings = 2

// Fewer entries than this aren't worth sharing with another thread.
const min_shared = 1 << 16

// Moves the items from `gap` on to the start.
fn move_down<T: Plain>(edit items: [T], gap: Int) {
  require 0 <= gap <= items.size
  claim every k in 0..items.size - gap { identical(items[k], (old items)[k + gap]) }

  if gap < min_shared { return items.copy_items(gap, 0, items.size - gap) }

  // No more than the gap holds can be moved at once, or one thread could overwrite another's items.
  for start in gap..items.size by gap {
    invariant every k in 0..start - gap { identical(items[k], (old items)[k + gap]) }

    items.edit_split(start, (edit front, edit back) => {
      moved = back.first_items(gap)
      front[start - gap..][..moved.size].parallel_chunks(1 << 15, (at, edit chunk) => {
        chunk.copy_from(moved[at..at + chunk.size])
      })
    })
  }
}

const small_buffer = 512
const large_buffer = 40_000

type Buffer<size> { columns: [i32; size], values: [F64; size] }

// The entries up to `end` have been dealt into bands, whose rows start at `low`. The first `done`
// of those bands have been begun.
data Dealt { bands: Bands, low: Int, end: Int, done: Int }

// Each dealing leaves about half the rows or fewer in a band.
const max_dealings = 64

// Nothing that this calls may recurse. A recursive call stops unless the stack has room for the
// library's largest frame, so the caller would need room for this buffer twice over. It's a
// `simd fn` so that it's never inlined, which would put the buffer in each frame of `compress`.
simd fn compress_with<size>(
  edit rows: [i32],
  edit columns: [i32],
  edit values: [F64],
  first_row: Int,
  edit lengths: [Int],
) -> Int {
  require columns.size == rows.size, values.size == rows.size
  proved require have_columns(triples(rows, columns, values))
  claim 0 <= result <= rows.size
  claim hold(
    triples(old rows, old columns, old values),
    first_row,
    lengths,
    columns[..result],
    values[..result],
  )

  var buffer = Buffer<size> { columns: [0; size], values: [0.0; size] }, merger = Merger.new()
  var dealings = [Dealt { bands: Bands.of(0, 1, 1), low: 0, end: 0, done: 0 }; max_dealings]

  // The next bucket is the entries at `start..end`, whose lengths go at `low..high`.
  var start = 0, end = rows.size, low = 0, high = lengths.size, depth = 0, kept = 0
  spec given = triples(rows, columns, values)
  spec var done = given[..0]
  loop {
    invariant 0 <= kept <= start <= end <= rows.size
      and 0 <= low <= lengths.size
      and merger.is_clear()

    // Each entry is either done or still to come, and the rows so far hold those that are done.
    invariant is_permutation(done + triples(rows, columns, values)[start..], given)
    invariant hold(done, first_row, lengths[..low], columns[..kept], values[..kept])

    spec before = triples(rows, columns, values)
    proof view_part(rows, columns, values, start, end)
    if end - start > size and high - low > 1 {
      // The bands are meant to be well within the buffer, since they're seldom even.
      bands = Bands.of(first_row + low, high - low, (end - start).ceil_div(size / 2))
      dealing.deal(bands, edit rows[start..end], edit columns[start..end], edit values[start..end])
      proof view_part(rows, columns, values, start, end)
      proof bucket_is_dealt(given, done, before, triples(rows, columns, values), start, end)
      dealings[depth] = Dealt { bands, low, end, done: 0 }
      depth += 1
    } else {
      spec front = kept
      proof bucket_is_taken(given, done, before, start, end)
      prove identical(
        triples(rows[kept..end], columns[kept..end], values[kept..end])[start - kept..],
        before[start..end],
      )
      kept += compress_bucket(
        start - kept,
        rows[kept..end],
        edit columns[kept..end],
        edit values[kept..end],
        first_row + low,
        edit lengths[low..high],
        edit buffer,
        edit merger,
      )
      proof bucket_is_added(
        done,
        before[start..end],
        first_row,
        lengths[..high],
        columns[..kept],
        values[..kept],
        low,
        front,
      )
      prove identical(triples(rows, columns, values)[end..], before[end..])
      spec done = done + before[start..end]
      (start, low) = (end, high)
    }

    while depth > 0 and dealings[depth - 1].done == dealings[depth - 1].bands.count { depth -= 1 }
    if depth == 0 {
      if start < rows.size or low < lengths.size { panic("the bands cover every entry and row") }
      proof compressed.reordered(done, given, first_row, lengths, columns[..kept], values[..kept])
      return kept
    }

    edit dealt = dealings[depth - 1]
    dealt.done += 1
    high = dealt.low + dealt.bands.start_of(dealt.done)
    end = start + rows[start..dealt.end].partition_point(row => row < first_row + high)
  }
}

// Moves the coefficients of the entries from `start` on to the arrays' start, and returns how many
// there are. Either those entries fit in the buffer, or they're all in one row.
fn compress_bucket<size>(
  start: Int,
  rows: [i32],
  edit columns: [i32],
  edit values: [F64],
  first_row: Int,
  edit lengths: [Int],
  edit buffer: Buffer<size>,
  edit merger: Merger,
) -> Int {
  require 0 <= start <= rows.size, columns.size == rows.size, values.size == rows.size
  proved require have_columns(triples(rows, columns, values)[start..]), merger.is_clear()
  spec given = triples(rows, old columns, old values)[start..]
  claim 0 <= result <= rows.size and merger.is_clear()
  claim hold(given, first_row, lengths, columns[..result], values[..result])

  proof view_part(rows, columns, values, start, rows.size)
  if rows.size - start > size {
    if lengths.size != 1 or rows[start..].any(row => row != first_row) {
      panic("a bucket that's larger than the buffer is one row")
    }

    spec cells = zip(columns[start..], values[start..])
    lengths[0] = compress_long_row(start, edit columns, edit values)
    proof compressed.one_row(
      given,
      cells,
      first_row,
      lengths,
      columns[..lengths[0]],
      values[..lengths[0]],
    )
    return lengths[0]
  }

  dealing.group_by_row(
    rows[start..],
    columns[start..],
    values[start..],
    first_row,
    edit lengths,
    edit buffer.columns,
    edit buffer.values,
  )

  prove every cells in keyed.by_key(given, first_row, lengths.size) { are_cells(cells) } by {
    rows_have_columns(given, first_row, lengths.size)
  }

  merge_rows(buffer.columns, buffer.values, edit columns, edit values, edit lengths, edit merger)
}

// Merges each row of the grouped entries into the start of `columns` and `values`, and replaces
// where it ends by its length. Returns the number of coefficients.
simd fn merge_rows(
  grouped_columns: [i32],
  grouped_values: [F64],
  edit columns: [i32],
  edit values: [F64],
  edit ends: [Int],
  edit merger: Merger,
) -> Int {
  spec rows = keyed.pieces(zip(grouped_columns, grouped_values), old ends)
  proved require merger.is_clear(),
    every cells in keyed.pieces(zip(grouped_columns, grouped_values), ends) { are_cells(cells) }
  claim merger.is_clear() and 0 <= result <= min(columns.size, values.size)
  claim are_rows(rows, ends, columns[..result], values[..result])

  var start = 0, kept = 0
  for row in 0..ends.size {
    invariant start == ((old ends).get(row - 1) else 0)
      and every k in row..ends.size { ends[k] == (old ends)[k] }
    invariant are_rows(rows[..row], ends[..row], columns[..kept], values[..kept])

    end = ends[row]
    (row_columns, row_values) = (grouped_columns[start..end], grouped_values[start..end])
    length = merge_row(
      row_columns,
      row_values,
      edit columns[kept..kept + row_columns.size],
      edit values[kept..kept + row_columns.size],
      edit merger,
    )
    start = replace(edit ends[row], length)
    kept += length
  }

  kept
}

// Writes one row's coefficients, and returns how many there are.
inline fn merge_row(
  columns: [i32],
  values: [F64],
  edit to_columns: [i32],
  edit to_values: [F64],
  edit merger: Merger,
) -> Int {
  require values.size == columns.size,
    to_columns.size == columns.size,
    to_values.size == columns.size
  proved require merger.is_clear(), are_cells(zip(columns, values))
  claim merger.is_clear() and 0 <= result <= columns.size
  claim is_row(zip(columns, values), to_columns[..result], to_values[..result])

  if columns.size <= max_row_entries {
    return merger.merge(columns, values, edit to_columns, edit to_values)
  }

  to_columns.copy_from(columns)
  to_values.copy_from(values)
  compress_long_row(0, edit to_columns, edit to_values)
}

// Sorts one row's entries, which are those from `start` on, and moves their sums to the arrays'
// start. Returns how many sums there are.
fn compress_long_row(start: Int, edit columns: [i32], edit values: [F64]) -> Int {
  require 0 <= start <= columns.size, values.size == columns.size
  proved require every k in start..columns.size { columns[k] >= 0 }
  spec given = zip((old columns)[start..], (old values)[start..])
  claim 0 <= result <= columns.size and is_row(given, columns[..result], values[..result])

  sorting.sort(edit columns[start..], edit values[start..])
  spec cells = zip(columns[start..], values[start..])

  var at = start, kept = 0
  while at < columns.size {
    invariant every k in at..columns.size { identical((columns[k], values[k]), cells[k - start]) }
    invariant at == start or at == columns.size or cells[at - start - 1].0 < cells[at - start].0

    // The coefficients so far are the whole row of the cells that have been read.
    invariant is_row(cells[..at - start], columns[..kept], values[..kept])

    var end = at + 1
    while end < columns.size and columns[end] == columns[at] { end += 1 }

    spec front_columns = columns[..kept]
    spec front_values = values[..kept]
    spec terms = values[at..end]

    columns[kept] = columns[at]
    values[kept] = exact.total(values[at..end])
    proof run_is_added(
      cells,
      at - start,
      terms,
      front_columns,
      front_values,
      columns[kept],
      values[kept],
    )
    (at, kept) = (end, kept + 1)
  }

  proof compressed.row_reordered(cells, given, columns[..kept], values[..kept])
  kept
}
