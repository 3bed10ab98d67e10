// Counting sorts of entries by their rows. An entry is the items at one position of three arrays.

part proofs/dealing

import ./counting { below }
import ./keyed { triples, zip }

pub const max_bands = 512

// Divides `height` rows from `first_row` on into bands of about the same height.
pub type Bands {
  pub readonly count: Int where 0 <= it <= max_bands,
  first_row: i32,
  height: Size,
  // The number of bands for each row, in units of 2^-48, so that no row needs a division.
  scale: Int where 0 < it <= 1 << 48,
}

pub fn Bands.of(first_row: Int, height: Size, wanted: Int) -> Bands {
  require height > 0, wanted > 0

  count = min(min(wanted, max_bands), height)
  Bands { count, first_row: i32(first_row), height, scale: (count << 48) / height }
}

inline fn Bands.band_of(self, row: i32) -> Int { ((Int(row) - @first_row) * @scale) >> 48 }

// Returns how many rows come before a band.
pub fn Bands.start_of(self, band: Int) -> Int { min((band << 48).ceil_div(@scale), @height) }

// An element's entries usually come row by row, so this many in one row are handled as one.
const run = 8

inline fn starts_run(rows: [i32], at: Size) -> Bool {
  claim if result {
    at + run <= rows.size and every k in at..at + run { rows[k] == rows[at] }
  }

  if at + run > rows.size { return false }

  var differences: i32 = 0
  for k in 0..run { differences |= rows[at + k] ^ rows[at] }
  differences == 0
}

// Guesses whether it's worth looking for runs.
inline fn has_runs(rows: [i32]) -> Bool {
  var found = 0
  for probe in 0..2 * run { found += Int(starts_run(rows, rows.size / 2 + probe)) }
  found > 0
}

// Calls `visit` with the position and the length of each run, and of each entry that isn't in one.
inline fn each_run(with_runs: Bool, rows: [i32], visit: fn(Int, Size)) {
  if not with_runs {
    for at in 0..rows.size { visit(at, 1) }
    return
  }

  var at: Size = 0
  while at < rows.size {
    if starts_run(rows, at) {
      visit(at, run)
      at += run
    } else {
      visit(at, 1)
      at += 1
    }
  }
}

// Puts the entries in order of their bands, in place.
pub simd fn deal(bands: Bands, edit rows: [i32], edit columns: [i32], edit values: [F64]) {
  require columns.size == rows.size, values.size == rows.size
  claim is_permutation(triples(rows, columns, values), triples(old rows, old columns, old values))

  with_runs = has_runs(rows)
  var ends = [0; max_bands], next = [0; max_bands], total = 0
  each_run(with_runs, rows, (at, length) => {
    rows.prefetch(at + 512)
    ends[bands.band_of(rows[at])] += length
  })

  for band in 0..bands.count {
    next[band] = total
    total += ends[band]
    ends[band] = total
  }

  // Each swap sends an entry to its band for good. The entry that comes back is left for a later
  // round, since following it at once would make each swap wait for the one before.
  var unplaced = rows.size
  while unplaced > 0 {
    for band, end in ends[..bands.count] {
      start = next[band]
      unplaced -= end - start
      if with_runs {
        send_runs(bands, start, end, edit next, edit rows, edit columns, edit values)
      } else {
        send_entries(bands, start, end, edit next, edit rows, edit columns, edit values)
      }
    }
  }
}

// Swaps each entry in `start..end` with the one at the next place in its band.
inline fn send_entries(
  bands: Bands,
  start: Size,
  end: Size,
  edit next: [Int; max_bands],
  edit rows: [i32],
  edit columns: [i32],
  edit values: [F64],
) {
  require columns.size == rows.size, values.size == rows.size, end <= rows.size
  claim is_permutation(triples(rows, columns, values), triples(old rows, old columns, old values))

  for at in start..end {
    spec before = triples(rows, columns, values)
    home = bands.band_of(rows[at])
    to = next[home]
    rows.swap(at, to)
    columns.swap(at, to)
    values.swap(at, to)
    next[home] = to + 1
    proof keyed.exchanged(before, triples(rows, columns, values), at, to, 1)

    // The processor can't follow this many places by itself.
    prefetch(rows, columns, values, to + 2)
    prefetch(rows, columns, values, at + 128)
  }
}

// Does the same, a run at a time where it can.
inline fn send_runs(
  bands: Bands,
  start: Size,
  end: Size,
  edit next: [Int; max_bands],
  edit rows: [i32],
  edit columns: [i32],
  edit values: [F64],
) {
  require columns.size == rows.size, values.size == rows.size, end <= rows.size
  claim is_permutation(triples(rows, columns, values), triples(old rows, old columns, old values))

  var at = start
  while at < end {
    home = bands.band_of(rows[at])
    to: Size = next[home]
    if starts_run(rows[..end], at) and (to == at or (to - at).abs() >= run) {
      spec before = triples(rows, columns, values)
      swap_runs(edit rows, at, to)
      swap_runs(edit columns, at, to)
      swap_runs(edit values, at, to)
      proof keyed.exchanged(before, triples(rows, columns, values), at, to, run)
      prefetch(rows, columns, values, to + 128)
      prefetch(rows, columns, values, at + 128)
      (next[home], at) = (to + run, at + run)
    } else {
      send_entries(bands, at, at + 1, edit next, edit rows, edit columns, edit values)
      at += 1
    }
  }
}

inline fn prefetch(rows: [i32], columns: [i32], values: [F64], at: Int) {
  rows.prefetch(at)
  columns.prefetch(at)
  values.prefetch(at)
}

inline fn swap_runs<T: Plain>(edit items: [T], one: Size, other: Size) {
  (ones, others) = (run_at(items, one), run_at(items, other))
  items[one..one + run].copy_from(others)
  items[other..other + run].copy_from(ones)
}

inline fn run_at<T: Plain>(items: [T], at: Size) -> [T; run] {
  var found = [items[at]; run]
  found.copy_from(items[at..at + run])
  found
}

// Copies the entries in order of their rows, and sets `ends` to where each row's entries end.
pub simd fn group_by_row(
  rows: [i32],
  columns: [i32],
  values: [F64],
  first_row: Size,
  edit ends: [Int],
  edit grouped_columns: [i32],
  edit grouped_values: [F64],
) {
  require columns.size == rows.size, values.size == rows.size
  require grouped_values.size == grouped_columns.size
  proved require grouped_columns.size >= rows.size
  claim every row in rows { first_row <= row < first_row + ends.size }
  claim identical(
    keyed.pieces(zip(grouped_columns, grouped_values), ends),
    keyed.by_key(triples(rows, columns, values), first_row, ends.size),
  )

  spec homes = offsets(rows, first_row)
  with_runs = has_runs(rows)
  ends.fill(0)
  each_run(with_runs, rows, (at, length) => {
    invariant at <= rows.size and every k in 0..at { 0 <= homes[k] < ends.size }
    invariant every home in 0..ends.size { ends[home] == homes[..at].count_of(home) }

    proof run_is_counted(homes, at, length, ends.size)
    rows.prefetch(at + 512)
    ends[rows[at] - first_row] += length
  })

  var total = 0
  for done, edit end in ends {
    invariant total == below(homes, done)
    invariant every home in 0..done { ends[home] == below(homes, home) }

    total += replace(edit end, total)
  }

  each_run(with_runs, rows, (at, length) => {
    invariant at <= rows.size and every home in 0..ends.size {
      ends[home] == below(homes, home) + homes[..at].count_of(home)
    }

    spec earlier_columns = grouped_columns
    spec earlier_values = grouped_values
    proof run_is_counted(homes, at, length, ends.size)
    to: Size = ends[rows[at] - first_row]
    ends[rows[at] - first_row] = to + length
    columns.prefetch(at + 256)
    values.prefetch(at + 256)
    grouped_columns.prefetch(to + 2 * length)
    grouped_values.prefetch(to + 2 * length)
    grouped_columns[to..to + length].copy_from(columns[at..at + length])
    grouped_values[to..to + length].copy_from(values[at..at + length])
    proof run_is_placed(homes, at, length, to, columns, earlier_columns, grouped_columns)
    proof run_is_placed(homes, at, length, to, values, earlier_values, grouped_values)
  })

  proof rows_are_grouped(rows, columns, values, first_row, ends, grouped_columns, grouped_values)
}
