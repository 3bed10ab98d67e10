// Divides entries into those of earlier and later rows, in place and on several threads. Only the
// entries that are on the wrong side move, so it costs little if they were nearly in order.

import masks
import parallel
import ./keyed { triples }

const stripes = 16
const sample_size = 2048

// Returns a row in `low..=high` that about half of the entries are below.
pub fn middle_row(rows: [i32], low: i32, high: i32) -> i32 {
  require rows.size > 0, 0 <= low <= high

  // Steps of the golden ratio don't keep time with any pattern in the entries.
  var sample = [i32(0); sample_size]
  for k, edit row in sample {
    row = rows[Int((u64(k) *% 0x9e37_79b9_7f4a_7c15).mul_high(u64(rows.size)))]
  }

  var least = low, most = high
  while least < most {
    middle = least + (most - least) / 2
    if count_below(sample, middle) < sample_size / 2 { least = middle + 1 } else { most = middle }
  }

  least
}

// Moves the entries whose row is below `pivot` to the front, and returns how many there are.
pub fn halve(edit rows: [i32], edit columns: [i32], edit values: [F64], pivot: i32) -> Int {
  require columns.size == rows.size, values.size == rows.size
  claim 0 <= result <= rows.size
  claim is_permutation(triples(rows, columns, values), triples(old rows, old columns, old values))

  size = rows.size / stripes
  var counts = [0; stripes]
  parallel.each_index(stripes, k => { counts[k] = count_below(rows.chunk(k, size), pivot) })

  cut = counts.sum() + count_below(rows[stripes * size..], pivot)
  proof keyed.split(rows, columns, values, cut, cut)
  exchange_in_stripes(
    pivot,
    edit rows[..cut],
    edit columns[..cut],
    edit values[..cut],
    edit rows[cut..],
    edit columns[cut..],
    edit values[cut..],
  )

  proof keyed.split(rows, columns, values, cut, cut)
  cut
}

simd fn count_below(rows: [i32], pivot: i32) -> Int {
  var count = 0
  for row in rows { count += Int(row < pivot) }
  count
}

// Positions in the low side and the high side.
data Pair { low: Int, high: Int }

// Swaps all the entries that are on the wrong side, of which each side has the same number.
fn exchange_in_stripes(
  pivot: i32,
  edit low_rows: [i32],
  edit low_columns: [i32],
  edit low_values: [F64],
  edit high_rows: [i32],
  edit high_columns: [i32],
  edit high_values: [F64],
) {
  require low_columns.size == low_rows.size, low_values.size == low_rows.size
  require high_columns.size == high_rows.size, high_values.size == high_rows.size
  spec given = triples(old low_rows, old low_columns, old low_values)
    + triples(old high_rows, old high_columns, old high_values)
  claim is_permutation(
    triples(low_rows, low_columns, low_values) + triples(high_rows, high_columns, high_values),
    given,
  )

  // Each thread takes a stripe of each side. What's left after the last stripe is a short one.
  (low_size, high_size) = (low_rows.size / stripes, high_rows.size / stripes)
  var settled = [Pair { low: 0, high: 0 }; stripes + 1]
  parallel.each_index(stripes, k => {
    invariant is_permutation(
      triples(low_rows, low_columns, low_values) + triples(high_rows, high_columns, high_values),
      given,
    )

    proof keyed.split(low_rows, low_columns, low_values, k * low_size, k * low_size + low_size)
    proof keyed.split(
      high_rows,
      high_columns,
      high_values,
      k * high_size,
      k * high_size + high_size,
    )
    settled[k] = exchange(
      pivot,
      edit low_rows.chunk(k, low_size),
      edit low_columns.chunk(k, low_size),
      edit low_values.chunk(k, low_size),
      edit high_rows.chunk(k, high_size),
      edit high_columns.chunk(k, high_size),
      edit high_values.chunk(k, high_size),
    )
    proof keyed.split(low_rows, low_columns, low_values, k * low_size, k * low_size + low_size)
    proof keyed.split(
      high_rows,
      high_columns,
      high_values,
      k * high_size,
      k * high_size + high_size,
    )
  })

  // One stripe of each two ran out first, so what the others have left is matched up here.
  var low = 0, high = 0
  while low <= stripes and high <= stripes {
    invariant is_permutation(
      triples(low_rows, low_columns, low_values) + triples(high_rows, high_columns, high_values),
      given,
    )

    low_start = low * low_size + settled[low].low
    high_start = high * high_size + settled[high].high
    low_end = if low == stripes { low_rows.size } else { (low + 1) * low_size }
    high_end = if high == stripes { high_rows.size } else { (high + 1) * high_size }
    proof keyed.split(low_rows, low_columns, low_values, low_start, low_end)
    proof keyed.split(high_rows, high_columns, high_values, high_start, high_end)
    more = exchange(
      pivot,
      edit low_rows[low_start..low_end],
      edit low_columns[low_start..low_end],
      edit low_values[low_start..low_end],
      edit high_rows[high_start..high_end],
      edit high_columns[high_start..high_end],
      edit high_values[high_start..high_end],
    )

    proof keyed.split(low_rows, low_columns, low_values, low_start, low_end)
    proof keyed.split(high_rows, high_columns, high_values, high_start, high_end)
    settled[low].low += more.low
    settled[high].high += more.high
    if low_start + more.low == low_end { low += 1 }
    if high_start + more.high == high_end { high += 1 }
  }
}

// Swaps entries that are on the wrong side, until one side has none left. Returns where each
// side's next one is, or else its size.
simd fn exchange(
  pivot: i32,
  edit low_rows: [i32],
  edit low_columns: [i32],
  edit low_values: [F64],
  edit high_rows: [i32],
  edit high_columns: [i32],
  edit high_values: [F64],
) -> Pair {
  require low_columns.size == low_rows.size, low_values.size == low_rows.size
  require high_columns.size == high_rows.size, high_values.size == high_rows.size
  spec given = triples(old low_rows, old low_columns, old low_values)
    + triples(old high_rows, old high_columns, old high_values)
  claim is_permutation(
    triples(low_rows, low_columns, low_values) + triples(high_rows, high_columns, high_values),
    given,
  )

  var low = Strays {}, high = Strays {}
  loop {
    low.refill(low_rows, row => row >= pivot)
    high.refill(high_rows, row => row < pivot)
    if low.mask == 0 or high.mask == 0 {
      return Pair { low: min(low.first(), low_rows.size), high: min(high.first(), high_rows.size) }
    }

    while low.mask != 0 and high.mask != 0 {
      spec before =
        triples(low_rows, low_columns, low_values) + triples(high_rows, high_columns, high_values)
      (one, other) = (low.take_first(), high.take_first())
      low_columns.prefetch(one + 256)
      low_values.prefetch(one + 256)
      high_columns.prefetch(other + 256)
      high_values.prefetch(other + 256)
      swap(edit low_rows[one], edit high_rows[other])
      swap(edit low_columns[one], edit high_columns[other])
      swap(edit low_values[one], edit high_values[other])
      proof keyed.exchanged(
        before,
        triples(low_rows, low_columns, low_values) + triples(high_rows, high_columns, high_values),
        one,
        low_rows.size + other,
        1,
      )
    }
  }
}

// Which of the 64 entries from `start` on are on the wrong side.
data Strays { start: Int = -64, mask: u64 = 0 }

inline fn Strays.first(self) -> Int { @start + @mask.trailing_zeros() }

inline fn Strays.take_first(edit self) -> Int {
  first = @first()
  @mask = masks.clear_first_set_bit(@mask)
  first
}

// If it's empty, moves on to the next entries that have a stray, or else to the last ones.
inline fn Strays.refill(edit self, rows: [i32], is_stray: fn(i32) -> Bool) {
  while @mask == 0 and @start + 64 < rows.size {
    @start += 64
    for line in 0..4 { rows.prefetch(@start + 512 + 16 * line) }

    rest = rows[@start..]
    @mask = if rest.size >= 64 {
      masks.bitmask_x64(lane => is_stray(rest[lane]))
    } else {
      masks.bitmask_x64(lane => lane < rest.size and is_stray(rest[lane]))
    }
  }
}
