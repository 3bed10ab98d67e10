part of dealing

spec fn offsets(rows: [i32], first_row: Int) -> [Int] {
  opaque

  claim result.size == rows.size and every k in 0..rows.size { result[k] == rows[k] - first_row }

  rows.map(row => Int(row) - first_row)
}

proof fn run_is_counted(homes: [Int], at: Int, length: Int, count: Int) {
  require 0 <= at < at + length <= homes.size, every k in at..at + length { homes[k] == homes[at] }
  claim every home in 0..count {
    homes[..at + length].count_of(home)
      == homes[..at].count_of(home) + if home == homes[at] { length } else { 0 }
  }

  if length > 1 { run_is_counted(homes, at, length - 1, count) }
}

proof fn run_stays_together(homes: [Int], at: Int, later: Int) {
  require 0 <= at <= later < homes.size, every k in at..later + 1 { homes[k] == homes[at] }
  claim counting.place(homes, later)
    == below(homes, homes[at]) + homes[..at].count_of(homes[at]) + later - at

  if later > at { run_stays_together(homes, at, later - 1) }
}

// The first `count` items have been copied to their places.
spec fn are_placed<T: Exact>(homes: [Int], count: Int, items: [T], grouped: [T]) -> Bool {
  opaque

  claim count > 0 or result

  places = counting.places(homes)
  every k in 0..min(count, min(homes.size, items.size)) {
    0 <= places[k] < grouped.size and identical(grouped[places[k]], items[k])
  }
}

proof fn run_is_placed<T: Exact>(
  homes: [Int],
  at: Int,
  length: Int,
  to: Int,
  items: [T],
  before: [T],
  after: [T],
) {
  require 0 <= at < at + length <= homes.size, every k in at..at + length { homes[k] == homes[at] }
  require items.size == homes.size, after.size == before.size, are_placed(homes, at, items, before)
  require to == below(homes, homes[at]) + homes[..at].count_of(homes[at]), to + length <= after.size
  require every k in 0..after.size {
    identical(after[k], if to <= k < to + length { items[k - to + at] } else { before[k] })
  }

  claim are_placed(homes, at + length, items, after)

  places = counting.places(homes)
  counting.places_are_in_order(homes)
  prove every k in at..at + length { places[k] == to + k - at } by {
    run_stays_together(homes, at, k)
  }

  prove every k in 0..at { not to <= places[k] < to + length } by {
    if to <= places[k] < to + length { prove places[places[k] - to + at] == places[k] }
  }
}

proof fn row_is_grouped(
  rows: [i32],
  columns: [i32],
  values: [F64],
  first_row: Int,
  grouped_columns: [i32],
  grouped_values: [F64],
  home: Int,
  count: Int,
) {
  spec homes = offsets(rows, first_row)
  spec start = below(homes, home)

  require columns.size == rows.size, values.size == rows.size, 0 <= count <= rows.size
  require grouped_values.size == grouped_columns.size, grouped_columns.size >= rows.size
  require are_placed(homes, rows.size, columns, grouped_columns),
    are_placed(homes, rows.size, values, grouped_values)

  spec end = start + homes[..count].count_of(home)
  claim end <= grouped_columns.size
    and identical(
      zip(grouped_columns, grouped_values)[start..end],
      keyed.under(triples(rows, columns, values)[..count], first_row + home),
    )

  if count > 0 {
    row_is_grouped(
      rows,
      columns,
      values,
      first_row,
      grouped_columns,
      grouped_values,
      home,
      count - 1,
    )
    if homes[count - 1] == home { prove counting.places(homes)[count - 1] == end - 1 }
  }
}

proof fn rows_are_grouped(
  rows: [i32],
  columns: [i32],
  values: [F64],
  first_row: Int,
  ends: [Int],
  grouped_columns: [i32],
  grouped_values: [F64],
) {
  spec homes = offsets(rows, first_row)
  spec found = keyed.pieces(zip(grouped_columns, grouped_values), ends)
  spec wanted = keyed.by_key(triples(rows, columns, values), first_row, ends.size)

  require columns.size == rows.size, values.size == rows.size
  require grouped_values.size == grouped_columns.size, grouped_columns.size >= rows.size
  require are_placed(homes, rows.size, columns, grouped_columns),
    are_placed(homes, rows.size, values, grouped_values)
  require every home in 0..ends.size { ends[home] == below(homes, home) + homes.count_of(home) }
  require below(homes, 0) == 0

  claim identical(found, wanted)

  prove every home in 0..ends.size { identical(found[home], wanted[home]) } by {
    counting.starts_leave_room(homes, home - 1, home)
    row_is_grouped(
      rows, columns, values, first_row, grouped_columns, grouped_values, home, rows.size,
    )
  }
}
