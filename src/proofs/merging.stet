part of merging

spec fn keys_in(sums: Sums) -> [i32] {
  opaque

  claim result.size == sums.count and every at in 0..result.size { result[at] == sums.key_at(at) }

  range_list(0, sums.count).map(at => sums.key_at(at))
}

spec fn sums_in(sums: Sums) -> [PairSum] {
  opaque

  claim result.size == sums.count
    and every at in 0..result.size { identical(result[at], sums.sum_at(at)) }

  range_list(0, sums.count).map(at => sums.sum_at(at))
}

spec fn are_distinct(keys: [i32]) -> Bool {
  every j in 0..keys.size {
    every i in 0..j { keys[i] != keys[j] }
  }
}

spec fn is_pair_sum(sum: PairSum, terms: [F64], is_exact: Bool) -> Bool {
  opaque

  identical(sum, exact.pair_sum(terms)) and (not is_exact or exact.fit_in_pair(terms))
}

// The keys are the cells' columns, and each has the sum of its values.
spec fn are_sums(cells: [Cell], keys: [i32], sums: [PairSum], is_exact: Bool) -> Bool {
  opaque

  sums.size == keys.size and (every cell in cells { keys.has(cell.0) }) and every at, key in keys {
    under(cells, key).size > 0 and is_pair_sum(sums[at], under(cells, key), is_exact)
  }
}

// The cell was added to the sum at this place, which may be a new one at the end.
spec fn is_added_at(
  at: Int,
  cell: Cell,
  keys: [i32],
  sums: [PairSum],
  new_keys: [i32],
  new_sums: [PairSum],
  lost: F64,
) -> Bool {
  0 <= at <= keys.size
    and sums.size == keys.size
    and new_keys.size == max(keys.size, at + 1)
    and new_sums.size == new_keys.size
    and new_keys[at] == cell.0
    and identical((new_sums[at], lost), (sums.get(at) else PairSum {}).plus(cell.1))
    and every k in 0..keys.size {
      new_keys[k] == keys[k] and (k == at or identical(new_sums[k], sums[k]))
    }
}

proof fn one_more(
  cells: [Cell],
  keys: [i32],
  sums: [PairSum],
  was_exact: Bool,
  new_keys: [i32],
  new_sums: [PairSum],
  lost: F64,
  is_exact: Bool,
) {
  require cells.size > 0,
    are_sums(cells[..cells.size - 1], keys, sums, was_exact),
    are_distinct(new_keys)
  require any at in 0..new_keys.size {
    is_added_at(at, cells[cells.size - 1], keys, sums, new_keys, new_sums, lost)
  }

  require not is_exact or (was_exact and lost == 0.0)
  claim are_sums(cells, new_keys, new_sums, is_exact)
}

spec fn rank_of(keys: [i32], key: i32) -> Int {
  claim 0 <= result <= keys.size

  last = keys.last() else return 0
  rank_of(keys[..keys.size - 1], key) + Int(last < key)
}

spec fn ranks_of(keys: [i32]) -> [Int] {
  opaque

  claim result.size == keys.size
    and every at in 0..keys.size { result[at] == rank_of(keys, keys[at]) }

  keys.map(key => rank_of(keys, key))
}

proof fn rank_grows(keys: [i32], low: i32, high: i32) {
  claim if low < high {
    rank_of(keys, low) + Int(keys.has(low)) <= rank_of(keys, high)
  }

  claim rank_of(keys, low) + Int(keys.has(low)) <= keys.size

  if keys.size > 0 { rank_grows(keys[..keys.size - 1], low, high) }
}

proof fn ranks_are_places(keys: [i32]) {
  require are_distinct(keys)

  spec places = ranks_of(keys)
  claim every at in 0..keys.size { 0 <= places[at] < keys.size }

  claim every i in 0..keys.size {
    every j in 0..keys.size {
      (keys[i] < keys[j]) == (places[i] < places[j]) and (i == j or places[i] != places[j])
    }
  } by {
    rank_grows(keys, keys[i], keys[j])
    rank_grows(keys, keys[j], keys[i])
  }
}

// The columns are just those of the cells, in increasing order.
spec fn are_columns(cells: [Cell], columns: [i32]) -> Bool {
  opaque

  (every k in 1..columns.size { columns[k - 1] < columns[k] })
    and (every cell in cells { columns.has(cell.0) })
    and every column in columns { under(cells, column).size > 0 }
}

proof fn ranked(
  cells: [Cell],
  keys: [i32],
  sums: [PairSum],
  is_exact: Bool,
  columns: [i32],
  values: [F64],
) {
  spec places = ranks_of(keys)

  require are_sums(cells, keys, sums, is_exact), are_distinct(keys)
  require sums.size == keys.size, columns.size == keys.size, values.size == keys.size
  require every k in 0..keys.size {
    0 <= places[k] < keys.size
      and columns[places[k]] == keys[k]
      and identical(values[places[k]], sums[k].value())
  }

  claim are_columns(cells, columns)
  claim if is_exact {
    every k, column in columns { exact.is_total(values[k], under(cells, column)) }
  }

  counting.scattered(keys, places, columns)
  prove every at, key in keys {
    not is_exact or exact.is_total(sums[at].value(), under(cells, key))
  }
}

proof fn totals_make_row(cells: [Cell], columns: [i32], values: [F64]) {
  require are_columns(cells, columns), values.size == columns.size
  require every k, column in columns { exact.is_total(values[k], under(cells, column)) }
  claim is_row(cells, columns, values)
}
