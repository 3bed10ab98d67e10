// Lets a claim speak of arrays that go side by side as one list, and pick items from it by key.

// Pairs each key with the item at its position.
pub spec fn zip<T: Exact>(keys: [i32], items: [T]) -> [(i32, T)] {
  claim result.size == min(keys.size, items.size)
  claim every k in 0..result.size { result[k].0 == keys[k] and identical(result[k].1, items[k]) }

  size = min(keys.size, items.size)
  if size == 0 { return [] }
  zip(keys[..size - 1], items[..size - 1]) + [(keys[size - 1], items[size - 1])]
}

// The items that have this key, in their order.
pub spec fn under<T: Exact>(pairs: [(i32, T)], key: Int) -> [T] {
  claim result.size <= pairs.size
  claim (result.size > 0) == any pair in pairs { pair.0 == key }

  last = pairs.last() else return []
  earlier = under(pairs[..pairs.size - 1], key)
  if last.0 == key { earlier + [last.1] } else { earlier }
}

// A column and a value.
pub type Cell = (i32, F64)

// A row, a column and a value.
pub type Triple = (i32, Cell)

pub spec fn triples(rows: [i32], columns: [i32], values: [F64]) -> [Triple] {
  opaque

  claim result.size == min(rows.size, min(columns.size, values.size))
  claim every k in 0..result.size { identical(result[k], (rows[k], (columns[k], values[k]))) }

  zip(rows, zip(columns, values))
}

// The entries are those before, in and after any range of positions.
pub proof fn split(rows: [i32], columns: [i32], values: [F64], start: Int, end: Int) {
  claim if 0 <= start <= end <= rows.size
      and columns.size == rows.size
      and values.size == rows.size {
    identical(
      triples(rows, columns, values),
      triples(rows[..start], columns[..start], values[..start])
        + triples(rows[start..end], columns[start..end], values[start..end])
        + triples(rows[end..], columns[end..], values[end..]),
    )
  }
}

// Exchanging two ranges of the same length loses nothing, unless they partly overlap.
pub proof fn exchanged<T: Exact>(before: [T], after: [T], one: Int, other: Int, length: Int) {
  require after.size == before.size, length >= 0
  require 0 <= one <= before.size - length, 0 <= other <= before.size - length
  require one == other or (one - other).abs() >= length
  require every k in 0..before.size {
    identical(
      after[k],
      before[
        if one <= k < one + length {
          k - one + other
        } else if other <= k < other + length {
          k - other + one
        } else {
          k
        }
      ],
    )
  }

  claim is_permutation(after, before)

  (low, high) = (min(one, other), max(one, other))
  if one == other {} else {
    (front, middle, back) = (before[..low], before[low + length..high], before[high + length..])
    (first, second) = (before[low..low + length], before[high..high + length])
    prove identical(after, front + second + middle + first + back)
  }
}

// The items under each of `count` keys from `first` on.
pub spec fn by_key<T: Exact>(pairs: [(i32, T)], first: Int, count: Int) -> [List<T>] {
  opaque

  claim result.size == max(count, 0)
  claim every k in 0..count { identical(result[k], under(pairs, first + k)) }

  if count <= 0 {
    []
  } else {
    by_key(pairs, first, count - 1) + [under(pairs, first + count - 1)]
  }
}

// The items from one end to the next. The first piece starts at 0.
pub spec fn piece<T: Exact>(items: [T], ends: [Int], at: Int) -> [T] {
  (start, end) = (ends.get(at - 1) else 0, ends.get(at) else 0)
  if 0 <= start <= end <= items.size { items[start..end] } else { [] }
}

pub spec fn pieces<T: Exact>(items: [T], ends: [Int]) -> [List<T>] {
  opaque

  claim result.size == ends.size
  claim every at in 0..ends.size { identical(result[at], piece(items, ends, at)) }

  range_list(0, ends.size).map(at => piece(items, ends, at))
}

pub proof fn under_join<T: Exact>(front: [(i32, T)], back: [(i32, T)], key: Int) {
  claim identical(under(front + back, key), under(front, key) + under(back, key))

  if back.size > 0 { under_join(front, back[..back.size - 1], key) }
}

proof fn under_filters<T: Exact>(pairs: [(i32, T)], key: Int) {
  claim identical(under(pairs, key), pairs.filter(pair => pair.0 == key).map(pair => pair.1))

  if pairs.size > 0 { under_filters(pairs[..pairs.size - 1], key) }
}

pub proof fn under_permutation<T: Exact>(one: [(i32, T)], other: [(i32, T)], key: Int) {
  require is_permutation(one, other)
  claim is_permutation(under(one, key), under(other, key))

  under_filters(one, key)
}

// No entry's column is negative, or as great as `size`.
pub spec fn have_columns_below(entries: [Triple], size: Int) -> Bool {
  entries.all(entry => 0 <= entry.1.0 < size)
}

pub proof fn cells_have_columns_below(entries: [Triple], row: Int, size: Int) {
  require have_columns_below(entries, size)
  claim every cell in under(entries, row) { 0 <= cell.0 < size }

  if entries.size > 0 {
    cells_have_columns_below(entries[..entries.size - 1], row, size)
  }
}
