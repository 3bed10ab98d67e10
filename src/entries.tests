import random

type Index = i32 where it >= 0

// Sorts the places, each with its first position as its value, and compares with std's sort.
fn expect_sorts(places: [(Index, Index)]) {
  var rows = places.map(place => i32(place.0)), columns = places.map(place => i32(place.1))
  var values = List.filled_by(places.size, at => F64(at))
  sort(edit rows, edit columns, edit values)

  expect List.filled_by(places.size, at => (rows[at], columns[at]))
    == places.map(place => (i32(place.0), i32(place.1))).sorted()

  origins = values.map(value => value.to_int() else panic("each value is a position"))
  expect origins.sorted() == List.filled_by(places.size, at => at)
  for at, origin in origins {
    expect places[origin].0 == rows[at] and places[origin].1 == columns[at]
  }
}

test "a few entries are sorted, and keep their values" (places: List<(Index, Index)>) {
  expect_sorts(places)
}

test "many entries are sorted, whether they're crowded or spread out" {
  count = each(0, 1, few, few + 1, 3_000)
  height = each(1, 3, 300, 1 << 31)
  width = each(1, 3, 300, 1 << 31)
  var rng = random.new(count + height + width)
  expect_sorts(List.filled_by(count, _ => (Index(rng.below(height)), Index(rng.below(width)))))
}

test "entries are sorted when there are several levels of buckets" {
  var rng = random.new(1)
  expect_sorts(List.filled_by(131_171, _ => (Index(rng.below(999)), Index(rng.below(99)))))
}

test "keys that need every digit are sorted" {
  var places = List<(Index, Index)>.filled(2 * few, (0, 0))
  for bit in 0..31 {
    places.extend([(Index(1 << bit), Index(0)), (Index(0), Index(1 << bit))])
  }

  expect_sorts(places)
}
