import random

test "each row is in the band whose rows include it" (height: u32, wanted: u16, row: u32) {
  bands = Bands.of(0, Int(height) + 1, Int(wanted) + 1)
  expect bands.start_of(0) == 0 and bands.start_of(bands.count) == Int(height) + 1
  for edge in [0, Int(row % 2_000_000_000), Int(i32.max_value())] {
    offset = min(edge, Int(height))
    band = bands.band_of(i32(offset))
    expect band < bands.count and bands.start_of(band) <= offset < bands.start_of(band + 1)
  }
}

// Rows from 5 to 44, which come in stretches of `least` to `most` that are the same.
fn stretches(edit rng: random.Rng) -> List<i32> {
  (least, most) = [(1, 1), (run, run), (1, 3 * run)][rng.below(3)]
  List
    .filled_by(rng.below(90), _ => List.filled(rng.between(least, most), i32(5 + rng.below(40))))
    .flatten()
}

test "dealt entries are in their bands, with or without runs" (seed: u32) {
  var rng = random.new(seed)
  given = stretches(edit rng)
  bands = Bands.of(5, 40, rng.between(1, 50))
  var rows = copy given, columns = List.filled_by(given.size, at => i32(at))
  var values = columns.map(origin => F64(origin))
  deal(bands, edit rows, edit columns, edit values)

  expect rows.map(row => bands.band_of(row)).is_sorted()
  expect columns.sorted() == List.filled_by(given.size, at => i32(at))
  expect rows == columns.map(origin => given[origin])
  expect values == columns.map(origin => F64(origin))
}

test "grouped entries are as a stable sort leaves them" (seed: u32) {
  var rng = random.new(seed)
  rows = stretches(edit rng)
  origins = List.filled_by(rows.size, at => i32(at))
  var ends = [-7; 40]
  var columns = List.filled(rows.size, i32(-7))
  var values = List.filled(rows.size, 0.5)
  group_by_row(rows, origins, origins.map(at => F64(at)), 5, edit ends, edit columns, edit values)

  expect columns == origins.sorted_by(at => rows[at]) and values == columns.map(at => F64(at))
  for offset, end in ends { expect end == rows.count(row => row <= 5 + offset) }
}
