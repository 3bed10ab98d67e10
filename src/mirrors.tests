import random
import ./samples { chain, dense }

test "it agrees with comparing every two places" (seed: u32) {
  var rng = random.new(seed)
  for _ in 0..20 {
    size = rng.between(1, 24)
    var rows = List.filled(size, List.filled(size, 0.0))
    for _ in 0..rng.below(size * size) {
      (row, column, value) = (rng.below(size), rng.below(size), F64(rng.between(1, 9)))
      rows[row][column] = value
      rows[column][row] = value
    }

    for _ in 0..rng.below(3) { rows[rng.below(size)][rng.below(size)] = F64(rng.below(4)) }

    var expected = true, cursors = List.filled(size, F64.nan())
    for row in 0..size {
      for column in 0..row {
        (value, mirror) = (rows[row][column], rows[column][row])
        if (value == 0.0) != (mirror == 0.0) or (value - mirror).abs() > 1.0 { expected = false }
      }
    }

    sample = dense(rows)
    found =
      all_match(sample.matrix(), edit cursors, (_, _, one, other) => (one - other).abs() <= 1.0)
    expect found == expected
  }
}

test "a difference is found in any panel, or between two" {
  row = each(0, 1, min_panel_size, min_panel_size + 1, 4_999)
  var sample = chain(5_000), cursors = List.filled(5_000, F64.nan())
  sample.values[sample.row_starts[row]] = -2.0  // In row 0 this is the diagonal.
  expect all_match(sample.matrix(), edit cursors, (_, _, _, _) => false) == (row == 0)
}
