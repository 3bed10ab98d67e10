import random
import ./problem { WrongSize }
import ./samples { Sample, dense }

fn good() -> Sample { dense([[1.0, 0.0, 2.0], [0.0, 0.0, 0.0], [0.0, 3.0, 0.0]]) }

test "a coefficient is found, or is zero" {
  sample = good()
  expect sample.matrix().check() succeeds
  expect List.filled_by(9, k => sample.matrix().at(k / 3, k % 3))
    == [1.0, 0.0, 2.0, 0.0, 0.0, 0.0, 0.0, 3.0, 0.0]
}

test "the arrays may go on past the last row" {
  sample = Sample { ..good(), columns: [0, 2, 1, -9], values: [1.0, 2.0, 3.0, F64.nan()] }
  expect sample.matrix().check() succeeds
}

test "rows that aren't compressed are named" {
  expect Sample { ..good(), row_starts: [1, 2, 2, 3] }.matrix().check() fails :row_not_compressed(0)
  expect Sample { ..good(), row_starts: [0, 2, 1, 3] }.matrix().check() fails :row_not_compressed(1)
  expect Sample { ..good(), row_starts: [0, 2, 2, 4] }.matrix().check() fails :row_not_compressed(2)
  expect Sample { ..good(), columns: [2, 0, 1] }.matrix().check() fails :row_not_compressed(0)
  expect Sample { ..good(), columns: [2, 2, 1] }.matrix().check() fails :row_not_compressed(0)
}

test "bad coefficients are named" {
  expect Sample { ..good(), columns: [0, 2, each(-1, 3)] }.matrix().check() fails :entry_outside(
    Entry { position: 2, row: 2, .. }
  )

  expect Sample { ..good(), values: [1.0, F64.infinity(), 3.0] }.matrix()
    .check() fails :entry_not_finite(Entry { position: 1, row: 0, column: 2, .. })
}

test "arrays of the wrong size are refused" {
  expect Sample { ..good(), row_starts: [] }.matrix().check() fails :wrong_size(WrongSize {
    array: :row_starts,
    ..,
  })

  expect Sample { ..good(), values: [1.0] }.matrix().check() fails :wrong_size(WrongSize {
    array: :values,
    size: 1,
    needed: 3,
  })
}

test "the quick check passes just the rows that the plain one does" (seed: u32) {
  var rng = random.new(seed)
  for _ in 0..50 {
    var sample = dense(List.filled_by(5, _ => List.filled_by(5, _ => F64(rng.below(3) / 2))))
    count = sample.columns.size
    match rng.below(4) {
      0 => sample.row_starts[rng.between(1, 5)] = rng.between(-1, count + 1)
      1 if count > 0 => sample.columns[rng.below(count)] = i32(rng.between(-1, 5))
      2 if count > 0 => sample.values[rng.below(count)] = F64.nan()
      else => {}
    }

    (matrix, cut) = (sample.matrix(), rng.between(1, 4))
    var is_sound = true
    matrix.find_fault() catch _ { is_sound = false }
    expect (matrix.has_sound_rows(0, cut) and matrix.has_sound_rows(cut, 5)) == is_sound
  }
}
