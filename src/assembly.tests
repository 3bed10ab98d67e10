import math
import random
import ./problem { WrongSize }

data Triplet { row: i32, column: i32, value: F64 }
data Arrays { rows: List<i32>, columns: List<i32>, values: List<F64>, row_starts: List<Int> }

fn Arrays.of(size: Int, triplets: [Triplet]) -> Arrays {
  Arrays {
    rows: triplets.map(triplet => triplet.row),
    columns: triplets.map(triplet => triplet.column),
    values: triplets.map(triplet => triplet.value),
    row_starts: List.filled(size + 1, -7),
  }
}

fn Arrays.assemble(edit self) -> Int {
  assemble(edit @rows, edit @columns, edit @values, edit @row_starts)
}

fn at(row: Int, column: Int, value: F64) -> Triplet {
  Triplet { row: i32(row), column: i32(column), value }
}

// Returns the coefficients in the order that they're stored.
fn assembled(size: Int, triplets: [Triplet]) -> List<Triplet> {
  var arrays = Arrays.of(size, triplets), found = List<Triplet>()
  count = arrays.assemble()
  expect arrays.row_starts[0] == 0 and arrays.row_starts[size] == count
  for row in 0..size {
    for k in arrays.row_starts[row]..arrays.row_starts[row + 1] {
      found.push(at(row, arrays.columns[k], arrays.values[k]))
    }
  }

  found
}

// The plain version, which visits every place in the matrix.
fn model(size: Int, triplets: [Triplet]) -> List<Triplet> {
  var found = List<Triplet>()
  for row in 0..size {
    for column in 0..size {
      here = triplets.filter(triplet => triplet.row == row and triplet.column == column)
      if here.size > 0 {
        found.push(at(row, column, math.exact_sum(here.map(t => t.value))))
      }
    }
  }

  found
}

test "entries are ordered, and duplicates are added" {
  triplets = [at(2, 1, 5.0), at(0, 2, 1.0), at(0, 0, 2.0), at(2, 1, 0.5), at(0, 2, 3.0)]
  expect assembled(4, triplets) == [at(0, 0, 2.0), at(0, 2, 4.0), at(2, 1, 5.5)]
}

test "a matrix may have no entries, or no rows" { expect assembled(each(0, 3), []).is_empty() }

test "entries that cancel keep their place" {
  expect assembled(1, [at(0, 0, 1.5), at(0, 0, -1.5)]) == [at(0, 0, 0.0)]
}

test "a sum that's too large is infinite" {
  expect assembled(1, [at(0, 0, 1e308), at(0, 0, 1e308)]) == [at(0, 0, F64.infinity())]
}

test "assembly agrees with the plain version, in any order" (seed: u32) {
  var rng = random.new(seed)
  size = rng.between(1, 9)
  var triplets = List.filled_by(rng.below(300), _ => {
    at(rng.below(size), rng.below(size), rng.normal().ldexp(rng.between(-40, 40)))
  })

  expected = model(size, triplets)
  expect assembled(size, triplets) == expected
  rng.shuffle(edit triplets)
  expect assembled(size, triplets) == expected
}

test "an entry outside the matrix is named, and nothing changes" {
  (row, column) = each((-1, 0), (0, -1), (2, 0), (0, 2))
  triplets = [at(1, 1, 1.0), at(0, 0, 1.0), at(row, column, 3.0)]
  var arrays = Arrays.of(2, triplets)
  expect arrays.assemble() fails :entry_outside(Entry { position: 2, .. })
  expect arrays == Arrays.of(2, triplets)
}

test "an entry that isn't finite is named" {
  var arrays = Arrays.of(2, [at(1, 1, 1.0), at(1, 0, each(F64.nan(), -F64.infinity()))])
  expect arrays.assemble() fails :entry_not_finite(Entry { position: 1, row: 1, column: 0, .. })
}

test "arrays of the wrong size are refused" {
  good = Arrays.of(1, [at(0, 0, 1.0)])
  var no_columns = Arrays { ..good, columns: [] }, no_starts = Arrays { ..good, row_starts: [] }
  var extra_value = Arrays { ..good, values: [1.0, 2.0] }
  expect no_columns.assemble() fails :wrong_size(WrongSize { array: :columns, size: 0, needed: 1 })
  expect extra_value.assemble() fails :wrong_size(WrongSize { array: :values, size: 2, needed: 1 })
  expect no_starts.assemble() fails :wrong_size(WrongSize { array: :row_starts, .. })
}
