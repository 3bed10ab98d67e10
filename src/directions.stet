// Notices a solid whose directions coarser levels would mix up.
//
// A level has neighboring nodes move together, part by part. That suits temperatures, and a solid's
// displacements if each part of a node is one direction. Otherwise it binds x to y, and then takes
// more iterations than the diagonal alone, and dearer ones.
//
// Heat in flat bricks has as much that's positive off the diagonal as a solid does, so that's no
// guide. This looks for two other marks. It's a guess, which only chooses the preconditioner.

import ./coarse { max_degree }
import ./inverse_diagonal { is_still }
import ./matrix { Matrix, coefficient_is_stored_or_zero }
import ./nodes { Width }
import ./tally { Tally }

const sample_count = 64

// Steps of this fraction never fall in with a mesh's own period.
pub const golden_ratio = 0.618033988749895

// Holds a sum for each coefficient of a row.
const slots = 2 * max_degree

// Returns whether over a quarter of the sampled rows are a solid's, and out of line with nodes of
// this width. It passes over still unknowns.
pub fn are_mixed(matrix: Matrix, inverses: [F64], width: Width) -> Bool {
  proved require matrix.goes_with(inverses), inverses.size > 0
  claim never panics

  var sums = Tally<F64, slots>.new(0.0), signs = Tally<Signs, slots>.new(Signs {})
  var sampled = 0, mixed = 0
  for sample in 1..=sample_count {
    // Rows are drawn by their length, so the short ones of springs count for little.
    position = (F64(sample) * golden_ratio % 1.0) * F64(matrix.row_starts[matrix.size()])
    row = matrix.row_starts[1..matrix.size()].partition_point(start => F64(start) <= position)
    if not is_usable(matrix, inverses, row) { continue }

    sampled += 1
    if is_in_line(matrix.values_of(row), inverses[row], row % width, width) { continue }

    corner = corner_near(matrix, inverses, row)
    mixed += Int(
      has_unlike_twin(matrix, corner, inverses[corner], edit sums)
        or cancels_in_pairs(matrix, row, inverses[row], edit signs)
    )
  }

  4 * mixed > sampled
}

fn is_usable(matrix: Matrix, inverses: [F64], row: Int) -> Bool {
  not is_still(inverses[row]) and matrix.columns_of(row).size <= max_degree
}

// Returns whether a wide node's other parts are other directions. Sliding the whole solid along one
// of those puts no force on this part's row.
fn is_in_line(values: [F64], inverse: F64, part: Int, width: Width) -> Bool {
  var forces = [0.0; 3]
  for k, value in values { forces[k % width] += value * inverse }
  forces[part] = 0.0
  width > 1 and forces.all(force => force.abs() < 0.01)
}

// Returns the first of the longest rows among a usable one's columns. That's an element's corner,
// where heat has no twins. It does have some inside a cubic element.
fn corner_near(matrix: Matrix, inverses: [F64], row: Int) -> Int {
  proved require matrix.goes_with(inverses), 0 <= row < inverses.size, inverses[row] != 0.0
  proved require matrix.row_starts[row + 1] - matrix.row_starts[row] <= max_degree
  claim never panics
  claim 0 <= result < inverses.size
    and matrix.row_starts[result + 1] - matrix.row_starts[result] <= max_degree

  proof coefficient_is_stored_or_zero(matrix, row, row)
  matrix.columns_of(row).max_by(other => {
    if is_usable(matrix, inverses, other) { matrix.columns_of(other).size } else { 0 }
  }) else panic("a free row has its diagonal")
}

// A point's displacements are twins: their rows have the same columns, however they're numbered. So
// are the temperatures on the two faces of a single layer of bricks, but those two rows are alike
// once each point's coefficients are added up.
fn has_unlike_twin(matrix: Matrix, row: Int, inverse: F64, edit sums: Tally<F64, slots>) -> Bool {
  proved require matrix.is_sound(), 0 <= row < matrix.size(), sums.count == 0
  proved require matrix.row_starts[row + 1] - matrix.row_starts[row] <= max_degree
  claim never panics
  claim sums.count == 0

  // In a single layer of a solid, the first twin may be the same direction on the other face.
  columns = matrix.columns_of(row)
  twin = columns.last_where(other => other != row and matrix.columns_of(other) == columns)
    else return false

  (own, its) = (matrix.values_of(row), matrix.values_of(twin))
  for k, column in columns {
    // Twins get the same key, and other neighbors seldom do.
    theirs = matrix.columns_of(column)
    point = (theirs.first() else 0) ^ (theirs.last() else 0)
    sums.update(point, (edit sum) => { sum += (own[k] - its[k]) * inverse })
  }

  var is_unlike = false
  sums.drain((_, difference) => { is_unlike |= difference.abs() > 0.1 })
  is_unlike
}

// How many of a row's coefficients of one size have each sign.
data Signs { positive: u16 = 0, negative: u16 = 0 }

// Returns whether a third of a row's coefficients are in equal and opposite pairs, as those between
// two directions are in a regular mesh. Such a mesh has no twins if its many zeros were left out.
// The diagonal is left out, since at a dead end it's opposite to the only other coefficient.
fn cancels_in_pairs(
  matrix: Matrix,
  row: Int,
  inverse: F64,
  edit signs: Tally<Signs, slots>,
) -> Bool {
  proved require matrix.is_sound(), 0 <= row < matrix.size(), signs.is_clear(Signs {})
  proved require matrix.row_starts[row + 1] - matrix.row_starts[row] <= max_degree
  claim never panics
  claim signs.is_clear(Signs {})

  columns = matrix.columns_of(row)
  for k, value in matrix.values_of(row) {
    invariant signs.count <= k and signs.is_valid(Signs {})
    invariant every count in signs.all_sums() { count.positive <= k and count.negative <= k }

    // Rounding to 24 bits hides the error of assembly, and turns what should be zero into 0.
    size = (value.abs() * inverse * F64(1 << 24) + 0.5).to_int_clamped(0, i32.max_value())
    if size == 0 or columns[k] == row { continue }
    signs.update(i32(size), (edit count) => {
      if value > 0.0 { count.positive += 1 } else { count.negative += 1 }
    })
  }

  var paired = 0, others = 0
  signs.drain((_, count) => {
    others += Int(count.positive) + count.negative
    if count.positive == count.negative { paired += 2 * Int(count.positive) }
  })

  paired > 0 and 3 * paired >= others
}
