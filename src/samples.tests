// Matrices and ties for the tests.

import ./followers
import ./matrix { Matrix }
import ./ties { Leader, Tie }

// A matrix that owns its arrays.
pub data Sample { row_starts: List<Int> = [0], columns: List<i32> = [], values: List<F64> = [] }

pub fn Sample.matrix(self) -> Matrix {
  Matrix { row_starts: @row_starts, columns: @columns, values: @values }
}

// Stores the coefficients that aren't zero.
pub fn dense(rows: [List<F64>]) -> Sample {
  var sample = Sample {}
  for row in rows {
    for column, value in row {
      if value != 0.0 { sample.add(column, value) }
    }

    sample.row_starts.push(sample.columns.size)
  }

  sample
}

// Nodes in a line, joined by springs of stiffness 1. Each has a spring of stiffness `grounding` to
// the ground, and each end has one more. With neither, the matrix is singular.
pub fn chain(size: Int, grounding: F64 = 0.0, end_grounding: F64 = 0.0) -> Sample {
  var sample = Sample {}
  for row in 0..size {
    (is_first, is_last) = (row == 0, row == size - 1)
    left = if is_first { end_grounding } else { 1.0 }
    right = if is_last { end_grounding } else { 1.0 }
    if not is_first { sample.add(row - 1, -1.0) }
    sample.add(row, left + right + grounding)
    if not is_last { sample.add(row + 1, -1.0) }
    sample.row_starts.push(sample.columns.size)
  }

  sample
}

// Nodes in a line, joined by links of these strengths. Nothing holds it.
pub fn line(links: [F64]) -> Sample {
  var sample = Sample {}
  for row in 0..=links.size {
    (left, right) = (links.get(row - 1), links.get(row))
    if left is some(strength) { sample.add(row - 1, -strength) }
    sample.add(row, (left else 0.0) + (right else 0.0))
    if right is some(strength) { sample.add(row + 1, -strength) }
    sample.row_starts.push(sample.columns.size)
  }

  sample
}

// A square net of nodes that have `width` unknowns each. The springs along a line of the net have
// stiffness `grain`, and those between lines have 1. Nothing holds it, so it's singular.
pub fn net(side: Int, width: Int = 1, grain: F64 = 1.0) -> Sample {
  var sample = Sample {}
  for row in 0..width * side * side {
    (node, part) = (row / width, row % width)
    springs = [
      (node - side, if node >= side { 1.0 } else { 0.0 }),
      (node - 1, if node % side > 0 { grain } else { 0.0 }),
      (node + 1, if node % side < side - 1 { grain } else { 0.0 }),
      (node + side, if node < side * side - side { 1.0 } else { 0.0 }),
    ].filter(spring => spring.1 != 0.0)

    links = springs.map(spring => (spring.0, -spring.1)) + [(node, springs.sum(spring => spring.1))]
    for (neighbor, value) in links.sorted_by(link => link.0) {
      for lane in 0..width {
        sample.add(width * neighbor + lane, if lane == part { value } else { value / 4.0 })
      }
    }

    sample.row_starts.push(sample.columns.size)
  }

  sample
}

// One over each diagonal coefficient, or 0 for the first `fixed_count` unknowns.
pub fn Sample.inverses(self, fixed_count: Int = 0) -> List<F64> {
  List.filled_by(@matrix().size(), row => if row < fixed_count {
    0.0
  } else {
    1.0 / @matrix().at(row, row)
  })
}

fn Sample.add(edit self, column: Int, value: F64) {
  @columns.push(i32(column))
  @values.push(value)
}

// A tie that owns its leaders.
pub data OwnedTie { follower: Int, constant: F64, leaders: List<Leader> }

// Each leader is an unknown and its weight.
pub fn follows(follower: Int, leaders: [(Int, F64)], constant: F64 = 0.0) -> OwnedTie {
  OwnedTie {
    follower,
    constant,
    leaders: leaders.map(((unknown, weight)) => Leader { unknown, weight }),
  }
}

pub fn borrowed(owned: [OwnedTie]) -> List<Tie> {
  var ties = List<Tie>()
  for given in owned {
    ties.push(Tie { follower: given.follower, constant: given.constant, leaders: given.leaders })
  }

  ties
}

// The memory that `Followers.of` reads.
pub fn lists_for(ties: [Tie], size: Size) -> List<F64> {
  var memory = List.filled(followers.size_for(ties, size), F64.nan())
  followers.list(ties, size, edit memory)
  memory
}

pub fn bits_of(items: [F64]) -> List<u64> { items.map(item => item.bits()) }
