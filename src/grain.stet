// Guesses whether a mesh's cells are stretched. Its aggregates are then short lines or small
// patches, so there are more of them, and its levels need more memory.

import ./aggregation { strong }
import ./directions { golden_ratio }
import ./matrix { Matrix }

const sample_count = 512

// A longer row is a brick's or a curved element's, whose levels gain nothing from more memory.
const max_length = 16

// Returns whether over one in 32 of the sampled rows has a grain, along with all of its neighbors.
// Unequal materials give one to single rows by chance, but seldom to all those around them.
pub fn is_stretched(matrix: Matrix) -> Bool {
  proved require matrix.is_sound(), matrix.size() > 0
  claim never panics

  var stretched = 0
  for sample in 1..=sample_count {
    place = (F64(sample) * golden_ratio % 1.0) * F64(matrix.size())
    row = place.to_int_clamped(0, matrix.size() - 1)
    stretched += Int(
      has_grain(matrix, row) and matrix.columns_of(row).all(other => has_grain(matrix, other))
    )
  }

  32 * stretched > sample_count
}

// Returns whether a row has two strong links and two weak ones. A weak one doesn't count if two
// strong ones lead to the same neighbor, as they do across a right triangle.
fn has_grain(matrix: Matrix, row: Int) -> Bool {
  proved require matrix.is_sound(), 0 <= row < matrix.size()
  claim never panics

  (neighbors, values) = (matrix.columns_of(row), matrix.values_of(row))
  if values.size > max_length { return false }

  // Links are negative, so a strong one is at most this.
  limit = strong * (values.min() else 0.0)
  var weak_ones = 0
  for k, other in neighbors {
    weak_ones += Int(
      limit < values[k] < 0.0
        and not neighbors.any(via => max(matrix.at(row, via), matrix.at(via, other)) <= limit)
    )
  }

  weak_ones >= 2 and values.count(value => value <= limit) >= 2
}
