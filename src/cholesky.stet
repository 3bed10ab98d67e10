// Solves the coarsest level directly. The factor is a dense lower triangle, row after row, with the
// inverse of each diagonal item in its place.

import math
import ./nodes
import ./packed { Packed }

pub fn triangle_size(size: Int) -> Int { size * (size + 1) / 2 }

// A pivot that's less than this fraction of its diagonal is probably only rounding.
const min_pivot = 1e-9

// An unknown whose pivot is too small or negative is left at 0 by `solve`. So that always acts as a
// positive semidefinite matrix, even if a part of the model is loose.
pub fn factor<width>(matrix: Packed, edit triangle: [F64]) {
  triangle.fill(0.0)
  for row in 0..matrix.starts.size - 1 {
    var first = row
    nodes.each_link<width>(matrix, row / width, (neighbor, link) => {
      for lane in 0..width {
        column = width * neighbor + lane
        if column <= row {
          triangle[triangle_size(row) + column] = link[row % width][lane]
        }

        first = min(first, column)
      }
    })

    start = triangle_size(row)
    factor_row(first, triangle[..start], edit triangle[start..start + row + 1])
  }
}

// The row's items before `first` are 0, and stay so.
fn factor_row(first: Int, earlier: [F64], edit items: [F64]) {
  row = items.size - 1
  for column in first..row {
    other = earlier[triangle_size(column)..triangle_size(column + 1)]
    items[column] =
      (items[column] - math.dot(items[first..column], other[first..column])) * other[column]
  }

  pivot = items[row] - math.dot(items[first..row], items[first..row])
  is_sound = pivot > min_pivot * items[row] and pivot > 1e-300
  if is_sound { items[row] = 1.0 / pivot.sqrt() } else { items.fill(0.0) }
}

// Replaces the right side by the solution.
pub simd fn solve(triangle: [F64], edit x: [F64]) {
  for row in 0..x.size {
    items = triangle[triangle_size(row)..][..row + 1]
    x[row] = (x[row] - math.dot(items[..row], x[..row])) * items[row]
  }

  for row in reverse 0..x.size {
    items = triangle[triangle_size(row)..][..row + 1]
    solved = x[row] * items[row]
    x[row] = solved
    for column in 0..row { x[column] -= solved * items[column] }
  }
}
