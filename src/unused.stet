// Passes over unknowns that nothing uses, as those of a mesh's missing elements are.
//
// The iteration holds one still as it does a fixed unknown, by an inverse diagonal of 0. An unused
// one's is -0, which tells the two apart without any more memory.

import ./equations { Equations }
import ./followers { Followers }
import ./problem { Diagonal, Problem }

pub inline fn is_mark(inverse: F64) -> Bool { inverse.bits() == 1 << 63 }

// Just the unused unknowns are marked.
pub spec fn are_marked(inverses: [F64], equations: Equations) -> Bool {
  inverses.size == equations.matrix.row_starts.size - 1
    and every row, inverse in inverses { is_mark(inverse) == equations.is_unused(row) }
}

// Each unused unknown has the very bits of its guess.
pub spec fn are_kept(x: [F64], guess: [F64], equations: Equations) -> Bool {
  x.size == guess.size and every row in 0..x.size {
    if equations.is_unused(row) { identical(x[row], guess[row]) }
  }
}

// Marks the unused unknowns, or fails at one that has a load, since no answer could balance that.
// `inverses` has to be 0 just for the fixed unknowns and the followers.
pub fn mark(equations: Equations, followers: Followers, edit inverses: [F64]) fails Problem {
  for row, edit inverse in inverses {
    if inverse == 0.0 or not equations.is_bare(followers, row) { continue }
    if equations.rhs[row] != 0.0 {
      fail :diagonal_not_positive(Diagonal { row, value: equations.matrix.at(row, row) })
    }

    inverse = -0.0
  }
}

// Gives each marked unknown its guess. Even adding a correction of 0 would spoil a guess of -0.
pub fn restore(inverses: [F64], guess: [F64], edit x: [F64]) {
  for row, inverse in inverses {
    if is_mark(inverse) { x[row] = guess[row] }
  }
}

// Sets each marked unknown's item to 0.
pub fn clear(inverses: [F64], edit items: [F64]) {
  for row, inverse in inverses {
    if is_mark(inverse) { items[row] = 0.0 }
  }
}
