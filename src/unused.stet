// Passes over unknowns that nothing uses, as those of a mesh's missing elements are.
//
// Each is marked in the inverse diagonal, so the iteration holds it still as it does a fixed one.

import ./equations { Equations }
import ./followers { Followers }
import ./inverse_diagonal { is_marked_unused, is_still, unused_mark }
import ./problem { Diagonal, Problem }

pub spec fn are_absent(equations: Equations) -> Bool {
  every row in 0..equations.matrix.row_starts.size - 1 { not equations.is_unused(row) }
}

pub spec fn are_marked(inverses: [F64], equations: Equations) -> Bool {
  every row, inverse in inverses { is_marked_unused(inverse) or not equations.is_unused(row) }
}

// Each unused unknown has the very bits of its guess.
pub spec fn are_kept(x: [F64], guess: [F64], equations: Equations) -> Bool {
  x.size == guess.size and every row in 0..x.size {
    if equations.is_unused(row) { identical(x[row], guess[row]) }
  }
}

// Each unused unknown's item is 0.
pub spec fn are_zero(items: [F64], equations: Equations) -> Bool {
  every row, item in items { item == 0.0 or not equations.is_unused(row) }
}

// Marks the unused unknowns, or fails at one that has a load, since no answer could balance that.
// So far, just the fixed unknowns and the followers have to be still.
pub fn mark(equations: Equations, followers: Followers, edit inverses: [F64]) fails Problem {
  proved require equations.are_sound(inverses.size),
    followers.are_for(equations.ties, inverses.size)
  proved require equations.are_free_where_nonzero(inverses)
  claim never panics
  claim if succeeds {
    are_zero(equations.rhs, equations) and every row, inverse in inverses {
      identical(inverse, if equations.is_unused(row) { -0.0 } else { (old inverses)[row] })
    }
  }

  claim if fails problem {
    problem is :diagonal_not_positive(found)
      and equations.is_unused(found.row)
      and equations.rhs[found.row] != 0.0
      and identical(found.value, equations.matrix.coefficient(found.row, found.row))
      and equations.diagonal_at(found.row) == 0.0
  }

  for row, edit inverse in inverses {
    if is_still(inverse) or not equations.is_bare(followers, row) { continue }
    if equations.rhs[row] != 0.0 {
      fail :diagonal_not_positive(Diagonal { row, value: equations.matrix.at(row, row) })
    }

    inverse = unused_mark
  }
}

// Gives each marked unknown its guess. Even adding a correction of 0 would spoil a guess of -0.
pub fn restore(inverses: [F64], guess: [F64], edit x: [F64]) {
  require inverses.size == x.size, guess.size == x.size
  claim every row, item in x {
    identical(item, if is_marked_unused(inverses[row]) { guess[row] } else { (old x)[row] })
  }

  for row, inverse in inverses {
    if is_marked_unused(inverse) { x[row] = guess[row] }
  }
}

// Sets each marked unknown's item to 0.
pub fn clear(inverses: [F64], edit items: [F64]) {
  require inverses.size == items.size
  claim every row, item in items { item == 0.0 or not is_marked_unused(inverses[row]) }

  for row, inverse in inverses {
    if is_marked_unused(inverse) { items[row] = 0.0 }
  }
}
