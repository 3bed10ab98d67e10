// Ties, by which some unknowns follow others.

import ./equations { Fixed, is_fixed }
import ./exact { FineSum }
import ./problem { Problem }
import ./vectors

pub data Leader { unknown: Int, weight: F64 }

// Says that `follower` equals `constant` plus each leader times its weight. A leader may be fixed,
// or be named twice, but it can't be a follower.
pub data Tie { follower: Int, constant: F64 = 0.0, leaders: [Leader] }

pub spec fn is_follower(ties: [Tie], unknown: Int) -> Bool {
  ties.any(tie => tie.follower == unknown)
}

pub spec fn is_leader(ties: [Tie], unknown: Int) -> Bool {
  ties.any(tie => tie.leaders.any(leader => leader.unknown == unknown))
}

pub spec fn Tie.is_inside(self, size: Int) -> Bool {
  0 <= @follower < size and every leader in @leaders { 0 <= leader.unknown < size }
}

pub spec fn Tie.is_finite(self) -> Bool {
  @constant.is_finite() and every leader in @leaders { leader.weight.is_finite() }
}

// No follower is a leader, and there's no unknown in the ties but the first `size`.
pub spec fn are_flat(ties: [Tie], size: Int) -> Bool {
  every tie in ties {
    tie.is_inside(size) and every leader in tie.leaders { not is_follower(ties, leader.unknown) }
  }
}

// No unknown has two ties.
pub spec fn are_distinct(ties: [Tie]) -> Bool {
  every position, tie in ties {
    every earlier in 0..position { ties[earlier].follower != tie.follower }
  }
}

pub spec fn are_valid(ties: [Tie], fixed: [Fixed], size: Int) -> Bool {
  are_flat(ties, size)
    and are_distinct(ties)
    and every tie in ties { tie.is_finite() and not is_fixed(fixed, tie.follower) }
}

// If the problem names a tie, then that tie has the fault.
pub spec fn is_fault_in(problem: Problem, ties: [Tie], fixed: [Fixed], size: Int) -> Bool {
  match problem {
    :tie_outside(at) => 0 <= at < ties.size and not ties[at].is_inside(size)
    :tie_not_finite(at) => 0 <= at < ties.size and not ties[at].is_finite()
    :follower_fixed(at) => 0 <= at < ties.size and is_fixed(fixed, ties[at].follower)
    :follower_twice(at) => 0 <= at < ties.size and is_follower(ties[..at], ties[at].follower)
    :leader_follows(at) =>
      0 <= at < ties.size and ties[at].leaders.any(leader => is_follower(ties, leader.unknown))
    else => true
  }
}

pub spec fn names_a_tie(problem: Problem) -> Bool {
  problem is :tie_outside(_)
    | :tie_not_finite(_)
    | :follower_fixed(_)
    | :follower_twice(_)
    | :leader_follows(_)
}

// Fails unless every unknown that the ties name exists.
pub fn check_inside(ties: [Tie], size: Int) fails Problem {
  claim never panics
  claim succeeds == ties.all(tie => tie.is_inside(size))
  claim if fails problem {
    problem is :tie_outside(at) and 0 <= at < ties.size and not ties[at].is_inside(size)
  }

  for position, tie in ties {
    if not (0 <= tie.follower < size and tie.leaders.all(leader => 0 <= leader.unknown < size)) {
      fail :tie_outside(position)
    }
  }
}

// What `check_ties` has found an unknown to be.
const free_mark = 0.0
const fixed_mark = 1.0
const follower_mark = 2.0

// The ties are the caller's, so nothing else may use them until they've passed this. `marks` is
// scratch, with an item for each unknown.
pub fn check_ties(ties: [Tie], fixed: [Fixed], edit marks: [F64]) fails Problem {
  proved require every given in fixed { 0 <= given.unknown < marks.size }
  claim never panics
  claim if succeeds { are_valid(ties, fixed, marks.size) }
  claim if fails problem {
    names_a_tie(problem) and is_fault_in(problem, ties, fixed, marks.size)
  }

  if ties.is_empty() { return }

  check_inside(ties, marks.size)
  marks.fill(free_mark)
  for given in fixed { marks[given.unknown] = fixed_mark }

  for position, tie in ties {
    invariant every row, mark in marks {
      (mark == fixed_mark) == is_fixed(fixed, row)
        and (mark == follower_mark) == is_follower(ties[..position], row)
    }

    invariant are_distinct(ties[..position])
    invariant every done in ties[..position] {
      done.is_finite() and not is_fixed(fixed, done.follower)
    }

    if not (tie.constant.is_finite() and tie.leaders.all(leader => leader.weight.is_finite())) {
      fail :tie_not_finite(position)
    }

    if marks[tie.follower] == fixed_mark { fail :follower_fixed(position) }
    if marks[tie.follower] == follower_mark { fail :follower_twice(position) }
    marks[tie.follower] = follower_mark
  }

  for position, tie in ties {
    if tie.leaders.any(leader => marks[leader.unknown] == follower_mark) {
      fail :leader_follows(position)
    }
  }
}

// Returns what the tie gives from the leaders in `x`. It's exact but for one rounding.
pub fn Tie.value_in(self, x: [F64]) -> F64 {
  if @leaders is [only] { return only.weight.mul_add(x[only.unknown], @constant) }

  var sum = FineSum.of(@constant)
  for leader in @leaders { sum.add_product(leader.weight, x[leader.unknown]) }
  sum.value()
}

pub spec fn without_followers(ties: [Tie], x: [F64]) -> [F64] {
  range_list(0, x.size).map(row => if is_follower(ties, row) { 0.0 } else { x[row] })
}

pub spec fn with_followers(ties: [Tie], x: [F64]) -> [F64] {
  others = without_followers(ties, x)
  range_list(0, x.size).map(row => last_value(ties, row, others))
}

// What an unknown's last tie gives from `x`, or its own item if it has none.
spec fn last_value(ties: [Tie], unknown: Int, x: [F64]) -> F64 {
  last = ties.last() else return x.get(unknown) else 0.0
  if last.follower == unknown {
    last.value_in(x)
  } else {
    last_value(ties[..ties.size - 1], unknown, x)
  }
}

// Each follower is finite, and is what its tie gives from the other unknowns.
pub spec fn are_followed(ties: [Tie], x: [F64]) -> Bool {
  every tie in ties {
    tie.is_inside(x.size)
      and x[tie.follower].is_finite()
      and identical(x[tie.follower], tie.value_in(without_followers(ties, x)))
  }
}

// Gives each follower its value. `scratch` needs an item for each unknown.
pub fn follow(ties: [Tie], edit x: [F64], edit scratch: [F64]) fails Problem {
  proved require are_flat(ties, x.size), are_distinct(ties), scratch.size == x.size
  claim never panics
  claim if fails problem { problem is :overflowed }
  claim if succeeds {
    are_followed(ties, x) and identical(x, with_followers(ties, old x))
  }

  claim every row in 0..x.size { is_follower(ties, row) or identical(x[row], (old x)[row]) }

  if ties.is_empty() { return }

  for tie in ties { x[tie.follower] = 0.0 }

  proof pigeonhole_in_range(ties, tie => tie.follower, 0, x.size)
  edit values = scratch[..ties.size]
  vectors.fill_by(edit values, position => ties[position].value_in(x))
  for position, tie in ties {
    if not values[position].is_finite() { fail :overflowed }
    x[tie.follower] = values[position]
  }
}

// Returns how far the follower moves if the leaders move by this much.
fn Tie.motion_in(self, motion: [F64]) -> F64 { Tie { ..self, constant: 0.0 }.value_in(motion) }

// Makes a motion one that the ties allow.
pub fn obey(ties: [Tie], edit motion: [F64]) {
  proved require are_flat(ties, motion.size)
  claim never panics
  claim every row in 0..motion.size {
    is_follower(ties, row) or identical(motion[row], (old motion)[row])
  }

  for tie in ties { motion[tie.follower] = tie.motion_in(motion) }
}

// Returns whether the ties allow a motion, to within the rounding of scaling it.
pub fn are_obeyed(ties: [Tie], motion: [F64]) -> Bool {
  ties.all(tie => {
    terms = tie.leaders.sum(leader => (leader.weight * motion[leader.unknown]).abs())
    (motion[tie.follower] - tie.motion_in(motion)).abs() <= 4.0 * F64.epsilon() * terms + 1e-300
  })
}
