const entry = Entry { position: 7, row: 3, column: -1, value: 2.5 }

expect explain(:wrong_size(WrongSize { array: :values, size: 2, needed: 3 }))
  == "values has 2 items, and needs 3"

expect explain(:entry_outside(entry))
  == "entry 7 is 2.5 at row 3, column -1, which is outside the matrix"

expect explain(:entry_not_finite(Entry { ..entry, column: 0, value: F64.nan() }))
  == "entry 7 is NaN at row 3, column 0, and has to be finite"

expect explain(:row_not_compressed(4)) == "row 4 isn't a compressed row with increasing columns"
expect explain(:fixed_outside(2)) == "item 2 of fixed names an unknown that doesn't exist"
expect explain(:fixed_not_finite(2)) == "item 2 of fixed has a value that isn't finite"

expect explain(:fixed_twice(Conflict { unknown: 5, one: 0.0, other: 1.5 }))
  == "unknown 5 is fixed at both 0 and 1.5"

expect explain(:not_symmetric(Asymmetry { row: 1, column: 2, value: -1.0, mirror: 0.0 }))
  == "the matrix isn't symmetric: row 1, column 2 is -1, but row 2, column 1 is 0"

expect explain(:diagonal_not_positive(Diagonal { row: 3, value: -2.0 }))
  == "the matrix isn't positive definite: row 3 has -2 on the diagonal"

expect explain(:not_finite(Item { array: :rhs, index: 6 })) == "item 6 of rhs isn't finite"

expect explain(:bad_option(:max_iterations))
  == "max_iterations has to be finite, and can't be negative"

const report = Report {
  error: 0.5,
  tolerance: 1e-9,
  iterations: 20,
  scaled_error: 0.25,
  scaled_tolerance: 1e-7,
}

expect explain(:out_of_iterations(report))
  == "max_iterations was reached: after 20 iterations the error is 0.5, and the tolerance is 1e-9"

expect explain(:out_of_iterations(Report { ..report, tolerance: 0.5 }))
  .ends_with("after 20 iterations the scaled error is 0.25, and the scaled tolerance is 1e-7")

expect explain(:stalled(Report { ..report, tolerance: 0.5, scaled_tolerance: 0.25 }))
  .contains("after 20 iterations the imbalance is too large beside the loads and reactions")

expect explain(:stalled(report)).starts_with("rounding prevents further improvement: after 20 ")
expect explain(:overflowed).starts_with("a number overflowed")

expect explain(:indefinite(Direction { curvature: -0.5, peak: 8 }))
  .ends_with("its curvature is -0.5 in a direction that's largest at unknown 8")

expect explain(:singular(Direction { curvature: 0.0, peak: 8 }))
  .contains("nothing resists a motion that's largest at unknown 8")

expect explain(:tie_outside(2)) == "tie 2 names an unknown that doesn't exist"
expect explain(:tie_not_finite(2)) == "tie 2 has a weight or a constant that isn't finite"
expect explain(:follower_fixed(2)) == "the follower of tie 2 is fixed"
expect explain(:follower_twice(2)) == "the follower of tie 2 has an earlier tie too"
expect explain(:leader_follows(2)) == "a leader of tie 2 is itself a follower"
