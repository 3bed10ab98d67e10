// Says whether a residual of one item reaches the goals, if its diagonal is 0.01.
fn Goals.are_reached_by(edit self, item: F64, allowance: F64 = 0.0) -> Bool {
  squares = Squares { plain: item * item, weighted: 100.0 * item * item }
  @are_reached(squares, [item], [100.0], () => allowance)
}

test "a round ends when every goal is met, or just the absolute one" {
  met = Goals {
    absolute: 0.0,
    plain: 2.0,
    scaled: 200.0,
    balance: BalanceGoal { length: 2.0, noise: 0.0 },
  }

  var all = copy met
  var one_unmet = each(
    Goals { ..met, plain: 0.5 },
    Goals { ..met, scaled: 50.0 },
    Goals { ..met, balance: BalanceGoal { length: 0.5, noise: 0.0 } },
  )
  expect all.are_reached_by(1.0) and not one_unmet.are_reached_by(1.0)

  one_unmet.absolute = 1.0
  expect one_unmet.are_reached_by(1.0)
}

test "the allowance for rounding is only asked for once, when just the scaled goal is unmet" {
  var goals = Goals { absolute: 0.0, plain: 2.0, scaled: 1.0 }
  expect not goals.are_reached_by(3.0, allowance: 1e9)
  expect not goals.are_reached_by(1.0, allowance: 60.0)
  expect not goals.are_reached_by(1.0, allowance: 1e9)
  expect goals.are_reached_by(0.5)
}
