import ./balance { Imbalance }

fn errors_of(plain: F64, scaled: F64) -> Errors { Errors { plain, scaled, allowance: 0.0 } }

fn unbalanced_by(amount: F64) -> Verdict {
  :unbalanced(Imbalance { amount, goal: 0.0, noise: 0.0 })
}

test "a round stalls unless it halves one of the errors" {
  (plain, scaled, is_stalled) = each((4.0, 9.0, false), (9.0, 4.0, false), (4.1, 4.1, true))
  var progress = Progress.new(errors_of(8.0, 8.0))
  progress.note_round(errors_of(plain, scaled))
  expect progress.is_stalled == is_stalled
}

test "halving the least imbalance so far is a gain too" {
  var progress = Progress.new(errors_of(8.0, 8.0))
  for (amount, is_stalled) in [(10.0, false), (30.0, true), (6.0, true), (5.0, false)] {
    progress.note_round(errors_of(8.0, 8.0))
    progress.note_verdict(unbalanced_by(amount))
    expect progress.is_stalled == is_stalled
  }
}
