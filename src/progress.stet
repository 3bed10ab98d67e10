// Notices when a solve's rounds have stopped gaining.

import ./acceptance { Verdict }
import ./equations { Errors }

pub type Progress {
  // Those of the latest attempt.
  pub readonly errors: Errors,
  // The last round halved neither of them, nor the least imbalance so far.
  pub readonly is_stalled: Bool,
  least_imbalance: F64,
}

pub fn Progress.new(errors: Errors) -> Progress {
  Progress { errors, is_stalled: false, least_imbalance: F64.infinity() }
}

// Takes in the errors that a round's correction has left.
pub fn Progress.note_round(edit self, errors: Errors) {
  (@errors, @is_stalled) = (errors, has_stalled(@errors, errors))
}

// A round that broke down corrected nothing, so it says nothing of what the next can gain.
pub fn Progress.note_breakdown(edit self, errors: Errors) {
  (@errors, @is_stalled) = (errors, false)
}

// The other two errors may be down to rounding while the imbalance still falls.
pub fn Progress.note_verdict(edit self, verdict: Verdict) {
  claim identical(@errors, old @errors) and (old @is_stalled or not @is_stalled)

  if verdict is :unbalanced(found) and is_halved(@least_imbalance, found.amount) {
    (@least_imbalance, @is_stalled) = (found.amount, false)
  }
}

// A round aims for a quarter of one error or less, so only rounding keeps both above a half.
fn has_stalled(before: Errors, after: Errors) -> Bool {
  // A solve never goes on after a round that gained nothing.
  claim result or after.plain < before.plain or after.scaled < before.scaled

  not (is_halved(before.plain, after.plain) or is_halved(before.scaled, after.scaled))
}

// An error that stays at 0 or infinity is its own half, but that's no gain.
fn is_halved(before: F64, after: F64) -> Bool { after < before and after <= before / 2.0 }
