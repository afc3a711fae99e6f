// Rules about several calls. This file is only here for its proofs, and users can't import it.
import ./fusion { Filter, Sample, Settings, Step }

// Runs two filters side by side, and hides the compass from one. After any history, they give the
// same tilt and linear acceleration for the next sample, bit for bit.
pub fn compass_never_changes_tilt(
  settings: Settings,
  history: [Sample],
  next: Sample,
) -> ProofOnly<Bool> {
  claim result

  var sighted = Filter(settings), blind = Filter(settings)
  for sample in history {
    invariant sighted.differs_only_in_heading(blind)

    _ = step_or_none(edit sighted, sample)
    _ = step_or_none(edit blind, Sample { ..sample, compass: none })
  }

  a = step_or_none(edit sighted, next)
  b = step_or_none(edit blind, Sample { ..next, compass: none })
  proof_only(
    identical(sighted.up(), blind.up())
      and identical(a?.linear_acceleration, b?.linear_acceleration)
  )
}

fn step_or_none(edit filter: Filter, sample: Sample) -> Step? {
  filter.update(sample) catch _ { none }
}
