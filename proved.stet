// Rules about several calls. This file is only here for its proofs, and users can't import it.
import ./fusion { Filter, Sample, Settings, Step, Vector }

// Runs two filters side by side, and hides the compass from one. After any history, they give the
// same tilt and linear acceleration for the next sample, bit for bit. `Filter.orientation` claims
// to have that tilt too.
pub fn compass_never_changes_tilt(
  settings: Settings,
  history: [Sample],
  next: Sample,
) -> ProofOnly<Bool> {
  claim result

  var sighted = Filter(settings), blind = Filter(settings)
  for sample in history {
    invariant sighted.differs_only_in_heading(blind)

    _ = step_or_none(edit sighted, sample)
    _ = step_or_none(edit blind, Sample { ..sample, compass: none })
  }

  a = step_or_none(edit sighted, next)
  b = step_or_none(edit blind, Sample { ..next, compass: none })
  proof_only(
    identical(sighted.up(), blind.up())
      and identical(a?.linear_acceleration, b?.linear_acceleration)
  )
}

// A compass reading that's reported as left out corrects nothing. The orientation, the bias and the
// alignment are bit for bit what the same sample gives without it.
pub fn unused_compass_corrects_nothing(filter: Filter, sample: Sample) -> ProofOnly<Bool> {
  claim result

  var sighted = copy filter, blind = copy filter
  step = step_or_none(edit sighted, sample)
  _ = step_or_none(edit blind, Sample { ..sample, compass: none })
  a = (sighted.orientation(), sighted.bias(), sighted.alignment())
  b = (blind.orientation(), blind.bias(), blind.alignment())
  proof_only(if step?.compass != :used { identical(a, b) })
}

// An acceleration that's out of tolerance leaves no trace, then or later. The whole filter is what
// it would have been with any other such acceleration.
pub fn unused_gravity_leaves_no_trace(
  filter: Filter,
  sample: Sample,
  other: Vector,
) -> ProofOnly<Bool> {
  claim result

  var first = copy filter, second = copy filter
  a = step_or_none(edit first, sample)
  b = step_or_none(edit second, Sample { ..sample, accelerometer: other })
  proof_only(if left_out_gravity(a) and left_out_gravity(b) { identical(first, second) })
}

spec fn left_out_gravity(step: Step?) -> Bool { step is some(taken) and taken.gravity != :used }

fn step_or_none(edit filter: Filter, sample: Sample) -> Step? {
  filter.update(sample) catch _ { none }
}
