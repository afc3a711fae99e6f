// Rules about several calls. This file is only here for its proofs, and users can't import it.
import ./dispute { Side }
import ./fusion { Filter, Sample, Settings, Step, Vector, reaches_range }
import ./geometry { is_readable }
import ./heading { is_swung_or_absent }

// Runs two filters side by side, and hides the compass from one. After any history, they give the
// same tilt and linear acceleration for the next sample, bit for bit, and agree on whether the
// device is at rest. If it is, they have the same bias. `Filter.orientation` claims to have that
// tilt too.
pub fn compass_never_changes_tilt(
  settings: Settings,
  history: [Sample],
  next: Sample,
) -> ProofOnly<Bool> {
  claim result

  var sighted = Filter(settings), blind = Filter(settings)
  for sample in history {
    invariant sighted.differs_only_in_heading(blind)

    _ = step_or_none(edit sighted, sample)
    _ = step_or_none(edit blind, Sample { ..sample, compass: none })
  }

  a = step_or_none(edit sighted, next)
  b = step_or_none(edit blind, Sample { ..next, compass: none })
  proof_only(
    identical(sighted.up(), blind.up())
      and identical(a?.linear_acceleration, b?.linear_acceleration)
      and a?.at_rest == b?.at_rest
      and (if is_at_rest(a) { identical(sighted.bias(), blind.bias()) })
  )
}

// A compass reading that's reported as left out corrects nothing. The orientation, the bias and the
// alignment are bit for bit what the same sample gives without it.
pub fn unused_compass_corrects_nothing(filter: Filter, sample: Sample) -> ProofOnly<Bool> {
  claim result

  var sighted = copy filter, blind = copy filter
  (step, _) = step_both(edit sighted, edit blind, sample)
  a = (sighted.orientation(), sighted.bias(), sighted.alignment())
  b = (blind.orientation(), blind.bias(), blind.alignment())
  proof_only(if step?.compass != :used { identical(a, b) })
}

// A compass reading that's corrupt or all zeros leaves no trace, then or later. The whole filter is
// what it would have been without it.
pub fn empty_compass_leaves_no_trace(filter: Filter, sample: Sample) -> ProofOnly<Bool> {
  claim result

  var sighted = copy filter, blind = copy filter
  _ = step_or_none(edit sighted, sample)
  _ = step_or_none(edit blind, Sample { ..sample, compass: none })
  proof_only(if sample.compass is some(reading) and is_empty(reading) { identical(sighted, blind) })
}

// The value of an acceleration that's out of tolerance leaves no trace, then or later. The whole
// filter is what it would have been with any other such acceleration.
pub fn unused_gravity_leaves_no_trace(
  filter: Filter,
  sample: Sample,
  other: Vector,
) -> ProofOnly<Bool> {
  claim result

  var first = copy filter, second = copy filter
  a = step_or_none(edit first, sample)
  b = step_or_none(edit second, Sample { ..sample, accelerometer: other })
  proof_only(if left_out_gravity(a) and left_out_gravity(b) { identical(first, second) })
}

// With any settings, and however the device moves, a short swing leaves the orientation and the
// bias bit for bit as they'd have been with no compass readings at all.
// - The heading has to have settled, with no dispute open about anything else.
// - Every reading has to be past heading_tolerance, on the same side.
// - There can be no jump in time, and no saturated sample.
// - The swing has to end within recovery_time, of which `spent` has gone before it starts.
pub fn short_swing_never_drags_heading(
  filter: Filter,
  side: Side,
  spent: Duration,
  samples: [Sample],
) -> ProofOnly<Bool> {
  claim result

  spec settings = filter.given_settings()
  spec var is_short_swing = filter.can_resist(side, spent)
  spec var lasted = spent
  var sighted = copy filter, blind = copy filter
  for sample in samples {
    invariant if is_short_swing { sighted.has_same_estimate(blind) }
    invariant if is_short_swing { sighted.can_resist(side, lasted) }

    spec span = blind.time_until(sample)
    (_, blind_step) = step_both(edit sighted, edit blind, sample)
    spec is_short_swing = is_short_swing and not is_saturated(sample, settings)
    if blind_step is some(step) {
      spec lasted += span else 0s
      spec is_short_swing = is_short_swing
        and span is not none
        and lasted < settings.recovery_time
        and is_swung_or_absent(sample.compass, step.orientation, side, settings)
    }
  }

  a = (sighted.orientation(), sighted.bias())
  b = (blind.orientation(), blind.bias())
  proof_only(if is_short_swing { identical(a, b) })
}

// After any history, a device isn't at rest until rest_time has passed since the first sample, the
// latest jump in time, and the last accepted sample that was marked, had its gravity left out or
// was the first after a saturated one.
pub fn rest_waits_for_rest_time(settings: Settings, samples: [Sample]) -> ProofOnly<Bool> {
  claim result

  spec var since = 0s
  spec var was_early = false
  spec var was_saturated = false
  var filter = Filter(settings)
  for sample in samples {
    invariant if settings.rest_time is not none { filter.has_been_quiet_at_most_since(since) }
    invariant filter.was_just_saturated() == was_saturated

    spec follows_on = filter.time_until(sample) is not none and not was_saturated
    spec was_saturated = was_saturated or is_saturated(sample, settings)
    if step_or_none(edit filter, sample) is some(step) {
      spec since = if sample.moving or step.gravity != :used or not follows_on {
        sample.time
      } else {
        since
      }

      spec was_saturated = false
      spec has_waited = settings.rest_time is some(wait) and sample.time - since >= wait
      spec was_early = step.at_rest and not has_waited
    }
  }

  proof_only(not was_early)
}

// Any two rates that leave the device at rest give the same orientation, bit for bit.
pub fn gyroscope_turns_nothing_at_rest(
  filter: Filter,
  sample: Sample,
  other: Vector,
) -> ProofOnly<Bool> {
  claim result

  var first = copy filter, second = copy filter
  a = step_or_none(edit first, Sample { ..sample, compass: none })
  b = step_or_none(edit second, Sample { ..sample, gyroscope: other, compass: none })
  proof_only(if is_at_rest(a) and is_at_rest(b) { identical(a?.orientation, b?.orientation) })
}

// A gyroscope reading that's at or past the range is rejected, and leaves no trace, then or later.
// The whole filter is what it would have been with any other such reading, if both or neither are
// corrupt.
pub fn saturated_reading_leaves_no_trace(
  filter: Filter,
  sample: Sample,
  other: Vector,
) -> ProofOnly<Bool> {
  claim result

  spec settings = filter.given_settings()
  spec are_alike = reaches_range(sample.gyroscope, settings)
    and reaches_range(other, settings)
    and is_readable(sample.gyroscope) == is_readable(other)
  var first = copy filter, second = copy filter
  step = step_or_none(edit first, sample)
  _ = step_or_none(edit second, Sample { ..sample, gyroscope: other })
  proof_only(if are_alike { step is none and identical(first, second) })
}

// After any history, no step says that the tilt or the heading is known unless its reference has
// been used since the latest saturated sample.
pub fn alignment_waits_for_references(settings: Settings, samples: [Sample]) -> ProofOnly<Bool> {
  claim result

  spec var has_gravity = false
  spec var has_compass = false
  spec var was_early = false
  var filter = Filter(settings)
  for sample in samples {
    invariant filter.knows_at_most(has_gravity, has_compass)

    spec has_gravity = has_gravity and not is_saturated(sample, settings)
    spec has_compass = has_compass and not is_saturated(sample, settings)
    if step_or_none(edit filter, sample) is some(step) {
      spec has_gravity = has_gravity or step.gravity == :used
      spec has_compass = has_compass or step.compass == :used
      spec was_early = (step.alignment != :nothing and not has_gravity)
        or (step.alignment == :tilt_and_heading and not has_compass)
    }
  }

  proof_only(not was_early)
}

// Feeds a sample to two filters, and hides its compass reading from one.
fn step_both(edit sighted: Filter, edit blind: Filter, sample: Sample) -> (Step?, Step?) {
  spec did_agree = (old sighted).has_same_estimate(old blind)
  claim if did_agree { sighted.differs_only_in_heading(blind) }
  claim if did_agree { (result.0 is none) == (result.1 is none) }
  claim if did_agree and result.0?.compass != :used { sighted.has_same_estimate(blind) }
  claim if identical(old sighted, old blind) and result.0?.compass != :used {
    sighted.alignment() == blind.alignment()
  }

  claim if did_agree and result.1 is some(step) and (old blind).time_until(sample) is some(span) {
    result.0?.gravity == step.gravity
      and identical(step.orientation, sighted.coasted_from(old sighted, span, step.gravity))
  }

  a = step_or_none(edit sighted, sample)
  (a, step_or_none(edit blind, Sample { ..sample, compass: none }))
}

spec fn is_empty(reading: Vector) -> Bool {
  not is_readable(reading) or (reading.x == 0.0 and reading.y == 0.0 and reading.z == 0.0)
}

spec fn is_saturated(sample: Sample, settings: Settings) -> Bool {
  is_readable(sample.gyroscope)
    and is_readable(sample.accelerometer)
    and reaches_range(sample.gyroscope, settings)
}

spec fn left_out_gravity(step: Step?) -> Bool { step is some(taken) and taken.gravity != :used }

spec fn is_at_rest(step: Step?) -> Bool { step is some(taken) and taken.at_rest }

fn step_or_none(edit filter: Filter, sample: Sample) -> Step? {
  filter.update(sample) catch _ { none }
}
