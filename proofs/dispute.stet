// Why a run's mean stays past the tolerance for as long as its readings do.
part of dispute

proof fn mean_stays_past(mean: F64, error: F64, share: F64, settings: Settings) {
  require 0.0 <= share <= 1.0

  spec is_first = identical((mean, share), (0.0, 1.0))
  claim every side: Side {
    if (is_first or is_past(mean, side, settings)) and is_swung(error, side, settings) {
      is_past(wrapped(mean + wrapped(error - mean) * share), side, settings)
    }
  }

  spec way: Side = if error > 0.0 { :east } else { :west }
  if is_swung(error, way, settings) {
    first_mean_is_past(error, way, settings)
    if is_past(mean, way, settings) { later_mean_is_past(mean, error, share, way, settings) }
  }
}

proof fn later_mean_is_past(mean: F64, error: F64, share: F64, side: Side, settings: Settings) {
  require is_past(mean, side, settings), is_swung(error, side, settings), 0.0 <= share <= 1.0

  claim is_past(wrapped(mean + wrapped(error - mean) * share), side, settings)

  spec change = wrapped(error - mean)
  prove (error - mean).abs() <= 3.1415
  lands_between(mean, error, change, share)
  prove is_past(mean + change * share, side, settings)
}

proof fn first_mean_is_past(error: F64, side: Side, settings: Settings) {
  require is_swung(error, side, settings)

  claim is_past(wrapped(0.0 + wrapped(error - 0.0) * 1.0), side, settings)

  prove (error - 0.0).abs() <= 3.1415
  prove is_past(0.0 + wrapped(error - 0.0) * 1.0, side, settings)
}

proof fn lands_between(mean: F64, error: F64, change: F64, share: F64) {
  require mean.abs() <= 4.0, error.abs() <= 4.0, change == error - mean, 0.0 <= share <= 1.0

  spec moved = mean + change * share
  claim if change >= 0.0 { mean <= moved <= error + 1e-12 } else { error - 1e-12 <= moved <= mean }
}
