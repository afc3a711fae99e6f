// How the gyroscope's bias is learned. A correction that keeps coming the same way is making up for
// a bias, so the estimate moves a little with each one.
import ./geometry { Vector, is_within }
import ./settings { Settings }
import ./timeline { Elapsed }

// In radians, about 5 degrees. A larger error is more likely a knock than drift, so it teaches no
// more than this one would. Ignoring it altogether could leave a large bias unlearned for good.
const max_taught_error = 0.09

// The change to the bias when `share` of an error is corrected. The error is the turn that the
// reference asks for, in the device's axes.
pub fn lesson(error: Vector, share: F64, elapsed: Elapsed, settings: Settings) -> Vector {
  proved require 0.0 <= share <= 1.0

  claim is_within(result, 1e9)

  // The prover can't follow atan2, so it takes a check to show that an error is a number.
  if not is_within(error, 4.0) { panic("an error is at most half a turn") }
  weight = max_taught_error / max(error.length(), max_taught_error)

  // Adding `elapsed` keeps the learning stable when samples are further apart than bias_time.
  -error * (weight * share / (settings.bias_time + elapsed).float_seconds())
}

pub fn limited(bias: Vector, settings: Settings) -> Vector {
  proved require not (bias.x.is_nan() or bias.y.is_nan() or bias.z.is_nan())

  claim is_within(result, settings.max_bias)

  bias.map(axis => axis.clamp(-settings.max_bias, settings.max_bias))
}
