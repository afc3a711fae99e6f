// How the gyroscope's bias is learned. A correction that keeps coming the same way is making up for
// a bias, so the estimate moves a little with each one.
import ./geometry { Vector }
import ./settings { Settings }

// In radians, about 5 degrees. A larger error is more likely a knock than drift, so it teaches no
// more than this one would. Ignoring it altogether could leave a large bias unlearned for good.
const max_taught_error = 0.09

// The change to the bias when `share` of an error is corrected. The error is the turn that the
// reference asks for, in the device's axes.
pub fn lesson(error: Vector, share: F64, elapsed: Duration, settings: Settings) -> Vector {
  weight = max_taught_error / max(error.length(), max_taught_error)

  // Adding `elapsed` keeps the learning stable when samples are further apart than bias_time.
  -error * (weight * share / (settings.bias_time + elapsed).float_seconds())
}

pub fn limited(bias: Vector, settings: Settings) -> Vector {
  bias.map(axis => axis.clamp(-settings.max_bias, settings.max_bias))
}
