// The filter's settings. Their types keep out any value that its arithmetic couldn't handle.
import math { pi }
import ./geometry { Vector, is_within, max_reading }

// At most a day, which keeps the turn in one step small enough to have a sine.
pub type Span = Duration where 0s < it <= 24h

// A rest's first and last second say nothing of the bias, so this leaves a second that does.
pub type RestTime = Duration where it >= 3s

// The size of a reference, in whatever unit its sensor uses.
pub type Strength = F64 where 1.0 / max_reading <= it <= max_reading

// A share of a Strength. It's under 1, so a reading of nothing is never near enough.
pub type Tolerance = F64 where 0.0 <= it <= 0.99

// In radians per second.
pub type Rate = F64 where 0.0 <= it <= max_reading

// In radians per second. With 0, every reading would be saturated.
pub type GyroscopeRange = F64 where it > 0.0

// In radians.
pub type Angle = F64 where 0.0 <= it <= pi

// A magnetic field, apart from which way it points on the level.
pub data Field {
  // In the compass's unit.
  strength: F64,
  // The angle below the level, in radians. It's positive in most of the northern hemisphere.
  dip: F64,
}

pub data Settings {
  // The longest time between samples that the gyroscope is trusted across.
  max_gap: Span = 1s,
  // What the accelerometer reads at rest. Use 1.0 for one that reads in g.
  gravity: Strength = 9.80665,
  // How far from that an acceleration may be, and still be taken for gravity.
  gravity_tolerance: Tolerance = 0.1,
  // How long gravity takes to remove about two thirds of an error in tilt.
  tilt_time: Span = 2s,
  // The same for the compass and an error in heading.
  heading_time: Span = 5s,
  // The same for an error in the bias. Under four times either of those, the estimate overshoots.
  bias_time: Span = 20s,
  // The most bias that any one axis is believed to have. 0.0 turns learning off.
  max_bias: Rate = 0.1,
  // The bias to start from, such as the one that an earlier run learned.
  initial_bias: Vector = Vector.zero(),
  // The Earth's field where the device is. With none, it's learned from the compass.
  local_field: Field? = none,
  // How far a field's strength and dip may be from those, and still be taken for the Earth's.
  field_tolerance: Tolerance = 0.1,
  dip_tolerance: Angle = pi / 18.0,
  // How far the compass's north may be from the filter's, and still be believed at once.
  heading_tolerance: Angle = pi / 12.0,
  // How long the compass's mean north has to stay further off than that before it's believed, and
  // how long another field has to hold before it replaces the expected one.
  recovery_time: Span = 10s,
  // How long the readings have to be quiet for the device to be at rest. With none, it never is.
  rest_time: RestTime? = none,
  // How far one of the gyroscope's readings may be from their recent mean, and still be quiet.
  rest_gyroscope_noise: Rate = 0.03,
  // The same for the accelerometer's, as a share of `gravity`.
  rest_accelerometer_noise: Tolerance = 0.05,
  // A sample is rejected if any axis of its raw gyroscope reading is at or past this, either way.
  // Set it a little under the sensor's limit. With none, clipped readings are believed.
  gyroscope_range: GyroscopeRange? = none,
} where is_within(initial_bias, max_bias) and is_possible(local_field)

// This also catches most dips that were given in degrees.
fn is_possible(local_field: Field?) -> Bool {
  field = local_field else return true
  Strength.of(field.strength) is not none and field.dip.abs() <= pi / 2.0
}
