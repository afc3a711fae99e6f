// A level device that travels through fields, and how well its compass serves it on the way.
import fusion { Filter, Settings, Vector }
import vectors { vec3 }
import ./devices { each_robot, resting, with_noise }
import ./fields { clean }
import ./noisy_rig { Degrees, yawing }
import ./rig { Rig, pose, still, up }

pub data Trip {
  rig: Rig,
  // Every accelerometer reading is multiplied by this.
  gain: F64 = 1.0,
  shake: Shake? = none,
  // The field of a magnet that's fixed to the device, in the device's axes.
  clipped: Vector = still,
}

// An acceleration that's a cosine to the east and a sine upward. The pace is in radians per second.
pub data Shake { east: F64 = 0.0, up: F64, pace: F64, phase: F64 = 0.0 }

fn Shake.at(self, seconds: F64) -> Vector {
  angle = @pace * seconds + @phase
  vec3(@east * angle.cos(), 0.0, @up * angle.sin())
}

pub fn each_gain() -> F64 { each(1.0, 1.01, 1.02) }

pub data Report {
  // The shares of the readings that were used, and whose strength and dip were believed.
  used: F64,
  believed: F64,
  // In degrees.
  worst_error: F64,
}

// One with perfect sensors, and then three with noisy ones. It starts `yaw` degrees left of east.
pub fn each_trip(settings: Settings = Settings {}, yaw: Degrees = 0) -> Trip {
  Trip {
    rig: Rig {
      ..each_robot(settings),
      bias: still,
      truth: pose(F64(yaw), 0.0, 0.0),
      marks: :turns,
    },
  }
}

// In milliradians per second.
pub type SmallBias = Int where -20 <= it <= 20

// How much too high an accelerometer reads, in thousandths.
pub type Excess = Int where 0 <= it <= 20

// How a generated trip starts. With no seed, its sensors are perfect.
pub data Start { yaw: Degrees, bias: SmallBias, can_rest: Bool, seed: u64?, excess: Excess = 0 }

pub fn Start.trip(self) -> Trip {
  rig = Rig {
    filter: Filter(if @can_rest { resting } else { Settings {} }),
    truth: pose(F64(@yaw), 0.0, 0.0),
    period: 50ms,
    bias: yawing(@bias),
    marks: :turns,
  }

  Trip { rig: with_noise(rig, @seed), gain: 1.0 + F64(@excess) / 1000.0 }
}

// Spends a while in a field, turning about the vertical. In a bend, it's pushed to its left too.
pub fn Trip.go(edit self, span: Duration, field: Vector, rate: F64 = 0.0, push: F64 = 0.0) {
  _ = @report(span, field, up * rate, push)
}

// The same, with a rate about the device's own axes. It's marked `moving` while it turns.
pub fn Trip.report(
  edit self,
  span: Duration,
  field: Vector,
  rate: Vector = still,
  push: F64 = 0.0,
) -> Report {
  @rig.field = field
  count = span / @rig.period
  var used = 0.0, believed = 0.0, worst_error = 0.0
  for _ in 0..count {
    shaking = @shake.map(shake => shake.at(@rig.now()))
    var sample = @rig.next_sample(rate)
    if shaking is some(acceleration) { sample.accelerometer += @rig.sensed(acceleration) }
    sample.accelerometer.y += push
    sample.accelerometer *= @gain
    sample.compass = sample.compass.map(reading => reading + @clipped)
    step = @rig.filter.update(sample)
    if step.compass == :used { used += 1.0 }
    if step.compass is :used | :wrong_heading { believed += 1.0 }
    worst_error = max(worst_error, @rig.heading_error().abs())
  }

  Report { used: used / F64(count), believed: believed / F64(count), worst_error }
}

// Stays still until the second time, and expects the compass to be back from the first.
pub fn Trip.expect_back(edit self, from: Duration, until: Duration, field: Vector = clean) {
  @go(from - @rig.time - @rig.period, field)
  report = @report(until - from, field)
  expect report.used >= 0.95
  expect report.worst_error <= 5.0
}

// Stays still for `wait`, and then expects a field to be believed in full.
pub fn Trip.expect_believed(edit self, wait: Duration, field: Vector) {
  @go(wait, field)

  // Noise can take the odd reading of a weak field past a tolerance.
  expect @report(30s, field).believed >= 0.99
}

// How long it takes to turn by `degrees`, at a rate in radians per second.
pub fn time_to_turn(degrees: Int, rate: F64) -> Duration {
  1ms * ((F64(degrees).to_radians() / rate * 1000.0).abs().to_int() else panic("it turns"))
}
