// The rigs that tests start from. They only differ in how their sensors and filters are set.
import fusion { Filter, Settings }
import vectors { vec3 }
import ./fields { clean }
import ./rig { Noise, Rig, pose, still, yawing }

pub const resting = Settings { rest_time: 3s }
pub const ranged = Settings { gyroscope_range: 4.0 }

pub const usual_noise = Noise { gyroscope: 0.003, accelerometer: 0.05, compass: 0.5 }

// A microtesla on each axis of the compass alone.
pub const cheap_compass = Noise { compass: 1.0 }

// Perfect sensors, and then three noisy ones. The rigs whose names begin `each_` try all four.
fn each_seed() -> u64? { each(none, 1, 2, 3) }

// A still and level device with a cheap compass.
pub fn each_device() -> Rig { Rig {}.with_noise(cheap_compass, each_seed()) }

// A level device with perfect sensors, in the clean field. Its first sample is at 0 s.
pub fn plain_device(settings: Settings = Settings {}) -> Rig {
  Rig { filter: Filter(settings), time: -10ms, field: clean }
}

// A level robot with a biased gyroscope and no compass. Its first sample is at 0 s.
pub fn new_robot(settings: Settings = resting) -> Rig {
  Rig { filter: Filter(settings), time: -10ms, bias: vec3(0.01, -0.02, 0.015) }
}

pub fn each_robot(settings: Settings = resting) -> Rig {
  new_robot(settings).with_noise(usual_noise, each_seed())
}

// It has a compass, and an unbiased gyroscope that clips at 4 radians per second.
pub fn each_handheld(settings: Settings = ranged) -> Rig {
  Rig { ..each_robot(settings), bias: still, field: clean, gyroscope_limit: 4.0 }
}

// It has an unbiased gyroscope, is marked `moving` while it turns, and starts `yaw` degrees left of
// east.
pub fn each_trip(settings: Settings = Settings {}, yaw: Degrees = 0) -> Rig {
  Rig { ..each_robot(settings), bias: still, truth: pose(F64(yaw), 0.0, 0.0), marks: :turns }
}

pub fn each_gain() -> F64 { each(1.0, 1.01, 1.02) }

// A robot with perfect sensors that has stood for `span`, and is at rest. The pitch is in degrees.
pub fn parked_robot(span: Duration, settings: Settings = resting, pitch: F64 = 0.0) -> Rig {
  var robot = Rig { ..new_robot(settings), truth: pose(0.0, pitch, 0.0) }
  expect robot.run(span).at_rest
  robot
}

// The types below are for generated tests.

pub table Pace | period: Duration {
  fast         | 10ms
  slow         | 100ms
}

pub type Degrees = Int where -180 <= it <= 180

// In milliradians per second, up to the default max_bias.
pub type Bias = Int where -100 <= it <= 100

// In milliradians per second.
pub type SmallBias = Int where -20 <= it <= 20

// How much too high an accelerometer reads, in thousandths.
pub type Excess = Int where 0 <= it <= 20

// How a generated trip starts. With no seed, its sensors are perfect.
pub data Start { yaw: Degrees, bias: SmallBias, can_rest: Bool, seed: u64?, excess: Excess = 0 }

pub fn Start.trip(self) -> Rig {
  rig = Rig {
    filter: Filter(if @can_rest { resting } else { Settings {} }),
    truth: pose(F64(@yaw), 0.0, 0.0),
    period: 50ms,
    bias: yawing(@bias),
    marks: :turns,
    gain: 1.0 + F64(@excess) / 1000.0,
  }

  rig.with_noise(usual_noise, @seed)
}
