// The rigs that tests start from. They only differ in how their sensors and filters are set.
import fusion { Filter, Settings }
import random
import vectors { vec3 }
import ./fields { clean }
import ./rig { Noise, Rig, pose, still }

pub const resting = Settings { rest_time: 3s }
pub const ranged = Settings { gyroscope_range: 4.0 }

const usual_noise = Noise { gyroscope: 0.003, accelerometer: 0.05, compass: 0.5 }

// Gives a rig the usual noise on all three sensors. With no seed, they stay perfect.
pub fn with_noise(rig: Rig, seed: u64?) -> Rig {
  number = seed else return rig
  Rig { ..rig, noise: usual_noise, rng: random.new(number) }
}

// A level robot with a biased gyroscope and no compass. Its first sample is at 0 s.
pub fn new_robot(settings: Settings = resting) -> Rig {
  Rig { filter: Filter(settings), time: -10ms, bias: vec3(0.01, -0.02, 0.015) }
}

// A robot with perfect sensors, and then three with noisy ones. So are the next ones.
pub fn each_robot(settings: Settings = resting) -> Rig {
  seed: u64? = each(none, 1, 2, 3)
  with_noise(new_robot(settings), seed)
}

// It has a compass, and an unbiased gyroscope that clips at 4 radians per second.
pub fn each_handheld(settings: Settings = ranged) -> Rig {
  Rig { ..each_robot(settings), bias: still, field: clean, gyroscope_limit: 4.0 }
}

// A robot with perfect sensors that has stood for `span`, and is at rest. The pitch is in degrees.
pub fn parked_robot(span: Duration, settings: Settings = resting, pitch: F64 = 0.0) -> Rig {
  var robot = Rig { ..new_robot(settings), truth: pose(0.0, pitch, 0.0) }
  expect robot.run(span).at_rest
  robot
}
