// A level robot with a biased gyroscope, whose filter looks for rest.
import fusion { Filter, Sample, Settings, Step, Vector }
import random
import vectors { vec3 }
import ./rig { Rig, noise, still }

pub const resting = Settings { rest_time: 3s }

pub data Robot {
  rig: Rig = Rig { filter: Filter(resting), time: -10ms, bias: vec3(0.01, -0.02, 0.015) },
  // With none, its sensors are perfect.
  rng: random.Rng? = none,
  is_marked: Bool = false,
}

// A robot with perfect sensors, and then three with noisy ones. Its first sample is at 0 s.
pub fn each_robot(settings: Settings = resting) -> Robot {
  seed: u64 = each(0, 1, 2, 3)
  var robot = Robot { rng: if seed == 0 { none } else { random.new(seed) } }
  robot.rig.filter = Filter(settings)
  robot
}

// The time of its next sample, in seconds.
pub fn Robot.now(self) -> F64 { (@rig.time + @rig.period).float_seconds() }

pub fn Robot.next_sample(edit self, rate: Vector = still) -> Sample {
  var sample = Sample { ..@rig.next_sample(rate), moving: @is_marked }
  if edit @rng is some(rng) {
    sample.gyroscope += noise(edit rng, 0.003)
    sample.accelerometer += noise(edit rng, 0.05)
    sample.compass = sample.compass.map(reading => reading + noise(edit rng, 0.5))
  }

  sample
}

pub fn Robot.step(edit self, rate: Vector = still) -> Step {
  sample = @next_sample(rate)
  @rig.filter.update(sample)
}

// Runs for a while, and returns the last step.
pub fn Robot.run(edit self, span: Duration, rate: Vector = still) -> Step {
  for _ in 1..span / @rig.period { _ = @step(rate) }
  @step(rate)
}

// Runs for a while, and returns for how much of it the robot was at rest.
pub fn Robot.time_at_rest(edit self, span: Duration, rate: Vector = still) -> Duration {
  var total = 0s
  for _ in 0..span / @rig.period {
    if @step(rate).at_rest { total += @rig.period }
  }

  total
}

// How far the bias is from the truth, on its worst axis.
pub fn Robot.bias_error(self) -> F64 { (@rig.filter.bias() - @rig.bias).max_abs_component() }

pub fn Robot.has_right_bias(self) -> Bool { @bias_error() <= 0.001 }

// Drives on for one sample, which ends any rest.
pub fn Robot.nudge(edit self) {
  sample = Sample { ..@next_sample(), moving: true }
  expect not @rig.filter.update(sample).at_rest
}

// How far the heading is to the left of the truth, in degrees.
pub fn Robot.heading_error(self) -> F64 {
  (yaw, _, _) = @rig.filter.orientation().times(@rig.truth.inverse()).to_euler(:zyx)
  yaw.to_degrees()
}

// How far that has moved from an earlier one, the shorter way round.
pub fn Robot.drift_from(self, earlier: F64) -> F64 {
  ((@heading_error() - earlier + 180.0).floor_mod(360.0) - 180.0).abs()
}
