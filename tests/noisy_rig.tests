// A rig with a noisy compass, and the paces to try it at.
import fusion { Step, Vector }
import random
import ./rig { Rig, noise, pose, still, up }

pub table Pace | period: Duration {
  fast         | 10ms
  slow         | 100ms
}

pub type Degrees = Int where -180 <= it <= 180

// In milliradians per second, up to the default max_bias.
pub type Bias = Int where -100 <= it <= 100

// A rig whose compass has `size` microtesla of noise on each axis, and which turns at `rate`.
pub data Device { rig: Rig, rng: random.Rng, size: F64 = 1.0, rate: Vector = still }

// A still and level device, with a perfect compass and then with three noisy ones.
pub fn each_device() -> Device {
  (size, seed) = each((0.0, u64(0)), (1.0, u64(1)), (1.0, u64(2)), (1.0, u64(3)))
  Device { rig: Rig {}, rng: random.new(seed), size }
}

pub fn Device.step(edit self, field: Vector) -> Step {
  @rig.field = field
  var sample = @rig.next_sample(@rate)
  sample.compass = sample.compass.map(reading => reading + noise(edit @rng, @size))
  @rig.filter.update(sample)
}

// Runs in a steady field, and returns how long it took for the error to stay within `limit`
// degrees.
pub fn Device.run(edit self, span: Duration, field: Vector, limit: F64 = 3.0) -> Duration {
  var taken = 0s
  for count in 1..=span / @rig.period {
    _ = @step(field)
    if @rig.error() > limit { taken = @rig.period * count }
  }

  taken
}

// Runs in a steady field, while turning about the vertical at 0.3 radians per second.
pub fn Device.turn(edit self, span: Duration, field: Vector) {
  @rate = up * 0.3
  _ = @run(span, field)
  @rate = still
}

pub fn Device.expect_left_out(edit self, span: Duration, field: Vector) {
  for _ in 0..span / @rig.period { expect @step(field).compass != :used }
}

pub fn Device.knock(edit self, degrees: Int) { @rig.truth = pose(F64(degrees), 0.0, 0.0) }

// A rate about the vertical, from milliradians per second.
pub fn yawing(milliradians: Int) -> Vector { up * (F64(milliradians) / 1000.0) }
