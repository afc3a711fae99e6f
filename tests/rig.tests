// A simulated device, which knows its true orientation and feeds a filter what its sensors read.
// devices.tests has the ones that tests start from, and fields.tests the fields that they meet.
import fusion { Filter, Rotation, Sample, Step, Vector }
import math { pi }
import random
import vectors { vec3 }
import extra/space

pub const still: Vector = vec3(0.0, 0.0, 0.0)

pub const up: Vector = vec3(0.0, 0.0, 1.0)
pub const g = 9.80665

pub data Rig {
  filter: Filter = Filter(),
  truth: Rotation = Rotation.identity(),
  time: Duration = 0s,
  period: Duration = 10ms,
  marks: Marks = :nothing,
  noise: Noise = Noise {},
  rng: random.Rng = random.new(0),

  // The gyroscope's bias, and the most that it can read on each axis.
  bias: Vector = still,
  gyroscope_limit: F64? = none,

  // The device's own accelerations, in the world's axes.
  push: Vector = still,
  shake: Shake? = none,
  // Every accelerometer reading is multiplied by this.
  gain: F64 = 1.0,

  // The magnetic field in the world's axes, or none for a device without a compass.
  field: Vector? = none,
  // The field of a magnet that's fixed to the device, in the device's axes.
  fixed_magnet: Vector = still,
}

// The standard deviation of each sensor's noise, on each axis. With none, it draws no numbers.
pub data Noise { gyroscope: F64? = none, accelerometer: F64? = none, compass: F64? = none }

// Which samples are marked `moving`.
pub type Marks = nothing | everything | turns

// An acceleration that's a cosine to the east and a sine upward. The pace is in radians per second.
pub data Shake { east: F64 = 0.0, up: F64, pace: F64, phase: F64 = 0.0 }

fn Shake.at(self, seconds: F64) -> Vector {
  angle = @pace * seconds + @phase
  vec3(@east * angle.cos(), 0.0, @up * angle.sin())
}

// The same rig with noisy sensors. With no seed, they stay as they are.
pub fn Rig.with_noise(self, noise: Noise, seed: u64?) -> Rig {
  number = seed else return self
  Rig { ..self, noise, rng: random.new(number) }
}

// The time of its next sample, in seconds.
pub fn Rig.now(self) -> F64 { (@time + @period).float_seconds() }

// Turns the device for one period, at a rate about its own axes, and returns what it then reads.
// `sideways` is a push to its left, as in a bend.
pub fn Rig.next_sample(edit self, rate: Vector = still, sideways: F64 = 0.0) -> Sample {
  @time += @period
  @truth = @truth.times(Rotation.from_rotation_vector(rate * @period.float_seconds()))
  gyroscope = @read_gyroscope(rate)
  accelerometer = @read_accelerometer(sideways)
  compass = @read_compass()
  moving = @marks == :everything or (@marks == :turns and rate != still)
  Sample { time: @time, gyroscope, accelerometer, compass, moving }
}

fn Rig.read_gyroscope(edit self, rate: Vector) -> Vector {
  reading = @noisy(rate + @bias, @noise.gyroscope)
  limit = @gyroscope_limit else return reading
  reading.map(axis => axis.clamp(-limit, limit))
}

fn Rig.read_accelerometer(edit self, sideways: F64) -> Vector {
  var reading = @noisy(@sensed(up * g + @push), @noise.accelerometer)
  if @shake is some(shake) { reading += @sensed(shake.at(@time.float_seconds())) }
  reading.y += sideways
  reading * @gain
}

fn Rig.read_compass(edit self) -> Vector? {
  @noisy(@sensed(try @field), @noise.compass) + @fixed_magnet
}

fn Rig.noisy(edit self, reading: Vector, noise: F64?) -> Vector {
  size = noise else return reading
  reading + vec3(@rng.normal(), @rng.normal(), @rng.normal()) * size
}

// A vector in the world, as the device sees it.
pub fn Rig.sensed(self, vector: Vector) -> Vector { @truth.inverse().rotate(vector) }

pub fn Rig.step(edit self, rate: Vector = still, sideways: F64 = 0.0) -> Step {
  sample = @next_sample(rate, sideways)
  @filter.update(sample)
}

// One step in a field, turning about the vertical.
pub fn Rig.step_in(edit self, field: Vector, rate: F64 = 0.0, sideways: F64 = 0.0) -> Step {
  @field = field
  @step(up * rate, sideways)
}

// Runs for a while, and returns the last step.
pub fn Rig.run(edit self, span: Duration, rate: Vector = still) -> Step {
  for _ in 1..span / @period { _ = @step(rate) }
  @step(rate)
}

// Stays still until the sample at `time` has been taken.
pub fn Rig.run_until(edit self, time: Duration) { _ = @run(time - @time) }

// Spends a while in a field, turning about the vertical.
pub fn Rig.go(edit self, span: Duration, field: Vector, rate: F64 = 0.0, sideways: F64 = 0.0) {
  for _ in 0..span / @period { _ = @step_in(field, rate, sideways) }
}

// Does as `go` does, and returns whether the last reading was used.
pub fn Rig.uses_compass_after(edit self, span: Duration, field: Vector, rate: F64 = 0.0) -> Bool {
  @field = field
  @run(span, up * rate).compass == :used
}

// Does as `go` does, and returns how long it took for the error to stay within `limit` degrees.
pub fn Rig.time_to_settle(
  edit self,
  span: Duration,
  field: Vector,
  rate: F64 = 0.0,
  limit: F64 = 3.0,
) -> Duration {
  var taken = 0s
  for count in 1..=span / @period {
    _ = @step_in(field, rate)
    if @error() > limit { taken = @period * count }
  }

  taken
}

pub data Report {
  // The shares of the readings that were used, and whose strength and dip were believed.
  used: F64,
  believed: F64,
  // In degrees.
  worst_error: F64,
}

// Spends a while in a field, at a rate about the device's own axes, and says how the compass did.
pub fn Rig.report(edit self, span: Duration, field: Vector, rate: Vector = still) -> Report {
  @field = field
  count = span / @period
  var used = 0.0, believed = 0.0, worst_error = 0.0
  for _ in 0..count {
    step = @step(rate)
    if step.compass == :used { used += 1.0 }
    if step.compass is :used | :wrong_heading { believed += 1.0 }
    worst_error = max(worst_error, @heading_error().abs())
  }

  Report { used: used / F64(count), believed: believed / F64(count), worst_error }
}

pub fn Rig.expect_left_out(edit self, span: Duration, field: Vector) {
  for _ in 0..span / @period { expect @step_in(field).compass != :used }
}

// Stays still until the second time, and expects the compass to be back from the first.
pub fn Rig.expect_back(edit self, from: Duration, until: Duration, field: Vector) {
  @go(from - @time - @period, field)
  report = @report(until - from, field)
  expect report.used >= 0.95
  expect report.worst_error <= 5.0
}

// Stays still for `wait`, and then expects a field to be believed in full.
pub fn Rig.expect_believed(edit self, wait: Duration, field: Vector) {
  @go(wait, field)

  // Noise can take the odd reading of a weak field past a tolerance.
  expect @report(30s, field).believed >= 0.99
}

// Runs for a while, and returns for how much of it the device was at rest.
pub fn Rig.time_at_rest(edit self, span: Duration, rate: Vector = still) -> Duration {
  var total = 0s
  for _ in 0..span / @period {
    if @step(rate).at_rest { total += @period }
  }

  total
}

// Leaves the device level and `degrees` left of east, by a turn that its gyroscope misses.
pub fn Rig.knock(edit self, degrees: Int) { @truth = pose(F64(degrees), 0.0, 0.0) }

// Drives on for one sample, which ends any rest.
pub fn Rig.nudge(edit self) {
  sample = Sample { ..@next_sample(), moving: true }
  expect not @filter.update(sample).at_rest
}

// Turns by 109 degrees in a quarter of a second, and returns the saturated samples' times.
pub fn Rig.flick(edit self, axis: Vector) -> List<Duration> {
  var saturated = List<Duration>()
  for tick in 0..=25 {
    rate = axis * (12.0 * (4.0 * pi * F64(tick) / 100.0).sin())
    _ = @step(rate) catch :saturated { saturated.push(@time) }
  }

  saturated
}

// Has the gyroscope give exactly `reading`, while the device really turns at `rate`.
pub fn Rig.misread(edit self, reading: Vector, rate: Vector = still) -> Step {
  sample = Sample { ..@next_sample(rate), gyroscope: reading }
  @filter.update(sample)
}

// How far the filter is from the truth, in degrees.
pub fn Rig.error(self) -> F64 { degrees_apart(@filter.orientation(), @truth) }

pub fn Rig.tilt_error(self) -> F64 {
  space.angle_between(@filter.orientation().inverse().rotate(up), @sensed(up)).to_degrees()
}

// How far the heading is to the left of the truth, in degrees.
pub fn Rig.heading_error(self) -> F64 {
  (yaw, _, _) = @filter.orientation().times(@truth.inverse()).to_euler(:zyx)
  yaw.to_degrees()
}

// How far that has moved from an earlier one, the shorter way round.
pub fn Rig.drift_from(self, earlier: F64) -> F64 {
  ((@heading_error() - earlier + 180.0).floor_mod(360.0) - 180.0).abs()
}

// How far the bias is from the truth, on its worst axis.
pub fn Rig.bias_error(self) -> F64 { (@filter.bias() - @bias).max_abs_component() }

pub fn Rig.has_right_bias(self) -> Bool { @bias_error() <= 0.001 }

pub fn pose(yaw: F64, pitch: F64, roll: F64) -> Rotation {
  Rotation.from_euler(:zyx, yaw.to_radians(), pitch.to_radians(), roll.to_radians())
}

pub fn degrees_apart(a: Rotation, b: Rotation) -> F64 {
  a.inverse().times(b).to_rotation_vector().length().to_degrees()
}

pub fn is_near(a: Vector, b: Vector, tolerance: F64) -> Bool { (a - b).length() <= tolerance }

// A rate about the vertical, from milliradians per second.
pub fn yawing(milliradians: Int) -> Vector { up * (F64(milliradians) / 1000.0) }
