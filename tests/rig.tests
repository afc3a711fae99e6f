// A simulated device, which knows its true orientation and feeds a filter what its sensors read.
import fusion { Filter, Rotation, Sample, Step, Vector }
import random
import vectors { vec3 }
import extra/space

pub const still: Vector = vec3(0.0, 0.0, 0.0)

pub const up: Vector = vec3(0.0, 0.0, 1.0)
pub const g = 9.80665

pub data Rig {
  filter: Filter = Filter(),
  truth: Rotation = Rotation.identity(),
  time: Duration = 0s,
  period: Duration = 10ms,
  // The device's own acceleration, in the world's axes.
  push: Vector = still,
  bias: Vector = still,
  // The magnetic field in the world's axes, or none for a device without a compass.
  field: Vector? = none,
}

// Turns the device for one period, at a rate about its own axes, and returns what it then reads.
pub fn Rig.next_sample(edit self, rate: Vector = still) -> Sample {
  @time += @period
  @truth = @truth.times(Rotation.from_rotation_vector(rate * @period.float_seconds()))
  Sample {
    time: @time,
    gyroscope: rate + @bias,
    accelerometer: @sensed(up * g + @push),
    compass: @field.map(field => @sensed(field)),
  }
}

// A vector in the world, as the device sees it.
pub fn Rig.sensed(self, vector: Vector) -> Vector { @truth.inverse().rotate(vector) }

pub fn Rig.step(edit self, rate: Vector = still) -> Step {
  sample = @next_sample(rate)
  @filter.update(sample)
}

// Runs for a while, and returns the last step.
pub fn Rig.run(edit self, span: Duration, rate: Vector = still) -> Step {
  for _ in 1..span / @period { _ = @step(rate) }
  @step(rate)
}

// How far the filter is from the truth, in degrees.
pub fn Rig.error(self) -> F64 { degrees_apart(@filter.orientation(), @truth) }

pub fn Rig.tilt_error(self) -> F64 {
  space.angle_between(@filter.orientation().inverse().rotate(up), @sensed(up)).to_degrees()
}

pub fn pose(yaw: F64, pitch: F64, roll: F64) -> Rotation {
  Rotation.from_euler(:zyx, yaw.to_radians(), pitch.to_radians(), roll.to_radians())
}

pub fn degrees_apart(a: Rotation, b: Rotation) -> F64 {
  a.inverse().times(b).to_rotation_vector().length().to_degrees()
}

pub fn is_near(a: Vector, b: Vector, tolerance: F64) -> Bool { (a - b).length() <= tolerance }

// Normal noise on each axis, whose standard deviation is `size`.
pub fn noise(edit rng: random.Rng, size: F64) -> Vector {
  vec3(rng.normal(), rng.normal(), rng.normal()) * size
}
