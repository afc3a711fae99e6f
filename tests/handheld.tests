// A level device with a compass, and an unbiased gyroscope that clips at 4 radians per second.
import fusion { Sample, Settings, Step, Vector }
import math { pi }
import ./fields { clean }
import ./rig { still }
import ./robot { Robot, each_robot }

pub const ranged = Settings { gyroscope_range: 4.0 }

// One with perfect sensors, and then three with noisy ones. Its first sample is at 0 s.
pub fn each_handheld(settings: Settings = ranged) -> Robot {
  var device = each_robot(settings)
  (device.rig.bias, device.rig.field) = (still, clean)
  device
}

// Turns it at a rate that its gyroscope may not be able to show.
pub fn step_clipped(edit device: Robot, rate: Vector) -> Step {
  var sample = device.next_sample(rate)
  sample.gyroscope = sample.gyroscope.map(axis => axis.clamp(-4.0, 4.0))
  device.rig.filter.update(sample)
}

// Turns it by 109 degrees in a quarter of a second, and returns the saturated samples' times.
pub fn flick(edit device: Robot, axis: Vector) -> List<Duration> {
  var saturated = List<Duration>()
  for tick in 0..=25 {
    rate = axis * (12.0 * (4.0 * pi * F64(tick) / 100.0).sin())
    _ = step_clipped(edit device, rate) catch :saturated { saturated.push(device.rig.time) }
  }

  saturated
}

// Has its gyroscope give exactly `reading`, while it really turns at `rate`.
pub fn misread(edit device: Robot, reading: Vector, rate: Vector = still) -> Step {
  sample = Sample { ..device.next_sample(rate), gyroscope: reading }
  device.rig.filter.update(sample)
}
