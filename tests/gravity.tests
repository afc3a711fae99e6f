import fusion { Filter, GravityUse, Sample, Settings }
import random
import vectors { vec3 }
import ./rig { Rig, g, is_near, pose, still, up }

test "the first reading sets the tilt, however the device lies" {
  var rig = Rig { truth: pose(30.0, each(0.0, 45.0, -90.0), each(0.0, 100.0, 180.0)) }
  step = rig.step()
  expect step.gravity == :used and step.alignment == :tilt
  expect rig.tilt_error() < 1e-9
  expect is_near(step.linear_acceleration, still, 1e-12)
}

test "a reading that points exactly down turns the estimate over" {
  var filter = Filter()
  _ = filter.update(Sample { time: 0s, gyroscope: still, accelerometer: -up * g })
  expect is_near(filter.up(), -up, 1e-12)
}

test "so does one that's off by the least that a number can be" {
  var filter = Filter()
  accelerometer = vec3(5e-324, 5e-324, -g)
  _ = filter.update(Sample { time: 0s, gyroscope: still, accelerometer })
  expect is_near(filter.up(), -up, 1e-12)
}

test "gravity is used up to the edge of its tolerance, and no further" {
  (strength, expected) = each(
    (0.0, GravityUse.too_weak),
    (0.749, GravityUse.too_weak),
    (0.75, GravityUse.used),
    (1.25, GravityUse.used),
    (1.251, GravityUse.too_strong),
  )

  var filter = Filter(Settings { gravity: 1.0, gravity_tolerance: 0.25 })
  sample = Sample { time: 0s, gyroscope: still, accelerometer: vec3(strength, 0.0, 0.0) }
  expect filter.update(sample).gravity == expected
  expect is_near(filter.up(), if expected == :used { vec3(1.0, 0.0, 0.0) } else { up }, 1e-12)
}

test "a hard push or a fall leaves the tilt alone, and comes out as linear acceleration" {
  var rig = Rig { truth: pose(0.0, 20.0, -35.0) }
  _ = rig.run(5s)
  rig.push = each(vec3(6.0, 0.0, 0.0), -up * g)
  step = rig.run(3s, vec3(0.3, 0.2, 0.1))
  expect step.gravity != :used and step.alignment == :tilt
  expect rig.tilt_error() < 1e-9
  expect is_near(step.linear_acceleration, rig.sensed(rig.push), 1e-9)
}

test "a filter that starts in free fall says that it knows nothing yet" {
  var rig = Rig { truth: pose(0.0, 0.0, 60.0), push: -up * g }
  expect rig.run(1s).alignment == :nothing
  rig.push = still
  expect rig.step().alignment == :tilt
  expect rig.tilt_error() < 1e-9
}

test "an error fades with tilt_time, at any sample rate" {
  var rig = Rig { filter: Filter(Settings { max_bias: 0.0 }), period: each(1ms, 10ms, 50ms) }
  _ = rig.run(5s)
  rig.truth = pose(0.0, 0.0, each(10.0, 179.0))
  before = rig.tilt_error()
  _ = rig.run(2s)
  expect (rig.tilt_error() / before).is_near(0.368, 0.02)
}

test "the first readings are averaged" {
  var rig = Rig {}, rng = random.new(1)
  for _ in 0..100 {
    rig.push = vec3(rng.normal(), rng.normal(), 0.0)  // Each reading is some 7 degrees off.
    _ = rig.step()
  }

  expect rig.tilt_error() < 1.5
}

test "after a pause, the tilt is found afresh" {
  var rig = Rig {}
  _ = rig.run(5s)
  rig.time += 1m
  rig.truth = pose(0.0, 70.0, 0.0)
  expect rig.step() fails :time_jump
  _ = rig.step()
  expect rig.tilt_error() < 1e-9
}
