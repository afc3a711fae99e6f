// How tilt and heading are found afresh after saturation.
import fusion { Sample, Settings, Vector }
import vectors { vec3 }
import ./fields { clean, swung }
import ./handheld { each_handheld, flick, misread, ranged, step_clipped }
import ./rig { pose, still, up }
import ./robot { Robot }

const along_x: Vector = vec3(1.0, 0.0, 0.0)

fn Robot.run_until(edit self, time: Duration) { _ = @run(time - @rig.time) }

fn Robot.expect_right(edit self, from: Duration, until: Duration) {
  @run_until(from - @rig.period)
  while @rig.time < until {
    _ = @step()
    expect @heading_error().abs() <= 2.0 and @rig.tilt_error() <= 1.0
  }
}

test "a flick past the range is mended within a second" {
  var device = each_handheld()
  _ = device.run(30s)
  expect flick(edit device, each(up, along_x)) == List.filled_by(20, tick => 30.03s + 10ms * tick)
  device.expect_right(31s, until: 90s)
}

test "with no range, a flick leaves the heading off until the compass is believed" {
  var device = each_handheld(Settings {})
  _ = device.run(30s)
  expect flick(edit device, up).is_empty()
  device.run_until(39s)
  expect device.heading_error().abs().is_near(58.0, 1.0)
}

test "with no range, a flick leaves the tilt to fade back" {
  var device = each_handheld(Settings {})
  _ = device.run(30s)
  expect flick(edit device, along_x).is_empty()
  device.run_until(31s)
  expect device.rig.tilt_error().is_near(37.0, 1.0)
}

test "after a glitch, each reference has to be used again before it's said to be known" {
  var device = each_handheld()
  _ = device.run(30s)
  bias = device.rig.filter.bias()
  device.rig.field = none
  expect misread(edit device, along_x * 35.0) fails :saturated
  expect device.rig.filter.alignment() == :nothing

  device.rig.push = up * 5.0
  for _ in 1..100 {
    expect device.step().alignment == :nothing and device.rig.tilt_error() <= 2.0
    expect device.rig.filter.bias() == bias
  }

  device.rig.push = still
  for _ in 0..100 {
    expect device.step().alignment == :tilt and device.rig.tilt_error() <= 2.0
  }

  device.rig.field = clean
  for _ in 0..800 {
    expect device.step().alignment == :tilt_and_heading and device.rig.tilt_error() <= 2.0
  }
}

test "the next accepted sample's rate covers the time that was saturated" {
  var device = each_handheld()
  device.rig.field = none

  // The first sample turns nothing.
  _ = device.step()
  _ = device.run(29.99s, up)
  for _ in 0..50 {
    expect misread(edit device, up * 4.0, rate: up) fails :saturated
  }

  while device.rig.time < 40s {
    _ = device.step(up)
    expect device.heading_error().abs() <= 1.0
  }
}

test "the bias that the compass has taught is taken out for that time too" {
  var device = each_handheld()
  device.rig.bias = up * 0.05
  _ = device.run(3m)
  before = device.heading_error()
  device.rig.field = none
  for _ in 0..99 { expect misread(edit device, up * 4.0) fails :saturated }
  _ = misread(edit device, device.rig.bias)
  expect device.drift_from(before) < 0.1
}

test "saturation for longer than max_gap is an ordinary jump in time" {
  var device = each_handheld()
  _ = device.run(30s)
  for _ in 0..200 { expect step_clipped(edit device, up * 6.0) fails :saturated }
  expect device.step() fails :time_jump
  device.expect_right(33s, until: 40s)
}

test "a corrupt sample costs no alignment, and a saturated one does even if it repeats a time" {
  var device = each_handheld()
  _ = device.run(9s)
  device.rig.field = none
  device.run_until(9.99s)
  expect misread(edit device, along_x * 2e9) fails :bad_gyroscope
  device.run_until(19.99s)
  corrupt = Sample {
    ..device.next_sample(),
    gyroscope: along_x * 4.0,
    accelerometer: up * F64.nan(),
  }

  expect device.rig.filter.update(corrupt) fails :bad_accelerometer
  expect device.run(9.99s).alignment == :tilt_and_heading

  repeated = Sample { ..device.next_sample(), time: 29.99s, gyroscope: along_x * 4.0 }
  expect device.rig.filter.update(repeated) fails :saturated
  expect device.step().alignment == :tilt
}

test "the first readings after it have no extra weight, however long it lasted" {
  var device = each_handheld(Settings { ..ranged, max_gap: 10s })
  _ = device.run(30s)
  bias = device.rig.filter.bias()
  for _ in 0..each(20, 600) { expect step_clipped(edit device, up * 6.0) fails :saturated }
  var shaken = device.next_sample()
  shaken.accelerometer = pose(0.0, 0.0, 5.0).rotate(shaken.accelerometer)
  shaken.compass = device.rig.sensed(swung(clean, 40))
  expect device.rig.filter.update(shaken).compass == :used and device.rig.filter.bias() == bias
  _ = device.run(200ms)
  expect device.heading_error().abs() <= 2.0 and device.rig.tilt_error() <= 1.0
}

test "no swing is left out until the compass has been used for heading_time again" {
  var device = each_handheld()
  _ = device.run(30s)
  for _ in 0..50 { expect step_clipped(edit device, up * 6.0) fails :saturated }
  wait = each(4.99s, 5.01s)
  _ = device.run(wait)
  device.rig.field = swung(clean, 40)
  expect device.step().compass == if wait < 5s { :used } else { :wrong_heading }
}
