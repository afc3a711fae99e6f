// How tilt and heading are found afresh after saturation.
import fusion { Sample, Settings, Vector }
import vectors { vec3 }
import ./devices { each_handheld, ranged }
import ./fields { clean, swung }
import ./rig { Rig, pose, still, up }

const along_x: Vector = vec3(1.0, 0.0, 0.0)

fn Rig.expect_right(edit self, from: Duration, until: Duration) {
  @run_until(from - @period)
  while @time < until {
    _ = @step()
    expect @heading_error().abs() <= 2.0 and @tilt_error() <= 1.0
  }
}

test "a flick past the range is mended within a second" {
  var device = each_handheld()
  _ = device.run(30s)
  expect device.flick(each(up, along_x)) == List.filled_by(20, tick => 30.03s + 10ms * tick)
  device.expect_right(31s, until: 90s)
}

test "with no range, a flick leaves the heading off until the compass is believed" {
  var device = each_handheld(Settings {})
  _ = device.run(30s)
  expect device.flick(up).is_empty()
  device.run_until(39s)
  expect device.heading_error().abs().is_near(58.0, 1.0)
}

test "with no range, a flick leaves the tilt to fade back" {
  var device = each_handheld(Settings {})
  _ = device.run(30s)
  expect device.flick(along_x).is_empty()
  device.run_until(31s)
  expect device.tilt_error().is_near(37.0, 1.0)
}

test "after a glitch, each reference has to be used again before it's said to be known" {
  var device = each_handheld()
  _ = device.run(30s)
  bias = device.filter.bias()
  device.field = none
  expect device.misread(along_x * 35.0) fails :saturated
  expect device.filter.alignment() == :nothing

  device.push = up * 5.0
  for _ in 1..100 {
    expect device.step().alignment == :nothing and device.tilt_error() <= 2.0
    expect device.filter.bias() == bias
  }

  device.push = still
  for _ in 0..100 {
    expect device.step().alignment == :tilt and device.tilt_error() <= 2.0
  }

  device.field = clean
  for _ in 0..800 {
    expect device.step().alignment == :tilt_and_heading and device.tilt_error() <= 2.0
  }
}

test "the next accepted sample's rate covers the time that was saturated" {
  var device = each_handheld()
  device.field = none

  // The first sample turns nothing.
  _ = device.step()
  _ = device.run(29.99s, up)
  for _ in 0..50 { expect device.misread(up * 4.0, rate: up) fails :saturated }

  while device.time < 40s {
    _ = device.step(up)
    expect device.heading_error().abs() <= 1.0
  }
}

test "the bias that the compass has taught is taken out for that time too" {
  var device = each_handheld()
  device.bias = up * 0.05
  _ = device.run(3m)
  before = device.heading_error()
  device.field = none
  for _ in 0..99 { expect device.misread(up * 4.0) fails :saturated }
  _ = device.misread(device.bias)
  expect device.drift_from(before) < 0.1
}

test "saturation for longer than max_gap is an ordinary jump in time" {
  var device = each_handheld()
  _ = device.run(30s)
  for _ in 0..200 { expect device.step(up * 6.0) fails :saturated }
  expect device.step() fails :time_jump
  device.expect_right(33s, until: 40s)
}

test "a corrupt sample costs no alignment, and a saturated one does even if it repeats a time" {
  var device = each_handheld()
  _ = device.run(9s)
  device.field = none
  device.run_until(9.99s)
  expect device.misread(along_x * 2e9) fails :bad_gyroscope
  device.run_until(19.99s)
  corrupt = Sample {
    ..device.next_sample(),
    gyroscope: along_x * 4.0,
    accelerometer: up * F64.nan(),
  }

  expect device.filter.update(corrupt) fails :bad_accelerometer
  expect device.run(9.99s).alignment == :tilt_and_heading

  repeated = Sample { ..device.next_sample(), time: 29.99s, gyroscope: along_x * 4.0 }
  expect device.filter.update(repeated) fails :saturated
  expect device.step().alignment == :tilt
}

test "the first readings after it have no extra weight, however long it lasted" {
  var device = each_handheld(Settings { ..ranged, max_gap: 10s })
  _ = device.run(30s)
  bias = device.filter.bias()
  for _ in 0..each(20, 600) { expect device.step(up * 6.0) fails :saturated }
  var shaken = device.next_sample()
  shaken.accelerometer = pose(0.0, 0.0, 5.0).rotate(shaken.accelerometer)
  shaken.compass = device.sensed(swung(clean, 40))
  expect device.filter.update(shaken).compass == :used and device.filter.bias() == bias
  _ = device.run(200ms)
  expect device.heading_error().abs() <= 2.0 and device.tilt_error() <= 1.0
}

test "no swing is left out until the compass has been used for heading_time again" {
  var device = each_handheld()
  _ = device.run(30s)
  for _ in 0..50 { expect device.step(up * 6.0) fails :saturated }
  wait = each(4.99s, 5.01s)
  _ = device.run(wait)
  device.field = swung(clean, 40)
  expect device.step().compass == if wait < 5s { :used } else { :wrong_heading }
}
