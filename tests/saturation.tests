// Which samples are rejected as saturated.
import fusion { Filter, GyroscopeRange, Sample, Settings }
import vectors { vec3 }
import ./devices { each_handheld, ranged }
import ./rig { Rig, up }

expect [0.0, -4.0, F64.nan()].all(range => GyroscopeRange.of(range) is none)
expect [5e-324, 1e300].all(range => GyroscopeRange.of(range) is not none)

test "a sample is saturated if any one axis reaches the range, either way" {
  var device = each_handheld()
  _ = device.run(30s)
  expect device.misread(vec3(3.99, 3.99, 3.99)) succeeds
  before = (device.run(990ms).orientation, device.filter.bias())
  axis = each(vec3(1.0, 0.0, 0.0), vec3(0.0, 1.0, 0.0), up)
  expect device.misread(axis * each(-4.0, 4.0, 1e9)) fails :saturated
  expect (device.filter.orientation(), device.filter.bias()) == before
  expect (device.filter.accepted, device.filter.rejected) == (3100, 1)
}

test "it's the raw reading that counts, bias included" {
  var device = each_handheld(Settings { ..ranged, initial_bias: up * 0.1 })
  expect device.misread(up * 4.0) fails :saturated
  expect device.misread(up * -3.95) succeeds
}

test "a corrupt reading is reported before saturation, and a bad time after it" {
  var rig = Rig { filter: Filter(ranged) }
  _ = rig.run(5s)
  sample = Sample { ..rig.next_sample(), gyroscope: up * 4.0, time: each(5s, 4990ms, 1h) }
  corrupt = up * each(2e9, F64.infinity(), F64.nan())
  expect rig.filter.update(Sample { ..sample, gyroscope: corrupt }) fails :bad_gyroscope
  expect rig.filter.update(Sample { ..sample, accelerometer: corrupt }) fails :bad_accelerometer
  expect rig.filter.update(sample) fails :saturated
  expect rig.step() succeeds
}

test "a saturated sample neither starts a jump in time, nor confirms one" {
  var rig = Rig { filter: Filter(ranged) }
  _ = rig.run(5s)
  rig.time = 1h
  expect rig.step(up * 4.0) fails :saturated
  expect rig.step() fails :time_jump
  expect rig.step(up * 4.0) fails :saturated
  expect rig.step() succeeds
}
