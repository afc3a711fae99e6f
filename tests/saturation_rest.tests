// Saturation is movement, so it ends a quiet stretch and a rest.
import fusion { Settings }
import ./devices { each_handheld, ranged }
import ./rig { up }

const watchful = Settings { ..ranged, rest_time: 3s }

test "a saturated sample starts the wait for a rest again" {
  var device = each_handheld(watchful)
  expect device.time_at_rest(2s) == 0s
  expect device.misread(up * 4.0) fails :saturated
  expect device.time_at_rest(3s) == 0s
  expect device.time_at_rest(10s) == 10s
}

test "a saturated sample ends a rest" {
  var device = each_handheld(watchful)
  expect device.run(10s).at_rest
  expect device.misread(up * 4.0) fails :saturated
  expect device.time_at_rest(3s) == 0s
  expect device.step().at_rest
}

test "the next accepted sample makes up the rest's last second, once, even after a jump in time" {
  var device = each_handheld(watchful)
  device.field = none
  _ = device.run(20s)
  before = device.heading_error()
  expect device.time_at_rest(1s, up * 0.008) == 1s and device.drift_from(before) > 0.45

  held = (device.filter.orientation(), device.filter.bias())
  count = each(1, 20, 200)
  for _ in 0..count { expect device.misread(up * 4.0) fails :saturated }
  if count == 200 { expect device.step() fails :time_jump }
  expect (device.filter.orientation(), device.filter.bias()) == held

  for _ in 0..100 {
    expect not device.step().at_rest and device.drift_from(before) < 0.1
  }
}
