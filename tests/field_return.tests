// A field that was replaced, and when it comes back with no turn.
import fusion { Vector }
import vectors { vec3 }
import ./noisy_rig { Device, Place, each_device }

const clean = Place.temperate.field
const steel: Vector = vec3(-12.0, 20.0, -53.0)
const other_steel: Vector = vec3(10.0, 15.0, -35.0)

// It has had a minute in the clean field, with a turn, and has then turned beside steel for 12 s.
fn misled_device() -> Device {
  var device = each_device()
  _ = device.run(20s, clean)
  device.turn(12s, clean)
  _ = device.run(28s, clean)
  device.turn(12s, steel)
  expect device.rig.error() > 25.0
  device
}

test "the clean field comes back after a turn beside steel" {
  var device = misled_device()
  expect device.run(228s, clean) < 28s
}

test "the clean field comes back after turns in two disturbances" {
  var device = misled_device()
  device.turn(12s, other_steel)
  expect device.run(216s, clean) < 36s
}

test "a magnet that the device only stood beside isn't taken back" {
  var device = each_device()
  _ = device.run(60s, steel)
  device.turn(12s, clean)
  expect device.run(28s, clean) < 18s
  device.expect_left_out(200s, steel)
  expect device.rig.error() <= 3.0
}

test "a disturbance that was matched for less time than the clean field isn't taken back" {
  var device = misled_device()
  expect device.run(48s, clean) < 28s
  device.expect_left_out(60s, steel)
  expect device.rig.error() <= 3.0
  expect device.run(120s, clean) == 0s
}
