// The first field's dip, which is wrong if the device was being pushed when it was learned.
import fusion { Vector }
import vectors { vec3 }
import ./noisy_rig { Device, Place, each_device }
import ./rig { still, up }

const clean = Place.temperate.field

// It has the clean field's strength, and another dip.
const tipped: Vector = vec3(20.0, 25.0, -37.0)

fn Device.pull_away(edit self, span: Duration, push: Vector, field: Vector = clean) {
  @rig.push = push
  _ = @run(span, field)
  @rig.push = still
}

test "a push at the start doesn't shut the clean field out" {
  var device = each_device()
  device.rig.bias = up * 0.01
  (north, span) = each((2.0, 1500ms), (-4.0, 8s))
  device.pull_away(span, vec3(0.0, north, 0.0))
  expect span + device.run(300s - span, clean) < 90s
}

test "a field with another dip is left out once the first has been matched for a minute" {
  var device = each_device()
  expect device.run(60s, clean) < 10s
  device.expect_left_out(120s, tipped)
  expect device.rig.error() <= 3.0
  expect device.run(120s, clean) == 0s
}

test "the clean field takes the dip back from one that came early" {
  var device = each_device()
  _ = device.run(5s, clean)
  _ = device.run(60s, tipped)
  expect device.run(235s, clean) < 35s
}
