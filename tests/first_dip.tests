// The first field's dip, which is wrong if the device was being pushed when it was learned.
import fusion { Vector }
import random
import vectors { vec3 }
import ./noisy_rig { Bias, Degrees, Device, Pace, Place, each_device, swung, yawing }
import ./rig { Rig, pose, still, up }

const clean = Place.temperate.field

// It has the clean field's strength, and another dip.
const tipped: Vector = vec3(20.0, 25.0, -37.0)

fn Device.pull_away(edit self, span: Duration, push: Vector, field: Vector = clean) {
  @rig.push = push
  _ = @run(span, field)
  @rig.push = still
}

test "a push at the start doesn't shut the clean field out" {
  var device = each_device()
  device.rig.bias = up * 0.01
  (north, span) = each((2.0, 1500ms), (-4.0, 8s))
  device.pull_away(span, vec3(0.0, north, 0.0))
  expect span + device.run(300s - span, clean) < 90s
}

test "a field with another dip is left out once the first has been matched for a minute" {
  var device = each_device()
  expect device.run(60s, clean) < 10s
  device.expect_left_out(120s, tipped)
  expect device.rig.error() <= 3.0
  expect device.run(120s, clean) == 0s
}

test "the clean field takes the dip back from one that came early" {
  var device = each_device()
  _ = device.run(5s, clean)
  _ = device.run(60s, tipped)
  expect device.run(235s, clean) < 35s
}

// In tenths of a meter per second squared, up to the most that passes for gravity.
type Push = Int where 0 <= it <= 44
type Tenths = Int where 1 <= it <= 120

test "whatever push a device starts with, its heading is found with no turn" (
  place: Place,
  pace: Pace,
  push: Push,
  way: Degrees,
  tenths: Tenths,
  bias: Bias,
  is_noisy: Bool,
  seed: u64,
) {
  rig = Rig { period: pace.period, bias: yawing(bias / 5) }
  var device = Device { rig, rng: random.new(seed), size: if is_noisy { 1.0 } else { 0.0 } }
  device.pull_away(100ms * tenths, swung(vec3(0.0, F64(push) / 10.0, 0.0), way), place.field)
  expect device.run(5m, place.field, limit: 5.0) < 3m
}

type Tip = Int where 12 <= it <= 60
type Seconds = Int where 1 <= it <= 60
type Spells = List<(Tip, Degrees, Seconds)> where it.size <= 4

test "whatever dips a parked device is given before its first is sure, the clean one comes back" (
  first: Tenths,
  spells: Spells,
) {
  var device = Device { rig: Rig { period: 50ms }, rng: random.new(0), size: 0.0 }
  _ = device.run(1s + 100ms * first, clean)
  for (tip, swing, seconds) in spells {
    _ = device.run(1s * seconds, pose(F64(swing), 0.0, F64(tip)).rotate(clean))
  }

  expect device.run(2m, clean) < 15s
}
