// The first field's dip, which is wrong if the device was being pushed when it was learned.
import fusion { Field, Filter, Settings, Vector }
import random
import vectors { vec3 }
import ./fields { Place, clean, swung, tipped }
import ./noisy_rig { Bias, Degrees, Device, Pace, each_device, yawing }
import ./rig { Rig, pose, still, up }

fn Device.pull_away(edit self, span: Duration, push: Vector, field: Vector = clean) {
  @rig.push = push
  _ = @run(span, field)
  @rig.push = still
}

test "a push at the start doesn't shut the clean field out" {
  var device = each_device()
  device.rig.bias = up * 0.01
  (north, span) = each((2.0, 1500ms), (-4.0, 8s))
  device.pull_away(span, vec3(0.0, north, 0.0))
  expect span + device.run(300s - span, clean) < 90s
}

test "a field with another dip is left out once the first has been matched for a minute" {
  var device = each_device()
  expect device.run(60s, clean) < 10s
  device.expect_left_out(120s, tipped)
  expect device.rig.error() <= 3.0
  expect device.run(120s, clean) == 0s
}

test "the clean field takes the dip back from one that came early" {
  var device = each_device()
  _ = device.run(5s, clean)
  _ = device.run(60s, tipped)
  expect device.run(235s, clean) < 35s
}

test "the first dip is provisional until it has been matched for 20 s in all, or has had a turn" {
  (first, second, turn, is_replaced) = each(
    (10s, 9500ms, 0s, true),
    (10s, 10500ms, 0s, false),
    (1s, 0s, 4500ms, true),
    (0s, 0s, 5700ms, false),
  )

  var device = each_device()
  _ = device.run(first, clean)
  device.turn(turn, clean)
  device.expect_left_out(30s, clean * 2.0)
  _ = device.run(second, clean)
  device.size = 0.0
  device.expect_left_out(9900ms, tipped)
  _ = device.run(1500ms, tipped)
  expect (device.step(tipped).compass == :used) == is_replaced
}

test "a dip that was taken with no turn is confirmed by one, even if that began in its wait" {
  var device = each_device()
  _ = device.run(5s, tipped)
  _ = device.run(each(7s, 1m), clean)
  device.turn(6s, clean)
  device.expect_left_out(2m, tipped)
}

test "only the dip is provisional, and replacing it leaves the expected strength as it was" {
  var device = Device { rig: Rig {}, rng: random.new(0), size: 0.0 }
  _ = device.run(5s, clean)
  device.expect_left_out(1m, each(clean, tipped) * 1.15)
  _ = device.run(1s, clean)
  _ = device.run(12s, tipped * 1.08)
  expect device.step(tipped * 0.92).compass == :used
}

test "the dip of a field that was given isn't provisional" {
  local_field = Field { strength: clean.length(), dip: (66.0).to_radians() }
  var device = each_device()
  device.rig.filter = Filter(Settings { local_field })
  device.expect_left_out(1m, tipped)
  expect device.run(10s, clean) < 1s
}

// In tenths of a meter per second squared, up to the most that passes for gravity.
type Push = Int where 0 <= it <= 44
type Tenths = Int where 1 <= it <= 120

test "whatever push a device starts with, its heading is found with no turn" (
  place: Place,
  pace: Pace,
  push: Push,
  way: Degrees,
  tenths: Tenths,
  bias: Bias,
  is_noisy: Bool,
  seed: u64,
) {
  rig = Rig { period: pace.period, bias: yawing(bias / 5) }
  var device = Device { rig, rng: random.new(seed), size: if is_noisy { 1.0 } else { 0.0 } }
  device.pull_away(100ms * tenths, swung(vec3(0.0, F64(push) / 10.0, 0.0), way), place.field)
  expect device.run(5m, place.field, limit: 5.0) < 3m
}

type Tip = Int where 12 <= it <= 60
type Seconds = Int where 1 <= it <= 60
type Spells = List<(Tip, Degrees, Seconds)> where it.size <= 4

test "whatever dips a parked device is given before its first is sure, the clean one comes back" (
  first: Tenths,
  spells: Spells,
) {
  var device = Device { rig: Rig { period: 50ms }, rng: random.new(0), size: 0.0 }
  _ = device.run(1s + 100ms * first, clean)
  for (tip, swing, seconds) in spells {
    _ = device.run(1s * seconds, pose(F64(swing), 0.0, F64(tip)).rotate(clean))
  }

  _ = device.run(12s, clean)
  expect device.step(clean).compass is :used | :wrong_heading

  // A spell that was believed may have taught a false bias, which takes longer to go.
  expect device.run(3m, clean) < 90s
}
