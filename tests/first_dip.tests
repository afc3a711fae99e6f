// The first field's dip, which is wrong if the device was being pushed when it was learned.
import fusion { Field, Filter, Settings, Vector }
import vectors { vec3 }
import ./devices { Bias, Degrees, Pace, cheap_compass, each_device }
import ./fields { Place, clean, swung, tipped }
import ./rig { Rig, pose, still, up, yawing }

fn Rig.pull_away(edit self, span: Duration, push: Vector, field: Vector = clean) {
  @push = push
  @go(span, field)
  @push = still
}

test "a push at the start doesn't shut the clean field out" {
  var device = each_device()
  device.bias = up * 0.01
  (north, span) = each((2.0, 1500ms), (-4.0, 8s))
  device.pull_away(span, vec3(0.0, north, 0.0))
  expect span + device.time_to_settle(300s - span, clean) < 90s
}

test "a field with another dip is left out once the first has been matched for a minute" {
  var device = each_device()
  expect device.time_to_settle(60s, clean) < 10s
  device.expect_left_out(120s, tipped)
  expect device.error() <= 3.0
  expect device.time_to_settle(120s, clean) == 0s
}

test "the clean field takes the dip back from one that came early" {
  var device = each_device()
  device.go(5s, clean)
  device.go(60s, tipped)
  expect device.time_to_settle(235s, clean) < 35s
}

test "the first dip is provisional until it has been matched for 20 s in all, or has had a turn" {
  (first, second, turn, is_replaced) = each(
    (10s, 9500ms, 0s, true),
    (10s, 10500ms, 0s, false),
    (1s, 0s, 4500ms, true),
    (0s, 0s, 5700ms, false),
  )

  var device = each_device()
  device.go(first, clean)
  device.go(turn, clean, 0.3)
  device.expect_left_out(30s, clean * 2.0)
  device.go(second, clean)
  device.noise.compass = 0.0
  device.expect_left_out(9900ms, tipped)
  device.go(1500ms, tipped)
  expect (device.step_in(tipped).compass == :used) == is_replaced
}

test "a dip that was taken with no turn is confirmed by one, even if that began in its wait" {
  var device = each_device()
  device.go(5s, tipped)
  device.go(each(7s, 1m), clean)
  device.go(6s, clean, 0.3)
  device.expect_left_out(2m, tipped)
}

test "only the dip is provisional, and replacing it leaves the expected strength as it was" {
  var device = Rig {}
  device.go(5s, clean)
  device.expect_left_out(1m, each(clean, tipped) * 1.15)
  device.go(1s, clean)
  device.go(12s, tipped * 1.08)
  expect device.step_in(tipped * 0.92).compass == :used
}

test "the dip of a field that was given isn't provisional" {
  local_field = Field { strength: clean.length(), dip: (66.0).to_radians() }
  var device = each_device()
  device.filter = Filter(Settings { local_field })
  device.expect_left_out(1m, tipped)
  expect device.time_to_settle(10s, clean) < 1s
}

// In tenths of a meter per second squared, up to the most that passes for gravity.
type Push = Int where 0 <= it <= 44
type Tenths = Int where 1 <= it <= 120

test "whatever push a device starts with, its heading is found with no turn" (
  place: Place,
  pace: Pace,
  push: Push,
  way: Degrees,
  tenths: Tenths,
  bias: Bias,
  is_noisy: Bool,
  seed: u64,
) {
  rig = Rig { period: pace.period, bias: yawing(bias / 5) }
  var device = rig.with_noise(cheap_compass, if is_noisy { seed } else { none })
  device.pull_away(100ms * tenths, swung(vec3(0.0, F64(push) / 10.0, 0.0), way), place.field)
  expect device.time_to_settle(5m, place.field, limit: 5.0) < 3m
}

type Tip = Int where 12 <= it <= 60
type Seconds = Int where 1 <= it <= 60
type Spells = List<(Tip, Degrees, Seconds)> where it.size <= 4

test "whatever dips a parked device is given before its first is sure, the clean one comes back" (
  first: Tenths,
  spells: Spells,
) {
  var device = Rig { period: 50ms }
  device.go(1s + 100ms * first, clean)
  for (tip, swing, seconds) in spells {
    device.go(1s * seconds, pose(F64(swing), 0.0, F64(tip)).rotate(clean))
  }

  device.go(12s, clean)
  expect device.step_in(clean).compass is :used | :wrong_heading

  // A spell that was believed may have taught a false bias, which takes longer to go.
  expect device.time_to_settle(3m, clean) < 90s
}
