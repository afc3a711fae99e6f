// A field that's clean but for a blip now and then, as from a relay or a glitch in the compass.
import fusion { Vector }
import ./devices { Degrees, Pace }
import ./fields { earth, swung }
import ./rig { Rig, pose, still, up }

// Runs in the Earth's field for `span`, with one reading of `blip` after each `interval`.
fn run_with_blips(edit rig: Rig, span: Duration, interval: Duration, blip: Vector, rate: Vector) {
  end = rig.time + span
  while rig.time < end {
    rig.field = earth
    _ = rig.run(interval, rate)
    rig.field = blip
    _ = rig.step(rate)
  }
}

fn rig_after_swing(degrees: Int, span: Duration, pace: Pace) -> Rig {
  var rig = Rig { field: earth, period: pace.period }
  _ = rig.run(20s)
  rig.field = swung(earth, degrees)
  _ = rig.run(span)
  rig
}

fn rig_started_by_magnet(pace: Pace) -> Rig {
  var rig = Rig { field: swung(earth, 90) * 4.0, period: pace.period }
  _ = rig.run(10s)
  rig
}

test "a blip every 8 s doesn't keep the heading where a long swing left it" {
  var rig = rig_after_swing(90, 13s, :fast)
  run_with_blips(edit rig, 2m, 8s, swung(earth, -90), still)
  expect rig.error() < 1.0
}

test "a blip every 8 s doesn't keep the real field from being learned" {
  var rig = rig_started_by_magnet(:fast)
  run_with_blips(edit rig, 2m, 8s, earth * 1.5, up * 0.5)
  expect rig.error() < 1.0
}

type Tenths = Int where 5 <= it <= 150
type Percent = Int where 10 <= it <= 300
type SwingDegrees = Int where 60 <= it <= 120
type BlipDegrees = Int where 40 <= it <= 120

// The blips point away from the swing, or they could pass for more of it, or for the wrong heading.
test "whatever a swing has left behind, blips at any interval don't keep the heading wrong" (
  pace: Pace,
  swing: SwingDegrees,
  swing_time: Tenths,
  blip: BlipDegrees,
  interval: Tenths,
) {
  var rig = rig_after_swing(swing, 100ms * swing_time, pace)
  rig.truth = pose(30.0, 0.0, 0.0)
  run_with_blips(edit rig, 2m, 100ms * interval, swung(earth, -blip), still)
  expect rig.error() < 1.0
}

// A field that never holds for over a second isn't steady.
type SteadyTenths = Int where 11 <= it <= 150

test "no blips keep the real field from being learned, if it's steady between them" (
  pace: Pace,
  swing: Degrees,
  tip: Degrees,
  strength: Percent,
  interval: SteadyTenths,
) {
  var rig = rig_started_by_magnet(pace)
  blip = pose(F64(swing), 0.0, F64(tip)).rotate(earth) * (F64(strength) / 100.0)
  run_with_blips(edit rig, 15s, 100ms * interval, blip, up * 0.5)
  rig.field = earth
  expect rig.step().compass == :used
}
