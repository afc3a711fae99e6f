// Where the rule about short swings stops. The device is still and level, with a perfect compass.
import fusion { CompassUse, Filter, Settings }
import math { pi }
import ./devices { Pace }
import ./fields { earth, swung }
import ./rig { Rig, pose, still, up }

type ToleranceDegrees = Int where 1 <= it <= 60
type PeakDegrees = Int where -180 <= it <= 180
type Seconds = Int where 1 <= it <= 9

// Takes the field smoothly to `peak` degrees and back, and returns the furthest that it drags the
// heading.
fn swing_gradually(tolerance: Int, peak: Int, span: Duration, pace: Pace) -> F64 {
  filter = Filter(Settings { heading_tolerance: F64(tolerance).to_radians() })
  var rig = Rig { filter, field: earth, period: pace.period }, worst = 0.0
  _ = rig.run(20s)
  count = span / rig.period
  for index in 1..=count {
    degrees = F64(peak) * (pi * F64(index) / F64(count)).sin().powi(2)
    field = pose(degrees, 0.0, 0.0).rotate(earth)
    seen = rig.filter.orientation().rotate(field)
    rig.field = field
    step = rig.step()

    // The margin is for what the heading drifts in one step.
    if seen.x.atan2(seen.y).abs().to_degrees() > F64(tolerance) + 0.1 {
      expect step.compass == :wrong_heading
    }

    worst = max(worst, rig.error())
  }

  expect rig.run(3m).compass == :used and rig.error() < 0.01
  worst
}

test "a gradual swing is left out wherever it's past the tolerance, and its drag is then mended" (
  tolerance: ToleranceDegrees,
  peak: PeakDegrees,
  seconds: Seconds,
  pace: Pace,
) {
  _ = swing_gradually(tolerance, peak, 1s * seconds, pace)
}

test "a swing that rises to 40 degrees and back in 8 s drags the heading less than 3" {
  expect swing_gradually(15, 40, 8s, :fast) < 3.0
}

test "a swing in the first heading_time is averaged in, and is then mended" {
  var rig = Rig { field: earth }
  _ = rig.run(2s)
  rig.field = swung(earth, 40)
  expect rig.run(4s).compass == :used
  expect rig.error().is_near(32.0, 0.1) and rig.filter.bias() == still
  rig.field = earth
  expect rig.run(9990ms).compass == :wrong_heading
  expect rig.run(15s).compass == :used and rig.error() < 3.0
}

test "the first heading_time starts again after a jump in time" {
  var rig = Rig { field: earth }
  _ = rig.run(20s)
  rig.time += 1m
  expect rig.step() fails :time_jump
  (clean_time, expected) = each((4990ms, CompassUse.used), (5010ms, CompassUse.wrong_heading))
  _ = rig.run(clean_time)
  rig.field = swung(earth, 40)
  expect rig.step().compass == expected
}

test "a swing's time counts from the compass's last reading, but by a second at most" {
  var rig = Rig { field: earth }
  _ = rig.run(20s)
  rig.field = none
  _ = rig.run(1m)
  rig.field = swung(earth, 40)
  expect rig.run(9s).compass == :wrong_heading and rig.error() < 1e-6
  expect rig.step().compass == :used
}

test "swings that go past half a turn and come back the same way don't add up" {
  var rig = Rig { filter: Filter(Settings { recovery_time: 30s }), field: earth, period: 50ms }
  _ = rig.run(20s)
  for _ in 0..3 {
    for index in -200..=200 {
      degrees = 200 - index.abs()
      rig.field = swung(earth, degrees)
      step = rig.step()
      if degrees >= 25 { expect step.compass == :wrong_heading }
    }

    _ = rig.run(1s)
  }
}

test "with a long max_gap, one reading after a silence stands for all of it" {
  var rig = Rig { filter: Filter(Settings { max_gap: 1m }), field: earth }
  _ = rig.run(20s)
  rig.field = none
  _ = rig.run(30s)
  rig.field = swung(earth, 40)
  expect rig.step().compass == :used and rig.error().is_near(34.0, 0.5)
}

test "a compass that's read too seldom for the drift never learns a field" {
  var rig = Rig { bias: up * 0.05 }
  for _ in 0..30 {
    rig.field = none
    _ = rig.run(9990ms)
    rig.field = earth
    expect rig.step().alignment == :tilt
  }
}
