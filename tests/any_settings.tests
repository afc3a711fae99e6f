// The rules about disturbances, swings and recovery, at their edges, for limits that a user sets.
// The compass here is perfect.
import fusion { CompassUse, Filter, Sample, Settings, Vector }
import vectors { vec3 }
import ./devices { Bias, Pace }
import ./fields { earth, swung }
import ./rig { Rig, is_near, pose, still, up, yawing }

type HeadingDegrees = Int where 0 <= it <= 170
type DipDegrees = Int where 1 <= it <= 30
type Percent = Int where 1 <= it <= 90
type Tenths = Int where 2 <= it <= 3000

data Limits { heading: HeadingDegrees, dip: DipDegrees, strength: Percent, recovery: Tenths }

fn Limits.recovery_time(self) -> Duration { 100ms * @recovery }

// A rig whose heading has only just settled, after a second of learning and then heading_time.
fn Limits.settled_rig(self, pace: Pace) -> Rig {
  settings = Settings {
    // The extra keeps a whole number of degrees clear of the edge, where rounding would decide.
    heading_tolerance: (F64(@heading) + 0.01).to_radians(),
    dip_tolerance: F64(@dip).to_radians(),
    field_tolerance: F64(@strength) / 100.0,
    recovery_time: @recovery_time(),
  }

  var rig = Rig { filter: Filter(settings), field: earth, period: pace.period }
  _ = rig.run(6s)
  rig
}

// The same, once its first dip is no longer provisional.
fn Limits.sure_rig(self, pace: Pace) -> Rig {
  var rig = @settled_rig(pace)
  _ = rig.run(15s)
  rig
}

table Way | sign: Int {
  more    | 1
  less    | -1
}

type Aspect = strength | dip

// The Earth's field, off in one aspect by this many tolerances.
fn Limits.field_off_by(self, tolerances: F64, aspect: Aspect, way: Way) -> Vector {
  amount = tolerances * F64(way.sign)
  match aspect {
    :strength => earth * (1.0 + amount * F64(@strength) / 100.0)
    :dip => pose(0.0, 0.0, amount * F64(@dip)).rotate(earth)
  }
}

fn Aspect.reason(self) -> CompassUse {
  if self == :strength { :wrong_strength } else { :wrong_dip }
}

// From a degree past the heading tolerance, up to half a turn.
data Offset { way: Way, excess: HeadingDegrees }

fn Offset.degrees(self, limits: Limits) -> Int {
  @way.sign * min(limits.heading + 1 + @excess, 180)
}

test "a field is used up to the edge of each tolerance that's set, and no further" (
  limits: Limits,
  aspect: Aspect,
  way: Way,
) {
  var rig = limits.settled_rig(:slow)
  rig.field = swung(limits.field_off_by(0.99, aspect, way), way.sign * limits.heading)
  expect rig.step().compass == :used
  rig.field = limits.field_off_by(1.01, aspect, way)
  expect rig.step().compass == aspect.reason()
}

test "a wrong heading waits for just the recovery_time that's set, and is then mended" (
  limits: Limits,
  pace: Pace,
  knock: Offset,
) {
  var rig = limits.settled_rig(pace)
  rig.truth = pose(F64(knock.degrees(limits)), 0.0, 0.0)
  for _ in 1..limits.recovery_time() / rig.period { expect rig.step().compass == :wrong_heading }
  expect rig.step().compass == :used
  expect rig.run(3m).compass == :used
  expect rig.error() < 0.1
}

test "a mended heading stays mended, with a tight tolerance and a long recovery_time" {
  limits = Limits { heading: each(0..=7), dip: 10, strength: 10, recovery: each(294, 3000) }
  var rig = limits.settled_rig(:slow)
  rig.truth = pose(each(30.0, 180.0), 0.0, 0.0)
  _ = rig.run(limits.recovery_time())
  for _ in 0..3000 { expect rig.step().compass == :used }
  expect rig.error() < 0.1

  // By then the compass is no longer followed wherever it goes.
  rig.field = swung(earth, limits.heading + 1)
  expect rig.step().compass == :wrong_heading
}

test "a new field waits for just the recovery_time that's set, and then sets the heading" (
  limits: Limits,
  pace: Pace,
  aspect: Aspect,
  offset: Offset,
) {
  var rig = limits.settled_rig(pace)
  rig.field = swung(limits.field_off_by(1.05, aspect, offset.way), offset.degrees(limits))
  rate = up * ((91.0).to_radians() / limits.recovery_time().float_seconds())
  for _ in 0..limits.recovery_time() / rig.period {
    expect rig.step(rate).compass == aspect.reason()
  }

  expect rig.step(rate).compass == :used
  expect rig.error().is_near(F64(offset.degrees(limits).abs()), 1e-6)
}

test "a new field is never learned with less than a quarter turn, however the gyroscope drifts" (
  limits: Limits,
  aspect: Aspect,
  way: Way,
  bias: Bias,
) {
  var rig = limits.sure_rig(:slow)
  rig.bias = yawing(bias)
  rig.field = limits.field_off_by(1.05, aspect, way)
  _ = rig.step()
  _ = rig.run(1s, up * (89.0).to_radians())
  expect rig.run(limits.recovery_time() * 2).compass == aspect.reason()
}

test "a field that goes round with the device on the level is never learned" (
  limits: Limits,
  aspect: Aspect,
  way: Way,
  rate: i16,
) {
  var rig = limits.sure_rig(:slow)
  compass = limits.field_off_by(1.05, aspect, way)
  for _ in 0..limits.recovery_time() * 2 / rig.period {
    sample = rig.next_sample(yawing(rate))
    expect rig.filter.update(Sample { ..sample, compass }).compass == aspect.reason()
  }
}

// A swing may take the strength or the dip out of tolerance too. It ends `early` samples sooner
// than the longest that has to be left out.
data Swing { offset: Offset, aspect: Aspect?, early: u8, is_tumbling: Bool }
type Swings = List<Swing> where it.size <= 6

fn expect_ignored(edit rig: Rig, swing: Swing, limits: Limits) {
  field = swing.aspect.map(aspect => limits.field_off_by(1.05, aspect, swing.offset.way)) else earth
  rig.field = swung(field, swing.offset.degrees(limits))
  rate = if swing.is_tumbling { vec3(0.9, -0.4, 1.1) } else { still }
  for _ in 0..max(limits.recovery_time() / rig.period - 1 - swing.early, 1) {
    expect rig.step(rate).compass == (swing.aspect?.reason() else :wrong_heading)
  }

  rig.field = earth
}

fn check_swings(limits: Limits, pace: Pace, swings: [Swing]) {
  var rig = limits.settled_rig(pace)
  for swing in swings {
    expect_ignored(edit rig, swing, limits)
    expect rig.run(5s).compass == :used
    expect rig.error() < 1e-6
  }
}

test "no swing that's past the tolerance and short of recovery_time drags the heading" (
  limits: Limits,
  pace: Pace,
  swings: Swings,
) {
  check_swings(limits, pace, swings)
}

test "a small swing whose mean lingers past recovery_time doesn't let the next one in" {
  swing = Swing {
    offset: Offset { way: :more, excess: 0 },
    aspect: none,
    early: 0,
    is_tumbling: false,
  }

  check_swings(Limits { heading: 0, dip: 1, strength: 1, recovery: 2 }, :fast, [swing, swing])
  check_swings(Limits { heading: 0, dip: 1, strength: 1, recovery: 85 }, :slow, [swing, swing])
}

test "one clean reading ends a swing of the north alone, if it's of 6 degrees or more" (
  limits: Limits,
  pace: Pace,
  swings: Swings,
) {
  var rig = limits.settled_rig(pace)
  for swing in swings {
    offset = Offset { ..swing.offset, excess: max(swing.offset.excess, 5 - limits.heading) }
    expect_ignored(edit rig, Swing { ..swing, offset, aspect: none }, limits)
    expect rig.step().compass == :used
    expect rig.error() < 1e-6
  }
}

test "with any limits, any bias is learned within one recovery_time and a few minutes" (
  limits: Limits,
  pace: Pace,
  bias: Bias,
) {
  var rig = limits.settled_rig(pace)
  rig.bias = yawing(bias)
  expect rig.run(limits.recovery_time() + 5m).compass == :used
  expect is_near(rig.filter.bias(), rig.bias, 1e-4)
  expect rig.error() < 0.1
}
