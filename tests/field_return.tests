// A field that was replaced, and when it comes back with no turn.
import fusion { Vector }
import vectors { vec3 }
import ./devices { Bias, Degrees, Pace, cheap_compass, each_device }
import ./fields { clean, magnet, steel, swung, tipped }
import ./rig { Noise, Rig, yawing }

// It's 20% weaker than the clean field.
const weak_steel: Vector = vec3(10.0, 15.0, -35.0)

// It has had a minute in the clean field, with a turn, and has then turned beside steel for 12 s.
fn misled_device() -> Rig {
  var device = each_device()
  device.go(20s, clean)
  device.go(12s, clean, 0.3)
  device.go(28s, clean)
  device.go(12s, steel, 0.3)
  expect device.error() > 25.0
  device
}

// The sample that's rejected draws no noise.
fn Rig.skip_an_hour(edit self) {
  @time += 1h
  noise = replace(edit @noise, Noise {})
  expect @step() fails :time_jump
  @noise = noise
}

test "the clean field comes back after a turn beside steel" {
  var device = misled_device()
  expect device.time_to_settle(228s, clean) < 28s
}

test "the clean field comes back after turns in two disturbances" {
  var device = misled_device()
  device.go(12s, weak_steel, 0.3)
  expect device.time_to_settle(216s, clean) < 36s
}

test "a magnet that the device only stood beside isn't taken back" {
  var device = each_device()
  device.go(60s, steel)
  device.go(12s, clean, 0.3)
  expect device.time_to_settle(28s, clean) < 18s
  device.expect_left_out(200s, steel)
  expect device.error() <= 3.0
}

test "a disturbance that was matched for less time than the clean field isn't taken back" {
  var device = misled_device()
  expect device.time_to_settle(48s, clean) < 28s
  device.expect_left_out(60s, steel)
  expect device.error() <= 3.0
  expect device.time_to_settle(120s, clean) == 0s
}

test "the clean field outlives a jump in time, and then waits for just recovery_time" {
  var device = misled_device()
  device.skip_an_hour()
  device.go(5s, clean)

  // A stray reading that passes for the steel's field sets the heading, but isn't a swing.
  expect device.step_in(clean * 1.1).compass == :used
  device.go(4900ms, clean)
  device.noise.compass = 0.0
  expect device.step_in(clean).compass == :wrong_strength
  device.go(200ms, clean)
  expect device.step_in(clean).compass == :used
}

test "a field that was matched for less time comes back once it has been matched for more" {
  var device = misled_device()
  device.go(108s, steel)
  device.noise.compass = 0.0
  device.expect_left_out(55s, clean)
  expect device.time_to_settle(1m, clean) < 10s
}

test "a field that comes back by a turn keeps its time, and the one it replaces is remembered" {
  var device = misled_device()
  device.go(12s, clean, 0.3)
  device.noise.compass = 0.0
  device.expect_left_out(55s, steel)
  device.go(10s, steel)
  expect device.step_in(steel).compass == :used
}

test "the time in a field counts from before its quarter turn, even if it was replaced then" {
  var device = each_device()
  device.go(100s, clean)
  device.go(30s, steel, 0.3)
  device.go(12s, clean, 0.3)
  device.noise.compass = 0.0
  device.expect_left_out(60s, steel)
}

test "a field that the device never turned in still needs its turn" {
  var device = each_device()
  device.go(60s, clean)
  device.go(12s, steel, 0.3)
  device.noise.compass = 0.0
  device.expect_left_out(2m, clean)
}

test "a disturbance doesn't undo a quarter turn that was made before the field's wait was up" {
  var device = each_device()
  device.go(5s, steel)
  device.go(7s, clean, 0.3)
  device.go(2s, weak_steel)
  expect device.time_to_settle(1m, clean) < 12s
}

test "runs that blur two fields together don't move the clean field's time to a disturbance" {
  var device = each_device()
  device.go(30s, weak_steel)
  device.go(40s, clean)
  for factor in [1.08, 1.16] {
    device.go(1s, weak_steel)
    device.go(2s, clean * factor)
  }

  device.go(1s, weak_steel)
  device.go(7s, clean, 0.3)
  device.go(1s, weak_steel)
  expect device.time_to_settle(1m, clean) < 12s
}

table Source | field: Vector {
  clean      | clean
  steel      | steel
  weak_steel | weak_steel
  magnet     | magnet
  tipped     | tipped
}

type Seconds = Int where 1 <= it <= 40
type Leg { source: Source, seconds: Seconds, is_turning: Bool, ends_in_jump: Bool }
type Legs = List<Leg> where it.size <= 6

// `lead` is how much longer the device has been in the Earth's field than in all the others.
type Journey { device: Rig, lead: Duration = 0s }

fn Journey.spend(edit self, span: Duration, source: Source, rate: F64 = 0.0) {
  @device.go(span, source.field, rate)
  @lead += if source == :clean { span } else { -span }
}

// A disturbance is cut short before it takes the lead.
fn Journey.travel(edit self, legs: Legs) {
  for leg in legs {
    span = 1s * leg.seconds
    rate = if leg.is_turning { 0.3 } else { 0.0 }
    @spend(if leg.source == :clean { span } else { span.clamp(0s, @lead - 1s) }, leg.source, rate)
    if leg.ends_in_jump { @device.skip_an_hour() }
  }
}

// In milliradians per second.
type TurnRate = Int where 300 <= it <= 2000

test "after a quarter turn in the Earth's field, no shorter disturbances call for another" (
  start: Source,
  start_seconds: Seconds,
  before: Legs,
  rate: TurnRate,
  after: Legs,
  bias: Bias?,
  is_noisy: Bool,
  seed: u64,
) {
  rig = Rig { period: 50ms, bias: yawing((bias else 0) / 4) }
  var journey = Journey {
    device: rig.with_noise(cheap_compass, if is_noisy { seed } else { none }),
  }

  journey.spend(1s * start_seconds, start)
  journey.spend(1s * start_seconds + 2s, :clean)
  journey.travel(before)
  journey.spend(2s, :clean)

  // A new field's turn has to show in the gyroscope, so it has to make up for any drift there.
  journey.spend((if bias is none { 2000s } else { 3600s }) / rate, :clean, F64(rate) / 1000.0)
  journey.travel(after)

  // It takes recovery_time, and up to a second to tell the last disturbance's end from a blip.
  journey.spend(11500ms, :clean)
  journey.device.noise.compass = 0.0
  expect journey.device.step_in(clean).compass is :used | :wrong_heading
  expect journey.device.time_to_settle(3m, clean) < 2m
}

type Percent = Int where 112 <= it <= 200
type ShortTurn = Int where -70 <= it <= 70

// The nearest magnets are so like the clean field that noise passes a third of its readings off.
fn check_magnet(
  pace: Pace,
  strength: Percent,
  turn: ShortTurn,
  swing: Degrees,
  bias: Bias,
  seed: u64,
) {
  stronger = clean * (F64(strength) / 100.0)
  rig = Rig { period: pace.period, bias: yawing(bias) }

  // Noise in the first second could leave the clean field within tolerance of what's learned.
  var device = rig.with_noise(Noise { compass: 0.0 }, seed)
  device.go(2s, stronger)
  device.noise.compass = 1.0
  device.go(30s, stronger)
  device.go(5s, stronger, F64(turn).to_radians() / 5.0)
  device.go(60s, swung(stronger, if swing.abs() >= 35 { swing } else { 0 }))

  // Where noise blurs the two fields, it takes a second or two to tell that one has ended. That
  // much of a turn could finish one that was begun beside the magnet.
  if strength < 120 and turn.abs() > 30 { device.go(5s, clean) }
  device.go(40s, clean, 0.3)

  // That many strays can keep a slow compass from learning the clean field in time.
  device.noise.compass = 0.0
  device.go(12s, clean, 0.3)
  device.expect_left_out(100s, stronger)
}

test "no magnet is taken back without a quarter turn in it, whatever else happened beside it" (
  pace: Pace,
  strength: Percent,
  turn: ShortTurn,
  swing: Degrees,
  bias: Bias,
  seed: u64,
) {
  check_magnet(pace, strength, turn, swing, bias, seed)
}

test "a turn in the clean field isn't credited to a magnet that many of its readings pass for" {
  check_magnet(:slow, 112, 0, 0, 0, 10)
  check_magnet(:slow, 112, 64, 0, 0, 33088)
}

type Tenths = Int where 1 <= it <= 10
type Phase = Int where 0 <= it <= 99

// A blip of the steel's own field would look clean to the filter, and start the wait again.
test "no blips of another field start the wait for the clean one again" (
  tenths: Tenths,
  phase: Phase,
  source: Source,
  swing: Degrees,
) {
  var device = Rig { period: 50ms }
  device.go(60s, clean, 0.3)
  device.go(12s, steel, 0.3)
  blip = swung(if source == :steel { clean * 3.0 } else { source.field }, swing)
  var clean_time = 0s, at = 10 * tenths * phase

  // A blip that comes before the clean field has held for a second can delay the start of its wait.
  while clean_time < 12500ms {
    is_blip = at % (1000 * tenths) >= 900 * tenths
    _ = device.step_in(if is_blip { blip } else { clean })
    if not is_blip { clean_time += 50ms }
    at += 50
  }

  expect device.step_in(clean).compass is :used | :wrong_heading
}
