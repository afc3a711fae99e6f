// A field that was replaced, and when it comes back with no turn.
import fusion { Vector }
import random
import vectors { vec3 }
import ./noisy_rig { Bias, Degrees, Device, Pace, Place, each_device, swung, yawing }
import ./rig { Rig, still, up }

const clean = Place.temperate.field
const steel: Vector = vec3(-12.0, 20.0, -53.0)
const other_steel: Vector = vec3(10.0, 15.0, -35.0)

// It has had a minute in the clean field, with a turn, and has then turned beside steel for 12 s.
fn misled_device() -> Device {
  var device = each_device()
  _ = device.run(20s, clean)
  device.turn(12s, clean)
  _ = device.run(28s, clean)
  device.turn(12s, steel)
  expect device.rig.error() > 25.0
  device
}

test "the clean field comes back after a turn beside steel" {
  var device = misled_device()
  expect device.run(228s, clean) < 28s
}

test "the clean field comes back after turns in two disturbances" {
  var device = misled_device()
  device.turn(12s, other_steel)
  expect device.run(216s, clean) < 36s
}

test "a magnet that the device only stood beside isn't taken back" {
  var device = each_device()
  _ = device.run(60s, steel)
  device.turn(12s, clean)
  expect device.run(28s, clean) < 18s
  device.expect_left_out(200s, steel)
  expect device.rig.error() <= 3.0
}

test "a disturbance that was matched for less time than the clean field isn't taken back" {
  var device = misled_device()
  expect device.run(48s, clean) < 28s
  device.expect_left_out(60s, steel)
  expect device.rig.error() <= 3.0
  expect device.run(120s, clean) == 0s
}

table Source | field: Vector {
  earth      | clean
  strong     | steel
  weak       | other_steel
  magnet     | vec3(60.0, 0.0, -80.0)
  tipped     | vec3(20.0, 25.0, -37.0)
}

type Seconds = Int where 1 <= it <= 40
type Leg { source: Source, seconds: Seconds, is_turning: Bool, ends_in_jump: Bool }
type Legs = List<Leg> where it.size <= 6

// `lead` is how much longer the device has been in the Earth's field than in all the others.
type Journey { device: Device, lead: Duration = 0s }

fn Journey.spend(edit self, span: Duration, source: Source, rate: Vector) {
  @device.rate = rate
  _ = @device.run(span, source.field)
  @lead += if source == :earth { span } else { -span }
}

// A disturbance is cut short before it takes the lead.
fn Journey.travel(edit self, legs: Legs) {
  for leg in legs {
    span = 1s * leg.seconds
    rate = if leg.is_turning { up * 0.3 } else { still }
    @spend(if leg.source == :earth { span } else { span.clamp(0s, @lead - 1s) }, leg.source, rate)
    if leg.ends_in_jump {
      @device.rig.time += 1h
      expect @device.rig.step() fails :time_jump
    }
  }
}

// In milliradians per second.
type TurnRate = Int where 300 <= it <= 2000

test "after a quarter turn in the Earth's field, no shorter disturbances call for another" (
  start: Source,
  start_seconds: Seconds,
  before: Legs,
  rate: TurnRate,
  after: Legs,
  bias: Bias,
  is_noisy: Bool,
  seed: u64,
) {
  rig = Rig { period: 50ms, bias: yawing(bias / 4) }
  size = if is_noisy { 1.0 } else { 0.0 }
  var journey = Journey { device: Device { rig, rng: random.new(seed), size } }
  journey.spend(1s * start_seconds, start, still)
  journey.spend(1s * start_seconds + 2s, :earth, still)
  journey.travel(before)
  journey.spend(2s, :earth, still)
  journey.spend(2000s / rate, :earth, yawing(rate))
  journey.travel(after)

  // It takes recovery_time, and up to a second to tell the last disturbance's end from a blip.
  journey.spend(11500ms, :earth, still)
  journey.device.size = 0.0
  expect journey.device.step(clean).compass is :used | :wrong_heading
  expect journey.device.run(3m, clean) < 2m
}

type Percent = Int where 112 <= it <= 200
type ShortTurn = Int where -70 <= it <= 70

// The nearest magnets are so like the clean field that noise passes a third of its readings off.
test "no magnet is taken back without a quarter turn in it, whatever else happened beside it" (
  pace: Pace,
  strength: Percent,
  turn: ShortTurn,
  swing: Degrees,
  bias: Bias,
  seed: u64,
) {
  magnet = clean * (F64(strength) / 100.0)
  rig = Rig { period: pace.period, bias: yawing(bias) }
  var device = Device { rig, rng: random.new(seed) }
  _ = device.run(30s, magnet)
  device.rate = up * F64(turn).to_radians() / 5.0
  _ = device.run(5s, magnet)
  device.rate = still
  _ = device.run(60s, swung(magnet, if swing.abs() >= 35 { swing } else { 0 }))
  device.turn(40s, clean)

  device.size = 0.0
  device.expect_left_out(100s, magnet)
}
