// The rules that have to hold for any compass with ordinary noise, wherever it is.
import fusion { Filter, Settings, Vector }
import ./devices { Bias, Degrees, Pace, cheap_compass }
import ./fields { Place, clean, swung }
import ./rig { Noise, Rig, pose, up, yawing }

type Seconds = Int where 0 <= it <= 40

// The things that can leave a heading wrong.
data Mishap { bias: Bias, swing: Degrees, swing_time: Seconds, knock: Degrees }

fn Rig.suffer(edit self, mishap: Mishap, field: Vector) {
  @bias = yawing(mishap.bias)
  @go(20s, field)
  @go(1s * mishap.swing_time, swung(field, mishap.swing))
  @knock(mishap.knock)
}

fn check_mending(place: Place, pace: Pace, mishap: Mishap, seed: u64) {
  var noisy = Rig { period: pace.period }.with_noise(cheap_compass, seed)
  noisy.suffer(mishap, place.field)

  // Near half a turn, a degree decides which way round the heading comes back, and one way teaches
  // the wrong bias. So the perfect compass is tried from just either side of the same heading.
  var perfect_time = 0s
  for nudge in [-3, 3] {
    var perfect = Rig { ..noisy, noise: Noise {} }
    perfect.knock(mishap.knock + nudge)
    perfect_time = max(perfect_time, perfect.time_to_settle(4m, place.field, limit: 2.0))
  }

  // The limits differ because noise moves even a heading that's right.
  expect noisy.time_to_settle(4m, place.field, limit: 5.0) <= perfect_time + 30s
  expect noisy.error() <= 5.0
}

test "a noisy compass mends any wrong heading about as soon as a perfect one, and keeps it" (
  place: Place,
  pace: Pace,
  mishap: Mishap,
  seed: u64,
) {
  check_mending(place, pace, mishap, seed)
}

test "a heading that's half a turn off when the compass is believed is mended" {
  mishap = Mishap { bias: 62, swing: 100, swing_time: 12, knock: -10 }
  check_mending(:far_north, :fast, mishap, 21453537598751)
}

test "noise doesn't shut out the compass while a bias holds the heading near the tolerance" {
  var device = Rig { bias: up * 0.05 }.with_noise(cheap_compass, each(1, 2, 3))
  expect device.time_to_settle(2m, clean, limit: 15.0) == 0s
}

// Twice the tolerance or more, either way, and shorter than recovery_time.
type PlainDegrees = Int where 30 <= it <= 330
type ShortTenths = Int where 1 <= it <= 99
data Swing { degrees: PlainDegrees, tenths: ShortTenths }

fn Rig.expect_ignored(edit self, swing: Swing, field: Vector) {
  for _ in 0..100ms * swing.tenths / @period {
    expect @step_in(swung(field, swing.degrees)).compass != :used
  }
}

type Swings = List<(Swing, ShortTenths)> where it.size <= 12

fn check_swings(pace: Pace, swings: Swings, seed: u64) {
  var device = Rig { period: pace.period }.with_noise(cheap_compass, seed)
  device.go(20s, clean)

  // Noise teaches a little false bias, so the heading drifts while the compass is left out. The
  // twin has the same noise, and a field that's far too strong in place of each swing.
  var twin = copy device
  for (swing, clean_tenths) in swings {
    device.expect_ignored(swing, clean)
    twin.go(100ms * swing.tenths, clean * 3.0)
    for _ in 0..100ms * clean_tenths / pace.period {
      _ = device.step_in(clean)
      _ = twin.step_in(clean)
      expect device.error() <= max(3.0, twin.error())
    }
  }
}

test "no short swings drag the heading, however little clean field lies between them" (
  pace: Pace,
  swings: Swings,
  seed: u64,
) {
  check_swings(pace, swings, seed)
}

test "through a long row of swings, the heading drifts no further than with them left out" {
  (times, seed) = each(
    ([(98, 3), (98, 1), (96, 1), (87, 1)][..], u64(723941258016777786)),
    ([(89, 1), (88, 1), (44, 1), (83, 1), (83, 1), (69, 1)][..], u64(9999)),
  )

  swings = times.map(((tenths, clean_tenths)) => {
    (Swing { degrees: 30, tenths }, ShortTenths(clean_tenths))
  })

  check_swings(:slow, swings, seed)
}

fn check_swing_after_knock(pace: Pace, knock: Degrees, delay: Seconds, swing: Swing, seed: u64) {
  var device = Rig { period: pace.period }.with_noise(cheap_compass, seed)
  device.go(20s, clean)
  device.knock(knock)
  device.go(1s * delay, clean)

  // A swing that happens to land near the wrong heading looks just like a clean field.
  reading = device.filter.orientation().rotate(device.sensed(swung(clean, swing.degrees)))
  if reading.x.atan2(reading.y).abs().to_degrees() >= 30.0 { device.expect_ignored(swing, clean) }

  expect device.time_to_settle(2m, clean, limit: 5.0) <= 50s
}

test "no short swing drags a heading that's being mended, or keeps it from coming back" (
  pace: Pace,
  knock: Degrees,
  delay: Seconds,
  swing: Swing,
  seed: u64,
) {
  check_swing_after_knock(pace, knock, delay, swing, seed)
}

test "noise doesn't pass off a swing's reading as one of the field that's being followed" {
  check_swing_after_knock(:fast, -18, 14, Swing { degrees: 30, tenths: 90 }, 4)
}

type Percent = Int where 50 <= it <= 200
type Tip = Int where -30 <= it <= 30
data Disturbance { strength: Percent, tip: Tip, swing: Degrees }

fn check_disturbed_start(place: Place, pace: Pace, start: Disturbance, seed: u64) {
  disturbed = pose(F64(start.swing), 0.0, F64(start.tip)).rotate(place.field)
  var device = Rig { period: pace.period }.with_noise(cheap_compass, seed)
  device.go(10s, disturbed * (F64(start.strength) / 100.0))

  // The slowest is a field at the edge of the tolerances, where noise shuts out some readings.
  expect device.time_to_settle(3m, place.field, 0.5, limit: 5.0) <= 2m
}

test "whatever field a noisy compass starts in, turning in a clean one mends its heading" (
  place: Place,
  pace: Pace,
  start: Disturbance,
  seed: u64,
) {
  check_disturbed_start(place, pace, start, seed)
}

test "learning a field that was already half in use doesn't upset the heading" {
  check_disturbed_start(:far_north, :fast, Disturbance { strength: 91, tip: 1, swing: 21 }, 65535)
}

test "a slow compass learns a field though a third of its readings pass for the old one" {
  start = Disturbance { strength: 111, tip: 3, swing: -139 }
  check_disturbed_start(:far_north, :slow, start, 18446744073709551615)
}

test "a noisy field at the edge of both tolerances is learned" {
  check_disturbed_start(:far_north, :fast, Disturbance { strength: 111, tip: 10, swing: -91 }, 128)
}

// In milliradians per second.
type TurnRate = Int where 20 <= it <= 500

test "whatever the bias and what's believed of it, half a turn at any pace learns the real field" (
  place: Place,
  pace: Pace,
  bias: Bias,
  believed: Bias,
  rate: TurnRate,
  is_clockwise: Bool,
  seed: u64,
) {
  filter = Filter(Settings { initial_bias: yawing(believed) })
  rig = Rig { filter, bias: yawing(bias), period: pace.period }
  var device = rig.with_noise(cheap_compass, seed)
  device.go(3s, swung(place.field, 90) * 3.0)

  // The slower of the real turn and the one that the filter measures is at `rate`.
  drift = bias - believed
  turning = yawing(if is_clockwise { -rate - max(drift, 0) } else { rate - min(drift, 0) }).z
  device.go(15s + 3142s / rate, place.field, turning)

  // Noise could take any one reading past a tolerance, so this one has none.
  device.noise.compass = 0.0
  expect device.step_in(place.field, turning).compass is :used | :wrong_heading

  device.noise.compass = 1.0
  expect device.time_to_settle(6m, place.field, turning, limit: 5.0) <= 5m
}

// Strength and dip are judged a reading at a time, so their tolerances have to cover the noise.
type HeadingDegrees = Int where 0 <= it <= 150
type DipDegrees = Int where 10 <= it <= 30
type StrengthPercent = Int where 10 <= it <= 50
type RecoverySeconds = Int where 1 <= it <= 120

data Limits {
  heading: HeadingDegrees,
  dip: DipDegrees = 10,
  strength: StrengthPercent = 10,
  recovery: RecoverySeconds = 10,
}

fn Limits.device(self, pace: Pace, seed: u64) -> Rig {
  settings = Settings {
    heading_tolerance: F64(@heading).to_radians(),
    dip_tolerance: F64(@dip).to_radians(),
    field_tolerance: F64(@strength) / 100.0,
    recovery_time: 1s * @recovery,
  }

  Rig { filter: Filter(settings), period: pace.period }.with_noise(cheap_compass, seed)
}

test "a noisy compass learns its first field, however tight the heading tolerance" {
  var device = Limits { heading: each(0, 1, 3) }.device(each(Pace.all), 0)
  device.knock(40)
  expect device.time_to_settle(20s, each(Place.all).field, limit: 5.0) <= 5s
}

fn expect_mended(edit device: Rig, limits: Limits, place: Place, rate: F64 = 0.0) {
  deadline = device.time + 1s * limits.recovery + 1m
  var least = 180.0
  while device.time < deadline {
    if device.step_in(place.field, rate).compass == :used { least = min(least, device.error()) }
  }

  expect least <= 5.0

  // Noise can take even a mean past a tolerance of about its own size, and then the rules leave the
  // compass out for another wait.
  noise_degrees = ((device.noise.compass else 0.0) / place.field.y).to_degrees()
  if F64(limits.heading) >= noise_degrees * 1.7 {
    expect device.time_to_settle(4m, place.field, rate, limit: 5.0) == 0s
  }
}

fn check_knock(limits: Limits, place: Place, pace: Pace, knock: Degrees, seed: u64) {
  var device = limits.device(pace, seed)
  device.go(20s, place.field)
  device.knock(knock)
  expect_mended(edit device, limits, place)
}

test "with any limits, a noisy compass mends a wrong heading, and keeps it" (
  limits: Limits,
  place: Place,
  pace: Pace,
  knock: Degrees,
  seed: u64,
) {
  check_knock(limits, place, pace, knock, seed)
}

test "a tolerance that's within the noise doesn't keep the heading from coming back and staying" {
  (place, pace, limits) = each(
    // Stray readings mustn't keep starting the wait again.
    (Place.far_north, Pace.fast, Limits { heading: 0 }),
    // The readings within the tolerance are too few to hold the heading.
    (Place.temperate, Pace.slow, Limits { heading: 4, recovery: 120 }),
    // Noise adds to the overshoot.
    (Place.temperate, Pace.slow, Limits { heading: 6, recovery: 120 }),
    (Place.far_north, Pace.slow, Limits { heading: 7, recovery: 120 }),
  )

  var device = limits.device(pace, each(1, 2, 3, 4))
  device.go(20s, place.field)
  device.knock(175)
  expect device.time_to_settle(8m, place.field, limit: 5.0) <= 1s * limits.recovery + 1m
}

test "noise doesn't keep starting the wait again for a heading that's a little wrong" {
  check_knock(Limits { heading: 1, recovery: 107 }, :far_north, :slow, -6, 5)
}

test "one reading that noise takes inside a tight tolerance doesn't start a long wait again" {
  check_knock(Limits { heading: 3, recovery: 108 }, :far_north, :fast, -25, 0)
}

type TightDegrees = Int where 1 <= it <= 6
type SmallDegrees = Int where 4 <= it <= 12

test "where the tolerance and the error are both within the noise, one wait mends the heading" (
  heading: TightDegrees,
  knock: SmallDegrees,
  seed: u64,
) {
  check_knock(Limits { heading, recovery: 120 }, :far_north, :slow, knock, seed)
}

fn check_relearning(limits: Limits, place: Place, pace: Pace, swing: Degrees, seed: u64) {
  var device = limits.device(pace, seed)
  device.go(10s, swung(place.field, swing) * 3.0)
  expect_mended(edit device, limits, place, 0.5)
}

test "with any limits, a noisy compass learns the real field by turning in it" (
  limits: Limits,
  place: Place,
  pace: Pace,
  swing: Degrees,
  seed: u64,
) {
  check_relearning(limits, place, pace, swing, seed)
}

test "the real field is learned though its noise is three times the heading tolerance" {
  check_relearning(Limits { heading: 2, recovery: 7 }, :far_north, :slow, 0, 2576201107169879937)
  check_relearning(Limits { heading: 1, recovery: 119 }, :weakest, :slow, 0, 3)
}

test "with any limits, a swing that's clear of the tolerance and the noise is left out" (
  limits: Limits,
  pace: Pace,
  excess: HeadingDegrees,
  is_clockwise: Bool,
  seed: u64,
) {
  var device = limits.device(pace, seed)
  device.go(20s, clean)

  // Noise moves a reading by up to 15 degrees, and one within about 20 of north may pass for noise.
  degrees = (limits.heading + 15 + excess).clamp(35, 180) * if is_clockwise { -1 } else { 1 }
  for _ in 0..(1s * limits.recovery - 300ms) / pace.period {
    expect device.step_in(swung(clean, degrees)).compass != :used
  }
}

test "gradual swings that are clear of the noise don't add up, with a tolerance that's within it" {
  var device = Limits { heading: 4, recovery: 60 }.device(:slow, each(1, 2, 3))
  device.go(2m, clean)
  for _ in 0..2 {
    for index in -250..=250 {
      degrees = min(250 - index.abs(), 60)
      step = device.step_in(swung(clean, degrees))
      if degrees >= 35 { expect step.compass != :used }
    }

    device.go(5s, clean)
  }
}
