// The rules that have to hold whatever the filter is fed.
import fusion { Filter, Rate, Sample, Settings, Span, Strength, Tolerance, Vector }
import vectors { vec3 }
import ./devices { usual_noise }
import ./fields { earth }
import ./rig { Noise, Rig, g, is_near, pose, up }

// An arbitrary vector is seldom near a reference, so most of these are.
type Reading = any_vector(F64, F64, F64) | extreme(Bool, Bool, Bool) | usual | turned(i16, i8)
type Wait = usual | longest | micros(i32) | any_span(Duration)
type Event { wait: Wait, gyroscope: Reading, accelerometer: Reading, compass: Reading? }

fn Reading.around(self, usual: Vector) -> Vector {
  match self {
    :any_vector(x, y, z) => vec3(x, y, z)
    :extreme(x, y, z) => vec3(extreme(x), extreme(y), extreme(z))
    :usual => usual
    :turned(yaw, roll) => pose(F64(yaw), 0.0, F64(roll) * 2.0).rotate(usual)
  }
}

fn extreme(is_huge: Bool) -> F64 {
  if is_huge { 1e9 } else { -5e-324 }
}

fn Event.sample(self, after: Duration, settings: Settings) -> Sample {
  wait = match @wait {
    :usual => min(400ms, settings.max_gap)
    :longest => settings.max_gap
    :micros(count) => 1us * count
    :any_span(span) => span
  }

  Sample {
    time: after + wait,
    gyroscope: @gyroscope.around(vec3(0.01, 0.02, 0.0)),
    accelerometer: @accelerometer.around(up * settings.gravity),
    compass: @compass.map(reading => reading.around(earth)),
  }
}

fn check_rules(settings: Settings, events: [Event]) {
  var filter = Filter(settings), time = 0s
  for index, event in events {
    sample = event.sample(time, settings)
    time = sample.time
    before = (filter.orientation(), filter.bias())
    step = filter.update(sample) catch _ {
      expect (filter.orientation(), filter.bias()) == before
      continue
    }

    expect filter.accepted + filter.rejected == index + 1
    expect step.linear_acceleration.is_finite()
    expect filter.bias().is_finite() and filter.bias().max_abs_component() <= settings.max_bias

    // The proof allows for the worst rounding, so this limit is tighter.
    expect is_near(step.orientation.rotate(filter.up()), up, 1e-14)
  }
}

test "no input breaks the rules" (events: List<Event>) { check_rules(Settings {}, events) }

test "no settings break the rules" (settings: Settings, events: List<Event>) {
  check_rules(settings, events)
}

test "the extremes of the settings don't break the rules" {
  max_gap: Span = each(1us, 24h)
  time: Span = each(1us, 24h)
  gravity: Strength = each(1e-9, 1e9)
  gravity_tolerance: Tolerance = each(0.0, 0.99)
  max_bias: Rate = each(0.0, 1e9)
  settings = Settings {
    max_gap,
    gravity,
    gravity_tolerance,
    tilt_time: time,
    heading_time: time,
    bias_time: each(1us, 24h),
    max_bias,
    initial_bias: vec3(-max_bias, -max_bias, -max_bias),
  }

  calm = Event { wait: :longest, gyroscope: :usual, accelerometer: :usual, compass: :usual }
  wild = Event { ..calm, gyroscope: :extreme(true, true, true) }
  check_rules(settings, [calm, calm, calm, calm, wild, wild, calm, wild, calm])
}

test "the extremes of the settings don't break the rules at rest" (events: List<Event>) {
  gravity: Strength = each(1e-9, 1e9)
  settings = Settings {
    max_gap: each(1s, 24h),
    gravity,
    gravity_tolerance: 0.99,
    tilt_time: each(1us, 24h),
    max_bias: 1e9,
    rest_time: 3s,
    rest_gyroscope_noise: 1e9,
    rest_accelerometer_noise: 0.99,
  }

  calm = Event { wait: :longest, gyroscope: :usual, accelerometer: :usual, compass: :usual }
  wild = Event { ..calm, gyroscope: :extreme(true, false, true) }
  for parked in [calm, wild] { check_rules(settings, List.filled(6, parked) + events) }
}

test "good readings bring the filter back from any history" (events: List<Event>) {
  settings = each(Settings {}, Settings { gyroscope_range: 4.0 })
  var rig = Rig { filter: Filter(settings), field: earth, period: 250ms }
  for event in events {
    sample = event.sample(rig.time, settings)

    // The rig's clock has to be able to run on.
    rig.time = sample.time.clamp(-100_000_000h, 100_000_000h)
    _ = rig.filter.update(sample) catch _ { continue }
  }

  for _ in 0..5 {
    _ = rig.step() catch _ { continue }
  }

  step = rig.run(5m, vec3(0.0, 0.0, 0.2))
  expect step.gravity == :used and step.compass == :used
  expect rig.error() < 0.1
}

test "a noisy, biased device is followed as it's waved, shaken and taken past magnets" {
  var rig = Rig { truth: pose(70.0, 10.0, -20.0), bias: vec3(0.02, -0.03, 0.015) }
  rig = rig.with_noise(Noise { ..usual_noise, compass: 0.6 }, each(1, 2, 3))
  for index in 0..30_000 {
    t = F64(index) / 100.0
    is_shaken = index % 3000 >= 2700
    rig.push = vec3((9.0 * t).sin(), (11.0 * t).cos(), (7.0 * t).sin())
      * if is_shaken { g } else { 0.3 }
    rig.field = if index % 4000 >= 3300 { earth + vec3(25.0, 0.0, 10.0) } else { earth }
    _ = rig.step(vec3((0.7 * t).sin(), (0.31 * t).cos(), (0.13 * t).sin()) * 0.6)

    // A shake passes through gravity's strength while it points elsewhere, and the spec's rule lets
    // those readings in.
    if t >= 120.0 {
      expect rig.error() < if is_shaken { 10.0 } else { 5.0 }
    }
  }

  expect is_near(rig.filter.bias(), rig.bias, 0.004)
}
