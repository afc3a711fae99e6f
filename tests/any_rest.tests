// The rules of rest and saturation that have to hold on any journey.
import fusion { Filter, Rotation, Sample, Settings }
import vectors { vec3 }
import ./devices { Bias, Degrees, Pace, new_robot, usual_noise }
import ./fields { clean, magnet, swung }
import ./rig { Rig, pose, still, up }

// Half of these park, so that most journeys have rests in them.
type Leg { action: Action?, tenths: Int where 1 <= it <= 80, compass: Compass }
type Action = turning(i8) | rolling(i8) | marked | pushed(i8) | corrupt | spun | paused | set_back
type Compass = absent | clean | swung_by(Degrees) | magnet | unreadable
type RestSeconds = Int where 3 <= it <= 6

fn Rig.sample_for(edit self, leg: Leg, is_first: Bool) -> Sample {
  @field = match leg.compass {
    :absent => none
    :clean => clean
    :swung_by(degrees) => swung(clean, degrees)
    :magnet => magnet
    :unreadable => clean * F64.nan()
  }

  var rate = still
  (@marks, @push) = (:nothing, still)
  action = leg.action else return @next_sample()
  match action {
    :turning(pace) => rate = @sensed(up) * (F64(pace) / 500.0)
    :rolling(pace) => rate.x = F64(pace) / 500.0
    :marked => @marks = :everything
    :pushed(strength) => @push = vec3(0.0, 0.6, 0.8) * (F64(strength) / 20.0)
    :corrupt => return Sample { ..@next_sample(), gyroscope: up * F64.nan(), moving: true }
    :spun => rate = vec3(1.0, 0.0, 6.0)
    :paused => if is_first { @time += 1m }
    :set_back => if is_first { @time -= 1m }
  }

  @next_sample(rate)
}

fn journey(legs: [Leg], pace: Pace, bias: Bias, seed: u64?) -> List<Sample> {
  var robot = new_robot().with_noise(usual_noise, seed), samples = List<Sample>()
  robot.period = pace.period
  robot.bias.z = F64(bias) / 1000.0
  robot.truth = pose(20.0, F64(bias), 0.0)
  for leg in legs {
    for count in 0..100ms * leg.tenths / pace.period {
      samples.push(robot.sample_for(leg, count == 0))
    }
  }

  samples
}

// How far a device has turned about the vertical, in radians.
fn turned(from: Rotation, to: Rotation) -> F64 {
  to.times(from.inverse()).to_rotation_vector().z.abs()
}

test "on any journey, a rest waits for rest_time, holds the heading and ignores the compass" (
  legs: [Leg; 8],
  pace: Pace,
  bias: Bias,
  seed: u64?,
  seconds: RestSeconds,
  has_range: Bool,
) {
  var settings = Settings { rest_time: 1s * seconds, max_bias: 0.05 }
  if has_range { settings.gyroscope_range = 4.0 }
  var sighted = Filter(settings), blind = Filter(settings)
  var unquiet = 0s, last: Duration? = none, parked: Rotation? = none
  for sample in journey(legs, pace, bias, seed) {
    seen = sighted.update(sample) catch _ { none }
    step = blind.update(Sample { ..sample, compass: none }) catch reason {
      if reason == :saturated { last = none }
      continue
    }

    expect seen?.at_rest == step.at_rest and sighted.up() == blind.up()
    expect sighted.bias().max_abs_component() <= 0.05

    follows_on = last is some(time) and 0s < sample.time - time <= 1s
    last = sample.time
    if sample.moving or step.gravity != :used or not follows_on { unquiet = sample.time }
    parked = if step.at_rest { parked else step.orientation } else { none }
    start = parked else continue
    expect sample.time - unquiet >= 1s * seconds
    expect sighted.bias() == blind.bias()

    // A rest begins one correction before its first step, which tips what counts as level.
    expect turned(start, step.orientation) < 1e-3
  }
}

test "after any journey, a parked device comes to rest and has the right bias" (
  legs: [Leg; 8],
  bias: Bias,
) {
  var robot = new_robot()
  for sample in journey(legs, :slow, bias, none) {
    _ = robot.filter.update(sample) catch _ { continue }
  }

  (robot.time, robot.period) = (1h, 100ms)
  _ = robot.step() catch _ {}
  expect robot.run(61s).at_rest and robot.bias_error() < 1e-12
}

test "with no rest_time, marks change nothing" (legs: [Leg; 4], bias: Bias, seed: u64?) {
  var marked = Filter(), plain = Filter()
  for sample in journey(legs, :slow, bias, seed) {
    step = marked.update(sample) catch _ { none }
    expect step == (plain.update(Sample { ..sample, moving: false }) catch _ { none })
  }
}

test "on any journey, a saturated reading leaves no trace, and nothing is known until it's used" (
  legs: [Leg; 8],
  bias: Bias,
  seed: u64?,
) {
  settings = Settings { rest_time: 3s, gyroscope_range: 4.0, max_gap: each(1s, 10s) }
  var filter = Filter(settings), twin = Filter(settings)
  var has_gravity = false, has_compass = false
  for sample in journey(legs, :slow, bias, seed) {
    if sample.gyroscope.z >= 4.0 {
      before = (filter.orientation(), filter.bias())
      expect filter.update(sample) fails :saturated
      expect twin.update(Sample { ..sample, gyroscope: vec3(-35.0, 2.0, 0.0) }) fails :saturated
      expect (filter.orientation(), filter.bias()) == before
      (has_gravity, has_compass) = (false, false)
      continue
    }

    other = twin.update(sample) catch _ { none }
    step = filter.update(sample) catch _ { continue }
    expect step == other and filter.bias() == twin.bias()
    has_gravity = has_gravity or step.gravity == :used
    has_compass = has_compass or step.compass == :used
    expect has_gravity or step.alignment == :nothing
    expect has_compass or step.alignment != :tilt_and_heading
  }
}
