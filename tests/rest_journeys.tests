// Whole journeys of a robot that parks, with perfect sensors and with noisy ones.
import fusion { Filter, Sample, Settings, Step }
import vectors { vec3 }
import ./devices { each_robot, resting }
import ./fields { clean, swung }
import ./rig { Rig, up }

// What was true after the sample at `time`, in seconds. The drift is in degrees, from 5 s on.
data Entry { time: F64, at_rest: Bool, has_right_bias: Bool, drift: F64 }

data Journey { entries: List<Entry> = [], error_at_start: F64 = 0.0 }

fn Journey.record(edit self, robot: Rig, step: Step) {
  if robot.time <= 5s { @error_at_start = robot.heading_error() }
  @entries.push(Entry {
    time: robot.time.float_seconds(),
    at_rest: step.at_rest,
    has_right_bias: robot.has_right_bias(),
    drift: robot.drift_from(@error_at_start),
  })
}

// Turns about the vertical, at a rate that's given for each time.
fn Journey.drive(edit self, edit robot: Rig, until: F64, rate: fn(F64) -> F64) {
  while robot.now() < until {
    step = robot.step(up * rate(robot.now()))
    @record(robot, step)
  }
}

fn Journey.holds(self, from: F64, until: F64, rule: fn(Entry) -> Bool) -> Bool {
  part = @entries.filter(entry => from <= entry.time < until)
  not part.is_empty() and part.all(entry => rule(entry))
}

fn Journey.worst_drift(self) -> F64 { @entries.map(entry => entry.drift).max() else 0.0 }

fn weaving(time: F64) -> F64 {
  if time < 30.0 { 0.0 } else { 0.5 * (0.2 * (time - 30.0)).sin() }
}

test "half a minute parked holds the heading through two minutes of driving" {
  var robot = each_robot(), journey = Journey {}
  journey.drive(edit robot, 150.001, weaving)
  expect journey.holds(0.0, 3.0, entry => not entry.at_rest)
  expect journey.holds(4.0, 30.001, entry => entry.at_rest)
  expect journey.holds(31.0, 151.0, entry => not entry.at_rest)
  expect journey.holds(10.0, 30.001, entry => entry.has_right_bias)
  expect journey.worst_drift() < 3.0
}

test "with no rest_time, the same drive drifts 125 degrees" {
  var robot = each_robot(Settings {}), journey = Journey {}
  journey.drive(edit robot, 150.001, weaving)
  expect journey.holds(0.0, 151.0, entry => not entry.at_rest)
  expect journey.worst_drift().is_near(125.0, 1.0)
}

test "a bias that warms up is followed through ten minutes parked" {
  var robot = each_robot(), journey = Journey {}
  while robot.now() <= 600.0 {
    robot.bias.z = 0.015 + 0.015 * robot.now() / 600.0
    step = robot.step()
    journey.record(robot, step)
  }

  expect journey.holds(4.0, 601.0, entry => entry.at_rest)
  expect journey.holds(10.0, 601.0, entry => entry.has_right_bias)
  expect journey.worst_drift() < 0.1
}

test "twenty gentle starts and stops lose no turn, and teach no bias" {
  var robot = each_robot(), journey = Journey {}
  journey.drive(edit robot, 30.0, _ => 0.0)
  for round in 0..20 {
    start = 30.0 + 16.0 * F64(round)
    journey.drive(
      edit robot,
      start + 16.0,
      time => max(0.25 - 0.05 * (time - start - 5.0).abs(), 0.0),
    )
    expect journey.holds(start + 15.5, start + 16.0, entry => entry.at_rest)
  }

  expect journey.holds(10.0, 350.0, entry => entry.has_right_bias)
  expect journey.worst_drift() < 3.0
}

test "a slow turn between two rests is followed" {
  var robot = each_robot(), journey = Journey {}
  journey.drive(edit robot, 120.0, time => if 30.0 <= time < 70.0 { 0.02 } else { 0.0 })
  expect journey.holds(32.0, 70.001, entry => not entry.at_rest)
  expect journey.holds(76.0, 120.0, entry => entry.at_rest)
  expect journey.holds(10.0, 120.0, entry => entry.has_right_bias)
  expect journey.worst_drift() < 3.0
}

test "a slow turn at the start doesn't leave a wrong bias for good" {
  var robot = each_robot(), journey = Journey {}
  journey.drive(edit robot, 120.0, time => if time < 20.0 { 0.05 } else { 0.0 })
  expect journey.holds(85.0, 120.0, entry => entry.at_rest)
  expect journey.holds(100.0, 120.0, entry => entry.has_right_bias)
}

test "a slow turn at the start teaches nothing if it's marked" {
  var robot = each_robot(), journey = Journey {}
  robot.marks = :everything
  journey.drive(edit robot, 20.0, _ => 0.05)
  robot.marks = :nothing
  journey.drive(edit robot, 120.0, _ => 0.0)
  expect journey.holds(0.0, 23.0, entry => not entry.at_rest)
  expect journey.holds(24.0, 120.0, entry => entry.at_rest)
  expect journey.holds(30.0, 120.0, entry => entry.has_right_bias)
}

test "a swing of the field during a rest is judged as ever, and reaches neither bias nor rest" {
  var robot = each_robot(), blind = Filter(resting)
  while robot.now() <= 240.0 {
    time = robot.now()
    robot.marks = if time < 120.0 { :everything } else { :nothing }
    robot.field = swung(clean, if 150.0 <= time < 180.0 { 40 } else { 0 })
    sample = robot.next_sample()
    step = robot.filter.update(sample)
    expect step.at_rest == blind.update(Sample { ..sample, compass: none }).at_rest
    expect robot.filter.up() == blind.up()
    if time >= 124.0 { expect step.at_rest }
    if time >= 130.0 { expect robot.has_right_bias() }
    if 150.0 <= time < 159.99 { expect step.compass == :wrong_heading }
    if 160.0 <= time < 180.0 { expect step.compass == :used }
    if time >= 215.0 { expect robot.heading_error().abs() < 3.0 }
  }
}

test "a rest outlives a corrupt sample, and starts again after a knock or a pause" {
  var robot = each_robot(), journey = Journey {}
  journey.drive(edit robot, 10.0, _ => 0.0)
  corrupt = Sample { ..robot.next_sample(), gyroscope: vec3(F64.nan(), 0.0, 0.0) }
  expect robot.filter.update(corrupt) fails :bad_gyroscope
  journey.drive(edit robot, 20.0, _ => 0.0)
  robot.push = up * 5.0
  journey.drive(edit robot, 20.001, _ => 0.0)
  robot.push = up * 0.0
  journey.drive(edit robot, 30.001, _ => 0.0)

  bias = robot.filter.bias()
  robot.time = 34990ms
  expect robot.step() fails :time_jump
  journey.drive(edit robot, 35.011, _ => 0.0)
  expect robot.filter.bias() == bias
  journey.drive(edit robot, 60.0, _ => 0.0)
  expect journey.holds(4.0, 20.0, entry => entry.at_rest)
  expect journey.holds(20.0, 23.001, entry => not entry.at_rest)
  expect journey.holds(24.0, 30.001, entry => entry.at_rest)
  expect journey.holds(35.0, 38.001, entry => not entry.at_rest)
  expect journey.holds(39.0, 60.0, entry => entry.at_rest)
}
