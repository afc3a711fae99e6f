// How a rest holds the heading, and what's made up when it ends.
import fusion { Sample }
import math { tau }
import vectors { vec3 }
import ./devices { new_robot, parked_robot }
import ./fields { earth }
import ./rig { Rig, degrees_apart, g, still, up }

// Its bias is learned and its tilt has settled, and it has been at rest for a while.
fn each_settled_robot() -> Rig { parked_robot(1m, pitch: each(0.0, 40.0)) }

// Turns about the vertical, at a rate that's too slow to end a rest.
fn Rig.creep(edit self, span: Duration) { expect @time_at_rest(span, @sensed(up) * 0.009) == span }

test "at rest, the gyroscope doesn't turn the orientation" {
  var robot = each_settled_robot()
  before = robot.filter.orientation()
  robot.creep(30s)
  expect degrees_apart(robot.filter.orientation(), before) < 1e-9
}

test "nor does a bias that the compass taught before the rest" {
  var robot = Rig { ..new_robot(), marks: :everything }
  robot.field = earth
  _ = robot.run(3m)
  (robot.marks, robot.field) = (:nothing, none)
  before = robot.run(4s).orientation
  expect degrees_apart(robot.run(1m).orientation, before) < 1e-3
}

test "whatever movement ends a rest, the turn of its last second is made up, and only once" {
  var robot = each_settled_robot()
  before = robot.heading_error()
  robot.creep(1s)
  expect robot.drift_from(before) > 0.5
  match each(0, 1, 2) {
    0 => robot.nudge()
    1 => expect not robot.step(robot.sensed(up)).at_rest
    else => {
      sample = robot.next_sample()
      expect not robot.filter.update(Sample { ..sample, accelerometer: up * g * 2.0 }).at_rest
    }
  }

  expect robot.drift_from(before) < 1e-6
  _ = robot.run(10s)
  expect robot.drift_from(before) < 1e-6
}

test "a slow turn that's only noticed by its mean isn't lost" {
  var robot = each_settled_robot()
  before = robot.heading_error()
  expect not robot.run(20s, robot.sensed(up) * each(0.011, -0.02)).at_rest
  expect robot.drift_from(before) < 1e-6
}

test "a short rest doesn't make up a turn that was made during its wait" {
  var robot = each_settled_robot()
  before = robot.heading_error()
  robot.nudge()
  _ = robot.run(2500ms)
  expect robot.time_at_rest(800ms, robot.sensed(up) * 0.009) == 300ms
  robot.nudge()
  expect robot.drift_from(before) < 1e-6
}

test "a jump in time makes up nothing, and keeps the bias" {
  var robot = each_settled_robot()
  robot.creep(1s)
  (orientation, bias) = (robot.filter.orientation(), robot.filter.bias())
  robot.time += 1h
  expect robot.step() fails :time_jump
  expect degrees_apart(robot.run(1s).orientation, orientation) < 1e-6
  expect robot.filter.bias() == bias
}

// An engine with an unbalanced mass shakes it this way. Each correction is about a level axis, but
// corrections that go round in a circle add up to a turn about the vertical.
test "a vibration that goes round in a circle doesn't turn the heading" {
  var robot = each_settled_robot()
  before = robot.heading_error()
  hertz = each(1.0, -5.0)
  while robot.now() < 660.0 {
    phase = tau * hertz * robot.now()
    robot.push = vec3(phase.cos(), phase.sin(), 0.0) * min((robot.now() - 60.0) / 100.0, 0.4)
    expect robot.step().at_rest
  }

  // The estimate wobbles a little with the vibration, and nothing is left once that stops.
  expect robot.drift_from(before) < 0.01
  robot.push = still
  expect robot.time_at_rest(1m) == 1m and robot.drift_from(before) < 1e-6
}
