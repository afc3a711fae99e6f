// Journeys with no bend, on which an accelerometer that reads high mustn't pass for a push.
import fusion { Settings }
import math { pi }
import vectors { vec3 }
import ./devices { Start, each_gain, each_trip, resting }
import ./fields { clean, strong, tipped }
import ./rig { Report, Rig, Shake, pose, still, up }

const walk = Shake { east: 1.0, up: 2.0, pace: 3.6 * pi }
const motor = Shake { up: 3.0, pace: 145.0 }

fn expect_kept_out(report: Report) { expect report.used == 0.0 and report.worst_error <= 5.0 }

fn Rig.expect_heading(edit self, span: Duration, rate: F64 = 0.0) {
  expect @report(span, clean, up * rate).worst_error <= 5.0
}

// One sample of a strong field that has gone round clockwise by `degrees`.
fn Rig.report_swung(edit self, degrees: F64, rate: F64) -> Report {
  @report(@period, pose(-degrees, 0.0, 0.0).rotate(strong), up * rate)
}

test "walking or a running motor doesn't let steel in" {
  (settings, shake) = each((Settings {}, walk), (resting, motor))
  var trip = Rig { ..each_trip(settings), gain: each_gain() }
  trip.go(2s, clean)
  trip.expect_heading(8s)
  trip.expect_heading(4s, 1.0)
  trip.expect_heading(86s)
  trip.shake = shake
  trip.expect_heading(60s)
  expect_kept_out(trip.report(60s, tipped))
  trip.expect_heading(1s)
  trip.expect_back(221s, 300s, clean)
}

test "a strong magnet that's clipped to the device isn't learned" {
  var trip = Rig { ..each_trip(), gain: each_gain() }
  trip.go(2s, clean)
  trip.expect_heading(158s)
  trip.fixed_magnet = vec3(30.0, 0.0, -60.0)
  expect_kept_out(trip.report(60s, clean, up * 0.5))
  trip.fixed_magnet = still
  trip.expect_heading(1s)
  trip.expect_back(221s, 300s, clean)
}

test "a field that goes round at 40 degrees a second isn't learned" {
  var trip = Rig { ..each_trip(), gain: each_gain() }
  trip.go(2s, clean)
  trip.expect_heading(158s)
  for tick in 0..6000 { expect_kept_out(trip.report_swung(0.4 * F64(tick), 0.03)) }
  trip.expect_heading(1s)
  trip.expect_back(221s, 300s, clean)
}

type Seconds = Int where 0 <= it <= 60

// In tenths of a meter per second squared, and in radians per second.
type Sway = Int where 0 <= it <= 15
type Bounce = Int where 0 <= it <= 40
type Pace = Int where 9 <= it <= 18

type Gait = still | walking(Sway, Bounce, Pace) | idling(Bounce, Pace)
type Legs = List<(Seconds, Gait)> where it.size <= 3

fn Gait.shake(self) -> Shake? {
  match self {
    :still => none
    :walking(sway, bounce, pace) => Shake {
      east: F64(sway) / 10.0,
      up: F64(bounce) / 10.0,
      pace: F64(pace),
    }
    :idling(bounce, pace) => Shake { up: F64(bounce) / 10.0, pace: 14.5 * F64(pace) }
  }
}

type Disturbance = tipped | going_round

// Returns whether any reading was believed.
fn Rig.pass(edit self, disturbance: Disturbance) -> Bool {
  var was_believed = false
  for tick in 0..1m / @period {
    report = match disturbance {
      :tipped => @report(@period, tipped)
      :going_round => @report_swung(40.0 * (@period * tick).float_seconds(), 0.05)
    }

    was_believed = was_believed or report.believed > 0.0
  }

  was_believed
}

test "no standing, walking or idling lets a plain disturbance in, at up to 2% high" (
  start: Start,
  has_turned: Bool,
  first: Gait,
  legs: Legs,
  last: Gait,
  disturbance: Disturbance,
) {
  var trip = start.trip()
  trip.go(2s, clean)
  trip.shake = first.shake()
  trip.go(25s, clean, if has_turned { 0.2 } else { 0.0 })
  for (seconds, gait) in legs {
    trip.shake = gait.shake()
    trip.go(1s * seconds, clean)
  }

  trip.shake = last.shake()
  expect not trip.pass(disturbance)
  trip.expect_believed(0s, clean)
}

test "a motor or a slow bob isn't a push, though it moves the strength of gravity's mean" {
  var trip = Start { yaw: 0, bias: 0, can_rest: false, seed: none, excess: each(0, 20) }.trip()
  trip.go(27s, clean)
  trip.shake = each(Shake { up: 3.4, pace: 203.0 }, Shake { up: 0.7, pace: 2.0 })
  expect not trip.pass(:going_round)
}

test "steel stays out though a motor has been running ever since the start" {
  var trip = Start { yaw: 0, bias: 0, can_rest: true, seed: none, excess: each(0, 10, 20) }.trip()
  trip.shake = Shake { ..motor, phase: F64(each(0..10)) / 20.0 }
  trip.go(4s, clean, 1.0)
  expect not trip.pass(:tipped)
}

test "a ride in a lift lets nothing in" {
  var trip = Start { yaw: 0, bias: 0, can_rest: false, seed: 1, excess: each(0, 20) }.trip()
  trip.go(30s, clean)
  span = each(2s, 12s)
  for lift in [-0.3, 0.0, 0.3, 0.0] {
    trip.push = up * lift
    trip.go(span, clean)
  }

  expect not trip.pass(each(Disturbance.all))
}
