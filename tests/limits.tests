// Limits that README.md gives, where the filter is slow to recover or stays wrong.
import fusion { Sample }
import math { pi }
import vectors { vec3 }
import ./devices { Start, plain_device, resting }
import ./fields { clean, earth, steel, swung }
import ./rig { Rig, Shake, still, up }

test "after circling, the tilt takes most of a minute to come back" {
  var rig = plain_device()
  rig.go(60s, clean)
  rig.go(60s, clean, 0.3, 3.0)
  rig.run_until(130s)
  expect 7.0 <= rig.tilt_error() <= 8.5
  rig.run_until(174.99s)
  while rig.time < 400s {
    _ = rig.step()
    expect rig.tilt_error() <= 1.0
  }
}

// It stands until 60 s, apart from a turn that confirms the clean field.
fn device_that_has_turned() -> Rig {
  var rig = plain_device()
  rig.go(10s, clean)
  rig.go(4s, clean, 1.0)
  rig.go(46s, clean)
  rig
}

test "after a long push, the heading takes longer to come back than the tilt" {
  var rig = device_that_has_turned()
  rig.push = vec3(2.0, 0.0, 0.0)
  rig.go(15s, clean)
  rig.push = still
  rig.run_until(80s)
  expect rig.tilt_error() <= 1.0
  expect rig.run(5s).compass == :wrong_heading and rig.heading_error().abs() > 15.0
  rig.run_until(99.99s)
  expect rig.report(100s, clean).worst_error <= 5.0
}

test "a timestamp that's ahead by less than max_gap is believed" {
  var rig = plain_device()
  rig.go(29s, clean)
  rig.go(1s, clean, 2.0)
  ahead = Sample { ..rig.next_sample(up * 2.0), time: 30.9s }
  expect rig.filter.update(ahead) succeeds
  for count in 1..=90 {
    expect rig.step(if count < 5 { up * 2.0 } else { still }) fails :out_of_order
  }

  rig.run_until(35s)
  expect rig.heading_error().abs() > 90.0 and rig.filter.rejected == 90
}

test "a short rest can replace a right bias with an old one" {
  var rig = plain_device(resting)
  rig.go(30s, clean)
  (rig.bias, rig.marks) = (up * 0.009, :everything)
  rig.run_until(629.99s)
  expect rig.filter.bias().z.is_near(0.009, 0.0005)
  rig.marks = :nothing
  expect rig.run(3.5s).at_rest and rig.filter.bias().z < 0.002
}

test "a compass that's read every 5 s waits 45 s to be believed" {
  var rig = plain_device()
  for second in 0..=245 by 5 {
    step = rig.step_in(swung(clean, if 100 <= second < 200 { -40 } else { 0 }))
    if second >= 200 {
      expect step.compass == if second <= 240 { :wrong_heading } else { :used }
    }

    rig.field = none
    _ = rig.run(4.99s)
  }
}

test "repeated pauses keep the wait for the clean field from ending" {
  var rig = device_that_has_turned()
  rig.go(12s, steel, 0.3)
  rig.expect_left_out(6s, clean)
  for pause in 1..=8 {
    rig.time += 2s
    expect rig.step() fails :time_jump
    rig.expect_left_out(if pause < 8 { 7.99s } else { 8.99s }, clean)
  }

  rig.run_until(160.99s)
  expect rig.report(39s, clean).worst_error <= 1.0
}

test "a walk can leave the tilt a steady 3 degrees off" {
  var rig = plain_device()
  rig.go(30s, clean)
  while rig.time < 210s {
    // These average to nothing, but the ones that pass for gravity don't.
    phase = 4.0 * pi * rig.now()
    rig.push = vec3(2.0 * phase.cos() + 0.6 * (2.0 * phase).cos(), 0.0, 3.0 * phase.sin())
    _ = rig.step()
    if rig.time >= 150s { expect rig.tilt_error().is_near(3.0, 0.5) }
  }
}

test "a start in a bend on a rough road can shut the compass out until the device turns" {
  var trip = Start { yaw: 0, bias: 0, can_rest: false, seed: none }.trip()
  trip.shake = Shake { up: 3.0, pace: 145.0 }
  trip.go(21s, earth, 0.15, 3.5)
  trip.go(2m, earth)
  trip.shake = none
  trip.expect_left_out(3m, earth)
  trip.go(12s, earth, 0.3)
  trip.expect_believed(0s, earth)
}
