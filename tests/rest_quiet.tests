// When a stretch of samples is quiet, and so when the device is at rest.
import fusion { Filter, Sample, Settings }
import vectors { vec3 }
import ./devices { each_robot, new_robot, parked_robot, resting }
import ./rig { g, pose, still, up }

// A rest that has only just begun, and one that has gone on for a while.
fn each_wait() -> Duration { each(3500ms, 20s) }

test "a rest begins once rest_time has passed since the first sample, however the device lies" {
  rest_time = each(3s, 4050ms, 90s)
  var robot = each_robot(Settings { rest_time })
  robot.truth = pose(30.0, each(0.0, 50.0), each(0.0, 180.0))
  expect robot.time_at_rest(rest_time) == 0s
  expect robot.time_at_rest(20s) == 20s
}

test "a rest is found at any pace of samples" {
  var robot = new_robot(Settings { ..resting, max_gap: 1m })
  robot.period = each(500us, 30ms, 900ms, 2s, 30s)
  for count in 0..=1m / robot.period { expect robot.step().at_rest == (robot.period * count >= 3s) }
}

test "with no rest_time it's never at rest" {
  var robot = each_robot(Settings {})
  expect robot.time_at_rest(2m) == 0s
}

test "a marked sample, or one whose gravity is left out, ends the rest and isn't in the next wait" {
  var robot = parked_robot(each_wait(), Settings { ..resting, rest_accelerometer_noise: 0.5 })
  sample = robot.next_sample()
  (moving, strength) = each((true, 1.0), (false, 1.11), (false, 0.89))
  expect not robot.filter.update(Sample {
    ..sample,
    moving,
    accelerometer: up * g * strength,
  }).at_rest

  expect robot.time_at_rest(3s) == 0s
  expect robot.step().at_rest
}

test "a rate that's past the noise setting, as a distance, ends the rest at once" {
  (settings, limit) =
    each((resting, 0.03), (Settings { ..resting, rest_gyroscope_noise: 0.06 }, 0.06))
  var robot = parked_robot(each_wait(), settings)
  share = each(0.99, 1.01)
  expect robot.step(vec3(0.6, 0.0, -0.8) * limit * share).at_rest == (share < 1.0)
  expect robot.time_at_rest(3s) == if share < 1.0 { 3s } else { 0s }
}

test "an acceleration that's past the noise setting, as a share of gravity, ends the rest at once" {
  gravity = each(g, 1.0)
  (settings, limit) =
    each((resting, 0.05), (Settings { ..resting, rest_accelerometer_noise: 0.01 }, 0.01))
  share = each(0.99, 1.01)
  var filter = Filter(Settings { ..settings, gravity })
  for tick in 0..=500 {
    bump = if tick == 500 { vec3(0.6, 0.8, 0.0) * limit * share } else { still }
    sample = Sample { time: 10ms * tick, gyroscope: still, accelerometer: (up + bump) * gravity }
    expect filter.update(sample).at_rest == (tick >= 300 and (tick < 500 or share < 1.0))
  }
}

test "a change of rate that's over 0.01 ends the rest within 2 s, and a smaller one doesn't" {
  var robot = parked_robot(each_wait())
  if each(true, false) {
    expect not robot.run(2s, up * each(0.0106, -0.0106, 0.029)).at_rest
  } else {
    expect robot.time_at_rest(30s, up * each(0.0099, -0.0099)) == 30s
  }
}

test "tilting at a degree a second is never rest, and a little less is" {
  var robot = new_robot(Settings { ..resting, max_gap: 2s, rest_accelerometer_noise: 0.5 })
  robot.period = each(10ms, 70ms, 700ms, 2s)
  degrees = each(0.99, 1.01)
  rate = each(vec3(1.0, 0.0, 0.0), vec3(-0.6, 0.8, 0.0)) * degrees.to_radians()
  expect (robot.time_at_rest(20s, rate) > 0s) == (degrees < 1.0)
}

test "a steady roll or turn, or a bias that's past max_bias, is never rest" {
  (rate, max_bias) = each((vec3(0.02, 0.0, 0.0), 0.1), (up * 0.3, 0.1), (still, 0.01))
  var robot = each_robot(Settings { ..resting, max_bias })
  expect robot.time_at_rest(1m, rate) == 0s
}

test "max_bias is a limit for each axis, which a rest's mean may reach" {
  var robot = new_robot()
  robot.bias = vec3(0.1, -0.1, each(0.1, 0.1001))
  expect robot.run(20s).at_rest == (robot.bias.z == 0.1)
}

test "a rejected sample neither joins a stretch nor ends it, even if it's marked" {
  var robot = parked_robot(each_wait())
  sample = Sample { ..robot.next_sample(), gyroscope: up, moving: true }
  rejected = each(
    Sample { ..sample, gyroscope: up * F64.nan() },
    Sample { ..sample, accelerometer: up * 1e10 },
    Sample { ..sample, time: sample.time - 10ms },
    Sample { ..sample, time: 1h },
  )
  expect robot.filter.update(rejected) fails _
  expect robot.time_at_rest(5s) == 5s
}

test "a jump in time ends the rest, and doesn't count toward the next" {
  var robot = parked_robot(each_wait())
  robot.time = each(1h, -1h)
  expect robot.step() fails :time_jump
  expect robot.time_at_rest(3s) == 0s
  expect robot.step().at_rest
}
