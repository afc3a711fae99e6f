// What a rest teaches of the bias, and which stretches are taken for slow turns.
import fusion { Filter, Settings }
import vectors { vec3 }
import ./fields { earth }
import ./rig { is_near, pose, up }
import ./robot { Robot, each_robot, resting }

test "a rest teaches all three axes at once, however the device lies" {
  var robot = Robot {}
  robot.rig.truth = pose(0.0, each(0.0, 50.0), each(0.0, 120.0))
  robot.rig.period = each(1ms, 30ms, 900ms, 1s)
  while not robot.step().at_rest { expect robot.now() < 5.0 }
  expect robot.rig.filter.bias() == robot.rig.bias
}

test "the bias is the mean of the latest 10 s of rest, earlier rests included" {
  var robot = Robot {}
  _ = robot.run(30s)
  robot.nudge()
  before = robot.rig.bias
  robot.rig.bias += up * 0.008
  seconds = each(3, 7, 12, 30)
  expect robot.run(1s * seconds + 10ms).at_rest

  // The wait counts, but not the stretch's first or last second.
  share = F64(min(seconds - 2, 10)) / 10.0
  expect is_near(robot.rig.filter.bias(), before + up * (0.008 * share), 1e-12)
}

test "a stretch that ends before it's a rest teaches nothing, then or later" {
  var robot = Robot {}
  _ = robot.run(5s)
  robot.nudge()
  expect robot.time_at_rest(2900ms, up * 0.008) == 0s
  robot.nudge()
  expect robot.run(4s).at_rest and robot.bias_error() == 0.0
}

test "a gentle stop or start doesn't pass for bias" {
  var robot = Robot {}
  _ = robot.run(1s, up * 0.009)
  expect robot.run(4s).at_rest
  expect robot.run(1s, up * 0.009).at_rest
  robot.nudge()
  expect robot.run(4s).at_rest and robot.bias_error() < 1e-12
}

test "a rest takes the place of what gravity and the compass had taught" {
  var robot = Robot { is_marked: true }
  robot.rig.field = earth
  expect not robot.run(3m).at_rest and robot.has_right_bias()
  robot.is_marked = false
  expect robot.run(3010ms).at_rest and robot.bias_error() == 0.0
}

test "gravity and the compass correct during a rest, but only teach once it's over" {
  var robot = Robot {}
  robot.rig.field = earth
  _ = robot.run(20s)
  robot.rig.truth = each(pose(10.0, 0.0, 0.0), pose(0.0, 0.0, 0.9))
  missed = robot.rig.error()
  expect robot.time_at_rest(3s) == 3s
  expect robot.bias_error() == 0.0 and robot.rig.error() < missed * 0.7
  robot.is_marked = true
  _ = robot.run(2s)
  expect robot.bias_error() > 1e-5
}

test "a stretch that's over 0.01 from what rests have taught has to last a minute" {
  rest_time = each(3s, 90s)
  var robot = Robot {}
  robot.rig.filter = Filter(Settings { rest_time })
  _ = robot.run(100s)

  // Neither a jump in time nor a long drive with a compass loses the lesson.
  robot.rig.time += 1h
  expect robot.step() fails :time_jump
  change = each(0.0099, 0.0101)
  robot.rig.bias += vec3(0.0, 0.6, 0.8) * change
  robot.rig.field = earth
  robot.is_marked = true
  _ = robot.run(3m)
  robot.is_marked = false
  expect robot.time_at_rest(if change > 0.01 { max(rest_time, 1m) } else { rest_time }) == 0s
  expect robot.run(15s).at_rest and robot.bias_error() == 0.0
}

test "a slow turn that follows a rest isn't taken for more of it" {
  var robot = each_robot()
  _ = robot.run(each(3500ms, 30s))
  rate = up * each(0.012, -0.012, 0.05)
  _ = robot.run(2s, rate)
  expect robot.time_at_rest(55s, rate) == 0s
}

test "an initial_bias is no lesson" {
  var robot = each_robot(Settings { ..resting, initial_bias: up * -0.05 })
  expect robot.run(3010ms).at_rest
  expect robot.run(7s).at_rest and robot.has_right_bias()
}

test "a rest ends if the bias warms up past max_bias" {
  var robot = Robot {}
  robot.rig.filter = Filter(Settings { ..resting, max_bias: 0.02 })
  for second in 0..100 {
    robot.rig.bias = up * (0.015 + 0.0001 * F64(second))
    step = robot.run(1s)
    if 4 <= second <= 50 or second >= 60 { expect step.at_rest == (second <= 50) }
    expect robot.rig.filter.bias().z <= 0.02
  }
}
