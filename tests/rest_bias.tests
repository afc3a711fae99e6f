// What a rest teaches of the bias, and which stretches are taken for slow turns.
import fusion { Settings }
import vectors { vec3 }
import ./devices { each_robot, new_robot, resting }
import ./fields { earth }
import ./rig { Rig, is_near, pose, up }

test "a rest teaches all three axes at once, however the device lies" {
  var robot = new_robot()
  robot.truth = pose(0.0, each(0.0, 50.0), each(0.0, 120.0))
  robot.period = each(1ms, 30ms, 900ms, 1s)
  while not robot.step().at_rest { expect robot.now() < 5.0 }
  expect robot.filter.bias() == robot.bias
}

test "the bias is the mean of the latest 10 s of rest, earlier rests included" {
  var robot = new_robot()
  _ = robot.run(30s)
  robot.nudge()
  before = robot.bias
  robot.bias += up * 0.008
  seconds = each(3, 7, 12, 30)
  expect robot.run(1s * seconds + 10ms).at_rest

  // The wait counts, but not the stretch's first or last second.
  share = F64(min(seconds - 2, 10)) / 10.0
  expect is_near(robot.filter.bias(), before + up * (0.008 * share), 1e-12)
}

test "a stretch that ends before it's a rest teaches nothing, then or later" {
  var robot = new_robot()
  _ = robot.run(5s)
  robot.nudge()
  expect robot.time_at_rest(2900ms, up * 0.008) == 0s
  robot.nudge()
  expect robot.run(4s).at_rest and robot.bias_error() == 0.0
}

test "a gentle stop or start doesn't pass for bias" {
  var robot = new_robot()
  _ = robot.run(1s, up * 0.009)
  expect robot.run(4s).at_rest
  expect robot.run(1s, up * 0.009).at_rest
  robot.nudge()
  expect robot.run(4s).at_rest and robot.bias_error() < 1e-12
}

test "a rest takes the place of what gravity and the compass had taught" {
  var robot = Rig { ..new_robot(), marks: :everything }
  robot.field = earth
  expect not robot.run(3m).at_rest and robot.has_right_bias()
  robot.marks = :nothing
  expect robot.run(3010ms).at_rest and robot.bias_error() == 0.0
}

test "gravity and the compass correct during a rest, but only teach once it's over" {
  var robot = new_robot()
  robot.field = earth
  _ = robot.run(20s)
  robot.truth = each(pose(10.0, 0.0, 0.0), pose(0.0, 0.0, 0.9))
  missed = robot.error()
  expect robot.time_at_rest(3s) == 3s
  expect robot.bias_error() == 0.0 and robot.error() < missed * 0.7
  robot.marks = :everything
  _ = robot.run(2s)
  expect robot.bias_error() > 1e-5
}

test "a stretch that's over 0.01 from what rests have taught has to last a minute" {
  rest_time = each(3s, 90s)
  var robot = new_robot(Settings { rest_time })
  _ = robot.run(100s)

  // Neither a jump in time nor a long drive with a compass loses the lesson.
  robot.time += 1h
  expect robot.step() fails :time_jump
  change = each(0.0099, 0.0101)
  robot.bias += vec3(0.0, 0.6, 0.8) * change
  robot.field = earth
  robot.marks = :everything
  _ = robot.run(3m)
  robot.marks = :nothing
  expect robot.time_at_rest(if change > 0.01 { max(rest_time, 1m) } else { rest_time }) == 0s
  expect robot.run(15s).at_rest and robot.bias_error() == 0.0
}

test "a slow turn that follows a rest isn't taken for more of it" {
  var robot = each_robot()
  _ = robot.run(each(3500ms, 30s))
  rate = up * each(0.012, -0.012, 0.05)
  _ = robot.run(2s, rate)
  expect robot.time_at_rest(55s, rate) == 0s
}

test "an initial_bias is no lesson" {
  var robot = each_robot(Settings { ..resting, initial_bias: up * -0.05 })
  expect robot.run(3010ms).at_rest
  expect robot.run(7s).at_rest and robot.has_right_bias()
}

test "a rest ends if the bias warms up past max_bias" {
  var robot = new_robot(Settings { ..resting, max_bias: 0.02 })
  for second in 0..100 {
    robot.bias = up * (0.015 + 0.0001 * F64(second))
    step = robot.run(1s)
    if 4 <= second <= 50 or second >= 60 { expect step.at_rest == (second <= 50) }
    expect robot.filter.bias().z <= 0.02
  }
}
