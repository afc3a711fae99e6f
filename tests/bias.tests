import fusion { Filter, Settings }
import vectors { vec3 }
import ./fields { earth }
import ./rig { Rig, is_near, pose, still }

test "at rest, gravity teaches the bias of the two level axes" {
  var rig = Rig { bias: vec3(0.02, -0.05, 0.03), period: each(5ms, 20ms, 500ms) }
  _ = rig.run(4m)
  expect is_near(rig.filter.bias(), vec3(0.02, -0.05, 0.0), 3e-3)
  expect rig.tilt_error() < 0.01
}

test "a device that's held in several ways learns all three" {
  var rig = Rig { bias: vec3(0.02, -0.05, 0.03) }
  for _ in 0..8 {
    _ = rig.run(30s)
    _ = rig.run(1s, vec3(1.5, 0.0, 0.0))
  }

  expect is_near(rig.filter.bias(), rig.bias, 1e-3)
}

test "a slow, steady turn isn't mistaken for bias" {
  var rig = Rig {}
  _ = rig.step()
  _ = rig.run(2m, each(vec3(0.01, 0.0, 0.0), vec3(0.0, 0.0, 0.01)))
  expect is_near(rig.filter.bias(), still, 1e-9)
  expect rig.error() < 1e-6
}

test "the bias stops at max_bias" {
  var rig = Rig { filter: Filter(Settings { max_bias: 0.01 }), bias: vec3(0.05, -0.05, 0.0) }
  _ = rig.run(1m)
  expect rig.filter.bias().x == 0.01 and rig.filter.bias().y == -0.01
}

test "a known bias is removed from the start" {
  bias = vec3(0.02, -0.05, 0.03)
  var rig = Rig { filter: Filter(Settings { initial_bias: bias }), bias }
  _ = rig.run(5s)
  expect rig.error() < 1e-9
}

test "the first alignment teaches nothing" {
  var rig = Rig { truth: pose(0.0, 40.0, 120.0) }
  _ = rig.run(5s)
  expect is_near(rig.filter.bias(), still, 1e-12)
}

test "a turn that the gyroscope missed teaches little, and is soon made up" {
  var rig = Rig {}
  _ = rig.run(5s)
  rig.truth = pose(0.0, 0.0, 180.0)
  _ = rig.run(15s)
  expect rig.filter.bias().length() < 0.02
  expect rig.tilt_error() < 2.0
}

test "the bias is kept across a pause" {
  var rig = Rig { bias: vec3(0.02, 0.0, 0.0) }
  _ = rig.run(1m)
  before = rig.filter.bias()
  rig.time += 1h
  expect rig.step() fails :time_jump
  _ = rig.step()
  expect rig.filter.bias() == before and before.x > 0.015
}

test "the compass teaches the bias about the vertical" {
  truth = pose(20.0, each(0.0, 40.0), 0.0)
  var rig = Rig { truth, field: earth, bias: vec3(0.02, -0.01, each(0.03, -0.09)), period: 20ms }
  _ = rig.run(6m)
  expect is_near(rig.filter.bias(), rig.bias, 1e-4)
  expect rig.error() < 0.01
}

test "what the compass taught holds the heading once it's gone" {
  var rig = Rig { field: earth, bias: vec3(0.0, 0.0, 0.02) }
  _ = rig.run(3m)
  rig.field = none
  _ = rig.run(1m, vec3(0.0, 0.0, 0.4))
  expect rig.error() < 0.1  // Unlearned, it would be 69 degrees.
}

test "a bias that the compass taught isn't counted twice when gravity finds it too" {
  var rig = Rig { field: earth, bias: vec3(0.0, 0.0, 0.02) }
  _ = rig.run(3m)
  rig.field = none
  _ = rig.run(1s, vec3((90.0).to_radians(), 0.0, 0.0))
  _ = rig.run(3m)
  expect is_near(rig.filter.bias(), rig.bias, 1e-3)
}

test "a large bias is learned though it drags the heading past its tolerance" {
  settings = Settings { heading_time: 20s, bias_time: 80s }
  var rig = Rig { filter: Filter(settings), field: earth, bias: vec3(0.0, 0.0, 0.05), period: 50ms }
  _ = rig.run(45m)
  expect is_near(rig.filter.bias(), rig.bias, 1e-4)
  expect rig.error() < 0.1
}

test "a bias is learned though it takes the heading past half a turn within recovery_time" {
  filter = Filter(Settings { recovery_time: each(30s, 2m) })
  var rig = Rig { filter, field: earth, bias: vec3(0.0, 0.0, 0.1), period: 100ms }
  _ = rig.run(8m)
  expect is_near(rig.filter.bias(), rig.bias, 1e-4)
  expect rig.error() < 0.1
}
