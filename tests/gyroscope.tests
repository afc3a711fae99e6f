import fusion { Rotation }
import math { pi }
import vectors { vec3 }
import ./rig { Rig, degrees_apart, is_near }

test "the first sample only starts the clock" {
  var rig = Rig { time: 5h }
  expect degrees_apart(rig.step(vec3(0.0, 0.0, 3.0)).orientation, Rotation.identity()) == 0.0
}

test "a positive quarter turn about z takes the device's x from east to north" {
  var rig = Rig { period: each(1ms, 10ms, 500ms) }
  _ = rig.step()
  step = rig.run(1s, vec3(0.0, 0.0, pi / 2.0))
  expect is_near(step.orientation.rotate(vec3(1.0, 0.0, 0.0)), vec3(0.0, 1.0, 0.0), 1e-12)
}

test "turns are about the device's own axes" {
  var rig = Rig {}
  _ = rig.step()
  _ = rig.run(1s, vec3(0.0, 0.0, pi / 2.0))
  step = rig.run(1s, vec3(pi / 2.0, 0.0, 0.0))

  // The roll is about the device's x, which by then points north, and so it stays there.
  expect is_near(step.orientation.rotate(vec3(1.0, 0.0, 0.0)), vec3(0.0, 1.0, 0.0), 1e-12)
  expect is_near(step.orientation.rotate(vec3(0.0, 1.0, 0.0)), vec3(0.0, 0.0, 1.0), 1e-12)
}

test "a fast tumble is followed without loss" {
  var rig = Rig {}
  _ = rig.step()
  _ = rig.run(60s, vec3(20.0, -11.0, 7.0))
  expect rig.error() < 1e-8
}
