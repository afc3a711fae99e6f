import fusion { CompassUse, Filter, Settings }
import vectors { vec3 }
import ./fields { earth }
import ./rig { Rig, g, is_near, pose, still, up }

test "the compass finds north, however the device lies" {
  truth = pose(each(0.0, 75.0, 180.0, -120.0), each(0.0, 50.0, 90.0), each(0.0, -140.0, 180.0))
  var rig = Rig { truth, field: earth }
  step = rig.run(2s)
  expect step.compass == :used and step.alignment == :tilt_and_heading
  expect rig.error() < 1e-6
}

test "a level device whose x reads the field's level part faces north" {
  var rig = Rig {}
  vertical = each(-45.0, 45.0)
  for _ in 0..200 {
    var sample = rig.next_sample()
    sample.compass = vec3(20.0, 0.0, vertical)
    _ = rig.filter.update(sample)
  }

  expect is_near(rig.filter.orientation().rotate(vec3(1.0, 0.0, 0.0)), vec3(0.0, 1.0, 0.0), 1e-9)
}

test "a useless compass reading is left out, and its sample is accepted" {
  (reading, expected) = each(
    (vec3(F64.nan(), 1.0, 1.0), CompassUse.unreadable),
    (vec3(1.0, 2e9, 1.0), CompassUse.unreadable),
    (still, CompassUse.no_direction),
    (vec3(1.0, 0.0, -50.0), CompassUse.no_direction),
  )

  var rig = Rig {}
  expect rig.step().compass == :absent
  var sample = rig.next_sample()
  sample.compass = reading
  step = rig.filter.update(sample)
  expect step.compass == expected and step.alignment == :tilt
  expect rig.error() == 0.0
}

test "the compass waits for the tilt" {
  var rig = Rig { field: earth, push: up * g }
  expect rig.run(2s).compass == :tilt_unknown
}

test "an error fades the shorter way with heading_time, however often the compass is read" {
  yaw = each(-5.0, 175.0)
  filter = Filter(Settings { max_bias: 0.0 })
  var rig = Rig { filter, truth: pose(yaw, 0.0, 0.0), field: earth }
  _ = rig.run(10s)
  rig.truth = pose(yaw + 10.0, 0.0, 0.0)
  interval = each(1, 10)
  for index in 1..=500 {
    rig.field = if index % interval == 0 { earth } else { none }
    _ = rig.step()
  }

  expect rig.error().is_near(3.68, 0.05)
}

test "the quaternion keeps its sign as the heading passes north" {
  var rig = Rig { truth: pose(5.0, 0.0, 0.0), field: earth }
  var before = rig.run(10s).orientation
  rig.truth = pose(-5.0, 0.0, 0.0)
  for _ in 0..2000 {
    after = rig.step().orientation
    expect after.parts[3].is_near(before.parts[3], 0.01)
    before = after
  }
}

test "after a pause, the heading is found afresh" {
  var rig = Rig { field: earth }
  _ = rig.run(10s)
  rig.time += 1m
  rig.truth = pose(130.0, 20.0, 0.0)
  expect rig.step() fails :time_jump
  _ = rig.step()
  expect rig.error() < 1e-6
}

test "a short max_gap doesn't slow a compass that's read less often" {
  var rig = Rig { filter: Filter(Settings { max_gap: 20ms }) }
  for _ in 0..11 {
    rig.field = none
    _ = rig.run(90ms)
    rig.field = earth
    _ = rig.step()
  }

  expect rig.filter.alignment() == :tilt_and_heading
}

test "one reading after a long silence doesn't overrule the gyroscope" {
  var rig = Rig { field: earth }
  _ = rig.run(10s)
  rig.field = none
  _ = rig.run(1m)
  rig.field = pose(40.0, 0.0, 0.0).rotate(earth)
  expect rig.step().compass == :wrong_heading
}

test "zeros or NaNs between a slow compass's readings don't keep it from holding the heading" {
  filler = each(still, vec3(F64.nan(), 0.0, 0.0))
  var rig = Rig { bias: vec3(0.0, 0.0, 0.02) }
  for index in 0..12_000 {
    rig.field = if index % 10 == 0 { earth } else { filler }
    _ = rig.step()
    expect rig.error() < 5.0
  }
}
