// A slow turn that's taken for a rest still shows which field is the Earth's.
import fusion { Vector }
import ./devices { each_robot }
import ./fields { clean, steel, swung }
import ./rig { Rig, up }

// Turns by about 110 degrees, and is taken to be at rest for nearly all of it.
fn Rig.turn_slowly(edit self, field: Vector) {
  (span, rate) = each((40s, 0.05), (4m, -0.008))
  @field = field
  expect @time_at_rest(span, up * rate) > span - 4s
}

test "after a slow quarter turn in the clean field, it comes back with no other" {
  var robot = each_robot()
  robot.turn_slowly(clean)
  expect robot.uses_compass_after(15s, steel, 0.3)
  expect robot.uses_compass_after(15s, clean)
}

test "a slow quarter turn confirms the clean field, after a start beside steel" {
  var robot = each_robot()
  robot.marks = :everything
  expect robot.uses_compass_after(2s, steel)
  robot.marks = :nothing
  robot.turn_slowly(clean)
  expect robot.uses_compass_after(10ms, clean)
}

test "a disturbance that swings round a parked device is no turn" {
  var robot = each_robot()
  robot.marks = :everything
  expect robot.uses_compass_after(3m, clean)
  robot.marks = :nothing
  for degrees in 0..360 {
    expect not robot.uses_compass_after(1s, swung(steel * 1.2, degrees))
  }
}

// The next two are limits that README.md gives.
test "a wrong bias from an earlier rest hides a slow quarter turn" {
  var robot = each_robot()
  expect robot.run(10s, up * 0.05).at_rest
  robot.nudge()
  robot.field = clean
  expect robot.time_at_rest(40s, up * 0.05) > 36s
  expect robot.uses_compass_after(15s, steel, 0.3)
  expect not robot.uses_compass_after(15s, clean)
}

test "in a first rest, a disturbance that swings round gradually passes for a turn" {
  var robot = each_robot()
  expect robot.uses_compass_after(30s, clean)
  for degrees in 0..180 {
    _ = robot.uses_compass_after(1s, swung(steel * 1.2, degrees))
  }

  expect robot.uses_compass_after(1s, swung(steel * 1.2, 180))
  expect not robot.uses_compass_after(15s, clean)
}
