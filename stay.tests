import ./geometry { Rotation, Vector, about_up }
import ./load { Gauge }
import ./tests/fields { clean }

const no_push = Gauge { load: 1.0, unpushed: 1.0 }

fn yaw(degrees: F64) -> Rotation { about_up(degrees.to_radians()) }

// A level device. Its gyroscope drifts by `drift` degrees each second.
type Table {
  watch: StayWatch = StayWatch(),
  angle: F64 = 0.0,
  drift: F64 = 0.0,
  drifted: F64 = 0.0,
}

// Turns by `degrees` over `span`, and returns the last answer.
fn Table.turn(edit self, degrees: F64, span: Duration, field: Vector = clean) -> Field? {
  var answer: Field? = none
  count = span / 10ms
  for _ in 0..count {
    @angle += degrees / F64(count)
    @drifted += @drift / 100.0
    (compass, tilt) = (yaw(-@angle).rotate(field), yaw(@angle + @drifted))
    sighting = Sighting(tilt, tilt.rotate(compass), no_push, 10ms)
    answer = @watch.follow(sighting, [none, none], Settings {})
  }

  answer
}

test "it takes a quarter turn, from one side of where the device has been to the other" {
  var device = Table {}
  expect device.turn(each(0.0, 40.0, 89.0), 5s) is none
  expect device.turn(-89.0, 5s) is none
  expect (device.turn(-2.0, 1s)?.strength else 0.0).is_near(clean.length(), 1e-9)
}

test "drift neither makes a turn nor hides one" {
  var device = Table { drift: each(-5.7, -0.5, 0.5, 5.7) }
  expect device.turn(0.0, each(1s, 30s, 3m)) is none
  expect device.turn(80.0, 5s) is none
  expect device.turn(15.0, 1s) is not none
}

test "a swing of the field isn't a turn" {
  (drift, step) = each((0.0, 1), (0.0, 120), (5.7, 30), (5.7, 120))
  var device = Table { drift }
  for index in 0..=120 / step {
    field = yaw(F64(index * step)).rotate(clean)
    expect device.turn(0.0, 200ms * step, field) is none
  }
}

test "a turn outlives a blip, but not a longer time in another field" {
  (span, does_count) = each((1s, true), (1100ms, false))
  var device = Table {}
  _ = device.turn(50.0, 3s)
  _ = device.turn(0.0, span, each(clean * 2.0, yaw(60.0).rotate(clean)))
  expect (device.turn(50.0, 3s) is not none) == does_count
}

test "a turn counts from the first reading of a new field" {
  var device = Table {}
  _ = device.turn(0.0, 5s, clean * 2.0)
  expect device.turn(92.0, 2s) is not none
}

test "stray readings that pass for a field don't give it another field's turn" {
  var device = Table {}
  _ = device.turn(0.0, 1m, clean * 2.0)
  gap = each(20ms, 200ms)
  for _ in 0..100 {
    _ = device.turn(4.0, gap)
    expect device.turn(2.0, 10ms, clean * 2.0) is none
  }
}
