// A proof says nothing unless a real filter can meet its conditions.
import vectors { vec3 }
import ./tests/fields { earth }

fn at_rest(time: Duration, compass: Vector) -> Sample {
  Sample { time, gyroscope: Vector.zero(), accelerometer: vec3(0.0, 0.0, 9.81), compass }
}

test "a filter is ready for a swing once the field has been clean for 1 s and then heading_time" {
  var filter = Filter()
  for tick in 0..=600 { _ = filter.update(at_rest(10ms * tick, earth)) }
  (side, swung) = each((Side.east, vec3(9.0, 29.0, -40.0)), (Side.west, vec3(-9.0, 29.0, -40.0)))
  claim filter.can_resist(side, 0s)
  claim filter.time_until(at_rest(6010ms, swung)) == 10ms
  claim is_swung_or_absent(swung, filter.orientation(), side, Settings {})
}
