// A robot turns slowly on the spot, with a biased gyroscope. On the way it passes a magnet, is
// shoved, and sends one corrupt sample. This prints a line whenever the corrections change.
import fusion { Filter, Rotation, Sample, Step }
import vectors { vec3 }

// In radians per second, clockwise.
const turn_rate = 0.02

fn true_orientation(time: Duration) -> Rotation {
  Rotation.from_rotation_vector(vec3(0.0, 0.0, -0.5 - turn_rate * time.float_seconds()))
}

// Stands in for a real device's driver.
fn read_sensors(time: Duration) -> Sample {
  var acceleration = vec3(0.0, 0.0, 9.81), field = vec3(0.0, 20.0, -45.0)
  if 100s <= time < 130s { field += vec3(60.0, 0.0, 0.0) }
  if 150s <= time < 152s { acceleration += vec3(6.0, 0.0, 0.0) }
  bias = vec3(0.004, -0.002, if time == 170s { F64.nan() } else { 0.01 })
  to_device = true_orientation(time).inverse()
  Sample {
    time,
    gyroscope: vec3(0.0, 0.0, -turn_rate) + bias,
    accelerometer: to_device.rotate(acceleration),
    compass: to_device.rotate(field),
  }
}

// Where the device's y axis points, in degrees clockwise from north.
fn bearing(orientation: Rotation) -> F64 {
  forward = orientation.rotate(vec3(0.0, 1.0, 0.0))
  forward.x.atan2(forward.y).to_degrees().floor_mod(360.0)
}

fn print_step(time: Duration, step: Step) {
  Console.print(
    "{time}: gravity {step.gravity}, compass {step.compass}, "
      + "bearing {bearing(step.orientation).to_fixed(0)} "
      + "(really {bearing(true_orientation(time)).to_fixed(0)}), "
      + "acceleration {step.linear_acceleration.length().to_fixed(1)}"
  )
}

fn main() {
  var filter = Filter(), shown: Step? = none
  for tick in 0..18_000 {
    time = 10ms * tick
    step = filter.update(read_sensors(time)) catch reason {
      Console.print("{time}: rejected, since {reason}")
      continue
    }

    if step.gravity != shown?.gravity or step.compass != shown?.compass {
      print_step(time, step)
      shown = step
    }
  }

  bias = filter.bias()
  Console.print("learned bias: {bias.x.to_fixed(3)} {bias.y.to_fixed(3)} {bias.z.to_fixed(3)}")
  Console.print("{filter.accepted} accepted, {filter.rejected} rejected")
}
