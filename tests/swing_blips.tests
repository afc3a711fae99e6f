// Blips that swing the field's north, while the heading waits for the clean field or is mended.
import ./noisy_rig { Device, Place, each_device, swung }

const clean = Place.temperate.field

// Swings the field for `length` at the start of each `interval`, and returns when the heading was
// last over 3 degrees off.
fn Device.run_with_blips(
  edit self,
  until: Duration,
  degrees: Int,
  length: Duration,
  interval: Duration,
) -> Duration {
  start = @rig.time
  var last_wrong = 0s
  while @rig.time < until {
    is_blip = (@rig.time - start).ms() % interval.ms() < length.ms()
    _ = @step(if is_blip { swung(clean, degrees) } else { clean })
    if @rig.error() > 3.0 { last_wrong = @rig.time }
  }

  last_wrong
}

test "blips that point the way of a swing that was believed don't keep the heading wrong" {
  var device = each_device()
  _ = device.run(60s, clean)
  _ = device.run(12s, swung(clean, 120))
  expect device.run_with_blips(300s, 120, each(100ms, 10ms), 8s) < 150s
}

test "a swing that's nearly always there doesn't drag a heading that's right" {
  var device = each_device()
  expect device.run(60s, clean) < 10s
  expect device.run_with_blips(300s, 40, 6s, 6100ms) == 0s
}
