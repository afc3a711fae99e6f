// The answers don't depend on the sensors' units, or on when the clock started.
import fusion { Filter, Sample, Settings }
import ./devices { plain_device }
import ./fields { clean, steel }
import ./rig { degrees_apart, g, still, up }

// Once round a roundabout, and later a turn beside steel.
fn roundabout() -> List<Sample> {
  var rig = plain_device(), samples = List<Sample>()
  for tick in 0..30_000 {
    is_circling = 3000 <= tick < 5100
    is_by_steel = 15_000 <= tick < 16_200
    rig.field = if is_by_steel { steel } else { clean }
    rate = if is_circling or is_by_steel { up * 0.3 } else { still }
    samples.push(rig.next_sample(rate, if is_circling { 3.0 } else { 0.0 }))
  }

  samples
}

test "readings in g and in tesla get the same verdicts, and the same orientation" {
  var plain = Filter(), scaled = Filter(Settings { gravity: 1.0 })
  for sample in roundabout() {
    a = plain.update(sample)
    compass = sample.compass.map(reading => reading / 1e6)
    b = scaled.update(Sample { ..sample, accelerometer: sample.accelerometer / g, compass })
    expect a.gravity == b.gravity and a.compass == b.compass
    expect degrees_apart(a.orientation, b.orientation) <= 0.001
  }
}

test "Unix times and negative times give the same steps" {
  shift = each(1_800_000_000s, -100s)
  var plain = Filter(), shifted = Filter()
  for sample in roundabout() {
    expect shifted.update(Sample { ..sample, time: sample.time + shift }) == plain.update(sample)
  }
}
