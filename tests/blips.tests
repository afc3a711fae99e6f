// A field that's clean but for a blip now and then, as from a relay or a glitch in the compass.
import fusion { Vector }
import ./noisy_rig { Degrees, Pace, swung }
import ./rig { Rig, earth, still, up }

// Runs in the Earth's field for `span`, with one reading of `blip` after each `interval`.
fn run_with_blips(edit rig: Rig, span: Duration, interval: Duration, blip: Vector, rate: Vector) {
  end = rig.time + span
  while rig.time < end {
    rig.field = earth
    _ = rig.run(interval, rate)
    rig.field = blip
    _ = rig.step(rate)
  }
}

fn rig_after_swing(degrees: Int, span: Duration, pace: Pace) -> Rig {
  var rig = Rig { field: earth, period: pace.period }
  _ = rig.run(20s)
  rig.field = swung(earth, degrees)
  _ = rig.run(span)
  rig
}

fn rig_started_by_magnet(pace: Pace) -> Rig {
  var rig = Rig { field: swung(earth, 90) * 4.0, period: pace.period }
  _ = rig.run(10s)
  rig
}

test "a blip every 8 s doesn't keep the heading where a long swing left it" {
  var rig = rig_after_swing(90, 13s, :fast)
  run_with_blips(edit rig, 2m, 8s, swung(earth, -90), still)
  expect rig.error() < 1.0
}

test "a blip every 8 s doesn't keep the real field from being learned" {
  var rig = rig_started_by_magnet(:fast)
  run_with_blips(edit rig, 2m, 8s, earth * 1.5, up * 0.5)
  expect rig.error() < 1.0
}
