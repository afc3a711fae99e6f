import fusion { Filter, Sample, Settings }
import vectors { vec3 }
import ./rig { Rig, degrees_apart }

test "one corrupt timestamp costs only its own sample" {
  var rig = Rig {}
  _ = rig.run(1s)
  var sample = rig.next_sample()
  sample.time = each(1000h, -1000h, Duration.from_ms(Int.max_value()))
  expect rig.filter.update(sample) fails :time_jump
  _ = rig.run(1s)
  expect (rig.filter.accepted, rig.filter.rejected) == (200, 1)
}

test "after a pause or a reset of the clock, the second sample carries on" {
  var rig = Rig {}
  before = rig.run(5s).orientation
  rig.time = each(1h, 0s)
  rate = vec3(0.0, 0.0, 1.0)
  expect rig.step(rate) fails :time_jump

  // The gyroscope says nothing about the time that was skipped.
  expect degrees_apart(rig.step(rate).orientation, before) < 1e-9
  expect degrees_apart(rig.run(1s, rate).orientation, before).is_near(57.296, 0.001)
}

test "corrupt timestamps with a good one between them don't confirm each other" {
  var rig = Rig {}
  for _ in 0..3 {
    _ = rig.step()
    var sample = rig.next_sample()
    sample.time += 1h
    expect rig.filter.update(sample) fails :time_jump
  }
}

test "a gap may be exactly max_gap" {
  var rig = Rig { filter: Filter(Settings { max_gap: 200ms }), period: 200ms }
  _ = rig.run(1s)
  rig.period += 1us
  expect rig.step() fails :time_jump
}

test "a sample is late up to max_gap, and a jump beyond it" {
  var rig = Rig {}
  _ = rig.run(5s)
  sample = rig.next_sample()
  expect rig.filter.update(Sample { ..sample, time: 4s }) fails :out_of_order
  expect rig.filter.update(Sample { ..sample, time: 4s - 1us }) fails :time_jump
}

test "a late sample can confirm that the clock was set back, and a repeated one can't" {
  var rig = Rig {}
  _ = rig.run(5s)
  sample = rig.next_sample()
  expect rig.filter.update(Sample { ..sample, time: 4s - 1us }) fails :time_jump
  expect rig.filter.update(Sample { ..sample, time: 5s }) fails :out_of_order
  expect rig.filter.update(Sample { ..sample, time: 4010ms }) succeeds
}
