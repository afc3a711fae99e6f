import vectors { vec3 }
import ./rig { Rig }

test "a corrupt gyroscope reading is counted, and changes nothing" {
  var rig = Rig {}
  before = rig.run(1s, vec3(0.1, 0.2, 0.3)).orientation
  bad = each(F64.nan(), F64.infinity(), -1.1e9)
  var sample = rig.next_sample()
  sample.gyroscope = each(vec3(bad, 0.0, 0.0), vec3(0.0, bad, 0.0), vec3(0.0, 0.0, bad))
  expect rig.filter.update(sample) fails :bad_gyroscope
  expect rig.filter.orientation() == before
  expect (rig.filter.accepted, rig.filter.rejected) == (100, 1)
}

test "a corrupt accelerometer reading is counted, and its turn isn't applied" {
  var rig = Rig {}
  before = rig.run(1s).orientation
  var sample = rig.next_sample(vec3(1.0, 2.0, 3.0))
  sample.accelerometer.y = each(F64.nan(), -F64.infinity(), 1.1e9)
  expect rig.filter.update(sample) fails :bad_accelerometer
  expect rig.filter.orientation() == before
  expect (rig.filter.accepted, rig.filter.rejected) == (100, 1)
}

test "a repeated or late sample is rejected" {
  var rig = Rig {}
  _ = rig.run(1s)
  var sample = rig.next_sample()
  sample.time = each(1s, 990ms)
  expect rig.filter.update(sample) fails :out_of_order
  _ = rig.step()
  expect (rig.filter.accepted, rig.filter.rejected) == (101, 1)
}

test "the sample after a rejected one covers the time that was missed" {
  var rig = Rig {}
  _ = rig.step()
  rate = vec3(0.0, 0.0, 2.0)
  var sample = rig.next_sample(rate)
  sample.gyroscope.x = F64.nan()
  expect rig.filter.update(sample) fails :bad_gyroscope
  _ = rig.step(rate)
  expect rig.error() < 1e-9
}
