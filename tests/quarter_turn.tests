// What counts as a quarter turn.
import ./rig { up }
import ./robot { resting }
import ./trip { clean, each_trip, magnet }

test "a turn of 80 degrees left and then 160 right is a quarter turn" {
  var trip = each_trip()
  trip.go(5s, magnet)
  trip.go(15s, clean)
  trip.go(1400ms, clean, 1.0)
  trip.go(18600ms, clean)
  trip.go(2800ms, clean, -1.0)
  trip.expect_back(55s, 120s)
}

test "a half turn counts after minutes at rest, in either direction" {
  (bias, start, rate) = each((0.01, 240s, -1.0), (0.01, 400s, 1.0), (0.05, 50s, -1.0))
  var trip = each_trip(resting)
  trip.robot.rig.bias = up * bias
  trip.go(5s, magnet)
  trip.go(start - 5s, clean)
  trip.go(3150ms, clean, rate)
  trip.expect_back(start + 15s, start + 120s)
}

test "turning to and fro through 57 degrees doesn't let a magnet in" {
  var trip = each_trip()
  trip.expect_back(2s, 30s)
  for second in 30..150 {
    rate = if not (40 <= second < 140) { 0.0 } else if second % 2 == 0 { 1.0 } else { -1.0 }
    report = trip.report(1s, magnet, up * rate)
    expect report.used == 0.0 and report.worst_error <= 5.0
  }

  expect trip.report(1s, clean).worst_error <= 5.0
  trip.expect_back(151s, 240s)
}

test "ten minutes at rest with a bias don't let a magnet in" {
  var trip = each_trip(resting)
  trip.robot.rig.bias = up * 0.05
  trip.expect_back(2s, 30s)
  report = trip.report(600s, magnet)
  expect report.used == 0.0 and report.worst_error <= 5.0
  expect trip.report(1s, clean).worst_error <= 5.0
  trip.expect_back(631s, 720s)
}
