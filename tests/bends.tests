// A vehicle's bends, whose sideways push passes for gravity and gives the field a wrong dip.
import ./rig { earth }
import ./trip { each_trip }

test "the compass comes back after one long bend" {
  var trip = each_trip(yaw: each(-90, 0, 90, 180))
  trip.go(60s, earth)
  trip.go(21s, earth, 0.15, 3.5)
  trip.expect_back(130s, 300s, earth)
}
