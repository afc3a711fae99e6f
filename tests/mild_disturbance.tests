// Disturbances that are near the Earth's field, or near the edge of its tolerances.
import fusion { Vector }
import vectors { vec3 }
import ./trip { Trip, clean, each_trip }

const strong: Vector = vec3(14.0, 24.0, -63.0)

// The clean field is 10.5% stronger than this, so noise passes a third of its readings off.
const weak: Vector = vec3(9.0, 15.0, -41.0)

fn trip_with_good_start() -> Trip {
  var trip = each_trip()
  trip.go(10s, clean)
  trip.go(4s, clean, 1.0)
  trip.go(586s, clean)
  trip
}

test "the clean field comes back after four disturbances, one of them mild" {
  var trip = trip_with_good_start()
  for field in [strong, vec3(0.0, 22.0, -48.0), strong, vec3(12.0, 20.0, -52.0)] {
    trip.go(12s, field, 0.3)
  }

  trip.expect_back(680s, 900s)
}

test "the clean field comes back in full after a disturbance at the edge of its tolerance" {
  var trip = trip_with_good_start()
  for field in [each(strong, weak), weak] { trip.go(12s, field, 0.3) }
  trip.expect_back(660s, 900s)
}
