// Disturbances that are near the Earth's field, or near the edge of its tolerances.
import fusion { Vector }
import vectors { vec3 }
import ./devices { Degrees, Start, each_trip }
import ./fields { Place, clean, strong }
import ./rig { Rig, pose }

// The clean field is 10.5% stronger than this, so noise passes a third of its readings off.
const weak: Vector = vec3(9.0, 15.0, -41.0)

fn trip_with_good_start() -> Rig {
  var trip = each_trip()
  trip.go(10s, clean)
  trip.go(4s, clean, 1.0)
  trip.go(586s, clean)
  trip
}

test "the clean field comes back after four disturbances, one of them mild" {
  var trip = trip_with_good_start()
  for field in [strong, vec3(0.0, 22.0, -48.0), strong, vec3(12.0, 20.0, -52.0)] {
    trip.go(12s, field, 0.3)
  }

  trip.expect_back(680s, 900s, clean)
}

test "the clean field comes back in full after a disturbance at the edge of its tolerance" {
  var trip = trip_with_good_start()
  for field in [each(strong, weak), weak] { trip.go(12s, field, 0.3) }
  trip.expect_back(660s, 900s, clean)
}

// In hundredths of a tolerance.
type Offset = Int where -250 <= it <= 250
type Edge = Int where 85 <= it <= 115
type Amount = anywhere(Offset) | over(Edge) | under(Edge)

fn Amount.tolerances(self) -> F64 {
  match self {
    :anywhere(offset) => F64(offset) / 100.0
    :over(edge) => F64(edge) / 100.0
    :under(edge) => -F64(edge) / 100.0
  }
}

type Seconds = Int where 2 <= it <= 40

data Disturbance {
  strength: Amount,
  dip: Amount,
  swing: Degrees,
  // With none, it's just long enough to be learned.
  seconds: Seconds?,
  is_still: Bool,
}

type Disturbances = List<Disturbance> where it.size <= 8

fn Disturbance.span(self) -> Duration { 1s * (@seconds else 12) }

fn Rig.suffer(edit self, disturbance: Disturbance, local: Vector) {
  turned = pose(F64(disturbance.swing), 0.0, 10.0 * disturbance.dip.tolerances()).rotate(local)
  field = turned * (1.0 + 0.1 * disturbance.strength.tolerances())
  @go(disturbance.span(), field, if disturbance.is_still { 0.0 } else { 0.3 })
}

test "after a quarter turn, the Earth's field comes back in full from any shorter disturbances" (
  start: Start,
  place: Place,
  first: Disturbance?,
  disturbances: Disturbances,
) {
  var trip = start.trip()
  if first is some(disturbance) {
    trip.suffer(disturbance, place.field)
    trip.go(disturbance.span(), place.field)
  }

  trip.go(4s, place.field, 1.0)
  trip.go(12s, place.field)
  for disturbance in disturbances { trip.go(disturbance.span(), place.field) }
  for disturbance in disturbances { trip.suffer(disturbance, place.field) }

  // A first field at the edge has some of the Earth's time, so the Earth's may have to catch up.
  trip.go(if first is none { 15s } else { trip.time }, place.field)

  // A first field that almost every clean reading passes for may be kept, so it never had them all.
  expect trip.report(30s, place.field).believed >= if first is none { 0.99 } else { 0.95 }
}

test "a quarter turn counts after a long stay in a field that's near the clean one" {
  var trip = each_trip()
  trip.go(60s, clean)
  trip.go(300s, vec3(0.0, 22.0, -50.0))
  trip.go(7s, clean, 1.0)
  trip.go(12s, strong, 0.3)
  trip.expect_believed(12s, clean)
}

test "a long stay in a field that's near the clean one doesn't lengthen the clean one's wait" {
  var trip = trip_with_good_start()
  trip.go(12s, strong, 0.3)
  trip.go(300s, clean * 1.11)
  trip.expect_believed(12s, clean)
}

test "a first field that most clean readings pass for gives way for good after a quarter turn" {
  var trip = each_trip()
  trip.go(20s, clean * 1.1)
  trip.go(200s, clean)
  trip.go(2s, clean, 1.0)
  trip.expect_believed(10s, clean)
  trip.go(12s, strong, 0.3)
  trip.expect_believed(12s, clean)
}

test "a mild disturbance doesn't take the clean field's time from before its quarter turn" {
  var trip = each_trip()
  trip.go(200s, clean)
  for field in [strong, clean * 1.07, clean] { trip.go(12s, field, 0.3) }
  trip.go(100s, strong, 0.3)
  trip.expect_believed(12s, clean)
}

test "a field that the clean one is just inside comes back from one that it's on the edge of" {
  var trip = Start { yaw: 0, bias: 0, can_rest: false, seed: none }.trip()
  trip.go(12s, pose(0.0, 0.0, 8.5).rotate(clean) * 0.915, 0.3)
  trip.go(4s, clean, 1.0)
  trip.go(1m, clean)
  trip.go(12s, pose(0.0, 0.0, 10.0).rotate(clean) * 1.007, 0.3)
  trip.go(each(0s, 12s), clean * 1.085)
  trip.expect_believed(15s, clean)
}

test "a quarter turn counts though the first field is exactly a tolerance from the clean one" {
  var trip = Start { yaw: 0, bias: 0, can_rest: false, seed: none }.trip()
  first = Disturbance { strength: :over(85), dip: :over(100), swing: 0, seconds: 2, is_still: true }
  second = Disturbance { ..first, dip: :over(85), seconds: none }
  trip.suffer(first, clean)
  trip.go(2s, clean)
  trip.go(4s, clean, 1.0)
  trip.go(36s, clean)
  trip.suffer(second, clean)
  trip.suffer(Disturbance { ..second, strength: :under(91), is_still: false }, clean)
  trip.expect_believed(15s, clean)
}

test "a first field that got the clean one's turn keeps the clean one's time too" {
  var trip = Start { yaw: 0, bias: 0, can_rest: false, seed: none }.trip()
  field = Place.far_north.field
  first = Disturbance {
    strength: :under(85),
    dip: :over(100),
    swing: 0,
    seconds: none,
    is_still: false,
  }

  trip.suffer(first, field)
  trip.go(12s, field)
  trip.go(4s, field, 1.0)
  trip.go(56s, field)
  second = Disturbance { ..first, strength: :anywhere(0), dip: :anywhere(200) }
  trip.suffer(second, field)
  trip.suffer(Disturbance { ..second, dip: :anywhere(108), seconds: 32 }, field)
  trip.expect_believed(15s, field)
}

test "a first field that the clean one is just inside isn't held up by a slight disturbance" {
  var trip = Start { yaw: 0, bias: 0, can_rest: false, seed: none }.trip()
  trip.go(12s, pose(0.0, 0.0, -9.7).rotate(clean), 0.3)
  trip.go(1m, clean)
  trip.go(12s, strong, 0.3)
  trip.go(12s, pose(0.0, 0.0, 2.6).rotate(clean))
  trip.expect_believed(15s, clean)
}

test "a quarter turn still counts when the clean field stops passing for the first one" {
  var trip = Start { yaw: 0, bias: 0, can_rest: false, seed: none }.trip()
  trip.go(7s, clean / 0.901)
  trip.go(20s, clean, 0.3)
  trip.expect_believed(30s, clean * 0.997)
}
