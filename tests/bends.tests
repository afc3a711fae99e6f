// A vehicle's bends, whose sideways push passes for gravity and gives the field a wrong dip.
import fusion { Settings, Vector }
import vectors { vec3 }
import ./devices { Start, each_gain, each_trip, resting }
import ./fields { Place, clean, earth, steel }
import ./rig { Rig, Shake, g, pose, up }

test "the compass comes back after one long bend" {
  var trip = each_trip(yaw: each(-90, 0, 90, 180))
  trip.gain = each_gain()
  trip.go(60s, earth)
  trip.go(21s, earth, 0.15, 3.5)
  trip.expect_back(130s, 300s, earth)
}

// In hundredths of a radian per second.
type BendRate = Int where 8 <= it <= 60

// In tenths of a meter per second squared, under the most that passes for gravity.
type Ease = Int where 0 <= it <= 40

type Arc = Int where 0 <= it <= 500
type Seconds = Int where 0 <= it <= 60

data Bend { rate: BendRate, ease: Ease, degrees: Arc, is_clockwise: Bool }

// Each bend comes after that many seconds of going straight.
type Road = List<(Seconds, Bend)> where it.size <= 3

// How long it takes to turn by `degrees`, at a rate in radians per second.
fn time_to_turn(degrees: Int, rate: F64) -> Duration {
  1ms * ((F64(degrees).to_radians() / rate * 1000.0).abs().to_int() else panic("it turns"))
}

fn Rig.drive(edit self, bend: Bend, field: Vector, extra_degrees: Int = 0) {
  sign = if bend.is_clockwise { -1.0 } else { 1.0 }
  (rate, push) = (sign * F64(bend.rate) / 100.0, sign * F64(44 - bend.ease) / 10.0)
  @go(time_to_turn(bend.degrees + extra_degrees, rate), field, rate, push)
}

test "no bends shut out a field that was never disturbed, even from the first sample" (
  start: Start,
  place: Place,
  road: Road,
) {
  var trip = start.trip()
  for (seconds, bend) in road {
    trip.go(1s * seconds, place.field)
    trip.drive(bend, place.field)
  }

  trip.expect_believed(50s, place.field)
}

// It has the clean field's strength, and 28 degrees less dip.
const far_tipped: Vector = vec3(25.0, 30.0, -30.0)

test "a magnet that only changes the dip stays out, once the bends are two minutes past" (
  start: Start,
  road: Road,
) {
  var trip = start.trip()
  trip.go(25s, clean)
  for (seconds, bend) in road {
    trip.go(1s * seconds, clean)
    trip.drive(bend, clean)
  }

  trip.go(2m, clean)
  expect trip.report(5m, far_tipped).believed == 0.0
}

test "the clean field takes the dip back from a magnet that came just after a bend" {
  var trip = each_trip(yaw: each(-90, 90))
  trip.go(each(0s, 60s), clean)
  trip.go(21s, clean, 0.15, 3.5)
  trip.go(18s, far_tipped)
  trip.expect_believed(15s, clean)
}

test "the compass comes back after a bend, though the accelerometer is 3% off" {
  var trip = each_trip(Settings { gravity: g * each(0.97, 1.03) }, yaw: -90)
  trip.go(60s, earth)
  trip.go(21s, earth, 0.15, 3.5)
  trip.expect_back(130s, 160s, earth)
}

test "a push that's over before the first field is learned doesn't leave its dip at the edge" {
  var trip = Start { yaw: 0, bias: 0, can_rest: false, seed: 1 }.trip()
  trip.go(50ms * each(1..10), Place.equator.field, 0.09, 4.4)
  trip.expect_believed(50s, Place.equator.field)
}

test "the clean field comes back with no turn, after a circle was driven in it" {
  var trip = each_trip(yaw: each(-90, 0, 90, 180))
  trip.gain = each_gain()
  trip.go(30s, clean)
  trip.go(21s, clean, 0.3, 3.0)
  trip.go(99s, clean)
  trip.go(12s, steel, 0.3)
  trip.expect_back(175s, 300s, clean)
}

// In a steeper field, a bend can tip the estimate so far that north is lost. README.md says so.
type Dip = Int where -60 <= it <= 60

fn field_with(dip: Dip) -> Vector { pose(0.0, 0.0, -F64(dip)).rotate(vec3(0.0, 50.0, 0.0)) }

test "any bend of over a quarter turn counts as the Earth's field's quarter turn" (
  start: Start,
  dip: Dip,
  before: Seconds,
  bend: Bend,
  after: Seconds,
) {
  var trip = start.trip()
  field = field_with(dip)
  trip.go(2s + 1s * before, field)
  trip.drive(bend, field, extra_degrees: 135)
  trip.go(15s + 1s * after, field)
  trip.go(12s, field * 1.5, 0.3)
  trip.expect_believed(15s, field)
}

test "any bend of half a turn or more learns the Earth's field, after a start beside a magnet" (
  start: Start,
  dip: Dip,
  before: Seconds,
  bend: Bend,
) {
  var trip = start.trip()
  field = field_with(dip)
  trip.go(5s, field * 1.5)
  trip.go(1s * before, field)
  trip.drive(bend, field, extra_degrees: 180)
  trip.expect_believed(50s, field)
}

test "the time spent circling counts as time in the Earth's field" {
  var trip = each_trip()
  trip.go(10s, clean)
  trip.go(100s, clean, 0.3, 3.0)
  trip.go(90s, steel, 0.3)
  trip.go(12s, clean * 2.0, 0.3)
  trip.expect_believed(12s, clean)
}

test "a bend counts though it replaced the first dip before it had made a quarter turn" {
  var trip = Start { yaw: 3, bias: 0, can_rest: false, seed: 1 }.trip()
  field = field_with(0)
  trip.go(2s, field)
  trip.go(time_to_turn(150, 0.08), field, 0.08, 4.4)
  trip.go(15s, field)
  trip.go(12s, field * 1.5, 0.3)
  trip.expect_believed(15s, field)
}

test "bends of 43 degrees each way don't let a magnet in, though the gyroscope has drifted" {
  var trip = each_trip(resting, yaw: each(-110, -20, 70, 160))
  trip.bias = up * 0.05
  trip.go(30s, clean)
  trip.go(60s, steel)
  for sign in [1.0, -1.0, 1.0, -1.0] {
    trip.go(5s, steel, 0.15 * sign, 3.0 * sign)
    expect trip.report(10s, steel).believed == 0.0
  }
}

test "a bend of 80 degrees left and then one of 160 right make a quarter turn" {
  var trip = each_trip(yaw: each(-90, 0, 90, 180))
  trip.go(5s, steel)
  trip.go(15s, clean)
  trip.go(time_to_turn(80, 0.3), clean, 0.3, 2.0)
  trip.go(time_to_turn(160, 0.3), clean, -0.3, -2.0)
  trip.expect_believed(30s, clean)
}

test "a turn beside a magnet doesn't make the filter forget a field that it learned in a push" {
  var trip = each_trip(yaw: each(0, 90))
  trip.go(4s, clean, sideways: 3.0)
  trip.go(20s, clean, 0.3)
  trip.go(12s, far_tipped, 0.3)
  trip.expect_believed(12s, clean)
}

test "the clean dip is taken up though a bend left one at each edge of it" {
  var trip = Start { yaw: 1, bias: 0, can_rest: false, seed: 1 }.trip()
  field = field_with(0)
  trip.go(5s, field * 1.5)
  trip.go(19s, field)
  trip.go(time_to_turn(192, 0.29), field, 0.29, 4.3)
  trip.expect_believed(20s, field)
}

// This is a limit that README.md gives.
test "a magnet that only changes the dip can replace one that was just learned in a push" {
  (wait, is_believed) = each((5s, true), (1m, false))
  var trip = each_trip(yaw: 90)
  trip.go(30s, clean, sideways: 2.0)
  trip.go(wait, clean)
  expect (trip.report(20s, far_tipped).believed > 0.0) == is_believed
  trip.expect_believed(12s, clean)
}

// Each takes many samples past gravity_tolerance, so the rest hardly show a bend's strength.
fn each_rattle() -> Shake { Shake { up: each(1.5, 3.0), pace: each(145.0, 178.0) } }

test "the compass comes back after a bend on a rough road" {
  var trip = Start { yaw: each(-90, 0, 90, 180), bias: 0, can_rest: false, seed: 1 }.trip()
  trip.gain = each_gain()
  trip.go(each(0s, 5s), earth)
  trip.shake = each_rattle()
  trip.go(30s, earth)
  trip.go(21s, earth, 0.15, 3.5)
  trip.expect_believed(70s, earth)
}

test "a circle on a rough road counts as a quarter turn" {
  var trip = Start { yaw: each(-90, 0, 90, 180), bias: 0, can_rest: false, seed: 1 }.trip()
  trip.gain = each_gain()
  trip.go(each(0s, 5s), clean)
  trip.shake = each_rattle()
  trip.go(30s, clean)
  trip.go(21s, clean, 0.3, 3.0)
  trip.shake = none
  trip.go(60s, clean)
  trip.go(12s, steel, 0.3)
  trip.expect_believed(13s, clean)
}

// This is a limit that README.md gives.
test "a mild push from the very start is only told from a high accelerometer by a steady spell" {
  (push, is_noticed) = each((2.0, false), (3.0, true))
  var trip = each_trip()
  trip.go(30s, clean, sideways: push)
  trip.shake = Shake { up: 2.0, pace: 11.0 }
  trip.go(2m, clean)
  expect (trip.report(20s, clean).believed > 0.5) == is_noticed
  trip.shake = none
  trip.expect_believed(20s, clean)
}

test "a mild bend from the very start gives the compass back, whatever the accelerometer's gain" {
  var trip = Start { yaw: each(-90, 0, 90, 180), bias: 0, can_rest: false, seed: 1 }.trip()
  trip.gain = each_gain()
  trip.go(40s, earth, 0.08, each(1.8, 2.1))
  trip.expect_believed(50s, earth)
}

test "a bend that's only just noticed counts as a quarter turn" {
  var trip = Start { yaw: -169, bias: 0, can_rest: false, seed: 10 }.trip()
  field = field_with(0)
  trip.go(each(2s, 60s), field)
  trip.go(time_to_turn(135, 0.08), field, 0.08, each(1.0, 1.1, 1.2))
  trip.go(15s, field)
  trip.go(12s, field * 1.5, 0.3)
  trip.expect_believed(15s, field)
}
