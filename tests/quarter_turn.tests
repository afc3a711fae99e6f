// What counts as a quarter turn.
import fusion { Filter, Sample, Settings, Vector }
import vectors { vec3 }
import ./devices { Degrees, Start, each_trip, resting }
import ./fields { clean, steel, swung }
import ./rig { Rig, up }

test "a turn of 80 degrees left and then 160 right is a quarter turn" {
  var trip = each_trip()
  trip.go(5s, steel)
  trip.go(15s, clean)
  trip.go(1400ms, clean, 1.0)
  trip.go(18600ms, clean)
  trip.go(2800ms, clean, -1.0)
  trip.expect_back(55s, 120s, clean)
}

test "a half turn counts after minutes at rest, in either direction" {
  (bias, start, rate) = each((0.01, 240s, -1.0), (0.01, 400s, 1.0), (0.05, 50s, -1.0))
  var trip = each_trip(resting)
  trip.bias = up * bias
  trip.go(5s, steel)
  trip.go(start - 5s, clean)
  trip.go(3150ms, clean, rate)
  trip.expect_back(start + 15s, start + 120s, clean)
}

test "turning to and fro through 57 degrees doesn't let a magnet in" {
  var trip = each_trip()
  trip.expect_back(2s, 30s, clean)
  for second in 30..150 {
    rate = if not (40 <= second < 140) { 0.0 } else if second % 2 == 0 { 1.0 } else { -1.0 }
    report = trip.report(1s, steel, up * rate)
    expect report.used == 0.0 and report.worst_error <= 5.0
  }

  expect trip.report(1s, clean).worst_error <= 5.0
  trip.expect_back(151s, 240s, clean)
}

test "ten minutes at rest with a bias don't let a magnet in" {
  var trip = each_trip(resting)
  trip.bias = up * 0.05
  trip.expect_back(2s, 30s, clean)
  report = trip.report(600s, steel)
  expect report.used == 0.0 and report.worst_error <= 5.0
  expect trip.report(1s, clean).worst_error <= 5.0
  trip.expect_back(631s, 720s, clean)
}

type Seconds = Int where 0 <= it <= 200
type Part = Int where -3 <= it <= 3
type Reach = Int where 0 <= it <= 42
type Lead = Int where 0 <= it <= 85

// A turn about a slanting or a level axis, to each side and back, which covers under 90 degrees.
data Rocking { bearing: Degrees, slant: Part, degrees: Reach }
type Rockings = List<Rocking> where it.size <= 4

// Returns whether any reading was believed.
fn Rig.rock(edit self, rockings: Rockings, field: Vector) -> Bool {
  var was_believed = false
  for rocking in rockings {
    axis = swung(vec3(1.0, 0.0, F64(rocking.slant)), rocking.bearing).normalize_or_zero()
    for factor in [1.0, -2.0, 1.0] {
      rate = axis * (F64(rocking.degrees).to_radians() * factor)
      if @report(1s, field, rate).believed > 0.0 { was_believed = true }
    }
  }

  was_believed
}

// What a device does before its quarter turn. It ends up `lead` degrees the other way.
data Prelude { rockings: Rockings, lead: Lead, parked: Seconds, is_clockwise: Bool }

fn Rig.make_quarter_turn(edit self, prelude: Prelude) {
  sign = if prelude.is_clockwise { -1.0 } else { 1.0 }
  @go(2s, clean)
  _ = @rock(prelude.rockings, clean)
  @go(1s, clean, -sign * F64(prelude.lead).to_radians())
  @go(1s * prelude.parked, clean)
  @go(1s, clean, sign * (97.0).to_radians())
}

test "a quarter turn learns the clean field, however the device turned or rested before it" (
  start: Start,
  prelude: Prelude,
) {
  var trip = start.trip()
  trip.go(5s, steel)
  trip.make_quarter_turn(prelude)
  trip.expect_believed(10s, clean)
}

test "a quarter turn keeps the clean field, however the device turned or rested before it" (
  start: Start,
  prelude: Prelude,
) {
  var trip = start.trip()
  trip.go(20s, clean)
  trip.make_quarter_turn(prelude)
  trip.go(12s, steel, 0.3)
  trip.expect_believed(12s, clean)
}

test "no shorter turns or rests add up to a quarter turn beside a magnet" (
  start: Start,
  parked: Seconds,
  rockings: Rockings,
) {
  var trip = start.trip()
  trip.go(1m, clean)
  expect trip.report(10s + 1s * parked, steel).believed == 0.0
  expect not trip.rock(rockings, steel)
  expect trip.report(20s, steel).believed == 0.0
}

test "pitching 40 degrees each way doesn't hide a turn of 50 each way" {
  var trip = each_trip()
  trip.go(20s, each(clean, steel))
  rockings: Rockings = [Rocking { bearing: 90, slant: 0, degrees: 40 }]
  trip.make_quarter_turn(Prelude { rockings, lead: 50, parked: 20, is_clockwise: false })
  trip.go(12s, clean * 2.0, 0.3)
  trip.expect_believed(12s, clean)
}

test "a slow circle counts though it cancels a bias that the compass has taught" {
  var trip = each_trip()
  trip.bias = up * 0.03
  trip.go(200s, clean)
  trip.go(210s, clean, -0.03)
  trip.go(12s, steel, 0.3)
  trip.expect_believed(12s, clean)
}

test "a field that spins with the device doesn't seem to turn because its mean lags" {
  settings = Settings { heading_tolerance: (102.0).to_radians(), recovery_time: 500ms }
  var rig = Rig { filter: Filter(settings), field: clean, period: 100ms }
  _ = rig.run(30s)
  for _ in 0..100 {
    sample = Sample { ..rig.next_sample(up * 9.048), compass: steel }
    expect rig.filter.update(sample).compass == :wrong_strength
  }
}

// In microtesla. From 30 on the level, the compass shows under 84 degrees of any turn.
type Sideways = Int where 30 <= it <= 40
type Downward = Int where 40 <= it <= 100

// In twentieths of a radian per second, and in seconds.
type SpinRate = Int where -16 <= it <= 16
type SpinTime = Int where 5 <= it <= 40
type Spins = List<(SpinRate, SpinTime)> where 1 <= it.size <= 4

test "no turns on the spot make a quarter turn, if a magnet on the device hides it" (
  start: Start,
  sideways: Sideways,
  downward: Downward,
  spins: Spins,
) {
  var trip = start.trip()
  trip.go(25s, clean)
  trip.period = 10ms
  trip.fixed_magnet = vec3(F64(sideways), 0.0, -F64(downward))
  for (rate, seconds) in spins {
    expect trip.report(1s * seconds, clean, up * (F64(rate) / 20.0)).believed == 0.0
  }
}
