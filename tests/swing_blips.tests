// Blips that swing the field's north, while the heading waits for the clean field or is mended.
import fusion { Vector }
import ./devices { Degrees, Pace, cheap_compass, each_device }
import ./fields { clean, swung }
import ./rig { Rig }

// Swings the field for `length` at the start of each `interval`, and returns when the heading was
// last over 3 degrees off.
fn Rig.run_with_blips(
  edit self,
  until: Duration,
  degrees: Int,
  length: Duration,
  interval: Duration,
) -> Duration {
  start = @time
  var last_wrong = 0s
  while @time < until {
    is_blip = (@time - start).ms() % interval.ms() < length.ms()
    _ = @step_in(if is_blip { swung(clean, degrees) } else { clean })
    if @error() > 3.0 { last_wrong = @time }
  }

  last_wrong
}

test "blips that point the way of a swing that was believed don't keep the heading wrong" {
  var device = each_device()
  device.go(60s, clean)
  device.go(12s, swung(clean, 120))
  expect device.run_with_blips(300s, 120, each(100ms, 10ms), 8s) < 150s
}

test "a swing that's nearly always there doesn't drag a heading that's right" {
  var device = each_device()
  expect device.time_to_settle(60s, clean) < 10s
  expect device.run_with_blips(300s, 40, 6s, 6100ms) == 0s
}

type Tenths = Int where 1 <= it <= 10
type Percent = Int where 0 <= it <= 100
type SwingDegrees = Int where 90 <= it <= 270
type SwingSeconds = Int where 11 <= it <= 14

// The ways that blips point, in turn. None is the way of the swing before them.
type Ways = List<Degrees?> where 1 <= it.size <= 3

// They last up to a second each, and a tenth of the time at most.
data Blips { tenths: Tenths, extra_gap: Percent, phase: Percent, ways: Ways }

fn Blips.degrees_at(self, time: Duration, swing: Int) -> Int {
  interval = 1000 * @tenths + 100 * @extra_gap
  at = time.ms() + interval * @phase / 100
  if at % interval >= 100 * @tenths { return 0 }
  @ways[at / interval % @ways.size] else swing
}

// Whether a field is within the tolerance of the filter's north, or noise could take it there.
fn Rig.could_pass_for_clean(self, field: Vector) -> Bool {
  reading = @filter.orientation().rotate(@sensed(field))
  reading.x.atan2(reading.y).abs().to_degrees() <= 16.0 + 14.0 * (@noise.compass else 0.0)
}

// Expects the clean field to be used once it has been there for 10 s in all, and to mend the
// heading. Blips that would look like a clean field to the wrong heading are skipped.
fn Rig.expect_one_wait(edit self, blips: Blips, swing: Int) {
  // Noise mixes up the clean field's readings with those of a blip that points almost its way.
  is_distinct = @noise.compass is none or blips.ways.all(way => (way else swing).abs() >= 35)

  // A wait only runs while the heading is off by more than the tolerance.
  is_waiting = not @could_pass_for_clean(clean)
  var clean_time = 0s
  for count in 0..2m / @period {
    field = swung(clean, blips.degrees_at(@period * count, swing))
    if field != clean and not @could_pass_for_clean(field) {
      _ = @step_in(field)
      continue
    }

    clean_time += @period
    is_due = clean_time >= 10s and not @could_pass_for_clean(clean)
    step = @step_in(clean)

    // Once in a million readings, noise takes one past the tolerance of strength.
    is_stray = @noise.compass is not none and step.compass == :wrong_strength
    if is_due and is_waiting and is_distinct { expect step.compass == :used or is_stray }
  }

  expect @error() <= 3.0
}

fn settled_device(pace: Pace, is_noisy: Bool, seed: u64) -> Rig {
  rig = Rig { period: pace.period }
  var device = rig.with_noise(cheap_compass, if is_noisy { seed } else { none })
  device.go(20s, clean)
  device
}

test "after a swing that was believed, no blips start the clean field's wait again" (
  pace: Pace,
  swing: SwingDegrees,
  seconds: SwingSeconds,
  blips: Blips,
  is_noisy: Bool,
  seed: u64,
) {
  var device = settled_device(pace, is_noisy, seed)
  device.go(1s * seconds, swung(clean, swing))

  // The wait only starts with the clean field's first reading.
  _ = device.step_in(clean)
  device.expect_one_wait(blips, swing)
}

test "after a knock, no blips start the clean field's wait again" (
  pace: Pace,
  knock: SwingDegrees,
  blips: Blips,
  is_noisy: Bool,
  seed: u64,
) {
  var device = settled_device(pace, is_noisy, seed)
  device.knock(knock)
  _ = device.step_in(clean)
  device.expect_one_wait(blips, 90)
}

test "a noisy blip that's taken for the clean field doesn't keep the heading wrong" {
  var device = settled_device(:fast, true, 6)
  device.go(14s, swung(clean, 90))
  device.expect_one_wait(Blips { tenths: 9, extra_gap: 16, phase: 10, ways: [15] }, 90)
}

test "a swing that's there for four fifths of the time doesn't interrupt a heading's mending" {
  var device = each_device()
  device.go(20s, clean)
  device.knock(60)
  device.go(11s, clean)
  interval = each(500ms, 2s, 5s)
  expect device.run_with_blips(4m, -90, interval * 4 / 5, interval) < 3m
}

test "a reading that noise takes past the tolerance of strength doesn't start the wait again" {
  var device = settled_device(:slow, true, 2558200131825101490)
  device.knock(152)
  _ = device.step_in(clean)
  device.expect_one_wait(Blips { tenths: 1, extra_gap: 0, phase: 0, ways: [none] }, 90)
}
