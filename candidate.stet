// A field that may replace the expected one. It's a row of readings that, apart from strays, agree
// with each other but not with the expected field.
import math { pi }
import extra/space
import ./blips { Blips }
import ./geometry { Vector, about_up }
import ./likeness { mean_with, mismatch }
import ./load { Gauge, Load }
import ./memory { Tally }
import ./poses { Poses, Sighting, by_gyroscope, confirming_turn }
import ./settings { Field, Settings }
import ./timeline { Elapsed }

// Noise takes the odd reading past a tolerance. A candidate outlives readings that are within this
// many tolerances of it, until they've gone on for longer than max_stray_time.
const stray_leeway = 2.0
const max_stray_time = 300ms

// How far a steady field's north may wander, however tight heading_tolerance is. With much less, a
// noisy compass would never learn a field at all.
const min_wander = pi / 12.0

// If noise let this share of a new field's readings pass for the old one, they've been correcting
// the heading all along. Finding it afresh would only swap it for one noisy reading.
const min_share_in_use = 0.25

// Which known field a reading is taken to be of. Only an unknown one can be the candidate's own.
pub type Source =
  | expected  // It's plainly the expected field.
  | awaited   // It's the remembered field that can come back with no turn.
  | unknown

pub type Candidate {
  pub readonly mean: Field,
  // The gauge at its latest reading, and the mean load at all of them.
  pub readonly gauge: Gauge,
  mean_load: Load,
  // The readings' sum in the world's axes, which gives their mean direction. It moves with drift.
  total: Vector,
  count: F64 = 1.0,
  pub readonly age: Duration = 0s,
  // How long its latest readings have been strays.
  stray_time: Duration = 0s,
  // The readings that it has been paused for.
  pub readonly blips: Blips = Blips(),
  // How long its readings have passed for the expected field.
  pub readonly time_in_use: Duration = 0s,
  poses: Poses,
}

// Its sightings are in the world's axes. The gyroscope alone would have turned those further by
// `missed` radians.
pub fn Candidate.new(first: Sighting, missed: F64) -> Candidate {
  (load, seen) = (first.gauge.load, about_up(missed).rotate(first.reading))
  Candidate {
    mean: first.field,
    gauge: first.gauge,
    mean_load: load,
    total: first.reading,
    poses: Poses(by_gyroscope(first.rotation, missed), seen, load),
  }
}

pub fn Candidate.can_take(self, sighting: Sighting, source: Source, settings: Settings) -> Bool {
  not @is_stray(sighting, source, settings)
    or (@can_stray() and @agrees_with(sighting, settings, stray_leeway))
}

// Adds a reading that it can take.
pub fn Candidate.extend(
  edit self,
  sighting: Sighting,
  source: Source,
  expected: Field?,
  missed: F64,
  settings: Settings,
) {
  Sighting { rotation, reading, field, gauge, elapsed } = sighting
  @stray_time = if @is_stray(sighting, source, settings) { @stray_time + elapsed } else { 0s }
  @age += elapsed
  @blips = @blips.resumed(elapsed)

  @count += 1.0
  @mean = mean_with(@mean, field, @count)
  @total = @drifted_total(reading, elapsed, settings) + reading
  @gauge = gauge
  @mean_load += (gauge.load - @mean_load) / @count

  @poses.add_reading(about_up(missed).rotate(reading), elapsed)
  @poses.sweep_to(by_gyroscope(rotation, missed), gauge, settings)

  reason = mismatch(field, expected else return, settings)
  if reason is none { @time_in_use += elapsed }

  // A bend moves dip and north. That mustn't break a candidate whose strength shows a new field.
  if reason == :strength and gauge.shows_push(settings) {
    @poses.follow_bend(edit @mean)
    @total = reading
  }
}

// Waits out a reading that it can't take.
pub fn Candidate.pause(edit self, elapsed: Elapsed) {
  @stray_time += elapsed
  @blips.add(elapsed)
}

pub fn Candidate.allow_for(edit self, correction: F64) {
  @total = about_up(correction).rotate(@total)
}

pub fn Candidate.is_straying(self) -> Bool { @stray_time != 0s }

// Whether it outlives one more stray.
pub fn Candidate.can_stray(self) -> Bool { @stray_time <= max_stray_time }

pub fn Candidate.has_turned(self) -> Bool { @poses.show_turn(confirming_turn) }

pub fn Candidate.was_in_use(self) -> Bool {
  @time_in_use.float_seconds() >= @age.float_seconds() * min_share_in_use
}

pub fn Candidate.tally(self) -> Tally {
  Tally { field: @mean, load: max(@gauge.load, @mean_load), time: @age, has_turned: @has_turned() }
}

fn Candidate.is_stray(self, sighting: Sighting, source: Source, settings: Settings) -> Bool {
  source != :unknown or not @agrees_with(sighting, settings)
}

fn Candidate.agrees_with(self, sighting: Sighting, settings: Settings, leeway: F64 = 1.0) -> Bool {
  if mismatch(sighting.field, @mean, settings, leeway) is not none { return false }

  // Once it has stayed put through a turn, it may drift at any rate.
  if @has_turned() { return true }
  @swing_to(sighting.reading).abs() <= max(settings.heading_tolerance, min_wander) * leeway
}

fn Candidate.swing_to(self, reading: Vector) -> F64 {
  space.signed_angle_between(@total.xy(), reading.xy())
}

// The total, turned toward a reading by as much as the heading could have drifted. Otherwise a bias
// that only the compass could teach would keep the compass out for good.
fn Candidate.drifted_total(self, reading: Vector, elapsed: Elapsed, settings: Settings) -> Vector {
  // The real bias and the learned one may be at opposite limits, and noise needs some room too.
  most = 3.0 * settings.max_bias * elapsed.float_seconds()
  about_up(@swing_to(reading).clamp(-most, most)).rotate(@total)
}
