// Tells the Earth's magnetic field from a disturbed one, by its strength and its dip.
import math { pi }
import extra/space
import ./blips { Blips }
import ./geometry { Rotation, Vector, about_up }
import ./likeness {
  Mismatch, field_of, is_near_field, is_nearer, is_same, mean_with, mismatch, passes_for,
}
import ./load { Gauge, Load }
import ./memory { Memory, Tally }
import ./poses { Poses, Sighting, by_gyroscope, confirming_turn }
import ./settings { Field, Settings }
import ./stay { StayWatch }
import ./timeline { Elapsed }

// How long the first field has to hold steady before it's taken for the Earth's.
const first_learning_time = 1s

// Noise takes the odd reading past a tolerance. A candidate outlives readings that are within this
// many tolerances of it, until they've gone on for longer than max_stray_time.
const stray_leeway = 2.0
const max_stray_time = 300ms

// A reading that's over this many tolerances from the expected field starts a candidate, even if
// it's used. Otherwise a turn in a field that only just passes would be lost if it then stopped
// passing.
const plain_leeway = 0.9

// How far a steady field's north may wander, however tight heading_tolerance is. With much less, a
// noisy compass would never learn a field at all.
const min_wander = pi / 12.0

// If noise let this share of a new field's readings pass for the old one, they've been correcting
// the heading all along. Finding it afresh would only swap it for one noisy reading.
const min_share_in_use = 0.25

pub type Verdict = expected | learning | newly_learned | disturbed(Mismatch)

pub type FieldWatch {
  pub readonly expected: Field?,
  candidate: Candidate? = none,
  memory: Memory = Memory(),
  stays: StayWatch = StayWatch(),
  // In radians, how far the gyroscope has turned on the level while rests held the orientation.
  held_turn: F64 = 0.0,
  // In radians, how far the compass has turned the heading.
  corrected: F64 = 0.0,
}

// Readings in a row that, apart from strays, agree with each other but not with the expected field.
type Candidate {
  mean: Field,
  // The gauge at its latest reading, and the mean load at all of them.
  gauge: Gauge,
  mean_load: Load,
  // The readings' sum in the world's axes, which gives their mean direction. It moves with drift.
  total: Vector,
  count: F64 = 1.0,
  age: Duration = 0s,
  // How long its latest readings have been strays.
  stray_time: Duration = 0s,
  // The readings that it has been paused for.
  blips: Blips = Blips(),
  // How long its readings have passed for the expected field.
  time_in_use: Duration = 0s,
  poses: Poses,
}

pub fn FieldWatch.new(settings: Settings) -> FieldWatch {
  FieldWatch { expected: settings.local_field }
}

// Ends the candidate and the stay that a jump in time has broken.
pub fn FieldWatch.restart(edit self, settings: Settings) {
  @drop_candidate(settings)
  @stays = StayWatch()
}

// Call this when the heading has been corrected, as a stray that passes for the expected field can
// do, so that the correction isn't taken for a swing or a turn.
pub fn FieldWatch.allow_for(edit self, correction: F64) {
  @corrected += correction
  if edit @candidate is some(candidate) {
    candidate.total = about_up(correction).rotate(candidate.total)
  }
}

// Call this when a rest keeps the gyroscope from turning the orientation. The rest may really be a
// slow turn, which has to count toward a quarter turn like any other.
pub fn FieldWatch.note_held_turn(edit self, angle: F64) { @held_turn += angle }

// Looks for a quarter turn in the expected field. The reading is in the device's axes.
pub fn FieldWatch.follow_turn(
  edit self,
  compass: Vector,
  tilt: Rotation,
  gauge: Gauge,
  elapsed: Elapsed,
  settings: Settings,
) {
  if settings.local_field is not none { return }
  rotation = by_gyroscope(tilt, @held_turn)
  sighting = Sighting(rotation, rotation.rotate(compass), gauge, elapsed)
  if @stays.follow(sighting, @memory.creditable(), settings) is some(field) {
    @memory.note_turn(field, gauge, settings)
  }
}

// Judges a reading in the world's axes, which stands for `elapsed`. The gauge is the tilt's.
pub fn FieldWatch.check(
  edit self,
  reading: Vector,
  orientation: Rotation,
  gauge: Gauge,
  elapsed: Elapsed,
  settings: Settings,
) -> Verdict {
  // A reading passes exactly when it's near the field that's expected afterward.
  claim (result is :expected | :newly_learned) == is_near_field(reading, @expected, settings)
  claim (result == :learning) == (@expected is none)

  // A field that was given is never replaced, and nor is any on a reading that's near it.
  spec was_expected = old @expected
  claim if settings.local_field is not none or is_near_field(reading, was_expected, settings) {
    identical(@expected, was_expected) and result != :newly_learned
  }

  // The first field has to hold for a second, and a later one for recovery_time.
  spec held = (old self).time_held() + elapsed
  claim @time_held() <= held
  claim if held < (if was_expected is none { 1s } else { settings.recovery_time }) {
    identical(@expected, was_expected) and result != :newly_learned
  }

  field = field_of(reading)
  verdict = @judge(field, settings)

  // A field that the user gave is never replaced.
  if settings.local_field is not none { return verdict }

  @memory.count(field, gauge, elapsed, settings)
  is_expected = verdict == :expected
  is_plainly_expected = is_expected and not @doubts(field, gauge, settings)
  is_foreign = is_plainly_expected or @favors_awaited(field, settings)
  if edit @candidate is some(candidate) and candidate.can_take(reading, is_foreign, settings) {
    candidate.extend(reading, is_foreign, elapsed, settings)
    candidate.gauge = gauge
    candidate.mean_load += (gauge.load - candidate.mean_load) / candidate.count
    if is_expected { candidate.time_in_use += elapsed }
    missed = @held_turn - @corrected
    (rotation, seen) = (by_gyroscope(orientation, missed), about_up(missed).rotate(reading))
    candidate.poses.add_reading(seen, elapsed)
    candidate.poses.sweep_to(rotation, gauge, settings)

    // A bend moves dip and north. That mustn't break a candidate whose strength shows a new field.
    if verdict == :disturbed(:strength) and gauge.shows_push(settings) {
      candidate.poses.follow_bend(edit candidate.mean)
      candidate.total = reading
    }
  } else if is_plainly_expected {
    @drop_candidate(settings)
    return verdict
  } else if @can_pause(settings) and edit @candidate is some(candidate) {
    candidate.stray_time += elapsed
    candidate.blips.add(elapsed)
    return verdict
  } else {
    @drop_candidate(settings)
    missed = @held_turn - @corrected
    (rotation, seen) = (by_gyroscope(orientation, missed), about_up(missed).rotate(reading))
    @candidate = Candidate {
      mean: field,
      gauge,
      mean_load: gauge.load,
      total: reading,
      poses: Poses(rotation, seen, gauge.load),
    }
  }

  // The reading that ends the wait sets the heading, so it mustn't be a stray. One of those could
  // also be the clean field, coming back after a disturbance that didn't last.
  if not is_expected
      and @candidate is some(candidate)
      and candidate.stray_time == 0s
      and @field_earned_by(candidate, settings) is some(learned)
      and passes_for(field, learned, settings) {
    @expected = learned
    tally = Tally { ..candidate.tally(), field: learned }
    @memory.learn(tally, candidate.time_in_use, gauge, settings)
    was_in_use =
      candidate.time_in_use.float_seconds() >= candidate.age.float_seconds() * min_share_in_use
    @candidate = none
    return if was_in_use { :expected } else { :newly_learned }
  }

  verdict
}

fn FieldWatch.judge(self, field: Field, settings: Settings) -> Verdict {
  expected = @expected else return :learning
  reason = mismatch(field, expected, settings) else return :expected
  :disturbed(reason)
}

// Whether a reading that passes for the expected field could be of one that will replace it.
fn FieldWatch.doubts(self, field: Field, gauge: Gauge, settings: Settings) -> Bool {
  expected = @expected else return false
  mismatch(field, expected, settings, plain_leeway) is not none
    or @memory.suggests_replacement(field, gauge, settings)
    or is_nearer(field, @candidate?.mean, expected, settings)
}

// Whether a reading is of the field that can come back, and the candidate isn't. If it joined the
// candidate, that field would have to wait until it outweighed all the readings there.
fn FieldWatch.favors_awaited(self, field: Field, settings: Settings) -> Bool {
  awaited = @memory.awaited() else return false
  candidate = @candidate else return false
  if not passes_for(field, awaited, settings) { return false }
  if is_nearer(field, awaited, candidate.mean, settings) { return true }
  if passes_for(candidate.mean, awaited, settings) { return false }

  // A candidate that only has its wait to finish keeps the readings that are the same as it.
  is_due = candidate.has_turned()
    or @memory.field_without_turn(candidate.mean, candidate.gauge, settings) is not none
  not (is_due and is_same(field, candidate.mean, settings))
}

// The field to expect from now on, if a candidate has done enough to change it.
fn FieldWatch.field_earned_by(self, candidate: Candidate, settings: Settings) -> Field? {
  is_first = @expected is none
  wait = if is_first { first_learning_time } else { settings.recovery_time }
  if candidate.age < wait { return none }
  earned = if is_first or candidate.has_turned() {
    candidate.mean
  } else {
    try @memory.field_without_turn(candidate.mean, candidate.gauge, settings)
  }

  @memory.recognized(earned, settings)
}

// A field that has proved steady waits out a blip of a third one, however far off that is. One that
// needs no turn waits out longer blips, as the heading does.
fn FieldWatch.can_pause(self, settings: Settings) -> Bool {
  candidate = @candidate else return false
  (candidate.age >= first_learning_time and candidate.stray_time <= max_stray_time)
    or (candidate.blips.are_brief()
      and @memory.field_without_turn(candidate.mean, candidate.gauge, settings) is not none)
}

// A field that held steady is worth remembering, or a disturbance could undo a turn that was made
// in it before its wait was up.
fn FieldWatch.drop_candidate(edit self, settings: Settings) {
  candidate = @candidate else return
  if candidate.age >= first_learning_time {
    @memory.pass_over(candidate.tally(), candidate.time_in_use, candidate.gauge, settings)
  }

  @candidate = none
}

fn Candidate.tally(self) -> Tally {
  Tally { field: @mean, load: max(@gauge.load, @mean_load), time: @age, has_turned: @has_turned() }
}

fn Candidate.has_turned(self) -> Bool { @poses.show_turn(confirming_turn) }

// A reading is foreign if it's taken to be of another field that's known.
fn Candidate.can_take(self, reading: Vector, is_foreign: Bool, settings: Settings) -> Bool {
  not @is_stray(reading, is_foreign, settings)
    or (@stray_time <= max_stray_time and @agrees_with(reading, settings, stray_leeway))
}

fn Candidate.is_stray(self, reading: Vector, is_foreign: Bool, settings: Settings) -> Bool {
  is_foreign or not @agrees_with(reading, settings)
}

fn Candidate.agrees_with(self, reading: Vector, settings: Settings, leeway: F64 = 1.0) -> Bool {
  if mismatch(field_of(reading), @mean, settings, leeway) is not none { return false }

  // Once it has stayed put through a turn, it may drift at any rate.
  if @has_turned() { return true }
  @swing_to(reading).abs() <= max(settings.heading_tolerance, min_wander) * leeway
}

fn Candidate.swing_to(self, reading: Vector) -> F64 {
  space.signed_angle_between(@total.xy(), reading.xy())
}

// The total, turned toward a reading by as much as the heading could have drifted. Otherwise a bias
// that only the compass could teach would keep the compass out for good.
fn Candidate.drifted_total(self, reading: Vector, elapsed: Elapsed, settings: Settings) -> Vector {
  // The real bias and the learned one may be at opposite limits, and noise needs some room too.
  most = 3.0 * settings.max_bias * elapsed.float_seconds()
  about_up(@swing_to(reading).clamp(-most, most)).rotate(@total)
}

fn Candidate.extend(
  edit self,
  reading: Vector,
  is_foreign: Bool,
  elapsed: Elapsed,
  settings: Settings,
) {
  @stray_time = if @is_stray(reading, is_foreign, settings) { @stray_time + elapsed } else { 0s }
  @count += 1.0
  @mean = mean_with(@mean, field_of(reading), @count)
  @total = @drifted_total(reading, elapsed, settings) + reading
  @age += elapsed
  @blips = @blips.resumed(elapsed)
}

// The definitions below are only for claims.

// How long a field other than the expected one has held.
pub spec fn FieldWatch.time_held(self) -> Duration { max(@candidate?.age else 0s, 0s) }
