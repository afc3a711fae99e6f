// Tells the Earth's magnetic field from a disturbed one, by its strength and its dip.
import ./candidate { Candidate, Source }
import ./geometry { Rotation, Vector }
import ./likeness { Mismatch, is_near_field, is_nearer, is_same, mismatch, passes_for }
import ./load { Gauge }
import ./memory { Memory, Tally }
import ./poses { Sighting, by_gyroscope }
import ./settings { Field, Settings }
import ./stay { StayWatch }
import ./timeline { Elapsed }

// How long the first field has to hold steady before it's taken for the Earth's.
const first_learning_time = 1s

// A reading that's over this many tolerances from the expected field starts a candidate, even if
// it's used. Otherwise a turn in a field that only just passes would be lost if it then stopped
// passing.
const plain_leeway = 0.9

pub type Verdict = expected | learning | newly_learned | disturbed(Mismatch)

pub type FieldWatch {
  pub readonly expected: Field?,
  candidate: Candidate? = none,
  memory: Memory = Memory(),
  stays: StayWatch = StayWatch(),
  // In radians, how far the gyroscope has turned on the level while rests held the orientation.
  held_turn: F64 = 0.0,
  // In radians, how far the compass has turned the heading.
  corrected: F64 = 0.0,
}

pub fn FieldWatch.new(settings: Settings) -> FieldWatch {
  FieldWatch { expected: settings.local_field }
}

// Ends the candidate and the stay that a jump in time has broken.
pub fn FieldWatch.restart(edit self, settings: Settings) {
  @drop_candidate(settings)
  @stays = StayWatch()
}

// Call this when the heading has been corrected, as a stray that passes for the expected field can
// do, so that the correction isn't taken for a swing or a turn.
pub fn FieldWatch.allow_for(edit self, correction: F64) {
  @corrected += correction
  if edit @candidate is some(candidate) { candidate.allow_for(correction) }
}

// Call this when a rest keeps the gyroscope from turning the orientation. The rest may really be a
// slow turn, which has to count toward a quarter turn like any other.
pub fn FieldWatch.note_held_turn(edit self, angle: F64) { @held_turn += angle }

// Looks for a quarter turn in the expected field. The reading is in the device's axes.
pub fn FieldWatch.follow_turn(
  edit self,
  compass: Vector,
  tilt: Rotation,
  gauge: Gauge,
  elapsed: Elapsed,
  settings: Settings,
) {
  if settings.local_field is not none { return }
  rotation = by_gyroscope(tilt, @held_turn)
  sighting = Sighting(rotation, rotation.rotate(compass), gauge, elapsed)
  if @stays.follow(sighting, @memory.creditable(), settings) is some(field) {
    @memory.note_turn(field, gauge, settings)
  }
}

// Judges a reading in the world's axes, which stands for `elapsed`. The gauge is the tilt's.
pub fn FieldWatch.check(
  edit self,
  reading: Vector,
  orientation: Rotation,
  gauge: Gauge,
  elapsed: Elapsed,
  settings: Settings,
) -> Verdict {
  // A reading passes exactly when it's near the field that's expected afterward.
  claim (result is :expected | :newly_learned) == is_near_field(reading, @expected, settings)
  claim (result == :learning) == (@expected is none)

  // A field that was given is never replaced, and nor is any on a reading that's near it.
  spec was_expected = old @expected
  claim if settings.local_field is not none or is_near_field(reading, was_expected, settings) {
    identical(@expected, was_expected) and result != :newly_learned
  }

  // The first field has to hold for a second, and a later one for recovery_time.
  spec held = (old self).time_held() + elapsed
  claim @time_held() <= held
  claim if held < (if was_expected is none { 1s } else { settings.recovery_time }) {
    identical(@expected, was_expected) and result != :newly_learned
  }

  sighting = Sighting(orientation, reading, gauge, elapsed)
  verdict = @judge(sighting.field, settings)

  // A field that the user gave is never replaced.
  if settings.local_field is not none { return verdict }

  @memory.count(sighting.field, gauge, elapsed, settings)
  has_joined = @follow_candidate(sighting, settings)
  if has_joined and verdict != :expected and @learn(sighting, settings) is some(learned) {
    return learned
  }

  verdict
}

fn FieldWatch.judge(self, field: Field, settings: Settings) -> Verdict {
  expected = @expected else return :learning
  reason = mismatch(field, expected, settings) else return :expected
  :disturbed(reason)
}

// Extends, ends, pauses or starts the candidate. Returns whether the reading is now part of it.
fn FieldWatch.follow_candidate(edit self, sighting: Sighting, settings: Settings) -> Bool {
  claim @time_held() <= (old self).time_held() + sighting.elapsed

  source = @source_of(sighting, settings)
  missed = @held_turn - @corrected
  if edit @candidate is some(candidate) and candidate.can_take(sighting, source, settings) {
    candidate.extend(sighting, source, @expected, missed, settings)
    true
  } else if source == :expected {
    @drop_candidate(settings)
    false
  } else if @can_pause(settings) and edit @candidate is some(candidate) {
    candidate.pause(sighting.elapsed)
    false
  } else {
    @drop_candidate(settings)
    @candidate = Candidate(sighting, missed)
    true
  }
}

fn FieldWatch.source_of(self, sighting: Sighting, settings: Settings) -> Source {
  if @is_plainly_expected(sighting, settings) { return :expected }
  if @is_awaited(sighting.field, settings) { :awaited } else { :unknown }
}

// Whether a reading is well within the tolerances of the expected field, and nothing suggests that
// it's of one that will replace it.
fn FieldWatch.is_plainly_expected(self, sighting: Sighting, settings: Settings) -> Bool {
  expected = @expected else return false
  mismatch(sighting.field, expected, settings, plain_leeway) is none
    and not @memory.suggests_replacement(sighting.field, sighting.gauge, settings)
    and not is_nearer(sighting.field, @candidate?.mean, expected, settings)
}

// Whether a reading is of the field that can come back, and the candidate isn't. If it joined the
// candidate, that field would have to wait until it outweighed all the readings there.
fn FieldWatch.is_awaited(self, field: Field, settings: Settings) -> Bool {
  awaited = @memory.awaited() else return false
  candidate = @candidate else return false
  if not passes_for(field, awaited, settings) { return false }
  if is_nearer(field, awaited, candidate.mean, settings) { return true }
  if passes_for(candidate.mean, awaited, settings) { return false }

  // A candidate that only has its wait to finish keeps the readings that are the same as it.
  is_due = candidate.has_turned() or @field_without_turn(candidate, settings) is not none
  not (is_due and is_same(field, candidate.mean, settings))
}

// A field that has proved steady waits out a blip of a third one, however far off that is. One that
// needs no turn waits out longer blips, as the heading does.
fn FieldWatch.can_pause(self, settings: Settings) -> Bool {
  candidate = @candidate else return false
  (candidate.age >= first_learning_time and candidate.can_stray())
    or (candidate.blips.are_brief() and @field_without_turn(candidate, settings) is not none)
}

// A field that held steady is worth remembering, or a disturbance could undo a turn that was made
// in it before its wait was up.
fn FieldWatch.drop_candidate(edit self, settings: Settings) {
  candidate = @candidate else return
  if candidate.age >= first_learning_time {
    @memory.pass_over(candidate.tally(), candidate.time_in_use, candidate.gauge, settings)
  }

  @candidate = none
}

// Expects the candidate's field from now on, if it has earned that, and returns the new verdict.
fn FieldWatch.learn(edit self, sighting: Sighting, settings: Settings) -> Verdict? {
  candidate = try @candidate

  // The reading that ends the wait sets the heading, so it mustn't be a stray. One of those could
  // also be the clean field, coming back after a disturbance that didn't last.
  if candidate.is_straying() { return none }
  learned = try @field_earned_by(candidate, settings)
  if not passes_for(sighting.field, learned, settings) { return none }

  @expected = learned
  tally = Tally { ..candidate.tally(), field: learned }
  @memory.learn(tally, candidate.time_in_use, sighting.gauge, settings)
  verdict: Verdict = if candidate.was_in_use() { :expected } else { :newly_learned }
  @candidate = none
  verdict
}

// The field to expect from now on, if a candidate has done enough to change it.
fn FieldWatch.field_earned_by(self, candidate: Candidate, settings: Settings) -> Field? {
  is_first = @expected is none
  wait = if is_first { first_learning_time } else { settings.recovery_time }
  if candidate.age < wait { return none }
  earned = if is_first or candidate.has_turned() {
    candidate.mean
  } else {
    try @field_without_turn(candidate, settings)
  }

  @memory.recognized(earned, settings)
}

fn FieldWatch.field_without_turn(self, candidate: Candidate, settings: Settings) -> Field? {
  @memory.field_without_turn(candidate.mean, candidate.gauge, settings)
}

// The definitions below are only for claims.

// How long a field other than the expected one has held.
pub spec fn FieldWatch.time_held(self) -> Duration { max(@candidate?.age else 0s, 0s) }
