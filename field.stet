// Tells the Earth's magnetic field from a disturbed one, by its strength and its dip.
import math { pi }
import extra/space
import ./geometry { Rotation, Vector }
import ./settings { Field, Settings }

// How long the first field has to hold steady before it's taken for the Earth's.
const first_learning_time = 1s

// How far the device has to turn in a steady field before that replaces the expected one. A magnet
// beside a parked device is steady too, and one that's fixed to the device turns with it.
const confirming_turn = pi / 2.0

pub type Mismatch = strength | dip

pub type Verdict = expected | learning | newly_learned | disturbed(Mismatch)

pub type FieldWatch { expected: Field?, candidate: Candidate? = none }

// An unbroken run of readings that agree with each other, but not with the expected field.
type Candidate {
  mean: Field,
  // The readings' sum in the world's axes, which gives their mean direction.
  total: Vector,
  count: F64 = 1.0,
  age: Duration = 0s,
  first_orientation: Rotation,
  has_turned: Bool = false,
}

pub fn FieldWatch.new(settings: Settings) -> FieldWatch {
  FieldWatch { expected: settings.local_field }
}

// Forgets a run of readings that a jump in time has broken.
pub fn FieldWatch.restart(edit self) { @candidate = none }

// Judges a reading in the world's axes, which stands for `elapsed`.
pub fn FieldWatch.check(
  edit self,
  reading: Vector,
  orientation: Rotation,
  elapsed: Duration,
  settings: Settings,
) -> Verdict {
  var verdict = Verdict.learning
  if @expected is some(expected) {
    reason = mismatch(field_of(reading), expected, settings) else {
      @candidate = none
      return :expected
    }

    verdict = :disturbed(reason)
  }

  // A field that the user gave is never replaced.
  if settings.local_field is not none { return verdict }

  candidate = if @candidate is some(run) and run.agrees_with(reading, settings) {
    run.extended(reading, orientation, elapsed)
  } else {
    Candidate { mean: field_of(reading), total: reading, first_orientation: orientation }
  }

  if @is_convinced_by(candidate, settings) {
    self = FieldWatch { expected: candidate.mean }
    return :newly_learned
  }

  @candidate = candidate
  verdict
}

fn FieldWatch.is_convinced_by(self, candidate: Candidate, settings: Settings) -> Bool {
  if @expected is none { return candidate.age >= first_learning_time }
  candidate.age >= settings.recovery_time and candidate.has_turned
}

fn Candidate.agrees_with(self, reading: Vector, settings: Settings) -> Bool {
  if mismatch(field_of(reading), @mean, settings) is not none { return false }

  // Once it has stayed put through a turn, it may drift. Otherwise a bias that only the compass
  // could teach would keep the compass out for good.
  @has_turned
    or space.signed_angle_between(@total.xy(), reading.xy()).abs() <= settings.heading_tolerance
}

fn Candidate.extended(
  self,
  reading: Vector,
  orientation: Rotation,
  elapsed: Duration,
) -> Candidate {
  turn = @first_orientation.inverse().times(orientation).to_rotation_vector().length()
  count = @count + 1.0
  Field { strength, dip } = field_of(reading)
  Candidate {
    ..self,
    mean: Field {
      strength: @mean.strength + (strength - @mean.strength) / count,
      dip: @mean.dip + (dip - @mean.dip) / count,
    },
    total: @total + reading,
    count,
    age: @age + elapsed,
    has_turned: @has_turned or turn >= confirming_turn,
  }
}

fn field_of(reading: Vector) -> Field {
  Field { strength: reading.length(), dip: (-reading.z).atan2(reading.xy().length()) }
}

fn mismatch(measured: Field, expected: Field, settings: Settings) -> Mismatch? {
  margin = expected.strength * settings.field_tolerance
  if not measured.strength.is_near(expected.strength, margin) { return :strength }
  if not measured.dip.is_near(expected.dip, settings.dip_tolerance) { return :dip }
  none
}
