// Answers "is this that field?", by strength and dip. There are three tests:
// - `passes_for` is within the tolerances, and decides whether a reading is used. `mismatch` is the
//   same test, and says which tolerance was missed.
// - `is_nearer` chooses between two fields that a reading may both pass for.
// - `is_same` is within half of them, and decides whether two fields are one.
import ./geometry { Vector }
import ./settings { Field, Settings }

pub type Mismatch = strength | dip

pub fn field_of(reading: Vector) -> Field {
  Field { strength: reading.length(), dip: (-reading.z).atan2(reading.xy().length()) }
}

// The mean of `count` fields, from the latest and the mean of the others.
pub fn mean_with(mean: Field, latest: Field, count: F64) -> Field {
  Field {
    strength: mean.strength + (latest.strength - mean.strength) / count,
    dip: mean.dip + (latest.dip - mean.dip) / count,
  }
}

pub fn mismatch(
  measured: Field,
  expected: Field,
  settings: Settings,
  leeway: F64 = 1.0,
) -> Mismatch? {
  claim if identical(leeway, 1.0) { (result is none) == are_alike(measured, expected, settings) }

  proof times_one(expected.strength * settings.field_tolerance)
  proof times_one(settings.dip_tolerance)
  margin = expected.strength * settings.field_tolerance * leeway
  if not measured.strength.is_near(expected.strength, margin) { return :strength }
  if not measured.dip.is_near(expected.dip, settings.dip_tolerance * leeway) { return :dip }
  none
}

pub fn passes_for(measured: Field, known: Field, settings: Settings) -> Bool {
  mismatch(measured, known, settings) is none
}

// Whether two fields are near enough to be one that was measured twice. Just being within the
// tolerances isn't enough, since near their edge noise leaves out half of the readings.
pub fn is_same(measured: Field, known: Field, settings: Settings) -> Bool {
  mismatch(measured, known, settings, leeway: 0.5) is none
}

// Whether a measured field passes for a known one, and is nearer to it than to a different one.
pub fn is_nearer(measured: Field, known: Field?, other: Field, settings: Settings) -> Bool {
  field = known else return false
  passes_for(measured, field, settings)
    and not is_same(other, field, settings)
    and (not passes_for(measured, other, settings)
      or remoteness(measured, field, settings) < remoteness(measured, other, settings))
}

// A measure of how near a field is to the edge of either tolerance. Each part is multiplied by the
// other's tolerance, and not divided by its own, which may be 0.
fn remoteness(measured: Field, known: Field, settings: Settings) -> F64 {
  strength = (measured.strength / known.strength - 1.0) * settings.dip_tolerance
  dip = (measured.dip - known.dip) * settings.field_tolerance
  max(strength.abs(), dip.abs())
}

// The definitions below are only for claims.

// Whether a reading in the world's axes has about the strength and the dip of a field.
pub spec fn is_near_field(reading: Vector, field: Field?, settings: Settings) -> Bool {
  dip = (-reading.z).atan2(reading.xy().length())
  field is some(expected)
    and are_alike(Field { strength: reading.length(), dip }, expected, settings)
}

spec fn are_alike(measured: Field, expected: Field, settings: Settings) -> Bool {
  (measured.strength - expected.strength).abs() <= expected.strength * settings.field_tolerance
    and (measured.dip - expected.dip).abs() <= settings.dip_tolerance
}

proof fn times_one(limit: F64) {
  claim every value: F64 { (value <= limit * 1.0) == (value <= limit) }
}
