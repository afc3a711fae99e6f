// Notices when the device has made a quarter turn in a field that's already known. A stay is a row
// of readings of any one field, and poses.stet says why a candidate watches for its own turn.
//
// A stay goes by the tilt's rotation, which no compass reading changes. The whole orientation
// follows a field that swings, so by that a parked device could seem to have turned.
import math { pi }
import extra/space
import ./blips { max_blip_time }
import ./likeness { is_nearer, mean_with, mismatch, passes_for }
import ./poses { Poses, Sighting, confirming_turn, point_alike }
import ./settings { Field, Settings }

// The tilt's rotation keeps any bias about the vertical, which can hide part of a real turn.
const min_felt_turn = confirming_turn / 2.0

// By a tipped estimate, the compass can show a quarter turn in a much shorter bend. So there the
// gyroscope has to show 80 degrees, which leaves room for what the tipping hides from it.
const min_felt_bend = pi * 4.0 / 9.0

// A reading whose north is further than this from the recent ones' has swung.
const max_wander = pi / 12.0

// It takes this many of a field's readings to make up for a stray. Noise can pass off almost half
// of a nearby field's readings, and those would often be a majority by chance.
const readings_per_stray = 2

pub type StayWatch {
  stay: Stay? = none,
  // The readings that are interrupting it, which take over if they go on.
  next: Stay? = none,
}

// Readings of one field, whose north doesn't jump.
type Stay {
  mean: Field,
  count: F64 = 1.0,
  // The time of its strays, less what its own readings have since made up for.
  absence: Duration = 0s,
  poses: Poses,
  // How much of a quarter turn the gyroscope has to show.
  felt_turn: F64 = min_felt_turn,
}

pub fn StayWatch.new() -> StayWatch { StayWatch {} }

// Takes a sighting in the tilt's level frame, and returns the field that the device is in if it has
// made a quarter turn there. A known field starts its own stay, even after one that it passes for.
pub fn StayWatch.follow(
  edit self,
  sighting: Sighting,
  known: [Field?; 2],
  settings: Settings,
) -> Field? {
  if edit @stay is some(stay) and stay.can_take(sighting, known, settings) {
    stay.add(sighting, settings)
    if stay.absence == 0s { @next = none }
    return if stay.has_turned() { stay.mean } else { none }
  }

  if edit @next is some(next) and next.can_take(sighting, known, settings) {
    next.add(sighting, settings)
  } else {
    @next = Stay(sighting)
  }

  if edit @stay is some(stay) and stay.absence <= max_blip_time {
    stay.absence += sighting.elapsed
  } else {
    self = StayWatch { stay: @next }
  }

  none
}

fn Stay.new(first: Sighting) -> Stay {
  Stay { mean: first.field, poses: Poses(first.rotation, first.reading, first.gauge.load) }
}

fn Stay.can_take(self, sighting: Sighting, known: [Field?; 2], settings: Settings) -> Bool {
  // As a bend tips the estimate, the dip moves, and so does north, quickly if the field is steep.
  if sighting.gauge.shows_push(settings) {
    return mismatch(sighting.field, @mean, settings) != :strength
      and space.angle_between(@poses.recent, sighting.reading) <= max_wander
  }

  passes_for(sighting.field, @mean, settings)
    and not known.any(field => is_nearer(sighting.field, field, @mean, settings))
    and point_alike(@poses.recent, sighting.reading, max_wander)
}

fn Stay.add(edit self, sighting: Sighting, settings: Settings) {
  @poses.add_reading(sighting.reading, sighting.elapsed)
  is_pushed = sighting.gauge.shows_push(settings)
  if is_pushed { @poses.follow_bend(edit @mean) }
  @absence = max(@absence - sighting.elapsed / readings_per_stray, 0s)

  // A few readings that pass for this field, among those of another, show no turn in it. And once
  // it has had its turn, later readings mustn't move the credit to a field nearby.
  if @absence > 0s or @has_turned() { return }
  @count += 1.0
  @mean = mean_with(@mean, sighting.field, @count)
  if is_pushed { @felt_turn = min_felt_bend }
  @poses.sweep_to(sighting.rotation, sighting.gauge, settings)
}

fn Stay.has_turned(self) -> Bool { @poses.show_turn(@felt_turn) }
